// Chooses terms to compute ahead of need, for a term that makes many reads and keeps faulting.
//
// Such a term is run again from its start after each fault, so a fault for each page would take
// quadratic time. If each fault also computes as many nearby terms as it has read, then each
// attempt gets about twice as far as the last.

import ./layout { Layout }
import ./pager { Pager }
import ./stack { Wait }
import ./tally

// The guess may be wrong, so reading ahead may only spend this many times what an attempt does.
const most_attempts_worth = 8

// README.md lets the formula be run past the highest term that's been read after this many.
const most_later_terms = 1000

// What one attempt at the term `reader` has read.
pub data Extent {
  reader: Size,
  // When the attempt began, by the pager's clock.
  began: Int,
  lowest: Int = Int.max_value(),
  highest: Int = Int.min_value(),
  // The later terms that were each the highest so far, which means that none is counted twice.
  later_terms: Int = 0,
}

pub fn Extent.note_read(edit self, term: Int) {
  if term > max(@highest, @reader) { tally.add(edit @later_terms, 1) }
  (@lowest, @highest) = (min(@lowest, term), max(@highest, term))
}

// It works outward from the term that was missing. What's left is from `low` up to `below`, and
// from `above` up to `high`.
pub type ReadAhead {
  pub readonly layout: Layout,
  pub readonly reader: Int,
  pub readonly wait: Wait,
  low: Size,
  below: Size,
  above: Size,
  high: Size,
  // It evicts no page that has been used since this time, since the reader would miss it.
  spares_from: Int,
  // The work that the read will have spent when this has to stop.
  work_limit: Int = 0,
  has_second_share: Bool = false,
}
  claim @low <= @below <= @wait.term <= @above <= @high <= @layout.length
  claim every method { @layout == old @layout and @high == old @high }

pub fn ReadAhead.new(pager: Pager, wait: Wait, extent: Extent) -> ReadAhead {
  proved require pager.layout.has_term(wait.term)
  proved require wait.reads >= 0
  claim result.layout == pager.layout

  // It goes no further than the reader or a term that's been read, or twice that far if it may.
  spec farthest = max(extent.reader, max(extent.highest, wait.term))
  claim result.high - 1 <= if extent.later_terms > 1000 { 2 * farthest } else { farthest }

  (term, length) = (wait.term, pager.layout.length)
  highest = extent.highest.clamp(term, length)
  horizon = if extent.later_terms > most_later_terms { 2 * highest } else { highest }

  // It keeps to the missing term's side of the reader, and goes the way that the reads are going.
  (floor, ceiling) = if term > extent.reader {
    (extent.reader + 1, min(horizon + 1, length))
  } else {
    (0, min(extent.reader, length))
  }

  low = term - if term > extent.highest { 0 } else { min(wait.reads, term - floor) }
  high = term + if term < extent.lowest { 0 } else { min(wait.reads, ceiling - term) }

  // An attempt that has used every frame and needs another can't keep its pages anyway.
  has_outgrown_memory = not pager.has_frame_unused_since(extent.began)
    and pager.frame_of(pager.layout.page_of(term)) is none

  ReadAhead {
    layout: pager.layout,
    reader: extent.reader,
    wait,
    low,
    below: term,
    above: term,
    high,
    spares_from: if has_outgrown_memory { pager.clock() } else { extent.began },
  }
}

pub fn ReadAhead.begin(edit self, pager: Pager) {
  allowance = @wait.work.saturating_mul(most_attempts_worth)
  @work_limit = pager.meter.effort.work_spent.saturating_add(allowance)
}

pub fn ReadAhead.has_spent_its_share(self, pager: Pager) -> Bool {
  pager.meter.effort.work_spent >= @work_limit
}

// The first bad term may have taken all of the share, so the others get a new one.
pub fn ReadAhead.note_bad_term(edit self, pager: Pager) {
  if not replace(edit @has_second_share, true) { @begin(pager) }
}

// Returns the first term and the end of the next run to fill, or none if it's time to stop.
pub fn ReadAhead.next_run(edit self, pager: Pager) -> (Int, Int)? {
  proved require pager.layout == @layout
  claim if result is some((first, end)) { @layout.is_run(first, end) and end <= @high }

  if @has_spent_its_share(pager) { return none }
  loop {
    (first, end) = try @take_nearest_run()
    page = @layout.page_of(first)
    if pager.is_full(page) { continue }
    has_room = pager.frame_of(page) is not none or pager.has_frame_unused_since(@spares_from)
    return if has_room { (first, end) } else { none }
  }
}

fn ReadAhead.take_nearest_run(edit self) -> (Int, Int)? {
  claim if result is some((first, end)) { @layout.is_run(first, end) and end <= @high }

  (can_rise, can_fall) = (@above < @high, @low < @below)
  if can_rise and (not can_fall or @above - @wait.term <= @wait.term - @below) {
    end = min(@layout.end_term(@layout.page_of(@above)), @high)
    return (replace(edit @above, end), end)
  }

  if not can_fall { return none }
  first = max(@layout.first_term(@layout.page_of(@below - 1)), @low)
  (first, replace(edit @below, first))
}
