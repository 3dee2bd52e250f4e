// Chooses terms to compute ahead of need, for a term that makes many reads and keeps faulting.
//
// Such a term is run again from its start after each fault, so a fault for each page would take
// quadratic time. If each fault also computes as many nearby terms as it has read, then each
// attempt gets about twice as far as the last.

import ./layout { Layout }
import ./pager { Pager }
import ./replay { Replay }
import ./stack { Stack, Wait }
import ./tally
import ./tries { Tries }

// A term has others read ahead for it if it faults twice in a row after this many reads.
const many_reads = 1024

// The guess may be wrong, so reading ahead may only spend this many times what an attempt does.
const most_attempts_worth = 8

// README.md lets the formula be run past the highest term that's been read after this many.
const most_later_terms = 1000

// What one attempt at the term `reader` has read.
pub data Extent {
  reader: Size,
  // When the attempt began, by the pager's clock.
  began: Int,
  lowest: Int = Int.max_value(),
  highest: Int = Int.min_value(),
  // The later terms that were each the highest so far, which means that none is counted twice.
  later_terms: Int = 0,
}

pub fn Extent.note_read(edit self, term: Int) {
  if term > max(@highest, @reader) { tally.add(edit @later_terms, 1) }
  (@lowest, @highest) = (min(@lowest, term), max(@highest, term))
}

pub type ReadAhead =
  | idle
  // It begins once the term that was missing is ready.
  | planned(Plan)
  // The reader's job is at this depth, and the jobs above it are reading ahead.
  | under_way(Plan, Depth)

type Depth = Size where it > 0

pub spec fn ReadAhead.is_for(self, layout: Layout) -> Bool {
  match self {
    :idle => true
    :planned(plan) | :under_way(plan, _) => plan.layout == layout
  }
}

pub fn ReadAhead.is_under_way(self) -> Bool { self is :under_way(_, _) }

// Whether the top job is the reader's, which waits until reading ahead has ended.
pub fn ReadAhead.holds_up(self, stack: Stack) -> Bool {
  self is :under_way(_, depth) and depth == stack.depth
}

// Plans to read ahead for the top job's next term, if it keeps faulting after many reads.
pub fn ReadAhead.note_fault(edit self, wait: Wait, extent: Extent, stack: Stack, pager: Pager) {
  proved require stack.depth > 0 and pager.layout.has_term(wait.term) and wait.reads >= 0

  last = stack.top().wait else return
  if @is_under_way() or min(last.reads, wait.reads) < many_reads { return }
  self = :planned(Plan(pager, wait, extent))
}

// Begins, if that was planned for the wait that the top job has just ended.
pub fn ReadAhead.begin(edit self, wait: Wait, stack: Stack, edit tries: Tries, pager: Pager) {
  proved require stack.depth > 0

  :planned(planned) = self else return
  if planned.wait != wait or not tries.allows_reading_ahead(stack) { return }
  var plan = copy planned
  plan.begin_share(pager)
  self = :under_way(plan, stack.depth)
  tries.begin_reading_ahead()
}

// Adds a job for the next run of terms, or else goes back to the reader.
pub fn ReadAhead.advance(
  edit self,
  edit stack: Stack,
  edit tries: Tries,
  pager: Pager,
  replay: Replay,
) {
  proved require @is_for(pager.layout) and stack.layout == pager.layout
  proved require stack.depth > 0 and stack.log_room == replay.capacity()

  if edit self is :under_way(plan, _) and plan.next_run(pager) is some((first, end)) {
    if stack.add_run(first, end, replay) { return }
  }

  @end(edit tries)
}

pub fn ReadAhead.end(edit self, edit tries: Tries) {
  self = :idle
  tries.end_reading_ahead()
}

// If the job that has just ended was for a run, or is as far as reading ahead can go, returns the
// depth of the reader's job.
pub fn ReadAhead.depth_to_return_to(self, stack: Stack, pager: Pager) -> Depth? {
  :under_way(plan, depth) = self else return none
  if stack.depth - 1 == depth or plan.has_spent_its_share(pager) { depth } else { none }
}

// Whether a term that's being read ahead can't wait for this one.
pub fn ReadAhead.cannot_wait_for(self, term: Int, stack: Stack) -> Bool {
  self is :under_way(plan, _) and (stack.is_full() or plan.reader == term)
}

// Notes that a term of a run has run out of room, or needs the reader. Returns the depth of that
// run's job, or none if nothing is being read ahead.
pub fn ReadAhead.note_bad_term(edit self, edit tries: Tries, pager: Pager) -> Int? {
  claim if result is some(depth) { depth > 0 }

  if edit self is :under_way(plan, depth) {
    plan.note_bad_term(pager)
    tries.note_bad_term_ahead()
    return depth + 1
  }

  none
}

// The terms to read ahead for one fault. It works outward from the term that was missing. What's
// left is from `low` up to `below`, and from `above` up to `high`.
type Plan {
  layout: Layout,
  reader: Int,
  wait: Wait,
  low: Size,
  below: Size,
  above: Size,
  high: Size,
  // It evicts no page that has been used since this time, since the reader would miss it.
  spares_from: Int,
  // The work that the read will have spent when this has to stop.
  work_limit: Int = 0,
  has_second_share: Bool = false,
}
  claim @low <= @below <= @wait.term <= @above <= @high <= @layout.length
  claim every method { @layout == old @layout and @high == old @high }

fn Plan.new(pager: Pager, wait: Wait, extent: Extent) -> Plan {
  proved require pager.layout.has_term(wait.term)
  proved require wait.reads >= 0
  claim result.layout == pager.layout

  // It goes no further than the reader or a term that's been read, or twice that far if it may.
  spec farthest = max(extent.reader, max(extent.highest, wait.term))
  claim result.high - 1 <= if extent.later_terms > 1000 { 2 * farthest } else { farthest }

  (term, length) = (wait.term, pager.layout.length)
  highest = extent.highest.clamp(term, length)
  horizon = if extent.later_terms > most_later_terms { 2 * highest } else { highest }

  // It keeps to the missing term's side of the reader, and goes the way that the reads are going.
  (floor, ceiling) = if term > extent.reader {
    (extent.reader + 1, min(horizon + 1, length))
  } else {
    (0, min(extent.reader, length))
  }

  low = term - if term > extent.highest { 0 } else { min(wait.reads, term - floor) }
  high = term + if term < extent.lowest { 0 } else { min(wait.reads, ceiling - term) }

  // An attempt that has used every frame and needs another can't keep its pages anyway.
  has_outgrown_memory = not pager.has_frame_unused_since(extent.began)
    and pager.frame_of(pager.layout.page_of(term)) is none

  Plan {
    layout: pager.layout,
    reader: extent.reader,
    wait,
    low,
    below: term,
    above: term,
    high,
    spares_from: if has_outgrown_memory { pager.clock() } else { extent.began },
  }
}

fn Plan.begin_share(edit self, pager: Pager) {
  allowance = @wait.work.saturating_mul(most_attempts_worth)
  @work_limit = pager.meter.effort.work_spent.saturating_add(allowance)
}

fn Plan.has_spent_its_share(self, pager: Pager) -> Bool {
  pager.meter.effort.work_spent >= @work_limit
}

// The first bad term may have taken all of the share, so the others get a new one.
fn Plan.note_bad_term(edit self, pager: Pager) {
  if not replace(edit @has_second_share, true) { @begin_share(pager) }
}

// Returns the first term and the end of the next run to fill, or none if it's time to stop.
fn Plan.next_run(edit self, pager: Pager) -> (Int, Int)? {
  proved require pager.layout == @layout
  claim if result is some((first, end)) { @layout.is_run(first, end) and end <= @high }

  if @has_spent_its_share(pager) { return none }
  loop {
    (first, end) = try @take_nearest_run()
    page = @layout.page_of(first)
    if pager.is_full(page) { continue }
    has_room = pager.frame_of(page) is not none or pager.has_frame_unused_since(@spares_from)
    return if has_room { (first, end) } else { none }
  }
}

fn Plan.take_nearest_run(edit self) -> (Int, Int)? {
  claim if result is some((first, end)) { @layout.is_run(first, end) and end <= @high }

  (can_rise, can_fall) = (@above < @high, @low < @below)
  if can_rise and (not can_fall or @above - @wait.term <= @wait.term - @below) {
    end = min(@layout.end_term(@layout.page_of(@above)), @high)
    return (replace(edit @above, end), end)
  }

  if not can_fall { return none }
  first = max(@layout.first_term(@layout.page_of(@below - 1)), @low)
  (first, replace(edit @below, first))
}
