// Notices when a read keeps computing the same pages, and has it fill them in rising order instead.
//
// Following faults finds just the pages that a term needs, but not in order. With long lags, each
// page is then evicted before its other readers come to it, which takes exponential time. A sweep
// fills every page up to the goal's, so if terms only look a little way back, it never faults.

import ./attempts { Outcome, attempt, fill }
import ./bank { Cell }
import ./layout { Layout }
import ./meter { Budget }
import ./pager { Pager }
import ./problem { Problem }
import ./tally
import ./terms { Fault, Terms }

// A sweep may fill this many pages for each one that the read has wasted. So a read that needs few
// pages never pays for a long sweep, and one that stalls wastes about a quarter of a pass.
const pages_per_waste = 4

pub type Sweep {
  pub readonly layout: Layout,
  // The page that's being filled, while there's a sweep.
  page: Size? = none,
  has_swept: Bool = false,
  // How far back the read's faults have gone, in pages, or none if a sweep can't follow them.
  lookback: Int? = 0,
  // Whether no term has missed an earlier page since the last sweep began.
  has_worked: Bool = false,
  // How many pages the read has to have wasted before a sweep is considered again.
  patience: Int where it > 0 = 1,
  // The last read that stored a term on each page. If a number comes round again, a sweep is only
  // made a little sooner.
  filled_by: List<u32>,
  read_number: u32 = 0,
  pages_filled: Int = 0,
}
  claim @filled_by.size == @layout.page_count
  claim if @page is some(page) { @layout.has_page(page) }
  claim every method { @layout == old @layout }

pub fn Sweep.new(layout: Layout) -> Sweep {
  claim result.layout == layout

  Sweep { layout, filled_by: List<u32>.filled(layout.page_count, 0) }
}

pub fn Sweep.begin_read(edit self) {
  (@page, @has_swept, @lookback, @has_worked) = (none, false, 0, false)
  (@patience, @read_number, @pages_filled) = (1, @read_number +% 1, 0)
}

pub fn Sweep.is_under_way(self) -> Bool { @page is not none }

// Whether the read relies on memory to hold the pages that it used last.
pub fn Sweep.needs_recent_pages(self) -> Bool { @has_swept and @lookback is not none }

pub inline fn Sweep.note_stored(edit self, page: Int) {
  require @layout.has_page(page)

  if replace(edit @filled_by[page], @read_number) != @read_number {
    tally.add(edit @pages_filled, 1)
  }
}

// Notes that a term has found another missing, which ends any sweep.
//
// A page has to last until the last one that may look back to it has been filled. The pages that
// are used meanwhile are within a lookback on either side of it, so a lookback can be half of
// memory.
pub fn Sweep.note_fault(edit self, reader: Int, term: Int, pager: Pager) {
  proved require @layout.has_term(reader) and @layout.has_term(term)

  @page = none
  lookback = @lookback else return
  distance = @layout.page_of(reader) - @layout.page_of(term)
  can_follow = term < reader and distance <= pager.memory.sheet_count() / 2
  @lookback = if can_follow { max(lookback, distance) } else { none }
  if distance > 0 { @has_worked = false }
}

// How many more pages' worth of terms the read has computed than it has filled pages.
inline fn Sweep.waste(self, pager: Pager) -> Int {
  @layout.page_of(pager.meter.effort.terms_computed).saturating_sub(@pages_filled)
}

// Whether the read has wasted enough for a sweep to be considered. This comes before each step.
pub inline fn Sweep.is_due(self, pager: Pager) -> Bool {
  @lookback is not none and not @has_worked and @waste(pager) >= @patience
}

// Begins a sweep up to the goal's page if that's short enough, and returns whether it has.
pub fn Sweep.begin(edit self, pager: Pager, goal: Int) -> Bool {
  proved require pager.layout == @layout and @layout.has_term(goal) and @is_due(pager)

  (lookback, waste) = (@lookback else never, @waste(pager))
  @patience = waste.saturating_add(waste / 4).saturating_add(1)
  end = @layout.page_of(goal)
  lowest = end - min(waste, end) * pages_per_waste

  // A checkpoint may be too short, or lose its slots as it's reloaded, but page 0 can't fail.
  first = if lowest <= 0 and @has_swept {
    0
  } else {
    last_checkpoint(pager, max(lowest, 0), end, lookback)
      else if lowest <= 0 { 0 } else { return false }
  }

  (@has_swept, @has_worked) = (true, true)
  @move_to(first, goal)
  true
}

// Finds the last `size` pages in a row from `first` up to `end` that are all stored in full.
fn last_checkpoint(pager: Pager, first: Size, end: Int, size: Int) -> Size? {
  proved require pager.layout.has_page(end)
  claim if result is some(page) { page < end }

  var gap = end
  for page in reverse first..end {
    if not pager.is_full(page) { gap = page } else if gap - page >= size { return page }
  }

  none
}

// Has the sweep go on from a page, or ends it at the goal's. That's left to the goal's job.
fn Sweep.move_to(edit self, page: Size, goal: Int) {
  require @layout.has_term(goal)

  @page = if page < @layout.page_of(goal) { page } else { none }
}

// Either computes more of the sweep's page and returns that page, moves on to the next, or ends the
// sweep at a fault. It may also just reload the page, if that spends the budget.
pub fn Sweep.advance<E>(
  edit self,
  edit terms: Terms,
  goal: Int,
  budget: Budget?,
  formula: pure fn(Int, edit Terms) -> Int fails Fault | E,
) -> Int? fails Problem | E {
  proved require @is_under_way() and terms.pager.layout == @layout and @layout.has_term(goal)
  claim terms.pager.layout == @layout and terms.replay.capacity() == (old terms).replay.capacity()
  claim not terms.is_peeking or (old terms).is_peeking
  claim if succeeds and result is some(page) { @layout.has_page(page) }
  claim before attempt(view) {
    view.pager.meter.is_under(budget, in_hand: 0) and not view.is_peeking
  }

  claim before fill(view, _, _, passed) { passed == budget and not view.is_peeking }

  (term, end) = try @begin_attempt(edit terms, goal)
  if terms.pager.meter.has_spent(budget) { return none }
  match attempt(edit terms, term, :mark, formula) {
    :known(cell) => {
      store(edit terms, term, cell)
      _ = fill(edit terms, term, end, budget, formula)
      @page
    }
    :missing(other) => {
      @note_fault(term, other, terms.pager)
      none
    }
  }
}

// Prepares for an attempt at the first unknown term of the sweep's page, and returns that term and
// the page's end. If the page is full, the sweep moves on instead.
fn Sweep.begin_attempt(edit self, edit terms: Terms, goal: Int) -> (Int, Int)? {
  proved require @is_under_way() and terms.pager.layout == @layout and @layout.has_term(goal)
  claim if result is some((term, end)) { @layout.is_run(term, end) and not terms.is_peeking }

  page = @page else never
  end = @layout.end_term(page)
  term = terms.first_unknown(@layout.first_term(page), end)
  if term == end {
    @move_to(page + 1, goal)
    return none
  }

  terms.begin(page, none)
  terms.set_peeking(false)
  (term, end)
}

// The guards of `Terms.put` need claims, so it can't be inlined where there's a formula.
fn store(edit terms: Terms, term: Int, cell: Cell) {
  proved require terms.pager.layout.has_term(term)
    and Outcome.known(cell).is_within(terms.pager.layout)

  terms.put(term, cell, terms.work)
}
