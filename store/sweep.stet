// Notices when a read keeps computing the same pages, and has it fill them in rising order instead.
//
// Following faults finds just the pages that a term needs, but not in order. With long lags, each
// page is then evicted before its other readers come to it, which takes exponential time. A sweep
// fills every page up to the goal's, so if terms only look a little way back, it never faults.

import ./layout { Layout }
import ./pager { Pager }
import ./tally

// A sweep may fill this many pages for each one that the read has wasted. So a read that needs few
// pages never pays for a long sweep, and one that stalls wastes about a quarter of a pass.
const pages_per_waste = 4

pub type Sweep {
  pub readonly layout: Layout,
  // The page that's being filled, while there's a sweep.
  pub readonly page: Size? = none,
  has_swept: Bool = false,
  // How far back the read's faults have gone, in pages, or none if a sweep can't follow them.
  reach: Int? = 0,
  // Whether no term has missed an earlier page since the last sweep began.
  has_worked: Bool = false,
  // How many pages the read has to have wasted before a sweep is considered again.
  patience: Int where it > 0 = 1,
  // The last read that stored a term on each page. If a number comes round again, a sweep is only
  // made a little sooner.
  filled_by: List<u32>,
  read_number: u32 = 0,
  pages_filled: Int = 0,
}
  claim @filled_by.size == @layout.page_count
  claim if @page is some(page) { @layout.has_page(page) }
  claim every method { @layout == old @layout }

pub fn Sweep.new(layout: Layout) -> Sweep {
  claim result.layout == layout

  Sweep { layout, filled_by: List<u32>.filled(layout.page_count, 0) }
}

pub fn Sweep.begin_read(edit self) {
  (@page, @has_swept, @reach, @has_worked) = (none, false, 0, false)
  (@patience, @read_number, @pages_filled) = (1, @read_number +% 1, 0)
}

// Whether the read relies on memory to hold the pages that it used last.
pub fn Sweep.needs_recent_pages(self) -> Bool { @has_swept and @reach is not none }

pub inline fn Sweep.note_stored(edit self, page: Int) {
  require @layout.has_page(page)

  if replace(edit @filled_by[page], @read_number) != @read_number {
    tally.add(edit @pages_filled, 1)
  }
}

// Notes that a term has found another missing, which ends any sweep.
//
// A page has to last until the one that's a reach ahead has been filled. The pages that are used
// meanwhile are within a reach on either side of it, so a reach can be half of memory.
pub inline fn Sweep.note_fault(edit self, reader: Int, term: Int, frames: Size) {
  require @layout.has_term(reader), @layout.has_term(term)

  @page = none
  reach = @reach else return
  distance = @layout.page_of(reader) - @layout.page_of(term)
  @reach = if term < reader and distance <= frames / 2 { max(reach, distance) } else { none }
  if distance > 0 { @has_worked = false }
}

// How many more pages' worth of terms the read has computed than it has filled pages.
inline fn Sweep.waste(self, pager: Pager) -> Int {
  @layout.page_of(pager.meter.effort.terms_computed).saturating_sub(@pages_filled)
}

// Whether the read has wasted enough for a sweep to be considered. This comes before each step.
pub inline fn Sweep.is_due(self, pager: Pager) -> Bool {
  @reach is not none and not @has_worked and @waste(pager) >= @patience
}

// Begins a sweep up to the goal's page if that's short enough, and returns whether it has.
pub fn Sweep.begin(edit self, pager: Pager, goal: Int) -> Bool {
  proved require pager.layout == @layout and @layout.has_term(goal) and @is_due(pager)

  (reach, waste) = (@reach else never, @waste(pager))
  @patience = waste.saturating_add(waste / 4).saturating_add(1)
  end = @layout.page_of(goal)
  lowest = end - min(waste, end) * pages_per_waste

  // A checkpoint may be too short, or lose its slots as it's reloaded, but page 0 can't fail.
  first = if lowest <= 0 and @has_swept {
    0
  } else {
    last_checkpoint(pager, max(lowest, 0), end, reach)
      else if lowest <= 0 { 0 } else { return false }
  }

  (@has_swept, @has_worked) = (true, true)
  @move_to(first, goal)
  true
}

// Finds the last `size` pages in a row from `first` up to `end` that are all stored in full.
fn last_checkpoint(pager: Pager, first: Size, end: Int, size: Int) -> Size? {
  proved require pager.layout.has_page(end)
  claim if result is some(page) { page < end }

  var gap = end
  for page in reverse first..end {
    if not pager.is_full(page) { gap = page } else if gap - page >= size { return page }
  }

  none
}

// Has the sweep go on from a page, or ends it at the goal's. That's left to the goal's job.
pub fn Sweep.move_to(edit self, page: Size, goal: Int) {
  require @layout.has_term(goal)

  @page = if page < @layout.page_of(goal) { page } else { none }
}
