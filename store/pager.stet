// Knows where each page is, and makes room in memory by evicting the least recently used one.

import ./bank { Bank, Cell }
import ./ledger { Ledger }
import ./options { Options }
import ./recency { Recency }

// What has happened to a sequence's pages since it was made.
pub data Stats {
  // Terms that were computed, counting each time that one was computed again.
  terms_computed: Int = 0,
  // Evicted pages that were thrown away.
  drops: Int = 0,
}

type Location { frame: u32? = none }

pub type Pager {
  pub readonly length: Size,
  pub readonly page_size: Size,
  shift: Int where 0 <= it < 64,
  locations: List<Location>,
  // Each of its sheets is a frame.
  pub memory: Bank,
  page_in_frame: List<Int?>,
  recency: Recency,
  pub ledger: Ledger,
  pub stats: Stats = Stats {},
}

pub fn Pager.new(length: Size, options: Options) -> Pager {
  pages = length.ceil_div(options.page_size)
  Pager {
    length,
    page_size: options.page_size,
    shift: options.page_size.trailing_zeros(),
    locations: List.filled(pages, Location {}),
    memory: Bank(options.memory_pages, options.page_size),
    page_in_frame: List<Int?>.filled(options.memory_pages, none),
    recency: Recency(options.memory_pages),
    ledger: Ledger(pages),
  }
}

pub fn Pager.page_count(self) -> Size { @locations.size }
pub inline fn Pager.page_of(self, term: Int) -> Int { term >> @shift }
pub fn Pager.first_term(self, page: Int) -> Int { page * @page_size }

// Returns the term after a page's last one. The last page may be short.
pub fn Pager.end_term(self, page: Int) -> Int { min(@first_term(page + 1), @length) }

// Returns the position in memory of a term whose page is in the given frame.
pub fn Pager.position(self, frame: Int, term: Int) -> Int {
  @memory.start(frame) + (term & (@page_size - 1))
}

// Returns the frame that holds a page, or none if its terms have to be computed.
pub fn Pager.find(edit self, page: Int) -> Int? {
  frame = Int(try @locations[page].frame)
  @recency.touch(frame)
  frame
}

// Stores what's known of a term. If its page isn't anywhere, it's given a blank frame.
pub fn Pager.put(edit self, term: Int, cell: Cell, work: Int) {
  page = @page_of(term)
  frame = @find(page) else {
    blank = @assign_frame(page)
    @memory.erase(blank)
    blank
  }

  // A term on a circle can be on the stack more than once, and its work only counts the first time.
  at = @position(frame, term)
  if @memory.cell(at) is not :unknown { return }
  @memory.put(at, cell)
  @note_filled(frame, term, term + 1, work)
  @stats.terms_computed += 1
}

// Notes that the terms from `first` up to `end` are now all known, in a frame, for more work.
pub fn Pager.note_filled(edit self, frame: Int, first: Int, end: Int, work: Int) {
  page = @page_of(first)
  @memory.note_filled(frame, first - @first_term(page), end - @first_term(page), work)
  @ledger.note_work(page, @memory.progress[frame].work)
}

pub fn Pager.cell(edit self, term: Int) -> Cell {
  frame = @find(@page_of(term)) else return :unknown
  @memory.cell(@position(frame, term))
}

// Returns the first unknown term from `first` up to `end`, which are on one page, or else `end`.
pub fn Pager.first_unknown(edit self, first: Int, end: Int) -> Int {
  page = @page_of(first)
  frame = @find(page) else return first
  for term in max(first, @first_term(page) + @memory.progress[frame].filled)..end {
    if @memory.cell(@position(frame, term)) is :unknown { return term }
  }

  end
}

fn Pager.assign_frame(edit self, page: Int) -> Int {
  frame = @recency.oldest
  if @page_in_frame[frame] is some(evicted) { @evict(evicted) }
  @page_in_frame[frame] = page
  @locations[page].frame = u32(frame)
  @recency.touch(frame)
  frame
}

fn Pager.evict(edit self, page: Int) {
  @locations[page].frame = none
  @stats.drops += 1
}
