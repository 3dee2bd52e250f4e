// Knows where each page is. It makes room in memory by evicting a page that hasn't been used
// lately, which it either saves or drops.

import ./bank { Bank, Cell }
import ./disk { Disk }
import ./layout { Layout }
import ./ledger { Ledger }
import ./options { Options }
import ./recency { Recency }
import ./worth { worth_of }

// What has happened to a sequence's pages since it was made.
pub data Stats {
  // Terms that were computed, counting each time that one was computed again.
  terms_computed: Int = 0,
  // Evicted pages that were thrown away.
  drops: Int = 0,
  // Evicted pages that were written to the disk. One that's there already isn't counted.
  saves: Int = 0,
  reloads: Int = 0,
}

pub data Location {
  frame: u32? = none,
  slot: u32? = none,
  // Whether the frame has terms that the disk doesn't.
  has_unsaved_terms: Bool = false,
}

pub type Pager {
  pub readonly layout: Layout,
  reload_cost: Size,
  pub readonly locations: List<Location>,
  // Each of its sheets is a frame.
  pub memory: Bank,
  page_in_frame: List<Int?>,
  recency: Recency,
  disk: Disk,
  pub readonly ledger: Ledger,
  // A page gets its checksum when it's first full, and has to match it whenever it's full again.
  checksums: List<u64?>,
  // Whether terms have been seen to come out differently. None of them can be trusted after that.
  pub is_spoiled: Bool = false,
  pub stats: Stats = Stats {},
}
  // No page is ever on the disk that would be cheaper to rebuild, even as its counts change.
  claim @ledger.records.size == @locations.size
  claim every page, location in @locations {
    if location.slot is not none { @ledger.records[page].recorded_cost() > @reload_cost }
  }

pub fn Pager.new(layout: Layout, options: Options) -> Pager {
  claim result.reload_cost == options.reload_cost

  pages = layout.page_count

  // A short sequence doesn't pay for frames and slots that it could never fill.
  frames = min(options.memory_pages, max(pages, 1))
  slots = min(options.disk_pages, pages)
  Pager {
    layout,
    reload_cost: options.reload_cost,
    locations: List.filled(pages, Location {}),
    memory: Bank(frames, layout.page_size),
    page_in_frame: List<Int?>.filled(frames, none),
    recency: Recency(frames),
    disk: Disk(slots, layout.page_size),
    ledger: Ledger(pages),
    checksums: List<u64?>.filled(pages, none),
  }
}

// Returns the position in memory of a term whose page is in the given frame.
pub fn Pager.position(self, frame: Int, term: Int) -> Int {
  @memory.start(frame) + (term & (@layout.page_size - 1))
}

// Returns the frame that holds a page, after reloading it if it's only on the disk. Returns none if
// its terms have to be computed.
pub fn Pager.find(edit self, page: Int) -> Int? {
  if @touch(page) is some(frame) { frame } else { @reload(page, try @locations[page].slot) }
}

// If a page is in memory, makes it the last that will be evicted, and returns its frame.
pub fn Pager.touch(edit self, page: Int) -> Int? {
  frame = Int(try @locations[page].frame)
  @recency.touch(frame)
  frame
}

pub fn Pager.needs_reload(self, page: Int) -> Bool {
  @locations[page].frame is none and @locations[page].slot is not none
}

// Stores what's known of a term. If its page isn't anywhere, it's given a blank frame.
pub fn Pager.put(edit self, term: Int, cell: Cell, work: Int) {
  page = @layout.page_of(term)
  frame = @find(page) else {
    blank = @assign_frame(page)
    @memory.erase(blank)
    blank
  }

  // A term on a circle can be on the stack more than once, and its work only counts the first time.
  at = @position(frame, term)
  if @memory.cell(at) is not :unknown { return }
  @memory.put(at, cell)
  @note_filled(frame, term, term + 1, work)
  @stats.terms_computed += 1
}

// Notes that the terms from `first` up to `end` are now all known, in a frame, for more work.
pub fn Pager.note_filled(edit self, frame: Int, first: Int, end: Int, work: Int) {
  page = @layout.page_of(first)
  size = @layout.end_term(page) - @layout.first_term(page)
  was_full = @memory.progress[frame].filled == size
  @memory.note_filled(frame, first - @layout.first_term(page), end - @layout.first_term(page), work)
  @ledger.note_work(page, @memory.progress[frame].work)
  @locations[page].has_unsaved_terms = true

  if not was_full and @memory.progress[frame].filled == size {
    checksum = @memory.checksum(frame, size)
    if @checksums[page] is some(before) and before != checksum { @is_spoiled = true }
    @checksums[page] = checksum
  }
}

// Notes that a term of `page` has read a term of `other`.
pub fn Pager.note_read(edit self, page: Int, other: Int) { @ledger.note_read(page, other) }

pub fn Pager.has_been_full(self, page: Int) -> Bool { @checksums[page] is not none }

pub fn Pager.cell(edit self, term: Int) -> Cell {
  frame = @find(@layout.page_of(term)) else return :unknown
  @memory.cell(@position(frame, term))
}

// Copies the values from `first` on, until its page ends, `out` is full or a term has no value.
// Returns how many it copied.
pub fn Pager.copy_values(edit self, first: Int, edit out: [Int]) -> Size {
  claim never allocates

  page = @layout.page_of(first)
  frame = @find(page) else return 0
  values =
    @memory.values_from(@position(frame, first), min(out.size, @layout.end_term(page) - first))
  out[..values.size].copy_from(values)
  values.size
}

// Returns the first unknown term from `first` up to `end`, which are on one page, or else `end`.
pub fn Pager.first_unknown(edit self, first: Int, end: Int) -> Int {
  page = @layout.page_of(first)
  frame = @find(page) else return first
  for term in max(first, @layout.first_term(page) + @memory.progress[frame].filled)..end {
    if @memory.cell(@position(frame, term)) is :unknown { return term }
  }

  end
}

fn Pager.reload(edit self, page: Int, slot: Int) -> Int {
  // The page that's evicted to make room mustn't be saved over this one.
  worth = @disk.slots[slot].worth
  @disk.set_worth(slot, Int.max_value())
  frame = @assign_frame(page)
  @disk.set_worth(slot, worth)

  @disk.load(slot, edit @memory, frame)
  @stats.reloads += 1
  frame
}

fn Pager.assign_frame(edit self, page: Int) -> Int {
  nearby = @page_in_frame.size / 8
  frame = @recency.choose(
    candidate => @page_in_frame[candidate] is some(held)
      and is_frontier(held, nearby, @ledger, @locations)
  )

  if @page_in_frame[frame] is some(evicted) { @evict(evicted, frame) }
  @page_in_frame[frame] = page
  @locations[page].frame = u32(frame)
  @recency.touch(frame)
  frame
}

// Whether a chain would go on from this page: it reads from some way back, up to `nearby` pages,
// and the page that's as far ahead isn't in memory.
//
// A formula that reads both n - 1 and n / 2 follows many such chains at once, each half as fast as
// the last. Plain LRU would lose the slow ones' places, and catching one up would evict the rest.
fn is_frontier(page: Int, nearby: Int, ledger: Ledger, locations: [Location]) -> Bool {
  var reach = 1
  for span in ledger.records[page].dependencies() {
    if page - span.first <= nearby { reach = max(reach, page - span.first) }
  }

  locations[page].slot is none and locations.get(page + reach) is some(next) and next.frame is none
}

fn Pager.evict(edit self, page: Int, frame: Int) {
  claim before Disk.save(page: saved) {
    (old @ledger).records[saved].recorded_cost() > old @reload_cost
  }

  // So that never saving anything wouldn't pass, a page that's plainly worth saving is saved.
  claim if (old self).is_worth_saving(page) { @locations[page].slot is not none }

  if @locations[page].has_unsaved_terms or @locations[page].slot is none {
    if @save(page, frame) { @stats.saves += 1 } else { @stats.drops += 1 }
  }

  @locations[page].frame = none
  @locations[page].has_unsaved_terms = false
}

// Saves a page if it's dearer to rebuild than to reload, and it either has a slot already or is
// worth more than the cheapest one. Returns whether it did.
fn Pager.save(edit self, page: Int, frame: Int) -> Bool {
  if @ledger.records[page].rebuild_cost() <= @reload_cost { return false }

  worth = worth_of(@ledger, page)
  slot = if @locations[page].slot is some(own) {
    Int(own)
  } else {
    cheapest = @disk.cheapest() else return false
    if worth <= @disk.slots[cheapest].worth { return false }
    if @disk.slots[cheapest].page is some(displaced) { @locations[displaced].slot = none }
    cheapest
  }

  @disk.save(slot, page, worth, @memory, frame)
  @locations[page].slot = u32(slot)
  true
}

// Whether a page is dearer to rebuild than to reload, and its own work alone outbids a slot.
spec fn Pager.is_worth_saving(self, page: Int) -> Bool {
  @ledger.records[page].recorded_cost() > @reload_cost
    and @disk.cheapest() is some(slot)
    and @disk.slots.get(slot) is some(cheapest)
    and cheapest.worth < @ledger.records[page].work
}
