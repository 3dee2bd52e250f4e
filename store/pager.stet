// Knows where each page is. It makes room in memory by evicting a page that hasn't been used
// lately, which it either saves or drops.

must only panic explicitly

import ./bank { Bank, Cell }
import ./disk { Disk }
import ./layout { Layout, most_pages }
import ./ledger { Ledger }
import ./options { Options }
import ./recency { Recency }
import ./tally
import ./worth { worth_of }

// What has happened to a sequence's pages since it was made.
pub data Stats {
  // Terms that were computed, counting each time that one was computed again.
  terms_computed: Int = 0,
  // Evicted pages that were thrown away.
  drops: Int = 0,
  // Evicted pages that were written to the disk. One that's there already isn't counted.
  saves: Int = 0,
  reloads: Int = 0,
}

pub data Location {
  frame: u32? = none,
  slot: u32? = none,
  // Whether the frame has terms that the disk doesn't.
  has_unsaved_terms: Bool = false,
}

pub type Pager {
  pub readonly layout: Layout,
  reload_cost: Size,
  pub readonly locations: List<Location>,
  // Each of its sheets is a frame.
  pub readonly memory: Bank,
  page_in_frame: List<Int?>,
  recency: Recency,
  disk: Disk,
  pub readonly ledger: Ledger,
  // A page gets its checksum when it's first full, and has to match it whenever it's full again.
  checksums: List<u64?>,
  // Whether terms have been seen to come out differently. None of them can be trusted after that.
  pub readonly is_spoiled: Bool = false,
  pub readonly stats: Stats = Stats {},
}
  claim @locations.size == @layout.page_count
  claim @ledger.records.size == @layout.page_count and @checksums.size == @layout.page_count
  claim @memory.page_size == @layout.page_size and @disk.sheets.page_size == @layout.page_size
  claim @memory.sheet_count() == @page_in_frame.size
    and @recency.frame_count() == @page_in_frame.size
  claim min(@layout.page_count, 2) <= @page_in_frame.size <= most_pages
  claim @disk.slots.size <= most_pages
  // A page's frame and slot name that page, so no two pages share either.
  claim every page, location in @locations {
    (if location.frame is some(frame) {
      frame < @page_in_frame.size and @page_in_frame[frame] == page
    })
      and if location.slot is some(slot) {
        slot < @disk.slots.size and @disk.slots[slot].page == page
      }
  }
  // And a frame or a slot only names a page that's there.
  claim every frame, held in @page_in_frame {
    if held is some(page) {
      @layout.has_page(page) and @locations[page].frame == u32(frame)
    }
  }
  claim every slot, entry in @disk.slots {
    if entry.page is some(page) {
      @layout.has_page(page) and @locations[page].slot == u32(slot)
    }
  }
  // Memory and the disk keep their sizes.
  claim every method {
    @layout == old @layout
      and @reload_cost == old @reload_cost
      and @memory.sheet_count() == (old @memory).sheet_count()
      and @disk.slots.size == old @disk.slots.size
  }
  // No page is ever on the disk that would be cheaper to rebuild, even as its counts change.
  claim every page, location in @locations {
    if location.slot is not none { @ledger.records[page].recorded_cost() > @reload_cost }
  }

pub fn Pager.new(layout: Layout, options: Options) -> Pager {
  claim result.layout == layout and result.reload_cost == options.reload_cost
  claim result.memory.sheet_count() <= options.memory_pages
  claim result.disk.slots.size <= options.disk_pages

  pages = layout.page_count

  // A short sequence doesn't pay for frames and slots that it could never fill.
  frames = min(options.memory_pages, max(pages, 1))
  slots = min(options.disk_pages, pages)
  Pager {
    layout,
    reload_cost: options.reload_cost,
    locations: List.filled(pages, Location {}),
    memory: Bank(frames, layout.page_size),
    page_in_frame: List<Int?>.filled(frames, none),
    recency: Recency(frames),
    disk: Disk(slots, layout.page_size),
    ledger: Ledger(pages),
    checksums: List<u64?>.filled(pages, none),
  }
}

// Returns the position in memory of a term whose page is in the given frame.
pub fn Pager.position(self, frame: Int, term: Int) -> Size {
  require 0 <= frame < @memory.sheet_count(), term >= 0
  claim result == frame * @layout.page_size + term - @layout.page_of(term) * @layout.page_size

  @memory.start(frame) + (term & (@layout.page_size - 1))
}

// Returns the frame that holds a page, after reloading it if it's only on the disk. Returns none if
// its terms have to be computed.
pub fn Pager.find(edit self, page: Int) -> Int? {
  require @layout.has_page(page)
  claim result == @frame_of(page)

  if @touch(page) is some(frame) { frame } else { @reload(page, try @locations[page].slot) }
}

pub fn Pager.frame_of(self, page: Int) -> Int? { Int(try (try @locations.get(page)).frame) }

// If a page is in memory, makes it the last that will be evicted, and returns its frame.
pub fn Pager.touch(edit self, page: Int) -> Int? {
  require @layout.has_page(page)

  frame = Int(try @locations[page].frame)
  @recency.touch(frame)
  frame
}

pub fn Pager.needs_reload(self, page: Int) -> Bool {
  require @layout.has_page(page)

  @locations[page].frame is none and @locations[page].slot is not none
}

// Stores what's known of a term. If its page isn't anywhere, it's given a blank frame.
pub fn Pager.put(edit self, term: Int, cell: Cell, work: Int) {
  require @layout.has_term(term)
  claim @frame_of(@layout.page_of(term)) is not none

  page = @layout.page_of(term)
  frame = @find(page) else {
    blank = @free_frame()
    @memory.erase(blank)
    @occupy(blank, page)
    blank
  }

  // A term on a circle can be on the stack more than once, and its work only counts the first time.
  at = @position(frame, term)
  if @memory.cell(at) is not :unknown { return }
  @memory.put(at, cell)
  @note_filled(frame, term, term + 1, work, computed: 1)
}

// Stores a cell at a position in memory, for a caller that then calls `note_filled`.
pub inline fn Pager.put_at(edit self, at: Int, cell: Cell) {
  require 0 <= at < @memory.cell_count()

  @memory.put(at, cell)
}

// Notes that the terms from `first` up to `end` are now all known, in a frame, and that it took
// this much work to compute this many of them.
pub fn Pager.note_filled(edit self, frame: Int, first: Int, end: Int, work: Int, computed: Int) {
  require @layout.is_on_page(@layout.page_of(first), first, end)
  require @frame_of(@layout.page_of(first)) == frame

  page = @layout.page_of(first)
  start = @layout.first_term(page)
  size = @layout.end_term(page) - start
  was_full = @memory.progress[frame].filled == size
  @memory.note_filled(frame, first - start, end - start, work)
  @ledger.note_work(page, @memory.progress[frame].work)
  @locations[page].has_unsaved_terms = true
  tally.add(edit @stats.terms_computed, computed)

  if not was_full and @memory.progress[frame].filled == size {
    checksum = @memory.checksum(frame, size)
    if @checksums[page] is some(before) and before != checksum { @is_spoiled = true }
    @checksums[page] = checksum
  }
}

// Notes that a term of `page` has read a term of `other`.
pub fn Pager.note_read(edit self, page: Int, other: Int) {
  require @layout.has_page(page), @layout.has_page(other)

  @ledger.note_read(page, other)
}

pub fn Pager.spoil(edit self) { @is_spoiled = true }

pub fn Pager.has_been_full(self, page: Int) -> Bool {
  require @layout.has_page(page)

  @checksums[page] is not none
}

pub fn Pager.cell(edit self, term: Int) -> Cell {
  require @layout.has_term(term)

  frame = @find(@layout.page_of(term)) else return :unknown
  @memory.cell(@position(frame, term))
}

// Copies the values from `first` on, until its page ends, `out` is full or a term has no value.
// Returns how many it copied.
pub fn Pager.copy_values(edit self, first: Int, edit out: [Int]) -> Size {
  require @layout.has_term(first)
  claim never allocates
  claim result <= out.size

  page = @layout.page_of(first)
  frame = @find(page) else return 0
  most = min(out.size, @layout.end_term(page) - first)
  values = @memory.values_from(@position(frame, first), most)
  out[..values.size].copy_from(values)
  values.size
}

// Returns the first unknown term from `first` up to `end`, which are on one page, or else `end`.
pub fn Pager.first_unknown(edit self, first: Int, end: Int) -> Int {
  require @layout.is_on_page(@layout.page_of(first), first, end)
  claim first <= result <= end

  page = @layout.page_of(first)
  frame = @find(page) else return first
  for term in max(first, @layout.first_term(page) + @memory.progress[frame].filled)..end {
    if @memory.cell(@position(frame, term)) is :unknown { return term }
  }

  end
}

fn Pager.reload(edit self, page: Int, slot: Int) -> Int {
  proved require @layout.has_page(page) and @locations[page].frame is none
  proved require @locations[page].slot is some(own) and own == slot
  claim result == @frame_of(page)

  // The page that's evicted to make room mustn't be saved over this one.
  worth = @disk.slots[slot].worth
  @disk.set_worth(slot, Int.max_value())
  frame = @free_frame()
  @disk.set_worth(slot, worth)

  @disk.load(slot, edit @memory, frame)
  @occupy(frame, page)
  tally.add(edit @stats.reloads, 1)
  frame
}

// Returns a frame that holds no page, after evicting the one that was there.
fn Pager.free_frame(edit self) -> Int {
  claim 0 <= result < @page_in_frame.size and @page_in_frame[result] is none
  claim every page: Int {
    @frame_of(page) is none or @frame_of(page) == (old self).frame_of(page)
  }

  frame = @recency.choose(other => holds_frontier(other, @page_in_frame, @ledger, @locations))
  if @page_in_frame[frame] is some(evicted) { @evict(evicted, frame) }
  frame
}

// Gives a page a free frame, which has been loaded or erased for it.
fn Pager.occupy(edit self, frame: Int, page: Int) {
  proved require 0 <= frame < @page_in_frame.size and @page_in_frame[frame] is none
  proved require @layout.has_page(page) and @frame_of(page) is none

  @page_in_frame[frame] = page
  @locations[page].frame = u32(frame)
  @recency.touch(frame)
}

// Whether a chain would go on from a frame's page: it reads from some way back, up to an eighth of
// memory, and the page that's as far ahead isn't in memory.
//
// A formula that reads both n - 1 and n / 2 follows many such chains at once, each half as fast as
// the last. Plain LRU would lose the slow ones' places, and catching one up would evict the rest.
fn holds_frontier(
  frame: Int,
  page_in_frame: [Int?],
  ledger: Ledger,
  locations: [Location],
) -> Bool {
  proved require 0 <= frame < page_in_frame.size and ledger.records.size == locations.size
  proved require if page_in_frame[frame] is some(held) { 0 <= held < locations.size }

  page = page_in_frame[frame] else return false
  nearby = page_in_frame.size / 8
  var reach = 1
  for span in ledger.records[page].dependencies() {
    if page - span.first <= nearby { reach = max(reach, page - span.first) }
  }

  locations[page].slot is none and locations.get(page + reach) is some(next) and next.frame is none
}

fn Pager.evict(edit self, page: Int, frame: Int) {
  proved require @frame_of(page) == frame
  claim before Disk.save(page: saved) {
    (old @ledger).records[saved].recorded_cost() > old @reload_cost
  }

  // So that never saving anything wouldn't pass, a page that's plainly worth saving is saved.
  claim if (old self).is_worth_saving(page) { @locations[page].slot is not none }

  if @locations[page].has_unsaved_terms or @locations[page].slot is none {
    if @save(page, frame) {
      tally.add(edit @stats.saves, 1)
    } else {
      tally.add(edit @stats.drops, 1)
    }
  }

  @page_in_frame[frame] = none
  @locations[page].frame = none
  @locations[page].has_unsaved_terms = false
}

// Saves a page if it's dearer to rebuild than to reload, and it either has a slot already or is
// worth more than the cheapest one. Returns whether it did.
fn Pager.save(edit self, page: Int, frame: Int) -> Bool {
  proved require @frame_of(page) == frame

  if @ledger.records[page].rebuild_cost() <= @reload_cost { return false }

  worth = worth_of(@ledger, page)
  slot = if @locations[page].slot is some(own) {
    Int(own)
  } else {
    cheapest = @disk.cheapest() else return false
    if worth <= @disk.slots[cheapest].worth { return false }
    if @disk.slots[cheapest].page is some(displaced) { @locations[displaced].slot = none }
    cheapest
  }

  @disk.save(slot, page, worth, @memory, frame)
  @locations[page].slot = u32(slot)
  true
}

// Whether a page is dearer to rebuild than to reload, and its own work alone outbids a slot.
spec fn Pager.is_worth_saving(self, page: Int) -> Bool {
  @ledger.records[page].recorded_cost() > @reload_cost
    and @disk.cheapest() is some(slot)
    and @disk.slots.get(slot) is some(cheapest)
    and cheapest.worth < @ledger.records[page].work
}
