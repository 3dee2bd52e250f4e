// Knows where each page is. It makes room in memory by evicting a page that hasn't been used
// lately, which it either saves or drops.

import ./bank { Bank, Cell }
import ./disk { Disk }
import ./layout { Layout, most_pages }
import ./ledger { Ledger }
import ./meter { Effort, Meter }
import ./options { Options }
import ./recency { Recency, ReprieveChange }
import ./tally
import ./untouched
import ./worth { worth_of }

// What has happened to a sequence's pages since it was made.
pub data Stats {
  // Terms that were computed, counting each time that one was computed again.
  terms_computed: Int = 0,
  // Evicted pages that were thrown away.
  drops: Int = 0,
  // Evicted pages that were written to the disk. One that's there already isn't counted.
  saves: Int = 0,
  reloads: Int = 0,
  // What all reads have spent: a unit for each attempt at a term and for each value that it read,
  // the work that the formula added, and the reload cost of each page that was reloaded.
  work_spent: Int = 0,
}

pub data Location {
  frame: u32? = none,
  slot: u32? = none,
  // Whether the frame has terms that the disk doesn't.
  has_unsaved_terms: Bool = false,
}

pub type Pager {
  pub readonly layout: Layout,
  reload_cost: Size,
  pub readonly locations: List<Location>,
  // Each of its sheets is a frame.
  pub readonly memory: Bank,
  page_in_frame: List<Int?>,
  recency: Recency,
  disk: Disk,
  pub readonly ledger: Ledger,
  // A page gets its checksum when it's first full, and has to match it whenever it's full again.
  checksums: List<u64?>,
  // Whether terms have been seen to come out differently. None of them can be trusted after that.
  pub readonly is_spoiled: Bool = false,
  pub readonly stats: Stats = Stats {},
  pub readonly meter: Meter = Meter(Effort {}),
}
  claim @locations.size == @layout.page_count
  claim @ledger.records.size == @layout.page_count and @checksums.size == @layout.page_count
  claim @memory.page_size == @layout.page_size and @disk.sheets.page_size == @layout.page_size
  claim @memory.sheet_count() == @page_in_frame.size
    and @recency.frame_count() == @page_in_frame.size
  claim min(@layout.page_count, 2) <= @page_in_frame.size <= most_pages
  claim @disk.slots.size <= most_pages
  // A page's frame and slot name that page, so no two pages share either.
  claim every page, location in @locations {
    (if location.frame is some(frame) {
      frame < @page_in_frame.size and @page_in_frame[frame] == page
    })
      and if location.slot is some(slot) {
        slot < @disk.slots.size and @disk.slots[slot].page == page
      }
  }
  // And a frame or a slot only names a page that's there.
  claim every frame, held in @page_in_frame {
    if held is some(page) {
      @layout.has_page(page) and @locations[page].frame == u32(frame)
    }
  }
  claim every slot, entry in @disk.slots {
    if entry.page is some(page) {
      @layout.has_page(page) and @locations[page].slot == u32(slot)
    }
  }
  // A page that's in both places is the same in both, unless it's marked to be saved again.
  claim every location in @locations {
    if location.frame is some(frame)
        and location.slot is some(slot)
        and not location.has_unsaved_terms {
      every offset: Int {
        @memory.cell_in(frame, offset) == @disk.sheets.cell_in(slot, offset)
      }
    }
  }
  // A failed term's culprit is in the sequence.
  claim every page: Int, offset: Int {
    if @stored_in(page, offset) is :failed(culprit) { @layout.has_term(culprit) }
  }
  // Evicting, saving and reloading may drop a whole page, but never change or move a term.
  claim every method except [put, put_at, occupy] { @keeps_cells_of(old self) }
  // Memory and the disk keep their sizes.
  claim every method {
    @layout == old @layout
      and @reload_cost == old @reload_cost
      and @memory.sheet_count() == (old @memory).sheet_count()
      and @disk.slots.size == old @disk.slots.size
  }
  // No page is ever on the disk that would be cheaper to rebuild, even as its counts change.
  claim every page, location in @locations {
    if location.slot is not none { @ledger.recorded_cost(page) > @reload_cost }
  }

// What's stored for a term of a page, whether that's in memory or on the disk.
pub spec fn Pager.stored_in(self, page: Int, offset: Int) -> Cell {
  location = @locations.get(page) else return :unknown
  if location.frame is some(frame) { return @memory.cell_in(frame, offset) }
  if location.slot is some(slot) { return @disk.sheets.cell_in(slot, offset) }
  :unknown
}

pub spec fn Pager.stored(self, term: Int) -> Cell {
  page = @layout.page_of(term)
  @stored_in(page, term - page * @layout.page_size)
}

pub fn Pager.holds(self, page: Int) -> Bool {
  @locations.get(page) is some(location)
    and (location.frame is not none or location.slot is not none)
}

// Whether each page that's still stored has just the cells that it had.
pub spec fn Pager.keeps_cells_of(self, before: Pager) -> Bool {
  every page: Int, offset: Int {
    if @holds(page) {
      before.holds(page) and @stored_in(page, offset) == before.stored_in(page, offset)
    }
  }
}

// The same, apart from one term.
pub spec fn Pager.keeps_others_of(self, before: Pager, term: Int) -> Bool {
  every page: Int, offset: Int {
    if @holds(page) and page * @layout.page_size + offset != term {
      @stored_in(page, offset) == before.stored_in(page, offset)
    }
  }
}

// Whether a page is nowhere, has no recorded work or dependencies, and counts as never full.
pub spec fn Pager.is_blank(self, page: Int) -> Bool {
  not @holds(page) and @ledger.is_blank(page) and @checksums.get(page) is some(none)
}

// Whether a page is where it was, with the same record and checksum.
pub spec fn Pager.keeps_page_of(self, before: Pager, page: Int) -> Bool {
  @locations.get(page) == before.locations.get(page)
    and @ledger.keeps_page_of(before.ledger, page)
    and @checksums.get(page) == before.checksums.get(page)
}

// Whether the pages from `first` on are blank, and each other one is either blank or as it was.
pub spec fn Pager.has_forgotten_from(self, before: Pager, first: Int) -> Bool {
  @stats == before.stats
    and @is_spoiled == before.is_spoiled
    and @keeps_cells_of(before)
    and every page in 0..@layout.page_count {
      @is_blank(page) or page < first and @keeps_page_of(before, page)
    }
}

pub spec fn Pager.follows(self, options: Options) -> Bool {
  @reload_cost == options.reload_cost
    and @memory.sheet_count() <= options.memory_pages
    and @disk.slots.size <= options.disk_pages
}

pub fn Pager.new(layout: Layout, options: Options) -> Pager {
  claim result.layout == layout and result.follows(options)
  claim every page: Int { not result.holds(page) }

  pages = layout.page_count

  // A short sequence doesn't pay for frames and slots that it could never fill.
  frames = min(options.memory_pages, max(pages, 1))
  slots = min(options.disk_pages, pages)
  Pager {
    layout,
    reload_cost: options.reload_cost,
    locations: List.filled(pages, Location {}),
    memory: Bank(frames, layout.page_size),
    page_in_frame: List<Int?>.filled(frames, none),
    recency: Recency(frames),
    disk: Disk(slots, layout.page_size),
    ledger: Ledger(pages),
    checksums: List<u64?>.filled(pages, none),
  }
}

// Whether a page is in memory, with each term t at position `t + offset`.
pub spec fn Pager.has_offset(self, page: Int, offset: Int) -> Bool {
  @frame_of(page) is some(frame) and offset == frame * @layout.page_size - page * @layout.page_size
}

pub proof fn Pager.is_stored_at(self, term: Int, page: Int, offset: Int) {
  require @has_offset(page, offset)
  require page * @layout.page_size <= term < page * @layout.page_size + @layout.page_size
  claim @layout.page_of(term) == page
  claim 0 <= term + offset < @memory.cell_count()
    and @stored(term) == @memory.cell_at(term + offset)
}

// Returns the position in memory of a term whose page is in the given frame.
pub fn Pager.position(self, frame: Int, term: Int) -> Size {
  require 0 <= frame < @memory.sheet_count(), term >= 0
  claim result == frame * @layout.page_size + term - @layout.page_of(term) * @layout.page_size

  @memory.start(frame) + (term & (@layout.page_size - 1))
}

// Returns the frame that holds a page, after reloading it if it's only on the disk. Returns none if
// its terms have to be computed.
pub inline fn Pager.find(edit self, page: Int) -> Int? {
  require @layout.has_page(page)
  claim result == @frame_of(page) and (result is not none) == (old self).holds(page)
  claim if not (old self).needs_reload(page) { @locations == old @locations }
  claim @keeps_newest_page_of(old self)

  if @touch(page) is some(frame) { frame } else { @reload(page, try @locations[page].slot) }
}

pub fn Pager.frame_of(self, page: Int) -> Int? { Int(try (try @locations.get(page)).frame) }

// If a page is in memory, makes it the last that will be evicted, and returns its frame.
pub fn Pager.touch(edit self, page: Int) -> Int? {
  require @layout.has_page(page)
  claim result == @frame_of(page) and if result is some(frame) { @recency.is_newest(frame) }

  frame = Int(try @locations[page].frame)
  @recency.touch(frame)
  frame
}

pub fn Pager.clock(self) -> Int { @recency.clock }

// Whether the frame that's next in line for eviction hasn't been used since a time on that clock.
pub fn Pager.has_frame_unused_since(self, time: Int) -> Bool {
  @recency.is_oldest_unused_since(time)
}

pub fn Pager.needs_reload(self, page: Int) -> Bool {
  require @layout.has_page(page)

  @locations[page].frame is none and @locations[page].slot is not none
}

// Stores what's known of a term. If its page isn't anywhere, it's given a blank frame.
pub inline fn Pager.put(edit self, term: Int, cell: Cell, work: Int) {
  require @layout.has_term(term)
  require if cell is :failed(culprit) { @layout.has_term(culprit) }
  claim @frame_of(@layout.page_of(term)) is not none

  // A term that's known is never overwritten, and no other term changes.
  claim @stored(term)
    == if (old self).stored(term) is :unknown { cell } else { (old self).stored(term) }
  claim @keeps_others_of(old self, term)

  page = @layout.page_of(term)
  frame = @find(page) else {
    blank = @free_frame()
    @memory.erase(blank)
    @occupy(blank, page)
    blank
  }

  // A term on a circle can be on the stack more than once, and its work only counts the first time.
  at = @position(frame, term)
  proof @is_stored_at(term, @layout.page_of(term), at - term)
  if @memory.cell(at) is not :unknown { return }
  @locations[page].has_unsaved_terms = true
  @put_at(term, at - term, cell)
  @note_computed(page, term, term + 1)
  @note_frame_filled(frame, page, term, term + 1, work)
}

// Readies a page that's in memory for `put_at`, and returns its frame.
pub fn Pager.open(edit self, page: Int) -> Int {
  proved require @frame_of(page) is not none
  claim result == @frame_of(page) and @locations[page].has_unsaved_terms

  @locations[page].has_unsaved_terms = true
  @touch(page) else never
}

// Stores a term's cell in a page that's open, for a caller that then calls `note_filled`.
pub inline fn Pager.put_at(edit self, term: Int, offset: Int, cell: Cell) {
  proved require @layout.has_term(term) and @has_offset(@layout.page_of(term), offset)
  proved require @locations[@layout.page_of(term)].has_unsaved_terms
  proved require if cell is :failed(culprit) { @layout.has_term(culprit) }
  claim @stored(term) == cell and @keeps_others_of(old self, term)

  spec page = @layout.page_of(term)
  spec frame = @frame_of(page) else never
  @memory.put(term + offset, cell)

  // Importers prove this again, and without the lemma the search is long enough to fail.
  proof @memory.changed_one_cell(old @memory, frame, term - page * @layout.page_size)
}

// Counts a page's terms from `first` up to `end` as computed. It comes before `note_filled`, which
// may find that the page is full.
pub fn Pager.note_computed(edit self, page: Int, first: Int, end: Int) {
  require @layout.is_on_page(page, first, end) and first < end

  tally.add(edit @stats.terms_computed, end - first)
  @meter.note_computed(first, end, @has_been_full(page))
}

// Notes that the terms from `first` up to `end` are now all known, in memory, for this much work.
pub fn Pager.note_filled(edit self, first: Int, end: Int, work: Int) {
  require @layout.is_on_page(@layout.page_of(first), first, end)
  require @frame_of(@layout.page_of(first)) is not none

  page = @layout.page_of(first)
  @note_frame_filled(@frame_of(page) else never, page, first, end, work)
}

inline fn Pager.note_frame_filled(
  edit self,
  frame: Int,
  page: Int,
  first: Int,
  end: Int,
  work: Int,
) {
  proved require @frame_of(page) == frame and @layout.is_on_page(page, first, end)

  start = @layout.first_term(page)
  size = @layout.end_term(page) - start
  was_full = @memory.progress[frame].filled == size
  @memory.note_filled(frame, first - start, end - start, work)
  @ledger.note_work(page, @memory.progress[frame].work)

  if not was_full and @memory.progress[frame].filled == size {
    checksum = @memory.checksum(frame, size)
    if @checksums[page] is some(before) and before != checksum { @is_spoiled = true }
    @checksums[page] = checksum
  }
}

pub fn Pager.start_meter(edit self, effort: Effort) { @meter = Meter(effort) }

pub fn Pager.spend(edit self, work: Int) {
  require work >= 0

  @meter.spend(work)
  @stats.work_spent = @stats.work_spent.saturating_add(work)
}

// Notes that a term of `page` has read a term of `other`.
pub fn Pager.note_read(edit self, page: Int, other: Int) {
  proved require @layout.has_page(page) and @layout.has_page(other)

  @ledger.note_read(page, other)
}

pub inline fn Pager.change_reprieves(edit self, change: ReprieveChange) {
  @recency.change_reprieves(change)
}

pub fn Pager.spoil(edit self) { @is_spoiled = true }

// Leaves a page as if it had never been read, and frees its frame and its slot.
pub fn Pager.forget(edit self, page: Int) {
  require @layout.has_page(page)
  claim @is_blank(page) and every other in 0..@layout.page_count {
    if other != page { @keeps_page_of(old self, other) }
  }

  Location { frame, slot, .. } = @locations[page]
  if frame is some(freed) {
    @page_in_frame[freed] = none
    @recency.release(freed)
  }

  if slot is some(freed) { @disk.release(freed) }

  untouched.reset(edit @locations, page, Location {})
  untouched.reset(edit @checksums, page, none)
  @ledger.forget(page)
}

// Ends a round of forgetting.
pub fn Pager.recount(edit self) { @ledger.recount() }

// Whether all of a page's terms are stored, in memory or on the disk.
pub fn Pager.is_full(self, page: Int) -> Bool {
  require @layout.has_page(page)

  progress = if @locations[page].frame is some(frame) {
    @memory.progress[frame]
  } else {
    @disk.sheets.progress[@locations[page].slot else return false]
  }

  progress.filled == @layout.end_term(page) - @layout.first_term(page)
}

pub fn Pager.has_been_full(self, page: Int) -> Bool {
  require @layout.has_page(page)

  @checksums[page] is not none
}

pub fn Pager.cell(edit self, term: Int) -> Cell {
  proved require @layout.has_term(term)
  claim result == (old self).stored(term) and result == @stored(term)

  frame = @find(@layout.page_of(term)) else return :unknown
  at = @position(frame, term)
  proof @is_stored_at(term, @layout.page_of(term), at - term)
  @memory.cell(at)
}

// Returns what's stored for a term, without reloading its page or counting that as a use.
pub fn Pager.peek(self, term: Int) -> Cell {
  require @layout.has_term(term)
  claim result == @stored(term)

  page = @layout.page_of(term)
  offset = term - @layout.first_term(page)
  if @locations[page].frame is some(frame) { return @memory.cell_of(frame, offset) }
  if @locations[page].slot is some(slot) { return @disk.sheets.cell_of(slot, offset) }
  :unknown
}

// Like `cell`, but it leaves every page where it is. A value from the disk still costs a reload.
pub fn Pager.cell_in_place(edit self, term: Int) -> Cell {
  require @layout.has_term(term)
  claim result == (old self).stored(term) and result == @stored(term)
  claim @locations == old @locations and identical(@recency, old @recency)

  cell = @peek(term)
  if cell is :value(_) and @needs_reload(@layout.page_of(term)) { @count_reload() }
  cell
}

// Copies the values from `first` on, until its page ends, `out` is full or a term has no value.
// Returns how many it copied. The caller has just read the first, and so paid for any reload.
pub fn Pager.copy_values(self, first: Int, edit out: [Int]) -> Size {
  proved require @layout.has_term(first)
  claim never allocates
  claim result <= out.size
  claim every k in 0..result { @stored(first + k) == :value(out[k]) }
  claim out[result..] == (old out)[result..]

  page = @layout.page_of(first)
  (offset, most) = (first - @layout.first_term(page), min(out.size, @layout.end_term(page) - first))
  values = if @locations[page].frame is some(frame) {
    @memory.values_from(frame, offset, most)
  } else {
    @disk.sheets.values_from(@locations[page].slot else return 0, offset, most)
  }

  out[..values.size].copy_from(values)
  values.size
}

// Whether a term's page is in memory, and is filled just up to that term.
pub inline fn Pager.is_first_unknown(self, term: Int) -> Bool {
  proved require @layout.has_term(term)

  frame = @frame_of(@layout.page_of(term)) else return false
  @memory.progress[frame].filled == (term & (@layout.page_size - 1))
}

// Returns the first unknown term from `first` up to `end`, which are on one page, or else `end`.
pub inline fn Pager.first_unknown(edit self, first: Int, end: Int) -> Int {
  proved require @layout.is_on_page(@layout.page_of(first), first, end)
  claim first <= result <= end

  page = @layout.page_of(first)
  frame = @find(page) else return first
  for term in max(first, @layout.first_term(page) + @memory.progress[frame].filled)..end {
    if @memory.cell(@position(frame, term)) is :unknown { return term }
  }

  end
}

fn Pager.reload(edit self, page: Int, slot: Int) -> Int {
  proved require @layout.has_page(page) and @locations[page].frame is none
  proved require @locations[page].slot is some(own) and own == slot
  claim result == @frame_of(page)
  claim @keeps_newest_page_of(old self)

  // The page that's evicted to make room mustn't be saved over this one.
  worth = @disk.slots[slot].worth
  @disk.set_worth(slot, Int.max_value())
  frame = @free_frame()
  @disk.set_worth(slot, worth)

  prove @locations[page].slot == u32(slot)
  @disk.load(slot, edit @memory, frame)
  @occupy(frame, page)
  @count_reload()
  frame
}

fn Pager.count_reload(edit self) {
  tally.add(edit @stats.reloads, 1)
  @spend(@reload_cost)
}

// Returns a frame that holds no page, after evicting the one that was there.
fn Pager.free_frame(edit self) -> Int {
  claim 0 <= result < @page_in_frame.size and @page_in_frame[result] is none
  claim @keeps_pinned_slots_of(old self)
  claim if @page_in_frame.size > 1 { @keeps_newest_page_of(old self) }
  claim every page: Int {
    @frame_of(page) is none or @frame_of(page) == (old self).frame_of(page)
  }

  frame = @recency.choose(other => holds_frontier(other, @page_in_frame, @ledger, @locations))
  if @page_in_frame[frame] is some(evicted) { @evict(evicted, frame) }
  frame
}

// Gives a page a free frame, which has been loaded or erased for it.
fn Pager.occupy(edit self, frame: Int, page: Int) {
  proved require 0 <= frame < @page_in_frame.size and @page_in_frame[frame] is none
  proved require @layout.has_page(page) and @frame_of(page) is none
  proved require every offset: Int { @memory.cell_in(frame, offset) == @stored_in(page, offset) }
  claim @frame_of(page) == frame
  claim every other, was in old @locations {
    if other != page { @keeps_frame(other, was) }
  }

  claim every other: Int {
    if other != page { @holds(other) == (old self).holds(other) }
  }

  claim every other: Int, offset: Int {
    @stored_in(other, offset) == (old self).stored_in(other, offset)
  }

  @page_in_frame[frame] = page
  @locations[page].frame = u32(frame)
  @recency.touch(frame)
}

// Whether a chain would go on from a frame's page: it reads from some way back, up to an eighth of
// memory, and the page that's as far ahead isn't in memory.
//
// A formula that reads both n - 1 and n / 2 follows many such chains at once, each half as fast as
// the last. Plain LRU would lose the slow ones' places, and catching one up would evict the rest.
//
// It answers for any arguments, since a closure can't rely on the pager's claims.
fn holds_frontier(
  frame: Int,
  page_in_frame: [Int?],
  ledger: Ledger,
  locations: [Location],
) -> Bool {
  some(some(page)) = page_in_frame.get(frame) else return false
  record = ledger.records.get(page) else return false
  nearby = page_in_frame.size / 8
  var lookback = 1
  for span in record.dependencies() {
    if page - span.first <= nearby { lookback = max(lookback, page - span.first) }
  }

  locations.get(page) is some(here)
    and here.slot is none
    and locations.get(page + lookback) is some(next)
    and next.frame is none
}

fn Pager.evict(edit self, page: Int, frame: Int) {
  proved require @frame_of(page) == frame
  claim @keeps_pinned_slots_of(old self) and @page_in_frame[frame] is none
  claim @frame_of(page) is none
  claim every other, was in old @locations {
    if other != page { @keeps_frame(other, was) }
  }

  claim before Disk.save(page: saved) { (old @ledger).recorded_cost(saved) > old @reload_cost }

  // So that never saving anything wouldn't pass, a page that's plainly worth saving is saved.
  claim if (old self).is_worth_saving(page) { @locations[page].slot is not none }

  if @locations[page].has_unsaved_terms or @locations[page].slot is none {
    if @save(page, frame) {
      tally.add(edit @stats.saves, 1)
    } else {
      tally.add(edit @stats.drops, 1)
    }
  }

  @page_in_frame[frame] = none
  @locations[page].frame = none
  @locations[page].has_unsaved_terms = false
}

// Saves a page if it's dearer to rebuild than to reload, and it either has a slot already or is
// worth more than the cheapest one. Returns whether it did.
fn Pager.save(edit self, page: Int, frame: Int) -> Bool {
  proved require @frame_of(page) == frame
  claim @keeps_pinned_slots_of(old self)
  claim every other, was in old @locations { @keeps_frame(other, was) }
  claim if (old self).is_worth_saving(page) { result }
  claim result == (@locations[page].slot is not none)
  claim if @locations[page].slot is some(slot) {
    every offset: Int {
      @disk.sheets.cell_in(slot, offset) == @memory.cell_in(frame, offset)
    }
  }

  if @ledger.rebuild_cost(page) <= @reload_cost { return false }

  worth = worth_of(@ledger, page)
  slot = if @locations[page].slot is some(own) {
    Int(own)
  } else {
    cheapest = @disk.cheapest() else return false
    if worth <= @disk.slots[cheapest].worth { return false }
    if @disk.slots[cheapest].page is some(displaced) { @locations[displaced].slot = none }
    cheapest
  }

  @disk.save(slot, page, worth, @memory, frame)
  @locations[page].slot = u32(slot)
  true
}

// Whether a page is dearer to rebuild than to reload, and its own work alone outbids a slot.
spec fn Pager.is_worth_saving(self, page: Int) -> Bool {
  @ledger.recorded_cost(page) > @reload_cost
    and @disk.cheapest() is some(slot)
    and @disk.slots.get(slot) is some(cheapest)
    and cheapest.worth < @ledger.records[page].work
}

// A slot is pinned by giving it the highest worth, which no other page can outbid.
spec fn Pager.keeps_pinned_slots_of(self, before: Pager) -> Bool {
  every slot, entry in before.disk.slots {
    if entry.worth == Int.max_value() {
      @disk.slots.get(slot) is some(now) and now.page == entry.page
    }
  }
}

// Whether the page that was used last is still in its frame.
pub spec fn Pager.keeps_newest_page_of(self, before: Pager) -> Bool {
  every page, was in before.locations {
    if was.frame is some(frame) and before.recency.is_newest(frame) { @keeps_frame(page, was) }
  }
}

// Whether a page is in the frame that it was in, and is still marked to be saved if it was.
spec fn Pager.keeps_frame(self, page: Int, was: Location) -> Bool {
  @locations.get(page) is some(now)
    and now.frame == was.frame
    and now.has_unsaved_terms == was.has_unsaved_terms
}
