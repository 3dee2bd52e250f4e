// The view of a sequence that a formula is given.

import ./bank { Cell }
import ./layout { Layout }
import ./meter { Budget, Effort, most_work }
import ./options { Options }
import ./pager { Pager }
import ./reaches { Reaches }
import ./read_ahead { Extent }
import ./recency { ReprieveChange }
import ./replay { Bookmark, Replay }
import ./tally

// Ends a formula's attempt at a term. The store catches it, so a formula just lets it pass.
// The private field keeps a formula from making one.
pub type Fault { seal: Bool = true }

// Why an attempt couldn't go on.
internal type Stop = missing(Int) | outside(Int) | failed(FailedRead)

internal data FailedRead { term: Int, culprit: Int }

// The distance from a term's number to its position in memory.
type Offset = Int where -(1 << 56) <= it <= 1 << 56

// Where a page's terms are in memory: term t is at `t + offset`. It holds only during one epoch.
type View { epoch: Int, offset: Offset }

// A run that fills a page in place, up to `limit`, which is 0 if there's no run. Its next term is
// `end`, and those from `first` up to there have just been computed. They're what most formulas
// read, and they're known to have values, so reading one takes a single test. Term t is at
// `t + offset`. The terms from `uncounted` up to `end` have been computed, but not yet counted.
internal data Run {
  first: Size = 0,
  end: Size = 0,
  limit: Size = 0,
  offset: Offset = 0,
  uncounted: Size = 0,
}

pub unique type Terms {
  internal readonly run: Run = Run {},
  internal readonly pager: Pager,
  views: List<View>,
  epoch: Int = 0,
  internal replay: Replay,
  // Where the reads of the current attempt are logged, if they are.
  log: Bookmark? = none,
  // How many reads have succeeded in an attempt that's logged, and what they were of.
  internal readonly logged_reads: Int = 0,
  internal extent: Extent = Extent { reader: 0, began: 0 },
  // The page whose terms are being attempted, and the work of this run of attempts.
  internal readonly page: Size = 0,
  internal readonly work: Int = 0,
  // Whether reads only see what's in memory, and have no say in which page is evicted.
  internal readonly is_peeking: Bool = false,
  // It's kept here and not in the Fault, so that a formula can't hide it by catching that.
  internal readonly stop: Stop? = none,
  internal readonly reaches: Reaches,
}
  claim @reaches.pages.size == @pager.layout.page_count
  claim @views.size == @pager.layout.page_count and @logged_reads >= 0 and @work >= 0
  claim @page == 0 or @pager.layout.has_page(@page)
  claim if @stop is some(:missing(term)) { @pager.layout.has_term(term) }
  claim if @stop is some(:failed(bad)) {
    @pager.layout.has_term(bad.term) and @pager.layout.has_term(bad.culprit)
  }
  // A view of this epoch leads to its page's frame, and that page is recorded as a source of
  // values.
  claim every page, view in @views {
    view.epoch <= @epoch
      and if view.epoch == @epoch {
        @pager.has_offset(page, view.offset)
          and @pager.ledger.has_noted(@page, page)
          and is_traced(@pager, @reaches, @page, page)
      }
  }
  // A run's page stays in its frame, and will be saved again if it's on the disk too.
  claim @run.first <= @run.end <= @run.limit and @run.uncounted <= @run.end
  claim if @run.limit > 0 {
    @pager.layout.is_on_page(@page, min(@run.first, @run.uncounted), @run.limit)
      and @pager.layout.page_of(@run.limit - 1) == @page
      and @pager.has_offset(@page, @run.offset)
      and @pager.locations[@page].has_unsaved_terms
  }
  claim every term in @run.first..@run.end { @pager.stored(term) is :value(_) }
  claim every method { @pager.layout == old @pager.layout }
  // So nothing that a formula calls can make its reads peek.
  claim every method except [set_peeking] { @is_peeking == old @is_peeking }

// What a formula can't change: the sizes that a Terms was made with, and whether its reads peek.
internal data Shape { layout: Layout, log_room: Size, is_peeking: Bool }

internal fn Terms.shape(self) -> Shape {
  Shape { layout: @pager.layout, log_room: @replay.capacity(), is_peeking: @is_peeking }
}

internal fn Terms.new(layout: Layout, options: Options) -> Terms {
  claim result.pager.layout == layout and result.pager.follows(options)

  jobs = Size.of(layout.page_count + options.spare_depth + 1) else out_of_memory()
  Terms {
    pager: Pager(layout, options),
    views: List.filled(layout.page_count, View { epoch: -1, offset: 0 }),
    replay: Replay(options.replay_size, jobs),
    reaches: Reaches(layout.page_count),
  }
}

// Returns another term of the sequence. If that has to be computed first, this fails, and the
// formula is run again once the term is ready.
pub inline fn Terms.get(edit self, term: Int) -> Int fails Fault {
  claim @has_answered(old self, term, if succeeds { some(result) } else { none })

  if @run.first <= term < @run.end {
    proof @pager.is_stored_at(term, @page, @run.offset)
    tally.add(edit @work, 1)
    return @pager.memory.value(term + @run.offset)
  }

  if @views.get(@pager.layout.page_of(term)) is some(view) and view.epoch == @epoch {
    proof @pager.is_stored_at(term, @pager.layout.page_of(term), view.offset)
    if @pager.memory.cell(term + view.offset) is :value(value) {
      tally.add(edit @work, 1)
      return value
    }
  }

  @get_slowly(term) else fail Fault {}
}

// What a read does, whichever path it takes. A read that's replayed was looked up the first time.
spec fn Terms.has_answered(self, before: Terms, term: Int, answer: Int?) -> Bool {
  is_replayed =
    before.log is some(bookmark) and before.replay.recall(bookmark, before.logged_reads) is not none
  @work == before.work + (if answer is none { 0 } else { 1 })
    and if before.stop is none and not is_replayed { @has_looked_up(before, term, answer) }
}

// The answer is the value that was stored for the term, if there was one, and a term that's known
// is recorded as a dependency. No stored term has changed. A read that peeks may miss what's only
// on the disk, but it records and traces the page of any value that it does get.
spec fn Terms.has_looked_up(self, before: Terms, term: Int, answer: Int?) -> Bool {
  (layout, cell) = (before.pager.layout, before.pager.stored(term))
  is_hidden = before.is_peeking and before.pager.frame_of(layout.page_of(term)) is none
  is_noted = @pager.ledger.has_noted(before.page, layout.page_of(term))
  is_source = is_noted and is_traced(@pager, @reaches, before.page, layout.page_of(term))
  @pager.keeps_cells_of(before.pager)
    and (if answer is some(value) {
      cell == :value(value) and is_source
    } else {
      @stop is not none
    })
    and if layout.has_term(term) and cell is not :unknown and not is_hidden {
      (answer is not none) == (cell is :value(_)) and is_noted
    }
}

// Whether a correction can tell that a page has got a value from another. One that has been full
// only repeats the reads that were traced before.
spec fn is_traced(pager: Pager, reaches: Reaches, page: Int, other: Int) -> Bool {
  pager.layout.has_page(page) and (pager.has_been_full(page) or reaches.has_traced(page, other))
}

// Tells the store about work that it can't see, such as the steps of a primality test. The unit is
// the work of one read. It counts as spent, and affects which pages are saved.
pub inline fn Terms.add_work(edit self, amount: Size) {
  @work = min(@work.saturating_add(amount), most_work)
}

// An attempt that's logged takes this path for every read. Others take it once for each page.
fn Terms.get_slowly(edit self, term: Int) -> Int? {
  claim @has_answered(old self, term, result)

  if @stop is not none { return none }
  value = if @log is some(bookmark) {
    found = @replay.recall(bookmark, @logged_reads) else try @look_up(term)
    @replay.record(bookmark, @logged_reads, found)
    tally.add(edit @logged_reads, 1)
    @extent.note_read(term)
    found
  } else {
    try @look_up(term)
  }

  tally.add(edit @work, 1)
  value
}

fn Terms.look_up(edit self, term: Int) -> Int? {
  claim @has_looked_up(old self, term, result)

  if not @pager.layout.has_term(term) {
    @stop = :outside(term)
    return none
  }

  page = @pager.layout.page_of(term)
  found = if @is_peeking { @pager.frame_of(page) } else { @find(page) }
  if found is some(frame) {
    at = @pager.position(frame, term)
    proof @pager.is_stored_at(term, page, at - term)
    cell = @pager.memory.cell(at)
    if cell is not :unknown { @depend_on(page, cell, offset: at - term) }

    match cell {
      :value(value) => return value
      :failed(culprit) => {
        @stop = :failed(FailedRead { term, culprit })
        return none
      }
      :unknown => {}
    }
  }

  // Only a later page that was sought can matter to a correction.
  if page > @page { @note_reach(@page, page, :unknown) }
  @stop = :missing(term)
  none
}

// Notes that a page in memory has been read. Unless they're logged, more reads of it can use a
// view. Those note nothing, so there's only a view once a value has been traced to the page.
inline fn Terms.depend_on(edit self, page: Int, cell: Cell, offset: Int) {
  proved require @pager.has_offset(page, offset)
  claim @pager.ledger.has_noted(@page, page) and @pager.keeps_cells_of(old @pager)

  if page != @page { @pager.note_read(@page, page) }

  // A value from the reader's own page rests on nothing new.
  if page != @page or cell is :failed(_) { @note_reach(@page, page, cell) }
  if @log is none and cell is :value(_) { @views[page] = View { epoch: @epoch, offset } }
}

// A page that has been full only repeats its reads. The pages that they're of may have read further
// ahead since, but only for other terms.
fn Terms.note_reach(edit self, page: Int, other: Int, cell: Cell) {
  require @pager.layout.has_page(page), @pager.layout.has_page(other)
  proved require page == @page or every view in @views { view.epoch < @epoch }

  if not @pager.has_been_full(page) { @reaches.note_read(page, other, cell) }
}

// Returns the frame that holds a page, after reloading it if it's only on the disk.
inline fn Terms.find(edit self, page: Int) -> Int? {
  require @pager.layout.has_page(page)
  claim result == @pager.frame_of(page) and (result is not none) == (old @pager).holds(page)
  claim @pager.keeps_cells_of(old @pager)

  if @pager.needs_reload(page) {
    // That evicts a page, which ends every view. It mustn't be the page that's being filled.
    _ = @pager.touch(@page)
    tally.add(edit @epoch, 1)
  }

  @pager.find(page)
}

// Ends every view and any run, so that pages may be moved.
fn Terms.end_views(edit self) {
  tally.add(edit @epoch, 1)
  @run = Run {}
}

// These are the pager's methods of the same names. A view mustn't outlast one that can evict a
// page.
internal fn Terms.cell(edit self, term: Int) -> Cell {
  proved require @pager.layout.has_term(term)
  claim result == (old @pager).stored(term) and result == @pager.stored(term)
  claim if result is :failed(culprit) { @pager.layout.has_term(culprit) }

  @end_views()
  @pager.cell(term)
}

internal fn Terms.cell_in_place(edit self, term: Int) -> Cell {
  proved require @pager.layout.has_term(term)
  claim result == (old @pager).stored(term) and result == @pager.stored(term)
  claim if result is :failed(culprit) { @pager.layout.has_term(culprit) }

  @pager.cell_in_place(term)
}

internal inline fn Terms.first_unknown(edit self, first: Int, end: Int) -> Int {
  proved require @pager.layout.is_on_page(@pager.layout.page_of(first), first, end)
  claim first <= result <= end

  @end_views()
  @pager.first_unknown(first, end)
}

// `work` is what the formula did, and the term itself is one more unit.
internal inline fn Terms.put(edit self, term: Int, cell: Cell, work: Int) {
  proved require @pager.layout.has_term(term)
  proved require if cell is :failed(culprit) { @pager.layout.has_term(culprit) }
  claim @pager.frame_of(@pager.layout.page_of(term)) is not none

  @end_views()
  @pager.put(term, cell, work.saturating_add(1))
}

internal fn Terms.note_read(edit self, page: Int, other: Int, cell: Cell) {
  require @pager.layout.has_page(page), @pager.layout.has_page(other)

  @end_views()
  @pager.note_read(page, other)
  @note_reach(page, other, cell)
}

internal fn Terms.touch(edit self, page: Int) {
  require @pager.layout.has_page(page)

  _ = @pager.touch(page)
}

internal fn Terms.set_peeking(edit self, is_peeking: Bool) { @is_peeking = is_peeking }
internal fn Terms.start_meter(edit self, effort: Effort) { @pager.start_meter(effort) }

internal inline fn Terms.change_reprieves(edit self, change: ReprieveChange) {
  @pager.change_reprieves(change)
}

internal fn Terms.spoil(edit self) { @pager.spoil() }

// Forgets the pages from `corrected` on, and any earlier ones that may rest on them.
internal fn Terms.forget_from(edit self, corrected: Int) {
  require @pager.layout.has_page(corrected)
  claim @pager.has_forgotten_from(old @pager, corrected)
  claim if (old @reaches).stay_before(corrected) {
    every page in 0..corrected { @pager.keeps_page_of(old @pager, page) }
  }

  @end_views()
  first = @reaches.first_exposed(corrected)
  for page in first..@pager.layout.page_count {
    invariant every other in 0..@pager.layout.page_count {
      first <= other < page and @pager.is_blank(other)
        or not corrected <= other < page and @pager.keeps_page_of(old @pager, other)
    }

    if not @reaches.may_change(page, corrected) { continue }
    @pager.forget(page)
    @reaches.forget(page)
  }

  @pager.recount()
}

// Prepares for attempts at the terms of one page. With a `log`, that's a single attempt, which
// replays the reads that are logged there and logs the rest.
internal fn Terms.begin(edit self, page: Int, log: Bookmark?) {
  require @pager.layout.has_page(page)

  @end_views()
  @log = log
  @logged_reads = 0
  @page = page
  @work = 0
  @stop = none
}

// Pays for a single attempt, however it ended.
internal fn Terms.end_attempt(edit self) { @pager.spend(@work.saturating_add(1)) }

// Prepares to fill the terms from `first` up to `limit` in place, on a page that's in memory.
internal fn Terms.begin_run(edit self, first: Int, limit: Int) {
  proved require @pager.layout.is_run(first, limit)
  proved require @pager.frame_of(@pager.layout.page_of(first)) is not none
  claim @run.end == first and @run.limit == limit

  page = @pager.layout.page_of(first)
  @begin(page, none)
  frame = @pager.open(page)
  @run = Run {
    first,
    end: first,
    limit,
    offset: @pager.position(frame, first) - first,
    uncounted: first,
  }
}

internal fn Terms.is_next_unknown(self) -> Bool {
  proved require @run.end < @run.limit
  claim result == (@pager.stored(@run.end) is :unknown)

  proof @pager.is_stored_at(@run.end, @page, @run.offset)
  @pager.memory.is_unknown(@run.end + @run.offset)
}

// Moves past the run's next term, which was known already.
internal inline fn Terms.skip_next(edit self) {
  proved require @run.end < @run.limit

  @count_computed()
  (@run.first, @run.uncounted, @run.end) = (@run.end + 1, @run.end + 1, @run.end + 1)
}

// Stores the cell of the run's next term, and moves past it.
internal inline fn Terms.put_next(edit self, cell: Cell) {
  proved require @run.end < @run.limit
  proved require if cell is :failed(culprit) { @pager.layout.has_term(culprit) }
  claim @pager.stored(old @run.end) == cell and @pager.keeps_others_of(old @pager, old @run.end)
  claim @run.end == old @run.end + 1 and @run.limit == old @run.limit

  @pager.put_at(@run.end, @run.offset, cell)
  @run.end = @run.end + 1  // With `+=`, it would be let off as a count, and not proved.
  if cell is not :value(_) { @run.first = @run.end }
}

internal inline fn Terms.take_stop(edit self) -> Stop? { @stop.take() }

// Begins an attempt at the run's next term, and returns the work in hand.
internal inline fn Terms.begin_next(self, budget: Budget?) -> Int {
  proved require @pager.meter.is_under(budget, in_hand: @work + (@run.end - @run.uncounted))
  claim result >= 0

  @work
}

// Pays for an attempt of the run that found a term missing. That isn't part of what the page costs.
internal fn Terms.abandon_next(edit self, work_before: Int) {
  proved require work_before >= 0

  // The work in hand can fall, if reads had taken it past `most_work` and the formula added more.
  @pager.spend(max(@work - work_before, 0).saturating_add(1))
  @work = work_before
}

// Counts the terms that the run has computed since it last did so. Each adds a unit to the work in
// hand.
fn Terms.count_computed(edit self) {
  claim @run == Run { ..old @run, uncounted: old @run.end }

  if @run.uncounted == @run.end { return }
  @pager.note_computed(@page, @run.uncounted, @run.end)
  @work = @work.saturating_add(@run.end - @run.uncounted)
  @run.uncounted = @run.end
}

// Whether the budget is spent, counting what the run has done so far.
internal inline fn Terms.has_run_spent(self, budget: Budget?) -> Bool {
  budget is some(units) and @work >= @pager.meter.left_of(units) - (@run.end - @run.uncounted)
}

// Ends a run that began at `first`.
internal fn Terms.end_run(edit self, first: Int) {
  proved require first <= @run.end and @pager.layout.is_run(first, @run.limit)

  @count_computed()
  end = @run.end
  @end_views()
  @pager.note_filled(first, end, @work)
  @pager.spend(@work)
}
