// The view of a sequence that a formula is given.

import ./layout { Layout }
import ./options { Options }
import ./pager { Pager }
import ./replay { Bookmark, Replay }

// Ends a formula's attempt at a term. The store catches it, so a formula just lets it pass.
// The private field keeps a formula from making one.
pub type Fault { seal: Bool = true }

// Added work stops here, which leaves room to count any number of reads on top of it.
const most_work = 1 << 62

// Why an attempt couldn't go on.
internal type Stop = missing(Int) | outside(Int) | failed(FailedRead)

internal data FailedRead { term: Int, culprit: Int }

// The distance from a term's number to its position in memory.
internal type Offset = Int where -(1 << 56) <= it <= 1 << 56

// Where a page's terms are in memory: term t is at `t + offset`. It holds only during one epoch.
type View { epoch: Int, offset: Offset }

// Terms that have just been computed, from `first` up to `end`. They're what most formulas read,
// and they're known to have values, so reading one takes a single test. Term t is at `t + offset`.
internal data Recent { first: Size = 0, end: Size = 0, offset: Offset = 0 }

pub unique type Terms {
  internal recent: Recent = Recent {},
  internal pager: Pager,
  views: List<View>,
  epoch: Int = 0,
  internal replay: Replay,
  // Where the reads of the current attempt are logged, if they are.
  log: Bookmark? = none,
  // How many reads have succeeded in an attempt that's logged.
  internal logged_reads: Int = 0,
  // The page whose terms are being attempted, and the work of this run of attempts.
  page: Int = 0,
  internal work: Int = 0,
  // It's kept here and not in the Fault, so that a formula can't hide it by catching that.
  internal stop: Stop? = none,
}

internal fn Terms.new(layout: Layout, options: Options) -> Terms {
  pager = Pager(layout, options)
  views = List.filled(layout.page_count, View { epoch: -1, offset: 0 })
  Terms {
    pager,
    views,
    replay: Replay(options.replay_size, layout.page_count + options.spare_depth),
  }
}

// Returns another term of the sequence. If that has to be computed first, this fails, and the
// formula is run again once the term is ready.
pub inline fn Terms.get(edit self, term: Int) -> Int fails Fault {
  if @recent.first <= term < @recent.end {
    @work += 1
    return @pager.memory.value(term + @recent.offset)
  }

  if @views.get(@pager.layout.page_of(term)) is some(view) and view.epoch == @epoch {
    if @pager.memory.cell(term + view.offset) is :value(value) {
      @work += 1
      return value
    }
  }

  @get_slowly(term) else fail Fault {}
}

// Tells the store about work that it can't see, such as the steps of a primality test. The unit is
// the work of one read. It only affects which pages are saved.
pub inline fn Terms.add_work(edit self, amount: Size) { @work = min(@work + amount, most_work) }

// An attempt that's logged takes this path for every read. Others take it once for each page.
fn Terms.get_slowly(edit self, term: Int) -> Int? {
  if @stop is not none { return none }
  value = if @log is some(bookmark) {
    found = @replay.recall(bookmark, @logged_reads) else try @look_up(term)
    @replay.record(bookmark, @logged_reads, found)
    @logged_reads += 1
    found
  } else {
    try @look_up(term)
  }

  @work += 1
  value
}

fn Terms.look_up(edit self, term: Int) -> Int? {
  if not 0 <= term < @pager.layout.length {
    @stop = :outside(term)
    return none
  }

  page = @pager.layout.page_of(term)
  if @pager.needs_reload(page) {
    // That evicts a page, which ends every view. It mustn't be the page that's being filled.
    _ = @pager.touch(@page)
    @epoch += 1
  }

  if @pager.find(page) is some(frame) {
    at = @pager.position(frame, term)
    if @log is none { @views[page] = View { epoch: @epoch, offset: at - term } }
    cell = @pager.memory.cell(at)
    if cell is not :unknown { @pager.note_read(@page, page) }
    match cell {
      :value(value) => return value
      :failed(culprit) => {
        @stop = :failed(FailedRead { term, culprit })
        return none
      }
      :unknown => {}
    }
  }

  @stop = :missing(term)
  none
}

// Prepares for a run of attempts at the terms of one page. With a `log`, the run is a single
// attempt, which replays the reads that are logged there and logs the rest.
internal fn Terms.begin(edit self, page: Int, log: Bookmark?) {
  @epoch += 1
  @recent = Recent {}
  @log = log
  @logged_reads = 0
  @page = page
  @work = 0
  @stop = none
}
