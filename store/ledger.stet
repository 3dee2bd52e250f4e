// Records each page's work and dependencies, in a fixed space for each page.
//
// Work is one unit for each term, one for each read, and whatever the formula adds. Sums of work
// stop at the largest Int, since all such pages are too dear to rebuild.

// The pages from `first` to `last`, including both.
pub data Span { first: u32, last: u32 }

type Work = Int where it >= 0

const most_spans = 8

pub type Record {
  // The work of the page's own terms, or of the most of them that it has held.
  pub readonly work: Work = 0,
  spans: [Span; most_spans] = [Span { first: 0, last: 0 }; most_spans],
  span_count: u8 where it <= most_spans = 0,
  // Whether it has read a page that there was no room to list.
  pub readonly has_unlisted: Bool = false,
  // The total work of the earlier pages that are listed.
  listed_work: Work = 0,
  // The highest cost of rebuilding any earlier page that it reads, listed or not.
  pub readonly dearest_dependency: Work = 0,
}

pub fn Record.dependencies(self) -> [Span] { @spans[..@span_count] }

// What it costs to rebuild the page when the earlier pages that it reads are gone too.
//
// Adding up their own costs would count a page that they share once for each route to it, which
// grows exponentially. So this takes the longest route, or all the direct dependencies if they come
// to more. The true cost is at least that.
pub fn Record.rebuild_cost(self) -> Int {
  claim result == min(@recorded_cost(), Int.max_value())

  @work.saturating_add(max(@dearest_dependency, @listed_work))
}

// The same cost in exact arithmetic, for claims.
pub spec fn Record.recorded_cost(self) -> Int { @work + max(@dearest_dependency, @listed_work) }

// Adds a page to the dependencies, and returns false if it's there already or there's no room.
fn Record.list(edit self, page: u32) -> Bool {
  if @dependencies().any(span => span.first <= page <= span.last) { return false }

  for edit span in @spans[..@span_count] {
    if Int(span.first) - 1 <= page <= Int(span.last) + 1 {
      span = Span { first: min(span.first, page), last: max(span.last, page) }
      return true
    }
  }

  if @span_count == most_spans {
    @has_unlisted = true
    return false
  }

  @spans[@span_count] = Span { first: page, last: page }
  @span_count += 1
  true
}

pub type Ledger { pub readonly records: List<Record> }

pub fn Ledger.new(pages: Size) -> Ledger {
  require pages <= 1 << 32

  Ledger { records: List.filled(pages, Record {}) }
}

// Notes that the terms that a page now holds took this much work. Computing them again after the
// page has been dropped adds nothing.
pub fn Ledger.note_work(edit self, page: Int, work: Int) {
  @records[page].work = max(@records[page].work, work)
}

// Notes that a term of `page` has read a term of `other`.
pub fn Ledger.note_read(edit self, page: Int, other: Int) {
  if other == page { return }

  is_new = @records[page].list(u32(other))

  // A later page may read this one in turn, and their costs would then feed each other forever.
  if other > page { return }

  other_work = @records[other].work
  other_cost = @records[other].rebuild_cost()
  edit record = @records[page]
  if is_new {
    record.listed_work = record.listed_work.saturating_add(other_work)
  }

  record.dearest_dependency = max(record.dearest_dependency, other_cost)
}
