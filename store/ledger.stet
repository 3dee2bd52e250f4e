// Records each page's work and dependencies, in a fixed space for each page.
//
// Work is one unit for each term, one for each read, and whatever the formula adds. Sums of work
// stop at the largest Int, since all such pages are too dear to rebuild.

// The pages from `first` to `last`, including both.
pub data Span { first: u32, last: u32 }

type Work = Int where it >= 0

const most_spans = 8

pub type Record {
  // The work of the page's own terms, or of the most of them that it has held.
  pub readonly work: Work = 0,
  spans: [Span; most_spans] = [Span { first: 0, last: 0 }; most_spans],
  span_count: u8 where it <= most_spans = 0,
  // Whether it has read a page that there was no room to list.
  pub readonly has_unlisted: Bool = false,
  // The total work of the earlier pages that are listed.
  listed_work: Work = 0,
  // The highest cost of rebuilding any earlier page that it reads, listed or not.
  pub readonly dearest_dependency: Work = 0,
}

pub fn Record.dependencies(self) -> [Span] { @spans[..@span_count] }

pub spec fn Record.lists(self, page: Int) -> Bool {
  any k in 0..@span_count { @spans[k].first <= page <= @spans[k].last }
}

// What it costs to rebuild the page when the earlier pages that it reads are gone too.
//
// Adding up their own costs would count a page that they share once for each route to it, which
// grows exponentially. So this takes the longest route, or all the direct dependencies if they come
// to more. The true cost is at least that.
pub fn Record.rebuild_cost(self) -> Int {
  claim result == min(@recorded_cost(), Int.max_value())

  @work.saturating_add(max(@dearest_dependency, @listed_work))
}

// The same cost in exact arithmetic, for claims.
pub spec fn Record.recorded_cost(self) -> Int { @work + max(@dearest_dependency, @listed_work) }

pub spec fn Record.is_blank(self) -> Bool {
  @recorded_cost() == 0 and @span_count == 0 and not @has_unlisted
}

// Adds a page to the dependencies, and returns false if it's there already or there's no room.
fn Record.list(edit self, page: u32) -> Bool {
  claim @lists(page) or @has_unlisted
  claim result == (@lists(page) and not (old self).lists(page))
  claim every other: Int {
    if other != page or (old self).lists(page) { @lists(other) == (old self).lists(other) }
  }

  if @dependencies().any(span => span.first <= page <= span.last) { return false }

  for edit span in @spans[..@span_count] {
    if Int(span.first) - 1 <= page <= Int(span.last) + 1 {
      span = Span { first: min(span.first, page), last: max(span.last, page) }
      return true
    }
  }

  if @span_count == most_spans {
    @has_unlisted = true
    return false
  }

  @spans[@span_count] = Span { first: page, last: page }
  @span_count += 1
  true
}

pub type Ledger { pub readonly records: List<Record> } where records.size <= 1 << 32
  // Until a page is forgotten, nothing that has been recorded is lost, and it never gets cheaper.
  claim every method except [forget] {
    @records.size == old @records.size and every page, record in old @records {
      @records[page].recorded_cost() >= record.recorded_cost() and every other: Int {
        if (old self).has_noted(page, other) { @has_noted(page, other) }
      }
    }
  }

// Whether a page's record allows for its having read another.
pub spec fn Ledger.has_noted(self, page: Int, other: Int) -> Bool {
  page == other
    or @records.get(page) is some(record) and (record.lists(other) or record.has_unlisted)
}

pub fn Ledger.new(pages: Size) -> Ledger {
  require pages <= 1 << 32
  claim result.records.size == pages

  Ledger { records: List.filled(pages, Record {}) }
}

// Notes that the terms that a page now holds took this much work. Computing them again after the
// page has been dropped adds nothing.
pub fn Ledger.note_work(edit self, page: Int, work: Int) {
  require 0 <= page < @records.size
  claim @records[page].work == max((old @records)[page].work, work)

  @records[page].work = max(@records[page].work, work)
}

// Notes that a term of `page` has read a term of `other`.
pub fn Ledger.note_read(edit self, page: Int, other: Int) {
  require 0 <= page < @records.size, 0 <= other < @records.size
  claim @has_noted(page, other)

  // A page costs at least its own work plus that of rebuilding an earlier page that it has read.
  claim if other < page {
    @records[page].recorded_cost() >= @records[page].work + @records[other].rebuild_cost()
  }

  if other == page { return }

  is_new = @records[page].list(u32(other))

  // A later page may read this one in turn, and their costs would then feed each other forever.
  if other > page { return }

  other_work = @records[other].work
  other_cost = @records[other].rebuild_cost()
  edit record = @records[page]
  if is_new {
    record.listed_work = record.listed_work.saturating_add(other_work)
  }

  record.dearest_dependency = max(record.dearest_dependency, other_cost)
}

pub fn Ledger.forget(edit self, page: Int) {
  require 0 <= page < @records.size
  claim @records.size == old @records.size
  claim every other, record in @records {
    record == if other == page { Record {} } else { (old @records)[other] }
  }

  // Writing to memory that's never been used would make the program take more.
  if @records[page] != (Record {}) { @records[page] = Record {} }
}
