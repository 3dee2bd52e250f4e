// Records each page's work and dependencies, in a fixed space for each page.
//
// Work is one unit for each term, one for each read, and whatever the formula adds. Sums of work
// stop at the largest Int, since all such pages are too dear to rebuild.
//
// Pages may read each other, and no page's work may count twice in one cost. So a page only takes
// on the whole cost of one that it reads while no cost includes its own work. After that, it takes
// on the part that leads straight away from it, through ever earlier pages or ever later ones.

import ./untouched

// The pages from `first` to `last`, including both.
pub data Span { first: u32, last: u32 }

type Work = Int where it >= 0

const most_spans = 8

// What the pages that a page reads add to its cost.
pub data Burden {
  // The total work of those that are listed.
  listed_work: Work = 0,
  // The highest cost of rebuilding any of them, listed or not.
  dearest: Work = 0,
}

fn Burden.cost(self) -> Work { max(@dearest, @listed_work) }

fn Burden.add(edit self, listed_work: Work, cost: Work) {
  (@listed_work, @dearest) = (@listed_work.saturating_add(listed_work), max(@dearest, cost))
}

// A page's burden if it only counted the routes that keep going one way.
data OneWay { earlier: Burden = Burden {}, later: Burden = Burden {} }

pub type Record {
  // The work of the page's own terms, or of the most of them that it has held.
  pub readonly work: Work = 0,
  spans: [Span; most_spans] = [Span { first: 0, last: 0 }; most_spans],
  span_count: u8 where it <= most_spans = 0,
  // Whether it has read a page that there was no room to list.
  pub readonly has_unlisted: Bool = false,
  // Its cost includes no other page with a higher number than this.
  last_counted: u32 = 0,
  pub readonly burden: Burden = Burden {},
}

pub fn Record.dependencies(self) -> [Span] { @spans[..@span_count] }

pub spec fn Record.lists(self, page: Int) -> Bool {
  any k in 0..@span_count { @spans[k].first <= page <= @spans[k].last }
}

pub spec fn Record.lists_only_below(self, end: Int) -> Bool {
  every k in 0..@span_count { @spans[k].last < end }
}

// What it costs to rebuild the page when the pages that it reads are gone too.
//
// Adding up their own costs would count a page that they share once for each route to it, which
// grows exponentially. So this takes the longest route, or all the direct dependencies if they come
// to more. The true cost is at least that.
pub fn Record.rebuild_cost(self) -> Int {
  claim result == min(@recorded_cost(), Int.max_value())

  @work.saturating_add(@burden.cost())
}

// The same cost in exact arithmetic, for claims.
pub spec fn Record.recorded_cost(self) -> Int { @work + max(@burden.dearest, @burden.listed_work) }

pub spec fn Record.is_blank(self) -> Bool {
  @recorded_cost() == 0 and @span_count == 0 and not @has_unlisted
}

// Adds a page to the dependencies, and returns false if it's there already or there's no room.
fn Record.list(edit self, page: u32) -> Bool {
  claim @lists(page) or @has_unlisted
  claim result == (@lists(page) and not (old self).lists(page))
  claim every other: Int {
    if other != page or (old self).lists(page) { @lists(other) == (old self).lists(other) }
  }

  if @dependencies().any(span => span.first <= page <= span.last) { return false }

  for edit span in @spans[..@span_count] {
    if Int(span.first) - 1 <= page <= Int(span.last) + 1 {
      span = Span { first: min(span.first, page), last: max(span.last, page) }
      return true
    }
  }

  if @span_count == most_spans {
    @has_unlisted = true
    return false
  }

  @spans[@span_count] = Span { first: page, last: page }
  @span_count += 1
  true
}

pub type Ledger {
  pub readonly records: List<Record>,
  // Whether each page's work may be part of another's cost.
  are_counted: List<Bool>,
  // These are only written for pages whose costs include later ones, so most never take memory.
  one_ways: List<OneWay>,
} where records.size <= 1 << 32, are_counted.size == records.size, one_ways.size == records.size
  claim every record in @records { record.lists_only_below(@records.size) }
  // Until a page is forgotten, nothing that has been recorded is lost, and it never gets cheaper.
  claim every method except [forget] {
    @records.size == old @records.size and every page, record in old @records {
      @records[page].recorded_cost() >= record.recorded_cost() and every other: Int {
        if (old self).has_noted(page, other) { @has_noted(page, other) }
      }
    }
  }

// Whether a page's record allows for its having read another.
pub spec fn Ledger.has_noted(self, page: Int, other: Int) -> Bool {
  page == other
    or @records.get(page) is some(record) and (record.lists(other) or record.has_unlisted)
}

pub fn Ledger.new(pages: Size) -> Ledger {
  require pages <= 1 << 32
  claim result.records.size == pages

  Ledger {
    records: List.filled(pages, Record {}),
    are_counted: List.filled(pages, false),
    one_ways: List.filled(pages, OneWay {}),
  }
}

// Notes that the terms that a page now holds took this much work. Computing them again after the
// page has been dropped adds nothing.
pub fn Ledger.note_work(edit self, page: Int, work: Int) {
  require 0 <= page < @records.size
  claim @records[page].work == max((old @records)[page].work, work)

  @records[page].work = max(@records[page].work, work)
}

// Notes that a term of `page` has read a term of `other`.
pub fn Ledger.note_read(edit self, page: Int, other: Int) {
  require 0 <= page < @records.size, 0 <= other < @records.size
  claim @has_noted(page, other)

  // A page costs at least its own work plus that of rebuilding a page that it has read, if that
  // can't have counted it in turn.
  claim if other < page and @records[other].last_counted <= other
      or other != page and not (old @are_counted)[page] {
    @records[page].recorded_cost() >= @records[page].work + @records[other].rebuild_cost()
  }

  if other == page { return }

  is_new = @records[page].list(u32(other))
  Record { work, last_counted, .. } = @records[other]
  listed_work = if is_new { work } else { 0 }

  var own = @one_way(page)
  onward = if other < page { @one_way(other).earlier } else { @one_way(other).later }
  one_way_cost = work.saturating_add(onward.cost())
  edit way = if other < page { own.earlier } else { own.later }
  way.add(listed_work, one_way_cost)

  cost = if @are_counted[page] { one_way_cost } else { @records[other].rebuild_cost() }
  edit record = @records[page]
  record.burden.add(listed_work, cost)
  record.last_counted = max(record.last_counted, max(u32(other), last_counted))
  if record.last_counted > page { @one_ways[page] = own }
  @are_counted[other] = true
}

fn Ledger.one_way(self, page: Int) -> OneWay {
  require 0 <= page < @records.size

  record = @records[page]
  if record.last_counted > page { @one_ways[page] } else { OneWay { earlier: record.burden } }
}

pub fn Ledger.forget(edit self, page: Int) {
  require 0 <= page < @records.size
  claim @records.size == old @records.size
  claim every other, record in @records {
    record == if other == page { Record {} } else { (old @records)[other] }
  }

  untouched.reset(edit @records, page, Record {})
}

// Notes which pages no cost includes any more, after some have been forgotten. A page that's kept
// keeps its cost, so that may still include a forgotten one.
pub fn Ledger.recount(edit self) {
  claim identical(@records, old @records)

  var end = 0
  for record in @records {
    if record.burden.cost() > 0 { end = max(end, Int(record.last_counted) + 1) }
  }

  for page in end..@are_counted.size { untouched.reset(edit @are_counted, page, false) }
}
