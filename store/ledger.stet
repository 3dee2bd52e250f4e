// Records each page's work and dependencies, in a fixed space for each page.
//
// Work is one unit for each term, one for each read, and whatever the formula adds. Sums of work
// stop at the largest Int, since all such pages are too dear to rebuild.
//
// Pages may read each other, and no page's work may count twice in one cost. So a page only takes
// on the whole cost of one that it reads while no cost includes its own work. After that, it takes
// on the part that leads straight away from it, through ever earlier pages or ever later ones.

import ./untouched

// The pages from `first` to `last`, including both.
pub data Span { first: u32, last: u32 }

type Work = Int where it >= 0

const most_spans = 8

// What the pages that a page reads add to its cost.
pub data Burden {
  // The total work of those that are listed.
  listed_work: Work = 0,
  // The highest cost of rebuilding any of them, listed or not.
  dearest: Work = 0,
}

fn Burden.cost(self) -> Work { max(@dearest, @listed_work) }

fn Burden.add(edit self, listed_work: Work, cost: Work) {
  (@listed_work, @dearest) = (@listed_work.saturating_add(listed_work), max(@dearest, cost))
}

// What a page's cost gains from routes by way of later pages. Most pages have none, so these are
// kept apart from the records, where they stay untouched.
data Detours {
  // The routes that lead straight on, through ever later pages.
  later: Burden = Burden {},
  // The cost of the dearest route, whichever ways it turns.
  dearest: Work = 0,
}

pub type Record {
  // The work of the page's own terms, or of the most of them that it has held.
  pub readonly work: Work = 0,
  spans: [Span; most_spans] = [Span { first: 0, last: 0 }; most_spans],
  span_count: u8 where it <= most_spans = 0,
  // Whether it has read a page that there was no room to list.
  pub readonly has_unlisted: Bool = false,
  // Its cost includes no other page with a higher number than this.
  last_counted: u32 = 0,
  // The routes that begin at an earlier page, and never come back as far as this one.
  earlier: Burden = Burden {},
}

pub fn Record.dependencies(self) -> [Span] { @spans[..@span_count] }

pub spec fn Record.lists(self, page: Int) -> Bool {
  any k in 0..@span_count { @spans[k].first <= page <= @spans[k].last }
}

pub spec fn Record.lists_only_below(self, end: Int) -> Bool {
  every k in 0..@span_count { @spans[k].last < end }
}

// Adds a page to the dependencies, and returns false if it's there already or there's no room.
fn Record.list(edit self, page: u32) -> Bool {
  claim @lists(page) or @has_unlisted
  claim result == (@lists(page) and not (old self).lists(page))
  claim every other: Int {
    if other != page or (old self).lists(page) { @lists(other) == (old self).lists(other) }
  }

  if @dependencies().any(span => span.first <= page <= span.last) { return false }

  for edit span in @spans[..@span_count] {
    if Int(span.first) - 1 <= page <= Int(span.last) + 1 {
      span = Span { first: min(span.first, page), last: max(span.last, page) }
      return true
    }
  }

  if @span_count == most_spans {
    @has_unlisted = true
    return false
  }

  @spans[@span_count] = Span { first: page, last: page }
  @span_count += 1
  true
}

pub type Ledger {
  pub readonly records: List<Record>,
  detours: List<Detours>,
  // Whether each page's work may be part of another's cost.
  are_counted: List<Bool>,
} where records.size <= 1 << 32, are_counted.size == records.size, detours.size == records.size
  claim every record in @records { record.lists_only_below(@records.size) }
  claim every record in @records { record.last_counted < @records.size }
  claim every page, record in @records {
    if record.last_counted <= page { @detours[page] == Detours {} }
  }
  // Until a page is forgotten, nothing that has been recorded is lost, and it never gets cheaper.
  claim every method except [forget] {
    @records.size == old @records.size and every page in 0..@records.size {
      @recorded_cost(page) >= (old self).recorded_cost(page) and every other: Int {
        if (old self).has_noted(page, other) { @has_noted(page, other) }
      }
    }
  }

// Whether a page's record allows for its having read another.
pub spec fn Ledger.has_noted(self, page: Int, other: Int) -> Bool {
  page == other
    or @records.get(page) is some(record) and (record.lists(other) or record.has_unlisted)
}

// Whether a page has no recorded work, cost or dependencies.
pub spec fn Ledger.is_blank(self, page: Int) -> Bool {
  @records.get(page) is some(record)
    and @recorded_cost(page) == 0
    and record.span_count == 0
    and not record.has_unlisted
}

// Whether all that's recorded of a page is as it was.
pub spec fn Ledger.keeps_page_of(self, before: Ledger, page: Int) -> Bool {
  identical(@records.get(page), before.records.get(page))
    and @detours.get(page) == before.detours.get(page)
}

pub fn Ledger.new(pages: Size) -> Ledger {
  require pages <= 1 << 32
  claim result.records.size == pages

  Ledger {
    records: List.filled(pages, Record {}),
    detours: List.filled(pages, Detours {}),
    are_counted: List.filled(pages, false),
  }
}

// What all the pages that a page reads add to its cost.
pub fn Ledger.burden(self, page: Int) -> Burden {
  require 0 <= page < @records.size

  (earlier, detours) = (@records[page].earlier, @detours[page])
  Burden {
    listed_work: earlier.listed_work.saturating_add(detours.later.listed_work),
    dearest: max(earlier.dearest, detours.dearest),
  }
}

// What it costs to rebuild a page when the pages that it reads are gone too.
//
// Adding up their own costs would count a page that they share once for each route to it, which
// grows exponentially. So this takes the longest route, or all the direct dependencies if they come
// to more. The true cost is at least that.
pub fn Ledger.rebuild_cost(self, page: Int) -> Work {
  require 0 <= page < @records.size
  claim result == min(@recorded_cost(page), Int.max_value())

  @records[page].work.saturating_add(@burden(page).cost())
}

// The same cost in exact arithmetic, for claims.
pub spec fn Ledger.recorded_cost(self, page: Int) -> Int {
  record = @records.get(page) else return 0
  detours = @detours.get(page) else return 0
  listed_work = record.earlier.listed_work + detours.later.listed_work
  record.work + max(max(record.earlier.dearest, detours.dearest), listed_work)
}

// Notes that the terms that a page now holds took this much work. Computing them again after the
// page has been dropped adds nothing.
pub fn Ledger.note_work(edit self, page: Int, work: Int) {
  require 0 <= page < @records.size
  claim @records[page].work == max((old @records)[page].work, work)

  @records[page].work = max(@records[page].work, work)
}

// Notes that a term of `page` has read a term of `other`.
pub fn Ledger.note_read(edit self, page: Int, other: Int) {
  require 0 <= page < @records.size, 0 <= other < @records.size
  claim @has_noted(page, other)

  // A page costs at least its own work plus that of rebuilding a page that it has read, if that
  // can't have counted it in turn.
  claim if other < page and @records[other].last_counted <= other
      or other != page and not (old @are_counted)[page] {
    @recorded_cost(page) >= @records[page].work + @rebuild_cost(other)
  }

  if other == page { return }

  is_new = @records[page].list(u32(other))
  @add_route(page, other, listed_work: if is_new { @records[other].work } else { 0 })
}

// The cost of `other`, counting only the routes that go on leading away from `page`.
fn Ledger.straight_cost(self, page: Int, other: Int) -> Work {
  require 0 <= other < @records.size

  onward = if other < page { @records[other].earlier } else { @detours[other].later }
  @records[other].work.saturating_add(onward.cost())
}

// Counts the route from a page through another that it reads toward its cost.
fn Ledger.add_route(edit self, page: Int, other: Int, listed_work: Work) {
  require 0 <= page < @records.size, 0 <= other < @records.size, other != page

  cost = if @are_counted[page] { @straight_cost(page, other) } else { @rebuild_cost(other) }
  last_counted = max(u32(other), @records[other].last_counted)
  @are_counted[other] = true

  edit record = @records[page]
  record.last_counted = max(record.last_counted, last_counted)
  if record.last_counted <= page { return record.earlier.add(listed_work, cost) }

  straight = @straight_cost(page, other)
  edit detours = @detours[page]
  detours.dearest = max(detours.dearest, cost)
  edit way = if other < page { @records[page].earlier } else { detours.later }
  way.add(listed_work, straight)
}

pub fn Ledger.forget(edit self, page: Int) {
  require 0 <= page < @records.size
  claim @records.size == old @records.size
  claim @records[page] == Record {} and @detours[page] == Detours {}
  claim every other in 0..@records.size {
    if other != page { @keeps_page_of(old self, other) }
  }

  if @records[page].last_counted > page { @detours[page] = Detours {} }
  untouched.reset(edit @records, page, Record {})
}

// Notes which pages no cost includes any more, after some have been forgotten. A page that's kept
// keeps its cost, so that may still include a forgotten one.
pub fn Ledger.recount(edit self) {
  claim identical(@records, old @records) and @detours == old @detours

  var end = 0
  for page, record in @records {
    if record.span_count > 0 and @burden(page).cost() > 0 {
      end = max(end, Int(record.last_counted) + 1)
    }
  }

  untouched.reset_all(edit @are_counted[end..], false)
}
