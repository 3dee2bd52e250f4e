// What's recorded of each page's work, dependencies and cost to rebuild, in worked examples.

import pages { Effort, Options, Problem, Sequence, Span, Terms }
import ./formulas { read_by_budgets, tiny, triangular }

test "a page's work and dependencies are recorded, and don't grow when it's recomputed" {
  var sequence = Sequence(100, tiny)
  for _ in 0..3 {
    _ = sequence.get(43, triangular)
    _ = sequence.get(99, triangular)
    page = try sequence.page_holding(40)

    // Each of the 44 terms is a unit, and so is each of the 43 reads.
    expect page.work == 8 and page.rebuild_cost == 87
    expect page.dependencies == [Span { first: 9, last: 9 }] and not page.has_more_dependencies
  }

  expect sequence.page_holding(100) is none and sequence.page_holding(-1) is none
}

fn reads_three_pages(n: Int, edit a: Terms) -> Int {
  a.add_work(100)
  if n == 42 { a.get(40) + a.get(3) + a.get(20) } else { n }
}

test "the work of an attempt that faults isn't counted" {
  var sequence = Sequence(100, tiny)
  expect sequence.get(43, reads_three_pages) == 43
  page = try sequence.page_holding(43)
  expect page.work == 4 * 101 + 3 and page.rebuild_cost == page.work + 2 * 4 * 101
  expect page.dependencies == [Span { first: 0, last: 0 }, Span { first: 5, last: 5 }]
  expect sequence.stats().terms_computed == 12
}

fn endless_labor(n: Int, edit a: Terms) -> Int {
  for _ in 0..200 { a.add_work(1 << 56) }
  triangular(n, edit a)
}

test "no amount of work overflows the counts" {
  var sequence = Sequence(100, tiny)
  expect sequence.get(99, endless_labor) == 4950
  expect sequence.page_holding(99)?.rebuild_cost == Int.max_value()
  expect sequence.stats().work_spent == Int.max_value()
}

test "no amount of work keeps a read from pausing or from ending, or lets pauses add to a page's" {
  var whole = Sequence(100, tiny), cut = Sequence(100, tiny)
  _ = whole.get(99, endless_labor)
  expect cut.get_with_budget(3, Int.max_value(), endless_labor)
    is :paused(Effort { terms_computed: 1, .. })
  expect read_by_budgets(edit cut, 99, 1, endless_labor) == 4950
  expect cut.page_holding(99)?.work == whole.page_holding(99)?.work
}

// Term 0 reads outside the sequence, and term 4 does its work before it finds that out.
fn labor_in_vain(n: Int, edit a: Terms) -> Int {
  a.add_work(100)
  a.get(n - 4)
}

test "a term that fails counts its work, whether or not it had to wait for the failure" {
  var sequence = Sequence(8, tiny)
  for n in each([4, 4], [0, 4]) { expect sequence.get(n, labor_in_vain) fails _ }
  expect sequence.page_holding(4)?.work == 101
}

test "each term of a circle depends on the page that it reads, even if the circle is cut short" {
  var sequence = Sequence(40, Options { ..tiny, memory_pages: 10, spare_depth: each(0, 100) })
  expect sequence.get(0, (n, edit a) => a.get((n + 1) % 40)) fails Problem.circular(_)
  for page in 0..10 {
    report = try sequence.page_holding(4 * page)
    next = u32((page + 1) % 10)
    expect report.dependencies.all(span => span == Span { first: next, last: next })
  }

  expect sequence.page_holding(39)?.dependencies == [Span { first: 0, last: 0 }]
}

test "every read counts, whether it's of the page being filled or of another" {
  var sequence = Sequence(8, tiny)
  _ = sequence.get(7, (n, edit a) => if n < 4 { n } else { a.get(0) + a.get(1) + a.get(n - 1) })
  expect sequence.page_holding(7)?.work == 4 + 4 * 3
}

// Term 0 is good, term 1 fails, and only `reader` reads one of them.
fn lone_read(reader: Int, other: Int, n: Int, edit a: Terms) -> Int {
  if n == 1 { a.get(-1) } else if n == reader { a.get(other) } else { n }
}

test "a page in memory is a dependency whichever term reads it, and even if the read fails" {
  (reader, other) = (each(4..8), each(0, 1))
  var sequence = Sequence(8, tiny)
  for n in [3, 7] {
    _ = sequence.get(n, (k, edit a) => lone_read(reader, other, k, edit a)) catch _ { 0 }
  }

  expect sequence.page_holding(7)?.dependencies == [Span { first: 0, last: 0 }]
}
