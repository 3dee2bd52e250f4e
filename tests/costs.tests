import pages { Sequence, Span, Terms }
import ./formulas { tiny, triangular }

test "a page's work and dependencies are recorded, and don't grow when it's recomputed" {
  var sequence = Sequence(100, tiny)
  for _ in 0..3 {
    _ = sequence.get(43, triangular)
    _ = sequence.get(99, triangular)
    page = try sequence.page_holding(40)

    // Each of the 44 terms is a unit, and so is each of the 43 reads.
    expect page.work == 8 and page.rebuild_cost == 87
    expect page.dependencies == [Span { first: 9, last: 9 }] and not page.has_more_dependencies
  }

  expect sequence.page_holding(100) is none and sequence.page_holding(-1) is none
}

fn laborious(n: Int, edit a: Terms) -> Int {
  a.add_work(100)
  if n == 42 { a.get(40) + a.get(3) + a.get(20) } else { n }
}

test "the work of an attempt that faults isn't counted" {
  var sequence = Sequence(100, tiny)
  expect sequence.get(43, laborious) == 43
  page = try sequence.page_holding(43)
  expect page.work == 4 * 101 + 3 and page.rebuild_cost == page.work + 2 * 4 * 101
  expect page.dependencies == [Span { first: 0, last: 0 }, Span { first: 5, last: 5 }]
  expect sequence.stats().terms_computed == 12
}

fn endless_labor(n: Int, edit a: Terms) -> Int {
  for _ in 0..200 { a.add_work(1 << 56) }
  triangular(n, edit a)
}

test "no amount of work overflows the counts" {
  var sequence = Sequence(100, tiny)
  expect sequence.get(99, endless_labor) == 4950
  expect sequence.page_holding(99)?.rebuild_cost == Int.max_value()
}
