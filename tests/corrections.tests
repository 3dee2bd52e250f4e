// Formulas that are corrected from one term on.

import pages { Effort, Options, PageReport, Problem, Sequence, Terms }
import ./formulas { TooLarge, checked_fibonacci, flat_from, small_pages, tiny, triangular }

const forgotten = PageReport {
  is_in_memory: false,
  is_on_disk: false,
  work: 0,
  rebuild_cost: 0,
  dependencies: [],
  has_more_dependencies: false,
}

fn read_flat(edit sequence: Sequence, term: Int, from: Int) -> Int {
  sequence.get(term, (n, edit a) => flat_from(from, n, edit a))
}

test "a correction forgets its term's page and the later ones, and keeps the rest" {
  var sequence = Sequence(1000, Options { ..small_pages, disk_pages: 100, reload_cost: 10 })
  _ = sequence.get(999, triangular)
  before = sequence.stats()
  sequence.correct_from(500)
  expect sequence.stats() == before
  for n in 496..1000 { expect sequence.page_holding(n) == forgotten }
  expect sequence.page_holding(495) is some(PageReport { is_on_disk: true, work: 32, .. })

  expect read_flat(edit sequence, 999, from: 500) == 125_250
  expect sequence.stats().terms_computed == before.terms_computed + 504
  expect read_flat(edit sequence, 499, from: 500) == 124_750
  expect read_flat(edit sequence, 500, from: 500) == 124_751
}

test "a formula may be corrected again, but a change that isn't announced fails for good" {
  var sequence = Sequence(1000, small_pages), out = [0; 1000]
  _ = sequence.get(999, triangular)
  sequence.correct_from(500)
  sequence.copy_terms(0, edit out, (n, edit a) => flat_from(500, n, edit a))
  expect out.sum() == 83_333_500

  sequence.correct_from(300)
  expect read_flat(edit sequence, 999, from: 300) == 45_550
  expect read_flat(edit sequence, 200, from: 100) fails Problem.formula_changed

  sequence.correct_from(0)
  expect read_flat(edit sequence, 200, from: 100) fails Problem.formula_changed
}

fn mended_fibonacci(n: Int, edit a: Terms) -> Int {
  if n < 93 { return checked_fibonacci(n, edit a) }
  Int((i128(a.get(n - 1)) + a.get(n - 2)) % 1_000_000_007)
}

test "no failure is left over from a formula that overflowed" {
  var sequence = Sequence(1000)
  expect sequence.get(99, checked_fibonacci) fails TooLarge { term: 93 }
  sequence.correct_from(93)
  expect sequence.get(92, mended_fibonacci) == 7_540_113_804_746_346_429
  expect sequence.get(93, mended_fibonacci) == 720_754_435
  expect sequence.get(99, mended_fibonacci) == 94_208_912
}

test "a correction gives up a paused read, unless its term isn't in the sequence" {
  var sequence = Sequence(1_000_000)
  expect sequence.get_with_budget(999_999, 1_000_000, triangular) is :paused(_)
  expect sequence.correct_from(-1) fails Problem.no_such_term(-1)
  expect sequence.correct_from(1_000_000) fails Problem.no_such_term(1_000_000)
  expect sequence.get_with_budget(999_999, 10, triangular) is :paused(carried_on)
    and carried_on.work_spent > 1_000_000

  sequence.correct_from(400_000)
  expect sequence.get_with_budget(999_999, 10_000, (n, edit a) => flat_from(400_000, n, edit a))
      is :paused(fresh)
    and fresh.work_spent <= 10_001
    and fresh.terms_computed > 0
    and fresh.terms_recomputed == 0

  expect read_flat(edit sequence, 999_999, from: 400_000) == 80_000_400_000
}

test "a paused run is given up too, even if it ends before the corrected term" {
  var sequence = Sequence(100, tiny), out = [0; 3]
  expect sequence.copy_terms_with_budget(20, edit out, 9, triangular) is :paused(_)
  sequence.correct_from(99)
  expect sequence.copy_terms_with_budget(20, edit out, 0, (n, edit a) => flat_from(99, n, edit a))
      is :paused(run)
    and run.effort == Effort {}
}

fn halvings(zero_from: Int, n: Int, edit a: Terms) -> Int {
  if n == 0 or n >= zero_from { return 0 }
  var sum = 1
  for shift in 1..=n.bit_width() { sum += a.get(n >> shift) }
  sum
}

test "a page that reads too many earlier pages to list is kept" {
  var sequence = Sequence(4_000_000), out = List.filled(4_000_000, 0)
  sequence.copy_terms(0, edit out, (n, edit a) => halvings(4_000_000, n, edit a))
  sequence.correct_from(3_999_000)
  expect sequence.page_holding(3_990_000)?.has_more_dependencies == true
  expect sequence.get_with_budget(3_990_000, 0, (n, edit a) => halvings(3_999_000, n, edit a))
    == :value(2_097_152)
  expect sequence.get(3_998_999, (n, edit a) => halvings(3_999_000, n, edit a)) == 2_097_152
  expect sequence.get(3_999_999, (n, edit a) => halvings(3_999_000, n, edit a)) == 0
}
