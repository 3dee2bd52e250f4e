import pages { Options, Problem, Reference, Sequence, Terms }
import ./formulas { TooLarge, checked_fibonacci, tiny }

test "a formula's own failure reaches a reader who's far down the chain" {
  var sequence = Sequence(10_000, tiny)
  for n in [9999, 93, 94, 5000] {
    expect sequence.get(n, checked_fibonacci) fails TooLarge { term: 93 }
  }

  expect sequence.get(92, checked_fibonacci) == 7_540_113_804_746_346_429
}

test "a run stops at its first bad term" {
  var sequence = Sequence(100, tiny), out = [-1; 4]
  expect sequence.copy_terms(91, edit out, checked_fibonacci) fails TooLarge { term: 93 }
  expect out == [4_660_046_610_375_530_309, 7_540_113_804_746_346_429, -1, -1]
}

// The even terms count up from 0, but the odd ones lead back to term -1.
fn by_twos(n: Int, edit a: Terms) -> Int {
  if n == 0 { 0 } else { a.get(n - 2) + 1 }
}

test "a bad term doesn't spoil the others on its page" {
  var sequence = Sequence(100, tiny)
  expect sequence.get(98, by_twos) == 49
  expect sequence.get(99, by_twos) fails Problem.bad_reference(Reference { term: 1, reads: -1 })
  expect sequence.get(2, by_twos) == 1
}

data NoTermZero {}

fn thousand_over(n: Int, edit _a: Terms) -> Int {
  if n == 0 { fail NoTermZero {} }
  1000 / n
}

test "a sequence that starts at 1 has its formula run for term 0, which may fail" {
  var sequence = Sequence(1000), out = [0; 5]
  expect sequence.get(5, thousand_over) == 200 and sequence.stats().terms_computed == 6
  sequence.copy_terms(1, edit out, thousand_over)
  expect out == [1000, 500, 333, 250, 200]
  expect sequence.get(0, thousand_over) fails NoTermZero {}
}

fn turns_faults_into_failures(n: Int, edit a: Terms) -> Int {
  if n == 0 {
    0
  } else {
    1 + (a.get(n - 1) catch _ { fail TooLarge { term: n } })
  }
}

test "a failure that only came from catching a fault isn't believed" {
  var sequence = Sequence(100, tiny)
  expect sequence.get(99, turns_faults_into_failures) == 99
}

test "a term that failed before, and doesn't now, shows that the formula has changed" {
  var sequence = Sequence(100, tiny)
  expect sequence.get(93, checked_fibonacci) fails TooLarge { term: 93 }
  expect sequence.get(93, (n, edit _a) => n) fails Problem.formula_changed
}

test "a page that comes out differently shows that the formula has changed" {
  (changed, read_back) = (each(0..4), each(0..4))
  var sequence = Sequence(100, tiny)
  for n in [3, 7, 11] { expect sequence.get(n, (k, edit _a) => k) == n }
  expect sequence.get(read_back, (k, edit _a) => if k == changed {
    -1
  } else {
    k
  }) fails Problem.formula_changed

  // The wrong terms are in memory by now, so nothing more is given out.
  expect sequence.get(changed, (k, edit _a) => k) fails Problem.formula_changed
}

test "once the formula has changed, a read says so and computes nothing" {
  var sequence = Sequence(100, Options { ..tiny, spare_depth: 0 })
  for n in [3, 7, 11] { _ = sequence.get(n, (k, edit _a) => k) }
  expect sequence.get(0, (k, edit _a) => -k) fails Problem.formula_changed

  before = sequence.stats()
  expect sequence.get(20, (k, edit a) => if k == 99 {
    0
  } else {
    a.get(k + 1)
  }) fails Problem.formula_changed

  expect sequence.stats() == before
}

fn negated(n: Int, edit _a: Terms) -> Int { -n }

test "a run notices a changed formula, and later runs compute nothing and write nothing" {
  var sequence = Sequence(100, tiny), out = [77; 4]
  for n in [3, 7, 11] { expect sequence.get(n, (k, edit _a) => k) == n }
  expect sequence.copy_terms(0, edit out, negated) fails Problem.formula_changed

  before = sequence.stats()
  for first in [8, 50] {
    expect sequence.copy_terms(first, edit out, negated) fails Problem.formula_changed
    expect sequence.copy_terms_with_budget(
      first,
      edit out,
      0,
      negated,
    ) fails Problem.formula_changed
  }

  expect sequence.stats() == before and out == [77; 4]
}

// If it's denied the term before, it tries one that's outside the sequence.
fn stubborn(n: Int, edit a: Terms) -> Int {
  if n == 0 {
    0
  } else {
    1 + (a.get(n - 1) catch _ { a.get(-1) })
  }
}

test "what a formula reads after catching a fault is ignored" {
  var sequence = Sequence(100, tiny)
  expect sequence.get(99, stubborn) == 99
}

test "a problem's message names the term, or the option to raise" {
  expect "{Problem.no_such_term(7)}" == "the sequence has no term 7"
  expect "{Problem.bad_reference(Reference { term: 1, reads: -1 })}"
    == "term 1 reads term -1, which isn't in the sequence"

  expect "{Problem.too_deep}".ends_with("raise spare_depth")
  expect "{Problem.too_many_reads(9)}"
    == "term 9 reads too much, so raise memory_pages or replay_size"
}
