// Formulas, settings and helpers that several tests share.

import pages { Fault, Options, Problem, Sequence, Terms }

pub const tiny = Options {
  page_size: 4,
  memory_pages: 2,
  disk_pages: 0,
  spare_depth: 1000,
  replay_size: 1000,
}

pub const small_pages = Options { page_size: 16, memory_pages: 2, disk_pages: 0 }

pub fn triangular(n: Int, edit a: Terms) -> Int {
  if n == 0 { 0 } else { a.get(n - 1) + n }
}

// The triangular numbers, until they start to go up by 1 at term `from`.
pub fn flat_from(from: Int, n: Int, edit a: Terms) -> Int {
  if n < from { triangular(n, edit a) } else { a.get(n - 1) + 1 }
}

// It panics at term 93, which doesn't fit in an Int.
pub fn fibonacci(n: Int, edit a: Terms) -> Int {
  if n < 2 { n } else { a.get(n - 1) + a.get(n - 2) }
}

pub data TooLarge { term: Int }

pub fn checked_fibonacci(n: Int, edit a: Terms) -> Int {
  if n < 2 { return n }
  a.get(n - 1).checked_add(a.get(n - 2)) else fail TooLarge { term: n }
}

// Term 2 starts a chain through all the terms from 50 on. The others are their own numbers.
pub fn one_deep_term(n: Int, edit a: Terms) -> Int {
  if n == 2 { a.get(50) } else if 50 <= n < 99 { a.get(n + 1) } else { n }
}

// Reads the terms from `first` up to `end`, `stride` apart and in rising order, and adds them up.
pub fn sum_of(edit a: Terms, first: Int, end: Int, stride: Int = 1) -> Int {
  var sum = 0
  for k in first..end by stride { sum += a.get(k) }
  sum
}

// Term `at` adds up all the other terms before `end`. Each of the rest is its own number.
pub fn total_at(at: Int, end: Int, n: Int, edit a: Terms, is_rising: Bool = true) -> Int {
  if n != at { return n }
  var sum = 0
  for step in 0..end {
    k = if is_rising { step } else { end - 1 - step }
    if k != at { sum += a.get(k) }
  }

  sum
}

// Carries a read on with the same budget each time, until it ends.
pub fn read_by_budgets<E>(
  edit sequence: Sequence,
  term: Int,
  budget: Size,
  formula: pure fn(Int, edit Terms) -> Int fails Fault | E,
) -> Int fails Problem | E {
  loop {
    if sequence.get_with_budget(term, budget, formula) is :value(value) { return value }
  }
}
