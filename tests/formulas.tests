// Formulas, settings and helpers that several tests share.

import pages { Fault, Options, Problem, Sequence, Terms }

pub const tiny = Options {
  page_size: 4,
  memory_pages: 2,
  disk_pages: 0,
  spare_depth: 1000,
  replay_size: 1000,
}

pub fn triangular(n: Int, edit a: Terms) -> Int {
  if n == 0 { 0 } else { a.get(n - 1) + n }
}

// The triangular numbers, until they start to go up by 1 at term `from`.
pub fn flat_from(from: Int, n: Int, edit a: Terms) -> Int {
  if n < from { triangular(n, edit a) } else { a.get(n - 1) + 1 }
}

// It panics at term 93, which doesn't fit in an Int.
pub fn fibonacci(n: Int, edit a: Terms) -> Int {
  if n < 2 { n } else { a.get(n - 1) + a.get(n - 2) }
}

pub data TooLarge { term: Int }

pub fn checked_fibonacci(n: Int, edit a: Terms) -> Int {
  if n < 2 { return n }
  a.get(n - 1).checked_add(a.get(n - 2)) else fail TooLarge { term: n }
}

// Carries a read on with the same budget each time, until it ends.
pub fn read_by_budgets<E>(
  edit sequence: Sequence,
  term: Int,
  budget: Size,
  formula: pure fn(Int, edit Terms) -> Int fails Fault | E,
) -> Int fails Problem | E {
  loop {
    if sequence.get_with_budget(term, budget, formula) is :value(value) { return value }
  }
}
