// Reads recurrences with two long lags, in a billion terms with the default options.

import pages { Fault, Sequence, Terms }

const length = 1_000_000_000

fn far_first(n: Int, edit a: Terms) -> Int {
  if n < 756_839 { n } else { a.get(n - 756_839) +% a.get(n - 279_695) }
}

fn near_first(n: Int, edit a: Terms) -> Int {
  if n < 756_839 { n } else { a.get(n - 279_695) +% a.get(n - 756_839) }
}

fn round_lags(n: Int, edit a: Terms) -> Int {
  if n < 1_000_000 { n } else { a.get(n - 500_000) +% a.get(n - 1_000_000) }
}

// It reads by budgets, so that a read that stalls is given up.
fn check(
  edit sequence: Sequence,
  term: Int,
  expected: Int,
  most_terms: Int,
  formula: pure fn(Int, edit Terms) -> Int fails Fault,
) {
  before = sequence.stats().terms_computed
  loop {
    reading = sequence.get_with_budget(term, 1_000_000_000, formula)
    computed = sequence.stats().terms_computed - before
    if computed > most_terms { panic("term {term} has taken {computed} terms") }
    if reading is :value(value) {
      if value != expected { panic("term {term} is {value}") }
      return Console.print("term {term} took {computed} terms")
    }
  }
}

fn main() {
  var first = Sequence(length), second = Sequence(length), third = Sequence(length)
  check(edit first, length - 1, -2_623_478_987_872_303_377, 4_000_000_000, far_first)
  check(edit second, length - 1, -6_077_361_763_750_602_405, 4_000_000_000, round_lags)
  check(edit third, length - 1, -2_623_478_987_872_303_377, 4_000_000_000, near_first)
  check(edit third, 700_000_000, -1_907_111_151_447_978_270, 2_800_020_000, near_first)
  check(edit third, 250_000_000, -4_554_242_297_014_473_641, 1_000_020_000, near_first)
}
