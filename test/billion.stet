// Reads a sequence of a billion terms, with the default options, and then corrects it near its end.

import pages { Sequence, Terms }
import random

const length = 1_000_000_000
const flat_from = 999_000_000

fn triangular(n: Int, edit a: Terms) -> Int {
  if n == 0 { 0 } else { a.get(n - 1) + n }
}

fn flattened(n: Int, edit a: Terms) -> Int {
  if n < flat_from { triangular(n, edit a) } else { a.get(n - 1) + 1 }
}

fn check(edit sequence: Sequence, n: Int) {
  value = sequence.get(n, triangular)
  if value != n * (n + 1) / 2 { panic("term {n} is {value}") }
}

fn check_correction() {
  var sequence = Sequence(length)
  check(edit sequence, length - 1)
  before = sequence.stats().terms_computed
  sequence.correct_from(flat_from)
  value = sequence.get(length - 1, flattened)
  computed = sequence.stats().terms_computed - before
  if value != 499_000_499_501_500_000 { panic("the corrected term is {value}") }
  if computed > 1_100_000 { panic("the corrected read computed {computed} terms") }
}

fn main() {
  var sequence = Sequence(length), rng = random.new(1)

  // This is a chain of 244,141 faults, and computes each term once.
  check(edit sequence, length - 1)
  if sequence.stats().terms_computed != length { panic("the first read did {sequence.stats()}") }

  // The disk's 4096 checkpoints are at most twice as far apart as they'd be at best.
  for _ in 0..1000 {
    before = sequence.stats().terms_computed
    check(edit sequence, rng.below(length))
    computed = sequence.stats().terms_computed - before
    if computed > 2 * length / 4096 { panic("a later read computed {computed} terms") }
  }

  check_correction()
}
