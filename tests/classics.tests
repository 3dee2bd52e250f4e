// Compares well-known recurrences with a plain array, in a memory that's far too small for them.

import pages { Fault, Options, Sequence, Stats, Terms }
import random

// Reads the last term, then terms at random, and then all of them. Returns what that took.
fn expect_terms(
  expected: [Int],
  options: Options,
  formula: pure fn(Int, edit Terms) -> Int fails Fault,
) -> Stats {
  var sequence = Sequence(expected.size, options), rng = random.new(1)
  expect sequence.get(expected.size - 1, formula) == expected[expected.size - 1]
  for _ in 0..20 {
    n = rng.below(expected.size)
    expect sequence.get(n, formula) == expected[n]
  }

  var out = List.filled(expected.size, -1)
  sequence.copy_terms(0, edit out, formula)
  expect out == expected
  sequence.stats()
}

fn hofstadter_q(n: Int, edit a: Terms) -> Int {
  if n < 3 { 1 } else { a.get(n - a.get(n - 1)) + a.get(n - a.get(n - 2)) }
}

test "Hofstadter's Q, which chooses its reads by value, is the same as in an array" {
  var q: List<Int> = [1, 1, 1]
  for n in 3..2000 { q.push(q[n - q[n - 1]] + q[n - q[n - 2]]) }
  expect q[1..=12] == [1, 1, 2, 3, 3, 4, 5, 5, 6, 6, 6, 8] and q[1000] == 502

  options = Options { page_size: 32, memory_pages: 24, disk_pages: 30, reload_cost: 500 }
  stats = expect_terms(q, options, hofstadter_q)
  expect stats.reloads > 0 and stats.terms_computed > q.size
}

fn divisor_sum(n: Int) -> Int { List.filled_by(n, k => k + 1).filter(k => n % k == 0).sum() }

// Term n reads all n terms before it: n p(n) is the sum of divisor_sum(k) p(n - k).
fn partitions(divisor_sums: [Int], n: Int, edit a: Terms) -> Int {
  if n == 0 { return 1 }
  var sum = 0
  for k in 1..=n { sum += divisor_sums[k] * a.get(n - k) }
  sum / n
}

test "the partition numbers, which make hundreds of reads, are the same as by counting" {
  var p = List.filled(301, 0)
  p[0] = 1
  for piece in 1..p.size {
    for n in piece..p.size { p[n] += p[n - piece] }
  }

  expect p[100] == 190_569_292

  divisor_sums = List.filled_by(p.size, divisor_sum)
  options = Options { page_size: 16, memory_pages: each(2, 5), disk_pages: 19, reload_cost: 200 }
  stats = expect_terms(p, options, (n, edit a) => partitions(divisor_sums, n, edit a))
  expect stats.reloads > 0 and stats.terms_computed > p.size
}
