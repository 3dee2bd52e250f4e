// What reads spend, with a budget or without.

import pages { Options, Sequence, Terms }
import ./formulas { tiny, triangular }

test "a read spends a unit for each attempt, even one that faults, and for each value" {
  var sequence = Sequence(100, tiny)
  _ = sequence.get(99, triangular)

  // The first term of each page but one is attempted in vain, and all but term 0 read a value.
  expect sequence.stats().work_spent == 24 + 100 + 99
}

// Term 6 reads term 4, and then a page that's missing.
fn faults_midway(n: Int, edit a: Terms) -> Int {
  a.add_work(100)
  if n == 6 { a.get(4) + a.get(0) } else { n }
}

test "an attempt that's abandoned pays for its reads and its added work" {
  var sequence = Sequence(8, tiny)
  _ = sequence.get(7, faults_midway)

  // Term 6 faults in the hot loop, and again when it's logged. Its last attempt replays two reads.
  expect sequence.stats().work_spent == (8 + 2) * 101 + 1 + 1 + 2
}

data Wrong {}

test "finding out why a term fails is an attempt too" {
  var sequence = Sequence(8, tiny)
  for attempts in [2, 3] {
    expect sequence.get(0, (n, edit a) => {
      a.add_work(100)
      if n == 0 { fail Wrong {} }
      n
    }) fails Wrong {}

    expect sequence.stats().work_spent == attempts * 101
  }
}

fn last_reads_first(n: Int, edit a: Terms) -> Int {
  if n == 19 { a.get(0) } else { n }
}

test "a read pays for each page that it or its formula reloads" {
  var sequence = Sequence(20, Options { ..tiny, disk_pages: 5, reload_cost: 3 })
  for n in [3, 7, 11, 15] { _ = sequence.get(n, last_reads_first) }
  before = sequence.stats().work_spent
  _ = sequence.get(4, last_reads_first)
  expect sequence.stats().work_spent == before + 3
  _ = sequence.get(19, last_reads_first)
  expect sequence.stats().work_spent == before + 3 + (4 + 1 + 3)
}

// Term 1 adds the most work that's counted, and then makes some reads. Term 2 faults.
fn faults_after_endless_labor(n: Int, edit a: Terms) -> Int {
  if n is 1 | 2 {
    for _ in 0..100 { a.add_work(1 << 56) }
  }

  if n == 1 { a.get(0) + a.get(0) + a.get(0) } else if n == 2 { a.get(7) } else { n }
}

test "an attempt may be abandoned after more work than is counted" {
  var sequence = Sequence(8, tiny)
  expect sequence.get(2, faults_after_endless_labor) == 7
}
