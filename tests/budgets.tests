// Reads of one term that pause at a budget, and carry on later.

import pages { Effort, Options, Reading, Sequence, Terms }
import ./formulas { small_pages, tiny, triangular }

fn effort_of(reading: Reading) -> Effort {
  :paused(effort) = reading else panic("the read gave {reading}")
  effort
}

test "budgets of 1 make one attempt each, and finish a read as if it hadn't paused" {
  var sequence = Sequence(1000, small_pages), before = Effort {}
  expect sequence.get_with_budget(999, 0, triangular) == :paused(Effort {})

  // Each of 62 pages has one attempt that faults, and the last term's attempt ends the read.
  for _ in 0..62 + 999 {
    effort = effort_of(sequence.get_with_budget(999, 1, triangular))
    expect (
      effort.work_spent - before.work_spent,
      effort.terms_computed - before.terms_computed,
    ) is (1, 0) | (1, 1) | (2, 1)

    before = effort
  }

  expect sequence.get_with_budget(999, 1, triangular) == :value(499_500)
  expect sequence.stats().terms_computed == 1000 and sequence.page_holding(500)?.work == 32
}

fn laborious(n: Int, edit a: Terms) -> Int {
  a.add_work(1000)
  n
}

test "an attempt that has begun is finished, but none begins once the budget is spent" {
  (budget, terms) = each((1, 1), (1001, 1), (1002, 2), (2002, 2), (2003, 3), (2500, 3), (3003, 3))
  var sequence = Sequence(100)
  expect sequence.get_with_budget(99, budget, laborious)
    == :paused(Effort { work_spent: 1001 * terms, terms_computed: terms, highest_term: terms - 1 })
}

test "a value on the disk is given whatever the budget, and its reload is paid for once" {
  var sequence = Sequence(1000, Options { ..small_pages, disk_pages: 100, reload_cost: 10 })
  _ = sequence.get(999, triangular)
  before = sequence.stats().work_spent
  for _ in 0..2 {
    expect sequence.get_with_budget(500, 0, triangular) == :value(125_250)
    expect sequence.stats().work_spent == before + 10
  }
}

test "a paused read waits until another read makes an attempt" {
  var sequence = Sequence(1_000_000)
  expect sequence.get_with_budget(999_999, 1_000_000, triangular) is :paused(_)
  expect sequence.get_with_budget(1000, 0, triangular) == :value(500_500)
  expect sequence.get_with_budget(900_000, 0, triangular) == :paused(Effort {})
  expect effort_of(sequence.get_with_budget(999_999, 10, triangular)).work_spent > 1_000_000

  expect sequence.get(700_000, triangular) == 245_000_350_000
  expect effort_of(sequence.get_with_budget(999_999, 10, triangular)).work_spent <= 11
  expect sequence.get(999_999, triangular) == 499_999_500_000
  expect sequence.stats().terms_computed == 1_000_000
}

// Page 0 is only on the disk, and has just its first two terms.
fn with_half_page_on_disk() -> Sequence {
  var sequence = Sequence(100, Options { ..tiny, disk_pages: 10, reload_cost: 2000 })
  for n in [1, 7, 11] { _ = sequence.get(n, laborious) }
  sequence
}

test "a read that spends its budget on a reload makes no attempt, and carries on from there" {
  var sequence = with_half_page_on_disk()
  expect sequence.get_with_budget(3, 1, laborious) == :paused(Effort { work_spent: 2000 })
  expect sequence.get_with_budget(3, 1, laborious)
    == :paused(Effort { work_spent: 3001, terms_computed: 1, highest_term: 2 })
}

test "another read's reload neither replaces a paused read nor counts toward it" {
  var sequence = with_half_page_on_disk()
  reading = sequence.get_with_budget(99, 1, laborious)
  expect sequence.get_with_budget(3, 1, laborious) == :paused(Effort { work_spent: 2000 })
  expect sequence.get_with_budget(99, 0, laborious) == reading
}

fn reloads_midway(n: Int, edit a: Terms) -> Int {
  if n == 13 { a.get(0) } else { laborious(n, edit a) }
}

test "a reload in the middle of a page counts against the budget at once" {
  var sequence = with_half_page_on_disk()
  expect sequence.get_with_budget(15, 2000, reloads_midway)
    == :paused(Effort { work_spent: 1001 + 2 + 2000, terms_computed: 2, highest_term: 13 })
}

test "a pause counts the terms that were computed on pages that had been full" {
  var sequence = Sequence(100, tiny)
  for n in [55, 7] { _ = sequence.get(n, triangular) }
  effort = effort_of(sequence.get_with_budget(99, 22 + 2 * 50, triangular))
  expect (effort.terms_computed, effort.terms_recomputed, effort.highest_term) == (50, 48, 57)
}

fn first_reads_fourth(n: Int, edit a: Terms) -> Int {
  if n == 0 { a.get(3) } else { n }
}

test "the highest term is one that this read computed, and not one that it passed over" {
  var sequence = Sequence(100, Options { ..tiny, page_size: 8 })
  expect sequence.get(0, first_reads_fourth) == 3
  expect effort_of(sequence.get_with_budget(7, 2, first_reads_fourth)).highest_term == 2
}

fn last_reads_two_others(n: Int, edit a: Terms) -> Int {
  if n == 99 { a.get(50) + a.get(2) } else { n }
}

test "the highest term doesn't fall while a read computes lower ones" {
  var sequence = Sequence(100, tiny), highest = List<Int?>()
  while sequence.get_with_budget(99, 1, last_reads_two_others) is :paused(effort) {
    highest.push(effort.highest_term)
  }

  expect highest[..3] == [96, 97, 98] and highest.size > 3 and highest[3..].all(term => term == 98)
  expect sequence.get_with_budget(99, 0, last_reads_two_others) == :value(52)
}

test "a read whose term has been computed doesn't pause to fill the rest of its page" {
  var sequence = Sequence(100, tiny)
  for n in [3, 7, 11] { _ = sequence.get(n, laborious) }
  expect sequence.get_with_budget(1, 2002, laborious) == :value(1)
  expect sequence.stats().terms_computed == 12 + 2
}
