// Reads that come between a read's calls mustn't get it refused, or keep it from ending.

import pages { Effort, Options, Problem, Reading, Sequence, Terms }
import ./formulas { sum_of }

const options = Options {
  page_size: 4,
  memory_pages: 6,
  disk_pages: 8,
  reload_cost: 1000,
  replay_size: 0,
}

// Terms 98 and 99 add up more terms than they can remember, but only 99's pages don't fit in
// memory. The pages from term 60 to 91 are the only ones that are dear enough to be saved.
fn sums(n: Int, edit a: Terms) -> Int {
  if 60 <= n < 92 { a.add_work(1000) }
  if n < 98 {
    n
  } else {
    sum_of(edit a, 0, if n == 98 { 20 } else { 40 })
  }
}

// Those pages are stored whole, apart from term 91.
fn with_full_disk() -> Sequence {
  var sequence = Sequence(100, options), out = [0; 31]
  sequence.copy_terms(60, edit out, sums)
  for n in 30..54 { _ = sequence.get(n, sums) }
  sequence
}

// At each pause, this reads more pages than memory holds, with no budget.
fn read_amid_others(edit sequence: Sequence, term: Int, budget: Size) -> Int {
  var out = [0; 31]
  for _ in 0..10_000 {
    if sequence.get_with_budget(term, budget, sums) is :value(value) { return value }
    sequence.copy_terms(60, edit out, sums)
    expect out == List.filled_by(31, k => 60 + k) and sequence.get(61, sums) == 61
  }

  panic("the read doesn't end")
}

test "a read whose pages fit in memory isn't refused because other reads evict them" {
  var sequence = with_full_disk()
  expect read_amid_others(edit sequence, 98, each(1, 7, 30)) == 190
}

test "a read that doesn't fit is still refused, whatever is read in between" {
  var sequence = with_full_disk()
  expect read_amid_others(edit sequence, 99, each(1, 7, 30)) fails Problem.too_many_reads(99)
}

// Returns the pause before the last call of a read that's refused, which is on its last try.
fn pause_on_last_try(edit sequence: Sequence) -> Reading {
  var trial = with_full_disk(), reading = Reading.paused(Effort {})
  loop {
    _ = trial.get_with_budget(99, 1, sums) catch :too_many_reads(_) { return reading }
    reading = sequence.get_with_budget(99, 1, sums)
  }
}

test "while a read is paused on its last try, others pay for each page that they read on the disk" {
  var sequence = with_full_disk(), out = [0; 7]
  reading = pause_on_last_try(edit sequence)
  before = sequence.stats()
  sequence.copy_terms(61, edit out, sums)
  expect out == [61, 62, 63, 64, 65, 66, 67] and sequence.page_holding(61)?.is_in_memory == false
  expect sequence.stats().reloads == before.reloads + 2
  expect sequence.stats().work_spent == before.work_spent + 2000
  expect sequence.get_with_budget(91, 0, sums) == :paused(Effort {})
  expect sequence.get_with_budget(99, 0, sums) == reading
}

test "a read only replaces one that's on its last try by making an attempt" {
  var sequence = with_full_disk()
  _ = pause_on_last_try(edit sequence)
  expect sequence.get_with_budget(91, 1, sums) == :value(91)
  expect sequence.get_with_budget(99, 0, sums) == :paused(Effort {})
  expect sequence.get(61, sums) == 61 and sequence.page_holding(61)?.is_in_memory == true
}
