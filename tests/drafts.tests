// First drafts of formulas, in which one term is wrong or out of the way.

import pages { Circle, Options, Problem, Sequence, Terms }
import ./formulas { read_by_budgets, sum_of, total_at }

const million = 1_000_000

// The test runs once for each order, so each read is made both first and after the others.
fn in_any_order(terms: [Int]) -> List<Int> {
  var order = List<Int>()
  for term in terms { order.insert(each(0..=order.size), term) }
  order
}

// Term 0 wraps around to the last term, but no other term needs it.
fn wraps_at_zero(n: Int, edit a: Terms) -> Int {
  if n == 1 { 1 } else { a.get((n - 1).floor_mod(million)) + 1 }
}

test "a long chain is read both beside and through a term that wraps around" {
  var sequence = Sequence(million), run = [0; 3]
  for n in in_any_order([500_000, 499_999, 0]) {
    if n == 499_999 {
      sequence.copy_terms(n, edit run, wraps_at_zero)
      expect run == [499_999, 500_000, 500_001]
    } else {
      expect sequence.get(n, wraps_at_zero) == if n == 0 { million } else { n }
    }
  }
}

// The chain steps over term 1000, which reads the end of it.
fn steps_over(n: Int, edit a: Terms) -> Int {
  match n {
    0 => 0
    1000 => a.get(million - 1)
    1001 => a.get(999) + 2
    else => a.get(n - 1) + 1
  }
}

test "a long chain may run past the term that's waiting for it" {
  var sequence = Sequence(million)
  expect sequence.get(1000, steps_over) == 999_999
}

// The odd terms count up from the start, and the even ones from the end.
fn interleaved(n: Int, edit a: Terms) -> Int {
  if n == 1 { return 1 }
  if n == million - 2 { return 0 }
  if n % 2 == 1 { a.get(n - 2) + 2 } else { a.get(n + 2) + 1 }
}

test "a chain is read though every other term on its pages is too deep" {
  var sequence = Sequence(million)
  for n in in_any_order([500_001, 0]) {
    if n == 0 {
      expect sequence.get(n, interleaved) fails Problem.too_deep
    } else {
      expect sequence.get(n, interleaved) == n
    }
  }
}

// Filling the stack in vain for each of these reads would take billions of steps.
test "the terms beside a bad one don't each pay for it" {
  var sequence = Sequence(million), run = [0; 20_000]
  for n in 1..20_000 by each(2, 4) { expect sequence.get(n, interleaved) == n }

  // Term 0 leads to a long circle, and the other terms of its page read nothing.
  var other = Sequence(2 * million, Options { page_size: 1 << 15 })
  other.copy_terms(1, edit run, (n, edit a) => if n == 0 or n >= million {
    a.get(million + (n + 1) % million)
  } else {
    n
  })

  expect run[19_999] == 20_000
}

// Term 0 adds up the others. Finishing it would be quick, so only the counts show that it's left.
test "a read doesn't wait for a neighbor that reads all the later terms" {
  var sequence = Sequence(million)
  expect sequence.get(5, (n, edit a) => total_at(0, million, n, edit a)) == 5
  expect sequence.stats().terms_computed < 2000
  expect sequence.get_with_budget(0, 0, (n, edit a) => total_at(0, million, n, edit a))
    is :paused(_)
}

// Terms 0 and 1 read each other, but term 1 reads the end of a chain first.
fn chain_then_circle(n: Int, edit a: Terms) -> Int {
  match n {
    0 => a.get(1)
    1 => a.get(million - 1) + a.get(0)
    2 => 2
    else => a.get(n - 1) + 1
  }
}

test "a circle is reported though one of its terms reads a long chain first" {
  var sequence = Sequence(million)
  for n in in_any_order([500_000, 1, 0]) {
    if n < 2 {
      expect sequence.get(n, chain_then_circle) fails Problem.circular(Circle {
        terms: [0, 1],
        length: 2,
      })
    } else {
      expect sequence.get(n, chain_then_circle) == n
    }
  }
}

test "a chain that does need the term that wraps around is a circle" {
  var sequence = Sequence(million)
  value = sequence.get(
    500_000,
    (n, edit a) => a.get((n - 1).floor_mod(million)) + 1,
  ) catch Problem.circular(circle) {
    expect circle.length == million and circle.terms.starts_with([0, 999_999, 999_998])
    return
  }

  panic("the term is {value}")
}

// The chain steps over term 500, which adds up all the terms before it.
fn steps_over_a_sum(n: Int, edit a: Terms) -> Int {
  match n {
    0 => 0
    500 => sum_of(edit a, 0, n)
    501 => a.get(499) + 2
    else => a.get(n - 1) + 1
  }
}

test "a chain is read though it steps over a term that reads too much" {
  options = Options {
    page_size: 16,
    memory_pages: 4,
    disk_pages: 0,
    spare_depth: 8,
    replay_size: 0,
  }

  var sequence = Sequence(1000, options)
  for n in in_any_order([500, 999]) {
    if n == 500 {
      expect sequence.get(n, steps_over_a_sum) fails Problem.too_many_reads(500)
    } else {
      expect sequence.get(n, steps_over_a_sum) == n
    }
  }
}

// Term 0 wraps around, and the chain begins with a read of a later term.
fn two_slips(n: Int, edit a: Terms) -> Int {
  match n {
    0 => a.get(255)
    1 => a.get(2)
    2 => 2
    3 => a.get(1) + 1
    else => a.get(n - 1) + 1
  }
}

// That's four entries for the pages, and one for each read of a later term.
test "a chain that can't be filled ahead needs no more room than one that can" {
  var sequence =
    Sequence(256, Options { page_size: 64, memory_pages: 2, disk_pages: 0, spare_depth: 2 })
  expect sequence.get(0, two_slips) == 255
}

fn wraps_around(n: Int, edit a: Terms) -> Int { a.get((n - 1).floor_mod(million)) + 1 }

test "a long circle is reported by a read that pauses many times" {
  var sequence = Sequence(million), pauses = 0
  loop {
    reading = sequence.get_with_budget(500_000, 1000, wraps_around) catch Problem.circular(circle) {
      expect circle.length == million and circle.terms.starts_with([0, 999_999, 999_998])
      break
    }

    expect reading is :paused(_)
    pauses += 1
  }

  expect pauses > 1000
}

test "a long chain is read by budgets, both beside and through a term that wraps around" {
  var sequence = Sequence(million)
  for n in in_any_order([500_000, 0]) {
    expect read_by_budgets(edit sequence, n, 1000, wraps_at_zero)
      == if n == 0 { million } else { n }
  }
}

test "a read by budgets ends, whether or not it has the room" {
  var sequence = Sequence(million)
  expect read_by_budgets(edit sequence, 500_001, 1000, interleaved) == 500_001
  expect read_by_budgets(edit sequence, 0, 1000, interleaved) fails Problem.too_deep
}
