// An editor checks four submitted sequences, each of which is said to have a billion terms.

import pages { Effort, Options, Sequence, Terms }

const billion = 1_000_000_000

// Stern's diatomic sequence, in which each term needs one or two that are half as far along.
fn stern(n: Int, edit a: Terms) -> Int {
  if n < 2 { n } else if n % 2 == 0 { a.get(n / 2) } else { a.get(n / 2) + a.get(n / 2 + 1) }
}

// The Hofstadter-Conway sequence, in which the terms themselves say which others to read.
fn conway(n: Int, edit a: Terms) -> Int {
  if n < 3 { return 1 }
  previous = a.get(n - 1)
  a.get(previous) + a.get(n - previous)
}

// Hofstadter's Q sequence, whose reads jump about more and more widely.
fn hofstadter_q(n: Int, edit a: Terms) -> Int {
  if n < 3 { 1 } else { a.get(n - a.get(n - 1)) + a.get(n - a.get(n - 2)) }
}

// The author left out the base case for term 1, and 1 leads to 4, 2 and back to 1.
fn collatz_steps(n: Int, edit a: Terms) -> Int {
  if n == 0 { 0 } else if n % 2 == 0 { 1 + a.get(n / 2) } else { 1 + a.get(3 * n + 1) }
}

fn corrected_collatz_steps(n: Int, edit a: Terms) -> Int {
  if n == 1 { 0 } else { collatz_steps(n, edit a) }
}

fn print_stats(sequence: Sequence) {
  stats = sequence.stats()
  Console.print("  {stats.terms_computed.with_commas()} terms computed")
  Console.print("  {stats.drops} pages dropped, {stats.saves} saved, {stats.reloads} reloaded")
}

fn check_stern() {
  var sequence = Sequence(billion), opening = [0; 10]
  sequence.copy_terms(0, edit opening, stern)
  Console.print("Stern begins {opening}, and ends with {sequence.get(billion - 1, stern)}")
  print_stats(sequence)
}

// Memory and the disk are tiny here, so that there are decisions to make.
fn check_conway() {
  var sequence = Sequence(billion, Options { memory_pages: 16, disk_pages: 64 })
  Console.print("Conway is said to have a(2^k) = 2^(k-1)")
  for k in [20, 19, 10] { Console.print("  a(2^{k}) = {sequence.get(1 << k, conway)}") }
  print_stats(sequence)

  for term in [1000, 1 << 19] {
    page = sequence.page_holding(term) else panic("the term is under a billion")
    place = if page.is_on_disk { "is on the disk" } else { "isn't on the disk" }
    Console.print("  term {term}'s page costs {page.rebuild_cost} to rebuild, and {place}")
  }
}

// Reads a term of Q a budget at a time, and gives up once the read is mostly recomputing.
fn watch(edit sequence: Sequence, term: Int, budget: Size) -> Int? {
  var before = Effort {}
  loop {
    effort = match sequence.get_with_budget(term, budget, hofstadter_q) {
      :value(value) => return value
      :paused(so_far) => so_far
    }

    computed = effort.terms_computed - before.terms_computed
    again = effort.terms_recomputed - before.terms_recomputed
    Console.print("  up to term {effort.highest_term else 0}: {again} of {computed} recomputed")
    if again > computed / 2 { return none }
    before = effort
  }
}

fn check_q() {
  var sequence = Sequence(billion, Options { memory_pages: 16, disk_pages: 16 })
  Console.print("Q is read by budgets")
  match watch(edit sequence, 1_000_000, 500_000) {
    some(value) => Console.print("  a(1,000,000) = {value}")
    none => Console.print("  Q needs more memory, but a(1000) = {sequence.get(1000, hofstadter_q)}")
  }
}

fn check_collatz() {
  var sequence = Sequence(billion)
  steps = sequence.get(27, collatz_steps) catch problem {
    Console.print("Collatz is sent back to its author, for a {problem}")
    sequence.correct_from(1)
    sequence.get(27, corrected_collatz_steps)
  }

  Console.print("Collatz takes {steps} steps from 27")
}

fn main() {
  check_stern()
  check_conway()
  check_q()
  check_collatz()
}
