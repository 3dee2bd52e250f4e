// An editor checks three submitted sequences, each of which is said to have a billion terms.

import pages { Options, Sequence, Terms }

const billion = 1_000_000_000

// Stern's diatomic sequence, in which each term needs one or two that are half as far along.
fn stern(n: Int, edit a: Terms) -> Int {
  if n < 2 { n } else if n % 2 == 0 { a.get(n / 2) } else { a.get(n / 2) + a.get(n / 2 + 1) }
}

// The Hofstadter-Conway sequence, in which the terms themselves say which others to read.
fn conway(n: Int, edit a: Terms) -> Int {
  if n < 3 { return 1 }
  previous = a.get(n - 1)
  a.get(previous) + a.get(n - previous)
}

// The author left out the base case for term 1, and 1 leads to 4, 2 and back to 1.
fn collatz_steps(n: Int, edit a: Terms) -> Int {
  if n == 0 { 0 } else if n % 2 == 0 { 1 + a.get(n / 2) } else { 1 + a.get(3 * n + 1) }
}

fn print_stats(sequence: Sequence) {
  stats = sequence.stats()
  Console.print("  {stats.terms_computed.with_commas()} terms computed")
  Console.print("  {stats.drops} pages dropped, {stats.saves} saved, {stats.reloads} reloaded")
}

fn check_stern() {
  var sequence = Sequence(billion), opening = [0; 10]
  sequence.copy_terms(0, edit opening, stern)
  Console.print("Stern begins {opening}, and ends with {sequence.get(billion - 1, stern)}")
  print_stats(sequence)
}

// Memory and the disk are tiny here, so that there are decisions to make.
fn check_conway() {
  var sequence = Sequence(billion, Options { memory_pages: 16, disk_pages: 64 })
  Console.print("Conway is said to have a(2^k) = 2^(k-1)")
  for k in [20, 19, 10] { Console.print("  a(2^{k}) = {sequence.get(1 << k, conway)}") }
  print_stats(sequence)

  for term in [1000, 1 << 19] {
    page = sequence.page_holding(term) else panic("the term is under a billion")
    place = if page.is_on_disk { "is on the disk" } else { "isn't on the disk" }
    Console.print("  term {term}'s page costs {page.rebuild_cost} to rebuild, and {place}")
  }
}

fn check_collatz() {
  var sequence = Sequence(billion)
  steps = sequence.get(27, collatz_steps) catch problem {
    Console.print("Collatz is sent back to its author, for a {problem}")
    return
  }

  Console.print("Collatz takes {steps} steps from 27")
}

fn main() {
  check_stern()
  check_conway()
  check_collatz()
}
