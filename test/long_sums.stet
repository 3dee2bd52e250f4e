// Reads the last of ten million terms, which adds up all the others.

import pages { Options, Problem, Sequence, Terms }

const length = 10_000_000

fn total_last(is_rising: Bool, n: Int, edit a: Terms) -> Int {
  if n < length - 1 { return n }
  var sum = 0
  for k in 0..n {
    sum += a.get(if is_rising { k } else { n - 1 - k })
  }

  sum
}

// Returns whether the read was refused. The budget ends one that stalls.
fn is_refused(options: Options, is_rising: Bool, most_work: Size) -> Bool {
  var sequence = Sequence(length, options)
  reading = some(
    sequence.get_with_budget(length - 1, most_work, (n, edit a) => total_last(is_rising, n, edit a))
  ) catch Problem.too_many_reads(9_999_999) {
    none
  }

  spent = sequence.stats().work_spent
  Console.print("{spent} units")
  if spent > most_work { panic("the read spent {spent} units") }
  if reading is some(got) and got != :value(49_999_985_000_001) { panic("the read gave {got}") }
  reading is none
}

fn main() {
  for is_rising in [true, false] {
    if is_refused(Options { memory_pages: 8192 }, is_rising, 1_000_000_000) {
      panic("a sum that fits in memory was refused")
    }

    _ = is_refused(Options {}, is_rising, 4_000_000_000)
  }
}
