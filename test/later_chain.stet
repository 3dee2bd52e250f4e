// Reads ten million terms that each read the next, from the last one down, and then again.

import pages { Sequence, Terms }

const length = 10_000_000

fn countdown(n: Int, edit a: Terms) -> Int {
  if n == length - 1 { 0 } else { a.get(n + 1) + 1 }
}

fn main() {
  var sequence = Sequence(length), run = List.filled(length, 0)
  for n in reverse 0..length { _ = sequence.get(n, countdown) }
  if sequence.page_holding(7_000_000)?.is_on_disk != true { panic("a dear page wasn't saved") }
  if sequence.page_holding(length - 1)?.is_on_disk != false { panic("a cheap page was saved") }

  value = sequence.get(7_000_000, countdown)
  if value != 2_999_999 { panic("term 7,000,000 is {value}") }
  sequence.copy_terms(0, edit run, countdown)
  if run.sum() != 49_999_995_000_000 { panic("the terms add up to {run.sum()}") }
}
