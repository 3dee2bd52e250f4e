// Times the store on several formulas. Its arguments are a length, and optionally the names of the
// formulas to run.

import pages { Fault, Problem, Sequence, Terms }
import random

const multiplier = 6_364_136_223_846_793_005

fn chain(n: Int, edit a: Terms) -> Int {
  if n == 0 { 1 } else { a.get(n - 1) *% multiplier +% n }
}

fn lagged(n: Int, edit a: Terms) -> Int {
  if n < 9689 { n *% multiplier } else { a.get(n - 9689) +% a.get(n - 4187) }
}

fn halves(n: Int, edit a: Terms) -> Int {
  if n == 0 { 1 } else { a.get(n - 1) +% a.get(n / 2) }
}

fn halves_first(n: Int, edit a: Terms) -> Int {
  if n == 0 { 1 } else { a.get(n / 2) +% a.get(n - 1) }
}

// Stern's diatomic sequence.
fn stern(n: Int, edit a: Terms) -> Int {
  if n < 2 { n } else if n % 2 == 0 { a.get(n / 2) } else { a.get(n / 2) + a.get(n / 2 + 1) }
}

// The Hofstadter-Conway sequence.
fn conway(n: Int, edit a: Terms) -> Int {
  if n < 3 { return 1 }
  last = a.get(n - 1)
  a.get(last) + a.get(n - last)
}

fn timed(title: Str, edit sequence: Sequence, work: fn(edit Sequence) -> Int fails Problem) {
  (before, start) = (sequence.stats(), Clock.monotonic())
  answer = work(edit sequence)
  (after, ms) = (sequence.stats(), (Clock.monotonic() - start).ms())
  computed = (after.terms_computed - before.terms_computed).with_commas()
  disk = "{after.saves - before.saves} saves, {after.reloads - before.reloads} reloads"
  Console.print("  {title.pad_end(18)}{"{ms}".pad_start(6)} ms, {computed} terms, {disk}: {answer}")
  _ = Stdout.flush()
}

fn measure(length: Size, formula: pure fn(Int, edit Terms) -> Int fails Fault) {
  var cold = Sequence(length)
  timed("last term", edit cold, (edit sequence) => sequence.get(length - 1, formula))

  timed("100 random terms", edit cold, (edit sequence) => {
    var rng = random.new(1), sum = 0
    for _ in 0..100 { sum = sum +% sequence.get(rng.below(length), formula) }
    sum
  })

  var cut = Sequence(length)
  timed("last, by budgets", edit cut, (edit sequence) => {
    loop {
      if sequence.get_with_budget(length - 1, 10_000_000, formula) is :value(value) { return value }
    }
  })

  var fresh = Sequence(length)
  timed("all terms", edit fresh, (edit sequence) => {
    var buffer = [0; 4096], sum = 0
    for first in 0..length by buffer.size {
      edit run = buffer[..min(buffer.size, length - first)]
      sequence.copy_terms(first, edit run, formula)
      for value in run { sum = sum +% value }
    }

    sum
  })

  var single = Sequence(length)
  timed("1% one by one", edit single, (edit sequence) => {
    var sum = 0
    for n in 0..length / 100 { sum = sum +% sequence.get(n, formula) }
    sum
  })
}

type Formula = chain | lagged | halves | halves_first | stern | conway

fn main() -> u8 {
  args = Env.args()
  length = args.first()?.to_int() else 0
  if not 1 <= length <= 1 << 40 {
    Log.line("usage: bench LENGTH [FORMULA...]")
    return 2
  }

  names = args[1..]
  for formula in Formula.all {
    if not names.is_empty() and not names.any(name => name == formula.name) { continue }
    Console.print(formula.name)
    match formula {
      :chain => measure(length, chain)
      :lagged => measure(length, lagged)
      :halves => measure(length, halves)
      :halves_first => measure(length, halves_first)
      :stern => measure(length, stern)
      :conway => measure(length, conway)
    }
  }

  0
}
