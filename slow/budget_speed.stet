// Checks that cutting a read into budgets of 10,000,000 makes it a quarter slower at most. Timing
// that closely takes a quiet machine and about two minutes.

import pages { Fault, Sequence, Terms }

fn chain(n: Int, edit a: Terms) -> Int {
  if n == 0 { 0 } else { a.get(n - 1) + 1 }
}

fn lagged(n: Int, edit a: Terms) -> Int {
  if n < 9689 { n } else { a.get(n - 9689) +% a.get(n - 4187) }
}

fn conway(n: Int, edit a: Terms) -> Int {
  if n < 3 { 1 } else { a.get(a.get(n - 1)) + a.get(n - a.get(n - 1)) }
}

fn compare(name: Str, length: Size, formula: pure fn(Int, edit Terms) -> Int fails Fault) {
  var whole = 24h, cut = 24h
  for _ in 0..12 {
    var plain = Sequence(length), paused = Sequence(length)
    start = Clock.monotonic()
    _ = plain.get(length - 1, formula) catch _ { 0 }
    middle = Clock.monotonic()
    {
      while paused.get_with_budget(length - 1, 10_000_000, formula) is :paused(_) {}
    } catch _ {}

    (whole, cut) = (min(whole, middle - start), min(cut, Clock.monotonic() - middle))
  }

  Console.print("{name}: {whole} with no budget, and {cut} by budgets")
  if cut * 4 > whole * 5 { panic("{name} is over a quarter slower by budgets") }
}

fn main() {
  compare("chain", 200_000_000, chain)
  compare("lagged", 100_000_000, lagged)
  compare("conway", 50_000_000, conway)
  compare("circle", 10_000_000, (n, edit a) => a.get((n - 1).floor_mod(10_000_000)) + 1)
}
