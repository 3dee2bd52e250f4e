// Reads a chain of a billion terms whose term 0 wraps around to the last, and compares the time
// with that of a plain chain.

import pages { Sequence, Terms }

const length = 1_000_000_000

fn plain(n: Int, edit a: Terms) -> Int {
  if n == 0 { 0 } else { a.get(n - 1) + 1 }
}

fn draft(n: Int, edit a: Terms) -> Int {
  if n == 0 { a.get(length - 1) + 1 } else if n == 1 { 1 } else { a.get(n - 1) + 1 }
}

fn plain_time() -> Duration {
  var sequence = Sequence(length)
  start = Clock.monotonic()
  _ = sequence.get(length - 1, plain)
  Clock.monotonic() - start
}

fn check(terms: [Int], allowed: Duration) {
  var sequence = Sequence(length)
  for n in terms {
    start = Clock.monotonic()
    value = sequence.get(n, draft)
    time = Clock.monotonic() - start
    if value != (if n == 0 { length } else { n }) { panic("term {n} is {value}") }
    if time > allowed { panic("term {n} took {time}, which is more than {allowed}") }
  }
}

fn main() {
  allowed = plain_time() * 4
  check([5, 500_000], allowed)
  check([500_000, 5], allowed)
  check([0, 5, 500_000], allowed)
}
