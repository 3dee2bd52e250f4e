// Gives several formulas a wrong term 0, which their other terms don't need. That mustn't change
// those terms, or make them much slower, even though they fit in neither memory nor the disk.

import pages { Sequence, Terms }

const length = 40_000_000

type Formula = chain | lagged | halves | conway
type Slip = right | wraps_around | reads_itself

fn term(formula: Formula, slip: Slip, n: Int, edit a: Terms) -> Int {
  if n == 0 {
    return match slip {
      :right => 0
      :wraps_around => a.get(length - 1)
      :reads_itself => a.get(length - 1) + a.get(0)
    }
  }

  match formula {
    :chain => if n == 1 { 1 } else { a.get(n - 1) + n }
    :lagged => if n <= 9689 { n } else { a.get(n - 9689) +% a.get(n - 4187) }
    :halves => if n == 1 { 1 } else { a.get(n - 1) +% a.get(n / 2) }
    :conway => if n < 3 { 1 } else { a.get(a.get(n - 1)) + a.get(n - a.get(n - 1)) }
  }
}

// Reads a term of a new sequence, and returns its value or its problem, and the time that it took.
fn timed_read(formula: Formula, slip: Slip, n: Int) -> (Text, Duration) {
  var sequence = Sequence(length)
  start = Clock.monotonic()
  answer = "{sequence.get(n, (k, edit a) => term(formula, slip, k, edit a))}" catch e { "{e}" }
  (answer, Clock.monotonic() - start)
}

fn main() {
  for formula in Formula.all {
    (last, usual_time) = timed_read(formula, :right, length - 1)
    reads: List<(Slip, Int, Text)> = [
      (:wraps_around, length - 1, last),
      (:wraps_around, 0, last),
      (:reads_itself, length - 1, last),
      (:reads_itself, 0, "circular dependency: 0 -> 0"),
    ]

    for (slip, n, expected) in reads {
      (answer, time) = timed_read(formula, slip, n)
      if answer != expected or time > usual_time * 4 + 1s {
        panic("term {n} of {formula} with {slip} gave {answer} in {time}, and not {usual_time}")
      }
    }
  }
}
