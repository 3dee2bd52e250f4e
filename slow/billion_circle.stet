// Finds a circle that runs through a billion terms. It takes a few minutes.

import pages { Problem, Sequence }

const length = 1_000_000_000

fn main() {
  var sequence = Sequence(length)
  value = sequence.get(
    length - 1,
    (n, edit a) => a.get((n - 1).floor_mod(length)) + 1,
  ) catch Problem.circular(circle) {
    Console.print("{circle}")
    if circle.length != length { panic("the circle has {circle.length} terms") }
    for k, term in circle.terms {
      if term != (length - k) % length { panic("term {k} of the circle is {term}") }
    }

    return
  }

  panic("the last term is {value}")
}
