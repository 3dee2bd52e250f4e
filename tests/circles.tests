import pages { Circle, Problem, Sequence, Terms }
import ./formulas { tiny }

fn circle(terms: [Int]) -> Problem { :circular(Circle { terms }) }

test "a term that reads itself is a circle" {
  var sequence = Sequence(10, tiny)
  expect sequence.get(5, (n, edit a) => a.get(n)) fails circle([5])
}

// Terms 5, 70 and 9 form a circle. Those after 70 lead into it, and the rest stand alone.
fn with_a_circle(n: Int, edit a: Terms) -> Int {
  match n {
    5 => a.get(4) + a.get(70)
    70 => a.get(9)
    9 => a.get(5)
    71..=99 => a.get(n - 1)
    else => n
  }
}

test "a circle is reported with just its own terms, wherever it's entered" {
  var sequence = Sequence(100, tiny)
  for n in [each(5, 9, 70, 99), 9, 99, 5] {
    expect sequence.get(n, with_a_circle) fails circle([5, 70, 9])
  }
}

test "the terms beside a circle can still be read" {
  var sequence = Sequence(100, tiny)
  for n in [7, 11, 69, 6] { expect sequence.get(n, with_a_circle) == n }
}

// Page 0 needs page 1, and page 1 needs page 0, but no term needs itself.
fn crossed(n: Int, edit a: Terms) -> Int {
  match n {
    1 => a.get(6) + 1
    4 => a.get(3) + 1
    3 => a.get(1) + 1
    6 => a.get(2) + 1
    else => 10
  }
}

test "pages that read each other aren't a circle unless their terms are" {
  var sequence = Sequence(8, tiny)
  n = each(0..8)
  expect sequence.get(n, crossed) == [10, 12, 10, 13, 14, 10, 11, 10][n]
}

test "a circle's message names its terms" {
  expect "{circle([5, 70, 9])}" == "circular dependency: 5 -> 70 -> 9 -> 5"
  expect "{circle(List.filled_by(20, n => n))}".ends_with("10 -> 11 -> (8 more) -> 0")
}
