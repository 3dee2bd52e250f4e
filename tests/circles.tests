import pages { Circle, Options, Problem, Sequence, Terms }
import ./formulas { tiny }

fn circle(terms: [Int]) -> Problem { :circular(Circle { terms, length: terms.size }) }

test "a term that reads itself is a circle" {
  var sequence = Sequence(10, tiny)
  expect sequence.get(5, (n, edit a) => a.get(n)) fails circle([5])
}

// Terms 5, 70 and 9 form a circle. Those after 70 lead into it, and the rest stand alone.
fn with_a_circle(n: Int, edit a: Terms) -> Int {
  match n {
    5 => a.get(4) + a.get(70)
    70 => a.get(9)
    9 => a.get(5)
    71..=99 => a.get(n - 1)
    else => n
  }
}

test "a circle is reported with just its own terms, wherever it's entered" {
  var sequence = Sequence(100, tiny)
  for n in [each(5, 9, 70, 99), 9, 99, 5] {
    expect sequence.get(n, with_a_circle) fails circle([5, 70, 9])
  }
}

test "the terms beside a circle can still be read" {
  var sequence = Sequence(100, tiny)
  for n in [7, 11, 69, 6] { expect sequence.get(n, with_a_circle) == n }
}

// Page 0 needs page 1, and page 1 needs page 0, but no term needs itself.
fn crossed(n: Int, edit a: Terms) -> Int {
  match n {
    1 => a.get(6) + 1
    4 => a.get(3) + 1
    3 => a.get(1) + 1
    6 => a.get(2) + 1
    else => 10
  }
}

test "pages that read each other aren't a circle unless their terms are" {
  var sequence = Sequence(8, tiny)
  n = each(0..8)
  expect sequence.get(n, crossed) == [10, 12, 10, 13, 14, 10, 11, 10][n]
}

// The mistake is that term 0 wraps around to the last term.
fn wrapped(length: Int, n: Int, edit a: Terms) -> Int { a.get((n - 1).floor_mod(length)) + 1 }

test "a circle that just fits on the stack is listed in full" {
  var sequence = Sequence(40, Options { ..tiny, spare_depth: 30 })
  backward = List.filled_by(40, k => (40 - k) % 40)
  expect sequence.get(
    each(0, 17, 39),
    (n, edit a) => wrapped(40, n, edit a),
  ) fails Problem.circular(Circle { terms: backward, length: 40 })
}

test "a circle that's longer than the stack is reported by its first terms and its length" {
  var sequence = Sequence(1000, Options { ..tiny, page_size: 256, spare_depth: 8 })
  expect sequence.get(
    each(0, 500, 999),
    (n, edit a) => wrapped(1000, n, edit a),
  ) fails Problem.circular(Circle { terms: [0, 999, 998, 997, 996, 995], length: 1000 })
}

test "a long circle is found at the end of a long chain" {
  var sequence = Sequence(1000, Options { ..tiny, page_size: 256, spare_depth: 4 })
  expect sequence.get(
    0,
    (n, edit a) => a.get(if n == 999 { 300 } else { n + 1 }),
  ) fails Problem.circular(Circle { terms: [300, 301, 302, 303], length: 700 })
}

test "a circle's message names its terms" {
  expect "{circle([5, 70, 9])}" == "circular dependency: 5 -> 70 -> 9 -> 5"
  expect "{circle(List.filled_by(20, n => n))}".ends_with("10 -> 11 -> (8 more) -> 0")
}

// Terms 12 and up form a circle, and each reads three pages before it reads the next.
fn busy_circle(n: Int, edit a: Terms) -> Int {
  if n < 12 {
    n
  } else {
    a.get(0) + a.get(4) + a.get(8) + a.get(if n == 199 { 12 } else { n + 1 })
  }
}

test "a long circle is found even if its terms have more reads in all than the replay holds" {
  var sequence = Sequence(200, Options { ..tiny, spare_depth: 0, replay_size: 0 })
  expect sequence.get(12, busy_circle) fails Problem.circular(Circle { length: 188, .. })
}

// The first 100 terms count up. The rest form a circle, and each reads one of the first 100 too.
fn circle_over_a_chain(n: Int, edit a: Terms) -> Int {
  match n {
    0 => 0
    1..=99 => a.get(n - 1) + 1
    100 => a.get(999)
    else => a.get(n % 100) + a.get(n - 1)
  }
}

test "a long circle is found even if the stack fills while a page that it reads is being filled" {
  var sequence = Sequence(1000, Options { ..tiny, spare_depth: 10 })
  expect sequence.get(100, circle_over_a_chain) fails Problem.circular(Circle { length: 900, .. })
}

// Terms 400 and up form a circle. Every tenth one also reads a chain through all the pages before
// 400, and then evicts it.
fn circle_with_detours(n: Int, edit a: Terms) -> Int {
  if n < 400 {
    return if n < 4 { n } else { a.get(n - 4) }
  }

  detour = if n % 10 == 0 { a.get(396) + a.get(4) } else { 0 }
  detour + a.get(if n == 599 { 400 } else { n + 1 })
}

test "a full stack forgets part of a circle, and not of a good chain that the circle reads" {
  var sequence = Sequence(600, Options { ..tiny, spare_depth: 4 })
  expect sequence.get(400, circle_with_detours) fails Problem.circular(Circle { length: 200, .. })
}
