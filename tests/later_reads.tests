// Corrections of terms that earlier ones have read.

import pages { Options, Problem, Sequence, Terms }
import ./formulas { TooLarge, tiny }

const roomy = Options { ..tiny, memory_pages: 25 }
const on_disk = Options { ..tiny, disk_pages: 25, reload_cost: 0 }

// Each term of the route reads the next, and the last is `ending`, or fails if there's none.
fn along(route: [Int], ending: Int?, n: Int, edit a: Terms) -> Int {
  at = route.find(n) else return n
  if route.get(at + 1) is some(next) { return a.get(next) }
  ending else fail TooLarge { term: n }
}

fn read_along(edit sequence: Sequence, term: Int, route: [Int], ending: Int?) -> Int {
  sequence.get(term, (n, edit a) => along(route, ending, n, edit a))
}

test "an earlier term follows the corrected one, whether it was kept, saved or dropped" {
  route = [40, 2, 60, 20, 90]
  var sequence = Sequence(100, each(roomy, on_disk, tiny))
  draft: Int? = each(none, some(-1))
  for n in 0..100 {
    _ = read_along(edit sequence, n, route, draft) catch _ { 0 }
  }

  sequence.correct_from(90)
  for n in 0..100 {
    expect read_along(edit sequence, n, route, -2) == if route.has(n) { -2 } else { n }
  }
}

// Terms 20 and 21 share a page, and lead to different later ones.
fn two_routes(ending: Int, n: Int, edit a: Terms) -> Int {
  if n == 21 { a.get(90) } else { along([2, 20, 60], ending, n, edit a) }
}

test "a term follows a second correction, though the first forgot the page that led there" {
  var sequence = Sequence(100, roomy)
  for n in [2, 21] {
    _ = sequence.get(n, (k, edit a) => two_routes(-1, k, edit a))
  }

  sequence.correct_from(90)
  expect sequence.page_holding(20)?.work == 0 and sequence.page_holding(2)?.work == 4

  sequence.correct_from(60)
  expect sequence.get(2, (n, edit a) => two_routes(-2, n, edit a)) == -2
}

test "a term that was skipped for lack of room is filled with its page, once it's corrected" {
  runaway = [5] + List.filled_by(80, k => 20 + k)
  var sequence = Sequence(100, Options { page_size: 16, spare_depth: 0 })
  expect read_along(edit sequence, 6, runaway, 7) == 6

  sequence.correct_from(20)
  expect read_along(edit sequence, 10, [5, 20], 7) == 10
  expect sequence.get_with_budget(5, 0, (n, edit a) => along([5, 20], 7, n, edit a)) == :value(7)
}

test "a failure goes if the way to it has been corrected, though its culprit is earlier" {
  var sequence = Sequence(100, roomy)
  expect read_along(edit sequence, 20, [20, 90, 2], none) fails TooLarge { term: 2 }
  sequence.correct_from(90)
  expect sequence.get(20, (n, edit a) => match n {
    2 => fail TooLarge { term: n }
    20 => a.get(90)
    else => n
  }) == 90
}

test "a circle that was too long for the stack is gone once it's broken" {
  route = List.filled_by(100, n => n)
  var sequence = Sequence(100, Options { ..roomy, spare_depth: 2 })
  expect read_along(edit sequence, 0, route + [0], none) fails Problem.circular(_)

  // That leaves a chain which doesn't fit, so it has to be read from its far end.
  sequence.correct_from(50)
  for n in reverse 0..=50 { expect read_along(edit sequence, n, route[..51], 7) == 7 }
}

test "a circle is gone once it's broken, wherever the read that was following it had paused" {
  circle = [2, 90, 40, 20, 2]
  var sequence = Sequence(100, roomy)
  budget = each(1..30)
  {
    _ = sequence.get_with_budget(2, budget, (n, edit a) => along(circle, none, n, edit a))
  } catch _ {}

  sequence.correct_from(90)
  for n in [20, 40, 2] { expect read_along(edit sequence, n, [40, 20, 2, 90], 7) == 7 }
}

// Each of these is a chain through the even terms, which goes up by `step` from term 9990 on.
type Draft = wraps_around | looks_ahead | half_fails

fn chain(draft: Draft, step: Int, n: Int, edit a: Terms) -> Int {
  if n == 0 { return 0 }
  if n % 2 == 0 {
    return a.get(n - 2) + if n < 9990 { 2 } else { step }
  }

  match draft {
    :wraps_around => if n == 1 { a.get(10_000) } else { n }
    :looks_ahead => a.get(n + 1)
    :half_fails => if n == 9985 { a.get(9999) } else { a.get(n - 2) }
  }
}

test "a long chain keeps its work, though terms on its pages read later ones" {
  draft = each(Draft.all)
  var sequence = Sequence(10_001, Options { page_size: 4, memory_pages: 16, reload_cost: 10 })
  expect sequence.get(10_000, (n, edit a) => chain(draft, 2, n, edit a)) == 10_000
  _ = sequence.get(1, (n, edit a) => chain(draft, 2, n, edit a)) catch _ { 0 }

  before = sequence.stats().terms_computed
  sequence.correct_from(9990)
  expect sequence.get(10_000, (n, edit a) => chain(draft, 0, n, edit a)) == 9988
  expect sequence.stats().terms_computed - before <= 17
  if draft is :wraps_around {
    expect sequence.get(1, (n, edit a) => chain(draft, 0, n, edit a)) == 9988
  }
}

test "recomputing a page doesn't make it seem to rest on later ones than it did" {
  var sequence = Sequence(101, tiny)
  for n in reverse 0..101 {
    _ = sequence.get(n, (k, edit a) => chain(:looks_ahead, 2, k, edit a))
  }

  sequence.correct_from(96)
  expect sequence.page_holding(92)?.work == 0 and sequence.page_holding(91)?.work == 8
}

// Terms 1 and 2 read the same later page. Term 1 finds a failure there, until that's corrected.
fn beside_a_failure(is_corrected: Bool, n: Int, edit a: Terms) -> Int {
  match n {
    1 => a.get(10_000)
    2 => a.get(10_001)
    5000 => a.get(2)
    10_000 | 10_001 if is_corrected => 222
    10_000 => fail TooLarge { term: n }
    10_001 => 111
    11_000 => a.get(5000)
    else => 0
  }
}

fn read_each(edit sequence: Sequence, terms: [Int], is_corrected: Bool) -> List<Int> {
  terms.map(term => sequence.get(term, (n, edit a) => beside_a_failure(is_corrected, n, edit a)))
}

test "a term follows a corrected value that was read just after a failure on its page" {
  var sequence = Sequence(12_000)
  expect read_each(edit sequence, [10_001, 5000], is_corrected: false) == [111, 111]
  sequence.correct_from(10_000)
  expect read_each(edit sequence, [10_001, 2, 5000, 11_000], is_corrected: true) == [222; 4]
}

test "that correction isn't taken for a change that wasn't announced" {
  var sequence = Sequence(12_000, Options { memory_pages: 2 })
  expect read_each(edit sequence, [10_001, 2, 8191], is_corrected: false) == [111, 111, 0]
  sequence.correct_from(10_000)
  expect read_each(edit sequence, [10_001, 2, 5000, 11_000, 1], is_corrected: true) == [222; 5]
}
