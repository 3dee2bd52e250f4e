// Formulas that are corrected from one term on. corrections_at_random.tests draws its own.

import pages { Effort, Options, PageReport, Problem, Sequence, Terms }
import ./formulas {
  TooLarge, checked_fibonacci, flat_from, small_pages, tiny, total_at, triangular,
}

const forgotten = PageReport {
  is_in_memory: false,
  is_on_disk: false,
  work: 0,
  rebuild_cost: 0,
  dependencies: [],
  has_more_dependencies: false,
}

fn read_flat(edit sequence: Sequence, term: Int, from: Int) -> Int {
  sequence.get(term, (n, edit a) => flat_from(from, n, edit a))
}

test "a correction forgets its term's page and the later ones, and keeps the rest" {
  var sequence = Sequence(1000, Options { ..small_pages, disk_pages: 100, reload_cost: 10 })
  _ = sequence.get(999, triangular)
  before = sequence.stats()
  sequence.correct_from(500)
  expect sequence.stats() == before
  for n in 496..1000 { expect sequence.page_holding(n) == forgotten }
  expect sequence.page_holding(495) is some(PageReport { is_on_disk: true, work: 32, .. })

  expect read_flat(edit sequence, 999, from: 500) == 125_250
  expect sequence.stats().terms_computed == before.terms_computed + 504
  expect read_flat(edit sequence, 499, from: 500) == 124_750
  expect read_flat(edit sequence, 500, from: 500) == 124_751
}

test "a formula may be corrected again, but a change that isn't announced fails for good" {
  var sequence = Sequence(1000, small_pages), out = [0; 1000]
  _ = sequence.get(999, triangular)
  sequence.correct_from(500)
  sequence.copy_terms(0, edit out, (n, edit a) => flat_from(500, n, edit a))
  expect out.sum() == 83_333_500

  sequence.correct_from(300)
  expect read_flat(edit sequence, 999, from: 300) == 45_550
  expect read_flat(edit sequence, 200, from: 100) fails Problem.formula_changed

  sequence.correct_from(0)
  expect read_flat(edit sequence, 200, from: 100) fails Problem.formula_changed
}

fn mended_fibonacci(n: Int, edit a: Terms) -> Int {
  if n < 93 { return checked_fibonacci(n, edit a) }
  Int((i128(a.get(n - 1)) + a.get(n - 2)) % 1_000_000_007)
}

test "no failure is left over from a formula that overflowed" {
  var sequence = Sequence(1000)
  expect sequence.get(99, checked_fibonacci) fails TooLarge { term: 93 }
  sequence.correct_from(93)
  expect sequence.get(92, mended_fibonacci) == 7_540_113_804_746_346_429
  expect sequence.get(93, mended_fibonacci) == 720_754_435
  expect sequence.get(99, mended_fibonacci) == 94_208_912
}

test "a correction gives up a paused read, unless its term isn't in the sequence" {
  var sequence = Sequence(1_000_000)
  expect sequence.get_with_budget(999_999, 1_000_000, triangular) is :paused(_)
  expect sequence.correct_from(-1) fails Problem.no_such_term(-1)
  expect sequence.correct_from(1_000_000) fails Problem.no_such_term(1_000_000)
  expect sequence.get_with_budget(999_999, 10, triangular) is :paused(carried_on)
    and carried_on.work_spent > 1_000_000

  sequence.correct_from(400_000)
  expect sequence.get_with_budget(999_999, 10_000, (n, edit a) => flat_from(400_000, n, edit a))
      is :paused(fresh)
    and fresh.work_spent <= 10_001
    and fresh.terms_computed > 0
    and fresh.terms_recomputed == 0

  expect read_flat(edit sequence, 999_999, from: 400_000) == 80_000_400_000
}

test "a paused run is given up too, even if it ends before the corrected term" {
  var sequence = Sequence(100, tiny), out = [0; 3]
  expect sequence.copy_terms_with_budget(20, edit out, 9, triangular) is :paused(_)
  sequence.correct_from(99)
  expect sequence.copy_terms_with_budget(20, edit out, 0, (n, edit a) => flat_from(99, n, edit a))
      is :paused(run)
    and run.effort == Effort {}
}

fn two_lags(counts_from: Int, n: Int, edit a: Terms) -> Int {
  if n < 1000 { return n }
  if n < counts_from { a.get(n - 757) +% a.get(n - 280) } else { a.get(n - 1) + 1 }
}

test "a paused read of two long lags is given up, and its earlier terms are still right" {
  var sequence = Sequence(200_000, Options { page_size: 16, memory_pages: 256, disk_pages: 256 })
  expect sequence.get_with_budget(199_999, 300_000, (n, edit a) => two_lags(200_000, n, edit a))
    is :paused(_)
  sequence.correct_from(50_000)
  expect sequence.get(199_999, (n, edit a) => two_lags(50_000, n, edit a))
    == 7_953_055_732_591_612_697
}

fn halvings(zero_from: Int, n: Int, edit a: Terms) -> Int {
  if n == 0 or n >= zero_from { return 0 }
  var sum = 1
  for shift in 1..=n.bit_width() { sum += a.get(n >> shift) }
  sum
}

test "a page that reads too many earlier pages to list is kept" {
  var sequence = Sequence(4_000_000), out = List.filled(4_000_000, 0)
  sequence.copy_terms(0, edit out, (n, edit a) => halvings(4_000_000, n, edit a))
  sequence.correct_from(3_999_000)
  expect sequence.page_holding(3_990_000)?.has_more_dependencies == true
  expect sequence.get_with_budget(3_990_000, 0, (n, edit a) => halvings(3_999_000, n, edit a))
    == :value(2_097_152)
  expect sequence.get(3_998_999, (n, edit a) => halvings(3_999_000, n, edit a)) == 2_097_152
  expect sequence.get(3_999_999, (n, edit a) => halvings(3_999_000, n, edit a)) == 0
}

// In the rest of these tests, earlier terms have read the ones that are corrected.

const roomy = Options { ..tiny, memory_pages: 25 }
const on_disk = Options { ..tiny, disk_pages: 25, reload_cost: 0 }

// Each term of the route reads the next, and the last is `ending`, or fails if there's none.
fn along(route: [Int], ending: Int?, n: Int, edit a: Terms) -> Int {
  at = route.find(n) else return n
  if route.get(at + 1) is some(next) { return a.get(next) }
  ending else fail TooLarge { term: n }
}

fn read_along(edit sequence: Sequence, term: Int, route: [Int], ending: Int?) -> Int {
  sequence.get(term, (n, edit a) => along(route, ending, n, edit a))
}

test "an earlier term follows the corrected one, whether it was kept, saved or dropped" {
  route = [40, 2, 60, 20, 90]
  var sequence = Sequence(100, each(roomy, on_disk, tiny))
  draft: Int? = each(none, some(-1))
  for n in 0..100 {
    _ = read_along(edit sequence, n, route, draft) catch _ { 0 }
  }

  sequence.correct_from(90)
  for n in 0..100 {
    expect read_along(edit sequence, n, route, -2) == if route.has(n) { -2 } else { n }
  }
}

// Terms 20 and 21 share a page, and lead to different later ones.
fn two_routes(ending: Int, n: Int, edit a: Terms) -> Int {
  if n == 21 { a.get(90) } else { along([2, 20, 60], ending, n, edit a) }
}

test "a term follows a second correction, though the first forgot the page that led there" {
  var sequence = Sequence(100, roomy)
  for n in [2, 21] {
    _ = sequence.get(n, (k, edit a) => two_routes(-1, k, edit a))
  }

  sequence.correct_from(90)
  expect sequence.page_holding(20)?.work == 0 and sequence.page_holding(2)?.work == 4

  sequence.correct_from(60)
  expect sequence.get(2, (n, edit a) => two_routes(-2, n, edit a)) == -2
}

test "a term that was skipped for lack of room is filled with its page, once it's corrected" {
  runaway = [5] + List.filled_by(80, k => 20 + k)
  var sequence = Sequence(100, Options { page_size: 16, spare_depth: 0 })
  expect read_along(edit sequence, 6, runaway, 7) == 6

  sequence.correct_from(20)
  expect read_along(edit sequence, 10, [5, 20], 7) == 10
  expect sequence.get_with_budget(5, 0, (n, edit a) => along([5, 20], 7, n, edit a)) == :value(7)
}

test "a failure goes if the way to it has been corrected, though its culprit is earlier" {
  var sequence = Sequence(100, roomy)
  expect read_along(edit sequence, 20, [20, 90, 2], none) fails TooLarge { term: 2 }
  sequence.correct_from(90)
  expect sequence.get(20, (n, edit a) => match n {
    2 => fail TooLarge { term: n }
    20 => a.get(90)
    else => n
  }) == 90
}

test "a circle that was too long for the stack is gone once it's broken" {
  route = List.filled_by(100, n => n)
  var sequence = Sequence(100, Options { ..roomy, spare_depth: 2 })
  expect read_along(edit sequence, 0, route + [0], none) fails Problem.circular(_)

  // That leaves a chain which doesn't fit, so it has to be read from its far end.
  sequence.correct_from(50)
  for n in reverse 0..=50 { expect read_along(edit sequence, n, route[..51], 7) == 7 }
}

test "a circle is gone once it's broken, wherever the read that was following it had paused" {
  circle = [2, 90, 40, 20, 2]
  var sequence = Sequence(100, roomy)
  budget = each(1..30)
  {
    _ = sequence.get_with_budget(2, budget, (n, edit a) => along(circle, none, n, edit a))
  } catch _ {}

  sequence.correct_from(90)
  for n in [20, 40, 2] { expect read_along(edit sequence, n, [40, 20, 2, 90], 7) == 7 }
}

// Each of these is a chain through the even terms, which goes up by `step` from term 9990 on.
type Draft = wraps_around | looks_ahead | half_fails

fn chain(draft: Draft, step: Int, n: Int, edit a: Terms) -> Int {
  if n == 0 { return 0 }
  if n % 2 == 0 {
    return a.get(n - 2) + if n < 9990 { 2 } else { step }
  }

  match draft {
    :wraps_around => if n == 1 { a.get(10_000) } else { n }
    :looks_ahead => a.get(n + 1)
    :half_fails => if n == 9985 { a.get(9999) } else { a.get(n - 2) }
  }
}

test "a long chain keeps its work, though terms on its pages read later ones" {
  draft = each(Draft.all)
  var sequence = Sequence(10_001, Options { page_size: 4, memory_pages: 16, reload_cost: 10 })
  expect sequence.get(10_000, (n, edit a) => chain(draft, 2, n, edit a)) == 10_000
  _ = sequence.get(1, (n, edit a) => chain(draft, 2, n, edit a)) catch _ { 0 }

  before = sequence.stats().terms_computed
  sequence.correct_from(9990)
  expect sequence.get(10_000, (n, edit a) => chain(draft, 0, n, edit a)) == 9988
  expect sequence.stats().terms_computed - before <= 17
  if draft is :wraps_around {
    expect sequence.get(1, (n, edit a) => chain(draft, 0, n, edit a)) == 9988
  }
}

test "recomputing a page doesn't make it seem to rest on later ones than it did" {
  var sequence = Sequence(101, tiny)
  for n in reverse 0..101 {
    _ = sequence.get(n, (k, edit a) => chain(:looks_ahead, 2, k, edit a))
  }

  sequence.correct_from(96)
  expect sequence.page_holding(92)?.work == 0 and sequence.page_holding(91)?.work == 8
}

// Terms 1 and 2 read the same later page. Term 1 finds a failure there, until that's corrected.
fn beside_a_failure(is_corrected: Bool, n: Int, edit a: Terms) -> Int {
  match n {
    1 => a.get(10_000)
    2 => a.get(10_001)
    5000 => a.get(2)
    10_000 | 10_001 if is_corrected => 222
    10_000 => fail TooLarge { term: n }
    10_001 => 111
    11_000 => a.get(5000)
    else => 0
  }
}

fn read_each(edit sequence: Sequence, terms: [Int], is_corrected: Bool) -> List<Int> {
  terms.map(term => sequence.get(term, (n, edit a) => beside_a_failure(is_corrected, n, edit a)))
}

test "a term follows a corrected value that was read just after a failure on its page" {
  var sequence = Sequence(12_000)
  expect read_each(edit sequence, [10_001, 5000], is_corrected: false) == [111, 111]
  sequence.correct_from(10_000)
  expect read_each(edit sequence, [10_001, 2, 5000, 11_000], is_corrected: true) == [222; 4]
}

test "that correction isn't taken for a change that wasn't announced" {
  var sequence = Sequence(12_000, Options { memory_pages: 2 })
  expect read_each(edit sequence, [10_001, 2, 8191], is_corrected: false) == [111, 111, 0]
  sequence.correct_from(10_000)
  expect read_each(edit sequence, [10_001, 2, 5000, 11_000, 1], is_corrected: true) == [222; 5]
}

fn total_of_others(zero_from: Int, n: Int, edit a: Terms) -> Int {
  if n < zero_from { total_at(0, 300_000, n, edit a) } else { 0 }
}

test "a sum of later terms follows their correction, whether its read had paused or ended" {
  var sequence = Sequence(300_000)
  if each(true, false) {
    expect sequence.get_with_budget(
      0,
      1_000_000,
      (n, edit a) => total_of_others(300_000, n, edit a),
    ) is :paused(_)
  } else {
    expect sequence.get(0, (n, edit a) => total_of_others(300_000, n, edit a)) == 44_999_850_000
  }

  sequence.correct_from(100_000)
  expect sequence.get(0, (n, edit a) => total_of_others(100_000, n, edit a)) == 4_999_950_000
}
