// Formulas in which one term adds up many others.

import pages { Options, Problem, Sequence, Terms }
import random
import ./formulas { sum_of, total_at }
import ./recipes { Broken, mix }

test "a term that adds up the later ones spends a hundred units for each at most" {
  is_rising = each(true, false)
  var sequence = Sequence(300_000)
  reading = sequence.get_with_budget(
    0,
    30_000_000,
    (n, edit a) => total_at(0, 300_000, n, edit a, is_rising),
  )
  expect reading == :value(44_999_850_000) and sequence.stats().work_spent <= 30_000_000
}

test "a term in the middle pays for its first thousand later reads, if they rise" {
  (is_rising, most_work) = each((true, 20_000_000), (false, 3_000_000))
  var sequence = Sequence(30_000)
  expect sequence.get(15_000, (n, edit a) => total_at(15_000, 30_000, n, edit a, is_rising))
    == 449_970_000
  expect sequence.stats().work_spent <= most_work
}

// Term 2000 reads just a thousand later terms.
fn total_before_a_panic(n: Int, edit a: Terms) -> Int {
  if n > 3000 { panic("the formula was run for term {n}") }
  total_at(2000, 3001, n, edit a)
}

test "a sum's earlier reads don't count toward running the formula past its highest" {
  var sequence = Sequence(10_000)
  expect sequence.get(2000, total_before_a_panic) == 4_499_500
}

// Term 0 adds up the odd terms. The even ones either read it, or start a chain that's too deep.
fn odd_total(is_read_back: Bool, n: Int, edit a: Terms) -> Int {
  if n % 2 == 1 { return n }
  if n == 0 { return sum_of(edit a, 1, 100_000, stride: 2) }
  a.get(if is_read_back { 0 } else { n + 2 })
}

test "bad terms between those that a sum reads don't keep it from reading ahead" {
  is_read_back = each(true, false)
  var sequence = Sequence(1_000_000)
  expect sequence.get_with_budget(0, 5_000_000, (n, edit a) => odd_total(is_read_back, n, edit a))
    == :value(2_500_000_000)
}

// Term 0 adds up the next 2000. The terms after those all read the end of a long chain.
fn total_before_a_chain(n: Int, edit a: Terms) -> Int {
  match n {
    0 => sum_of(edit a, 1, 2001)
    1..=2000 | 10_000 => n
    2001..=9999 => a.get(99_999_999)
    else => a.get(n - 1)
  }
}

test "reading ahead gives up on a term that's far dearer than the sum" {
  var sequence = Sequence(100_000_000)
  expect sequence.get_with_budget(0, 2_000_000, total_before_a_chain) == :value(2_001_000)
}

// The last two terms are on different pages. One adds up the terms before it, and one copies that.
fn copied_total(n: Int, edit a: Terms) -> Int {
  if n == 100_000 { a.get(n - 1) } else { total_at(99_999, 99_999, n, edit a) }
}

test "a sum that doesn't fit is refused promptly, however it's reached" {
  var sequence = Sequence(100_001, Options { page_size: 16, memory_pages: 2000, replay_size: 0 })
  expect sequence.get_with_budget(
    each(99_999, 100_000),
    10_000_000,
    copied_total,
  ) fails Problem.too_many_reads(99_999)
}

type Order = rising | falling | from_both_ends

// What the terms in a sum's stretch read, and what all the other terms do.
type Inside = nothing | previous | half_way_back | next_if_even
type Outside = nothing | failure | the_sum | all_later_terms

// Term `at` reads `count` terms from `first` on, `stride` apart. The term after it copies it.
data Sum {
  at: Int,
  first: Int,
  count: Int,
  stride: Int,
  order: Order,
  inside: Inside,
  outside: Outside,
}

fn Sum.end(self) -> Int { @first + (@count - 1) * @stride + 1 }
fn Sum.length(self) -> Int { 3 * max(@at + 2, @end()) }

fn Sum.term_read(self, k: Int) -> Int {
  @first
    + @stride * match @order {
      :rising => k
      :falling => @count - 1 - k
      :from_both_ends => if k % 2 == 0 { k / 2 } else { @count - 1 - k / 2 }
    }
}

fn Sum.source_of(self, n: Int) -> Int? {
  match @inside {
    :previous if n > @first => n - 1
    :half_way_back if n > @first => (@first + n) / 2
    :next_if_even if n % 2 == 0 and n + 1 < @end() => n + 1
    else => none
  }
}

// The highest term that README.md lets the formula be run for.
fn Sum.horizon(self) -> Int {
  highest = max(@at + 1, @end() - 1)
  if @outside is :all_later_terms { return @length() }
  if @first > @at and @count > 1000 { 2 * highest } else { highest }
}

fn Sum.term(self, n: Int, edit a: Terms) -> Int {
  if n > @horizon() { panic("the formula was run for term {n}") }
  if n == @at + 1 { return a.get(@at) }
  if n == @at {
    var total = 0
    for k in 0..@count { total = mix(total, a.get(@term_read(k))) }
    return total
  }

  if @first <= n < @end() { return a.get(@source_of(n) else return n) + 1 }
  match @outside {
    :nothing => n
    :failure => fail Broken { term: n }
    :the_sum => a.get(@at)
    :all_later_terms => if n < @end() { n } else { a.get(n + 1) }
  }
}

fn Sum.plain_total(self) -> Int {
  var values = List.filled_by(@end(), n => n), total = 0
  for n in @first..@end() {
    if @source_of(n) is some(source) { values[n] = values[source] + 1 }
  }

  for k in 0..@count { total = mix(total, values[@term_read(k)]) }
  total
}

fn random_sum(edit rng: random.Rng, count: Int) -> Sum {
  (stride, low, gap) = (1 + rng.below(3), rng.below(500), rng.below(500))
  reads_later = rng.below(2) == 0
  Sum {
    at: if reads_later { low } else { low + count * stride + gap },
    first: if reads_later { low + 2 + gap } else { low },
    count,
    stride,
    order: Order.all[rng.below(3)],
    inside: Inside.all[rng.below(4)],
    outside: Outside.all[rng.below(4)],
  }
}

// Reads the sum, or the term that copies it, by budgets and after a few other terms. It checks the
// work at each pause, so a read that stalls fails the test and doesn't hang it.
fn expect_total(sum: Sum, options: Options, most_work: Int, edit rng: random.Rng) {
  var sequence = Sequence(sum.length(), options)
  for _ in 0..rng.below(3) {
    {
      term = sum.term_read(rng.below(sum.count))
      _ = sequence.get_with_budget(term, 10_000, (n, edit a) => sum.term(n, edit a))
    } catch _ {}
  }

  (term, budget) = (sum.at + rng.below(2), 1 << rng.below(22))
  loop {
    match sequence.get_with_budget(term, budget, (n, edit a) => sum.term(n, edit a)) {
      :paused(effort) => expect effort.work_spent <= most_work
      :value(total) => {
        expect total == sum.plain_total()
        return
      }
    }
  }
}

test "a long sum spends a hundred units for each term that it passes over at most" (seed: u64) {
  var rng = random.new(seed)
  sum = random_sum(edit rng, 20_000)
  options = Options { page_size: 8 << rng.below(4), memory_pages: 1 << 16, spare_depth: 200 }
  expect_total(sum, options, 100 * sum.count * sum.stride, edit rng)
}

test "the formula is only run past the highest term that's read after a thousand later ones" (
  seed: u64,
) {
  var rng = random.new(seed)
  sum = random_sum(edit rng, if rng.below(2) == 0 { 1000 } else { 1000 + rng.below(300) })
  expect_total(
    sum,
    Options { page_size: 1 << rng.below(13), spare_depth: 10_000 },
    10_000_000,
    edit rng,
  )
}

test "reading ahead doesn't get a sum refused whose pages just fit in memory" (seed: u64) {
  var rng = random.new(seed)
  (sum, page_size) = (random_sum(edit rng, 1500 + rng.below(3000)), 8 << rng.below(5))

  // That's the pages of its stretch, its own page and that of the term that copies it.
  pages = (sum.end() - 1) / page_size - sum.first / page_size + 3
  options = Options {
    page_size,
    memory_pages: pages,
    disk_pages: rng.below(2) * rng.below(pages),
    reload_cost: rng.below(100),
    spare_depth: 2000,
    replay_size: rng.below(2) * rng.below(sum.count),
  }

  expect_total(sum, options, 100_000_000, edit rng)
}
