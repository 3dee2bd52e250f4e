// Recurrences that look back no further than a quarter of memory.

import pages { Options, Problem, Sequence, Terms }
import random
import ./formulas { triangular }
import ./recipes { Answer, Broken, mix }

test "two long lags take a few passes at most, whichever is read first" {
  (first, second) = each((1000, 500), (500, 1000), (757, 280), (280, 757))
  var sequence = Sequence(200_000, Options { page_size: 16, memory_pages: 256, disk_pages: 256 })
  for term in [199_999, 139_999, 49_999] {
    before = sequence.stats().terms_computed
    reading = sequence.get_with_budget(term, 10_000_000, (n, edit a) => if n < 1000 {
      n
    } else {
      a.get(n - first) +% a.get(n - second)
    })

    expect reading is :value(_) and sequence.stats().terms_computed - before <= 4 * (term + 1)
  }
}

test "a read that needs few pages doesn't make a pass over the others" {
  var sequence = Sequence(1_000_000_000)
  expect sequence.get(999_999_999, (n, edit a) => if n == 0 { 0 } else { a.get(n / 2) + 1 }) == 30
  expect sequence.stats().terms_computed <= 100_000
}

// The first page is a chain that's cheap enough to drop. The other pages are saved.
fn dear_after_a_chain(n: Int, edit a: Terms) -> Int {
  if n < 16 { return triangular(n, edit a) }
  a.add_work(100)
  n
}

test "looking at other terms can't make a paused read fill its own page over and over" {
  var sequence = Sequence(64, Options { page_size: 16, memory_pages: 2, reload_cost: 100 })
  for n in [31, 47, 63] { _ = sequence.get(n, dear_after_a_chain) }
  while sequence.get_with_budget(15, 1, dear_after_a_chain) is :paused(effort) {
    expect effort.terms_computed <= 4 * 16
    for n in [31, 47, 63] { _ = sequence.get_with_budget(n, 0, dear_after_a_chain) }
  }
}

// A term takes each lag in turn. If they vary, it goes back any distance up to that, depending on
// what it has read so far. It fails if it's the broken term, which may be outside the sequence.
data Recurrence { lags: List<Int>, do_lags_vary: Bool, broken: Int }

fn Recurrence.distance(self, lag: Int, value: Int) -> Int {
  if @do_lags_vary { 1 + value.floor_mod(lag) } else { lag }
}

fn Recurrence.term(self, n: Int, edit a: Terms) -> Int {
  var value = n
  for lag in @lags {
    if n >= lag { value = mix(value, a.get(n - @distance(lag, value))) }
  }

  if n == @broken { fail Broken { term: n } }
  value
}

fn Recurrence.plain_answer(self, earlier: [Answer]) -> Answer {
  n = earlier.size
  var value = n
  for lag in @lags {
    if n < lag { continue }
    :value(found) = earlier[n - @distance(lag, value)] else return :broken(@broken)
    value = mix(value, found)
  }

  if n == @broken { :broken(n) } else { :value(value) }
}

// Reads a run by budgets, and looks at other terms at each pause. It checks the count at each one,
// so a read that stalls fails the test and doesn't hang it.
fn expect_few_passes(
  edit sequence: Sequence,
  recurrence: Recurrence,
  answers: [Answer],
  page_size: Int,
  edit rng: random.Rng,
) {
  first = rng.below(answers.size)
  end = first + 1 + if rng.below(3) == 0 { rng.below(answers.size - first) } else { 0 }
  most = sequence.stats().terms_computed + 4 * min(end.round_up(page_size), answers.size)
  (budget, looks) = (1 << rng.below(16), rng.below(4))

  var out = List.filled(end - first, 0), done = 0
  loop {
    copying = sequence.copy_terms_with_budget(
      first + done,
      edit out[done..],
      budget,
      (n, edit a) => recurrence.term(n, edit a),
    ) catch failure {
      expect sequence.stats().terms_computed <= most
      match failure {
        Broken(broken) => expect answers[first..end].has(:broken(broken.term))

        // Each term can remember eight reads, however small the replay is.
        Problem(problem) => expect problem is :too_many_reads(_) and recurrence.lags.size > 8
      }

      return
    }

    expect sequence.stats().terms_computed <= most
    :paused(run) = copying else break
    done += run.filled
    for _ in 0..looks {
      _ = sequence.get_with_budget(
        rng.below(answers.size),
        0,
        (n, edit a) => recurrence.term(n, edit a),
      )
    }
  }

  expect out.map(value => Answer.value(value)) == answers[first..end]
}

test "a read computes at most four times as many terms as there are up to its page's end" (
  seed: u64,
) {
  var rng = random.new(seed)
  options = Options {
    page_size: 2 << rng.below(3),
    memory_pages: 2 + rng.below(4 << rng.below(5)),
    disk_pages: rng.below(1 << rng.below(8)),
    reload_cost: rng.below(100),
    spare_depth: rng.below(3),
    replay_size: rng.below(2) * 10_000,
  }

  memory = options.page_size * options.memory_pages
  length = 1 + rng.below(30 * memory)
  lag_count = 1 + rng.below(if rng.below(8) == 0 { 12 } else { 3 })
  recurrence = Recurrence {
    lags: List.filled_by(lag_count, _ => 1 + rng.below(memory / 4)),
    do_lags_vary: rng.below(4) == 0,
    broken: rng.below(4 * length),
  }

  var sequence = Sequence(length, options), answers = List<Answer>()
  for _ in 0..length { answers.push(recurrence.plain_answer(answers)) }
  for _ in 0..6 {
    expect_few_passes(edit sequence, recurrence, answers, options.page_size, edit rng)
  }
}

test "finding out why a term fails takes one more pass at most" {
  recurrence = Recurrence { lags: [21, 19, 23], do_lags_vary: true, broken: 2839 }
  var sequence = Sequence(2952, Options { page_size: 8, memory_pages: 12, disk_pages: 0 })
  expect sequence.get(2945, (n, edit a) => recurrence.term(n, edit a)) fails Broken { term: 2839 }
  expect sequence.stats().terms_computed <= 4 * 2952
}

// Term 2000 is a slip that the other terms don't need, since they only read the odd ones.
fn lags_beside_a_slip(n: Int, edit a: Terms) -> Int {
  if n == 2000 { return a.get(2000) }
  if n < 64 { n } else { a.get((n - 64) | 1) +% a.get((n - 23) | 1) }
}

test "a pass that comes to a term that it can't fill leaves the read to go on without it" {
  var sequence = Sequence(2400, Options { page_size: 4, memory_pages: 64, disk_pages: 0 })
  var roomy = Sequence(2400)
  expect sequence.get(2399, lags_beside_a_slip) == roomy.get(2399, lags_beside_a_slip)
}
