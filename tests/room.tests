// A read may be refused for want of room, but not because of terms that it doesn't need.

import pages { Circle, Options, Problem, Sequence, Terms }
import random
import ./calls { Model, Run }
import ./formulas { one_deep_term, tiny, total_at }
import ./needs { expect_allowed }
import ./recipes {
  Answer, Recipe, cramped_options, draft_recipes, greedy_recipes, long_recipes, mix, plain_answers,
  random_options, short_recipes, stored_answer, tangled_recipes,
}

test "a term that's too deep doesn't spoil a later term of its page" {
  var sequence = Sequence(100, Options { ..tiny, page_size: 16, spare_depth: 0 })
  expect sequence.get(3, one_deep_term) == 3
  expect sequence.get(2, one_deep_term) fails Problem.too_deep
}

test "a run has the terms before one that's too deep" {
  var sequence = Sequence(100, Options { ..tiny, page_size: 16, spare_depth: 0 }), out = [-1; 4]
  expect sequence.copy_terms(0, edit out, one_deep_term) fails Problem.too_deep
  expect out == [0, 1, -1, -1]
}

// Terms 0 to 47 and 49 form a circle that runs downward. Term 48 starts a chain of the rest.
fn circle_beside_deep_term(n: Int, edit a: Terms) -> Int {
  match n {
    0 => a.get(49)
    49 => a.get(47)
    48 => a.get(50)
    99 => 0
    else => a.get(if n < 50 { n - 1 } else { n + 1 })
  }
}

test "a term that's too deep doesn't hide a long circle beside it" {
  var sequence = Sequence(100, Options { ..tiny, page_size: 16, spare_depth: 0 })
  expect sequence.get(49, circle_beside_deep_term) fails Problem.circular(Circle { length: 49, .. })
}

// Term 96 adds up those before it. Term 100 reads 97, and the others are their own numbers.
fn one_greedy_term(n: Int, edit a: Terms) -> Int {
  if n == 100 { a.get(97) } else { total_at(96, 96, n, edit a) }
}

test "a term that reads too much doesn't spoil a term that reads its neighbor" {
  var sequence = Sequence(101, Options { ..tiny, replay_size: 0 })
  expect sequence.get(100, one_greedy_term) == 97
  expect sequence.get(96, one_greedy_term) fails Problem.too_many_reads(96)
}

// Term 100 reads term 0 many times, and then a neighbor of the greedy term.
fn busy_beside_greedy_term(n: Int, edit a: Terms) -> Int {
  if n == 100 {
    for _ in 0..8 { _ = a.get(0) }
  }

  one_greedy_term(n, edit a)
}

test "a term with many reads isn't refused because of the neighbors of those that it reads" {
  var sequence = Sequence(101, Options { ..tiny, memory_pages: 3, replay_size: 0 })
  expect sequence.get(100, busy_beside_greedy_term) == 97
}

// The last term adds up the others, which are their own numbers.
fn long_sum(n: Int, edit a: Terms) -> Int { total_at(199_999, 200_000, n, edit a) }

// A fault for each of its reads would take billions of steps.
test "a term that reads far too much is refused promptly" {
  options = Options { page_size: 8192, memory_pages: 2, disk_pages: 0, replay_size: 100_000 }
  var sequence = Sequence(200_000, options)
  expect sequence.get(199_999, long_sum) fails Problem.too_many_reads(199_999)
}

// The first 32 terms are a table. Each of the rest reads both its pages, and then the term before.
fn table_in_two_pages(n: Int, edit a: Terms) -> Int {
  if n < 32 { n } else { a.get(0) + a.get(16) + a.get(1) + a.get(n - 1) }
}

test "a chain's page stays in memory while its terms fetch others" {
  var sequence = Sequence(96, Options { ..tiny, page_size: 16, spare_depth: 0 })
  expect sequence.get(95, table_in_two_pages) == 31 + 17 * 64
  expect sequence.stats().terms_computed < 100_000
}

// Each term from 32 on needs both frames for its first read, and then reads the term before.
fn evicts_its_page(n: Int, edit a: Terms) -> Int {
  if n < 16 { n } else if n <= 32 { a.get(n - 16) } else { a.get(16) + a.get(0) + a.get(n - 1) }
}

test "a chain whose page can't stay in memory is refused, and doesn't loop forever" {
  var sequence = Sequence(48, Options { ..tiny, page_size: 16, spare_depth: 2 })
  expect sequence.get(47, evicts_its_page) fails Problem.too_deep
}

// Returns the most terms that plain recursion has in hand at once, for a term that doesn't lead to
// a circle. Returns none if it needs a term that makes more than eight reads.
fn plain_depth(recipes: [Recipe], answers: [Answer], n: Int, edit known: Map<Int, Int>) -> Int? {
  if known.get(n) is some(depth) { return depth }
  if recipes[n].read_count() > 8 { return none }

  var value = n, deepest = 0
  for step in recipes[n].steps {
    other = match step {
      :fixed(term) => term
      :chosen(choice) => choice.term(value)
      :labor(_) => continue
    }

    answer = answers.get(other) else break
    deepest = max(deepest, try plain_depth(recipes, answers, other, edit known))
    :value(found) = answer else break
    value = mix(value, found)
  }

  known[n] = deepest + 1
  deepest + 1
}

fn expect_room_for_small_terms(recipes: [Recipe], edit rng: random.Rng) {
  options = Options {
    ..random_options(edit rng),
    page_size: 4 << rng.below(3),
    spare_depth: rng.below(6),
  }

  stack_size = recipes.size.ceil_div(options.page_size) + options.spare_depth
  answers = plain_answers(recipes)
  var sequence = Sequence(recipes.size, options), depths = Map<Int, Int>()
  for _ in 0..20 {
    term = rng.below(recipes.size)
    got = stored_answer(edit sequence, recipes, term)
    expect_allowed(got, recipes, answers, options, term)
    if answers[term] is :circle(_) { continue }
    if plain_depth(recipes, answers, term, edit depths) is some(depth) and depth <= stack_size {
      expect got == answers[term]
    }
  }
}

test "a term whose own recursion fits is never refused, whatever its neighbors do" (seed: u64) {
  var rng = random.new(seed)
  for rarity in [2, 6, 1000] {
    expect_room_for_small_terms(short_recipes(edit rng, 1 + rng.below(40), rarity), edit rng)
  }

  expect_room_for_small_terms(long_recipes(edit rng, 1 + rng.below(60), 1000), edit rng)
}

// Reads terms and runs at random.
fn expect_only_allowed_refusals(recipes: [Recipe], options: Options, edit rng: random.Rng) {
  var sequence = Sequence(recipes.size, options), model = Model(recipes, options)
  for _ in 0..8 {
    term = rng.below(recipes.size)
    got = stored_answer(edit sequence, recipes, term)
    expect_allowed(got, recipes, model.answers, options, term)

    first = rng.below(recipes.size)
    run = Run { first, end: first + 1 + rng.below(min(recipes.size - first, 10)) }
    _ = model.check(edit sequence, run, none)
  }
}

test "a read is only too deep if what it needs doesn't fit, at an entry for each page" (seed: u64) {
  var rng = random.new(seed)

  // A long draft takes exponential time unless memory can hold its pages.
  roomy = Options { ..cramped_options(edit rng), memory_pages: 50 }
  for (options, longest) in [(roomy, 100), (cramped_options(edit rng), 32)] {
    good = 1 + rng.below(12)
    for recipes in [
      draft_recipes(edit rng, 1 + rng.below(longest)),
      short_recipes(edit rng, 1 + rng.below(32), 2 + rng.below(10)),
      tangled_recipes(edit rng, good, good + 1 + rng.below(32)),
    ] {
      expect_only_allowed_refusals(recipes, options, edit rng)
    }
  }
}

test "a read is only refused for the many reads of a term that it needs" (seed: u64) {
  var rng = random.new(seed)
  for replay_size in [0, rng.below(100)] {
    for recipes in [
      greedy_recipes(edit rng, 1 + rng.below(32)),
      long_recipes(edit rng, 1 + rng.below(32), 100),
    ] {
      expect_only_allowed_refusals(
        recipes,
        Options { ..cramped_options(edit rng), replay_size },
        edit rng,
      )
    }
  }
}
