// Compares the store with plain recursion, on random formulas and very small memories.

import pages { Options, Sequence }
import random
import ./calls { Model, Run }
import ./needs { expect_allowed, expect_answer }
import ./recipes {
  Recipe, busy_chain_recipes, circle_recipes, long_recipes, plain_answers, random_options,
  short_recipes, stored_answer, tangled_recipes,
}

fn expect_within_limits(sequence: Sequence, options: Options) {
  firsts = List.filled_by(sequence.length, n => n).filter(n => n % options.page_size == 0)
  reports = firsts.filter_map(n => sequence.page_holding(n))
  expect reports.count(page => page.is_in_memory) <= options.memory_pages
  expect reports.count(page => page.is_on_disk) <= options.disk_pages
  expect reports.all(page => not page.is_on_disk or page.rebuild_cost > options.reload_cost)
}

fn expect_reads_to_match(recipes: [Recipe], options: Options, edit rng: random.Rng) {
  var sequence = Sequence(recipes.size, options)
  var model = Model(recipes, options, may_lack_room: false)
  for _ in 0..20 {
    if rng.below(4) == 0 {
      first = rng.below(recipes.size)
      run = Run { first, end: first + 1 + rng.below(recipes.size - first) }
      _ = model.check(edit sequence, run, none)
    }

    term = rng.below(recipes.size)
    expect stored_answer(edit sequence, recipes, term) == model.answers[term]
    expect_within_limits(sequence, options)
  }
}

test "every read gives what plain recursion does" (seed: u64) {
  var rng = random.new(seed)
  for rarity in [2, 6, 20, 1000] {
    recipes = short_recipes(edit rng, 1 + rng.below(30), rarity)
    expect_reads_to_match(recipes, random_options(edit rng), edit rng)
  }
}

test "terms that make hundreds of reads give what plain recursion does" (seed: u64) {
  var rng = random.new(seed)
  for rarity in [100, 10_000] {
    recipes = long_recipes(edit rng, 1 + rng.below(60), rarity)
    options = Options { ..random_options(edit rng), replay_size: 10_000 }
    expect_reads_to_match(recipes, options, edit rng)
  }
}

test "a replay that's too small may refuse a term with many reads, but never lies" (seed: u64) {
  var rng = random.new(seed)
  recipes = long_recipes(edit rng, 1 + rng.below(60), 1000)
  options = Options { ..random_options(edit rng), replay_size: rng.below(100) }
  answers = plain_answers(recipes)
  var sequence = Sequence(recipes.size, options)
  for term, expected in reverse answers {
    match stored_answer(edit sequence, recipes, term) {
      :too_many_reads(greedy) =>
        expect_allowed(:too_many_reads(greedy), recipes, answers, options, term)
      got => expect got == expected
    }
  }
}

test "a chain of terms that each read a few pages is read, however small the replay" (seed: u64) {
  var rng = random.new(seed)
  recipes = busy_chain_recipes(edit rng, 1 + rng.below(200))
  options = Options { ..random_options(edit rng), memory_pages: 12, replay_size: rng.below(100) }
  expect_reads_to_match(recipes, options, edit rng)
}

fn expect_no_lies(recipes: [Recipe], options: Options) {
  answers = plain_answers(recipes)
  var sequence = Sequence(recipes.size, options)
  for term in 0..recipes.size {
    expect_allowed(stored_answer(edit sequence, recipes, term), recipes, answers, options, term)
  }
}

test "a stack that's too small may refuse a read or shorten a circle, but never lies" (seed: u64) {
  var rng = random.new(seed)
  recipes = short_recipes(edit rng, 1 + rng.below(40), 1 + rng.below(3))
  expect_no_lies(recipes, Options {
    ..random_options(edit rng),
    page_size: 16,
    spare_depth: rng.below(8),
  })
}

test "a circle that's longer than the stack doesn't run out of replay" (seed: u64) {
  var rng = random.new(seed)
  recipes = circle_recipes(edit rng, 20 + rng.below(60))
  options = Options { ..random_options(edit rng), page_size: 4, spare_depth: 2 + rng.below(8) }
  expect_no_lies(recipes, options)
}

fn expect_circle_to_be_reported(good: Int, route: Int, options: Options, edit rng: random.Rng) {
  recipes = tangled_recipes(edit rng, good, good + route)
  answers = plain_answers(recipes)
  shallow = Options { ..options, spare_depth: good + 4 + rng.below(4) }
  var sequence = Sequence(recipes.size, shallow)
  for _ in 0..3 {
    term = rng.below(recipes.size)
    expect_answer(stored_answer(edit sequence, recipes, term), answers, shallow, term)
  }
}

test "a circle of any length is reported, if the good terms that it reads are before it" (
  seed: u64,
) {
  var rng = random.new(seed)
  (good, options) = (1 + rng.below(12), random_options(edit rng))
  expect_circle_to_be_reported(good, 1 + rng.below(32), options, edit rng)

  // A long route takes exponential time unless memory can hold the good terms too.
  roomy = Options { ..options, memory_pages: good + 4 }
  expect_circle_to_be_reported(good, 1 + rng.below(100), roomy, edit rng)
}
