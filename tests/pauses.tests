// Cuts up reads of random formulas, reads other terms in between, and compares each answer with
// plain recursion.

import pages { Options, Sequence }
import random
import ./calls { Model, random_run }
import ./recipes {
  Recipe, cramped_options, draft_recipes, greedy_recipes, long_recipes, random_options,
  short_recipes, tangled_recipes,
}

fn expect_cut_reads_to_match(recipes: [Recipe], options: Options, edit rng: random.Rng) {
  var sequence = Sequence(recipes.size, options)
  var model = Model(recipes, options)
  for _ in 0..6 {
    model.read_by_budgets(edit sequence, edit rng)

    // A read that pauses here is given up on, or finished with no budget after some other read.
    rest = model.check(edit sequence, random_run(sequence.length, edit rng), rng.below(200))
    _ = model.check(edit sequence, random_run(sequence.length, edit rng), rng.below(10))
    if rest is some(run) and rng.below(2) == 0 { _ = model.check(edit sequence, run, none) }
  }
}

test "a read that's cut up gives what plain recursion does" (seed: u64) {
  var rng = random.new(seed)
  for rarity in [2, 6, 1000] {
    recipes = short_recipes(edit rng, 1 + rng.below(24), rarity)
    expect_cut_reads_to_match(recipes, random_options(edit rng), edit rng)
  }
}

test "a read that's cut up is only too deep if what it needs doesn't fit" (seed: u64) {
  var rng = random.new(seed)
  good = 1 + rng.below(12)
  for recipes in [
    draft_recipes(edit rng, 1 + rng.below(32)),
    short_recipes(edit rng, 1 + rng.below(24), 2 + rng.below(10)),
    tangled_recipes(edit rng, good, good + 1 + rng.below(20)),
  ] {
    expect_cut_reads_to_match(recipes, cramped_options(edit rng), edit rng)
  }
}

test "a read that's cut up is only refused for the many reads of a term that it needs" (seed: u64) {
  var rng = random.new(seed)
  for recipes in [
    greedy_recipes(edit rng, 1 + rng.below(32)),
    long_recipes(edit rng, 1 + rng.below(32), 100),
  ] {
    expect_cut_reads_to_match(recipes, cramped_options(edit rng), edit rng)
  }
}
