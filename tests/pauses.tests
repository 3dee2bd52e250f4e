// Cuts up reads of random formulas, reads other terms or corrects the formula in between, and
// compares each answer with plain recursion.

import pages { Options, Sequence }
import random
import ./calls { Model, Run, random_run }
import ./recipes {
  Recipe, circle_recipes, cramped_options, draft_recipes, greedy_recipes, long_recipes,
  plain_answers, random_options, short_recipes, tangled_recipes,
}

fn expect_cut_reads_to_match(recipes: [Recipe], options: Options, edit rng: random.Rng) {
  var sequence = Sequence(recipes.size, options)
  var model = Model(recipes, options)
  for _ in 0..6 {
    model.read_by_budgets(edit sequence, edit rng)

    // A read that pauses here is given up on, or finished with no budget after some other read.
    rest = model.check(edit sequence, random_run(sequence.length, edit rng), rng.below(200))
    _ = model.check(edit sequence, random_run(sequence.length, edit rng), rng.below(10))
    if rest is some(run) and rng.below(2) == 0 { _ = model.check(edit sequence, run, none) }
  }
}

test "a read that's cut up gives what plain recursion does" (seed: u64) {
  var rng = random.new(seed)
  for rarity in [2, 6, 1000] {
    recipes = short_recipes(edit rng, 1 + rng.below(24), rarity)
    expect_cut_reads_to_match(recipes, random_options(edit rng), edit rng)
  }
}

test "a read that's cut up is only too deep if what it needs doesn't fit" (seed: u64) {
  var rng = random.new(seed)
  good = 1 + rng.below(12)
  for recipes in [
    draft_recipes(edit rng, 1 + rng.below(32)),
    short_recipes(edit rng, 1 + rng.below(24), 2 + rng.below(10)),
    tangled_recipes(edit rng, good, good + 1 + rng.below(20)),
  ] {
    expect_cut_reads_to_match(recipes, cramped_options(edit rng), edit rng)
  }
}

test "a read that's cut up is only refused for the many reads of a term that it needs" (seed: u64) {
  var rng = random.new(seed)
  for recipes in [
    greedy_recipes(edit rng, 1 + rng.below(32)),
    long_recipes(edit rng, 1 + rng.below(32), 100),
  ] {
    expect_cut_reads_to_match(recipes, cramped_options(edit rng), edit rng)
  }
}

// Takes the recipes from `term` on from another formula, and checks what the sequence forgets.
fn Model.correct(edit self, edit sequence: Sequence, term: Int, other: [Recipe]) {
  stats = sequence.stats()
  reports = List.filled_by(sequence.length, n => sequence.page_holding(n))
  sequence.correct_from(term)
  @recipes = @recipes[..term] + other[term..]
  (@answers, @waiting) = (plain_answers(@recipes), none)

  expect sequence.stats() == stats
  first = term - term % @options.page_size
  is_read_by_earlier = @recipes[..first].any(recipe => recipe.may_read_from(first))
  for n, before in reports {
    page = sequence.page_holding(n) else panic("the term is in the sequence")
    is_forgotten = not (page.is_in_memory or page.is_on_disk)
      and page.rebuild_cost == 0
      and page.dependencies.is_empty()
    expect if n >= first {
      is_forgotten
    } else {
      page == before or is_read_by_earlier and is_forgotten
    }
  }
}

fn random_draft(edit rng: random.Rng, length: Int) -> List<Recipe> {
  match rng.below(5) {
    0 => draft_recipes(edit rng, length)
    1 => greedy_recipes(edit rng, length)
    2 => tangled_recipes(edit rng, 1 + rng.below(length), length)
    3 if length > 16 => circle_recipes(edit rng, length)
    else => short_recipes(edit rng, length, 2 << rng.below(5))
  }
}

test "a corrected formula gives what plain recursion does, whatever was read before" (seed: u64) {
  var rng = random.new(seed)
  for options in [random_options(edit rng), cramped_options(edit rng)] {
    length = 1 + rng.below(32)
    recipes = random_draft(edit rng, length)
    var sequence = Sequence(length, options)
    var model = Model(recipes, options)
    for _ in 0..5 {
      for _ in 0..rng.below(4) { model.read_by_budgets(edit sequence, edit rng) }
      rest = model.check(edit sequence, random_run(length, edit rng), rng.below(60))
      model.correct(edit sequence, rng.below(length), random_draft(edit rng, length))
      if rest is some(run) { _ = model.check(edit sequence, run, rng.below(10)) }
    }

    for n in 0..length {
      _ = model.check(edit sequence, Run { first: n, end: n + 1 }, none)
    }
  }
}
