// Compares each page's recorded work, dependencies and cost with a plain count, on random formulas.

import pages { Options, PageReport, Sequence }
import random
import ./formulas { read_by_budgets }
import ./plain_counts { highest_cost, listed_pages, plain_counts, reports }
import ./recipes {
  Recipe, Step, follow, lossless_options, plain_answers, random_options, random_recipes,
  short_recipes, stored_answer,
}

// Reads every term once, in a random order, and returns each page's report.
fn read_all(recipes: [Recipe], options: Options, edit rng: random.Rng) -> List<PageReport> {
  var sequence = Sequence(recipes.size, options), order = List.filled_by(recipes.size, n => n)
  rng.shuffle(edit order)
  for n in order { _ = stored_answer(edit sequence, recipes, n) }
  reports(sequence, options)
}

test "a page's work is that of its terms, whichever way they were computed" (seed: u64) {
  var rng = random.new(seed)
  for rarity in [2, 6, 1000] {
    (recipes, options) = (random_recipes(edit rng, rarity), lossless_options(edit rng))
    expect read_all(recipes, options, edit rng).map(report => report.work)
      == plain_counts(recipes, options.page_size).map(count => count.work)
  }
}

test "pausing adds nothing to a page's work, and nor does giving up on a read" (seed: u64) {
  var rng = random.new(seed)
  for rarity in [2, 6, 1000] {
    (recipes, options) = (random_recipes(edit rng, rarity), lossless_options(edit rng))
    var sequence = Sequence(recipes.size, options), order = List.filled_by(recipes.size, n => n)
    rng.shuffle(edit order)
    for term in order {
      (other, budget) = (rng.below(recipes.size), 1 + rng.below(40))
      {
        _ = sequence.get_with_budget(other, budget, (n, edit a) => follow(recipes, n, edit a))
      } catch _ {}

      _ = read_by_budgets(
        edit sequence,
        term,
        budget,
        (n, edit a) => follow(recipes, n, edit a),
      ) catch _ {
        0
      }
    }

    expect reports(sequence, options).map(report => report.work)
      == plain_counts(recipes, options.page_size).map(count => count.work)
  }
}

test "a page lists just the pages that it reads, and is never counted too dear" (seed: u64) {
  var rng = random.new(seed)
  for rarity in [2, 6, 1000] {
    recipes = random_recipes(edit rng, rarity)
    options = Options { ..random_options(edit rng), replay_size: 10_000 }
    counts = plain_counts(recipes, options.page_size)
    for page, report in read_all(recipes, options, edit rng) {
      (count, listed) = (counts[page], listed_pages(report))
      expect count.dependencies.has_all(listed)
      expect if report.has_more_dependencies {
        report.dependencies.size == 8
      } else {
        listed == count.dependencies
      }

      expect 0 < report.work <= count.work
        and report.work <= report.rebuild_cost <= highest_cost(counts, page)
    }
  }
}

// A page goes by what its dependencies cost when it reads them, so here they're whole by then.
test "a page that reads whole, earlier pages costs exactly what they add up to" (seed: u64) {
  var rng = random.new(seed)
  length = 1 + rng.below(30)
  (recipes, options) = (short_recipes(edit rng, length, 1 << 50), lossless_options(edit rng))
  var sequence = Sequence(length, options)
  for _ in 0..length {
    last_on_page = min(rng.below(length) | (options.page_size - 1), length - 1)
    _ = stored_answer(edit sequence, recipes, last_on_page)
  }

  counts = plain_counts(recipes, options.page_size)
  for page, report in reports(sequence, options) {
    if report.work > 0 { expect report.rebuild_cost == counts[page].rebuild_cost }
  }
}

// Puts the pages in rising order, falling order or any order.
fn random_order(edit rng: random.Rng, pages: Int) -> List<Int> {
  var order = List.filled_by(pages, page => page)
  match rng.below(3) {
    0 => order.reverse()
    1 => rng.shuffle(edit order)
    else => {}
  }

  order
}

fn moved(term: Int, order: [Int], page_size: Int) -> Int {
  order[term / page_size] * page_size + term % page_size
}

// Moves page k of a formula whose reads are fixed to page `order[k]`.
fn with_pages_moved(recipes: [Recipe], order: [Int], page_size: Int) -> List<Recipe> {
  var shuffled = copy recipes
  for n, recipe in recipes {
    shuffled[moved(n, order, page_size)].steps = recipe.steps.map(step => match step {
      :fixed(other) => Step.fixed(moved(other, order, page_size))
      else => step
    })
  }

  shuffled
}

test "a page costs the same whether the pages that it reads are earlier or later" (seed: u64) {
  var rng = random.new(seed)
  options = lossless_options(edit rng)
  (size, pages) = (options.page_size, 1 + rng.below(30 / options.page_size))
  var recipes = short_recipes(edit rng, pages * size, 1 << 50)
  for edit recipe in recipes { recipe.steps.retain(step => step is not :chosen(_)) }

  var sequence = Sequence(recipes.size, options)
  for _ in 0..2 {
    order = random_order(edit rng, pages)
    shuffled = with_pages_moved(recipes, order, size)
    for page, count in plain_counts(recipes, size) {
      last = moved(page * size + size - 1, order, size)
      _ = stored_answer(edit sequence, shuffled, last)
      expect sequence.page_holding(last)?.rebuild_cost == count.rebuild_cost
    }

    sequence.correct_from(0)
  }
}

test "a term of a long chain isn't refused once it's been read, if the disk has room" (seed: u64) {
  var rng = random.new(seed)
  options = Options { ..lossless_options(edit rng), page_size: 8, reload_cost: 40, spare_depth: 0 }

  // Each term reads the next, until the pages are moved.
  chain = List.filled_by(240, n => Recipe {
    steps: if n == 239 { [] } else { [Step.fixed(n + 1)] },
    is_broken: false,
  })

  order = random_order(edit rng, 30)
  recipes = with_pages_moved(chain, order, 8)
  answers = plain_answers(recipes)
  var sequence = Sequence(240, options)
  for k in List.filled_by(240, k => 239 - k) + List.filled_by(20, _ => rng.below(240)) {
    expect stored_answer(edit sequence, recipes, moved(k, order, 8)) == answers[moved(k, order, 8)]
  }
}
