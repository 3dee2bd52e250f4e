// Compares each page's recorded work, dependencies and cost with a plain count, on random formulas.

import pages { Options, PageReport, Sequence }
import random
import ./formulas { read_by_budgets }
import ./recipes {
  Answer, Recipe, Step, follow, long_recipes, mix, plain_answers, random_options, short_recipes,
  stored_answer,
}

// `rebuild_cost` only goes by earlier pages.
data Count { work: Int = 0, dependencies: Set<Int> = Set(), rebuild_cost: Int = 0 }

// Counts a term up to its first read that fails. That read is a dependency, but isn't work.
fn count_term(recipes: [Recipe], answers: [Answer], n: Int, page_size: Int, edit count: Count) {
  count.work += 1
  var value = n
  for step in recipes[n].steps {
    other = match step {
      :fixed(term) => term
      :chosen(choice) => choice.term(value)
      :labor(units) => {
        count.work += units
        continue
      }
    }

    answer = answers.get(other) else return
    if other / page_size != n / page_size { count.dependencies.add(other / page_size) }
    :value(found) = answer else return
    count.work += 1
    value = mix(value, found)
  }
}

fn plain_counts(recipes: [Recipe], page_size: Int) -> List<Count> {
  answers = plain_answers(recipes)
  var counts = List<Count>()
  for first in 0..recipes.size by page_size {
    var count = Count {}
    for n in first..min(first + page_size, recipes.size) {
      count_term(recipes, answers, n, page_size, edit count)
    }

    earlier = count.dependencies.filter_map(page => counts.get(page))
    dearest_route = earlier.map(other => other.rebuild_cost).max() else 0
    count.rebuild_cost = count.work + max(dearest_route, earlier.sum(other => other.work))
    counts.push(count)
  }

  counts
}

// The most that a page may cost. If it leads to a read of a later page, then that's the work of all
// the pages that it leads to, once each.
fn highest_cost(counts: [Count], page: Int) -> Int {
  var reached = Set.of([page])
  for _ in counts {
    for other in reached.keys() { reached.add_all(counts[other].dependencies) }
  }

  looks_ahead = reached.any(reader => counts[reader].dependencies.any(other => other > reader))
  if looks_ahead {
    reached.keys().sum(other => counts[other].work)
  } else {
    counts[page].rebuild_cost
  }
}

fn listed_pages(report: PageReport) -> Set<Int> {
  Set.of(
    report.dependencies.flat_map(
      span => List.filled_by(span.last - span.first + 1, k => span.first + k)
    )
  )
}

fn random_recipes(edit rng: random.Rng, rarity: Int) -> List<Recipe> {
  length = 1 + rng.below(30)
  if rng.below(4) == 0 {
    long_recipes(edit rng, length, 20 * rarity)
  } else {
    short_recipes(edit rng, length, rarity)
  }
}

// Reads every term once, in a random order, and returns each page's report.
fn read_all(recipes: [Recipe], options: Options, edit rng: random.Rng) -> List<PageReport> {
  var sequence = Sequence(recipes.size, options), order = List.filled_by(recipes.size, n => n)
  rng.shuffle(edit order)
  for n in order { _ = stored_answer(edit sequence, recipes, n) }
  reports(sequence, options)
}

fn reports(sequence: Sequence, options: Options) -> List<PageReport> {
  pages = sequence.length.ceil_div(options.page_size)
  List.filled_by(pages, page => page * options.page_size).filter_map(n => sequence.page_holding(n))
}

// Every page that's evicted is saved, so each ends up holding all of its terms.
fn lossless_options(edit rng: random.Rng) -> Options {
  Options { ..random_options(edit rng), disk_pages: 30, reload_cost: 0, replay_size: 10_000 }
}

test "a page's work is that of its terms, whichever way they were computed" (seed: u64) {
  var rng = random.new(seed)
  for rarity in [2, 6, 1000] {
    (recipes, options) = (random_recipes(edit rng, rarity), lossless_options(edit rng))
    expect read_all(recipes, options, edit rng).map(report => report.work)
      == plain_counts(recipes, options.page_size).map(count => count.work)
  }
}

test "pausing adds nothing to a page's work, and nor does giving up on a read" (seed: u64) {
  var rng = random.new(seed)
  for rarity in [2, 6, 1000] {
    (recipes, options) = (random_recipes(edit rng, rarity), lossless_options(edit rng))
    var sequence = Sequence(recipes.size, options), order = List.filled_by(recipes.size, n => n)
    rng.shuffle(edit order)
    for term in order {
      (other, budget) = (rng.below(recipes.size), 1 + rng.below(40))
      {
        _ = sequence.get_with_budget(other, budget, (n, edit a) => follow(recipes, n, edit a))
      } catch _ {}

      _ = read_by_budgets(
        edit sequence,
        term,
        budget,
        (n, edit a) => follow(recipes, n, edit a),
      ) catch _ {
        0
      }
    }

    expect reports(sequence, options).map(report => report.work)
      == plain_counts(recipes, options.page_size).map(count => count.work)
  }
}

test "a page lists just the pages that it reads, and is never counted too dear" (seed: u64) {
  var rng = random.new(seed)
  for rarity in [2, 6, 1000] {
    recipes = random_recipes(edit rng, rarity)
    options = Options { ..random_options(edit rng), replay_size: 10_000 }
    counts = plain_counts(recipes, options.page_size)
    for page, report in read_all(recipes, options, edit rng) {
      (count, listed) = (counts[page], listed_pages(report))
      expect count.dependencies.has_all(listed)
      expect if report.has_more_dependencies {
        report.dependencies.size == 8
      } else {
        listed == count.dependencies
      }

      expect 0 < report.work <= count.work
        and report.work <= report.rebuild_cost <= highest_cost(counts, page)
    }
  }
}

// A page goes by what its dependencies cost when it reads them, so here they're whole by then.
test "a page that reads whole, earlier pages costs exactly what they add up to" (seed: u64) {
  var rng = random.new(seed)
  length = 1 + rng.below(30)
  (recipes, options) = (short_recipes(edit rng, length, 1 << 50), lossless_options(edit rng))
  var sequence = Sequence(length, options)
  for _ in 0..length {
    last_on_page = min(rng.below(length) | (options.page_size - 1), length - 1)
    _ = stored_answer(edit sequence, recipes, last_on_page)
  }

  counts = plain_counts(recipes, options.page_size)
  for page, report in reports(sequence, options) {
    if report.work > 0 { expect report.rebuild_cost == counts[page].rebuild_cost }
  }
}

// Puts the pages in rising order, falling order or any order.
fn random_order(edit rng: random.Rng, pages: Int) -> List<Int> {
  var order = List.filled_by(pages, page => page)
  match rng.below(3) {
    0 => order.reverse()
    1 => rng.shuffle(edit order)
    else => {}
  }

  order
}

fn moved(term: Int, order: [Int], page_size: Int) -> Int {
  order[term / page_size] * page_size + term % page_size
}

// Moves page k of a formula whose reads are fixed to page `order[k]`.
fn with_pages_moved(recipes: [Recipe], order: [Int], page_size: Int) -> List<Recipe> {
  var shuffled = copy recipes
  for n, recipe in recipes {
    shuffled[moved(n, order, page_size)].steps = recipe.steps.map(step => match step {
      :fixed(other) => Step.fixed(moved(other, order, page_size))
      else => step
    })
  }

  shuffled
}

test "a page costs the same whether the pages that it reads are earlier or later" (seed: u64) {
  var rng = random.new(seed)
  options = lossless_options(edit rng)
  (size, pages) = (options.page_size, 1 + rng.below(30 / options.page_size))
  var recipes = short_recipes(edit rng, pages * size, 1 << 50)
  for edit recipe in recipes { recipe.steps.retain(step => step is not :chosen(_)) }

  var sequence = Sequence(recipes.size, options)
  for _ in 0..2 {
    order = random_order(edit rng, pages)
    shuffled = with_pages_moved(recipes, order, size)
    for page, count in plain_counts(recipes, size) {
      last = moved(page * size + size - 1, order, size)
      _ = stored_answer(edit sequence, shuffled, last)
      expect sequence.page_holding(last)?.rebuild_cost == count.rebuild_cost
    }

    sequence.correct_from(0)
  }
}

test "a term of a long chain isn't refused once it's been read, if the disk has room" (seed: u64) {
  var rng = random.new(seed)
  options = Options { ..lossless_options(edit rng), page_size: 8, reload_cost: 40, spare_depth: 0 }

  // Each term reads the next, until the pages are moved.
  chain = List.filled_by(240, n => Recipe {
    steps: if n == 239 { [] } else { [Step.fixed(n + 1)] },
    is_broken: false,
  })

  order = random_order(edit rng, 30)
  recipes = with_pages_moved(chain, order, 8)
  answers = plain_answers(recipes)
  var sequence = Sequence(240, options)
  for k in List.filled_by(240, k => 239 - k) + List.filled_by(20, _ => rng.below(240)) {
    expect stored_answer(edit sequence, recipes, moved(k, order, 8)) == answers[moved(k, order, 8)]
  }
}

test "no work or dependency is left over from a formula that's been corrected" (seed: u64) {
  var rng = random.new(seed)
  for rarity in [2, 6, 1000] {
    (draft, options) = (random_recipes(edit rng, rarity), lossless_options(edit rng))
    var sequence = Sequence(draft.size, options)
    for _ in 0..draft.size {
      _ = stored_answer(edit sequence, draft, rng.below(draft.size))
    }

    term = rng.below(draft.size)
    recipes = draft[..term] + short_recipes(edit rng, draft.size, rarity)[term..]
    sequence.correct_from(term)
    for n in 0..recipes.size { _ = stored_answer(edit sequence, recipes, n) }

    counts = plain_counts(recipes, options.page_size)
    for page, report in reports(sequence, options) {
      expect report.work == counts[page].work
      expect report.has_more_dependencies or listed_pages(report) == counts[page].dependencies
    }
  }
}
