// Corrects random formulas, and compares the answers and the pages' records with plain recursion.

import pages { Options, Sequence }
import random
import ./calls { Model, Run, random_run }
import ./plain_counts { listed_pages, plain_counts, reports }
import ./recipes {
  Recipe, Step, circle_recipes, cramped_options, draft_recipes, follow, greedy_recipes,
  lossless_options, plain_answers, random_options, random_recipes, short_recipes, stored_answer,
  tangled_recipes,
}

// These formulas are so sparse that one read may be all that ties a page to a later one.
//
// The first page is a table. The last page's terms each read that, and some of them fail. On each
// page between, a few terms read the last page, the one before, or any one.
fn sparse_recipes(edit rng: random.Rng, pages: Int, page_size: Int) -> List<Recipe> {
  var recipes = List.filled((pages - 1) * page_size, Recipe { steps: [], is_broken: false })
  for page in 1..pages - 1 {
    source = [pages - 1, page - 1, rng.below(pages)][rng.below(3)]
    for _ in 0..1 << rng.below(4) {
      step = Step.fixed(source * page_size + rng.below(page_size))
      recipes[page * page_size + rng.below(page_size)].steps = [step]
    }
  }

  recipes + List.filled_by(page_size, _ => Recipe {
    steps: [Step.fixed(rng.below(page_size))],
    is_broken: rng.below(3) == 0,
  })
}

// Reads a term of each page in any order, and may give up on it. It's usually the page's last term,
// so that the page is filled in one go.
fn read_some(edit sequence: Sequence, recipes: [Recipe], page_size: Int, edit rng: random.Rng) {
  answers = plain_answers(recipes)
  var ends = List.filled_by(recipes.size / page_size, page => (page + 1) * page_size)
  rng.shuffle(edit ends)
  if rng.below(2) == 0 { ends.insert(0, recipes.size) }
  for end in ends {
    term = end - 1 - if rng.below(4) == 0 { rng.below(page_size) } else { 0 }
    if rng.below(8) > 0 {
      expect stored_answer(edit sequence, recipes, term) == answers[term]
    } else {
      {
        _ = sequence.get_with_budget(term, rng.below(20), (n, edit a) => follow(recipes, n, edit a))
      } catch _ {}
    }
  }
}

test "after a correction, each term reads as it does on a new sequence" (seed: u64) {
  var rng = random.new(seed)
  for _ in 0..10 {
    pages = 4 + rng.below(12)
    options = Options {
      ..random_options(edit rng),
      page_size: 4 << rng.below(2),
      memory_pages: 2 + rng.below(20),
      spare_depth: 400,
    }

    var recipes = sparse_recipes(edit rng, pages, options.page_size)
    var sequence = Sequence(recipes.size, options)
    for _ in 0..1 + rng.below(3) {
      read_some(edit sequence, recipes, options.page_size, edit rng)
      term = if rng.below(2) == 0 {
        (pages - 1) * options.page_size
      } else {
        rng.below(recipes.size)
      }

      recipes = recipes[..term] + sparse_recipes(edit rng, pages, options.page_size)[term..]
      sequence.correct_from(term)
    }

    var fresh = Sequence(recipes.size, options)
    for n, answer in plain_answers(recipes) {
      expect stored_answer(edit sequence, recipes, n) == answer
      expect stored_answer(edit fresh, recipes, n) == answer
    }
  }
}

// Takes the recipes from `term` on from another formula, and checks what the sequence forgets.
fn Model.correct(edit self, edit sequence: Sequence, term: Int, other: [Recipe]) {
  stats = sequence.stats()
  reports = List.filled_by(sequence.length, n => sequence.page_holding(n))
  sequence.correct_from(term)
  @recipes = @recipes[..term] + other[term..]
  (@answers, @waiting) = (plain_answers(@recipes), none)

  expect sequence.stats() == stats
  first = term - term % @options.page_size
  is_read_by_earlier = @recipes[..first].any(recipe => recipe.may_read_from(first))
  for n, before in reports {
    page = sequence.page_holding(n) else panic("the term is in the sequence")
    is_forgotten = not (page.is_in_memory or page.is_on_disk)
      and page.rebuild_cost == 0
      and page.dependencies.is_empty()
    expect if n >= first {
      is_forgotten
    } else {
      page == before or is_read_by_earlier and is_forgotten
    }
  }
}

fn random_draft(edit rng: random.Rng, length: Int) -> List<Recipe> {
  match rng.below(5) {
    0 => draft_recipes(edit rng, length)
    1 => greedy_recipes(edit rng, length)
    2 => tangled_recipes(edit rng, 1 + rng.below(length), length)
    3 if length > 16 => circle_recipes(edit rng, length)
    else => short_recipes(edit rng, length, 2 << rng.below(5))
  }
}

test "a corrected formula gives what plain recursion does, whatever was read before" (seed: u64) {
  var rng = random.new(seed)
  for options in [random_options(edit rng), cramped_options(edit rng)] {
    length = 1 + rng.below(32)
    recipes = random_draft(edit rng, length)
    var sequence = Sequence(length, options)
    var model = Model(recipes, options)
    for _ in 0..5 {
      for _ in 0..rng.below(4) { model.read_by_budgets(edit sequence, edit rng) }
      rest = model.check(edit sequence, random_run(length, edit rng), rng.below(60))
      model.correct(edit sequence, rng.below(length), random_draft(edit rng, length))
      if rest is some(run) { _ = model.check(edit sequence, run, rng.below(10)) }
    }

    for n in 0..length {
      _ = model.check(edit sequence, Run { first: n, end: n + 1 }, none)
    }
  }
}

test "no work or dependency is left over from a formula that's been corrected" (seed: u64) {
  var rng = random.new(seed)
  for rarity in [2, 6, 1000] {
    (draft, options) = (random_recipes(edit rng, rarity), lossless_options(edit rng))
    var sequence = Sequence(draft.size, options)
    for _ in 0..draft.size {
      _ = stored_answer(edit sequence, draft, rng.below(draft.size))
    }

    term = rng.below(draft.size)
    recipes = draft[..term] + short_recipes(edit rng, draft.size, rarity)[term..]
    sequence.correct_from(term)
    for n in 0..recipes.size { _ = stored_answer(edit sequence, recipes, n) }

    counts = plain_counts(recipes, options.page_size)
    for page, report in reports(sequence, options) {
      expect report.work == counts[page].work
      expect report.has_more_dependencies or listed_pages(report) == counts[page].dependencies
    }
  }
}
