// Corrects sparse random formulas, in which one read may be all that ties a page to a later one.

import pages { Options, Sequence }
import random
import ./recipes { Recipe, Step, follow, plain_answers, random_options, stored_answer }

// The first page is a table. The last page's terms each read that, and some of them fail. On each
// page between, a few terms read the last page, the one before, or any one.
fn sparse_recipes(edit rng: random.Rng, pages: Int, page_size: Int) -> List<Recipe> {
  var recipes = List.filled((pages - 1) * page_size, Recipe { steps: [], is_broken: false })
  for page in 1..pages - 1 {
    source = [pages - 1, page - 1, rng.below(pages)][rng.below(3)]
    for _ in 0..1 << rng.below(4) {
      step = Step.fixed(source * page_size + rng.below(page_size))
      recipes[page * page_size + rng.below(page_size)].steps = [step]
    }
  }

  recipes + List.filled_by(page_size, _ => Recipe {
    steps: [Step.fixed(rng.below(page_size))],
    is_broken: rng.below(3) == 0,
  })
}

// Reads a term of each page in any order, and may give up on it. It's usually the page's last term,
// so that the page is filled in one go.
fn read_some(edit sequence: Sequence, recipes: [Recipe], page_size: Int, edit rng: random.Rng) {
  answers = plain_answers(recipes)
  var ends = List.filled_by(recipes.size / page_size, page => (page + 1) * page_size)
  rng.shuffle(edit ends)
  if rng.below(2) == 0 { ends.insert(0, recipes.size) }
  for end in ends {
    term = end - 1 - if rng.below(4) == 0 { rng.below(page_size) } else { 0 }
    if rng.below(8) > 0 {
      expect stored_answer(edit sequence, recipes, term) == answers[term]
    } else {
      {
        _ = sequence.get_with_budget(term, rng.below(20), (n, edit a) => follow(recipes, n, edit a))
      } catch _ {}
    }
  }
}

test "after a correction, each term reads as it does on a new sequence" (seed: u64) {
  var rng = random.new(seed)
  for _ in 0..10 {
    pages = 4 + rng.below(12)
    options = Options {
      ..random_options(edit rng),
      page_size: 4 << rng.below(2),
      memory_pages: 2 + rng.below(20),
      spare_depth: 400,
    }

    var recipes = sparse_recipes(edit rng, pages, options.page_size)
    var sequence = Sequence(recipes.size, options)
    for _ in 0..1 + rng.below(3) {
      read_some(edit sequence, recipes, options.page_size, edit rng)
      term = if rng.below(2) == 0 {
        (pages - 1) * options.page_size
      } else {
        rng.below(recipes.size)
      }

      recipes = recipes[..term] + sparse_recipes(edit rng, pages, options.page_size)[term..]
      sequence.correct_from(term)
    }

    var fresh = Sequence(recipes.size, options)
    for n, answer in plain_answers(recipes) {
      expect stored_answer(edit sequence, recipes, n) == answer
      expect stored_answer(edit fresh, recipes, n) == answer
    }
  }
}
