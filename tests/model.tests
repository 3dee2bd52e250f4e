// Compares the store with plain recursion, on random formulas and very small memories.

import pages { Circle, Options, Problem, Sequence, Terms }
import random

// A term reads others in order, and then either fails or mixes what it read.
data Recipe { reads: List<Int>, is_broken: Bool }
data Broken { term: Int }

type Answer = value(Int) | broken(Int) | outside((Int, Int)) | circle(Circle) | too_deep

fn follow(recipes: [Recipe], n: Int, edit a: Terms) -> Int {
  var value = n
  for other in recipes[n].reads { value = value *% 31 +% a.get(other) }
  if recipes[n].is_broken { fail Broken { term: n } }
  value
}

fn stored_answer(edit sequence: Sequence, recipes: [Recipe], term: Int) -> Answer {
  Answer.value(sequence.get(term, (n, edit a) => follow(recipes, n, edit a))) catch failure {
    match failure {
      Broken(broken) => :broken(broken.term)
      Problem.bad_reference(bad) => :outside((bad.term, bad.reads))
      Problem.circular(circle) => :circle(circle)
      Problem.too_deep => :too_deep
      else => panic("{failure}")
    }
  }
}

// The plain version. `path` has the terms that are waiting for this one.
fn plain_answer(recipes: [Recipe], n: Int, path: [Int], edit known: Map<Int, Int>) -> Answer {
  if known.get(n) is some(value) { return :value(value) }
  if path.find(n) is some(at) {
    circle = path[at..]
    lowest = circle.find_min_by(term => term) else panic("the circle has n in it")
    return :circle(Circle { terms: circle[lowest..] + circle[..lowest], length: circle.size })
  }

  var value = n
  for other in recipes[n].reads {
    if not 0 <= other < recipes.size { return :outside((n, other)) }
    answer = plain_answer(recipes, other, path + [n], edit known)
    :value(found) = answer else return answer
    value = value *% 31 +% found
  }

  if recipes[n].is_broken { return :broken(n) }
  known[n] = value
  :value(value)
}

// About one read in `rarity` may be of any term at all, or of one just outside the sequence.
fn random_recipes(edit rng: random.Rng, length: Int, rarity: Int) -> List<Recipe> {
  List.filled_by(length, n => {
    var reads = List<Int>()
    for _ in 0..rng.below(4) {
      if rng.below(rarity) == 0 {
        reads.push(rng.below(length + 2) - 1)
      } else if n > 0 {
        reads.push(n - 1 - rng.below(if rng.below(3) == 0 { n } else { min(n, 3) }))
      }
    }

    Recipe { reads, is_broken: rng.below(8 * rarity) == 0 }
  })
}

fn random_options(edit rng: random.Rng) -> Options {
  Options {
    page_size: 1 << rng.below(4),
    memory_pages: 2 + rng.below(6),
    disk_pages: rng.below(5),
    reload_cost: rng.below(40),
    spare_depth: 1000,
    replay_size: 0,
  }
}

fn expect_run_to_match(
  edit sequence: Sequence,
  recipes: [Recipe],
  edit rng: random.Rng,
  edit known: Map<Int, Int>,
) {
  first = rng.below(recipes.size)
  var out = List.filled(1 + rng.below(recipes.size - first), 0), has_failed = false
  sequence.copy_terms(first, edit out, (n, edit a) => follow(recipes, n, edit a)) catch _ {
    has_failed = true
  }

  for k, value in out {
    :value(expected) = plain_answer(recipes, first + k, [], edit known) else {
      expect has_failed
      return
    }

    expect value == expected
  }

  expect not has_failed
}

fn expect_within_limits(sequence: Sequence, options: Options) {
  firsts = List.filled_by(sequence.length, n => n).filter(n => n % options.page_size == 0)
  reports = firsts.filter_map(n => sequence.page_holding(n))
  expect reports.count(page => page.is_in_memory) <= options.memory_pages
  expect reports.count(page => page.is_on_disk) <= options.disk_pages
  expect reports.all(page => not page.is_on_disk or page.rebuild_cost > options.reload_cost)
}

test "every read gives what plain recursion does" (seed: u64) {
  var rng = random.new(seed)
  for rarity in [2, 6, 20, 1000] {
    recipes = random_recipes(edit rng, 1 + rng.below(30), rarity)
    options = random_options(edit rng)
    var sequence = Sequence(recipes.size, options), known = Map<Int, Int>()
    for _ in 0..20 {
      if rng.below(4) == 0 {
        expect_run_to_match(edit sequence, recipes, edit rng, edit known)
      }

      term = rng.below(recipes.size)
      expect stored_answer(edit sequence, recipes, term)
        == plain_answer(recipes, term, [], edit known)

      expect_within_limits(sequence, options)
    }
  }
}

test "a stack that's too small may refuse a read or shorten a circle, but never lies" (seed: u64) {
  var rng = random.new(seed)
  recipes = random_recipes(edit rng, 1 + rng.below(40), 1 + rng.below(3))
  options = Options { ..random_options(edit rng), page_size: 16, spare_depth: rng.below(8) }
  var sequence = Sequence(recipes.size, options), known = Map<Int, Int>()
  for term in 0..recipes.size {
    match (
      stored_answer(edit sequence, recipes, term),
      plain_answer(recipes, term, [], edit known),
    ) {
      (:too_deep, _) => {}
      (:circle(got), :circle(whole)) => {
        expect got.length == whole.length and got.terms.size > 0
        expect whole.terms.starts_with(got.terms)
      }
      (got, expected) => expect got == expected
    }
  }
}
