// Cuts up reads of random formulas, reads other terms or corrects the formula in between, and
// compares each answer with plain recursion.

import pages { Budget, Effort, Options, Problem, Sequence }
import random
import ./needs { expect_allowed }
import ./recipes {
  Answer, Broken, Recipe, answer_of, circle_recipes, cramped_options, draft_recipes, follow,
  greedy_recipes, long_recipes, plain_answers, random_options, short_recipes, stored_run,
  tangled_recipes,
}

const untouched = Int.min_value()

// The terms from `first` up to `end`.
data Run { first: Int, end: Int }

// A read, with the terms that it has left and what the sequence's counts rose by during its calls.
data Read { rest: Run, spent: Int = 0, computed: Int = 0 }

// `waiting` is the read that the sequence should have paused.
type Model { recipes: List<Recipe>, answers: List<Answer>, options: Options, waiting: Read? = none }

type Ending = done | paused(Effort) | failed(Answer)

// Makes one call for the terms of `out`. A single term with a budget goes by `get_with_budget`.
fn call(
  edit sequence: Sequence,
  recipes: [Recipe],
  first: Int,
  edit out: [Int],
  budget: Budget?,
) -> Ending {
  units = budget else {
    failure = stored_run(edit sequence, recipes, first, edit out) else return :done
    return :failed(failure)
  }

  {
    if out.size == 1 {
      match sequence.get_with_budget(first, units, (n, edit a) => follow(recipes, n, edit a)) {
        :value(value) => out[0] = value
        :paused(effort) => return :paused(effort)
      }
    } else {
      copying = sequence.copy_terms_with_budget(
        first,
        edit out,
        units,
        (n, edit a) => follow(recipes, n, edit a),
      )
      if copying is :paused(run) {
        expect out.find(untouched) == run.filled
        return :paused(run.effort)
      }
    }
  } catch failure {
    match failure {
      Broken(broken) => return :failed(:broken(broken.term))
      Problem(problem) => return :failed(answer_of(problem))
    }
  }

  :done
}

// Makes a call and checks all that it gives. If it pauses, this returns the rest of the run.
fn Model.check(edit self, edit sequence: Sequence, run: Run, budget: Budget?) -> Run? {
  var out = List.filled(run.end - run.first, untouched)
  before = sequence.stats()
  ending = call(edit sequence, @recipes, run.first, edit out, budget)
  after = sequence.stats()

  // A run that fails is judged by the first term that it didn't fill in.
  filled = out.find(untouched) else out.size
  rest = Run { ..run, first: run.first + filled }
  expect out[..filled].map(value => Answer.value(value)) == @answers[run.first..rest.first]
  expect out[filled..].all(value => value == untouched)
  expect (ending is :done) == (filled == out.size)
  if ending is :failed(got) {
    expect_allowed(got, @recipes, @answers, @options, rest.first)
  }

  spent = after.work_spent - before.work_spent
  has_attempted = spent > (after.reloads - before.reloads) * @options.reload_cost
  expect budget != 0 or not has_attempted

  var so_far = Read { rest }
  if @waiting is some(waiting) and waiting.rest == run {
    (so_far, @waiting) = (Read { ..waiting, rest }, none)
  }

  if has_attempted { @waiting = none }
  so_far.spent += spent
  so_far.computed += after.terms_computed - before.terms_computed

  :paused(effort) = ending else return none
  expect budget is some(units) and spent >= units
  expect (effort.work_spent, effort.terms_computed) == (so_far.spent, so_far.computed)
  if @waiting is none { @waiting = so_far }
  rest
}

fn random_run(length: Int, edit rng: random.Rng) -> Run {
  first = rng.below(length)
  more = if rng.below(2) == 0 { 0 } else { rng.below(min(length - first, 10)) }
  Run { first, end: first + 1 + more }
}

// Reads a run by small budgets. At each pause come a few reads that may only reload pages.
fn Model.read_by_budgets(edit self, edit sequence: Sequence, edit rng: random.Rng) {
  (largest, most_others) = (1 << rng.below(8), rng.below(4))
  var run = random_run(sequence.length, edit rng)
  while @check(edit sequence, run, 1 + rng.below(largest)) is some(rest) {
    run = rest
    for _ in 0..rng.below(most_others + 1) {
      _ = @check(edit sequence, random_run(sequence.length, edit rng), 0)
    }
  }
}

fn expect_cut_reads_to_match(take recipes: List<Recipe>, options: Options, edit rng: random.Rng) {
  var sequence = Sequence(recipes.size, options)
  var model = Model { answers: plain_answers(recipes), recipes, options }
  for _ in 0..6 {
    model.read_by_budgets(edit sequence, edit rng)

    // A read that pauses here is given up on, or finished with no budget after some other read.
    rest = model.check(edit sequence, random_run(sequence.length, edit rng), rng.below(200))
    _ = model.check(edit sequence, random_run(sequence.length, edit rng), rng.below(10))
    if rest is some(run) and rng.below(2) == 0 { _ = model.check(edit sequence, run, none) }
  }
}

test "a read that's cut up gives what plain recursion does" (seed: u64) {
  var rng = random.new(seed)
  for rarity in [2, 6, 1000] {
    recipes = short_recipes(edit rng, 1 + rng.below(24), rarity)
    expect_cut_reads_to_match(recipes, random_options(edit rng), edit rng)
  }
}

test "a read that's cut up is only too deep if what it needs doesn't fit" (seed: u64) {
  var rng = random.new(seed)
  good = 1 + rng.below(12)
  for recipes in [
    draft_recipes(edit rng, 1 + rng.below(32)),
    short_recipes(edit rng, 1 + rng.below(24), 2 + rng.below(10)),
    tangled_recipes(edit rng, good, good + 1 + rng.below(20)),
  ] {
    expect_cut_reads_to_match(recipes, cramped_options(edit rng), edit rng)
  }
}

test "a read that's cut up is only refused for the many reads of a term that it needs" (seed: u64) {
  var rng = random.new(seed)
  for recipes in [
    greedy_recipes(edit rng, 1 + rng.below(32)),
    long_recipes(edit rng, 1 + rng.below(32), 100),
  ] {
    expect_cut_reads_to_match(recipes, cramped_options(edit rng), edit rng)
  }
}

// Takes the recipes from `term` on from another formula, and checks what the sequence forgets.
fn Model.correct(edit self, edit sequence: Sequence, term: Int, other: [Recipe]) {
  stats = sequence.stats()
  reports = List.filled_by(sequence.length, n => sequence.page_holding(n))
  sequence.correct_from(term)
  @recipes = @recipes[..term] + other[term..]
  (@answers, @waiting) = (plain_answers(@recipes), none)

  expect sequence.stats() == stats
  first = term - term % @options.page_size
  is_read_by_earlier = @recipes[..first].any(recipe => recipe.may_read_from(first))
  for n, before in reports {
    page = sequence.page_holding(n) else panic("the term is in the sequence")
    is_forgotten = not (page.is_in_memory or page.is_on_disk)
      and page.rebuild_cost == 0
      and page.dependencies.is_empty()
    expect if n >= first {
      is_forgotten
    } else {
      page == before or is_read_by_earlier and is_forgotten
    }
  }
}

fn random_draft(edit rng: random.Rng, length: Int) -> List<Recipe> {
  match rng.below(5) {
    0 => draft_recipes(edit rng, length)
    1 => greedy_recipes(edit rng, length)
    2 => tangled_recipes(edit rng, 1 + rng.below(length), length)
    3 if length > 16 => circle_recipes(edit rng, length)
    else => short_recipes(edit rng, length, 2 << rng.below(5))
  }
}

test "a corrected formula gives what plain recursion does, whatever was read before" (seed: u64) {
  var rng = random.new(seed)
  for options in [random_options(edit rng), cramped_options(edit rng)] {
    length = 1 + rng.below(32)
    recipes = random_draft(edit rng, length)
    var sequence = Sequence(length, options)
    var model = Model { answers: plain_answers(recipes), recipes, options }
    for _ in 0..5 {
      for _ in 0..rng.below(4) { model.read_by_budgets(edit sequence, edit rng) }
      rest = model.check(edit sequence, random_run(length, edit rng), rng.below(60))
      model.correct(edit sequence, rng.below(length), random_draft(edit rng, length))
      if rest is some(run) { _ = model.check(edit sequence, run, rng.below(10)) }
    }

    for n in 0..length {
      _ = model.check(edit sequence, Run { first: n, end: n + 1 }, none)
    }
  }
}
