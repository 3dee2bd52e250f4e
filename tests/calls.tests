// Makes calls for runs of a random formula's terms, and checks each against plain recursion.

import pages { Budget, Effort, Options, Problem, Sequence }
import random
import ./needs { expect_allowed }
import ./recipes { Answer, Broken, Recipe, answer_of, follow, plain_answers }

const untouched = Int.min_value()

// The terms from `first` up to `end`.
pub data Run { first: Int, end: Int }

// A read, with the terms that it has left and what the sequence's counts rose by during its calls.
pub data Read { rest: Run, spent: Int = 0, computed: Int = 0 }

pub data Model {
  recipes: List<Recipe>,
  answers: List<Answer>,
  options: Options,
  // Whether a read may be refused, or a circle shortened, where the rules allow that.
  may_lack_room: Bool,
  // The read that the sequence should have paused.
  waiting: Read? = none,
}

pub fn Model.new(recipes: [Recipe], options: Options, may_lack_room: Bool = true) -> Model {
  Model { recipes, answers: plain_answers(recipes), options, may_lack_room }
}

type Ending = done | paused(Effort) | failed(Answer)

// Copies a run of terms, and returns its failure if it has one.
fn stored_run(edit sequence: Sequence, recipes: [Recipe], first: Int, edit out: [Int]) -> Answer? {
  sequence.copy_terms(first, edit out, (n, edit a) => follow(recipes, n, edit a)) catch failure {
    match failure {
      Broken(broken) => return :broken(broken.term)
      Problem(problem) => return answer_of(problem)
    }
  }

  none
}

// Makes one call for the terms of `out`. A single term with a budget goes by `get_with_budget`.
fn call(
  edit sequence: Sequence,
  recipes: [Recipe],
  first: Int,
  edit out: [Int],
  budget: Budget?,
) -> Ending {
  units = budget else {
    failure = stored_run(edit sequence, recipes, first, edit out) else return :done
    return :failed(failure)
  }

  {
    if out.size == 1 {
      match sequence.get_with_budget(first, units, (n, edit a) => follow(recipes, n, edit a)) {
        :value(value) => out[0] = value
        :paused(effort) => return :paused(effort)
      }
    } else {
      copying = sequence.copy_terms_with_budget(
        first,
        edit out,
        units,
        (n, edit a) => follow(recipes, n, edit a),
      )
      if copying is :paused(run) {
        expect out.find(untouched) == run.filled
        return :paused(run.effort)
      }
    }
  } catch failure {
    match failure {
      Broken(broken) => return :failed(:broken(broken.term))
      Problem(problem) => return :failed(answer_of(problem))
    }
  }

  :done
}

// Makes a call and checks all that it gives. If it pauses, this returns the rest of the run.
pub fn Model.check(edit self, edit sequence: Sequence, run: Run, budget: Budget?) -> Run? {
  var out = List.filled(run.end - run.first, untouched)
  before = sequence.stats()
  ending = call(edit sequence, @recipes, run.first, edit out, budget)
  after = sequence.stats()

  // A run that fails is judged by the first term that it didn't fill in.
  filled = out.find(untouched) else out.size
  rest = Run { ..run, first: run.first + filled }
  expect out[..filled].map(value => Answer.value(value)) == @answers[run.first..rest.first]
  expect out[filled..].all(value => value == untouched)
  expect (ending is :done) == (filled == out.size)
  if ending is :failed(got) {
    expect_allowed(got, @recipes, @answers, @options, rest.first)
    expect @may_lack_room or got == @answers[rest.first]
  }

  spent = after.work_spent - before.work_spent
  has_attempted = spent > (after.reloads - before.reloads) * @options.reload_cost
  expect budget != 0 or not has_attempted

  var so_far = Read { rest }
  if @waiting is some(waiting) and waiting.rest == run {
    (so_far, @waiting) = (Read { ..waiting, rest }, none)
  }

  if has_attempted { @waiting = none }
  so_far.spent += spent
  so_far.computed += after.terms_computed - before.terms_computed

  :paused(effort) = ending else return none
  expect budget is some(units) and spent >= units
  expect (effort.work_spent, effort.terms_computed) == (so_far.spent, so_far.computed)
  if @waiting is none { @waiting = so_far }
  rest
}

pub fn random_run(length: Int, edit rng: random.Rng) -> Run {
  first = rng.below(length)
  more = if rng.below(2) == 0 { 0 } else { rng.below(min(length - first, 10)) }
  Run { first, end: first + 1 + more }
}

// Reads a run by small budgets. At each pause come a few reads that may only reload pages.
pub fn Model.read_by_budgets(edit self, edit sequence: Sequence, edit rng: random.Rng) {
  (largest, most_others) = (1 << rng.below(8), rng.below(4))
  var run = random_run(sequence.length, edit rng)
  while @check(edit sequence, run, 1 + rng.below(largest)) is some(rest) {
    run = rest
    for _ in 0..rng.below(most_others + 1) {
      _ = @check(edit sequence, random_run(sequence.length, edit rng), 0)
    }
  }
}
