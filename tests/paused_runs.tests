// Runs of terms that pause at a budget, and carry on later.

import pages { Copying, Effort, Options, PausedRun, Problem, Sequence, Terms }
import ./formulas { TooLarge, checked_fibonacci, one_deep_term, tiny, triangular }

fn pause_of(copying: Copying) -> PausedRun {
  :paused(run) = copying else panic("the run is done")
  run
}

test "a paused run fills in its first terms, leaves the rest, and ends with a term's failure" {
  var expected: List<Int> = [0, 1]
  for n in 2..93 { expected.push(expected[n - 1] + expected[n - 2]) }

  var sequence = Sequence(1000), out = List.filled(100, -1), done = 0, pauses = 0
  loop {
    copying = sequence.copy_terms_with_budget(
      done,
      edit out[done..],
      10,
      checked_fibonacci,
    ) catch failure {
      expect failure is TooLarge { term: 93 }
      break
    }

    run = pause_of(copying)
    (done, pauses) = (done + run.filled, pauses + 1)
    expect out == expected[..done] + List.filled(100 - done, -1)

    // The counts go on from call to call, and each term is handed over as soon as it's computed.
    expect run.effort.work_spent == sequence.stats().work_spent
    expect done == min(run.effort.terms_computed, 93)
  }

  expect pauses > 20 and out == expected + [-1; 7] and out[92] == 7_540_113_804_746_346_429
}

test "a budget of 0 copies the terms that are stored, up to the first that isn't" {
  var sequence = Sequence(100, Options { ..tiny, disk_pages: 10, reload_cost: 1 }), out = [-1; 12]
  _ = sequence.get(13, triangular)
  run = pause_of(sequence.copy_terms_with_budget(4, edit out, 0, triangular))
  expect out == [10, 15, 21, 28, 36, 45, 55, 66, 78, 91, -1, -1]
  expect run == PausedRun { filled: 10, effort: Effort { work_spent: sequence.stats().reloads } }
  expect sequence.copy_terms_with_budget(4, edit out[..10], 0, triangular) == :done
  expect sequence.copy_terms_with_budget(100, edit out[..0], 0, triangular) == :done
}

test "only a call for just the rest of a run carries it on" {
  var sequence = Sequence(100), out = [-1; 20]
  run = pause_of(sequence.copy_terms_with_budget(0, edit out, 9, triangular))
  expect run.filled == 5

  for (first, end) in [(0, 20), (5, 19), (6, 20)] {
    other = pause_of(sequence.copy_terms_with_budget(first, edit out[first..end], 0, triangular))
    expect other.effort == Effort {}
  }

  expect sequence.copy_terms_with_budget(5, edit out[5..], 0, triangular)
    == :paused(PausedRun { ..run, filled: 0 })

  sequence.copy_terms(5, edit out[5..], triangular)
  expect out[19] == 190 and sequence.stats().terms_computed == 20
}

test "a run that hands over its first terms keeps its work on the next" {
  var whole = Sequence(100), cut = Sequence(100), out = [-1; 4]
  whole.copy_terms(0, edit out, one_deep_term)
  expect pause_of(cut.copy_terms_with_budget(0, edit out, 40, one_deep_term)).filled == 2
  cut.copy_terms(2, edit out[2..], one_deep_term)
  expect cut.stats() == whole.stats()
}

test "a read with a budget is refused outside the sequence, and leaves a paused read waiting" {
  var sequence = Sequence(10, tiny), out = [-1; 3]
  reading = sequence.get_with_budget(9, 4, triangular)
  expect sequence.get_with_budget(10, 5, triangular) fails Problem.no_such_term(10)
  expect sequence.copy_terms_with_budget(8, edit out, 5, triangular) fails Problem.no_such_term(10)
  expect out == [-1; 3] and sequence.get_with_budget(9, 0, triangular) == reading
}
