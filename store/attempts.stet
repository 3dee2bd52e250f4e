// Runs the formula, either for one term or along a page. Nothing else calls it.
//
// An importer's release checks the guards of each function that takes a formula again, and without
// the help of claims. So here and in the callers, any step whose guard needs a claim goes in a
// function that takes none.

import ./bank { Cell }
import ./layout { Layout }
import ./meter { Budget }
import ./pager { Pager }
import ./problem { Problem, Reference }
import ./stack { OnFailure }
import ./terms { Fault, Stop, Terms }

// How an attempt at a term ended.
internal type Outcome = known(Cell) | missing(Int)

// Whether an outcome only names terms of the sequence.
internal spec fn Outcome.is_within(self, layout: Layout) -> Bool {
  match self {
    :known(:failed(term)) | :missing(term) => layout.has_term(term)
    :known(:unknown) => false
    :known(:value(_)) => true
  }
}

// Makes one attempt at a term.
internal inline fn attempt<E>(
  edit terms: Terms,
  term: Int,
  on_failure: OnFailure,
  formula: pure fn(Int, edit Terms) -> Int fails Fault | E,
) -> Outcome fails Problem | E {
  proved require terms.pager.layout.has_term(term)
  claim terms.shape() == (old terms).shape()
  claim if succeeds { result.is_within(terms.pager.layout) }

  shape = terms.shape()
  answer = (some(formula(term, edit terms)) catch Fault(_) { none }) catch failure {
    if terms.shape() != shape { terms_were_replaced() }
    if terms.stop is none and on_failure is :report {
      terms.end_attempt()
      fail failure
    }

    none
  }

  if terms.shape() != shape { terms_were_replaced() }
  terms.end_attempt()

  // Whatever the formula did after a read had stopped it doesn't count.
  if terms.stop is none and answer is some(value) { return :known(:value(value)) }

  match (terms.stop, on_failure) {
    // A culprit only reads a failed term if they're on a circle, so that's followed all the way.
    (some(:failed(other)), :report) => :missing(other.term)
    (some(:outside(other)), :report) => fail Problem.bad_reference(Reference { term, reads: other })
    else => outcome_without_value(term, terms.stop)
  }
}

fn outcome_without_value(term: Int, stop: Stop?) -> Outcome {
  match stop {
    some(:missing(other)) => :missing(other)
    some(:failed(other)) => :known(:failed(other.culprit))
    some(:outside(_)) | none => :known(:failed(term))
  }
}

internal spec fn can_fill(pager: Pager, first: Int, end: Int) -> Bool {
  pager.layout.is_run(first, end) and pager.frame_of(pager.layout.page_of(first)) is not none
}

// Computes terms of a page that's in memory, from `first` until one needs a missing term, the
// budget is spent or `end` is reached, and returns the term that it stopped at. It logs no reads.
internal fn fill<E>(
  edit terms: Terms,
  first: Int,
  end: Int,
  budget: Budget?,
  formula: pure fn(Int, edit Terms) -> Int fails Fault | E,
) -> Int {
  proved require can_fill(terms.pager, first, end)
  claim terms.shape() == (old terms).shape() and first <= result <= end
  claim before hot_loop(budget: passed) { passed == budget }

  // Each branch gets its own copy of the loop, so a read with no budget doesn't test for one.
  if budget is none {
    hot_loop(edit terms, first, end, none, formula)
  } else {
    hot_loop(edit terms, first, end, budget, formula)
  }
}

inline fn hot_loop<E>(
  edit terms: Terms,
  first: Int,
  end: Int,
  budget: Budget?,
  formula: pure fn(Int, edit Terms) -> Int fails Fault | E,
) -> Int {
  proved require can_fill(terms.pager, first, end)
  claim terms.shape() == (old terms).shape() and first <= result <= end
  claim before Terms.begin_next(budget: passed) { passed == budget }

  shape = terms.shape()
  terms.begin_run(first, end)
  var term = first
  while term < end {
    invariant terms.run.end == term and terms.run.limit == end and first <= term

    if terms.is_next_unknown() {
      if terms.has_run_spent(budget) { break }

      work_before = terms.begin_next(budget)
      answer = some(formula(term, edit terms)) catch _ { none }
      if terms.run.end != term or terms.run.limit != end { terms_were_replaced() }

      if answer is some(value) and terms.stop is none {
        terms.put_next(:value(value))
      } else if outcome_without_value(term, terms.take_stop()) is :known(failure) {
        terms.put_next(failure)
      } else {
        terms.abandon_next(work_before)
        break
      }
    } else {
      terms.skip_next()
    }

    term += 1
  }

  if terms.shape() != shape { terms_were_replaced() }
  terms.end_run(first)
  term
}

// A formula may edit its Terms, so as far as the types say, it could put another sequence's there.
fn terms_were_replaced() -> never {
  panic("a formula doesn't swap its Terms for another sequence's")
}
