// This file is only here for its proofs. The claims of a function that takes a closure are checked
// for the closures that it's given, so this gives it one that does all that a formula can.

import ./pages { Budget, Sequence, Terms }
import ./store/tally

pub data Overflow {}

fn formula(n: Int, edit terms: Terms) -> Int {
  terms.add_work(1)
  if n < 1 { return 0 }
  terms.get(terms.get(n - 1)).checked_add(n) else fail Overflow {}
}

pub fn make_every_call(edit sequence: Sequence, term: Int, edit out: [Int], budget: Budget) -> Int {
  // That rules out recursion too, so no chain of faults can overflow the program's stack.
  claim never panics except [tally.add]

  sequence.copy_terms(term, edit out, formula)
  _ = sequence.copy_terms_with_budget(term, edit out, budget, formula)
  _ = sequence.get_with_budget(term, budget, formula)
  sequence.correct_from(term)
  sequence.get(term, formula)
}
