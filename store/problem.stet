// Why a read can fail, apart from the formula's own failures.

pub type Problem =
  // The term that was asked for isn't in the sequence.
  | no_such_term(Int)
  // The formula for one term read another that isn't in the sequence.
  | bad_reference(Reference)
  // The term depends on terms that depend on each other.
  | circular(Circle)
  // The terms that the read needs didn't fit on the stack.
  | too_deep
  // The read needs this term, which reads more values than can be remembered, and fetching its
  // pages keeps evicting others that it reads.
  | too_many_reads(Int)
  // Terms came out differently when they were computed again, so the formula must have changed.
  // Every later read fails in the same way.
  | formula_changed

pub data Reference { term: Int, reads: Int }

// A circle of `length` terms, in which each reads the next and the last reads the first. `terms`
// starts with the lowest. It has all of them if the stack has that many entries, and otherwise the
// first ones.
pub data Circle { terms: List<Int>, length: Int }

const most_terms_shown = 12

Circle is Shown {
  fn text(self) -> Text {
    shown = @terms.first_items(most_terms_shown)
    var text = ""
    for term in shown { text.add("{term} -> ") }
    if @length > shown.size {
      text.add("({(@length - shown.size).with_commas()} more) -> ")
    }

    if @terms.first() is some(first) { text.add_int(first) }
    text
  }
}

Problem is Shown {
  fn text(self) -> Text {
    match self {
      :no_such_term(term) => "the sequence has no term {term}"
      :bad_reference(bad) => "term {bad.term} reads term {bad.reads}, which isn't in the sequence"
      :circular(circle) => "circular dependency: {circle}"
      :too_deep => "a chain of terms is too long for the stack, so raise spare_depth"
      :too_many_reads(term) => "term {term} reads too much, so raise memory_pages or replay_size"
      :formula_changed => "the formula isn't the one that this sequence was read with before"
    }
  }
}
