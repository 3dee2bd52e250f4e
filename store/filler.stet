// Computes missing terms by running a formula, with no recursion.
//
// A formula can't be paused. So when it reads a missing term, its attempt is abandoned, a job for
// that term goes on the stack, and the attempt is made again when that job is done.

import ./options { Options }
import ./pager { Pager }
import ./problem { Problem, Reference }
import ./stack { Job, Stack }
import ./terms { Fault, Terms }

pub type Filler { terms: Terms, stack: Stack }

// How an attempt at a term ended.
type Outcome = value(Int) | missing(Int)

pub fn Filler.new(length: Size, options: Options) -> Filler {
  terms = Terms(length, options)
  Filler { stack: Stack(terms.pager.page_count() + options.spare_depth), terms }
}

pub fn Filler.pager(self) -> read Pager { @terms.pager }

// Returns a term of the sequence. If it's missing, its page is filled as far as that term.
pub fn Filler.get<E>(
  edit self,
  term: Int,
  formula: pure fn(Int, edit Terms) -> Int fails Fault | E,
) -> Int fails Problem | E {
  if @terms.pager.cell(term) is :value(value) { return value }

  @stack.start(term, @pager().first_term(@pager().page_of(term)), term + 1)
  loop {
    if @skip_known_terms() {
      @work_on_top_job(formula)
    } else if @terms.pager.cell(@stack.top().goal) is :value(value) {
      @stack.pop()
      if @stack.depth == 0 { return value }
    } else {
      // The goal was computed, but its page was evicted while the job waited for another.
      edit job = @stack.top()
      (job.cursor, job.end) = (job.goal, job.goal + 1)
    }
  }
}

// Moves the top job to its next unknown term, and returns whether it has one.
fn Filler.skip_known_terms(edit self) -> Bool {
  edit job = @stack.top()
  edit pager = @terms.pager
  page = pager.page_of(job.goal)
  if pager.find(page) is some(frame) {
    job.cursor = max(job.cursor, pager.first_term(page) + pager.memory.progress[frame].filled)
    while job.cursor < job.end {
      if pager.memory.cell(pager.position(frame, job.cursor)) is :unknown { break }
      job.cursor += 1
    }
  }

  job.cursor < job.end
}

// Either computes at least the top job's next term, or pushes a job for a term that it needs.
fn Filler.work_on_top_job<E>(edit self, formula: pure fn(Int, edit Terms) -> Int fails Fault | E)
    fails Problem | E {
  Job { cursor, end, .. } = @stack.top()
  @terms.begin()
  match attempt(edit @terms, cursor, formula) {
    :value(value) => @stack.top().cursor = fill(edit @terms, cursor, value, end, formula)
    :missing(term) => {
      page = @pager().page_of(term)
      @stack.push(term, @pager().first_term(page), @pager().end_term(page))
    }
  }
}

// Stores a term's value, and computes the terms after it until one needs a missing term or `end` is
// reached. Returns the term that it stopped at.
//
// The page only gets a frame here, so a long chain of waiting jobs evicts nothing.
fn fill<E>(
  edit terms: Terms,
  first: Int,
  first_value: Int,
  end: Int,
  formula: pure fn(Int, edit Terms) -> Int fails Fault | E,
) -> Int fails Problem | E {
  page = terms.pager.page_of(first)
  frame = terms.pager.open(page)
  offset = terms.pager.position(frame, first) - first
  terms.pager.memory.put_value(first + offset, first_value)

  terms.begin()
  var term = first + 1
  while term < end {
    if terms.pager.memory.cell(term + offset) is :unknown {
      :value(value) = attempt(edit terms, term, formula) else break
      terms.pager.memory.put_value(term + offset, value)
    }

    term += 1
  }

  page_start = terms.pager.first_term(page)
  terms.pager.memory.note_filled(frame, first - page_start, term - page_start)
  term
}

inline fn attempt<E>(
  edit terms: Terms,
  term: Int,
  formula: pure fn(Int, edit Terms) -> Int fails Fault | E,
) -> Outcome fails Problem | E {
  answer = some(formula(term, edit terms)) catch Fault(_) { none }
  match terms.stop {
    none => :value(answer else panic("only a read that has stopped the attempt makes a Fault"))
    some(:missing(other)) => :missing(other)
    some(:outside(other)) => fail Problem.bad_reference(Reference { term, reads: other })
  }
}
