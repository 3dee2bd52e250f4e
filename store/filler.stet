// Computes missing terms by running a formula, with no recursion.
//
// A formula can't be paused. So when it reads a missing term, its attempt is abandoned, a job for
// that term goes on the stack, and the attempt is made again when that job is done.

import ./options { Options }
import ./pager { Pager }
import ./problem { Problem, Reference }
import ./replay { Bookmark }
import ./stack { Job, Stack }
import ./terms { Fault, Terms }

pub type Filler { terms: Terms, stack: Stack }

// How an attempt at a term ended.
type Outcome = value(Int) | missing(Int)

pub fn Filler.new(length: Size, options: Options) -> Filler {
  terms = Terms(length, options)
  Filler { stack: Stack(terms.pager.page_count() + options.spare_depth), terms }
}

pub fn Filler.pager(self) -> read Pager { @terms.pager }

// Returns a term of the sequence. If it's missing, its page is filled as far as that term.
pub fn Filler.get<E>(
  edit self,
  term: Int,
  formula: pure fn(Int, edit Terms) -> Int fails Fault | E,
) -> Int fails Problem | E {
  if @terms.pager.cell(term) is :value(value) { return value }

  @terms.replay.forget_from(0)
  @stack.start(term, @pager().first_term(@pager().page_of(term)), term + 1)
  loop {
    if @skip_known_terms() {
      @work_on_top_job(formula)
    } else if @terms.pager.cell(@stack.top().goal) is :value(value) {
      if @stack.depth == 1 { return value }
      @hand_down(value)
    } else {
      // The goal was computed, but its page was evicted while the job waited for another.
      edit job = @stack.top()
      (job.cursor, job.end) = (job.goal, job.goal + 1)
    }
  }
}

// Moves the top job to its next unknown term, and returns whether it has one.
fn Filler.skip_known_terms(edit self) -> Bool {
  Job { cursor, end, .. } = @stack.top()
  if cursor >= end { return false }

  next = @terms.pager.first_unknown(cursor, end)
  if next != cursor { @move_to(next) }
  next < end
}

fn Filler.move_to(edit self, term: Int) {
  edit job = @stack.top()
  job.cursor = term
  job.bookmark.reads = none
  @terms.replay.forget_from(job.bookmark.start)
}

// Ends the top job, and logs its goal's value for the term that was waiting for it.
fn Filler.hand_down(edit self, value: Int) {
  @terms.replay.forget_from(@stack.top().bookmark.start)
  @stack.pop()
  Bookmark { start, reads } = @stack.top().bookmark
  @terms.replay.record(start, reads else panic("a job waits because an attempt faulted"), value)
}

// Either computes at least the top job's next term, or pushes a job for a term that it needs.
fn Filler.work_on_top_job<E>(edit self, formula: pure fn(Int, edit Terms) -> Int fails Fault | E)
    fails Problem | E {
  Job { cursor, end, bookmark, .. } = @stack.top()
  @terms.begin(bookmark.start)
  match attempt(edit @terms, cursor, formula) {
    :value(value) => @move_to(fill(edit @terms, cursor, value, end, formula))
    :missing(term) => {
      // Each attempt gets further than the last, unless the log has overflowed.
      if bookmark.reads is some(before) and @terms.reads <= before {
        fail Problem.too_many_reads(cursor)
      }

      @stack.top().bookmark.reads = @terms.reads
      page = @pager().page_of(term)
      @stack.push(term, @pager().first_term(page), @pager().end_term(page), @terms.replay.size)
    }
  }
}

// Stores a term's value, and computes the terms after it until one needs a missing term or `end` is
// reached. Returns the term that it stopped at.
//
// The page only gets a frame here, so a long chain of waiting jobs evicts nothing.
fn fill<E>(
  edit terms: Terms,
  first: Int,
  first_value: Int,
  end: Int,
  formula: pure fn(Int, edit Terms) -> Int fails Fault | E,
) -> Int fails Problem | E {
  page = terms.pager.page_of(first)
  frame = terms.pager.open(page)
  offset = terms.pager.position(frame, first) - first
  terms.pager.memory.put_value(first + offset, first_value)

  terms.begin(none)
  var term = first + 1
  while term < end {
    if terms.pager.memory.cell(term + offset) is :unknown {
      :value(value) = attempt(edit terms, term, formula) else break
      terms.pager.memory.put_value(term + offset, value)
    }

    term += 1
  }

  page_start = terms.pager.first_term(page)
  terms.pager.memory.note_filled(frame, first - page_start, term - page_start)
  term
}

inline fn attempt<E>(
  edit terms: Terms,
  term: Int,
  formula: pure fn(Int, edit Terms) -> Int fails Fault | E,
) -> Outcome fails Problem | E {
  answer = some(formula(term, edit terms)) catch Fault(_) { none }
  match terms.stop {
    none => :value(answer else panic("only a read that has stopped the attempt makes a Fault"))
    some(:missing(other)) => :missing(other)
    some(:outside(other)) => fail Problem.bad_reference(Reference { term, reads: other })
  }
}
