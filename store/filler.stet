// Computes missing terms by running a formula, with no recursion.
//
// A formula can't be paused. So when it reads a missing term, its attempt is abandoned, a job for
// that term goes on the stack, and the attempt is made again when that job is done.

import ./bank { Cell }
import ./layout { Layout }
import ./options { Options }
import ./pager { Pager }
import ./problem { Problem, Reference }
import ./stack { CircleOnStack, Job, OnFailure, Stack, Wait }
import ./terms { Fault, Stop, Terms }

pub type Filler { terms: Terms, stack: Stack }

// How an attempt at a term ended.
type Outcome = known(Cell) | missing(Int)

pub fn Filler.new(layout: Layout, options: Options) -> Filler {
  terms = Terms(layout, options)
  Filler { stack: Stack(layout.page_count + options.spare_depth), terms }
}

pub fn Filler.pager(self) -> read Pager { @terms.pager }

// Copies the terms from `first` on, which must all be in the sequence.
pub fn Filler.copy_terms<E>(
  edit self,
  first: Int,
  edit out: [Int],
  formula: pure fn(Int, edit Terms) -> Int fails Fault | E,
) fails Problem | E {
  var done = 0
  while done < out.size {
    out[done] = @get(first + done, first + out.size, formula)
    done += 1
    if done < out.size {
      done += @terms.changing_pager().copy_values(first + done, edit out[done..])
    }
  }
}

// Returns a term of the sequence, or fails with the reason that it has no value.
pub fn Filler.get<E>(
  edit self,
  term: Int,
  end: Int,
  formula: pure fn(Int, edit Terms) -> Int fails Fault | E,
) -> Int fails Problem | E {
  @find_value(term, end, formula) catch CircleOnStack(_) { fail Problem.circular(@stack.circle()) }
}

// If the term is missing, its page is filled, but not with terms from `end` on that have never been
// computed.
fn Filler.find_value<E>(
  edit self,
  term: Int,
  end: Int,
  formula: pure fn(Int, edit Terms) -> Int fails Fault | E,
) -> Int fails Problem | CircleOnStack | E {
  claim never allocates

  var cell = @terms.changing_pager().cell(term)
  if cell is :unknown {
    page = @pager().layout.page_of(term)
    page_end = @pager().layout.end_term(page)

    // A page that has been full is filled again in full, so that its checksum is compared.
    fill_end = if @pager().has_been_full(page) { page_end } else { min(end, page_end) }
    @start(term, @pager().layout.first_term(page), fill_end, :mark)
    cell = @run(formula)
  }

  if @pager().is_spoiled { fail Problem.formula_changed }
  match cell {
    :value(value) => value
    :failed(culprit) => {
      // A cell has no room for the failure itself, so the culprit is made to fail again.
      @start(culprit, culprit, culprit + 1, :report)
      _ = @run(formula)
      @terms.changing_pager().spoil()
      fail Problem.formula_changed
    }
    :unknown => panic("a job only ends when its goal is known")
  }
}

fn Filler.start(edit self, goal: Int, first: Int, end: Int, on_failure: OnFailure) {
  @terms.replay.forget_from(0)
  @stack.start(goal, first, end, @terms.replay.bookmark(0), on_failure)
}

// Works until the stack's only job is done, and returns the cell of its goal.
fn Filler.run<E>(edit self, formula: pure fn(Int, edit Terms) -> Int fails Fault | E) -> Cell
    fails Problem | CircleOnStack | E {
  loop {
    if @skip_known_terms() {
      @work_on_top_job(formula)
      continue
    }

    goal = @stack.top().goal
    cell = @terms.changing_pager().cell(goal)
    if cell is :unknown {
      // The goal was computed, but its page was evicted while the job waited for another.
      @move_to(goal)
      @stack.top().end = goal + 1
    } else if @stack.depth == 1 {
      return cell
    } else {
      @hand_down(cell)
    }
  }
}

// Moves the top job to its next unknown term, and returns whether it has one.
fn Filler.skip_known_terms(edit self) -> Bool {
  Job { cursor, end, .. } = @stack.top()
  if cursor >= end { return false }
  if @stack.on_failure() is :report { return true }

  next = @terms.changing_pager().first_unknown(cursor, end)
  if next != cursor { @move_to(next) }
  next < end
}

fn Filler.move_to(edit self, term: Int) {
  edit job = @stack.top()
  job.cursor = term
  job.wait = none
  @terms.replay.forget_from(job.bookmark.start)
}

// Ends the top job, and gives its goal's cell to the term that was waiting for it.
fn Filler.hand_down(edit self, cell: Cell) {
  done = @stack.top()
  if done.is_after_gap and cell is :value(_) { fail Problem.too_deep }
  @terms.replay.forget_from(done.bookmark.start)
  @stack.pop()

  @end_wait(@stack.top().wait else panic("a job waits because an attempt faulted"), cell)
}

// Gives the top job's next term the cell that it's waiting for. If that has failed, so has the
// term.
fn Filler.end_wait(edit self, wait: Wait, cell: Cell) {
  Job { cursor, bookmark, .. } = @stack.top()
  layout = @pager().layout
  @terms.changing_pager().note_read(layout.page_of(cursor), layout.page_of(wait.term))
  if cell is :value(value) {
    @terms.replay.record(bookmark, wait.reads, value)
  } else {
    @settle(cell, wait.work)
  }
}

// Stores the cell of the top job's next term, whose formula did this work, and moves past it.
//
// A page only gets a frame here, so a long chain of waiting jobs evicts nothing.
fn Filler.settle(edit self, cell: Cell, work: Int) {
  term = @stack.top().cursor
  @terms.changing_pager().put(term, cell, work + 1)
  @move_to(term + 1)
}

// Either computes at least the top job's next term, or pushes a job for a term that it needs.
fn Filler.work_on_top_job<E>(edit self, formula: pure fn(Int, edit Terms) -> Int fails Fault | E)
    fails Problem | CircleOnStack | E {
  Job { cursor, end, bookmark, .. } = @stack.top()
  @terms.begin(@pager().layout.page_of(cursor), bookmark)
  match attempt(edit @terms, cursor, @stack.on_failure(), formula) {
    :known(cell) => {
      @settle(cell, @terms.work)
      if cursor + 1 < end { @move_to(fill(edit @terms, cursor + 1, end, formula)) }
    }
    :missing(term) => @wait_for(term)
  }
}

// Makes the top job wait for a term that its attempt found missing.
fn Filler.wait_for(edit self, term: Int) {
  wait = Wait { term, reads: @terms.logged_reads, work: @terms.work }
  if @stack.circle_closed_by(term) is some(lowest) { return @end_wait(wait, :failed(lowest)) }

  // Each attempt gets further than the last, unless the log has overflowed.
  edit job = @stack.top()
  if job.wait is some(before) and wait.reads <= before.reads {
    fail Problem.too_many_reads(job.cursor)
  }

  job.wait = wait
  page = @pager().layout.page_of(term)
  @stack.push(
    term,
    @pager().layout.first_term(page),
    @pager().layout.end_term(page),
    edit @terms.replay,
  )
}

// Makes one attempt at a term.
fn attempt<E>(
  edit terms: Terms,
  term: Int,
  on_failure: OnFailure,
  formula: pure fn(Int, edit Terms) -> Int fails Fault | E,
) -> Outcome fails Problem | E {
  answer = (some(formula(term, edit terms)) catch Fault(_) { none }) catch failure {
    if terms.stop is none and on_failure is :report { fail failure }
    none
  }

  // Whatever the formula did after a read had stopped it doesn't count.
  if terms.stop is none and answer is some(value) { return :known(:value(value)) }

  match (terms.stop, on_failure) {
    // A culprit only reads a failed term if they're on a circle, so that's followed all the way.
    (some(:failed(other)), :report) => :missing(other.term)
    (some(:outside(other)), :report) => fail Problem.bad_reference(Reference { term, reads: other })
    else => outcome_without_value(term, terms.stop)
  }
}

fn outcome_without_value(term: Int, stop: Stop?) -> Outcome {
  match stop {
    some(:missing(other)) => :missing(other)
    some(:failed(other)) => :known(:failed(other.culprit))
    some(:outside(_)) | none => :known(:failed(term))
  }
}

// The hot loop. It computes terms of a page that's in memory, from `first` until one needs a
// missing term or `end` is reached, and returns the term that it stopped at. It logs no reads.
fn fill<E>(
  edit terms: Terms,
  first: Size,
  end: Size,
  formula: pure fn(Int, edit Terms) -> Int fails Fault | E,
) -> Int {
  terms.begin_run(first, end)
  var term = first, skipped = 0
  while term < end {
    work_before = terms.work
    if not terms.is_next_unknown() {
      skipped += 1
      terms.skip_next()
    } else if (some(formula(term, edit terms)) catch _ { none }) is some(value)
        and terms.stop is none {
      terms.put_next(:value(value))
    } else if outcome_without_value(term, terms.take_stop()) is :known(failure) {
      terms.put_next(failure)
    } else {
      terms.work = work_before  // An attempt that's abandoned isn't part of what the page costs.
      break
    }

    term += 1
  }

  computed = term - first - skipped
  work = terms.work.saturating_add(computed)
  terms.changing_pager().note_filled(first, term, work, computed)
  term
}
