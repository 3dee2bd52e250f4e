// Computes missing terms by running a formula, with no recursion.
//
// A formula can't be paused. So when it reads a missing term, its attempt is abandoned, a job for
// that term goes on the stack, and the attempt is made again when that job is done.
//
// That's slow if it keeps evicting its own pages, or keeps running one long term again. sweep.stet
// and read_ahead.stet compute terms before they're missed in those cases. tries.stet says what's
// done for terms that a read may not need.

import ./attempts { Outcome, attempt, can_fill, fill }
import ./bank { Cell }
import ./layout { Layout }
import ./meter { Budget, Effort }
import ./options { Options }
import ./pager { Pager }
import ./problem { Circle, Problem }
import ./read_ahead { Extent, ReadAhead }
import ./stack { CircleOnStack, Job, OnFailure, Stack, Wait }
import ./sweep { Sweep }
import ./terms { Fault, Terms }
import ./tries { Tries }

pub type Filler {
  terms: Terms,
  stack: Stack,
  tries: Tries,
  pub readonly sweep: Sweep,
  ahead: ReadAhead = :idle,
}
  claim @tries.skips.layout == @stack.layout and @sweep.layout == @stack.layout
  claim @ahead.is_for(@stack.layout)
  claim @stack.layout == @terms.pager.layout and @stack.log_room == @terms.replay.capacity()
  // A formula's reads only peek, and so miss what's on the disk, during a read's last try.
  claim if @terms.is_peeking { @tries.current is :strict }
  claim every method { @stack.layout == old @stack.layout }
  claim every method except [finish, resume_for, start, start_filling, start_reporting] {
    @stack.goal() == (old @stack).goal()
  }

pub fn Filler.new(layout: Layout, options: Options) -> Filler {
  claim result.pager().layout == layout and result.pager().follows(options)

  terms = Terms(layout, options)
  stack = Stack(layout, options.spare_depth, terms.replay)
  Filler { stack, terms, tries: Tries(layout), sweep: Sweep(layout) }
}

pub fn Filler.pager(self) -> read Pager { @terms.pager }

pub spec fn Filler.reads_stay_before(self, page: Int) -> Bool { @terms.reaches.stay_before(page) }
pub spec fn Filler.can_list_circle(self) -> Bool { @stack.has_next_term() }

// Lists the circle that a read has just failed on. It's the only part of a read that allocates.
pub fn Filler.circle(self) -> Circle {
  proved require @can_list_circle()

  @stack.circle()
}

// Forgets what may have come from the old formula, for this term or a later one.
pub fn Filler.forget_from(edit self, term: Int) {
  proved require @pager().layout.has_term(term)

  @terms.forget_from(@pager().layout.page_of(term))

  // A term that ran out of room may fit now, even on a page that's kept.
  @tries.skips.clear()
}

// Whether there are unfinished jobs whose pages have to stay in memory.
pub fn Filler.guards_memory(self) -> Bool { @stack.depth > 0 and @tries.current.guards_memory }

// Starts a call of a read that has done this much already. Unfinished jobs are only kept if they're
// that read's, or another's that's still paused.
pub fn Filler.begin_call(edit self, effort: Effort, keeps_jobs: Bool) {
  @terms.start_meter(effort)
  if not keeps_jobs { @stack.clear() }
}

// Returns what's stored for a term. Its page is brought into memory, unless `leaves_pages` is set.
pub fn Filler.look_up(edit self, term: Int, leaves_pages: Bool) -> Cell {
  proved require @pager().layout.has_term(term)
  claim result == (old self).pager().stored(term) and result == @pager().stored(term)
  claim if result is :failed(culprit) { @pager().layout.has_term(culprit) }

  if leaves_pages { @terms.cell_in_place(term) } else { @terms.cell(term) }
}

// Returns whether there are unfinished jobs that can go on for a term that has no value yet. A read
// goes straight back to those, since reloading the term's page first could use up each budget.
pub fn Filler.resume_for(edit self, term: Int) -> Bool {
  proved require @pager().layout.has_term(term)
  claim if result {
    @pager().stored(term) is not :value(_)
      and @stack.depth > 0
      and (@stack.is_reporting() or @stack.goal() == term)
  }

  if @stack.depth == 0 or @pager().peek(term) is :value(_) { return false }
  if @stack.is_reporting() or @stack.move_goal(term) { return true }
  @stack.clear()
  false
}

// Carries on the jobs for a term, and returns its value or fails with the reason that it has none.
// Returns none if the budget is spent first.
pub fn Filler.finish<E>(
  edit self,
  term: Int,
  budget: Budget?,
  formula: pure fn(Int, edit Terms) -> Int fails Fault | E,
) -> Int? fails Problem | CircleOnStack | E {
  proved require @pager().layout.has_term(term) and @stack.depth > 0
  proved require @stack.is_reporting() or @stack.goal() == term
  claim if fails CircleOnStack(_) { @can_list_circle() }
  claim if succeeds {
    if result is some(value) {
      @pager().stored(term) == :value(value) and not @pager().is_spoiled
    } else {
      @pager().meter.has_spent(budget)
    }
  }

  claim before Filler.run(budget: passed) { passed == budget }

  if not @stack.is_reporting() {
    cell = @run(budget, formula) else @stored_value(term)
    if @pager().is_spoiled { fail Problem.formula_changed }
    match cell {
      :value(value) => return value
      :unknown => return none

      // A cell has no room for the failure itself, so the culprit is made to fail again.
      :failed(_) => @start_reporting(cell)
    }
  }

  _ = try @run(budget, formula)
  @terms.spoil()
  fail Problem.formula_changed
}

// A term may get its value before its job is done, and then the read needn't pause.
fn Filler.stored_value(edit self, term: Int) -> Cell {
  proved require @pager().layout.has_term(term)
  claim if result is :value(_) {
    result == @pager().stored(term)
  } else {
    result is :unknown and identical(self, old self)
  }

  if @pager().peek(term) is :value(_) { @terms.cell(term) } else { :unknown }
}

// Sets a job to fill the page of an unknown term, but not with terms from `end` on that have never
// been computed. Returns whether the job begins at that term, and is ready for an attempt at it.
pub fn Filler.start_filling(edit self, term: Int, end: Int) -> Bool {
  proved require @pager().layout.has_term(term) and term < end
  claim @stack.depth == 1 and @stack.goal() == term and @stack.has_next_term()

  page = @pager().layout.page_of(term)
  page_end = @pager().layout.end_term(page)

  // A page that has been full is filled again in full, so that its checksum is compared.
  fill_end = if @pager().has_been_full(page) { page_end } else { min(end, page_end) }

  // On a page that was left on the disk, only this term is known to be missing. In memory, it's
  // often the page's next, though a sweep may have to come first if the read has computed others.
  is_ready = @pager().needs_reload(page)
    or @pager().is_first_unknown(term) and @pager().meter.effort.terms_computed == 0

  first = if is_ready or @tries.has_skips(page, @pager()) {
    term
  } else {
    @pager().layout.first_term(page)
  }

  @start(term, first, fill_end, :mark)

  // Looking for its next term would have counted as a use of the page.
  if is_ready { @terms.touch(page) }
  is_ready
}

// Sets a job to find out why a term has failed.
pub fn Filler.start_reporting(edit self, failure: Cell) {
  proved require failure is :failed(term) and @pager().layout.has_term(term)
  claim @stack.depth == 1 and @stack.is_reporting()

  :failed(culprit) = failure else never
  @start(culprit, culprit, culprit + 1, :report)
}

fn Filler.start(edit self, goal: Int, first: Int, end: Int, on_failure: OnFailure) {
  proved require @stack.layout.has_term(goal)
  proved require @stack.layout.is_on_page(@stack.layout.page_of(goal), first, end)
  claim @stack.depth == 1
    and @stack.goal() == goal
    and @stack.is_reporting() == (on_failure is :report)
  claim @stack.top().cursor == first and @stack.top().end == end

  // A run starts again for each page, and so does the report of a failure, but those are one read.
  if @pager().meter.effort.terms_computed == 0 { @sweep.begin_read() }
  @terms.set_peeking(false)
  @forget_reads()
  @update_reprieves()
  @tries.begin_first()
  @stack.start(goal, first, end, @terms.replay.bookmark(0), on_failure)
}

// Forgets what all the jobs have read, and what they were going to read ahead.
fn Filler.forget_reads(edit self) {
  @terms.replay.forget_from(0)
  @ahead.end(edit @tries)
}

// Skips the top job's next term, which can't wait for the one that it has read, if this try may.
// Otherwise it makes another try, or fails with the problem if this was the last.
fn Filler.give_way(edit self, take problem: Problem) {
  proved require @stack.has_next_term()
  claim @stack.depth > 0
  claim fails == (old @tries.current is :strict and (old @stack).is_next_needed())

  if not @stack.is_next_needed() {
    // A term that's being read ahead is skipped along with whatever it was waiting for.
    if @ahead.note_bad_term(edit @tries, @terms.pager) is some(depth) {
      @stack.pop_to(depth, edit @terms.replay)
      return @skip()
    }

    if @tries.excuses_overrun() { return @skip() }
  }

  @tries.begin_next(problem)
  @restart(fills_on: false)
}

// Starts the try afresh from the first job, which goes on past its goal if `fills_on` is set.
fn Filler.restart(edit self, fills_on: Bool) {
  proved require @stack.depth > 0
  claim @stack.depth > 0

  @forget_reads()
  @stack.unwind(fills_on)

  // The pages that were left behind mustn't crowd out those that are needed.
  @terms.change_reprieves(:end)
}

// A reprieve would crowd out a sweep's latest pages.
inline fn Filler.update_reprieves(edit self) {
  @terms.change_reprieves(
    if @ahead.is_under_way() {
      @tries.reprieves_ahead()
    } else if @sweep.needs_recent_pages() {
      :withhold
    } else {
      :grant
    }
  )
}

// What the filler does next. The top job waits while there's a sweep, or while terms are being read
// ahead for it.
type Step = sweep | read_ahead | attempt | end_job

// Works until the stack's only job is done, and returns the cell of its goal. Returns none if the
// budget is spent first, and can then be called again.
fn Filler.run<E>(
  edit self,
  budget: Budget?,
  formula: pure fn(Int, edit Terms) -> Int fails Fault | E,
) -> Cell? fails Problem | CircleOnStack | E {
  proved require @stack.depth > 0
  claim if fails CircleOnStack(_) { @can_list_circle() }
  claim if succeeds {
    if result is some(cell) {
      cell is not :unknown and @stack.goal() is some(goal) and cell == @pager().stored(goal)
    } else {
      @pager().meter.has_spent(budget)
    }
  }

  claim before Filler.work_on_top_job(budget: passed) { passed == budget }
  claim before Filler.sweep_on(budget: passed) { passed == budget }

  loop {
    invariant @stack.depth > 0 and @stack.layout == old @stack.layout

    // The first job stays on the stack until the end, so the cell that's returned is its goal's.
    invariant @stack.goal() == (old @stack).goal()

    step = @prepare_step()
    if step is not :end_job and @pager().meter.has_spent(budget) { return none }
    match step {
      :sweep => @sweep_on(budget, formula)
      :read_ahead => @ahead.advance(edit @stack, edit @tries, @terms.pager, @terms.replay)
      :attempt => @work_on_top_job(budget, formula)
      :end_job => if @end_job() is some(cell) { return cell }
    }
  }
}

inline fn Filler.prepare_step(edit self) -> Step {
  proved require @stack.depth > 0
  claim @stack.depth > 0
  claim if result is :sweep { @sweep.is_under_way() }
  claim if result is :attempt { @stack.has_next_term() }

  if @sweep.is_due(@terms.pager) { @begin_sweep() }
  @update_reprieves()
  if @sweep.is_under_way() { return :sweep }
  if @ahead.holds_up(@stack) { return :read_ahead }
  if @stack.top().cursor >= @stack.top().end { return :end_job }

  // A term whose failure is to be reported is attempted again, even though it's known.
  if @stack.on_failure() is :report or @skip_known_terms() { :attempt } else { :end_job }
}

// Deals with a top job that has no terms left to fill. If it was the only job and it has found its
// goal, this returns the goal's cell.
fn Filler.end_job(edit self) -> Cell? fails Problem {
  proved require @stack.depth > 0
  claim if succeeds {
    if result is some(cell) {
      cell is not :unknown and @stack.goal() is some(goal) and cell == @pager().stored(goal)
    } else {
      @stack.depth > 0
    }
  }

  if @ahead.depth_to_return_to(@stack, @terms.pager) is some(depth) {
    @stack.pop_to(depth, edit @terms.replay)
    return none
  }

  cell = @terms.cell(@stack.top().goal)
  if cell is :unknown and @tries.has_skipped_goal(@stack) {
    _ = @stack.pop()
    @skip()
  } else if cell is :unknown {
    // The goal was computed, but its page was evicted while the job waited for another.
    @aim_at_goal()
  } else if @stack.depth == 1 {
    @stack.clear()
    return cell
  } else {
    @hand_down(cell)
  }

  none
}

// Begins a sweep, unless it would be too long. The try then starts afresh.
fn Filler.begin_sweep(edit self) {
  proved require @stack.depth > 0 and @sweep.is_due(@terms.pager)
  claim @stack.depth > 0

  if @sweep.begin(@terms.pager, @stack.first_goal()) { @restart(fills_on: true) }
}

// Does the next part of the sweep that's under way.
fn Filler.sweep_on<E>(
  edit self,
  budget: Budget?,
  formula: pure fn(Int, edit Terms) -> Int fails Fault | E,
) fails Problem | E {
  proved require @stack.depth > 0 and @sweep.is_under_way()
  claim @stack.depth > 0
  claim before Sweep.advance(budget: passed) { passed == budget }

  page = @sweep.advance(edit @terms, @stack.first_goal(), budget, formula) else return
  @note_stored(page)
}

// Moves the top job to its next unknown term, and returns whether it has one.
fn Filler.skip_known_terms(edit self) -> Bool {
  proved require @stack.has_next_term()
  claim @stack.depth > 0 and if result { @stack.has_next_term() }

  Job { cursor, end, .. } = @stack.top()
  next = @terms.first_unknown(cursor, end)
  if next != cursor { @aim(next, end) }
  next < end
}

// Has the top job fill the terms from `cursor` up to `end`, and forgets what it has read.
fn Filler.aim(edit self, cursor: Int, end: Int) {
  proved require @stack.depth > 0
  proved require @stack.layout.is_on_page(@stack.layout.page_of(@stack.top().goal), cursor, end)
  claim @stack.depth == old @stack.depth and @stack.top().goal == (old @stack).top().goal
  claim @stack.top().cursor == cursor and @stack.top().end == end

  @stack.aim(cursor, end)
  @terms.replay.forget_from(@stack.top().bookmark.start)
}

fn Filler.aim_at_goal(edit self) {
  proved require @stack.depth > 0
  claim @stack.depth > 0

  goal = @stack.top().goal
  @aim(goal, goal + 1)
}

// Ends the top job, and gives its goal's cell to the term that was waiting for it.
fn Filler.hand_down(edit self, cell: Cell) {
  proved require @stack.depth > 1 and Outcome.known(cell).is_within(@stack.layout)
  claim @stack.depth > 0

  done = @stack.top()
  if @stack.is_after_gap() and cell is :value(_) { fail Problem.too_deep }
  @terms.replay.forget_from(done.bookmark.start)
  wait = @stack.pop()

  // If jobs between the two were taken off, a failure is theirs too, but a value isn't.
  if done.goal != wait.term and cell is :value(_) {
    @stack.retrace(wait.term, edit @terms.replay) catch problem { @give_way(problem) }
  } else {
    @end_wait(wait, cell)
  }
}

// Gives the top job's next term the cell that it's waiting for. If that has failed, so has the
// term.
fn Filler.end_wait(edit self, wait: Wait, cell: Cell) {
  proved require @stack.has_next_term() and @stack.layout.has_term(wait.term)
  proved require Outcome.known(cell).is_within(@stack.layout)
  claim @stack.depth > 0

  Job { cursor, bookmark, .. } = @stack.top()
  layout = @pager().layout
  @terms.note_read(layout.page_of(cursor), layout.page_of(wait.term), cell)
  if cell is :value(value) {
    @terms.replay.record(bookmark, wait.reads, value)
    @ahead.begin(wait, @stack, edit @tries, @terms.pager)
  } else {
    @settle(cell, wait.work)
  }
}

// Stores the cell of the top job's next term, whose formula did this work, and moves past it.
//
// A page only gets a frame here, so a long chain of waiting jobs evicts nothing.
fn Filler.settle(edit self, cell: Cell, work: Int) {
  proved require @stack.has_next_term() and Outcome.known(cell).is_within(@stack.layout)
  claim @stack.depth > 0
  claim if @stack.has_next_term() { can_fill(@pager(), @stack.top().cursor, @stack.top().end) }

  Job { goal, cursor, end, .. } = @stack.top()
  proof @stack.layout.is_page_of(@stack.layout.page_of(goal), cursor)
  proof if cursor + 1 < end {
    @stack.layout.is_page_of(@stack.layout.page_of(goal), cursor + 1)
  }

  @terms.put(cursor, cell, work)
  @note_stored(@stack.layout.page_of(cursor))
  @aim(cursor + 1, end)
}

fn Filler.note_stored(edit self, page: Int) {
  proved require @stack.layout.has_page(page)

  @tries.skips.note_stored(page)
  @sweep.note_stored(page)
}

// Moves past the top job's next term, and leaves it unknown. If the goal does turn out to need it,
// it will get a job of its own.
fn Filler.skip(edit self) {
  proved require @stack.has_next_term()
  claim @stack.depth > 0

  Job { cursor, end, .. } = @stack.top()
  @tries.skips.note_skip(cursor, is_stored: @pager().holds(@stack.layout.page_of(cursor)))
  @aim(cursor + 1, end)
}

// Either computes or skips at least the top job's next term, or pushes a job for a term that it
// needs.
pub inline fn Filler.work_on_top_job<E>(
  edit self,
  budget: Budget?,
  formula: pure fn(Int, edit Terms) -> Int fails Fault | E,
) fails Problem | CircleOnStack | E {
  proved require @stack.has_next_term() and @pager().meter.is_under(budget, in_hand: 0)
  claim @stack.depth > 0
  claim if fails CircleOnStack(_) { @can_list_circle() }

  // These are the only functions that run the formula, here or in a sweep. `fill` tests the budget
  // for each term.
  claim before attempt(terms) { terms.pager.meter.is_under(budget, in_hand: 0) }
  claim before fill(budget: passed) { passed == budget }
  claim before attempt(terms) {
    if terms.is_peeking { old @tries.current is :strict }
  }

  claim before fill(terms) {
    if terms.is_peeking { old @tries.current is :strict }
  }

  term = @begin_attempt()
  match attempt(edit @terms, term, @stack.on_failure(), formula) {
    :known(cell) => {
      @settle(cell, @terms.work)
      Job { cursor, end, .. } = @stack.top()
      @terms.set_peeking(@tries.peeks(is_needed: false))
      if cursor < end { @aim(fill(edit @terms, cursor, end, budget, formula), end) }
    }
    :missing(other) => @wait_for(other)
  }
}

// Prepares for a logged attempt at the top job's next term, and returns that term.
fn Filler.begin_attempt(edit self) -> Int {
  proved require @stack.has_next_term()
  claim @pager().layout.has_term(result)

  Job { cursor, bookmark, .. } = @stack.top()
  @terms.begin(@pager().layout.page_of(cursor), bookmark)
  @terms.extent = Extent { reader: cursor, began: @pager().clock() }
  @terms.set_peeking(@tries.peeks(@stack.is_next_needed()))
  cursor
}

// Makes the top job wait for a term that its attempt found missing.
fn Filler.wait_for(edit self, term: Int) {
  proved require @stack.has_next_term() and @stack.layout.has_term(term)
  claim @stack.depth > 0
  claim if fails CircleOnStack(_) { @can_list_circle() }

  @sweep.note_fault(@stack.top().cursor, term, @terms.pager)
  wait = Wait { term, reads: @terms.logged_reads, work: @terms.work }
  if @stack.circle_closed_by(term) is some(lowest) { return @end_wait(wait, :failed(lowest)) }

  first = @tries.first_to_fill(term, @stack, @pager())
  if first is none and not @stack.is_next_needed() { return @skip() }

  if @ahead.cannot_wait_for(term, @stack) { return @give_way(:too_deep) }
  @ahead.note_fault(wait, @terms.extent, @stack, @terms.pager)

  // Pages that are only kept in case a chain goes on mustn't crowd out those that this term reads.
  if @stack.top().is_set_back(wait) { @terms.change_reprieves(:end) }

  // A job that's retraced relies on the terms that its page already has.
  if @tries.current.guards_memory { @terms.touch(@terms.page) }
  if @stack.is_full() and not @tries.current.makes_room { return @give_way(:too_deep) }
  @stack.push(wait, first, edit @terms.replay) catch problem { @give_way(problem) }
}
