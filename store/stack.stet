// The explicit stack. Each job on it is waiting for a term that the job above it will find.

import ./chain { Chain }
import ./layout { Layout }
import ./problem { Circle, Problem }
import ./replay { Bookmark, Replay, reads_per_job }

// An attempt that stopped at a missing term, after this many reads and this much work.
pub data Wait { term: Int, reads: Int, work: Int }

// A job finds its goal by filling the terms from `cursor` up to `end`, which are on one page.
pub data Job {
  goal: Int,
  cursor: Int,
  end: Int,
  // No job above this one fills ahead of need at or after this term.
  limit: Int,
  // What the term at the cursor has read so far.
  bookmark: Bookmark,
  // The last attempt at that term, if it has had one.
  wait: Wait? = none,
  // How many reads that term had made when it was last set back.
  peak: Int = 0,
  // The terms that are waiting for the goal, and the goal itself.
  chain: Chain,
  // What should happen if the goal fails.
  on_failure: OnFailure,
  // Whether jobs between this one and the one below it have been forgotten.
  is_after_gap: Bool = false,
}

// A term that fails is normally just marked, since the reader may not depend on it.
pub type OnFailure = mark | report

// Listing a circle takes memory, so that's left until the work has stopped.
pub data CircleOnStack {}

pub type Stack {
  pub readonly layout: Layout,
  // The capacity of the replay log that the bookmarks are in.
  pub readonly log_room: ProofOnly<Int>,
  jobs: List<Job>,
  pub readonly depth: Size = 0,
  // The first terms of the chain whose failure is to be reported, in case that's a circle.
  route: List<Int>,
  // How the first try at the goal ran out of room, if this is the second.
  refusal: Problem? = none,
}
  claim @depth <= @jobs.size and @layout.page_count <= @jobs.size and @route.size == @jobs.size
  claim every k in 0..@depth {
    @jobs[k].is_within(@layout) and @jobs[k].bookmark.start <= @log_room
  }
  claim every k in 0..@depth - 1 { @jobs[k].is_waiting() }
  // The stack never grows.
  claim every method {
    @jobs.size == old @jobs.size and @layout == old @layout and @log_room == old @log_room
  }
  claim every method except [start] { @goal() == (old self).goal() }

// Whether a job only names terms of the sequence, and only fills its goal's page.
pub spec fn Job.is_within(self, layout: Layout) -> Bool {
  layout.has_term(@goal)
    and layout.is_on_page(layout.page_of(@goal), @cursor, @end)
    and @chain.is_within(layout.length)
    and if @wait is some(wait) { layout.has_term(wait.term) }
}

pub spec fn Job.is_waiting(self) -> Bool { @wait is not none and @cursor < @end }

// The limit of a job that this one waits for.
fn Job.limit_above(self) -> Int { min(@limit, @cursor) }

fn Job.waits_for_later_term(self) -> Bool { @wait is some(wait) and wait.term >= @limit_above() }

// Whether an attempt got no further than the one before. That only happens if the log has
// overflowed, and a page that the term read has been evicted since.
pub fn Job.is_set_back(self, wait: Wait) -> Bool {
  @wait is some(last) and wait.reads <= last.reads
}

// Fetching its pages again is usually all that a term needs after a setback. So it's only refused
// if it's set back again without having got any further.
fn Job.begin_wait(edit self, wait: Wait) fails Problem {
  claim if succeeds { @wait == wait } else { @wait == old @wait }

  if @wait is some(last) and @is_set_back(wait) {
    if last.reads <= @peak { fail Problem.too_many_reads(@cursor) }
    @peak = last.reads
  }

  @wait = wait
}

// The term that all of the jobs are working toward.
pub spec fn Stack.goal(self) -> Int? { @jobs.first()?.goal }

// Whether the top job has a term left to compute.
pub spec fn Stack.has_next_term(self) -> Bool { @depth > 0 and @top().cursor < @top().end }

pub fn Stack.new(layout: Layout, spare_depth: Size, replay: Replay) -> Stack {
  claim result.layout == layout and result.log_room == replay.capacity()

  jobs = List.filled(layout.page_count + spare_depth, first_job(0, 0, 0, Bookmark {}, :mark))
  Stack { layout, log_room: proof_only(replay.capacity()), jobs, route: List.filled(jobs.size, 0) }
}

fn first_job(goal: Int, cursor: Int, end: Int, bookmark: Bookmark, on_failure: OnFailure) -> Job {
  Job { goal, cursor, end, limit: end, bookmark, chain: Chain(goal), on_failure }
}

pub fn Stack.top(self) -> read Job {
  proved require @depth > 0
  claim result.is_within(@layout) and result.bookmark.start <= @log_room
  claim if result.cursor < result.end { @layout.is_run(result.cursor, result.end) }

  @jobs[@depth - 1]
}

// Replaces whatever is on the stack with one job. If it says :report, it must be for a single term.
pub fn Stack.start(
  edit self,
  goal: Int,
  first: Int,
  end: Int,
  bookmark: Bookmark,
  on_failure: OnFailure,
) {
  proved require @layout.has_term(goal) and @layout.is_on_page(@layout.page_of(goal), first, end)
  proved require bookmark.start <= @log_room
  claim @depth == 1 and @goal() == goal

  @jobs[0] = first_job(goal, first, end, bookmark, on_failure)
  @route[0] = goal
  @depth = 1
  @refusal = none
}

// Starts a second try at the goal, after the first has run out of room. A term that the goal
// doesn't need may have taken that room, so this try doesn't fill pages ahead of need. If it runs
// out too, the first problem is the one to cure, so this fails with that.
pub fn Stack.start_again(edit self, take problem: Problem) fails Problem {
  proved require @depth > 0
  claim @depth > 0

  if @refusal.take() is some(first) { fail first }
  Job { goal, bookmark, on_failure, .. } = @jobs[0]
  @start(goal, goal, goal + 1, bookmark, on_failure)
  @refusal = problem
}

// Has the top job fill the terms from `cursor` up to `end`, and forgets its attempts.
pub fn Stack.aim(edit self, cursor: Int, end: Int) {
  proved require @depth > 0 and @layout.is_on_page(@layout.page_of(@top().goal), cursor, end)
  claim @depth == old @depth
    and identical(@top(), Job { ..(old self).top(), cursor, end, wait: none, peak: 0 })

  edit job = @jobs[@depth - 1]
  (job.cursor, job.end, job.wait, job.peak) = (cursor, end, none, 0)
}

// Returns the chain that ends at the top job's next term. Nothing is known to depend on a term
// that's only filled because it shares a page with the goal, so that starts a new chain.
fn Stack.chain(self) -> Chain {
  proved require @has_next_term()
  claim result.is_within(@layout.length)

  job = @top()
  if job.cursor == job.goal { job.chain } else { Chain(job.cursor) }
}

// Says what should happen if the top job's next term fails.
pub fn Stack.on_failure(self) -> OnFailure {
  proved require @has_next_term()

  job = @top()
  if job.cursor == job.goal { job.on_failure } else { :mark }
}

// If the top job's next term is seen to close a circle by reading `term`, returns the circle's
// lowest term. If that's the term whose failure is to be reported, it fails instead.
pub fn Stack.circle_closed_by(self, term: Int) -> Int? fails CircleOnStack {
  proved require @has_next_term() and @layout.has_term(term)
  claim if succeeds and result is some(lowest) { @layout.has_term(lowest) }

  lowest = try @chain().circle_closed_by(term)
  if @on_failure() is :report and term == @jobs[0].goal { fail CircleOnStack {} }
  lowest
}

// Lists the circle that the whole stack forms, after a CircleOnStack. One that's longer than the
// stack is listed by half a stack's worth of its terms.
pub fn Stack.circle(self) -> Circle {
  proved require @has_next_term()

  length = @chain().length
  listed = if length <= @route.size { length } else { @route.size.ceil_div(2) }
  Circle { terms: @route[..listed].list(), length }
}

// Makes the top job wait, and adds a job for the term that it has read.
//
// The job fills as much of the page as comes before every waiting term. A later term is computed
// alone, because its neighbors may need the terms that are waiting, or lead ever further ahead.
pub fn Stack.push(edit self, wait: Wait, edit replay: Replay) fails Problem {
  proved require @has_next_term() and @layout.has_term(wait.term) and replay.capacity() == @log_room
  claim @depth > 0 and replay.capacity() == @log_room

  (goal, page) = (wait.term, @layout.page_of(wait.term))
  limit = @top().limit_above()

  // Even a second try fills pages for a term with many reads. It's run again for each fault, so a
  // fault on each read would take quadratic time.
  may_fill_ahead = @refusal is none or wait.reads >= reads_per_job
  (cursor, end) = if goal < limit and may_fill_ahead {
    (@layout.first_term(page), min(@layout.end_term(page), limit))
  } else {
    (goal, goal + 1)
  }

  (chain, on_failure) = (@chain().followed_by(goal), @on_failure())
  @jobs[@depth - 1].begin_wait(wait)
  if @depth == @jobs.size { @forget_part_of_chain(edit replay) }
  if on_failure is :report and chain.length <= @route.size { @route[chain.length - 1] = goal }
  bookmark = replay.bookmark(@depth)
  @jobs[@depth] = Job { goal, cursor, end, limit, bookmark, chain, on_failure }
  @depth += 1
}

// Makes room on a full stack, by forgetting the third quarter of a chain.
//
// The chain may be a circle that's longer than the stack, as when term 0 reads the last term. If it
// is, or if it ends in any other failure, the forgotten terms fail too and needn't be returned to.
fn Stack.forget_part_of_chain(edit self, edit replay: Replay) {
  proved require @depth > 0 and @top().is_waiting() and replay.capacity() == @log_room
  claim @depth > 0 and @top().is_waiting() and replay.capacity() == @log_room
  claim if succeeds { @depth < old @depth }

  (head, length) = @chain_that_may_circle() else fail Problem.too_deep
  count = length / 4

  // The jobs above the gap move down, and so do their reads, or a long circle would fill the log.
  (gap, logged) = (head + 2 * count, replay.size)
  replay.forget_from(@jobs[gap].bookmark.start)
  for from in gap + count..@depth {
    invariant every k in 0..@depth {
      @jobs[k].is_within(@layout) and @jobs[k].bookmark.start <= @log_room and @jobs[k].is_waiting()
    }

    (job, bookmark) = (@jobs[from], replay.bookmark(from - count))
    end = if from + 1 < @depth { @jobs[from + 1].bookmark.start } else { logged }
    replay.move_down(bookmark, job.bookmark.start, end)
    @jobs[from - count] = Job { ..job, bookmark }
  }

  @jobs[gap].is_after_gap = true
  @depth -= count
}

// Returns the first job and the length of the highest chain that has a quarter to spare.
//
// A circle has to read a later term, and the jobs above the last such read are likely to be filling
// ordinary pages that it needs. They have to be returned to, so they aren't counted. But a second
// try takes an entry for each term, so it may fill the stack before it gets to that read.
fn Stack.chain_that_may_circle(self) -> (Size, Size)? {
  claim if result is some((head, length)) { length >= 4 and head + length <= @depth }

  is_last_chance = @refusal is some(:too_deep)
  var length = 0
  for at in reverse 0..@depth {
    job = @jobs[at]
    if length > 0 or is_last_chance or job.waits_for_later_term() { length += 1 }
    if at == 0 or job.cursor != job.goal {
      if length >= 4 { return (at, length) }
      length = 0
    }
  }

  none
}

// Ends the top job, and returns what the one below it was waiting for.
pub fn Stack.pop(edit self) -> Wait {
  proved require @depth > 1
  claim @has_next_term() and @layout.has_term(result.term)

  @depth -= 1
  @top().wait else never
}
