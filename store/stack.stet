// The explicit stack. Each job below the top one has a term that faulted, and the job above it is
// usually finding the term that was missing. There are two exceptions. If the stack has been full,
// the jobs between them may have been taken off. And a job that reads ahead fills terms that
// nothing is waiting for.

import ./chain { Chain }
import ./layout { Layout }
import ./problem { Circle, Problem }
import ./replay { Bookmark, Replay }

// A chain counts as long once it has made this many reads of earlier terms in a row.
const long_chain_reads = 1024

// A term that may not be needed can't wait for a later one after this many reads.
const most_unneeded_reads = 1024

type EarlierReads = u16 where it <= long_chain_reads

// An attempt that stopped at a missing term, after this many reads and this much work.
pub data Wait { term: Int, reads: Int, work: Int }

// A job finds its goal by filling the terms from `cursor` up to `end`, which are on one page.
pub data Job {
  goal: Int,
  cursor: Int,
  end: Int,
  // This job doesn't fill ahead of need at or after this term.
  limit: Int,
  // How many reads of earlier terms in a row have led to the goal, as far as that matters.
  earlier_reads: EarlierReads = 0,
  // What the term at the cursor has read so far.
  bookmark: Bookmark,
  // The last attempt at that term, if it has had one.
  wait: Wait? = none,
  // How many reads that term had made when it was last set back.
  peak: Int = 0,
  // How often the way to the term that it's waiting for has been retraced.
  retraces: Int = 0,
  // The terms that are waiting for the goal, and the goal itself.
  chain: Chain,
  // What should happen if the goal fails.
  on_failure: OnFailure,
  // Whether the first job's goal is known to depend on this one's.
  is_needed: Bool = true,
}

// A term that fails is normally just marked, since the reader may not depend on it.
pub type OnFailure = mark | report

// Listing a circle takes memory, so that's left until the work has stopped.
pub data CircleOnStack {}

pub type Stack {
  pub readonly layout: Layout,
  // The capacity of the replay log that the bookmarks are in.
  pub readonly log_room: ProofOnly<Int>,
  jobs: List<Job>,
  pub readonly depth: Size = 0,
  // The jobs below this one have been found not to be retraceable. That never covers the top job,
  // which is the only one that changes.
  packed: Size = 0,
  // Whether jobs that can't be retraced have been forgotten, between the first two.
  has_gap: Bool = false,
  has_been_full: Bool = false,
  // The first terms of the chain whose failure is to be reported, in case that's a circle.
  route: List<Int>,
}
  claim @depth <= @jobs.size and @layout.page_count <= @route.size and @jobs.size == @route.size + 1
  claim every k in 0..@depth {
    @jobs[k].is_within(@layout) and @jobs[k].bookmark.start <= @log_room
  }
  claim every k in 0..@depth - 1 { @jobs[k].is_waiting() }
  // The stack never grows.
  claim every method {
    @jobs.size == old @jobs.size and @layout == old @layout and @log_room == old @log_room
  }
  claim every method except [start, move_goal] { @goal() == (old self).goal() }

// Whether a job only names terms of the sequence, and only fills its goal's page.
pub spec fn Job.is_within(self, layout: Layout) -> Bool {
  layout.has_term(@goal)
    and layout.is_on_page(layout.page_of(@goal), @cursor, @end)
    and @chain.is_within(layout.length)
    and if @wait is some(wait) { layout.has_term(wait.term) }
}

pub spec fn Job.is_waiting(self) -> Bool { @wait is not none and @cursor < @end }

// The usual limit of a job that this one waits for.
fn Job.limit_above(self) -> Int { min(@limit, @cursor) }

// Whether the log has room for each read so far, and for the one that's waiting.
fn Job.has_logged_all_reads(self) -> Bool {
  @wait is some(wait) and wait.reads < @bookmark.end - @bookmark.start
}

fn Job.waits_for_later_term(self) -> Bool { @wait is some(wait) and wait.term >= @cursor }

// Whether the goal is waiting for an earlier term of its own page. If so, the job can be taken off
// the stack. Once that term is stored, the goal can be started again, and will get further.
fn Job.can_be_retraced(self, layout: Layout) -> Bool {
  wait = @wait else return false
  @cursor == @goal and wait.term < @goal and layout.page_of(wait.term) == layout.page_of(@goal)
}

// Whether an attempt got no further than the one before. That only happens if the log has
// overflowed, and a page that the term read has been evicted since.
pub fn Job.is_set_back(self, wait: Wait) -> Bool {
  @wait is some(last) and wait.reads <= last.reads
}

// Fetching its pages again is usually all that a term needs after a setback. So it's only refused
// if it's set back again without having got any further.
fn Job.begin_wait(edit self, wait: Wait) fails Problem {
  claim if succeeds { @wait == wait } else { @wait == old @wait }

  // A term is only refused if it has got no further than at an earlier setback.
  claim if fails {
    old @wait is some(last) and wait.reads <= last.reads <= old @peak
  }

  claim @peak == old @peak or old @wait is some(last) and @peak == last.reads

  if @wait is some(last) and @is_set_back(wait) {
    if last.reads <= @peak { fail Problem.too_many_reads(@cursor) }
    @peak = last.reads
  }

  @wait = wait
  @retraces = 0
}

// The term that all of the jobs are working toward.
pub spec fn Stack.goal(self) -> Int? { @jobs.first()?.goal }

// Whether the top job has a term left to compute.
pub spec fn Stack.has_next_term(self) -> Bool { @depth > 0 and @top().cursor < @top().end }

pub fn Stack.new(layout: Layout, spare_depth: Size, replay: Replay) -> Stack {
  claim result.layout == layout and result.log_room == replay.capacity()

  // The first job can't be taken off, so it has an entry beyond those that a read is promised.
  route = List.filled(layout.page_count + spare_depth, 0)
  jobs = List.filled(route.size + 1, Job(0, 0, 0, Bookmark {}, :mark))
  Stack { layout, log_room: proof_only(replay.capacity()), jobs, route }
}

// A job whose goal begins a chain of its own, since no term is waiting for it.
fn Job.new(goal: Int, cursor: Int, end: Int, bookmark: Bookmark, on_failure: OnFailure) -> Job {
  Job { goal, cursor, end, limit: end, bookmark, chain: Chain(goal), on_failure }
}

pub fn Stack.top(self) -> read Job {
  proved require @depth > 0
  claim result.is_within(@layout) and result.bookmark.start <= @log_room
  claim if result.cursor < result.end { @layout.is_run(result.cursor, result.end) }

  @jobs[@depth - 1]
}

pub fn Stack.first_goal(self) -> Int {
  proved require @depth > 0
  claim @layout.has_term(result)

  @jobs[0].goal
}

// Replaces whatever is on the stack with one job. If it says :report, it must be for a single term.
pub fn Stack.start(
  edit self,
  goal: Int,
  first: Int,
  end: Int,
  bookmark: Bookmark,
  on_failure: OnFailure,
) {
  proved require @layout.has_term(goal) and @layout.is_on_page(@layout.page_of(goal), first, end)
  proved require bookmark.start <= @log_room
  claim @depth == 1 and @goal() == goal and @is_reporting() == (on_failure is :report)
  claim @top().cursor == first and @top().end == end

  @jobs[0] = Job(goal, first, end, bookmark, on_failure)
  @route[0] = goal
  (@depth, @packed, @has_gap, @has_been_full) = (1, 0, false, false)
}

pub fn Stack.clear(edit self) { @depth = 0 }

// Leaves just the first job, which fills its page again. It goes on past its goal if `fills_on` is
// set and it was going to.
pub fn Stack.unwind(edit self, fills_on: Bool) {
  proved require @depth > 0
  claim @depth == 1

  Job { goal, end, bookmark, on_failure, .. } = @jobs[0]
  first = if on_failure is :report { goal } else { @layout.first_term(@layout.page_of(goal)) }
  @start(goal, first, if fills_on { max(end, goal + 1) } else { goal + 1 }, bookmark, on_failure)
}

// Makes a term the goal, if the first job was going to fill it anyway, and returns whether it's the
// goal now. That lets a run hand over its first terms at a pause, and keep its work on the next.
//
// The other jobs may then be wrong about being needed. But that only decides refusals on the later
// tries, and those fill nothing past the goal.
pub fn Stack.move_goal(edit self, term: Int) -> Bool {
  claim if result { @depth > 0 and @goal() == term }

  if @depth == 0 { return false }
  edit job = @jobs[0]
  if job.goal < term < job.end { (job.goal, job.chain) = (term, Chain(term)) }
  job.goal == term
}

// Has the top job fill the terms from `cursor` up to `end`, and forgets its attempts.
pub fn Stack.aim(edit self, cursor: Int, end: Int) {
  proved require @depth > 0 and @layout.is_on_page(@layout.page_of(@top().goal), cursor, end)
  claim @depth == old @depth
    and identical(@top(), Job { ..(old self).top(), cursor, end, wait: none, peak: 0 })

  edit job = @jobs[@depth - 1]
  (job.cursor, job.end, job.wait, job.peak) = (cursor, end, none, 0)
}

// Returns the chain that ends at the top job's next term. Nothing is known to depend on a term
// that's only filled because it shares a page with the goal, so that starts a new chain.
fn Stack.chain(self) -> Chain {
  proved require @has_next_term()
  claim result.is_within(@layout.length)

  job = @top()
  if job.cursor == job.goal { job.chain } else { Chain(job.cursor) }
}

// Whether the first job's goal is known to depend on the top job's next term.
pub fn Stack.is_next_needed(self) -> Bool {
  proved require @depth > 0

  @top().is_needed and @top().cursor == @top().goal
}

// Whether the first job's goal is known to fail, and the jobs are finding out how.
pub fn Stack.is_reporting(self) -> Bool { @depth > 0 and @jobs[0].on_failure is :report }

// Whether the jobs that were waiting for the top one have been forgotten for good.
pub fn Stack.is_after_gap(self) -> Bool { @has_gap and @depth == 2 }

// Says what should happen if the top job's next term fails.
pub fn Stack.on_failure(self) -> OnFailure {
  proved require @has_next_term()

  job = @top()
  if job.cursor == job.goal { job.on_failure } else { :mark }
}

// If the top job's next term is seen to close a circle by reading `term`, returns the circle's
// lowest term. If that's the term whose failure is to be reported, it fails instead.
pub fn Stack.circle_closed_by(self, term: Int) -> Int? fails CircleOnStack {
  proved require @has_next_term() and @layout.has_term(term)
  claim if succeeds and result is some(lowest) { @layout.has_term(lowest) }

  lowest = try @chain().circle_closed_by(term)
  if @on_failure() is :report and term == @jobs[0].goal { fail CircleOnStack {} }
  lowest
}

// Lists the circle that the whole stack forms, after a CircleOnStack. One that's longer than the
// stack is listed by half a stack's worth of its terms.
pub fn Stack.circle(self) -> Circle {
  proved require @has_next_term()

  length = @chain().length
  listed = if length <= @route.size { length } else { @route.size.ceil_div(2) }
  Circle { terms: @route[..listed].list(), length }
}

// Makes the top job wait, and adds a job for the term that it has read. If `first` is given, that
// job may fill its page from there on.
pub inline fn Stack.push(edit self, wait: Wait, first: Int?, edit replay: Replay) fails Problem {
  proved require @has_next_term() and @layout.has_term(wait.term) and replay.capacity() == @log_room
  proved require if first is some(term) {
    @layout.is_on_page(@layout.page_of(wait.term), term, wait.term + 1)
  }

  claim @depth > 0 and replay.capacity() == @log_room
  claim if fails { @has_next_term() }

  // A term that has read this much may go on through the rest of the sequence, and have it all
  // computed. That's only worth it if the term is needed.
  if wait.reads >= most_unneeded_reads
      and wait.term >= @top().limit_above()
      and not @is_next_needed() {
    fail Problem.too_many_reads(@top().cursor)
  }

  @jobs[@depth - 1].begin_wait(wait)
  @add_job(wait.term, first, edit replay)
}

pub fn Stack.is_full(self) -> Bool { @depth == @jobs.size }

// Whether each job below the top one can replay all that it has read, and so needs none of its
// pages.
pub fn Stack.has_logged_waiting_reads(self) -> Bool {
  proved require @depth > 0

  not @has_been_full and @jobs[..@depth - 1].all(job => job.has_logged_all_reads())
}

// Adds a job that fills the terms from `first` up to `end`, though none is waiting for them.
// Returns false if there's no room.
pub fn Stack.add_run(edit self, first: Int, end: Int, replay: Replay) -> Bool {
  proved require @depth > 0 and @layout.is_run(first, end) and replay.capacity() == @log_room
  claim @depth > 0

  if @is_full() or @top().wait is none or @top().cursor >= @top().end { return false }
  job = Job(first, first, end, replay.bookmark(@depth), :mark)
  @jobs[@depth] = Job { ..job, limit: @top().limit_above(), is_needed: false }
  @depth += 1
  true
}

// Adds a job again for the goal that the top job is waiting for, after the first one was taken off
// and an earlier term of its page has been stored.
//
// That's one more term of the page each time, unless the page keeps being evicted.
pub fn Stack.retrace(edit self, goal: Int, edit replay: Replay) fails Problem {
  proved require @has_next_term() and @top().is_waiting() and @layout.has_term(goal)
  proved require replay.capacity() == @log_room
  claim @depth > 0 and replay.capacity() == @log_room
  claim if fails { @has_next_term() }

  if @top().retraces >= @layout.page_size { fail Problem.too_deep }
  @jobs[@depth - 1].retraces += 1
  @add_job(goal, none, edit replay)
}

// The job fills no further than comes before every waiting term. A later term is computed alone,
// because its neighbors may need the terms that are waiting, or lead ever further ahead.
//
// But if that leads to a long chain of earlier terms, filling pages is far faster, so it starts
// again. A chain that's to be reported stays as it is, since a circle is followed term by term.
inline fn Stack.add_job(edit self, goal: Int, first: Int?, edit replay: Replay) fails Problem {
  proved require @has_next_term() and @top().is_waiting() and @layout.has_term(goal)
  proved require replay.capacity() == @log_room
  proved require if first is some(term) {
    @layout.is_on_page(@layout.page_of(goal), term, goal + 1)
  }

  claim @depth > 0 and replay.capacity() == @log_room
  claim if fails { @has_next_term() }

  reader = @top().cursor
  earlier_reads = if goal < reader { min(@top().earlier_reads + 1, long_chain_reads) } else { 0 }
  is_long_chain = earlier_reads >= @long_chain() and @on_failure() is :mark
  limit = if is_long_chain { reader } else { @top().limit_above() }
  (cursor, end) = if first is some(term) and goal < limit {
    (term, min(@layout.end_term(@layout.page_of(goal)), limit))
  } else {
    (goal, goal + 1)
  }

  (chain, on_failure, is_needed) = (@chain().followed_by(goal), @on_failure(), @is_next_needed())
  if @is_full() { @make_room(edit replay) }
  if on_failure is :report and chain.length <= @route.size { @route[chain.length - 1] = goal }
  bookmark = replay.bookmark(@depth)
  @jobs[@depth] = Job {
    goal,
    cursor,
    end,
    limit,
    earlier_reads,
    bookmark,
    chain,
    on_failure,
    is_needed,
  }

  @depth += 1
}

// On a small stack, a chain has to count as long before it runs out of room.
fn Stack.long_chain(self) -> Int { min(long_chain_reads, @jobs.size.ceil_div(2)) }

// Makes room on a full stack.
//
// Once the jobs that can be retraced are off, a chain of earlier terms has one entry for each page.
// If that frees nothing, the chain may be a circle that's longer than the stack. If it is, or if it
// ends in any other failure, its terms all fail and needn't be returned to. So this forgets some,
// but spares those after its last read of a later term, which may be an ordinary chain.
fn Stack.make_room(edit self, edit replay: Replay) fails Problem {
  proved require @depth > 1 and @top().is_waiting() and replay.capacity() == @log_room
  claim @depth > 0 and @top().is_waiting() and replay.capacity() == @log_room
  claim if succeeds { @depth < @jobs.size }

  @has_been_full = true

  // The job after a gap has to stay, since no job is waiting for it that could retrace it.
  first = max(@packed, if @has_gap { 2 } else { 1 })
  @packed = @depth - 1
  for at in first..@depth {
    if @jobs[at].can_be_retraced(@layout) { return @take_off(at, 1, edit replay) }
  }

  if not @is_next_needed() { fail Problem.too_deep }

  last = @jobs[..@depth].find_last_where(job => job.waits_for_later_term()) else 0
  @take_off(1, max(1, (last + 1) / 2), edit replay)
  @has_gap = true
}

// Takes off `count` jobs from `first` on, and any above them that can be retraced. The rest move
// down, and so do their reads, or a long circle would fill the log.
fn Stack.take_off(edit self, first: Size, count: Size, edit replay: Replay) {
  proved require 0 < first < @depth and first + count <= @depth
  proved require @top().is_waiting() and replay.capacity() == @log_room
  claim 0 < @depth <= old @depth - count and @top().is_waiting() and replay.capacity() == @log_room

  logged = replay.size
  replay.forget_from(@jobs[first].bookmark.start)
  var to = first
  for from in first + count..@depth {
    invariant every k in 0..@depth {
      @jobs[k].is_within(@layout) and @jobs[k].bookmark.start <= @log_room and @jobs[k].is_waiting()
    }

    if @jobs[from].can_be_retraced(@layout) { continue }
    (job, bookmark) = (@jobs[from], replay.bookmark(to))
    end = if from + 1 < @depth { @jobs[from + 1].bookmark.start } else { logged }
    replay.move_down(bookmark, job.bookmark.start, end)
    @jobs[to] = Job { ..job, bookmark }
    to += 1
  }

  (@depth, @packed) = (to, to - 1)
}

// Ends the jobs above a depth, and forgets their reads.
pub fn Stack.pop_to(edit self, depth: Int, edit replay: Replay) {
  proved require depth > 0 and @depth > 0 and replay.capacity() == @log_room
  claim @depth > 0 and if (old self).has_next_term() { @has_next_term() }
  claim replay.capacity() == @log_room

  while @depth > depth {
    replay.forget_from(@top().bookmark.start)
    _ = @pop()
  }
}

// Ends the top job, and returns what the one below it was waiting for.
pub fn Stack.pop(edit self) -> Wait {
  proved require @depth > 1
  claim @has_next_term() and @top().is_waiting() and @layout.has_term(result.term)

  if @is_after_gap() { @has_gap = false }
  @depth -= 1
  @packed = min(@packed, @depth - 1)
  @top().wait else never
}
