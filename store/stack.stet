// The explicit stack. Each job on it is waiting for a term that the job above it will find.

import ./chain { Chain }
import ./problem { Circle, Problem }
import ./replay { Bookmark, Replay }

// An attempt that stopped at a missing term, after this many reads and this much work.
pub data Wait { term: Int, reads: Int, work: Int }

// A job finds its goal by filling the terms from `cursor` up to `end`, which are on one page.
pub data Job {
  goal: Int,
  cursor: Int,
  end: Int,
  // No job above this one fills ahead of need at or after this term.
  limit: Int,
  // What the term at the cursor has read so far.
  bookmark: Bookmark,
  // The last attempt at that term, if it has had one.
  wait: Wait? = none,
  // The terms that are waiting for the goal, and the goal itself.
  chain: Chain,
  // Whether jobs between this one and the one below it have been forgotten.
  is_after_gap: Bool = false,
}

// A term that fails is normally just marked, since the reader may not depend on it.
pub type OnFailure = mark | report

// Listing a circle takes memory, so that's left until the work has stopped.
pub data CircleOnStack {}

pub type Stack { jobs: List<Job>, pub readonly depth: Size = 0, mode: OnFailure = :mark }

pub fn Stack.new(capacity: Size) -> Stack {
  Stack { jobs: List.filled(capacity, first_job(0, 0, 0, Bookmark {})) }
}

fn first_job(goal: Int, cursor: Int, end: Int, bookmark: Bookmark) -> Job {
  Job { goal, cursor, end, limit: end, bookmark, chain: Chain(0, goal) }
}

pub fn Stack.top(self) -> edit Job fails nothing { @jobs[@depth - 1] }

// Replaces whatever is on the stack with one job. If it says :report, it must be for a single term.
pub fn Stack.start(
  edit self,
  goal: Int,
  first: Int,
  end: Int,
  bookmark: Bookmark,
  on_failure: OnFailure,
) {
  @jobs[0] = first_job(goal, first, end, bookmark)
  @depth = 1
  @mode = on_failure
}

// Returns the chain that ends at the top job's next term. Nothing is known to depend on a term
// that's only filled because it shares a page with the goal, so that starts a new chain.
fn Stack.chain(self) -> Chain {
  job = @top()
  if job.cursor == job.goal { job.chain } else { Chain(@depth - 1, job.cursor) }
}

// Says what should happen if the top job's next term fails.
pub fn Stack.on_failure(self) -> OnFailure {
  if @mode is :report and @chain().head == 0 { :report } else { :mark }
}

// If the top job's next term is seen to close a circle by reading `term`, returns the circle's
// lowest term. If that's the term whose failure is to be reported, it fails instead.
pub fn Stack.circle_closed_by(self, term: Int) -> Int? fails CircleOnStack {
  lowest = try @chain().circle_closed_by(term)
  if @on_failure() is :report and term == @jobs[0].goal { fail CircleOnStack {} }
  lowest
}

// Lists the circle that the whole stack forms, after a CircleOnStack.
pub fn Stack.circle(self) -> Circle {
  listed = @jobs[..@depth].find_where(job => job.is_after_gap) else @depth
  Circle { terms: @jobs[..listed].map(job => job.goal), length: @chain().length }
}

// Adds a job for a term that the top job has read. Its page runs from `page_start` to `page_end`.
//
// The job fills as much of the page as comes before every waiting term. A later term is computed
// alone, because its neighbors may need the terms that are waiting, or lead ever further ahead.
pub fn Stack.push(edit self, goal: Int, page_start: Int, page_end: Int, edit replay: Replay) {
  limit = min(@top().limit, @top().cursor)
  (cursor, end) = if goal < limit { (page_start, min(page_end, limit)) } else { (goal, goal + 1) }
  chain = @chain().followed_by(goal)
  if @depth == @jobs.size { @forget_part_of_chain(edit replay) }
  @jobs[@depth] = Job { goal, cursor, end, limit, bookmark: replay.bookmark(@depth), chain }
  @depth += 1
}

// Makes room on a full stack, by forgetting the third quarter of the top chain.
//
// The chain may be a circle that's longer than the stack, as when term 0 reads the last term. If it
// is, or if it ends in any other failure, the forgotten terms fail too and needn't be returned to.
fn Stack.forget_part_of_chain(edit self, edit replay: Replay) {
  head = @chain().head
  count = (@depth - head) / 4
  if count == 0 { fail Problem.too_deep }

  // The jobs above the gap move down, and so do their reads, or a long circle would fill the log.
  (gap, logged) = (head + 2 * count, replay.size)
  replay.forget_from(@jobs[gap].bookmark.start)
  for from in gap + count..@depth {
    (job, bookmark) = (@jobs[from], replay.bookmark(from - count))
    end = if from + 1 < @depth { @jobs[from + 1].bookmark.start } else { logged }
    replay.move_down(bookmark, job.bookmark.start, end)
    @jobs[from - count] = Job { ..job, bookmark }
  }

  @jobs[gap].is_after_gap = true
  @depth -= count
}

pub fn Stack.pop(edit self) { @depth -= 1 }
