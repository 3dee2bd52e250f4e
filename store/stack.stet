// The explicit stack. Each job on it is waiting for a term that the job above it will find.

import ./problem { Problem }
import ./replay { Bookmark }

// A job finds its goal by filling the terms from `cursor` up to `end`, which are on one page.
pub data Job {
  goal: Int,
  cursor: Int,
  end: Int,
  // No job above this one fills ahead of need at or after this term.
  limit: Int,
  // What the term at the cursor has read so far.
  bookmark: Bookmark,
}

// A term that fails is normally just marked, since the reader may not depend on it.
pub type OnFailure = mark | report

pub type Stack { jobs: List<Job>, pub readonly depth: Size = 0, first_job: OnFailure = :mark }

pub fn Stack.new(capacity: Size) -> Stack {
  unused = Job { goal: 0, cursor: 0, end: 0, limit: 0, bookmark: Bookmark { start: 0 } }
  Stack { jobs: List.filled(capacity, unused) }
}

pub fn Stack.top(self) -> edit Job fails nothing { @jobs[@depth - 1] }

// Replaces whatever is on the stack with one job.
pub fn Stack.start(edit self, goal: Int, first: Int, end: Int, on_failure: OnFailure) {
  @jobs[0] = Job { goal, cursor: first, end, limit: end, bookmark: Bookmark { start: 0 } }
  @depth = 1
  @first_job = on_failure
}

// Says what should happen if the top job's next term fails.
pub fn Stack.on_failure(self) -> OnFailure {
  if @depth == 1 { @first_job } else { :mark }
}

// Adds a job for a term that the top job has read. Its page runs from `page_start` to `page_end`.
//
// The job fills as much of the page as comes before every waiting term. A later term is computed
// alone, because its neighbors may need the terms that are waiting, or lead ever further ahead.
pub fn Stack.push(edit self, goal: Int, page_start: Int, page_end: Int, log_start: Size) {
  limit = min(@top().limit, @top().cursor)
  (cursor, end) = if goal < limit { (page_start, min(page_end, limit)) } else { (goal, goal + 1) }
  if @depth == @jobs.size { fail Problem.too_deep }
  @jobs[@depth] = Job { goal, cursor, end, limit, bookmark: Bookmark { start: log_start } }
  @depth += 1
}

pub fn Stack.pop(edit self) { @depth -= 1 }
