const done = -1

// Starts a stack of eight entries. At each step, the top term makes two reads and
// then waits for the given term, or else it's done. Returns the goals that are left on the stack,
// having checked that their reads are too.
fn goals_left(goal: Int, steps: [Int]) -> List<Int> {
  var replay = Replay(0, 8)
  var stack = Stack(Layout(64, 16), spare_depth: 3, replay: replay)
  stack.start(goal, goal, goal + 1, replay.bookmark(0), :mark)
  for term in steps {
    replay.forget_from(stack.top().bookmark.start)
    if term == done {
      _ = stack.pop()
      stack.aim(stack.top().goal, stack.top().goal + 1)
      continue
    }

    for number in 0..2 {
      replay.record(stack.top().bookmark, number, 10 * stack.top().goal + number)
    }

    stack.push(Wait { term, reads: 2, work: 2 }, none, edit replay)
  }

  expect replay.size == 2 * (stack.depth - 1)
  for job in stack.jobs[..stack.depth - 1] {
    for number in 0..2 {
      expect replay.recall(job.bookmark, number) == 10 * job.goal + number
    }
  }

  stack.jobs[..stack.depth].map(job => job.goal)
}

test "a full stack forgets some jobs' reads, and keeps those of the jobs that remain" {
  expect goals_left(0, [1, 2, 3, 4, 5, 6, 7, 8]) == [0, 5, 6, 7, 8]
}

test "a full stack keeps one job for each page of a chain of earlier terms" {
  expect goals_left(0, [34, 33, 32, 17, 16, 15, 14, 13]) == [0, 32, 16, 13]
}

test "a job that was kept is taken off once it's waiting for its own page" {
  expect goals_left(0, [35, 20, 15, 14, 13, 12, 11, 10, done, done, 34, 40, 41, 42, 43, 44, 45])
    == [0, 34, 40, 41, 42, 43, 44, 45]
}

test "the job after a gap is never taken off, since nothing could retrace it" {
  expect goals_left(0, [
    21,
    22,
    23,
    24,
    25,
    26,
    27,
    28,
    done,
    done,
    done,
    20,
    19,
    18,
    17,
    16,
    15,
    14,
  ]) == [0, 25, 16, 14]
}

// A later try may rescue a term that's wrongly refused, so this asks the job itself.
test "a term is only refused when it's set back without having got any further" (gains: [u8]) {
  var job = Job(7, 7, 8, Bookmark {}, :mark), furthest = 8
  for gain in [0] + gains {
    furthest += 1 + Int(gain)
    for reads in [8, furthest] { job.begin_wait(Wait { term: 0, reads, work: 0 }) }
  }

  for reads in [8, furthest] { job.begin_wait(Wait { term: 0, reads, work: 0 }) }
  expect job.begin_wait(Wait { term: 0, reads: 8, work: 0 }) fails Problem.too_many_reads(7)
}
