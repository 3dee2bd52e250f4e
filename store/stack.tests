test "a full stack forgets some jobs' reads, and keeps those of the jobs that remain" {
  var replay = Replay(0, 8)
  var stack = Stack(Layout(64, 64), spare_depth: 7, replay: replay)
  stack.start(0, 0, 1, replay.bookmark(0), :mark)

  // Each term makes two reads, and then waits for the next term.
  for term in 0..8 {
    for number in 0..2 {
      replay.record(stack.top().bookmark, number, 10 * term + number)
    }

    stack.push(Wait { term: term + 1, reads: 2, work: 2 }, edit replay)
  }

  expect stack.jobs[..stack.depth].map(job => job.goal) == [0, 1, 2, 3, 6, 7, 8]
  expect replay.size == 12
  for job in stack.jobs[..stack.depth - 1] {
    for number in 0..2 {
      expect replay.recall(job.bookmark, number) == 10 * job.goal + number
    }
  }
}

// A later try may rescue a term that's wrongly refused, so this asks the job itself.
test "a term is only refused when it's set back without having got any further" (gains: [u8]) {
  var job = first_job(7, 7, 8, Bookmark {}, :mark), furthest = 8
  for gain in [0] + gains {
    furthest += 1 + Int(gain)
    for reads in [8, furthest] { job.begin_wait(Wait { term: 0, reads, work: 0 }) }
  }

  for reads in [8, furthest] { job.begin_wait(Wait { term: 0, reads, work: 0 }) }
  expect job.begin_wait(Wait { term: 0, reads: 8, work: 0 }) fails Problem.too_many_reads(7)
}
