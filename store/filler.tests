// The later tries are hard to reach from outside, and a mistake in them often only costs time.

import ./tries { Try }

// Gives way until a read of `term` is on the try that's wanted.
fn Filler.start_try(edit self, term: Int, wanted: Try) {
  _ = @start_filling(term, term + 1)
  while @tries.current != wanted {
    @aim_at_goal()
    @give_way(:too_deep)
  }
}

fn Filler.compute(edit self, term: Int, formula: pure fn(Int, edit Terms) -> Int fails Fault) {
  @begin_call(Effort {}, keeps_jobs: false)
  _ = @start_filling(term, term + 1)
  expect @finish(term, none, formula) is not none
}

fn Filler.first_to_fill(self, term: Int) -> Int? { @tries.first_to_fill(term, @stack, @pager()) }

// Terms 12 and 14 read page 0. The others read nothing.
fn reads_page_0(n: Int, edit a: Terms) -> Int {
  if n == 12 or n == 14 { a.get(0) } else { n }
}

test "the last try reloads nothing for a term that isn't needed" {
  var filler = Filler(Layout(16, 4), Options { memory_pages: 2, reload_cost: 0 })
  for n in [3, 7, 11] { filler.compute(n, reads_page_0) }
  filler.start_try(15, :strict)
  expect filler.run(none, reads_page_0) == :value(15)
  expect filler.pager().stats.reloads == 0 and filler.pager().needs_reload(0)
}

test "the last try evicts what earlier ones left behind before anything that it needs" {
  var filler = Filler(Layout(64, 4), Options { memory_pages: 3, disk_pages: 0 })
  for n in [3, 11, 19] { filler.compute(n, (k, edit _a) => k) }
  filler.start_try(63, :strict)
  expect filler.run(none, (k, edit a) => if k == 63 { a.get(40) + a.get(44) } else { k })
    == :value(84)
  expect [10, 11, 15].all(page => filler.pager().holds(page))
}

test "a page is filled again past its skipped terms, or in full if it has been dropped" {
  var filler = Filler(Layout(64, 4), Options { memory_pages: 2, disk_pages: 0 })

  // Term 0 is skipped, and then term 1 is stored.
  filler.start_try(2, :wary)
  filler.skip()
  expect filler.first_to_fill(0) is none
  filler.settle(:value(1), work: 0)

  // From here on, the reader is a term that isn't known to be needed.
  filler.stack.start(63, 60, 64, filler.terms.replay.bookmark(0), :mark)
  expect filler.first_to_fill(0) is none and filler.first_to_fill(3) == 1

  for n in [4, 8] { filler.terms.put(n, :value(n), work: 0) }
  expect filler.first_to_fill(0) == 0

  // A needed term gets it alone.
  filler.aim_at_goal()
  expect filler.first_to_fill(0) is none

  // Another read knows nothing of this one's skips.
  filler.start_try(63, :wary)
  filler.aim_at_goal()
  expect filler.first_to_fill(0) == 0
}
