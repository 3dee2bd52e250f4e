import pages { Options, Problem, Reference, Sequence, Terms }
import ./formulas { fibonacci, sum_of, tiny, total_at, triangular }

test "a term has the same value after its page has been dropped" {
  var sequence = Sequence(100, tiny)
  for n in [99, 3, 50, 99, 0, 51] { expect sequence.get(n, triangular) == n * (n + 1) / 2 }
  expect sequence.stats().drops > 0
}

const extremes = [Int.min_value(), Int.max_value(), 0, -1]

fn extreme(n: Int, edit _a: Terms) -> Int { extremes[n % 4] }

test "the lowest and highest values survive being dropped, and being saved" {
  disk_pages = each(0, 10)
  options = if disk_pages == 0 { tiny } else { Options { ..tiny, disk_pages, reload_cost: 0 } }
  var sequence = Sequence(40, options)
  for _ in 0..2 {
    var out = [7; 40]
    sequence.copy_terms(0, edit out, extreme)
    expect out == List.filled_by(40, n => extremes[n % 4])
  }

  for n in [0, 1] { expect sequence.get(n, extreme) == extremes[n] }
  stats = sequence.stats()
  expect if disk_pages == 0 { stats.drops > 0 } else { stats.terms_computed == 40 }
}

test "the formula isn't run past the term that's asked for" {
  var sequence = Sequence(1000)
  expect sequence.get(92, fibonacci) == 7_540_113_804_746_346_429
}

test "a chain of 200,000 faults doesn't overflow the program's stack" {
  var sequence = Sequence(200_000, Options { page_size: 1, memory_pages: 2, spare_depth: 0 })
  expect sequence.get(199_999, triangular) == 19_999_900_000
}

test "a term outside the sequence is refused" {
  length = each(0, 1, 10)
  term = each(-1, length, Int.max_value(), Int.min_value())
  var sequence = Sequence(length, tiny)
  expect sequence.get(term, triangular) fails Problem.no_such_term(term)
}

test "a formula that reads outside the sequence is reported" {
  reads = each(-1, 10, 11, 12, Int.max_value(), Int.min_value())
  var sequence = Sequence(10, tiny)
  expect sequence.get(9, (n, edit a) => if n == 9 {
    a.get(8) + a.get(reads)
  } else {
    n
  }) fails Problem.bad_reference(Reference { term: 9, reads })
}

// The number of steps that the 3n + 1 rule takes to reach 1.
fn collatz(n: Int, edit a: Terms) -> Int {
  if n <= 1 { 0 } else if n % 2 == 0 { 1 + a.get(n / 2) } else { 1 + a.get(3 * n + 1) }
}

test "a term may read a later one" {
  var sequence = Sequence(10_000, Options { page_size: 16, memory_pages: 8 })
  expect sequence.get(27, collatz) == 111
}

// Term 0 reads term 92, which is the last that doesn't panic.
test "the formula isn't run past the highest term that has been read" {
  var sequence = Sequence(1000, Options { page_size: each(4, 64), spare_depth: each(0, 1000) })
  expect sequence.get(0, (n, edit a) => match n {
    0 => a.get(92)
    2 => 1
    else => fibonacci(n, edit a)
  }) == 7_540_113_804_746_346_429
}

test "a chain of later terms that doesn't fit on the stack is reported" {
  var sequence = Sequence(100, Options { ..tiny, spare_depth: 5 })
  expect sequence.get(0, (n, edit a) => if n == 99 {
    0
  } else {
    a.get(n + 1) + 1
  }) fails Problem.too_deep
}

test "a formula that catches a fault can't store a wrong value" {
  var sequence = Sequence(100, tiny)
  expect sequence.get(99, (n, edit a) => if n == 0 {
    0
  } else {
    (a.get(n - 1) catch _ { -5 }) + 1
  }) == 99
}

// Terms 0 to 98 are their own numbers, and term 99 adds them up.
fn total(n: Int, edit a: Terms) -> Int { total_at(99, 100, n, edit a) }

test "a term can read more pages than memory holds" {
  var sequence = Sequence(100, Options { ..tiny, replay_size: 99 })
  expect sequence.get(99, total) == 4851
}

test "a term whose pages all fit in memory needs no replay" {
  var sequence = Sequence(100, Options { page_size: 4, memory_pages: 25, replay_size: 0 })
  expect sequence.get(99, total) == 4851
}

fn three_pages_back(n: Int, edit a: Terms) -> Int {
  if n < 12 { n } else { a.get(0) + a.get(5) + a.get(10) + a.get(n - 1) }
}

test "terms with a few reads each never run out of replay, however many are waiting" {
  var sequence = Sequence(1000, Options { ..tiny, spare_depth: 0, replay_size: 0 })
  expect sequence.get(999, three_pages_back) == 11 + 15 * 988
}

// The first 100 terms are a table. Each of the rest reads one entry ten times, and then the term
// before it.
fn table_then_previous(n: Int, edit a: Terms) -> Int {
  if n < 100 { return 1 }
  var sum = 0
  for _ in 0..10 { sum += a.get(n % 100) }
  sum + a.get(n - 1)
}

test "a term isn't refused just because a page that it read was evicted while it waited" {
  var sequence = Sequence(1000, Options { ..tiny, memory_pages: 8, replay_size: 100 })
  expect sequence.get(999, table_then_previous) == 1 + 10 * 900
}

// Term 1000 adds up a table of 16 terms, and then nine that are far apart on a chain.
fn table_then_far_terms(n: Int, edit a: Terms) -> Int {
  if n < 16 { return n }
  if n < 1000 { return a.get(n - 1) + 1 }
  sum_of(edit a, 0, 16) + sum_of(edit a, 100, 1000, stride: 100)
}

test "a term may fetch its evicted pages again many times, if it gets further each time" {
  options = Options {
    page_size: 4,
    memory_pages: 20,
    disk_pages: 256,
    reload_cost: 10,
    replay_size: 0,
  }

  var sequence = Sequence(1001, options)
  expect sequence.get(1000, table_then_far_terms) == 4620
}

test "a term that fits in neither memory nor the replay is reported, and doesn't loop forever" {
  var sequence = Sequence(100, Options { ..tiny, replay_size: 20 })
  expect sequence.get(99, total) fails Problem.too_many_reads(99)
  expect sequence.get(98, total) == 98
}

test "a run of terms is the same as each of them" {
  first = each(0..=14)
  var sequence = Sequence(14, tiny), out = List.filled(each(0..=14 - first), -1)
  sequence.copy_terms(first, edit out, triangular)
  expect out == List.filled_by(out.size, k => (first + k) * (first + k + 1) / 2)
}

test "the formula isn't run past the end of a run" {
  var sequence = Sequence(1000), out = [0; 93]
  sequence.copy_terms(0, edit out, fibonacci)
  expect out[92] == 7_540_113_804_746_346_429
}

test "a run that leaves the sequence is refused before anything is copied" {
  (first, missing) = each((-1, -1), (8, 10), (10, 10), (Int.max_value(), Int.max_value()))
  var sequence = Sequence(10, tiny), out = [-1; 3]
  expect sequence.copy_terms(first, edit out, triangular) fails Problem.no_such_term(missing)
  expect out == [-1; 3]
}
