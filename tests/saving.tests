import pages { Fault, Options, Sequence, Terms }
import ./formulas { tiny, triangular }

// The terms of page p take p units each, on top of their own unit.
fn ever_dearer(n: Int, edit a: Terms) -> Int {
  a.add_work(n / 4)
  n
}

fn pages_on_disk(sequence: Sequence) -> List<Int> {
  List
    .filled_by(sequence.length / 4, page => page)
    .filter(page => sequence.page_holding(4 * page)?.is_on_disk == true)
}

test "a page is saved just when it's dearer to rebuild than to reload" {
  var sequence = Sequence(40, Options { ..tiny, disk_pages: 10, reload_cost: 20 })
  for n in 0..40 { _ = sequence.get(n, ever_dearer) }

  // Page 4 costs exactly 20, and pages 8 and 9 are still in memory.
  expect pages_on_disk(sequence) == [5, 6, 7]
  expect sequence.stats().saves == 3 and sequence.stats().drops == 5
}

test "a saved page is reloaded and not recomputed, and is only written once" {
  var sequence = Sequence(40, Options { ..tiny, disk_pages: 10, reload_cost: 0 })
  for _ in 0..3 {
    for n in 0..40 { expect sequence.get(n, triangular) == n * (n + 1) / 2 }
  }

  stats = sequence.stats()
  expect stats.terms_computed == 40 and stats.saves == 10 and stats.reloads == 20
}

test "a cheap page is saved if the pages behind it are dear" {
  var sequence = Sequence(40, Options { ..tiny, disk_pages: 10, reload_cost: 40 })
  _ = sequence.get(39, triangular)
  expect pages_on_disk(sequence) == [5, 6, 7]
}

test "a full disk keeps the dearest pages" {
  var sequence = Sequence(40, Options { ..tiny, disk_pages: 2, reload_cost: 0 })
  for page in [3, 7, 1, 9, 2, 5, 0, 4] { _ = sequence.get(4 * page + 3, ever_dearer) }
  expect pages_on_disk(sequence) == [7, 9]
}

test "a page that's being reloaded doesn't lose its slot to the one that it evicts" {
  var sequence = Sequence(40, Options { ..tiny, disk_pages: 1, reload_cost: 0 })
  for n in [3, 39, 35, 3] { expect sequence.get(n, ever_dearer) == n }
  expect sequence.stats().reloads == 1
}

test "a page that was saved half full is saved again when it has more" {
  var sequence = Sequence(40, Options { ..tiny, disk_pages: 10, reload_cost: 0 })
  for n in [1, 4, 8, 3, 4, 8, 3, 0] { expect sequence.get(n, ever_dearer) == n }
  expect sequence.stats().terms_computed == 6
}

// Fills a chain of 1000 pages with room to save 40, and returns the most that a read then computes.
fn longest_rebuild(formula: pure fn(Int, edit Terms) -> Int fails Fault) -> Int {
  var sequence =
    Sequence(4000, Options { ..tiny, memory_pages: 4, disk_pages: 40, reload_cost: 10 })
  _ = sequence.get(3999, formula)

  var longest = 0
  for n in reverse 0..500 {
    before = sequence.stats().terms_computed
    _ = sequence.get(8 * n, formula)
    longest = max(longest, sequence.stats().terms_computed - before)
  }

  longest
}

test "a small disk spreads its checkpoints along the whole chain" {
  expect longest_rebuild(triangular) <= 2 * 4000 / 40
}

test "a chain that looks two pages back gets checkpoints that are two pages long" {
  expect longest_rebuild((n, edit a) => if n < 7 { n } else { a.get(n - 7) +% a.get(n - 1) })
    <= 2 * 4000 / 20
}

test "a formula that follows several chains at once doesn't thrash a small memory" {
  options = Options { page_size: 4, memory_pages: 64, disk_pages: 64, reload_cost: 50 }
  var sequence = Sequence(20_000, options)
  _ = sequence.get(19_999, (n, edit a) => if n < 10 {
    1
  } else {
    a.get(n - 10) +% a.get(n - 1) +% a.get(n / 3)
  })

  // The chains come to 1 + 1/3 + 1/9 + ... = 1.5 times the sequence.
  expect sequence.stats().terms_computed <= 32_000
}

// Each term of the third page reads the first page, the second, and then the first again.
fn back_and_forth(n: Int, edit a: Terms) -> Int {
  if n < 8 { n + 1 } else { 100 * a.get(n - 8) + 10 * a.get(n - 4) + a.get(n - 8) }
}

test "a reload in the middle of a page disturbs neither that page nor a later read" {
  var sequence = Sequence(12, Options { ..tiny, disk_pages: 3, reload_cost: 0 }), out = [0; 12]
  sequence.copy_terms(0, edit out, back_and_forth)
  expect out == [1, 2, 3, 4, 5, 6, 7, 8, 151, 262, 373, 484]

  // With two frames, the two pages that are read evict each other for each term after the first.
  stats = sequence.stats()
  expect stats.terms_computed == 12 and stats.reloads == 6
}

fn countdown(n: Int, edit a: Terms) -> Int {
  if n == 9999 { 0 } else { a.get(n + 1) + 1 }
}

test "a chain of later terms is saved, so a term that has been read isn't refused" {
  var sequence =
    Sequence(10_000, Options { page_size: 16, memory_pages: 8, reload_cost: 200, spare_depth: 0 })
  for n in reverse 0..10_000 { _ = sequence.get(n, countdown) }
  expect sequence.get(7000, countdown) == 2999
  expect sequence.page_holding(7000)?.is_on_disk == true
  expect sequence.page_holding(9999)?.is_on_disk == false
}

test "a small disk spreads its checkpoints along a chain of later terms too" {
  lag = each(1, 7)
  var sequence =
    Sequence(4000, Options { ..tiny, memory_pages: 4, disk_pages: 40, reload_cost: 10 })
  for term in reverse 0..4000 {
    _ = sequence.get(term, (n, edit a) => if n + lag >= 4000 {
      n
    } else {
      a.get(n + lag) +% a.get(n + 1)
    })
  }

  // A checkpoint is as many pages as the lag spans.
  saved = [0] + pages_on_disk(sequence) + [1000]
  for k in 1..saved.size {
    expect saved[k] - saved[k - 1] <= 2 * 1000 * lag.ceil_div(4) / 40
  }
}
