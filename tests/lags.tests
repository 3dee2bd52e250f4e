// Recurrences that look back no further than a quarter of memory.

import pages { Options, Sequence }

test "two long lags take a few passes at most, whichever is read first" {
  (first, second) = each((1000, 500), (500, 1000), (757, 280), (280, 757))
  var sequence = Sequence(200_000, Options { page_size: 16, memory_pages: 256, disk_pages: 256 })
  for term in [199_999, 139_999, 49_999] {
    before = sequence.stats().terms_computed
    reading = sequence.get_with_budget(term, 10_000_000, (n, edit a) => if n < 1000 {
      n
    } else {
      a.get(n - first) +% a.get(n - second)
    })

    expect reading is :value(_) and sequence.stats().terms_computed - before <= 4 * (term + 1)
  }
}

test "a read that needs few pages doesn't make a pass over the others" {
  var sequence = Sequence(1_000_000_000)
  expect sequence.get(999_999_999, (n, edit a) => if n == 0 { 0 } else { a.get(n / 2) + 1 }) == 30
  expect sequence.stats().terms_computed <= 100_000
}
