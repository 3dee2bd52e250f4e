// Each page does one unit of work, and reads the `lookback` pages before it.
fn worths(pages: Size, lookback: Int) -> List<Int> {
  var ledger = Ledger(pages)
  for page in 0..pages {
    ledger.note_work(page, 1)
    for other in max(page - lookback, 0)..page { ledger.note_read(page, other) }
  }

  List.filled_by(pages, page => worth_of(ledger, page))
}

test "the pages of a chain are worth the ticks of a ruler" {
  expect worths(16, 1) == [1, 2, 1, 4, 1, 2, 1, 8, 1, 2, 1, 4, 1, 2, 1, 16]
}

test "pages that each read two others are valued in pairs" {
  expect worths(20, 2)[14..] == [1, 16, 8, 2, 1, 4]
}

test "a page that reads nothing is worth its own work" (work: Size) {
  var ledger = Ledger(1)
  ledger.note_work(0, work)
  expect worth_of(ledger, 0) == work
}
