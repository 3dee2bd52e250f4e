fn ledger_of(pages: Size, work: Int) -> Ledger {
  var ledger = Ledger(pages)
  for page in 0..pages { ledger.note_work(page, work) }
  ledger
}

fn Ledger.costs(self) -> List<Int> {
  List.filled_by(@records.size, page => Int(@rebuild_cost(page)))
}

test "a page that two routes lead to is counted once" {
  var ledger = ledger_of(100, 10)
  for page in 1..100 {
    for other in max(page - 2, 0)..page { ledger.note_read(page, other) }
  }

  expect ledger.rebuild_cost(99) == 1000
}

test "many cheap dependencies add up, however often they're read" {
  var ledger = ledger_of(100, 10)
  for _ in 0..3 {
    for other in 0..100 { ledger.note_read(99, other) }
  }

  expect ledger.records[99].dependencies() == [Span { first: 0, last: 98 }]
  expect ledger.rebuild_cost(99) == 1000
}

test "pages that read each other don't get dearer each time" {
  var ledger = ledger_of(2, 10)
  for round in 0..50 { ledger.note_read(round % 2, 1 - round % 2) }
  expect ledger.costs() == [20, 20]
}

test "a dependency that there's no room to list still counts if it's the dearest" {
  var ledger = ledger_of(100, 10)
  ledger.note_work(50, 5000)
  for other in 0..=50 by 2 { ledger.note_read(99, other) }
  expect ledger.records[99].has_unlisted and ledger.rebuild_cost(99) == 5010
}

type Page = Int where 0 <= it < 30

test "just the pages that were read are listed, each once" (reads: [Page]) {
  var ledger = ledger_of(31, 1)
  for other in reads { ledger.note_read(30, other) }

  record = ledger.records[30]
  listed = record.dependencies()
    .flat_map(span => List.filled_by(Int(span.last - span.first) + 1, k => span.first + k))

  expect Set.of(listed).size == listed.size
    and listed.all(page => reads.any(other => other == page))
  expect record.has_unlisted or listed.size == Set.of(reads).size
  expect ledger.burden(30).listed_work == listed.size
}

type FewPages = Int where 0 <= it < 6
type Event = reads((FewPages, FewPages)) | forget(FewPages)

// Each page's work is a hex digit of its own, so a cost shows how often each one has been counted.
test "no page's work counts twice in one cost, whatever is read or forgotten" (events: [Event]) {
  var ledger = Ledger(6)
  for event in events {
    for page in 0..6 { ledger.note_work(page, 1 << (4 * page)) }
    match event {
      :reads((page, other)) => ledger.note_read(page, other)
      :forget(page) => {
        ledger.forget(page)
        ledger.recount()
      }
    }

    expect ledger.costs().all(cost => (cost & ~0x11_1111) == 0)
  }
}

test "a chain counts in full either way, though each of its pages also reads the next one back" {
  step = each(1, -1)
  var ledger = ledger_of(100, 10), page = if step == 1 { 0 } else { 99 }
  for _ in 0..99 {
    ledger.note_read(page, page + step)
    ledger.note_read(page + step, page)
    page += step
  }

  expect ledger.rebuild_cost(page) == 1000
}
