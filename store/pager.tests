test "a full memory drops the page that has gone unused for longest" {
  var pager = Pager(Layout(100, 4), Options { memory_pages: 2 })
  pager.put(1, :value(10), work: 1)
  pager.put(5, :value(50), work: 1)
  expect pager.cell(1) == :value(10)
  pager.put(8, :value(80), work: 1)
  expect pager.cell(5) == :unknown and pager.stats.drops == 1
  expect pager.cell(1) == :value(10) and pager.cell(8) == :value(80)
}

test "a reused frame shows nothing of the page that it held" {
  var pager = Pager(Layout(100, 4), Options { memory_pages: 2 })
  for term in [1, 5, 8] { pager.put(term, :value(1), work: 1) }
  expect pager.cell(9) == :unknown
}

test "a short sequence has no more frames or slots than pages" {
  pager = Pager(Layout(10, 4), Options { memory_pages: 1 << 50, disk_pages: 1 << 50 })
  expect pager.page_in_frame.size == 3 and pager.disk.slots.size == 3
}

test "a forgotten page's frame is used before another page is evicted" {
  var pager = Pager(Layout(100, 4), Options { memory_pages: 3 })
  for term in [0, 4, 8] { pager.put(term, :value(term), work: 1) }
  page = each(0..3)
  pager.forget(page)
  pager.put(12, :value(12), work: 1)
  expect pager.stats.drops == 0
  for other in 0..4 {
    expect pager.peek(4 * other) == if other == page { :unknown } else { :value(4 * other) }
  }
}

test "a forgotten page's slot is free for a page that's worth less" {
  var pager = Pager(Layout(100, 4), Options { memory_pages: 2, disk_pages: 1, reload_cost: 0 })
  pager.put(0, :value(0), work: 100)
  for term in [4, 8, 12] { pager.put(term, :value(term), work: 1) }
  expect pager.needs_reload(0) and not pager.holds(1)

  pager.forget(0)
  pager.put(16, :value(16), work: 1)
  expect pager.needs_reload(2) and not pager.holds(0)
}

test "a forgotten page may be filled with other terms, for less work" {
  var pager = Pager(Layout(100, 1), Options {})
  pager.put(7, :value(1), work: 100)
  pager.note_read(7, 3)
  pager.forget(7)
  expect not pager.has_been_full(7) and pager.ledger.records[7].dependencies().is_empty()

  pager.put(7, :value(2), work: 5)
  expect pager.cell(7) == :value(2) and not pager.is_spoiled
  expect pager.ledger.rebuild_cost(7) == 5
}
