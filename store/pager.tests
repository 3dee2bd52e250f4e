test "a full memory drops the page that has gone unused for longest" {
  var pager = Pager(Layout(100, 4), Options { memory_pages: 2 })
  pager.put(1, :value(10), work: 1)
  pager.put(5, :value(50), work: 1)
  expect pager.cell(1) == :value(10)
  pager.put(8, :value(80), work: 1)
  expect pager.cell(5) == :unknown and pager.stats.drops == 1
  expect pager.cell(1) == :value(10) and pager.cell(8) == :value(80)
}

test "a reused frame shows nothing of the page that it held" {
  var pager = Pager(Layout(100, 4), Options { memory_pages: 2 })
  for term in [1, 5, 8] { pager.put(term, :value(1), work: 1) }
  expect pager.cell(9) == :unknown
}

test "a short sequence has no more frames or slots than pages" {
  pager = Pager(Layout(10, 4), Options { memory_pages: 1 << 50, disk_pages: 1 << 50 })
  expect pager.page_in_frame.size == 3 and pager.disk.slots.size == 3
}
