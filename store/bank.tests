test "the filled part of a sheet ends at its first unknown cell" {
  var bank = Bank(2, 4)
  for (offset, filled) in [(2, 0), (0, 1), (1, 3), (3, 4)] {
    bank.put(bank.start(1) + offset, :value(7))
    bank.note_filled(1, offset, offset + 1, work: 5)
    expect bank.progress[1].filled == filled
  }

  expect bank.progress == [Progress {}, Progress { filled: 4, work: 20 }]
}

test "erasing a sheet leaves its neighbors alone" {
  var bank = Bank(3, 2)
  for at in 0..6 { bank.put(at, :value(at)) }
  bank.erase(1)
  expect List.filled_by(6, at => bank.cell(at))
    == [:value(0), :value(1), :unknown, :unknown, :value(4), :value(5)]
}

test "a checksum notices a changed value, a swap and a failure" (a: Int, b: Int) {
  var bank = Bank(4, 2)
  cells: [Cell; 6] = [:value(a), :value(b), :value(b), :value(a), :value(a), :failed(b)]
  for at, cell in cells { bank.put(at, cell) }
  bank.put(6, :value(a))
  bank.put(7, :value(b +% 1))
  expect (bank.checksum(0, 2) == bank.checksum(1, 2)) == (a == b)
  expect bank.checksum(0, 2) != bank.checksum(2, 2)
  expect bank.checksum(0, 2) != bank.checksum(3, 2)
}
