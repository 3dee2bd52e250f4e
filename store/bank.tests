test "the filled part of a sheet ends at its first unknown cell" {
  var bank = Bank(2, 4)
  for (offset, filled) in [(2, 0), (0, 1), (1, 3), (3, 4)] {
    bank.put(bank.start(1) + offset, :value(7))
    bank.note_filled(1, offset, offset + 1, work: 5)
    expect bank.progress[1].filled == filled
  }

  expect bank.progress == [Progress {}, Progress { filled: 4, work: 20 }]
}

test "erasing a sheet leaves its neighbors alone" {
  var bank = Bank(3, 2)
  for at in 0..6 { bank.put(at, :value(at)) }
  bank.erase(1)
  expect List.filled_by(6, at => bank.cell(at))
    == [:value(0), :value(1), :unknown, :unknown, :value(4), :value(5)]
}
