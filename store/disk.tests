type Slots = Int where 1 <= it <= 9

test "no slot is worth less than the cheapest" (slots: Slots, changes: [(u8, u8)]) {
  var disk = Disk(slots, 1)
  for (pick, worth) in changes {
    disk.set_worth(Int(pick) % slots, worth)
    expect disk.slots[try disk.cheapest()].worth == disk.slots.map(slot => slot.worth).min()
  }
}

expect Disk(0, 4).cheapest() is none

test "a sheet comes back with its values, failures, gaps and progress" {
  var memory = Bank(2, 4), disk = Disk(3, 4)
  memory.put(0, :value(7))
  memory.put(2, :failed(9))
  memory.put(5, :value(8))
  memory.note_filled(0, 0, 1, work: 6)
  disk.save(2, page: 5, worth: 1, memory: memory, frame: 0)
  disk.load(2, edit memory, 1)
  expect List.filled_by(4, k => memory.cell(4 + k)) == [:value(7), :unknown, :failed(9), :unknown]
  expect memory.progress[1] == memory.progress[0]
}
