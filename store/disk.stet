// A simulated disk with a fixed number of slots, which knows whose page is worth the least.

import ./bank { Bank }

// An empty slot is worth 0.
pub data Slot { page: Int? = none, worth: Int = 0 }

pub type Disk {
  sheets: Bank,
  pub readonly slots: List<Slot>,
  // A tournament, laid out as a heap. Node `slots.size + k` is slot k, each node below that holds
  // the cheaper of its two children's slots, and so node 1 holds the cheapest of all.
  cheapest_under: List<Int>,
}

pub fn Disk.new(slots: Size, page_size: Size) -> Disk {
  var cheapest_under = List.filled(2 * slots, 0)
  for node in reverse 1..2 * slots {
    cheapest_under[node] = if node >= slots { node - slots } else { cheapest_under[2 * node] }
  }

  Disk { sheets: Bank(slots, page_size), slots: List.filled(slots, Slot {}), cheapest_under }
}

// Returns the slot that's worth the least, or none if the disk has no slots.
pub fn Disk.cheapest(self) -> Int? { @cheapest_under.get(1) }

// Copies a frame of memory into a slot, in place of whatever was there.
pub fn Disk.save(edit self, slot: Int, page: Int, worth: Int, memory: Bank, frame: Int) {
  @sheets.copy_sheet(slot, memory, frame)
  @slots[slot].page = page
  @set_worth(slot, worth)
}

pub fn Disk.load(self, slot: Int, edit memory: Bank, frame: Int) {
  memory.copy_sheet(frame, @sheets, slot)
}

pub fn Disk.set_worth(edit self, slot: Int, worth: Int) {
  @slots[slot].worth = worth
  var node = (@slots.size + slot) / 2
  while node >= 1 {
    (left, right) = (@cheapest_under[2 * node], @cheapest_under[2 * node + 1])
    @cheapest_under[node] = if @slots[right].worth < @slots[left].worth { right } else { left }
    node /= 2
  }
}
