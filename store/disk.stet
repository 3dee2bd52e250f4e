// A simulated disk with a fixed number of slots, which knows whose page is worth the least.

import ./bank { Bank }

// An empty slot is worth 0.
pub data Slot { page: Int? = none, worth: Int = 0 }

pub type Disk {
  pub readonly sheets: Bank,
  pub readonly slots: List<Slot>,
  // A tournament, laid out as a heap. Node `slots.size + k` is slot k, each node below that holds
  // the cheaper of its two children's slots, and so node 1 holds the cheapest of all.
  cheapest_under: List<Int>,
}
  claim @sheets.sheet_count() == @slots.size and @cheapest_under.size == 2 * @slots.size
  claim every slot in @cheapest_under { 0 <= slot < @slots.size }
  claim every method {
    @slots.size == old @slots.size and @sheets.page_size == old @sheets.page_size
  }

pub fn Disk.new(slots: Size, page_size: Size) -> Disk {
  require page_size > 0
  claim result.slots.size == slots and result.sheets.page_size == page_size
  claim every slot in result.slots { slot.page is none }

  var cheapest_under = List.filled(2 * slots, 0)
  for node in reverse 1..2 * slots {
    cheapest_under[node] = if node >= slots { node - slots } else { cheapest_under[2 * node] }
  }

  Disk { sheets: Bank(slots, page_size), slots: List.filled(slots, Slot {}), cheapest_under }
}

// Returns the slot that's worth the least, or none if the disk has no slots.
pub fn Disk.cheapest(self) -> Int? {
  claim if result is some(slot) { 0 <= slot < @slots.size } else { @slots.is_empty() }

  @cheapest_under.get(1)
}

// Copies a frame of memory into a slot, in place of whatever was there.
pub fn Disk.save(edit self, slot: Int, page: Int, worth: Int, memory: Bank, frame: Int) {
  require 0 <= slot < @slots.size, 0 <= frame < memory.sheet_count()
  require memory.page_size == @sheets.page_size
  claim every other, entry in @slots {
    entry == if other == slot { Slot { page, worth } } else { (old @slots)[other] }
  }

  claim every offset: Int {
    @sheets.cell_in(slot, offset) == memory.cell_in(frame, offset)
  }

  claim @sheets.differs_only_in(slot, old @sheets)

  @sheets.copy_sheet(slot, memory, frame)
  @slots[slot].page = page
  @set_worth(slot, worth)
}

pub fn Disk.load(self, slot: Int, edit memory: Bank, frame: Int) {
  require 0 <= slot < @slots.size, 0 <= frame < memory.sheet_count()
  require memory.page_size == @sheets.page_size
  claim every offset: Int {
    memory.cell_in(frame, offset) == @sheets.cell_in(slot, offset)
  }

  claim memory.differs_only_in(frame, old memory)

  memory.copy_sheet(frame, @sheets, slot)
}

pub fn Disk.release(edit self, slot: Int) {
  require 0 <= slot < @slots.size
  claim every other, entry in @slots {
    entry == if other == slot { Slot {} } else { (old @slots)[other] }
  }

  @slots[slot].page = none
  @set_worth(slot, 0)
}

pub fn Disk.set_worth(edit self, slot: Int, worth: Int) {
  require 0 <= slot < @slots.size
  claim every other, entry in @slots {
    entry == if other == slot { Slot { ..(old @slots)[slot], worth } } else { (old @slots)[other] }
  }

  @slots[slot].worth = worth
  var node = (@slots.size + slot) / 2
  while node >= 1 {
    (left, right) = (@cheapest_under[2 * node], @cheapest_under[2 * node + 1])
    @cheapest_under[node] = if @slots[right].worth < @slots[left].worth { right } else { left }
    node /= 2
  }
}
