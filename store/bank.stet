// A fixed number of page-sized sheets, laid end to end so that a term is one index away.

import ./meter { most_work }

// What's known of one term. A failed term holds its culprit, which is the term where the failure
// began, or the lowest term of a circle. So a failure is kept and recomputed just as a value is.
pub type Cell = unknown | value(Int) | failed(Int)

type Mark = unknown | value | failed

const mixer: u64 = 0x9e37_79b9_7f4a_7c15

// `filled` counts the cells before the sheet's first unknown one, and `work` is what all its known
// cells took to compute.
pub data Progress { filled: Size = 0, work: Int = 0 }

pub type Bank {
  pub readonly page_size: Size,
  values: List<Int>,
  marks: List<Mark>,
  pub readonly progress: List<Progress>,
} where page_size > 0, values.size == progress.size * page_size, marks.size == values.size
  claim every method {
    @page_size == old @page_size and @sheet_count() == (old self).sheet_count()
  }

pub fn Bank.new(sheets: Size, page_size: Size) -> Bank {
  require page_size > 0
  claim result.sheet_count() == sheets and result.page_size == page_size

  cells = sheets.checked_mul(page_size) else out_of_memory()
  Bank {
    page_size,
    values: List.filled(cells, 0),
    marks: List.filled(cells, Mark.unknown),
    progress: List.filled(sheets, Progress {}),
  }
}

pub fn Bank.sheet_count(self) -> Size { @progress.size }
pub fn Bank.cell_count(self) -> Size { @values.size }

pub spec fn Bank.cell_at(self, at: Int) -> Cell {
  if not 0 <= at < @values.size { return :unknown }
  match @marks[at] {
    :unknown => :unknown
    :value => :value(@values[at])
    :failed => :failed(@values[at])
  }
}

// A sheet's cell, for claims. Outside this module they needn't know how sheets are laid out.
pub spec fn Bank.cell_in(self, sheet: Int, offset: Int) -> Cell {
  opaque
  if 0 <= sheet < @sheet_count() and 0 <= offset < @page_size {
    @cell_at(sheet * @page_size + offset)
  } else {
    :unknown
  }
}

// Whether every sheet but one is as it was in `before`.
pub spec fn Bank.differs_only_in(self, sheet: Int, before: Bank) -> Bool {
  every other: Int, offset: Int {
    if other != sheet { @cell_in(other, offset) == before.cell_in(other, offset) }
  }
}

// Returns the position of a sheet's first cell.
pub fn Bank.start(self, sheet: Int) -> Size {
  require 0 <= sheet < @sheet_count()
  claim result == sheet * @page_size and result + @page_size <= @cell_count()

  sheet * @page_size
}

pub inline fn Bank.cell(self, at: Int) -> Cell {
  require 0 <= at < @cell_count()
  claim result == @cell_at(at)

  match @marks[at] {
    :unknown => :unknown
    :value => :value(@values[at])
    :failed => :failed(@values[at])
  }
}

pub fn Bank.cell_of(self, sheet: Int, offset: Int) -> Cell {
  require 0 <= sheet < @sheet_count(), 0 <= offset < @page_size
  claim result == @cell_in(sheet, offset)

  @cell(@start(sheet) + offset)
}

pub inline fn Bank.is_unknown(self, at: Int) -> Bool {
  require 0 <= at < @cell_count()

  @marks[at] is :unknown
}

// Returns the value of a cell that's known to have one.
pub inline fn Bank.value(self, at: Int) -> Int {
  require 0 <= at < @cell_count()
  claim if @cell_at(at) is :value(value) { result == value }

  @values[at]
}

// Returns up to `most` values in a row, and stops short at a cell that has none.
pub fn Bank.values_from(self, sheet: Int, offset: Size, most: Size) -> [Int] {
  require 0 <= sheet < @sheet_count(), offset + most <= @page_size
  claim result.size <= most
  claim every k, value in result { @cell_in(sheet, offset + k) == :value(value) }

  at = @start(sheet) + offset
  count = @marks[at..at + most].find_where(mark => mark is not :value) else most
  @values[at..at + count]
}

pub inline fn Bank.put(edit self, at: Int, cell: Cell) {
  require 0 <= at < @cell_count()
  claim every other in 0..@cell_count() {
    @cell_at(other) == if other == at { cell } else { (old self).cell_at(other) }
  }

  match cell {
    :unknown => @marks[at] = :unknown
    :value(value) => (@marks[at], @values[at]) = (:value, value)
    :failed(culprit) => (@marks[at], @values[at]) = (:failed, culprit)
  }
}

// Restates what `put` does by sheet and offset, so that its callers' proofs needn't multiply.
pub proof fn Bank.changed_one_cell(self, before: Bank, sheet: Int, offset: Int) {
  spec at = sheet * @page_size + offset

  require @page_size == before.page_size and @sheet_count() == before.sheet_count()
  require 0 <= sheet < @sheet_count(), 0 <= offset < @page_size
  require every other in 0..@cell_count() {
    if other != at { @cell_at(other) == before.cell_at(other) }
  }

  claim @differs_only_in(sheet, before) and @cell_in(sheet, offset) == @cell_at(at)
  claim every other: Int {
    if other != offset { @cell_in(sheet, other) == before.cell_in(sheet, other) }
  }
}

// Notes that a sheet's cells from offset `first` up to `end` are now all known, for more work.
pub fn Bank.note_filled(edit self, sheet: Int, first: Size, end: Size, work: Int) {
  require 0 <= sheet < @sheet_count()
  claim every other: Int, offset: Int {
    @cell_in(other, offset) == (old self).cell_in(other, offset)
  }

  start = @start(sheet)
  marks = @marks[start..start + @page_size]
  edit progress = @progress[sheet]

  // One run's work stops at the same limit, so it doesn't matter how many runs fill the sheet.
  progress.work = min(progress.work.saturating_add(work), most_work)
  if first <= progress.filled { progress.filled = max(progress.filled, end) }
  while progress.filled < marks.size and marks[progress.filled] is not :unknown {
    progress.filled += 1
  }
}

pub fn Bank.erase(edit self, sheet: Int) {
  require 0 <= sheet < @sheet_count()
  claim every offset: Int { @cell_in(sheet, offset) is :unknown }
  claim @differs_only_in(sheet, old self)

  start = @start(sheet)
  @marks[start..start + @page_size].fill(:unknown)
  @progress[sheet] = Progress {}
}

pub fn Bank.copy_sheet(edit self, sheet: Int, source: Bank, source_sheet: Int) {
  require 0 <= sheet < @sheet_count(), 0 <= source_sheet < source.sheet_count()
  require source.page_size == @page_size
  claim every offset: Int {
    @cell_in(sheet, offset) == source.cell_in(source_sheet, offset)
  }

  claim @differs_only_in(sheet, old self)

  (to, from) = (@start(sheet), source.start(source_sheet))
  @values[to..to + @page_size].copy_from(source.values[from..from + source.page_size])
  @marks[to..to + @page_size].copy_from(source.marks[from..from + source.page_size])
  @progress[sheet] = source.progress[source_sheet]
}

// Sums up a sheet's first `count` cells, which must be known. All failures count alike.
pub fn Bank.checksum(self, sheet: Int, count: Size) -> u64 {
  require 0 <= sheet < @sheet_count(), count <= @page_size

  start = @start(sheet)
  (marks, values) = (@marks[start..start + count], @values[start..start + count])

  // Each cell is mixed with its own salt, and doesn't wait for the cell before it.
  var sum: u64 = 0, salt: u64 = 0
  for k, value in values {
    salt = salt +% mixer
    if marks[k] is :value {
      salted = u64.wrap(value) ^ salt
      sum = sum +% ((salted *% mixer) ^ salted.mul_high(mixer))
    }
  }

  sum
}
