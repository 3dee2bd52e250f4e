// A fixed number of page-sized sheets, laid end to end so that a term is one index away.

// What's known of one term. A failed term holds its culprit, which is the term where the failure
// began, or the lowest term of a circle. So a failure is kept and recomputed just as a value is.
pub type Cell = unknown | value(Int) | failed(Int)

type Mark = unknown | value | failed

const mixer: u64 = 0x9e37_79b9_7f4a_7c15

// `filled` counts the cells before the sheet's first unknown one, and `work` is what all its known
// cells took to compute.
pub data Progress { filled: Size = 0, work: Int = 0 }

pub type Bank {
  page_size: Size,
  values: List<Int>,
  marks: List<Mark>,
  pub readonly progress: List<Progress>,
}

pub fn Bank.new(sheets: Size, page_size: Size) -> Bank {
  Bank {
    page_size,
    values: List.filled(sheets * page_size, 0),
    marks: List.filled(sheets * page_size, Mark.unknown),
    progress: List.filled(sheets, Progress {}),
  }
}

// Returns the position of a sheet's first cell.
pub fn Bank.start(self, sheet: Int) -> Int { sheet * @page_size }

pub inline fn Bank.cell(self, at: Int) -> Cell {
  match @marks[at] {
    :unknown => :unknown
    :value => :value(@values[at])
    :failed => :failed(@values[at])
  }
}

pub inline fn Bank.is_unknown(self, at: Int) -> Bool { @marks[at] is :unknown }

// Returns the value of a cell that's known to have one.
pub inline fn Bank.value(self, at: Int) -> Int { @values[at] }

// Returns up to `most` values in a row, and stops short at a cell that has none.
pub fn Bank.values_from(self, at: Int, most: Size) -> [Int] {
  count = @marks[at..at + most].find_where(mark => mark is not :value) else most
  @values[at..at + count]
}

pub inline fn Bank.put(edit self, at: Int, cell: Cell) {
  match cell {
    :unknown => @marks[at] = :unknown
    :value(value) => (@marks[at], @values[at]) = (:value, value)
    :failed(culprit) => (@marks[at], @values[at]) = (:failed, culprit)
  }
}

// Notes that a sheet's cells from offset `first` up to `end` are now all known, for more work.
pub fn Bank.note_filled(edit self, sheet: Int, first: Size, end: Size, work: Int) {
  marks = @marks[@start(sheet)..@start(sheet + 1)]
  edit progress = @progress[sheet]
  progress.work = progress.work.saturating_add(work)
  if first <= progress.filled { progress.filled = max(progress.filled, end) }
  while progress.filled < marks.size and marks[progress.filled] is not :unknown {
    progress.filled += 1
  }
}

pub fn Bank.erase(edit self, sheet: Int) {
  start = @start(sheet)
  @marks[start..start + @page_size].fill(:unknown)
  @progress[sheet] = Progress {}
}

pub fn Bank.copy_sheet(edit self, sheet: Int, source: Bank, source_sheet: Int) {
  (to, from) = (@start(sheet), source.start(source_sheet))
  @values[to..to + @page_size].copy_from(source.values[from..from + source.page_size])
  @marks[to..to + @page_size].copy_from(source.marks[from..from + source.page_size])
  @progress[sheet] = source.progress[source_sheet]
}

// Sums up a sheet's first `count` cells, which must be known. All failures count alike.
pub fn Bank.checksum(self, sheet: Int, count: Size) -> u64 {
  start = @start(sheet)
  (marks, values) = (@marks[start..start + count], @values[start..start + count])

  // Each cell is mixed with its own salt, and doesn't wait for the cell before it.
  var sum: u64 = 0, salt: u64 = 0
  for k, value in values {
    salt = salt +% mixer
    if marks[k] is :value {
      salted = u64.wrap(value) ^ salt
      sum = sum +% ((salted *% mixer) ^ salted.mul_high(mixer))
    }
  }

  sum
}
