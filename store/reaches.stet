// Remembers how far ahead each page's terms have read, to tell which earlier pages a correction may
// change. The ledger can't say, since it doesn't list every dependency.
//
// A value is traced: it rests only on values that were stored when it read them. A failure isn't,
// since a term can fail by way of others that were only ever on the stack, as on a circle.

import ./bank { Cell }
import ./untouched

// Only later pages count, so each of these page numbers is 0 if there's no such page.
pub data Reach {
  // The last page that it has got a value from, however indirectly.
  last_source: u32 = 0,
  // The last page that it has tried to read, whether or not the term was there.
  last_sought: u32 = 0,
  has_read_failure: Bool = false,
}

pub type Reaches { pub readonly pages: List<Reach> } where pages.size <= 1 << 32
  claim every method { @pages.size == old @pages.size }

pub fn Reaches.new(pages: Size) -> Reaches {
  require pages <= 1 << 32
  claim result.pages.size == pages

  Reaches { pages: List.filled(pages, Reach {}) }
}

// Whether a page is noted as resting on another, and on each page that the other rests on.
pub spec fn Reaches.has_traced(self, page: Int, other: Int) -> Bool {
  @pages.get(page) is some(reader)
    and @pages.get(other) is some(source)
    and max(other, source.last_source) <= max(page, reader.last_source)
}

// Notes that a term of `page` has read a term of `other`, and found this cell.
pub fn Reaches.note_read(edit self, page: Int, other: Int, cell: Cell) {
  require 0 <= page < @pages.size, 0 <= other < @pages.size

  source = max(u32(other), @pages[other].last_source)
  edit reach = @pages[page]
  if other > page { reach.last_sought = max(reach.last_sought, u32(other)) }
  if cell is :value(_) and source > page { reach.last_source = max(reach.last_source, source) }
  if cell is :failed(_) { reach.has_read_failure = true }
}

// Whether no page before `end` has been noted as reading that page or a later one.
pub spec fn Reaches.stay_before(self, end: Int) -> Bool {
  every page, reach in @pages {
    if page < end { reach.last_source < end and reach.last_sought < end }
  }
}

// Returns the first page from which reads may have led to `corrected` or beyond.
pub fn Reaches.first_exposed(self, corrected: Int) -> Int {
  require 0 <= corrected < @pages.size
  claim 0 <= result <= corrected and @stay_before(result)
  claim if @stay_before(corrected) { result == corrected }

  var first = corrected
  for page, reach in reverse @pages[..corrected] {
    if max(reach.last_source, reach.last_sought) >= first { first = page }
  }

  first
}

// Whether a correction may change the terms of a page that's at or after `first_exposed`.
pub fn Reaches.may_change(self, page: Int, corrected: Int) -> Bool {
  require 0 <= page < @pages.size

  page >= corrected or @pages[page].last_source >= corrected or @pages[page].has_read_failure
}

pub fn Reaches.forget(edit self, page: Int) {
  require 0 <= page < @pages.size

  untouched.reset(edit @pages, page, Reach {})
}
