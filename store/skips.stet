// Remembers how far the filling of each page has gone past terms that it had to skip.
//
// Otherwise each term that reads a skipped one would have its page filled again in vain, and so
// would each term of that page in turn.

import ./layout { Layout }
import ./untouched

pub type Skips {
  pub readonly layout: Layout,
  // The term after the last one that was skipped on each page, or 0.
  ends: List<Size>,
  // Whether each page has been stored anywhere since then. It isn't if all its terms were skipped.
  were_stored: List<Bool>,
  has_any: Bool = false,
}
  claim @ends.size == @layout.page_count and @were_stored.size == @layout.page_count
  claim every method { @layout == old @layout }

pub fn Skips.new(layout: Layout) -> Skips {
  claim result.layout == layout

  pages = layout.page_count
  Skips { layout, ends: List<Size>.filled(pages, 0), were_stored: List.filled(pages, false) }
}

pub fn Skips.clear(edit self) {
  if replace(edit @has_any, false) { untouched.reset_all(edit @ends, 0) }
}

pub fn Skips.note_skip(edit self, term: Int, is_stored: Bool) {
  require @layout.has_term(term)

  page = @layout.page_of(term)
  (@ends[page], @were_stored[page], @has_any) = (term + 1, is_stored, true)
}

pub fn Skips.note_stored(edit self, page: Int) {
  require @layout.has_page(page)

  @were_stored[page] = true
}

pub fn Skips.was_stored(self, page: Int) -> Bool {
  require @layout.has_page(page)

  @were_stored[page]
}

// Returns the first term of a page that comes after all those that were skipped.
pub fn Skips.first_untried(self, page: Int) -> Int {
  require @layout.has_page(page)
  claim result >= @layout.first_term(page)

  max(@layout.first_term(page), @ends[page])
}
