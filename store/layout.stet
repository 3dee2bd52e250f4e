// How a sequence's terms are divided into pages.

import ./options { PageSize }

// A page's number is kept in 32 bits.
pub const most_pages = 1 << 32

pub type Layout {
  pub readonly length: Size,
  pub readonly page_size: PageSize,
  pub readonly page_count: Size where it <= most_pages,
  shift: Int where 0 <= it <= 56,
}
  claim @page_size == 1 << @shift
  claim (@page_count - 1) * @page_size < @length <= @page_count * @page_size

pub fn Layout.new(length: Size, page_size: PageSize) -> Layout {
  require length.ceil_div(page_size) <= most_pages
  claim result.length == length and result.page_size == page_size

  Layout {
    length,
    page_size,
    page_count: length.ceil_div(page_size),
    shift: page_size.trailing_zeros(),
  }
}

pub fn Layout.has_term(self, term: Int) -> Bool { 0 <= term < @length }
pub fn Layout.has_page(self, page: Int) -> Bool { 0 <= page < @page_count }

pub inline fn Layout.page_of(self, term: Int) -> Int {
  claim result * @page_size <= term < result * @page_size + @page_size
  claim if @has_term(term) { @has_page(result) }

  term >> @shift
}

pub fn Layout.first_term(self, page: Int) -> Size {
  require @has_page(page)
  claim result == page * @page_size and result < @length

  page * @page_size
}

// Returns the term after a page's last one. The last page may be short.
pub fn Layout.end_term(self, page: Int) -> Size {
  require @has_page(page)

  min(@first_term(page) + @page_size, @length)
}

// Whether the terms from `first` up to `end` are all on a page. There may be none.
pub fn Layout.is_on_page(self, page: Int, first: Int, end: Int) -> Bool {
  @has_page(page) and @first_term(page) <= first <= end <= @end_term(page)
}

// Whether `first` is a term, and those from there up to `end` are on its page.
pub spec fn Layout.is_run(self, first: Int, end: Int) -> Bool {
  @has_term(first) and first < end and @is_on_page(@page_of(first), first, end)
}

pub proof fn Layout.is_page_of(self, page: Int, term: Int) {
  require @has_term(term), page * @page_size <= term < page * @page_size + @page_size
  claim @page_of(term) == page
}
