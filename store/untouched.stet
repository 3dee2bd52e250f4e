// Keeps memory that has never been written to from being touched.
//
// A sequence reserves an entry for every page in several lists, and each entry starts as zeros. The
// system only gives the program that memory once it's written to, so even writing zeros takes more.

// Puts an entry back to the value that it started with, and leaves it untouched if it has that.
pub inline fn reset<T: Equal + Plain>(edit entries: [T], at: Int, blank: T) {
  require 0 <= at < entries.size

  if entries[at] != blank { entries[at] = blank }
}

// Does the same for every entry. A plain loop would be vectorized, and would then write them all.
pub fn reset_all<T: Equal + Plain>(edit entries: [T], blank: T) {
  var done = 0
  while entries[done..].find_where(entry => entry != blank) is some(gap) {
    entries[done + gap] = blank
    done += gap + 1
  }
}
