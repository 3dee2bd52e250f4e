// Keeps memory that has never been written to from being touched.
//
// A sequence reserves an entry for every page in several lists, and each entry starts as zeros. The
// system only gives the program that memory once it's written to, so even writing zeros takes more.

import hint

// Puts an entry back to the value that it started with, and leaves it untouched if it has that.
pub inline fn reset<T: Equal + Plain>(edit entries: [T], at: Int, blank: T) {
  require 0 <= at < entries.size

  if entries[at] != blank {
    // Without this, a loop of resets is vectorized, and then writes every entry.
    hint.cold_path()
    entries[at] = blank
  }
}
