// The sizes that a user chooses for a sequence.

pub type PageSize = Size where it.is_power_of_two()

// One frame holds the page that's being filled, and another holds a page that it reads.
pub type FrameCount = Size where it >= 2

pub data Options {
  // How many terms a page holds.
  page_size: PageSize = 4096,
  // How many pages memory holds.
  memory_pages: FrameCount = 1024,
}
