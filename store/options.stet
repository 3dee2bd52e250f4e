// The sizes that a user chooses for a sequence.

pub type PageSize = Size where it.is_power_of_two()

// One frame holds the page that's being filled, and another holds a page that it reads.
pub type FrameCount = Size where it >= 2

pub data Options {
  // How many terms a page holds.
  page_size: PageSize = 4096,
  // How many pages memory holds.
  memory_pages: FrameCount = 1024,
  // How many pages the simulated disk holds. It may be 0.
  disk_pages: Size = 4096,
  // What reloading a page costs, in units of work. One unit is a term or a read, which take a few
  // nanoseconds, so the default is like an SSD.
  reload_cost: Size = 50_000,
  // The stack has an entry for each page, which is enough for a chain that runs through all of
  // them, and this many more. A read of a later term takes an entry of its own, and a page may take
  // more if it's evicted while it's being filled.
  spare_depth: Size = 65_536,
  // Each waiting term remembers its first eight reads, and they share room for this many more. A
  // term needs room for all of its reads if fetching some of their pages always evicts others.
  replay_size: Size = 1 << 20,
}
