// Counts things that each take time to happen, such as reads and evictions.

// At a billion a second, it would take three centuries to overflow.
pub inline fn add(edit count: Int, more: Int) {
  count = count.checked_add(more) else panic("no run lasts long enough to count to 2^63")
}
