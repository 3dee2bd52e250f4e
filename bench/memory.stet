// Checks the program's peak memory against the sum that README.md gives. test/memory.sh runs it.

import io
import pages { Options, Sequence, Terms }
import random

const length = 16_000_000
const options = Options { page_size: 16, memory_pages: 4, disk_pages: 4096, reload_cost: 100 }

// Each term makes eight reads before the one that may fault, so a waiting term fills its replay.
fn triangular(n: Int, edit a: Terms) -> Int {
  if n == 0 { return 0 }
  for _ in 0..8 { _ = a.get(0) }
  a.get(n - 1) + n
}

// That leaves out 64 bytes a page, which are only touched to skip a term, to list a circle, or to
// note a read of a later term or a failed one.
fn promised_bytes() -> Int {
  (9 * options.page_size + 64) * (options.memory_pages + options.disk_pages)
    + 320 * length.ceil_div(options.page_size)
    + 200 * options.spare_depth
    + 8 * options.replay_size
}

// Returns the most memory that this process has had.
fn peak_bytes() -> Int {
  status = io.read("/proc/self/status").utf8_lossy()
  line = status.lines().first_where(each => each.starts_with("VmHWM:")) else panic("no VmHWM")
  1024 * (line.words().get(1)?.to_int() else panic("VmHWM has no number"))
}

fn check_correction(edit sequence: Sequence) {
  before = peak_bytes()
  sequence.correct_from(100)
  growth = peak_bytes() - before
  if growth > 1 << 20 { panic("a correction took {growth} more bytes") }
}

fn main() {
  at_start = peak_bytes()
  var sequence = Sequence(length, options), rng = random.new(1)
  check_correction(edit sequence)

  // The first read is a chain of faults through every page, so it fills the stack.
  _ = sequence.get(length - 1, triangular)
  first = peak_bytes() - at_start
  if first > promised_bytes() { panic("the first read took {first} bytes") }

  for _ in 0..10_000 { _ = sequence.get(rng.below(length), triangular) }
  growth = peak_bytes() - at_start - first
  if growth > 1 << 20 { panic("later reads took {growth} more bytes") }
  check_correction(edit sequence)
}
