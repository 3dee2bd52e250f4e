// Decides which pages most deserve a slot on a full disk.
//
// The pages that are dearest to rebuild are those at the far end of a chain, but a disk that's full
// of them leaves the rest of the chain to be computed from its start. What helps is a checkpoint at
// even intervals. So think of rebuild costs as a ruler, with a taller tick at each rounder binary
// number. A page is worth the tallest tick that lies between it and a page that it reads. As the
// disk fills, the shortest ticks go first, and the checkpoints that remain are still evenly spaced.

import ./ledger { Ledger }

// Estimates the work that a slot saves by holding this page. It's never less than the page's own.
pub fn worth_of(ledger: Ledger, page: Int) -> Int {
  require 0 <= page < ledger.records.size
  claim result >= ledger.records[page].work

  record = ledger.records[page]
  cost = ledger.rebuild_cost(page)
  var worth = max(record.work, share_of_tick(ledger.burden(page).dearest, cost, record.work))
  for span in record.dependencies() {
    farthest = if span.first < page { span.first } else { span.last }
    worth = max(worth, share_of_tick(ledger.rebuild_cost(farthest), cost, record.work))
  }

  worth
}

// A page that reads from k pages away only helps as one of k saved pages in a row, so each of them
// gets a kth of the tick. `low` and `high` are the rebuild costs of the page that's read and of the
// reader, and `work` is the reader's own.
fn share_of_tick(low: Int, high: Int, work: Int) -> Int {
  require low >= 0, high >= 0, work >= 0

  // The page that's read may have grown since.
  if high - low < max(work, 1) { return 0 }

  tick = 1 << ((low ^ high).bit_width() - 1)
  tick.mul_div(work, high - low, :floor) else never
}
