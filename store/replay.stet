// Remembers what the waiting terms have read, so that they can be attempted again without it.
//
// Otherwise a term that reads more pages than memory holds would never finish, since fetching its
// last page would evict its first. A formula is pure, so it repeats its reads in the same order.

// The part of the log that belongs to one waiting term.
pub data Bookmark {
  start: Size,
  // How many reads succeeded in the term's last attempt, if it has had one.
  reads: Int? = none,
}

// The log is a stack too. The values from the last bookmark on belong to the top job.
pub type Replay { values: List<Int>, pub readonly size: Size = 0 }

pub fn Replay.new(capacity: Size) -> Replay { Replay { values: List.filled(capacity, 0) } }

// Returns what the top job's term got from one of its reads, which are numbered from 0.
pub fn Replay.recall(self, start: Size, number: Int) -> Int? {
  if start + number < @size { @values[start + number] } else { none }
}

// Logs a read, if there's room and all the reads before it were logged. A read that isn't logged
// is simply made again, which only fails if its page has gone.
pub fn Replay.record(edit self, start: Size, number: Int, value: Int) {
  if start + number == @size and @size < @values.size {
    @values[@size] = value
    @size += 1
  }
}

pub fn Replay.forget_from(edit self, start: Size) { @size = start }
