// Remembers what the waiting terms have read, so that they can be attempted again without it.
//
// Otherwise a term that reads more pages than memory holds would never finish, since fetching its
// last page would evict its first. A formula is pure, so it repeats its reads in the same order.

// Each job has room for this many reads, however much of the log the jobs below it have used.
pub const reads_per_job = 8

// The part of the log that one job may use, from `start` up to `end`.
pub data Bookmark { start: Size = 0, end: Size = 0 }

// The log is a stack too. The values from the last bookmark on belong to the top job.
pub type Replay { values: List<Int>, shared_room: Size, pub readonly size: Size = 0 }
  where size <= values.size
  claim every method { @capacity() == (old self).capacity() }

pub fn Replay.new(shared_room: Size, jobs: Size) -> Replay {
  Replay { values: List.filled(shared_room + reads_per_job * jobs, 0), shared_room }
}

pub fn Replay.capacity(self) -> Size { @values.size }

// Returns the bookmark for a new job that has this many others below it.
pub fn Replay.bookmark(self, jobs_below: Size) -> Bookmark {
  Bookmark { start: @size, end: min(@shared_room + reads_per_job * (jobs_below + 1), @capacity()) }
}

// Returns what the top job's term got from one of its reads, which are numbered from 0.
pub fn Replay.recall(self, bookmark: Bookmark, number: Int) -> Int? {
  require number >= 0

  if number < @size - bookmark.start { @values[bookmark.start + number] } else { none }
}

// Logs a read, if there's room and all the reads before it were logged. A read that isn't logged
// is simply made again, which only fails if its page has gone.
pub fn Replay.record(edit self, bookmark: Bookmark, number: Int, value: Int) {
  if number == @size - bookmark.start and @size < min(bookmark.end, @capacity()) {
    @values[@size] = value
    @size += 1
  }
}

// Logs again the reads from `first` up to `end`, which have just been forgotten, as far as they
// fit.
pub fn Replay.move_down(edit self, bookmark: Bookmark, first: Size, end: Size) {
  require end <= @capacity()

  for at in first..end { @record(bookmark, at - first, @values[at]) }
}

pub fn Replay.forget_from(edit self, start: Size) {
  require start <= @capacity()

  @size = start
}
