# Notes

## Rules that must always hold
1. A term has the same value whether it was kept, reloaded or recomputed. A read ends with the same
   answer however it's cut up by pauses, and whatever is read in between.
2. A page that costs less to rebuild than to reload, by the recorded counts, is never saved.
3. A circular dependency is reported with the terms involved, and nothing else is called circular.
4. Memory and the disk stay at the sizes that were chosen, whatever is read or corrected.
5. A long chain of faults never overflows the program's stack.
6. A bad term spoils only the terms that depend on it, and not the others on its page.
7. A read of a term or a run is refused only for what it needs: its terms, and those that they read,
   however indirectly. `too_many_reads` never names another term.
8. A chain of earlier terms needs an entry on the stack for each page that it runs through, however
   it's reached. A circle is reported whatever such chain one of its terms reads first.
9. Once its budget is spent, a read begins no further attempt.
10. A page's recorded work is the most that it has held. Pausing, recomputing it, or an attempt that
    faults adds nothing.
11. A formula's read only misses a term that's on the disk during a read's last try. If it gets a
    value, it records the page that it came from, on any try.
12. A correction computes no terms, and leaves no value or failure over from the old formula. Each term
    then reads as it would on a new sequence with the corrected formula, whatever was read before.
13. If terms only read earlier ones, within a quarter of memory, a read computes at most four times as
    many terms as there are up to the end of its page. For a run, that's its last page.

Rules 1 and 3 give way only to a refusal that rule 7 allows, when what a read needs doesn't fit.
No read gives a wrong value. Rule 8 gives way to rule 4, for a page that can't stay in memory.

## Other rules
### Costs
- A page's cost includes the pages that it reads even if they're in memory. It goes by what they had
  cost when it read them, so it may be too low if they grow later.
- Once another page has counted a page, that page only adds the routes that lead straight away from
  it, through ever earlier pages or ever later ones. Until then it adds any route.
- A page lists up to eight spans of pages that it reads, and says if there were more. Those that
  aren't listed still count toward the dearest route.
- A term that fails counts as computed, with the work that it did up to then. A read that fails is a
  dependency, but isn't work.

### Failures and refusals
- A formula can't recover from a read that fails. If it catches the fault, its answer is ignored.
- A circle is listed from its lowest term, in the order that its terms read each other. If it has more
  terms than the stack has entries, it has its exact length but only half a stack's worth of them.
- A circle needs no room of its own, so long as `spare_depth` is 2 or more. But it can be `too_deep` if
  it reads good terms that read later ones, and take more than about half of the stack. Noticing it
  can take three laps, and those terms count on each lap that has to compute them again.
- A term whose reads don't fit in the replay fetches its evicted pages again, any number of times. It
  fails with `too_many_reads` if they're evicted once more before it has got any further. That doesn't
  happen if all the pages that the read needs fit in memory.
- A read that runs out of room gets up to two more tries, which do less for the terms that it may not
  need, and it pays for each. They leave such terms unknown, so their pages aren't full.
- `too_deep` and `too_many_reads` are about the store's room and not about a term, so the sequence stays
  usable. A read that doesn't fit may succeed, then or later, if enough of what it needs is stored or was
  filled along with another term. That's all that a term that it doesn't need can decide.

### Budgets
- A read also pays for replayed reads, for terms that are recomputed or aren't needed, and for the
  attempts that find out why a term fails. So reporting a failure takes a budget of 1 or more.
- A read whose term has been computed doesn't pause, even if it was going to fill the rest of that page
  and compare its checksum.
- A call only carries on the paused read if it asks for just the terms that are left. Any other call is
  a new read, even one for the whole run again. If a new read pauses before it makes an attempt, it's
  only remembered if no read is waiting.
- A page's own work counts as 2^62 at most, as a budget does. Counts of what has been spent are exact up
  to there, and never overflow.

### Corrections
- An earlier page is forgotten if it got a value from the corrected term's page or a later one, or from
  a page that had done so by then, however indirectly. So is one that has read a failed term, if the way
  to that failure could run through those pages. That goes by the reads of later pages that terms have
  tried, and supposes that a page may read any earlier one.
- A page that's kept keeps its record, even if that lists or counts a page that was forgotten.
- The room that's freed is used before any page is evicted from memory or replaced on the disk.
