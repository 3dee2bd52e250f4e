# Notes

## Open questions
- **May the formula be run ahead once a term has made a thousand reads of any kind?** The ticket only
  allows it after a thousand reads of later terms. So a term in the middle that adds up all the others in
  rising order is run a thousand times as it passes itself. That's still in step with its reads, but
  it's about 500 units for each, against 5 for the first or the last term.

## Rules that must always hold
1. A term has the same value whether it was kept, reloaded or recomputed.
2. A page that costs less to rebuild than to reload, by the recorded counts, is never saved.
3. A circular dependency is reported with the terms involved, and nothing else is called circular.
4. Memory and the disk stay at the sizes that I chose, however many terms I read.
5. A long chain of faults never overflows my program's stack.
6. A bad term spoils only the terms that depend on it, and not the others on its page.
7. A read is refused only for what it needs: its terms, and those that they read, however indirectly.
   `too_many_reads` never names another term. That goes for `copy_terms` too.
8. A chain of earlier terms needs an entry on the stack for each page that it runs through, however
   it's reached. A circle is reported whatever such chain one of its terms reads first.
9. Once its budget is spent, a read begins no further attempt.
10. However a read is cut up by pauses, and whatever I read in between, it ends with the answer that it
    would have had with no budget. The only difference may be a refusal that these rules allow.
11. Pausing adds nothing to a page's recorded work.
12. A formula's read only misses a term that's on the disk during a read's last try. If it gets a
    value, it records the page that it came from, on any try.
13. After a correction, no term gives a value or a failure that's left over from the old formula. Each
    reads as it would on a new sequence with the corrected formula, whatever I read before.
14. A correction computes no terms, and takes no more memory.
15. If terms only read earlier ones, within a quarter of memory, a read computes at most four times as
    many terms as there are up to the end of its page. For a run, that's its last page.

Rules 1 and 3 give way only to a refusal that rule 7 allows, when what a read needs doesn't fit.
No read gives a wrong value. Rule 8 gives way to rule 4, for a page that can't stay in memory.

## Other rules
- Terms are 64-bit integers. A sequence has at most 2^32 pages.
- A term may read a later one. That's only an error if the terms really form a circle.
- A formula that reads from all over the sequence may be slow, since pages are filled whole.
- So may one that looks further back than a quarter of memory, or that also reads a later term.
- A page's cost to rebuild includes the pages that it reads, earlier or later, even if they're in memory.
  No page's work counts twice in one cost.
- So once another page has counted a page, that page only adds the routes that lead straight away from
  it, through ever earlier pages or ever later ones. Until then it adds any route.
- A page that costs exactly as much to rebuild as to reload is dropped.
- A page lists up to eight spans of pages that it reads, and says if there were more. Those that
  aren't listed still count toward the dearest route.
- A page's recorded work is the most that it has held. Recomputing it, or an attempt that faults,
  adds nothing.
- A term that fails counts the work that it did up to then. A read that fails is a dependency, but
  isn't work.
- A page goes by what the pages that it reads had cost when it read them. If they grow later, its
  cost may be too low.
- A formula may be run for any term up to the highest that has been asked for or read. Once a term has
  read over a thousand later terms, it may be run up to twice as far as the highest that has been read,
  and otherwise no further. Its failure on a term that isn't needed does no harm.
- A term that adds up many others takes time in step with its reads, whether they rise or fall, and
  whether they're of earlier terms or later ones. Terms that it steps over count as reads here.
- A formula can't recover from a read that fails. If it catches the fault, its answer is ignored.
- A circle is listed from its lowest term, in the order that its terms read each other. If it has more
  terms than the stack has entries, it has its exact length but only half a stack's worth of them.
- A circle needs no room of its own, so long as `spare_depth` is 2 or more. But it can be `too_deep` if
  it reads good terms that read later ones, and take more than about half of the stack. Noticing it
  can take three laps, and those terms count on each lap that has to compute them again.
- A term whose reads don't fit in the replay fetches its evicted pages again, any number of times. It
  fails with `too_many_reads` if they're evicted once more before it has got any further. That doesn't
  happen if all the pages that the read needs fit in memory.
- `too_deep` and `too_many_reads` are about the store's room and not about a term. The sequence stays
  usable, and the same read may succeed later.
- A page whose terms read each other, and whose other reads keep evicting it, may take an entry on the
  stack for each term, and so be `too_deep` on a small stack.
- A read that doesn't fit may succeed anyway, if enough of what it needs is stored, or was filled along
  with another term. So a term that it doesn't need can decide whether it gets its value or a refusal
  that it was due, though never anything else.
- A read that runs out of room gets up to two more tries, which do less for the terms that it may not
  need, and it pays for each. They leave such terms unknown, so their pages aren't full.

## Budgets
- A read spends a unit for each attempt, a unit for each value that the attempt reads, the work that the
  formula adds, and `reload_cost` for each reload. That includes abandoned attempts, replayed reads,
  terms that are recomputed or aren't needed, and the attempts that find out why a term fails.
- A value that's in memory or on the disk is given whatever the budget. So a read whose term has been
  computed doesn't pause, even if it was going to fill the rest of that page and compare its checksum.
- A term's failure isn't stored as a value is, so reporting it takes a budget of 1 or more.
- A call carries on the paused read if it asks for just the terms that are left. Any other call is a new
  read, even one for the whole run again.
- A sequence has one paused read at most. Another read replaces it by making an attempt. One that pauses
  before that is only remembered if no read is waiting.
- While a read is paused on its last try, other reads leave a disk page on the disk, and pay
  `reload_cost` each time that they read it. Bringing it into memory could get the paused read a
  refusal that it wasn't due, against rule 10. The same goes for a paused read that has begun to fill
  its pages in rising order, because of rule 15.
- A term counts as recomputed if its page had been full before that term was computed. A term that's
  found to fail counts as computed.
- A budget, and a page's own work, count as 2^62 at most. Counts of what has been spent are exact up to
  there, and never overflow.

## Corrections
- A correction forgets the page that holds its term, and each later page. They leave memory and the
  disk, have no recorded work or dependencies, and count as never having been full.
- A correction may forget an earlier page that may rest on a forgotten one. That goes by whole pages, so
  it may forget good terms too. If no earlier page has tried to read the corrected term's page or a
  later one, all are kept.
- An earlier page is forgotten in the same way if it got a value from one of those pages, or from a page
  that had done so by then, however indirectly. So is one that has read a failed term, if the way to that
  failure could run through those pages. That goes by the reads of later pages that terms have tried,
  and supposes that a page may read any earlier one.
- A page that's kept keeps its record, even if that lists or counts a page that was forgotten.
- The room that's freed is used before any page is evicted from memory or replaced on the disk.
- A corrected formula isn't reported as a changed one, but a change that wasn't announced still is. A
  sequence that has noticed one accepts a correction, and its reads go on failing.
- A correction gives up any paused read, even one for an earlier term.
- The sequence's counts stay as they are. Forgetting a page isn't a drop.
- Correcting from a term that isn't in the sequence fails with `no_such_term`, and changes nothing.
