# Notes

## Open questions
- **May a chain take more than an entry for each page, if one of its pages can't stay in memory?**
  Here it may. If a page's terms read each other, and their other reads keep evicting that page, it
  can take an entry for each term, and so be `too_deep` on a small stack. No fixed memory can follow
  every such formula, so rule 4 wins. With the default options, the stack has room for 16 such pages.
- **May a read that doesn't fit succeed anyway?** Here it may, if enough of what it needs is stored,
  or was filled along with another term. So a term that it doesn't need can decide whether it gets
  its value or a refusal that it was due, though never anything else. The alternative is to refuse it
  every time, which means following each read term by term.

## Rules that must always hold
1. A term has the same value whether it was kept, reloaded or recomputed.
2. A page that costs less to rebuild than to reload, by the recorded counts, is never saved.
3. A circular dependency is reported with the terms involved, and nothing else is called circular.
4. Memory and the disk stay at the sizes that I chose, however many terms I read.
5. A long chain of faults never overflows my program's stack.
6. A bad term spoils only the terms that depend on it, and not the others on its page.
7. A read is refused only for what it needs: its terms, and those that they read, however indirectly.
   `too_many_reads` never names another term. That goes for `copy_terms` too.
8. A chain of earlier terms needs an entry on the stack for each page that it runs through, however
   it's reached. A circle is reported whatever such chain one of its terms reads first.

Rules 1 and 3 give way only to a refusal that rule 7 allows, when what a read needs doesn't fit.
No read gives a wrong value. Rule 8 gives way to rule 4, as the first open question says.

## Other rules
- Terms are 64-bit integers. A sequence has at most 2^32 pages.
- A term may read a later one. That's only an error if the terms really form a circle.
- A formula that reads from all over the sequence may be slow, since pages are filled whole.
- A page's cost to rebuild includes the earlier pages that it reads, even if they're in memory.
- A page that costs exactly as much to rebuild as to reload is dropped.
- A page lists up to eight spans of pages that it reads, and says if there were more. Those that
  aren't listed still count toward the dearest route. Later pages add nothing to its cost.
- A page's recorded work is the most that it has held. Recomputing it, or an attempt that faults,
  adds nothing.
- A term that fails counts the work that it did up to then. A read that fails is a dependency, but
  isn't work.
- A page goes by what the pages that it reads had cost when it read them. If they grow later, its
  cost may be too low.
- A formula may be run for any term up to the highest that has been asked for or read, and no further.
  Its failure on a term that isn't needed does no harm.
- A formula can't recover from a read that fails. If it catches the fault, its answer is ignored.
- A circle is listed from its lowest term, in the order that its terms read each other. If it has more
  terms than the stack has entries, it has its exact length but only half a stack's worth of them.
- A circle needs no room of its own, so long as `spare_depth` is 2 or more. But it can be `too_deep` if
  it reads good terms that read later ones, and take more than about half of the stack. Noticing it
  can take three laps, and those terms count on each lap that has to compute them again.
- A term whose reads don't fit in the replay fetches its evicted pages again, any number of times. It
  fails with `too_many_reads` if they're evicted once more before it has got any further. That doesn't
  happen if all the pages that the read needs fit in memory.
- `too_deep` and `too_many_reads` are about the store's room and not about a term. The sequence stays
  usable, and the same read may succeed later.
- A read that runs out of room gets up to two more tries, which do less for the terms that it may not
  need, and it pays for each. They leave such terms unknown, so their pages aren't full.
