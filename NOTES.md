# Notes

## Open questions
- **Does the cost of rebuilding a page include the pages that it reads?** SPEC.md doesn't say. Here
  it does, even if they happen to be in memory, since they may be gone when they're next needed.
  Otherwise no page of a long, cheap chain would be saved, and each read would start from term 0.
- **May a term read a later term?** SPEC.md speaks of earlier ones, but a circular dependency needs a
  later one. Here it may, and it's only an error if the terms really form a circle.
- **May a circle that's longer than the stack be reported as `too_deep`?** SPEC.md asks for both fixed
  memory and a report of each circle. Here it occasionally is, as described under Other rules.

## Rules that must always hold
1. A term has the same value whether it was kept, reloaded or recomputed.
2. A page that costs less to rebuild than to reload, by the recorded counts, is never saved.
3. A circular dependency is reported with the terms involved, and nothing else is called circular.
4. Memory and the disk stay at the sizes that I chose, however many terms I read.
5. A long chain of faults never overflows my program's stack.
6. A bad term spoils only the terms that depend on it, and not the others on its page.

## Other rules
- Terms are 64-bit integers. A sequence has at most 2^32 pages.
- A page that costs exactly as much to rebuild as to reload is dropped.
- A page lists up to eight spans of pages that it reads, and says if there were more. Those that
  aren't listed still count toward the dearest route. Later pages add nothing to its cost.
- A page's recorded work is the most that it has held. Recomputing it, or an attempt that faults,
  adds nothing.
- A term that fails counts the work that it did up to then. A read that fails is a dependency, but
  isn't work.
- A page goes by what the pages that it reads had cost when it read them. If they grow later, its
  cost may be too low.
- A formula is only run past the terms that were asked for if another term reads that far, or if it
  has been run there before.
- A formula can't recover from a read that fails. If it catches the fault, its answer is ignored.
- A circle is listed from its lowest term, in the order that its terms read each other. If it's
  longer than the stack, it has its exact length but only its first terms, about half a stack's worth.
- A circle that's longer than the stack fails with `too_deep` if, just as the stack fills, it's
  filling another page that one of its terms reads. A `spare_depth` that holds the circle cures that.
- A chain of reads of later terms takes a stack entry for each. If it ends in a value and doesn't fit,
  the read fails with `too_deep`.
- `too_deep` and `too_many_reads` are about the store's room and not about a term. So they end the
  read even if they arose in an earlier term that it didn't need, and the sequence stays usable.
