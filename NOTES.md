# Notes

## Open questions
- **Does the cost of rebuilding a page include the pages that it reads?** SPEC.md doesn't say. Here
  it does, even if they happen to be in memory, since they may be gone when they're next needed.
  Otherwise no page of a long, cheap chain would be saved, and each read would start from term 0.
- **May a term read a later term?** SPEC.md speaks of earlier ones, but a circular dependency needs a
  later one. Here it may, and it's only an error if the terms really form a circle.
- **Should a formula that reads from all over the sequence be practical?** SPEC.md says that pages are
  filled, and nothing of time. Here each fault fills a page, whose other terms fault in turn. With the
  default options, a(n) = 1 + a(a random earlier term) takes 10 s for term 10 million, and hadn't
  given term 30 million after 100 s, though that needs only about 20 terms. The alternative is to
  compute just the terms that are needed once pages thrash, which leaves pages mostly empty.
- **Must a long chain of earlier terms work when it's reached through a later one?** Here it takes a
  stack entry for each term. So if a(0) reads a(999,999), and the others each read the one before,
  down to a(1), term 0 is `too_deep` by default. That hides a circle too, if one of its terms reads
  such a chain first, although SPEC.md asks for each circle to be reported. The alternative is to fill
  pages beyond a waiting term, which would run the formula on terms that nobody asked for.
- **May a term be refused because of one that it doesn't need?** Here it still may, if its own recursion
  doesn't fit either. In the example above, terms 1 and 50,000 can be read, but term 500,000 is
  `too_deep`. The alternative is to store which terms had no room, and forget that after each read.

## Rules that must always hold
1. A term has the same value whether it was kept, reloaded or recomputed.
2. A page that costs less to rebuild than to reload, by the recorded counts, is never saved.
3. A circular dependency is reported with the terms involved, and nothing else is called circular.
4. Memory and the disk stay at the sizes that I chose, however many terms I read.
5. A long chain of faults never overflows my program's stack.
6. A bad term spoils only the terms that depend on it, and not the others on its page.

Rules 1, 3 and 6 give way when a read runs out of room, as Other rules and the open questions say. A
read may then be refused, but never gives a wrong value.

## Other rules
- Terms are 64-bit integers. A sequence has at most 2^32 pages.
- A page that costs exactly as much to rebuild as to reload is dropped.
- A page lists up to eight spans of pages that it reads, and says if there were more. Those that
  aren't listed still count toward the dearest route. Later pages add nothing to its cost.
- A page's recorded work is the most that it has held. Recomputing it, or an attempt that faults,
  adds nothing.
- A term that fails counts the work that it did up to then. A read that fails is a dependency, but
  isn't work.
- A page goes by what the pages that it reads had cost when it read them. If they grow later, its
  cost may be too low.
- A formula is only run past the terms that were asked for if another term reads that far, or if it
  has been run there before.
- A formula can't recover from a read that fails. If it catches the fault, its answer is ignored.
- A circle is listed from its lowest term, in the order that its terms read each other. If it doesn't
  fit on the stack with what its terms read, it has its exact length but only its first terms, up to
  about half a stack's worth.
- A term takes a stack entry of its own if it's no earlier than some term that's waiting. So does a
  page that's evicted while it's being filled, and then needed by its own terms. If a chain ends in a
  value and doesn't fit, the read fails with `too_deep`.
- A term whose reads don't fit in the replay fetches its evicted pages again. It fails with
  `too_many_reads` if they're evicted once more before it has got any further.
- `too_deep` and `too_many_reads` are about the store's room and not about a term. The sequence stays
  usable, and the same read may succeed later.
- A read that runs out of room gets a second try, which only fills a page ahead of need for a term
  that has made eight reads. So a term is never refused if its own recursion fits on the stack, with up
  to eight reads for each term. Each such read pays for both tries. If both fail, it gives the first
  one's problem, which may name a term that it doesn't need.
