# Notes

## Open questions
- **Does the cost of rebuilding a page include the pages that it reads?** SPEC.md doesn't say. Here
  it does, even if they happen to be in memory, since they may be gone when they're next needed.
  Otherwise no page of a long, cheap chain would be saved, and each read would start from term 0.
- **May a term read a later term?** SPEC.md speaks of earlier ones, but a circular dependency needs a
  later one. Here it may, and it's only an error if the terms really form a circle.

## Rules that must always hold
1. A term has the same value whether it was kept, reloaded or recomputed.
2. A page that costs less to rebuild than to reload, by the recorded counts, is never saved.
3. A circular dependency is reported with the terms involved, and nothing else is called circular.
4. Memory and the disk stay at the sizes that I chose, however many terms I read.
5. A long chain of faults never overflows my program's stack.
6. A bad term spoils only the terms that depend on it, and not the others on its page.
