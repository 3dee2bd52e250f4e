# Reviews

Bugs 1 to 3 below have been fixed, and later pages now count toward a page's cost.

## 2027-01-07, at 6db5f19

### Bugs, worst first
**1. After a correction, a term can still have the old formula's value, with no warning.**
```stet
import pages { Sequence, Terms }

data Overflow {}

fn draft(n: Int, edit a: Terms) -> Int {
  match n {
    1 => a.get(10_000)
    2 => a.get(10_001)
    5000 => a.get(2)
    10_000 => fail Overflow {}
    10_001 => 111
    11_000 => a.get(5000)
    else => 0
  }
}

fn corrected(n: Int, edit a: Terms) -> Int {
  if n == 10_000 or n == 10_001 { 222 } else { draft(n, edit a) }
}

fn main() {
  var sequence = Sequence(12_000)
  for n in [10_001, 5000] { _ = sequence.get(n, draft) }
  sequence.correct_from(10_000)
  for n in [10_001, 2, 5000, 11_000] { Console.print("{sequence.get(n, corrected)}") }
}
```
- Right: 222 four times, as a new sequence gives, since each term copies the one printed before it.
  Rule 1 in NOTES.md requires that of term 5000, and rule 13 of term 11,000.
- Seen: 222, 222, **111, 111**. If term 1 is just 0, term 11,000 comes out right.
- It can also ruin the sequence. Give it `Options { memory_pages: 2 }`, and read terms 10,001, 2 and 8191
  of the draft instead. After the correction, term 5000 fails with `formula_changed`, and so does every
  later read, even after `correct_from(0)`. NOTES.md says that a corrected formula isn't reported as a
  changed one.

**2. One term that adds up the others takes minutes, though everything fits in memory.** In both cases,
a(n) = n but for one term, which adds up all the rest in rising order. `get` that term from a new sequence.

| Terms | The sum is | Options | Seen | If the rest are read first |
|-|-|-|-|-|
| 300,000 | term 0 | the defaults | 185 s | 0.02 s |
| 10,000,000 | the last term | `memory_pages: 8192` | 232 s | 0.3 s |

- Right: about the time in the last column, which includes a `copy_terms` of all the other terms.
- The values are right, but twice the terms take about four times as long. README.md only warns of slow
  reads that recompute, and gives more memory or disk as the cure. Here no term is computed twice.
- With the default options, the second case takes 211 s to fail with `too_many_reads`. That refusal is
  allowed, but its advice to raise `memory_pages` leads to the row above.

### For the owner to decide
README.md or NOTES.md names each of these, but they could hurt.
- **A change that isn't announced, or is announced from too late a term, mixes two formulas silently.** Read
  triangular term 500,000 of a million, and then pass a formula that's flat from 100. Term 999,999 should
  be 1,004,850. It's 125,000,749,999, and after `correct_from(400_000)` it's 78,928,816,704.
- **A correction near the end can lose all the work** (the open question in NOTES.md). Of a billion terms,
  let a(0) read the last, let that and a(1) be 1, and let the rest be a(n - 1) + n. Read term 999,999,998,
  and correct from 999,000,000. Reading it again computes a billion terms, though only term 0 looked ahead.
- **Exponential time needs very few terms.** With 64 to 73 terms that each read up to two others, in pages of
  16 with 2 in memory, single reads computed up to 2.4 billion terms. I gave one up after 4 billion.
- **A formula that panics on a term that isn't needed ends the program.** For a(n) = 1000 / n, `get(5, …)`
  divides by zero at term 0. A sequence that starts at 1 invites this.

### What else was tried
- About two million random sequences of 80 steps each, against a recursion written for this review: single
  terms and runs, budgets, corrections, later reads, circles, failures, caught faults and tiny stacks. None
  gave a wrong answer or had a cheap page on the disk. They didn't hit bug 1, which was built by hand.
- Fifteen formulas at a billion terms, each read, corrected near the end and read again. They included
  Conway's, Golomb's and Stern's, one that overflows late, and slips that make circles. The first read took
  38 s at most, and the second 0.4 s. Collatz, partitions and divisor sums were timed at smaller sizes.
- Sequences of no terms and of one, empty runs, and the extreme Ints as terms, values and budgets.

## 2027-01-07, a second review, at a5bf93d
The code hasn't changed since the review above, so its two bugs are still open.

### One more bug
**3. A recurrence with two long lags can take over 20 minutes in place of 6 s, though it only looks back
over a fifth of memory.** This is a lagged Fibonacci sequence, in `Sequence(1_000_000_000)`:
```stet
fn far_first(n: Int, edit a: Terms) -> Int {
  if n < 756_839 { n } else { a.get(n - 756_839) +% a.get(n - 279_695) }
}

fn near_first(n: Int, edit a: Terms) -> Int {
  if n < 756_839 { n } else { a.get(n - 279_695) +% a.get(n - 756_839) }
}
```

| Formula | Read beforehand | Then `get` | Seen |
|-|-|-|-|
| `far_first` | nothing | 999,999,999 | **no answer in 20 minutes** |
| `far_first` | every 100,000th term, rising | 999,999,999 | 9 s in all |
| `near_first` | nothing | 999,999,999 | 6 s |
| `near_first` | term 999,999,999 | 700,000,000 | **no answer in nearly 10 minutes** |
| `near_first` | nothing, and the sequence ends there | 700,000,000 | 6 s |

- Right: -2623478987872303377 for term 999,999,999, and -1907111151447978270 for term 700,000,000, in
  seconds. The fast rows give those, and so does a plain loop. README.md says that it's fast when
  neighboring terms read from the same few places, unless memory is too small for those. Here there are
  two places, and everything back to the farther one takes 185 of memory's 1,024 pages.
- The first row stalls soon after term 100 million. By budgets, it had computed 2.95 billion terms to
  reach term 133 million. Four times the disk gave no answer in 2 minutes, but twice the memory took 13 s.
- The fourth row isn't rare. After term 999,999,999, I tried each of the 19 multiples of 50 million, on a
  sequence of its own. Six gave no answer in a minute (250, 350, 450, 650, 700 and 750 million), and the
  rest took under a second. So a term can be far slower to read again than to compute from nothing.
- The last term of a(n - 500,000) + a(n - 1,000,000) gave no answer in 90 s even with the rising reads.
  With its two reads swapped, it takes 6 s from nothing.

### For the owner to decide
- **If terms read later ones, a term that was read once can be refused the next time, while the disk
  stays empty.** NOTES.md says that later pages add nothing to a page's cost. Of 10,000,000 terms, let the
  last be 0, and the rest a(n + 1) + 1. Reading each of them from the last one down works, with 1,418
  drops and no saves. Term 7,000,000 then fails with `too_deep`, though the disk could hold every page.

### What else was tried
- About 17 million random sequences on tiny stacks and replays, with runs, small budgets, and looks at
  other terms during pauses. They were judged by the recursion in tests/recipes.tests and the refusal rules
  in tests/needs.tests. None gave a wrong answer or a refusal that wasn't due. Those that spent over 2
  million units were cut short. I ran 15 slow ones to the end, and they were right.
- About 8 million sparse ones, with failures, later reads and repeated corrections, also checking that a
  page records no work or dependency that it doesn't have. Three went wrong: two values, and one page's
  work. All three seem to be bug 1, since the same seeds passed in a scratch copy with that mended.
- Two dozen recurrences at a billion terms, including long lags, Hofstadter's G and H, Pascal's triangle
  and a grid. Twenty took 25 s at most, and 0.4 s at most after their last 1% was corrected. I gave up the
  others after 45 s: the last one under bug 3, and a(n - 1) plus a(n - 3,000,000), a(n - 5,000,000) or a(9n / 10).
- Good chains through the even terms of 50 million, beside odd terms that run off the end, form circles or
  read far ahead. All 160 reads gave the chain's value, within 7 s.
- README.md's three programs print what it says, in under 300 MB.
