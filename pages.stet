// A paged store for enormous integer sequences. It presents a sequence as one array, and fills the
// pages that are missing by a formula that's passed with each read.

pub module

must only panic explicitly

import ./store/fetcher as fetching { Fetcher }
import ./store/layout { Layout }
import ./store/ledger
import ./store/meter
import ./store/options as sizes
import ./store/pager
import ./store/problem
import ./store/stack { CircleOnStack }
import ./store/terms

pub type Budget = meter.Budget
pub type Circle = problem.Circle
pub type Copying = fetching.Copying
pub type Effort = meter.Effort
pub type Fault = terms.Fault
pub type FrameCount = sizes.FrameCount
pub type Options = sizes.Options
pub type PageSize = sizes.PageSize
pub type PausedRun = fetching.PausedRun
pub type Problem = problem.Problem
pub type Reading = fetching.Reading
pub type Reference = problem.Reference
pub type Span = ledger.Span
pub type Stats = pager.Stats
pub type Terms = terms.Terms

// The terms from 0 up to, but not including, `length`.
pub unique type Sequence { pub readonly length: Size, fetcher: Fetcher }
  claim @length == @fetcher.pager().layout.length

// What has been recorded about a page. Work is one unit for each term, one for each read, and
// whatever the formula adds by `Terms.add_work`.
pub data PageReport {
  is_in_memory: Bool,
  is_on_disk: Bool,
  // The work of its own terms.
  work: Int,
  // The work of computing it again, along with the pages that it needs.
  rebuild_cost: Int,
  // The pages that it reads, apart from itself. There's room for eight spans.
  dependencies: List<Span>,
  has_more_dependencies: Bool,
}

// Allocates all the memory that the sequence will ever use. Apart from the pages in memory and on
// the disk, that's about 390 bytes for each page of the sequence, so small pages cost a lot.
pub fn Sequence.new(length: Size, options: Options = Options {}) -> Sequence {
  require length.ceil_div(options.page_size) <= 1 << 32  // A page's number is kept in 32 bits.
  claim result.length == length and result.fetcher.pager().layout.page_size == options.page_size
  claim result.fetcher.pager().follows(options)

  Sequence { length, fetcher: Fetcher(Layout(length, options.page_size), options) }
}

// Returns a term. `formula(n, terms)` computes term n, and reads others by `terms.get`. Pass the
// same formula with every read of one sequence, until you call `correct_from`. It may be run many
// times, and for any term up to the highest that has been asked for or read. Once a term has read
// over a thousand later terms, it may be run up to twice as far as the highest that has been read.
pub fn Sequence.get<E>(
  edit self,
  term: Int,
  formula: pure fn(Int, edit Terms) -> Int fails Fault | E,
) -> Int fails Problem | E {
  spec before = (old @fetcher).pager()

  claim if succeeds {
    0 <= term < @length and @fetcher.pager().stored(term) == :value(result)
  }

  claim if 0 <= term < @length and before.stored(term) is :value(value) and not before.is_spoiled {
    succeeds and result == value
  }

  claim if 0 <= term < @length and before.is_spoiled {
    fails Problem.formula_changed and identical(@fetcher.pager(), before)
  }

  if not 0 <= term < @length { fail Problem.no_such_term(term) }
  reading = @fetcher.get(term, none, formula) catch CircleOnStack(_) {
    fail Problem.circular(@fetcher.filler.circle())
  }

  reading.without_pause()
}

// Like `get`, but once this call has spent its budget, it pauses instead of beginning another
// attempt. To carry on, ask for the same term again, with a new budget or by `get`.
pub fn Sequence.get_with_budget<E>(
  edit self,
  term: Int,
  budget: Budget,
  formula: pure fn(Int, edit Terms) -> Int fails Fault | E,
) -> Reading fails Problem | E {
  spec before = (old @fetcher).pager()

  // Claims like this one follow the budget all the way to where each attempt begins.
  claim before Fetcher.get(budget: passed) { passed == budget }

  claim if succeeds {
    0 <= term < @length and match result {
      :value(value) => @fetcher.pager().stored(term) == :value(value)
      :paused(_) => @fetcher.pager().meter.spent >= min(budget, meter.most_work)
    }
  }

  claim if 0 <= term < @length and before.stored(term) is :value(value) and not before.is_spoiled {
    succeeds and result == :value(value)
  }

  claim if 0 <= term < @length and before.is_spoiled {
    fails Problem.formula_changed and identical(@fetcher.pager(), before)
  }

  if not 0 <= term < @length { fail Problem.no_such_term(term) }
  @fetcher.get(term, budget, formula) catch CircleOnStack(_) {
    fail Problem.circular(@fetcher.filler.circle())
  }
}

// Fills `out` with the terms from `first` on. It's much faster than a `get` for each. If one of
// them fails, so does this, and `out` then has the terms before it.
pub fn Sequence.copy_terms<E>(
  edit self,
  first: Int,
  edit out: [Int],
  formula: pure fn(Int, edit Terms) -> Int fails Fault | E,
) fails Problem | E {
  _ = @copy_run(first, edit out, none, formula)
}

// Like `copy_terms`, but it may pause as `get_with_budget` does. It has then filled in some of the
// first terms, and left the rest of `out` alone. To carry on, ask for just the rest of the run.
pub fn Sequence.copy_terms_with_budget<E>(
  edit self,
  first: Int,
  edit out: [Int],
  budget: Budget,
  formula: pure fn(Int, edit Terms) -> Int fails Fault | E,
) -> Copying fails Problem | E {
  claim if succeeds and result is :paused(run) {
    @fetcher.pager().meter.spent >= min(budget, meter.most_work)
      and run.filled < out.size
      and out[run.filled..] == (old out)[run.filled..]
  }

  claim before Sequence.copy_run(budget: passed) { passed == budget }

  @copy_run(first, edit out, budget, formula)
}

fn Sequence.copy_run<E>(
  edit self,
  first: Int,
  edit out: [Int],
  budget: Budget?,
  formula: pure fn(Int, edit Terms) -> Int fails Fault | E,
) -> Copying fails Problem | E {
  claim before Fetcher.copy_terms(budget: passed) { passed == budget }

  if not 0 <= first <= @length { fail Problem.no_such_term(first) }
  if out.size > @length - first { fail Problem.no_such_term(@length) }
  @fetcher.copy_terms(first, edit out, budget, formula) catch CircleOnStack(_) {
    fail Problem.circular(@fetcher.filler.circle())
  }
}

// Announces that the formula has been corrected from a term on, and that its steps for earlier
// terms are unchanged. Pass the corrected formula with every read afterward.
//
// It forgets that term's page and each later one, along with any earlier page that may rest on
// those. It also gives up any paused read.
pub fn Sequence.correct_from(edit self, term: Int) fails Problem {
  spec before = (old @fetcher).pager()
  spec corrected = before.layout.page_of(term)

  claim never allocates
  claim if 0 <= term < @length {
    succeeds and @fetcher.pager().has_forgotten_from(before, corrected)
  } else {
    fails Problem.no_such_term(named) and named == term and identical(self, old self)
  }

  // Nothing from the old formula is left for a read of this term or a later one to find.
  claim if succeeds {
    every later in term..@length { @fetcher.pager().stored(later) is :unknown }
  }

  // So that forgetting everything wouldn't pass, pages that only read each other are all kept.
  claim if succeeds and (old @fetcher).filler.reads_stay_before(corrected) {
    every page in 0..corrected { @fetcher.pager().keeps_page_of(before, page) }
  }

  if not 0 <= term < @length { fail Problem.no_such_term(term) }
  @fetcher.correct_from(term)
}

pub fn Sequence.stats(self) -> Stats { @fetcher.pager().stats }

// Describes the page that holds a term, without filling or touching it.
pub fn Sequence.page_holding(self, term: Int) -> PageReport? {
  if not 0 <= term < @length { return none }

  page = @fetcher.pager().layout.page_of(term)
  location = @fetcher.pager().locations[page]
  record = @fetcher.pager().ledger.records[page]
  PageReport {
    is_in_memory: location.frame is not none,
    is_on_disk: location.slot is not none,
    work: record.work,
    rebuild_cost: @fetcher.pager().ledger.rebuild_cost(page),
    dependencies: record.dependencies().list(),
    has_more_dependencies: record.has_unlisted,
  }
}
