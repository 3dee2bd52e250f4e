// Answers the calls that read terms, from what's stored or else by starting the filler.
//
// A read can be paused between attempts, since the filler's jobs are all that it has left to do.
// Those belong to the paused read if there is one, and otherwise to the read in hand.

import ./filler { Filler }
import ./layout { Layout }
import ./meter { Budget, Effort }
import ./options { Options }
import ./pager { Pager }
import ./problem { Problem }
import ./stack { CircleOnStack }
import ./terms { Fault, Terms }

// How a call with a budget ended, if it didn't fail.
pub type Reading = value(Int) | paused(Effort)
pub type Copying = done | paused(PausedRun)

// `filled` is how many of the run's first terms this call filled in.
pub data PausedRun { filled: Size, effort: Effort }

// A read that's waiting to be asked for the terms from `first` up to `end`.
data PausedRead { first: Int, end: Int, effort: Effort }

pub type Fetcher { pub readonly filler: Filler, paused: PausedRead? = none }
  claim every method { @pager().layout == (old self).pager().layout }

pub fn Reading.without_pause(self) -> Int {
  proved require self is :value(_)

  :value(value) = self else never
  value
}

pub fn Fetcher.new(layout: Layout, options: Options) -> Fetcher {
  claim result.pager().layout == layout and result.pager().follows(options)

  Fetcher { filler: Filler(layout, options) }
}

pub fn Fetcher.pager(self) -> read Pager { @filler.pager() }

// Copies the terms from `first` on, or as many as the budget allows.
pub fn Fetcher.copy_terms<E>(
  edit self,
  first: Size,
  edit out: [Int],
  budget: Budget?,
  formula: pure fn(Int, edit Terms) -> Int fails Fault | E,
) -> Copying fails Problem | CircleOnStack | E {
  proved require first + out.size <= @pager().layout.length
  claim if fails CircleOnStack(_) { @filler.can_list_circle() }
  claim if succeeds and result is :paused(run) {
    @pager().meter.has_spent(budget)
      and run.filled < out.size
      and out[run.filled..] == (old out)[run.filled..]
  }

  claim before Fetcher.fetch(budget: passed) { passed == budget }

  end = first + out.size
  @begin_call(first, end)
  var done = 0
  while done < out.size {
    _ = @fetch(first + done, end, budget, formula)
      else return :paused(PausedRun { filled: done, effort: @pause(first + done, end) })

    done += @pager().copy_values(first + done, edit out[done..])
  }

  :done
}

// Reads a term of the sequence, or fails with the reason that it has no value.
pub fn Fetcher.get<E>(
  edit self,
  term: Size,
  budget: Budget?,
  formula: pure fn(Int, edit Terms) -> Int fails Fault | E,
) -> Reading fails Problem | CircleOnStack | E {
  proved require @pager().layout.has_term(term)
  claim never allocates
  claim if fails CircleOnStack(_) { @filler.can_list_circle() }
  claim if succeeds {
    match result {
      :value(value) => @pager().stored(term) == :value(value) and not @pager().is_spoiled
      :paused(_) => @pager().meter.has_spent(budget)
    }
  }

  claim before Fetcher.fetch(budget: passed) { passed == budget }

  // A term that's stored is given as it is, whatever the formula would say now.
  claim if (old self).pager().stored(term) is :value(value) and not (old self).pager().is_spoiled {
    succeeds and result == :value(value)
  }

  claim if (old self).pager().is_spoiled {
    fails Problem.formula_changed and identical(@pager(), (old self).pager())
  }

  if @pager().is_spoiled { fail Problem.formula_changed }

  @begin_call(term, term + 1)
  value = @fetch(term, term + 1, budget, formula) else return :paused(@pause(term, term + 1))
  :value(value)
}

// Gives up any paused read, and forgets what may have come from the old formula.
pub fn Fetcher.correct_from(edit self, term: Int) {
  proved require @pager().layout.has_term(term)

  @paused = none
  @filler.forget_from(term)
}

// Carries on the paused read if it's waiting for just these terms, or else begins a new one.
fn Fetcher.begin_call(edit self, first: Int, end: Int) {
  if @paused is some(waiting) and waiting.first == first and waiting.end == end {
    @filler.begin_call(waiting.effort, keeps_jobs: true)
    @paused = none
  } else {
    @filler.begin_call(Effort {}, keeps_jobs: @paused is not none)
  }
}

// Ends a call that has these terms left to read. If another read is still waiting, then this one
// has made no attempt, and isn't remembered.
fn Fetcher.pause(edit self, first: Int, end: Int) -> Effort {
  effort = @pager().meter.effort
  if @paused is none { @paused = PausedRead { first, end, effort } }
  effort
}

// Returns a term's value, or none if the budget is spent first.
//
// If the term is missing, its page is filled, but not with terms from `end` on that have never been
// computed.
fn Fetcher.fetch<E>(
  edit self,
  term: Int,
  end: Int,
  budget: Budget?,
  formula: pure fn(Int, edit Terms) -> Int fails Fault | E,
) -> Int? fails Problem | CircleOnStack | E {
  proved require @pager().layout.has_term(term) and term < end
  claim if fails CircleOnStack(_) { @filler.can_list_circle() }
  claim if succeeds {
    if result is some(value) {
      @pager().stored(term) == :value(value) and not @pager().is_spoiled
    } else {
      @pager().meter.has_spent(budget)
    }
  }

  claim before Filler.work_on_top_job(budget: passed) { passed == budget }
  claim before Filler.finish(budget: passed) { passed == budget }

  claim if (old self).pager().stored(term) is :value(value) and not (old self).pager().is_spoiled {
    succeeds and result == value
  }

  if @pager().is_spoiled { fail Problem.formula_changed }

  if @paused is not none or not @filler.resume_for(term) {
    stored = @filler.look_up(term, leaves_pages: @must_leave_pages())
    if stored is :value(value) { return value }
    if @pager().meter.has_spent(budget) { return none }

    // This replaces any paused read, so an attempt has to follow. It's made at once if it can be.
    // That's faster, and reloading a page that was left on the disk might use up the budget first.
    @paused = none
    if stored is :unknown {
      if @filler.start_filling(term, end) { @filler.work_on_top_job(budget, formula) }
    } else {
      @filler.start_reporting(stored)
    }
  }

  @filler.finish(term, budget, formula)
}

// Whether another read is paused on its last try, or after a sweep has begun. If its pages were
// evicted, it would be refused or have to sweep again. So this one mustn't evict them, or make its
// own pages seem more recent.
fn Fetcher.must_leave_pages(self) -> Bool {
  waiting = @paused else return false
  @filler.guards_memory()
    or waiting.effort.terms_computed > 0 and @filler.sweep.needs_recent_pages()
}
