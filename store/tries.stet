// Says what each of a read's tries does for terms that the read may not need.
//
// A page is filled with such terms, and they may run out of room. The read then starts again on its
// next try, which does less for them. It's only refused on the last, and for a term that it needs.

import ./layout { Layout }
import ./pager { Pager }
import ./problem { Problem }
import ./recency { ReprieveChange }
import ./skips { Skips }
import ./stack { Stack }

// `most_overruns` is how many terms that aren't known to be needed may be skipped for running out
// of room. If more do, then filling ahead is probably evicting the pages that it needs, which takes
// exponential time.
//
// `makes_room` is whether jobs are taken off a full stack. A first try just gives up, since it may
// be following terms that nobody needs.
//
// `guards_memory` is whether the pages that are needed have to stay in memory. Then a waiting
// term's page counts as used, other reads move no page while this one is paused, and `peeks`,
// `allows_reading_ahead` and `reprieves_ahead` below are stricter.
pub table Try | most_overruns: Size? | makes_room: Bool | guards_memory: Bool {
  // Every term gets whatever it reads.
  eager       | 0                    | false            | false
  // A term that isn't known to be needed is skipped if it has to wait for a later term or one that
  // was skipped. So one bad term costs the others next to nothing.
  wary        | 16                   | true             | false
  // Such a term gets only what's in memory, and is skipped if it has to wait at all.
  strict      | none                 | true             | true
}

pub type Tries {
  // The try whose rules apply now. That's the read's own, except while terms are being read ahead.
  pub readonly current: Try = :eager,
  own: Try = :eager,
  // How many terms the read's own try has skipped for running out of room.
  overruns: Size = 0,
  pub skips: Skips,
}
  claim (@current is :strict) == (@own is :strict)

pub fn Tries.new(layout: Layout) -> Tries {
  claim result.skips.layout == layout

  Tries { skips: Skips(layout) }
}

pub fn Tries.begin_first(edit self) { (@current, @own, @overruns) = (:eager, :eager, 0) }

// Moves on from a try that has run out of room, or fails if that was the last.
pub fn Tries.begin_next(edit self, take problem: Problem) fails Problem {
  claim fails == (old @current is :strict)

  next: Try = match @own {
    :eager => :wary
    :wary => :strict
    :strict => fail problem
  }

  (@current, @own, @overruns) = (next, next, 0)
  @skips.clear()
}

// Counts a term that has run out of room and isn't known to be needed, and returns whether it may
// just be skipped.
pub fn Tries.excuses_overrun(edit self) -> Bool {
  most = @current.most_overruns else return true
  if @overruns >= most { return false }
  @overruns += 1
  true
}

// Whether a term only gets what's in memory, so that it can't evict a page that's needed.
pub fn Tries.peeks(self, is_needed: Bool) -> Bool { @current.guards_memory and not is_needed }

// Reading ahead takes frames. So where memory is guarded, it's only allowed if no job that's
// waiting could miss a page as a result.
pub fn Tries.allows_reading_ahead(self, stack: Stack) -> Bool {
  proved require stack.depth > 0

  not @current.guards_memory or stack.has_logged_waiting_reads()
}

// While terms are being read ahead, a new reprieve would keep a wrong guess in memory. And an old
// one would have one of the reader's pages evicted in place of an older page.
pub fn Tries.reprieves_ahead(self) -> ReprieveChange {
  if @current.guards_memory { :withhold_and_end } else { :withhold }
}

// Reading ahead has tries of its own, so that a bad term that it comes across doesn't cost the read
// one. It's eager until it finds one, and then wary. But on the read's last try, it's strict too.
pub fn Tries.begin_reading_ahead(edit self) {
  if @own is not :strict { @current = :eager }
}

pub fn Tries.note_bad_term_ahead(edit self) {
  if @own is not :strict { @current = :wary }
}

pub fn Tries.end_reading_ahead(edit self) { @current = @own }

// Whether a page is stored without some terms that were skipped lately. A read of it leaves those
// alone, since they'd probably run out of room again.
pub fn Tries.has_skips(self, page: Int, pager: Pager) -> Bool {
  proved require @skips.layout.has_page(page)

  @skips.first_untried(page) > @skips.layout.first_term(page) and pager.holds(page)
}

// Whether the top job's goal has been skipped. The term that's waiting for it has to be too.
pub fn Tries.has_skipped_goal(self, stack: Stack) -> Bool {
  proved require stack.depth > 0 and stack.layout == @skips.layout
  claim if result { stack.depth > 1 }

  if stack.depth == 1 or @current is :eager { return false }
  job = stack.top()
  not job.is_needed and job.goal < @skips.first_untried(stack.layout.page_of(job.goal))
}

// Says where to start filling the page of a term that the top job's next term has read. If there's
// nowhere, the term is either computed alone or not at all, depending on whether it's needed.
pub fn Tries.first_to_fill(self, term: Int, stack: Stack, pager: Pager) -> Int? {
  proved require stack.has_next_term()
    and stack.layout.has_term(term)
    and stack.layout == @skips.layout
  claim if result is some(first) {
    stack.layout.is_on_page(stack.layout.page_of(term), first, term + 1)
  }

  layout = stack.layout
  (page, reader, is_needed) = (layout.page_of(term), stack.top().cursor, stack.is_next_needed())
  match @current {
    :eager if is_needed and page == layout.page_of(reader) and @has_skips(page, pager) => none
    :eager => layout.first_term(page)
    :wary if not is_needed and term >= reader => none

    // A page that has been dropped has lost its good terms too. A needed term can get those one by
    // one, and doing so keeps a long circle from filling each page below it over and over.
    :wary if not is_needed and @skips.was_stored(page) and not pager.holds(page) =>
      layout.first_term(page)
    :wary => if @skips.first_untried(page) <= term { @skips.first_untried(page) } else { none }

    // A term is run again for each fault, so a fault on each of many reads takes quadratic time.
    // But so does filling a page again for each term of a chain that runs through it.
    :strict if is_needed and page != layout.page_of(reader) => layout.first_term(page)
    :strict => none
  }
}
