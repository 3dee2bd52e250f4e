// The view of a sequence that a formula is given.

import hint
import ./options { Options }
import ./pager { Pager }

// Ends a formula's attempt at a term. The store catches it, so a formula just lets it pass.
// The private field keeps a formula from making one.
pub type Fault { seal: Bool = true }

// Why an attempt couldn't go on.
internal type Stop = missing(Int) | outside(Int)

// Where a page's terms are in memory: term t is at `t + offset`. It holds only during one epoch.
type View { epoch: Int, offset: Int }

pub unique type Terms {
  internal pager: Pager,
  views: List<View>,
  epoch: Int = 0,
  // It's kept here and not in the Fault, so that a formula can't hide it by catching that.
  internal stop: Stop? = none,
}

internal fn Terms.new(length: Size, options: Options) -> Terms {
  pager = Pager(length, options)
  Terms { views: List.filled(pager.page_count(), View { epoch: -1, offset: 0 }), pager }
}

// Returns another term of the sequence. If that has to be computed first, this fails, and the
// formula is run again once the term is ready.
pub inline fn Terms.get(edit self, term: Int) -> Int fails Fault {
  if @views.get(@pager.page_of(term)) is some(view) and view.epoch == @epoch {
    if @pager.memory.cell(term + view.offset) is :value(value) { return value }
  }

  @look_up(term) else fail Fault {}
}

// The slow path, which an epoch takes once for each page that it reads.
fn Terms.look_up(edit self, term: Int) -> Int? {
  hint.no_inline()

  if @stop is not none { return none }
  if not 0 <= term < @pager.length {
    @stop = :outside(term)
    return none
  }

  page = @pager.page_of(term)
  if @pager.find(page) is some(frame) {
    at = @pager.position(frame, term)
    @views[page] = View { epoch: @epoch, offset: at - term }
    if @pager.memory.cell(at) is :value(value) { return value }
  }

  @stop = :missing(term)
  none
}

// Prepares for a run of attempts, during which no page is evicted.
internal fn Terms.begin(edit self) {
  @epoch += 1
  @stop = none
}
