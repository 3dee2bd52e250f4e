// Counts what the read in hand has spent, and what that has bought.

import ./tally

// The work that one call may spend before it stops beginning attempts.
pub type Budget = Int where it >= 0

// A formula's added work stops here, which leaves room to count any number of reads on top of it.
pub const most_work = 1 << 62

// What a read has done, over all the calls since it began.
pub data Effort {
  work_spent: Int = 0,
  // Terms that were computed, counting each time that one was computed again.
  terms_computed: Int = 0,
  // How many of those were on pages that had been full before.
  terms_recomputed: Int = 0,
  highest_term: Int? = none,
}

pub type Meter {
  pub readonly effort: Effort = Effort {},
  // The part of the read's work that this call has spent.
  pub readonly spent: Int where 0 <= it <= most_work = 0,
}

// Starts a call of a read that has done this much already.
pub fn Meter.new(effort: Effort) -> Meter { Meter { effort } }

pub fn Meter.spend(edit self, work: Int) {
  require work >= 0

  @spent = min(@spent.saturating_add(work), most_work)
  @effort.work_spent = @effort.work_spent.saturating_add(work)
}

// What's left of this call's budget. Work is only counted up to `most_work`, so a budget is too.
pub inline fn Meter.left_of(self, budget: Budget) -> Int { min(budget, most_work) - @spent }

pub fn Meter.has_spent(self, budget: Budget?) -> Bool {
  budget is some(units) and @left_of(units) <= 0
}

// The rule that `has_spent` has to keep, counting work that's still to be added to the meter.
pub spec fn Meter.is_under(self, budget: Budget?, in_hand: Int) -> Bool {
  if budget is some(units) { @spent + in_hand < units }
}

// Notes that the terms of one page from `first` up to `end` have been computed.
pub fn Meter.note_computed(edit self, first: Size, end: Size, has_been_full: Bool) {
  tally.add(edit @effort.terms_computed, end - first)
  if has_been_full { tally.add(edit @effort.terms_recomputed, end - first) }
  @effort.highest_term = max(@effort.highest_term else first, end - 1)
}
