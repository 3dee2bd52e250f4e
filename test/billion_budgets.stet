// Reads two sequences of a billion terms by budgets, with the default options.

import pages { Effort, Sequence, Terms }

const length = 1_000_000_000

fn triangular(n: Int, edit a: Terms) -> Int {
  if n == 0 { 0 } else { a.get(n - 1) + n }
}

fn hofstadter_q(n: Int, edit a: Terms) -> Int {
  if n < 3 { 1 } else { a.get(n - a.get(n - 1)) + a.get(n - a.get(n - 2)) }
}

fn highest(effort: Effort) -> Int { effort.highest_term else panic("no term was computed") }

fn check_long_chain() {
  var sequence = Sequence(length), before = 0
  for call in 1..=205 {
    match sequence.get_with_budget(length - 1, 10_000_000, triangular) {
      :value(499_999_999_500_000_000) => return
      :value(value) => panic("the last term is {value}")
      :paused(effort) => {
        is_as_expected = highest(effort) > before
          and effort.terms_recomputed == 0
          and (call > 1 or effort.work_spent is 10_000_000 | 10_000_001)
          and (call > 1 or 4_800_000 <= highest(effort) <= 5_000_000)
        if not is_as_expected { panic("call {call} paused with {effort}") }
        before = highest(effort)
      }
    }
  }

  panic("the read takes more than 205 calls")
}

fn check_q_by_budgets() {
  var sequence = Sequence(length)
  loop {
    match sequence.get_with_budget(10_000_000, 1_000_000, hofstadter_q) {
      :value(5_124_632) => return
      :value(value) => panic("Q(10,000,000) is {value}")
      :paused(_) => {}
    }
  }
}

// With no budget, this read takes more than five minutes.
fn check_giving_up_on_q() {
  var sequence = Sequence(length)
  start = Clock.monotonic()
  :paused(effort) = sequence.get_with_budget(35_000_000, 1_000_000_000, hofstadter_q)
    else panic("the read didn't pause")
  time = Clock.monotonic() - start
  Console.print("{effort} in {time}")
  if not 30_000_000 <= highest(effort) <= 32_000_000
      or effort.terms_recomputed <= 1_000_000
      or time > 1m {
    panic("the read paused with {effort} after {time}")
  }

  value = sequence.get(1000, hofstadter_q)
  if value != 502 { panic("Q(1000) is {value}") }
}

fn main() {
  check_long_chain()
  check_q_by_budgets()
  check_giving_up_on_q()
}
