// Formulas in which one term adds up many others.

import pages { Sequence, Terms }

fn total_first(is_rising: Bool, n: Int, edit a: Terms) -> Int {
  if n > 0 { return n }
  var sum = 0
  for k in 1..300_000 {
    sum += a.get(if is_rising { k } else { 300_000 - k })
  }

  sum
}

test "a term that adds up the later ones spends a hundred units for each at most" {
  is_rising = each(true, false)
  var sequence = Sequence(300_000)
  expect sequence.get_with_budget(0, 30_000_000, (n, edit a) => total_first(is_rising, n, edit a))
    == :value(44_999_850_000)
  expect sequence.stats().work_spent <= 30_000_000
}
