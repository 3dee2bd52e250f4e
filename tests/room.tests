// A read may be refused for want of room, but not because of terms that it doesn't need.

import pages { Options, Problem, Sequence, Terms }
import ./formulas { tiny }

// Term 2 starts a chain through all the terms from 50 on. The others are their own numbers.
fn one_deep_term(n: Int, edit a: Terms) -> Int {
  if n == 2 { a.get(50) } else if 50 <= n < 99 { a.get(n + 1) } else { n }
}

test "a term that's too deep doesn't spoil a later term of its page" {
  var sequence = Sequence(100, Options { ..tiny, spare_depth: 0 })
  expect sequence.get(3, one_deep_term) == 3
  expect sequence.get(2, one_deep_term) fails Problem.too_deep
}

test "a run has the terms before one that's too deep" {
  var sequence = Sequence(100, Options { ..tiny, spare_depth: 0 }), out = [-1; 4]
  expect sequence.copy_terms(0, edit out, one_deep_term) fails Problem.too_deep
  expect out == [0, 1, -1, -1]
}

// Term 96 adds up those before it. Term 100 reads 97, and the others are their own numbers.
fn one_greedy_term(n: Int, edit a: Terms) -> Int {
  if n == 100 { return a.get(97) }
  if n != 96 { return n }
  var sum = 0
  for k in 0..n { sum += a.get(k) }
  sum
}

test "a term that reads too much doesn't spoil a term that reads its neighbor" {
  var sequence = Sequence(101, Options { ..tiny, replay_size: 0 })
  expect sequence.get(100, one_greedy_term) == 97
  expect sequence.get(96, one_greedy_term) fails Problem.too_many_reads(96)
}
