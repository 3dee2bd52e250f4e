// Notices when a chain of terms, each waiting for the next, runs in a circle. It takes constant
// time and space for each term, by Brent's method.

import ./tally

pub type Chain {
  pub readonly length: Int,
  lowest: Int,
  // The anchor moves to the end of the chain whenever the length reaches a power of two, so sooner
  // or later it's on the circle, and stays there for a whole lap.
  anchor: Int,
  lowest_since_anchor: Int,
  // For the proof: all of the chain's terms, and which of them is the anchor.
  pub readonly terms: ProofOnly<List<Int>>,
  anchor_at: ProofOnly<Int>,
}
  claim @terms.size == @length and 0 <= @anchor_at < @length and @terms[@anchor_at] == @anchor
  claim is_lowest_from(0, @terms, @lowest)
    and is_lowest_from(@anchor_at, @terms, @lowest_since_anchor)

// Whether `lowest` is the lowest of the terms from position `first` on.
pub spec fn is_lowest_from(first: Int, terms: [Int], lowest: Int) -> Bool {
  first >= 0
    and (any k in first..terms.size { terms[k] == lowest })
    and every k in first..terms.size { terms[k] >= lowest }
}

pub fn Chain.new(term: Int) -> Chain {
  claim result.terms == [term]

  Chain {
    length: 1,
    lowest: term,
    anchor: term,
    lowest_since_anchor: term,
    terms: proof_only([term]),
    anchor_at: proof_only(0),
  }
}

pub fn Chain.followed_by(self, term: Int) -> Chain {
  claim result.terms == @terms + [term]

  var length = @length
  tally.add(edit length, 1)
  lowest = min(@lowest, term)
  terms: ProofOnly<List<Int>> = proof_only(@terms + [term])
  if length.is_power_of_two() {
    Chain {
      length,
      lowest,
      anchor: term,
      lowest_since_anchor: term,
      terms,
      anchor_at: proof_only(@length),
    }
  } else {
    Chain { ..self, length, lowest, lowest_since_anchor: min(@lowest_since_anchor, term), terms }
  }
}

// If following the chain by `term` is seen to close a circle, returns that circle's lowest term. It
// may take a few laps to be seen, but a chain that starts at that lowest term takes just one.
pub fn Chain.circle_closed_by(self, term: Int) -> Int? {
  // Nothing else is called a circle: the term is on the chain already.
  claim if result is some(lowest) {
    any k in 0..@length { @terms[k] == term and is_lowest_from(k, @terms, lowest) }
  }

  claim if is_lowest_from(0, @terms, term) { result == term }

  if term == @lowest { term } else if term == @anchor { @lowest_since_anchor } else { none }
}

// Whether any circle that's found now would be named by a term from 0 up to `end`.
pub spec fn Chain.is_within(self, end: Int) -> Bool {
  0 <= @lowest < end and 0 <= @lowest_since_anchor < end
}
