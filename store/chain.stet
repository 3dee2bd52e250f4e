// Notices when a chain of terms, each waiting for the next, runs in a circle. It takes constant
// time and space for each term, by Brent's method.

pub type Chain {
  // Where on the stack the chain's first term is.
  pub readonly head: Int,
  pub readonly length: Int,
  lowest: Int,
  // The anchor moves to the end of the chain whenever the length reaches a power of two, so sooner
  // or later it's on the circle, and stays there for a whole lap.
  anchor: Int,
  lowest_since_anchor: Int,
}

pub fn Chain.new(head: Int, term: Int) -> Chain {
  Chain { head, length: 1, lowest: term, anchor: term, lowest_since_anchor: term }
}

pub fn Chain.followed_by(self, term: Int) -> Chain {
  length = @length + 1
  lowest = min(@lowest, term)
  if length.is_power_of_two() {
    Chain { head: @head, length, lowest, anchor: term, lowest_since_anchor: term }
  } else {
    Chain { ..self, length, lowest, lowest_since_anchor: min(@lowest_since_anchor, term) }
  }
}

// If following the chain by `term` is seen to close a circle, returns that circle's lowest term. It
// may take a few laps to be seen, but a chain that starts at that lowest term takes just one.
pub fn Chain.circle_closed_by(self, term: Int) -> Int? {
  if term == @lowest { term } else if term == @anchor { @lowest_since_anchor } else { none }
}
