test "a circle is found by its lowest term, and never before it closes" (drawn: [u8], cut: u8) {
  terms = Set.of(drawn).keys().map(term => Int(term))
  if terms.is_empty() { return }
  circle = terms[Int(cut) % terms.size..]
  walk = copy terms + circle.repeat(2 * terms.size + 1)

  var chain = Chain(walk[0])
  while chain.circle_closed_by(walk[chain.length]) is none {
    chain = chain.followed_by(walk[chain.length])
  }

  expect terms.size <= chain.length <= 3 * terms.size
  expect chain.circle_closed_by(walk[chain.length]) == circle.min()
}
