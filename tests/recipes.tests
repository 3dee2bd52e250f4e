// Random formulas, and a plain recursion that says what their terms are.

import pages { Circle, Options, Problem, Sequence, Terms }
import random

// A choice reads one of `count` terms from `first` on, depending on all that has been read so far.
pub data Choice { first: Int, count: Int }

pub type Step = fixed(Int) | chosen(Choice) | labor(Size)

// A term takes its steps in order, and then either fails or gives a mix of what it read.
pub data Recipe { steps: List<Step>, is_broken: Bool }
pub data Broken { term: Int }

pub type Answer =
  | value(Int)
  | broken(Int)
  | outside((Int, Int))
  | circle(Circle)
  | too_deep
  | too_many_reads(Int)

pub fn Recipe.read_count(self) -> Size { @steps.count(step => step is not :labor(_)) }

pub fn Recipe.may_read_from(self, term: Int) -> Bool {
  @steps.any(step => match step {
    :fixed(other) => other >= term
    :chosen(choice) => choice.first + choice.count > term
    :labor(_) => false
  })
}

pub fn Choice.term(self, value: Int) -> Int { @first + value.floor_mod(@count) }

pub fn mix(value: Int, other: Int) -> Int { value *% 31 +% other }

pub fn follow(recipes: [Recipe], n: Int, edit a: Terms) -> Int {
  var value = n
  for step in recipes[n].steps {
    match step {
      :fixed(other) => value = mix(value, a.get(other))
      :chosen(choice) => value = mix(value, a.get(choice.term(value)))
      :labor(units) => a.add_work(units)
    }
  }

  if recipes[n].is_broken { fail Broken { term: n } }
  value
}

pub fn answer_of(problem: Problem) -> Answer {
  match problem {
    :bad_reference(bad) => :outside((bad.term, bad.reads))
    :circular(circle) => :circle(circle)
    :too_deep => :too_deep
    :too_many_reads(term) => :too_many_reads(term)
    :no_such_term(_) | :formula_changed => panic("{problem}")
  }
}

pub fn stored_answer(edit sequence: Sequence, recipes: [Recipe], term: Int) -> Answer {
  Answer.value(sequence.get(term, (n, edit a) => follow(recipes, n, edit a))) catch failure {
    match failure {
      Broken(broken) => :broken(broken.term)
      Problem(problem) => answer_of(problem)
    }
  }
}

// The plain version. `path` has the terms that are waiting for this one.
fn plain_answer(recipes: [Recipe], n: Int, path: [Int], edit known: Map<Int, Int>) -> Answer {
  if known.get(n) is some(value) { return :value(value) }
  if path.find(n) is some(at) {
    circle = path[at..]
    lowest = circle.find_min_by(term => term) else panic("the circle has n in it")
    return :circle(Circle { terms: circle[lowest..] + circle[..lowest], length: circle.size })
  }

  var value = n
  for step in recipes[n].steps {
    other = match step {
      :fixed(term) => term
      :chosen(choice) => choice.term(value)
      :labor(_) => continue
    }

    if not 0 <= other < recipes.size { return :outside((n, other)) }
    answer = plain_answer(recipes, other, path + [n], edit known)
    :value(found) = answer else return answer
    value = mix(value, found)
  }

  if recipes[n].is_broken { return :broken(n) }
  known[n] = value
  :value(value)
}

pub fn plain_answers(recipes: [Recipe]) -> List<Answer> {
  var known = Map<Int, Int>()
  List.filled_by(recipes.size, n => plain_answer(recipes, n, [], edit known))
}

// About one read in `rarity` may be of any term at all, or of one just outside the sequence.
fn random_step(edit rng: random.Rng, n: Int, length: Int, rarity: Int) -> Step {
  is_wild = rng.below(rarity) == 0
  if rng.below(4) == 0 or (n == 0 and not is_wild) { return :labor(rng.below(30)) }

  lookback = if rng.below(3) == 0 { n } else { min(n, 3) }
  choice = if is_wild {
    Choice { first: -1, count: length + 2 }
  } else {
    Choice { first: n - lookback, count: lookback }
  }

  if rng.below(3) == 0 { :chosen(choice) } else { :fixed(choice.term(rng.below(choice.count))) }
}

// Each term takes up to four steps.
pub fn short_recipes(edit rng: random.Rng, length: Int, rarity: Int) -> List<Recipe> {
  List.filled_by(length, n => Recipe {
    steps: List.filled_by(rng.below(5), _ => random_step(edit rng, n, length, rarity)),
    is_broken: rng.below(8 * rarity) == 0,
  })
}

// A few terms take hundreds of steps. The rest take one at most, which keeps the time within reason
// when memory is tiny.
pub fn long_recipes(edit rng: random.Rng, length: Int, rarity: Int) -> List<Recipe> {
  long_terms = List.filled_by(3, _ => rng.below(length))
  List.filled_by(length, n => {
    count = if long_terms.has(n) { 9 + rng.below(400) } else { Int(rng.below(4) == 0) }
    Recipe {
      steps: List.filled_by(count, _ => random_step(edit rng, n, length, rarity)),
      is_broken: rng.below(8 * rarity) == 0,
    }
  })
}

pub fn random_recipes(edit rng: random.Rng, rarity: Int) -> List<Recipe> {
  length = 1 + rng.below(30)
  if rng.below(4) == 0 {
    long_recipes(edit rng, length, 20 * rarity)
  } else {
    short_recipes(edit rng, length, rarity)
  }
}

// The first half of the terms read nothing. Each of the rest makes up to 30 reads of three of
// those, and at some point reads the term before it.
pub fn busy_chain_recipes(edit rng: random.Rng, length: Int) -> List<Recipe> {
  half = length.ceil_div(2)
  List.filled_by(length, n => {
    if n < half { return Recipe { steps: [], is_broken: false } }
    sources = List.filled_by(3, _ => rng.below(half))
    var steps = List.filled_by(rng.below(31), _ => Step.fixed(sources[rng.below(3)]))
    steps.insert(rng.below(steps.size + 1), :fixed(n - 1))
    Recipe { steps, is_broken: false }
  })
}

// The first 16 terms read nothing. Each of the rest makes up to six reads of those, and then reads
// the next term, and the last leads back to one of the others.
pub fn circle_recipes(edit rng: random.Rng, length: Int) -> List<Recipe> {
  List.filled_by(length, n => {
    if n < 16 { return Recipe { steps: [], is_broken: false } }
    var steps = List.filled_by(rng.below(7), _ => Step.chosen(Choice { first: 0, count: 16 }))
    steps.push(:fixed(if n + 1 < length { n + 1 } else { 16 + rng.below(length - 16) }))
    Recipe { steps, is_broken: false }
  })
}

// The first `good` terms only read earlier ones. Each of the rest reads a few of those, and then
// the next term on a route through them all, which goes up, down or anyhow, and leads back into
// itself.
pub fn tangled_recipes(edit rng: random.Rng, good: Int, length: Int) -> List<Recipe> {
  var recipes = short_recipes(edit rng, good, 1 << 50)
  var route = List.filled_by(length - good, k => good + k)
  match rng.below(3) {
    0 => route.reverse()
    1 => rng.shuffle(edit route)
    else => {}
  }

  recipes.grow_to(length, Recipe { steps: [], is_broken: false })
  for k, n in route {
    for _ in 0..rng.below(3) { recipes[n].steps.push(:fixed(rng.below(good))) }
    recipes[n].steps.push(:fixed(route.get(k + 1) else route[rng.below(route.size)]))
  }

  recipes
}

// A chain with a few slips in it. A slip reads terms from anywhere, and the chain may run through
// it, step over it or start again after it. A few other terms read one more earlier term.
pub fn draft_recipes(edit rng: random.Rng, length: Int) -> List<Recipe> {
  stride = 1 + rng.below(2)
  var recipes = List.filled_by(length, n => Recipe {
    steps: if n < stride { [] } else { [Step.fixed(n - stride)] },
    is_broken: false,
  })

  for _ in 0..1 + rng.below(5) {
    n = rng.below(length)
    if n + stride < length and rng.below(2) == 0 {
      recipes[n + stride].steps = if rng.below(2) == 0 { [] } else { copy recipes[n].steps }
    }

    recipes[n].steps = List.filled_by(rng.below(3), _ => Step.fixed(rng.below(length)))
  }

  for _ in 0..rng.below(6) {
    n = rng.below(length)
    if n > 0 {
      recipes[n].steps.insert(rng.below(recipes[n].steps.size + 1), :fixed(rng.below(n)))
    }
  }

  recipes
}

// About one term in four makes up to 40 reads of a few others, one in eight of which may be later.
// The rest read nothing.
pub fn greedy_recipes(edit rng: random.Rng, length: Int) -> List<Recipe> {
  List.filled_by(length, n => {
    if n == 0 or rng.below(4) > 0 { return Recipe { steps: [], is_broken: false } }
    sources =
      List.filled_by(1 + rng.below(5), _ => rng.below(if rng.below(8) == 0 { length } else { n }))
    steps = List.filled_by(1 + rng.below(40), _ => Step.fixed(sources[rng.below(sources.size)]))
    Recipe { steps, is_broken: false }
  })
}

pub fn random_options(edit rng: random.Rng) -> Options {
  Options {
    page_size: 1 << rng.below(4),
    memory_pages: 2 + rng.below(6),
    disk_pages: rng.below(5),
    reload_cost: rng.below(80),
    spare_depth: 1000,
    replay_size: 0,
  }
}

// The stack is so small that reads often run out of room.
pub fn cramped_options(edit rng: random.Rng) -> Options {
  Options { ..random_options(edit rng), page_size: 2 << rng.below(4), spare_depth: rng.below(6) }
}

// Every page that's evicted is saved, so each ends up holding all of its terms.
pub fn lossless_options(edit rng: random.Rng) -> Options {
  Options { ..random_options(edit rng), disk_pages: 30, reload_cost: 0, replay_size: 10_000 }
}
