// Works out what a read needs by plain recursion, and so when README.md lets it be refused.

import pages { Options }
import ./recipes { Answer, Recipe, mix }

// `entries` is the room that a term needs by README.md's measure, and `depth` is the room at an
// entry for each term. An ordinary term only leads to earlier ones.
data Need { entries: Int, depth: Int, is_ordinary: Bool }

// Adds a term to `needs`, along with all that it reads up to its first failure.
fn need_of(
  recipes: [Recipe],
  answers: [Answer],
  page_size: Int,
  n: Int,
  edit needs: Map<Int, Need>,
) -> Need {
  if needs.get(n) is some(need) { return need }

  // Coming back to this term closes a circle, which takes no more room.
  needs[n] = Need { entries: 0, depth: 0, is_ordinary: false }
  var value = n, need = Need { entries: 1, depth: 1, is_ordinary: true }
  for step in recipes[n].steps {
    other = match step {
      :fixed(term) => term
      :chosen(choice) => choice.term(value)
      :labor(_) => continue
    }

    answer = answers.get(other) else break
    further = need_of(recipes, answers, page_size, other, edit needs)
    is_free = other < n and other / page_size == n / page_size
    need = Need {
      entries: max(need.entries, further.entries + if is_free { 0 } else { 1 }),
      depth: max(need.depth, further.depth + 1),
      is_ordinary: need.is_ordinary and further.is_ordinary and other < n,
    }

    :value(found) = answer else break
    value = mix(value, found)
  }

  needs[n] = need
  need
}

fn pages_fit_in_memory(needs: Map<Int, Need>, options: Options) -> Bool {
  Set.of(needs.keys().map(n => n / options.page_size)).size <= options.memory_pages
}

fn may_be_too_deep(
  recipes: [Recipe],
  answers: [Answer],
  options: Options,
  term: Int,
  needs: Map<Int, Need>,
) -> Bool {
  room = stack_size(answers, options)
  Need { entries, depth, .. } = needs[term]
  is_circle = answers[term] is :circle(_)

  // A term's other reads may evict its page, which can then take an entry for each term. And it may
  // take three laps to notice a circle.
  has_other_reads = needs.any((n, _) => recipes[n].read_count() > 1)
  if has_other_reads and not pages_fit_in_memory(needs, options) {
    return depth * (if is_circle { 3 } else { 1 }) > room
  }

  reads_ordinary_terms = needs.all((n, need) => need.is_ordinary or answers[n] is not :value(_))
  if is_circle and reads_ordinary_terms and options.spare_depth >= 2 { return false }
  entries > room
}

// Each term can remember eight reads, and they share the replay for the rest.
fn may_read_too_much(
  recipes: [Recipe],
  options: Options,
  greedy: Int,
  needs: Map<Int, Need>,
) -> Bool {
  needs.has(greedy)
    and recipes[greedy].read_count() > 8
    and needs.keys().sum(n => max(recipes[n].read_count() - 8, 0)) > options.replay_size
    and not pages_fit_in_memory(needs, options)
}

fn stack_size(answers: [Answer], options: Options) -> Int {
  answers.size.ceil_div(options.page_size) + options.spare_depth
}

// Expects a read of `term` to have given the plain answer, or a refusal that the rules allow.
pub fn expect_allowed(
  got: Answer,
  recipes: [Recipe],
  answers: [Answer],
  options: Options,
  term: Int,
) {
  var needs = Map<Int, Need>()
  _ = need_of(recipes, answers, options.page_size, term, edit needs)
  match got {
    :too_deep => expect may_be_too_deep(recipes, answers, options, term, needs)
    :too_many_reads(greedy) => expect may_read_too_much(recipes, options, greedy, needs)
    else => expect_answer(got, answers, options, term)
  }
}

// Expects a read of `term` to have given the plain answer. A circle that doesn't fit on the stack
// has its length, but only its first terms.
pub fn expect_answer(got: Answer, answers: [Answer], options: Options, term: Int) {
  match (got, answers[term]) {
    (:circle(part), :circle(whole)) if whole.length > stack_size(answers, options) => {
      expect part.length == whole.length and part.terms.size > 0
      expect whole.terms.starts_with(part.terms)
    }
    else => expect got == answers[term]
  }
}
