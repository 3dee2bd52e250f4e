// Counts each page's work, dependencies and cost plainly, to compare with what the store records.

import pages { Options, PageReport, Sequence }
import ./recipes { Answer, Recipe, mix, plain_answers }

// `rebuild_cost` only goes by earlier pages.
pub data Count { work: Int = 0, dependencies: Set<Int> = Set(), rebuild_cost: Int = 0 }

// Counts a term up to its first read that fails. That read is a dependency, but isn't work.
fn count_term(recipes: [Recipe], answers: [Answer], n: Int, page_size: Int, edit count: Count) {
  count.work += 1
  var value = n
  for step in recipes[n].steps {
    other = match step {
      :fixed(term) => term
      :chosen(choice) => choice.term(value)
      :labor(units) => {
        count.work += units
        continue
      }
    }

    answer = answers.get(other) else return
    if other / page_size != n / page_size { count.dependencies.add(other / page_size) }
    :value(found) = answer else return
    count.work += 1
    value = mix(value, found)
  }
}

pub fn plain_counts(recipes: [Recipe], page_size: Int) -> List<Count> {
  answers = plain_answers(recipes)
  var counts = List<Count>()
  for first in 0..recipes.size by page_size {
    var count = Count {}
    for n in first..min(first + page_size, recipes.size) {
      count_term(recipes, answers, n, page_size, edit count)
    }

    earlier = count.dependencies.filter_map(page => counts.get(page))
    dearest_route = earlier.map(other => other.rebuild_cost).max() else 0
    count.rebuild_cost = count.work + max(dearest_route, earlier.sum(other => other.work))
    counts.push(count)
  }

  counts
}

// The most that a page may cost. If it leads to a read of a later page, then that's the work of all
// the pages that it leads to, once each.
pub fn highest_cost(counts: [Count], page: Int) -> Int {
  var reached = Set.of([page])
  for _ in counts {
    for other in reached.keys() { reached.add_all(counts[other].dependencies) }
  }

  looks_ahead = reached.any(reader => counts[reader].dependencies.any(other => other > reader))
  if looks_ahead {
    reached.keys().sum(other => counts[other].work)
  } else {
    counts[page].rebuild_cost
  }
}

pub fn listed_pages(report: PageReport) -> Set<Int> {
  Set.of(
    report.dependencies.flat_map(
      span => List.filled_by(span.last - span.first + 1, k => span.first + k)
    )
  )
}

pub fn reports(sequence: Sequence, options: Options) -> List<PageReport> {
  pages = sequence.length.ceil_div(options.page_size)
  List.filled_by(pages, page => page * options.page_size).filter_map(n => sequence.page_holding(n))
}
