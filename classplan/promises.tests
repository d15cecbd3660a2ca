// Compares plans that keep promises with the model.
import ./model { best_standing, is_allowed, seats_in, standing }
import ./planner
import ./random_centers { Kind, center_of_kind, random_center, varied_center }
import ./random_promises { Case, History, with_promises }
import ./rules
import ./samples { range_of }

fn small_case(seed: Int, history: History) -> Case {
  center = if seed % 2 == 0 { random_center(seed, 5, 8) } else { varied_center(seed, 5, 8) }
  with_promises(center, history, seed)
}

fn misses_the_best(case: Case) -> Bool {
  Case { center, promised } = case
  plan = planner.propose(center, promised)
  expect rules.broken_rule(center, plan, promised) is none
  standing(center, promised, seats_in(center, plan)) != best_standing(center, promised, [])
}

test "without children, the best of all plans is found" {
  set_time_limit(120s)
  history = each(History.all)
  misses = range_of(2000).filter(seed => {
    var case = small_case(seed, history)
    for edit learner in case.center.learners { learner.children.clear() }
    misses_the_best(case)
  })

  expect misses == []
}

// Not every choice of families is tried, so this measures the search. A change shouldn't add any
// misses.
test "with children, the best of all plans is found for 4,000 small centers" {
  set_time_limit(120s)
  history = each(History.all)
  expect range_of(2000).filter(seed => misses_the_best(small_case(seed, history))) == []
}

test "a plan with promises keeps the rules" (seed: Int, kind: Kind, history: History) {
  Case { center, promised } = with_promises(center_of_kind(kind, seed), history, seed)
  plan = planner.propose(center, promised)
  expect rules.broken_rule(center, plan, promised) is none
  expect is_allowed(center, seats_in(center, plan))
}
