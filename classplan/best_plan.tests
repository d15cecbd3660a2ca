// Tests that no plan is better than the one given. The model's `standing` is always the judge.
import ./center { Center }
import ./model { best_standing, could_add_somebody, seats_in, turn_of }
import ./planner { propose }
import ./promises { Promised }
import ./random_centers {
  crowded_center, ordinary_center, past_the_limit, small_center, with_urgent,
}
import ./random_promises { Case, History, tight_case, with_promises }
import ./rules
import ./samples { day, range_of }

// Small centers, compared with every possible plan

fn misses_the_best(case: Case) -> Bool {
  plan = case.plan()
  expect rules.broken_rule(case.center, plan, case.promised) is none
  case.standing_of(plan) != best_standing(case.center, case.promised, [])
}

test "without children, no seating in the open classes is better" (seed: Int, is_varied: Bool) {
  var center = small_center(seed, class_count: 4, learner_count: 7, is_varied)
  for edit learner in center.learners { learner.children.clear() }
  plan = propose(center)
  center.classes = plan.open.map(list => list.class)
  expect Case { center }.standing_of(plan) == best_standing(center, Map(), [])
}

test "the best of all plans is found for 2,000 small centers" {
  set_time_limit(120s)
  is_varied = each(false, true)
  misses = range_of(1000).filter(seed => {
    misses_the_best(Case {
      center: small_center(seed, class_count: 5, learner_count: 8, is_varied),
    })
  })

  expect misses == []
}

test "no plan is better than the first, where families compete for the childcare" {
  set_time_limit(300s)
  expect range_of(5000).filter(seed => misses_the_best(Case { center: crowded_center(seed) })) == []
}

test "no plan is better when some learners are urgent, with or without promises" {
  set_time_limit(300s)
  history: History? = each(none, History.replanned, History.scattered)
  misses = range_of(2000).filter(seed => {
    var case = Case { center: crowded_center(seed) }
    if history is some(kind) { case = with_promises(case.center, kind, seed) }
    misses_the_best(Case { ..case, center: with_urgent(case.center, seed) })
  })

  expect misses == []
}

fn small_case(seed: Int, history: History) -> Case {
  center = small_center(seed, class_count: 5, learner_count: 8, is_varied: seed % 2 == 1)
  with_promises(center, history, seed)
}

test "with promises and no children, the best of all plans is found" {
  set_time_limit(120s)
  history = each(History.all)
  misses = range_of(2000).filter(seed => {
    var case = small_case(seed, history)
    for edit learner in case.center.learners { learner.children.clear() }
    misses_the_best(case)
  })

  expect misses == []
}

test "with promises and children, the best of all plans is found for 4,000 small centers" {
  set_time_limit(120s)
  history = each(History.all)
  expect range_of(2000).filter(seed => misses_the_best(small_case(seed, history))) == []
}

test "no plan does better, where newcomers compete with promised learners for the childcare" {
  set_time_limit(120s)
  expect range_of(5000).filter(seed => misses_the_best(tight_case(seed))) == []
}

test "the largest numbers don't overflow the equations" {
  var case = tight_case(391)
  case.center.childcare.places = each(case.center.childcare.places, Int.max_value())
  for edit class in case.center.classes { class.max_size = Int.max_value() }
  case.center.childcare.ratios[1].children_per_caregiver = Int.max_value()
  expect not misses_the_best(case)
}

// This doesn't depend on the order of plans.
test "nobody waits who could be added by rearranging the others" {
  set_time_limit(300s)
  has_promises = each(false, true)
  misses = range_of(3000).filter(seed => {
    var case = with_promises(crowded_center(seed), :scattered, seed)
    if not has_promises { case.promised.clear() }
    Case { center, promised } = case
    could_add_somebody(center, promised, seats_in(center, propose(center, promised)), [])
  })

  expect misses == []
}

// Ordinary centers have too many plans to try them all. So these tests change the input, as staff
// might. The search then takes another path, and a plan that it can miss would show up.

// The fewer dates there are, the more plans nearly tie.
fn ordinary_with_dates(seed: Int, date_count: Int) -> Center {
  var center = ordinary_center(seed)
  for edit learner in center.learners {
    days = learner.waiting_since.day_number() - day(0).day_number()
    learner.waiting_since = day(days % date_count)
  }

  center
}

test "an ordinary plan is as good after promising its first seat, or reordering the classes" {
  set_time_limit(300s)
  (date_count, count) = each((300, 200), (5, 50), (1, 20))
  misses = range_of(count).filter(seed => {
    center = ordinary_with_dates(seed, date_count)
    plan = propose(center)
    placed = center.learners.filter(learner => plan.open.any(list => list.learners.has(learner)))
    first = placed.sorted_by(learner => turn_of(learner))[0]
    promised = Promised.of(plan.seats().filter(seat => seat.learner == first.name), seat => {
      (seat.learner, seat.class)
    })

    reordered = Center { ..center, classes: center.classes.reversed() }
    without_promises = Case { center }
    [propose(center, promised), propose(reordered)].any(other => {
      without_promises.standing_of(other) != without_promises.standing_of(plan)
    })
  })

  expect misses == []
}

test "the order of the classes makes no difference to how good an ordinary center's plan is" {
  set_time_limit(300s)
  (history, count) = each((History.replanned, 100), (:scattered, 15))
  misses = range_of(count).filter(seed => {
    case = with_promises(ordinary_center(seed), history, seed)
    reordered = Center { ..case.center, classes: case.center.classes.reversed() }
    case.standing_of(propose(reordered, case.promised)) != case.standing_of(case.plan())
  })

  expect misses == []
}

test "taking one level's newcomers off the list never does better for promised learners" {
  set_time_limit(300s)
  (history, count) = each((History.replanned, 100), (:scattered, 15))
  misses = range_of(count).filter(seed => {
    case = with_promises(ordinary_center(seed), history, seed)
    with_all = case.promised_standing_of(case.plan())
    case.center.levels.any(level => {
      var fewer = copy case.center
      fewer.learners.retain(each => each.level != level or case.promised.has(each.name))
      case.promised_standing_of(propose(fewer, case.promised)) < with_all
    })
  })

  expect misses == []
}

// Past the limit, the best plan is often missed. A change shouldn't raise these figures, and one
// that lowers them should bring README.md up to date.

test "past the limit, promised learners could do better in 14 of 200 centers" {
  set_time_limit(300s)
  misses = range_of(200).count(seed => {
    case = with_promises(ordinary_center(seed), :replanned, seed)
    case.promised_standing_of(propose(past_the_limit(case.center), case.promised))
      != case.promised_standing_of(case.plan())
  })

  expect misses == 14
}
