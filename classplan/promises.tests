// Compares plans that keep promises with the model.
import random
import ./center { Center }
import ./model {
  is_allowed, is_fair, misses_a_move, passes_over_a_family, promises_fit, seats_in, turn_of,
}
import ./planner
import ./promises { Promised }
import ./random_centers { Kind, center_of_kind, ordinary_center, past_the_limit }
import ./random_promises { Case, History, with_promises }
import ./rules
import ./samples { range_of }

test "a plan with promises keeps the rules" (seed: Int, kind: Kind, history: History) {
  set_time_limit(120s)
  Case { center, promised } = with_promises(center_of_kind(kind, seed), history, seed)
  plan = planner.propose(center, promised)
  expect rules.broken_rule(center, plan, promised) is none
  expect is_allowed(center, seats_in(center, plan))

  // Promises don't change the order of the lists.
  in_turn = center.learners.sorted_by(learner => turn_of(learner))
  lists = plan.open.map(list => list.learners) + [plan.waiting.map(each => each.learner)]
  expect lists.all(list => list == in_turn.filter(learner => list.has(learner)))
}

// The centers of a test that's too slow to run on many ordinary ones. Some are past the limit,
// where only the search in steps is used.
fn sample_centers(small: Int, ordinary: Int) -> List<Center> {
  range_of(small).flat_map(seed => [center_of_kind(:plain, seed), center_of_kind(:varied, seed)])
    + range_of(ordinary).map(seed => ordinary_center(seed))
    + range_of(ordinary).map(seed => past_the_limit(ordinary_center(seed)))
    + range_of(small).map(seed => center_of_kind(:urgent, seed))
}

// The promises are from a plan with other waiting dates, so the search wouldn't choose them itself.
test "promises that fit the rules by themselves are all kept" {
  set_time_limit(120s)
  centers = sample_centers(small: 1000, ordinary: 50)
  var fitting = 0
  for seed, earlier in centers {
    var center = copy earlier, rng = random.new(seed)
    for edit learner in center.learners { learner.waiting_since = samples.day(rng.below(300)) }
    center.learners.retain(_ => rng.chance(0.95))
    promised = Promised.of(planner.propose(earlier).seats(), seat => (seat.learner, seat.class))
    if not promises_fit(center, promised) { continue }

    fitting += 1
    expect planner.propose(center, promised).changes
      .all(change => change.difference is :joins(_) | :has_left(_))
  }

  expect fitting > centers.size / 2
}

test "with promises, nobody waits whom others could make way or make room for" {
  set_time_limit(300s)
  history = each(History.all)
  for seed, earlier in sample_centers(small: 1000, ordinary: 20) {
    Case { center, promised } = with_promises(earlier, history, seed)
    seats = seats_in(center, planner.propose(center, promised))
    expect is_fair(center, seats, promised)
    expect not misses_a_move(center, seats, promised)
    expect not passes_over_a_family(center, seats, promised)
  }
}

// Says whether the promised learners would do better if everyone else were taken off the list.
fn is_worse_for_newcomers(case: Case) -> Bool {
  Case { center, promised } = case
  alone = Center { ..center, learners: center.learners.filter(each => promised.has(each.name)) }
  case.promised_standing_of(planner.propose(alone, promised))
    < case.promised_standing_of(case.plan())
}

test "promised learners never do worse because others have enrolled" {
  set_time_limit(300s)
  history = each(History.all)
  for seed, center in sample_centers(small: 1000, ordinary: 20) {
    expect not is_worse_for_newcomers(with_promises(center, history, seed))
  }
}

// Without a plan for the promised learners alone, the search in steps missed the best for them in
// these.
test "nor where a newcomer's childcare hides the way to keep a promise" {
  (kind, seed) = each((Kind.plain, 1042), (:varied, 1785), (:varied, 3053), (:varied, 34223))
  case = with_promises(center_of_kind(kind, seed), :replanned, seed)
  center = each(case.center, past_the_limit(case.center))
  expect not is_worse_for_newcomers(Case { ..case, center })
}

// Only some seats of an earlier plan are promised, so its classes need topping up, and its other
// learners show that they can be. They have no head start, since the waiting dates are new, and all
// of their rivals need childcare.
test "every promised seat is kept if newcomers can top up its class" {
  set_time_limit(300s)
  (kind, count) = each((Kind.plain, 2000), (:varied, 2000), (:ordinary, 100))
  misses = range_of(count).filter(seed => {
    var center = center_of_kind(kind, seed), rng = random.stream(seed, 3)
    earlier = planner.propose(center)
    seats = earlier.seats().filter(_ => rng.chance(0.5))
    center.learners.retain(learner => {
      not learner.children.is_empty() or earlier.waiting.all(each => each.learner != learner)
    })

    for edit learner in center.learners { learner.waiting_since = samples.day(rng.below(300)) }
    planner.propose(center, Promised.of(seats, seat => (seat.learner, seat.class))).changes
      .any(change => change.difference is not :joins(_))
  })

  expect misses == []
}
