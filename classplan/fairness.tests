// The proof shows that the check lets no unfair plan through. These tests show that its idea of
// fair is the model's, and so that it doesn't panic at a fair one.
import random
import ./model
import ./planner
import ./random_centers { Kind, center_of_kind }
import ./random_promises { Case, with_promises }
import ./samples { day }

// Plans a center, and then changes it so that the plan still fits, but may have become unfair.
fn verdicts(kind: Kind, seed: Int) -> (Bool, Bool) {
  var center = center_of_kind(kind, seed), rng = random.new(seed)
  change = rng.below(3)
  if change == 0 {
    for edit learner in center.learners { learner.waiting_since = day(0) }
  }

  plan = planner.propose(center)
  match change {
    0 => center.learners.swap(rng.below(center.learners.size), rng.below(center.learners.size))
    1 => center.childcare.places += 1
    else => center.childcare.ratios[0].children_per_caregiver += 1
  }

  (check_fairness(center, plan), model.is_fair(center, model.seats_in(center, plan)))
}

test "the check and the model agree on which plans are fair" {
  set_time_limit(120s)
  kind = each(Kind.all)
  count = if kind == :ordinary { 60 } else { 3000 }
  var unfair = 0
  for seed in 0..count {
    (by_check, by_model) = verdicts(kind, seed)
    expect by_check == by_model
    if not by_model { unfair += 1 }
  }

  expect count / 20 < unfair < count / 2
}

// The plan is made as if one of the promises hadn't been.
test "they agree with promises too" {
  set_time_limit(120s)
  kind = each(Kind.plain, :varied, :urgent)
  var unfair = 0
  for seed in 0..1000 {
    Case { center, promised } = with_promises(center_of_kind(kind, seed), :scattered, seed)
    var fewer = copy promised
    fewer.retain((name, _) => name != center.learners[0].name)
    plan = planner.propose(center, fewer)
    by_model = model.is_fair(center, model.seats_in(center, plan), promised)
    expect check_fairness(center, plan, promised) == by_model
    if not by_model { unfair += 1 }
  }

  expect 50 < unfair < 500
}
