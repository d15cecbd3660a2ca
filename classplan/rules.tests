// The search isn't expected to break a rule, so these tests spoil a good plan by hand.
import ./plan { Move }
import ./planner
import ./samples {
  any_time, center_of, childcare, class, evening, hours, learner, morning, parent, teacher, urgent,
}

fn sample() -> Center {
  classes = [
    class("A1", morning, 2, 2),
    class("B1", morning, 1, 3, "B1"),
    class("B1 late", evening, 2, 3, "B1"),
  ]

  learners = [
    parent("Amal", morning, 0, [1, 4, 5]),
    learner("Bilal", morning, 1),
    learner("Chaya", morning, 2, "B1"),
    learner("Dara", morning, 3),
    learner("Emre", evening, 4, "B1"),
  ]

  Center { ..center_of(classes, learners), childcare: childcare(3, [morning, any_time]) }
}

fn verdict_after(spoil: fn(edit Plan, Center)) -> Rule? {
  center = sample()
  var plan = planner.propose(center)
  spoil(edit plan, center)
  broken_rule(center, plan)
}

expect verdict_after((_, _) => {}) is none

test "a class that's too small or too large is caught" {
  expect verdict_after((plan, _) => plan.open[0].learners.truncate(1)) == :class_size
  expect verdict_after((plan, center) => plan.open[0].learners.push(center.learners[3]))
    == :class_size
}

test "a learner at the wrong level or hours is caught" {
  misfit = each(3, 4)
  expect verdict_after((plan, center) => plan.open[1].learners.push(center.learners[misfit]))
    == :suitable_class
}

test "a learner who's counted twice is caught" {
  expect verdict_after((plan, center) => plan.open[1].learners.push(center.learners[2]))
    == :one_place_each
}

test "a sibling without a place, or care that ends a minute early, is caught" {
  expect verdict_after((plan, _) => plan.care[0].groups.truncate(1)) == :care_for_all
  expect verdict_after((plan, _) => plan.care[0].hours = hours("Mon-Thu 09:00-11:59"))
    == :care_for_all
}

test "another family's child of the same name and age can't stand in" {
  learners = [parent("Amal", morning, 0, [4]), parent("Bilal", morning, 1, [4])]
  center = Center {
    ..center_of([class("early", morning, 1, 9)], learners),
    childcare: childcare(2, [morning]),
  }

  var plan = planner.propose(center)
  expect broken_rule(center, plan) is none
  plan.care[0].groups[0].places.truncate(1)
  expect broken_rule(center, plan) == :care_for_all
}

test "childcare beyond its places, ratios or caregivers is caught" {
  expect verdict_after(
    (plan, _) => plan.care[0].groups[1].places.push(plan.care[0].groups[0].places[1])
  ) == :care_limits
  expect verdict_after(
    (plan, _) => plan.care[0].groups[0].places.append(plan.care[0].groups[1].places.split_off(0))
  ) == :care_limits
  expect verdict_after(
    (plan, center) => plan.care[0].groups[1].caregiver = center.childcare.caregivers[0]
  ) == :care_limits
  expect verdict_after((plan, _) => plan.care[0].hours = hours(any_time)) == :care_limits
  expect verdict_after((plan, _) => plan.care.push(plan.care[0])) == :care_limits
}

test "a place for a child who doesn't need it is caught" {
  learners = [parent("Amal", morning, 0, [4]), parent("Bilal", morning, 1, [5])]
  center = Center {
    ..center_of([class("early", morning, 1, 1)], learners),
    childcare: childcare(9, [any_time, any_time]),
  }

  var plan = planner.propose(center)
  expect broken_rule(center, plan) is none

  needed = plan.care[0].groups[0].places[0]
  spare = each(
    needed,
    CarePlace { child: learners[1].children[0], parent: "Bilal" },
    CarePlace { child: learners[1].children[0], parent: "Amal" },
    CarePlace { ..needed, parent: "Bilal" },
  )

  plan.care[0].groups.push(CareGroup { caregiver: center.childcare.caregivers[1], places: [spare] })
  expect broken_rule(center, plan) == :no_spare_care
}

test "care that goes on after the parent's class is caught" {
  expect verdict_after((plan, _) => {
    late = CareGroup { ..plan.care[0].groups[1], places: copy plan.care[0].groups[1].places[..1] }
    plan.care.push(CareList { hours: hours("Mon 12:00-12:01"), groups: [late] })
  }) == :no_spare_care
}

test "a teacher who's in two classes at once is caught" {
  expect verdict_after((plan, _) => plan.open[1].teacher = plan.open[0].teacher) == :teacher
}

test "two classes in one shift are caught, even at different times" {
  classes = [class("early", morning, 1, 9), class("late", evening, 1, 9)]
  learners = [learner("Amal", morning, 0), learner("Bilal", evening, 1)]
  teachers = [teacher("Weber", [morning, evening]), teacher("Kaya", [any_time])]
  center = Center { ..center_of(classes, learners), teachers }
  var plan = planner.propose(center)

  for edit list in plan.open { list.teacher = teachers[0] }
  expect broken_rule(center, plan) is none

  for edit list in plan.open { list.teacher = teachers[1] }
  expect broken_rule(center, plan) == :one_class_per_shift
}

fn waiting(take who: Learner) -> Waiting { Waiting { learner: who, obstacle: :classes_closed } }

test "a learner who's lost, listed twice or made up is caught" {
  expect verdict_after((plan, _) => plan.waiting.truncate(1)) == :placed_or_waiting
  expect verdict_after((plan, _) => plan.waiting.push(plan.waiting[1])) == :placed_or_waiting
  expect verdict_after((plan, _) => plan.waiting.push(waiting(plan.open[1].learners[0])))
    == :placed_or_waiting
  expect verdict_after((plan, _) => plan.waiting.push(waiting(learner("Nobody", evening, 9))))
    == :placed_or_waiting
}

test "a class that's lost, listed twice or made up is caught" {
  expect verdict_after((plan, _) => plan.closed.clear()) == :open_or_closed

  extra = each(sample().classes[0], sample().classes[2], class("C1", evening, 1, 9))
  expect verdict_after((plan, _) => plan.closed.push(ClosedClass {
    ..plan.closed[0],
    class: extra,
  })) == :open_or_closed
}

test "an empty seat, or one that went to a later arrival, is caught" {
  learners = [learner("Amal", morning, 1), learner("Bilal", morning, each(1, 2))]
  center = center_of([class("early", morning, 1, each(1, 2))], learners)
  var plan = planner.propose(center)
  expect broken_rule(center, plan) is none

  plan.open[0].learners = [learners[1]]
  plan.waiting = [waiting(learners[0])]
  expect broken_rule(center, plan) == :fairness
}

test "a seat that went to a longer wait, and not to an urgent learner, is caught" {
  learners = [learner("Amal", morning, 0), urgent(learner("Bilal", morning, each(0, 1)))]
  center = center_of([class("early", morning, 1, 1)], learners)
  var plan = planner.propose(center)
  expect broken_rule(center, plan) is none

  plan.open[0].learners = [learners[0]]
  plan.waiting = [waiting(learners[1])]
  expect broken_rule(center, plan) == :fairness
}

test "a parent who's told only of full classes is caught, if care is lacking for one minute" {
  learners = [learner("Amal", morning, 0), parent("Bilal", morning, 1, [4])]
  var center = center_of([class("early", morning, 1, 1)], learners)
  center.childcare = childcare(1, [morning])
  plan = planner.propose(center)
  expect plan.waiting[0].obstacle == :classes_full and broken_rule(center, plan) is none

  on_thursday = each("09:01-12:00", "09:00-11:59", "09:00-10:00; Thu 10:01-12:00")
  center.childcare = childcare(1, ["Mon-Wed 09:00-12:00; Thu {on_thursday}"])
  expect broken_rule(center, plan) == :misleading_reason
}

test "a move that's left out, or that staff couldn't make, is caught" {
  classes = [class("early", morning, 2, 2), class("late", evening, 2, 2)]
  learners = [
    learner("Amal", any_time, 0),
    learner("Bilal", morning, 1),
    learner("Chaya", morning, 2),
    learner("Dara", morning, 3),
    learner("Emre", evening, 4),
    learner("Farid", morning, 5, "B1"),
  ]

  center = Center { ..center_of(classes, learners), teachers: [teacher("Weber", [morning])] }
  var plan = planner.propose(center)
  expect broken_rule(center, plan) is none

  needed = Move { learner: learners[2], class: classes[0] }
  expect plan.closed[0].other_moves == [needed]
  plan.closed[0].other_moves = match each(0..6) {
    0 => []
    1 => [needed, Move { ..needed, learner: learners[3] }]
    2 => [Move { ..needed, learner: learners[0] }]
    3 => [Move { ..needed, learner: learners[5] }]
    4 => [Move { ..needed, learner: learner("Nobody", morning, 9) }]
    else => [needed, Move { learner: learners[3], class: class("C1", morning, 1, 9) }]
  }

  expect broken_rule(center, plan) == :named_moves
}

test "a change that's left out, repeated, made up or untrue is caught" {
  center = sample()
  promised = Promised.of_pairs([("Amal", "A1"), ("Chaya", "C1"), ("Emre", "B1"), ("Gul", "A1")])
  var plan = planner.propose(center, promised)
  expect broken_rule(center, plan, promised) is none
  expect plan.changes.map(change => change.learner) == ["Bilal", "Chaya", "Emre", "Gul"]

  at = each(0..4)
  match each(0..6) {
    0 => _ = plan.changes.remove(at)
    1 => plan.changes.push(plan.changes[at])
    2 => plan.changes.push(Change { learner: "Amal", difference: :moves("A1", "A1") })
    3 => plan.changes.push(Change { ..plan.changes[at], learner: "Nobody" })
    4 => plan.changes[at].difference = if at == 3 { :loses_seat("A1") } else { :has_left("B1") }
    else => plan.changes[at].difference = :moves("C1", "A1")
  }

  expect broken_rule(center, plan, promised) == :exact_changes
}

test "a seat that went to someone with a weaker promise or none is caught" {
  learners = [learner("Amal", morning, 0), learner("Bilal", morning, 1)]
  center = center_of([class("early", morning, 1, 1)], learners)
  promised = Promised.of_pairs(
    each([("Bilal", "early")], [("Bilal", "late")], [("Amal", "late"), ("Bilal", "early")])
  )
  expect broken_rule(center, planner.propose(center, promised), promised) is none
  expect broken_rule(center, planner.propose(center), promised) == :fairness
}

test "a promised learner who's moved although their seat is empty or a newcomer's is caught" {
  classes = [class("early", morning, 1, each(1, 2)), class("late", evening, 1, 2)]
  learners = [
    learner("Amal", morning, 0),
    learner("Bilal", evening, 1),
    learner("Chaya", any_time, 2),
  ]
  center = center_of(classes, learners)
  plan = planner.propose(center, Promised.of_pairs([("Chaya", "late")]))
  expect broken_rule(center, plan, Promised.of_pairs([("Chaya", "early")])) == :needless_move
}
