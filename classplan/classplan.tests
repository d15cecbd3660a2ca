import ./samples {
  any_time, center_of, childcare, class, evening, learner, morning, noon, parent, teacher, urgent,
}

fn names(learners: [Learner]) -> Text { learners.map(each => each.name).join(" ") }

// Describes the open classes, as in "early: Amal Bilal; late: Chaya".
fn outcome(entered: Center, to_keep: [Promise] = []) -> Text {
  make_plan(entered, to_keep).open
    .map(list => "{list.class.name}: {names(list.learners)}")
    .join("; ")
}

fn with_one_teacher(take classes: List<Class>, take learners: List<Learner>) -> Center {
  Center { ..center_of(classes, learners), teachers: [teacher("Weber", [any_time])] }
}

test "an empty center has an empty plan" { expect outcome(center_of([], [])) == "" }

test "a center with a mistake isn't planned" {
  expect make_plan(center_of([], [learner("Amal", morning, 0, "C1")])) fails :unknown_level(_, _)
}

test "the only teacher goes to the longest wait, and not to the largest class" {
  classes = [class("early", morning, 1, 9), class("late", evening, 1, 9)]
  learners = [
    learner("Amal", evening, 0),
    learner("Bilal", morning, 1),
    learner("Chaya", morning, 1),
  ]
  expect outcome(with_one_teacher(classes, learners)) == "late: Amal"
}

test "among equal waits, the teacher goes where more are placed" {
  classes = [class("late", evening, 1, 9), class("early", morning, 1, 9)]
  learners = [
    learner("Amal", evening, 0),
    learner("Bilal", morning, 0),
    learner("Chaya", morning, 0),
  ]
  expect outcome(with_one_teacher(classes, learners)) == "early: Bilal Chaya"
}

test "a flexible learner's class is chosen with the next learners in mind" {
  classes = [class("early", morning, 1, 9), class("late", evening, 1, 9)]
  learners = [
    learner("Amal", any_time, 0),
    learner("Bilal", evening, 1),
    learner("Chaya", morning, 2),
  ]
  expect outcome(with_one_teacher(classes, learners)) == "late: Amal Bilal"
}

test "a withdrawn class's teacher is free for another" {
  classes = [
    class("first", morning, 2, 9),
    class("second", morning, 2, 9),
    class("B1", morning, 1, 9, "B1"),
  ]
  learners = [
    learner("Amal", morning, 0),
    learner("Bilal", morning, 1),
    learner("Chaya", morning, 2, "B1"),
  ]
  teachers = [teacher("Weber", [morning]), teacher("Kaya", [morning])]
  expect outcome(Center { ..center_of(classes, learners), teachers })
    == "first: Amal Bilal; B1: Chaya"
}

test "two classes aren't opened where one places everybody" {
  classes = [class("early", morning, 1, 9), class("late", evening, 1, 9)]
  learners = [learner("Amal", morning, 0), learner("Bilal", any_time, 1)]
  expect outcome(center_of(classes, learners)) == "early: Amal Bilal"
}

test "the childcare lists say who is with whom, and when" {
  classes = [class("early", morning, 1, 9), class("B1", "Mon 11:00-13:00", 1, 9, "B1")]
  learners = [parent("Amal", morning, 0, [5, 1]), parent("Bilal", any_time, 1, [4], "B1")]
  entered = Center { ..center_of(classes, learners), childcare: childcare(3, [any_time, any_time]) }
  lists = make_plan(entered).care.map(list => {
    groups = list.groups.map(group => group.places.map(each => "{each.parent}/{each.child.age}"))
    "{list.hours}: {groups.map(group => group.join(" ")).join(" | ")}"
  })

  expect lists == [
    "Mon 09:00-11:00; Tue-Thu 09:00-12:00: Amal/1 Amal/5",
    "Mon 11:00-12:00: Amal/1 Amal/5 | Bilal/4",
    "Mon 12:00-13:00: Bilal/4",
  ]
}

test "the last childcare place goes to the longest wait, even if another class then can't open" {
  classes = [class("A1", morning, 1, 9), class("B1", morning, 2, 9, "B1")]
  learners = [
    learner("Amal", morning, 0),
    parent("Bilal", morning, 1, [3]),
    learner("Chaya", morning, 2, "B1"),
    parent("Dara", morning, 3, [3], "B1"),
  ]

  expect outcome(Center { ..center_of(classes, learners), childcare: childcare(1, [morning]) })
    == "A1: Amal Bilal"
}

test "one class gives way to two that place more" {
  classes = [class("noon", noon, 2, 2), class("early", morning, 2, 2), class("late", evening, 2, 2)]
  learners = [
    learner("Amal", "{noon}; {morning}", 0),
    learner("Bilal", "{noon}; {evening}", 1),
    learner("Chaya", morning, 2),
    learner("Dara", evening, 3),
  ]

  expect outcome(center_of(classes, learners)) == "early: Amal Chaya; late: Bilal Dara"
}

test "babies don't close a class that older children's parents could open" {
  learners = [
    parent("Amal", morning, 0, [0]),
    parent("Bilal", morning, 1, [3, 4]),
    parent("Chaya", morning, 2, [3, 4]),
  ]

  entered = Center {
    ..center_of([class("early", morning, 2, 9)], learners),
    childcare: childcare(9, [morning]),
  }

  expect outcome(entered) == "early: Bilal Chaya"
}

test "a class opens if only a mix of babies and older children is enough" {
  learners = [
    parent("Amal", morning, 0, [0]),
    parent("Bilal", morning, 1, [0]),
    parent("Chaya", morning, 2, [0]),
    parent("Dara", morning, 3, [3, 4]),
    parent("Emre", morning, 4, [3, 4]),
    parent("Farid", morning, 5, [3, 4]),
    parent("Gul", morning, 6, [3, 4]),
    parent("Hodan", morning, 7, [3, 4, 5, 6]),
  ]

  var entered = center_of([class("early", morning, 6, 9)], learners)
  entered.childcare = childcare(20, [morning, morning])
  entered.childcare.ratios[1].children_per_caregiver = 8
  expect outcome(entered) == "early: Amal Bilal Dara Emre Farid Gul"

  // Nor does it lose the only teacher to a class that's easier to fill.
  entered.classes.push(class("late", evening, 1, 9))
  entered.learners.push(learner("Idris", evening, 8))
  expect outcome(entered) == "early: Amal Bilal Dara Emre Farid Gul"
}

test "a family isn't passed over for two later ones that the class doesn't need" {
  learners = [
    parent("Amal", morning, 0, [3, 4, 5, 6, 6]),
    parent("Bilal", morning, 1, [3, 4, 5]),
    parent("Chaya", morning, 2, [3]),
    parent("Dara", morning, 3, [3]),
    parent("Emre", morning, 4, [3]),
    parent("Farid", morning, 5, [3]),
  ]

  // The class can't open with Amal's five children, but it can with Bilal's three.
  var entered = center_of([class("early", morning, 3, 9)], learners)
  entered.childcare = childcare(5, [morning, morning])
  expect outcome(entered) == "early: Bilal Chaya Dara"
}

test "a parent gets the childcare that another can free by changing class" {
  learners = [
    parent("Amal", any_time, 0, [3]),
    parent("Bilal", any_time, 1, [3]),
    parent("Chaya", morning, 2, [3]),
    learner("Dara", evening, 3),
    parent("Emre", morning, 4, [3, 4, 5]),
  ]

  var entered = center_of([class("early", morning, 1, 9), class("late", evening, 2, 9)], learners)
  entered.childcare = childcare(4, [any_time])
  expect outcome(entered) == "early: Chaya Emre; late: Amal Bilal Dara"
}

test "closed classes come nearest first, and say what they lack" {
  classes = [
    class("early", morning, 1, 9),
    class("far", evening, 5, 9, "B1"),
    class("near", evening, 4, 9),
    class("untaught", evening, 1, 9, "A2"),
    class("unwanted", morning, 1, 9),
  ]

  learners = [
    learner("Amal", morning, 0),
    learner("Bilal", any_time, 1),
    learner("Chaya", evening, 2),
    parent("Dara", evening, 3, [3]),
    learner("Emre", evening, 4, "B1"),
    learner("Farid", evening, 5, "A2"),
  ]

  teachers = [teacher("Weber", [morning, evening], ["A1", "B1"])]
  closed = make_plan(Center { ..center_of(classes, learners), teachers }).closed
  expect closed.map(each => "{each.class.name} {each.short_by} {each.has_teacher}")
    == ["untaught 0 false", "near 2 true", "far 4 true", "unwanted 0 false"]
  expect names(closed[1].ready) == "Chaya"
  expect names(closed[1].movable) == "Bilal"
  expect names(closed[1].without_care) == "Dara"
}

test "among classes that are equally short, a free teacher counts before the number who wait" {
  classes = [
    class("untaught", morning, 4, 9, "A2"),
    class("quiet", morning, 2, 9),
    class("busy", evening, 3, 9),
  ]

  learners = [
    learner("Amal", morning, 0, "A2"),
    learner("Bilal", morning, 1, "A2"),
    learner("Chaya", morning, 2, "A2"),
    learner("Dara", morning, 3),
    learner("Emre", evening, 4),
    learner("Farid", evening, 5),
  ]

  teachers = [teacher("Weber", [morning, evening], ["A1"])]
  closed = make_plan(Center { ..center_of(classes, learners), teachers }).closed
  expect closed.map(each => "{each.class.name} {each.short_by}")
    == ["busy 1", "quiet 1", "untaught 1"]
}

test "everyone who waits for a closed class counts, even if it would be full" {
  classes = [class("roomy", evening, 1, 9), class("small", morning, 1, 1)]
  learners = [
    learner("Amal", evening, 0),
    learner("Bilal", evening, 1),
    learner("Chaya", morning, 2),
    learner("Dara", morning, 3),
    parent("Emre", morning, 4, [3]),
  ]

  closed = make_plan(Center { ..center_of(classes, learners), teachers: [] }).closed
  expect closed.map(each => "{each.class.name}: {names(each.ready)}")
    == ["small: Chaya", "roomy: Amal Bilal"]

  // More childcare wouldn't get Emre a seat.
  expect closed[0].without_care.is_empty()
}

test "a closed class names those who would get its seats and childcare" {
  learners = [
    parent("Amal", morning, 0, [3, 4]),
    parent("Bilal", morning, 1, [3]),
    parent("Chaya", morning, 2, [3]),
    learner("Dara", morning, 3),
  ]

  (max_size, ready, without_care) = each((1, "Amal", ""), (9, "Amal Dara", "Bilal Chaya"))
  var entered = center_of([class("early", morning, 1, max_size)], learners)
  entered.childcare = childcare(2, [morning])
  expect outcome(entered) == "early: {ready}"

  entered.teachers.clear()
  closed = make_plan(entered).closed[0]
  expect names(closed.ready) == ready
  expect names(closed.without_care) == without_care
}

test "a parent isn't said to lack childcare that the moves for a closed class would free" {
  friday = "Mon,Fri 09:00-12:00"
  classes = [
    class("early", morning, 1, 2),
    class("late", evening, 1, 1),
    class("untaught", friday, 1, 9),
  ]

  learners = [
    learner("Amal", morning, 0),
    learner("Bilal", "{evening}; {friday}", 1),
    parent("Chaya", "{morning}; {evening}", 2, [3]),
    parent("Dara", friday, 3, [3]),
  ]

  entered = Center {
    ..center_of(classes, learners),
    teachers: [teacher("Weber", [morning, evening])],
    childcare: childcare(1, [any_time]),
  }

  // If Bilal moves, Chaya has to take his seat in the evening, and that frees Monday's childcare.
  expect outcome(entered) == "early: Amal Chaya; late: Bilal"
  closed = make_plan(entered).closed[0]
  expect [closed.ready, closed.movable, closed.without_care].map(each => names(each))
    == ["Dara", "Bilal", ""]
}

// Describes the nearest closed class's other moves, as in "Amal to early, Bilal to late".
fn other_moves(entered: Center) -> Text {
  moves = make_plan(entered).closed[0].other_moves
  moves.map(move => "{move.learner.name} to {move.class.name}").join(", ")
}

test "seats that are left in two classes go to the two longest waits that can fill them" {
  classes = [class("early", morning, 1, 1), class("noon", noon, 1, 1), class("late", evening, 2, 2)]
  learners = [
    learner("Amal", "{morning}; {evening}", 0),
    learner("Bilal", "{noon}; {evening}", 1),
    learner("Chaya", "{morning}; {noon}", 2),
    learner("Dara", morning, 3),
    learner("Emre", noon, 4),
  ]

  entered = Center { ..center_of(classes, learners), teachers: [teacher("Weber", [morning, noon])] }
  expect other_moves(entered) == "Chaya to noon, Dara to early"
}

test "a family gets a seat that's left, unless it would keep the closed class from its minimum" {
  classes = [class("early", morning, 2, 2), class("late", evening, 2, 2)]
  learners = [
    learner("Amal", any_time, 0),
    learner("Bilal", any_time, 1),
    parent("Chaya", morning, 2, [3, 4]),
    parent("Dara", morning, 3, [3]),
    parent("Emre", morning, 4, [3]),
  ]

  (places, named) = each((2, "Dara to early, Emre to early"), (3, "Chaya to early, Dara to early"))
  entered = Center {
    ..center_of(classes, learners),
    teachers: [teacher("Weber", [morning])],
    childcare: childcare(places, [morning]),
  }

  expect other_moves(entered) == named
}

test "nobody is told to change class if someone who has to move anyway could go instead" {
  friday = "Fri 09:00-12:00"
  classes = [
    class("early", morning, 1, 1),
    class("noon", noon, 1, 1),
    class("late", evening, 1, 2),
    class("untaught", friday, 2, 2),
  ]

  learners = [
    learner("Amal", "{morning}; {friday}", 0),
    learner("Bilal", "{morning}; {noon}", 1),
    learner("Chaya", "{morning}; {noon}; {evening}", 2),
    learner("Dara", evening, 3),
    learner("Emre", friday, 4),
  ]

  teachers = [teacher("Weber", [morning, noon, evening])]
  entered = Center { ..center_of(classes, learners), teachers }
  expect outcome(entered) == "early: Amal; noon: Bilal; late: Chaya Dara"
  expect other_moves(entered) == "Chaya to early"
}

test "everyone without a place is listed, with the reason" {
  classes = [class("early", morning, 1, 1), class("noon", noon, 1, 9), class("late", evening, 2, 9)]
  learners = [
    learner("Amal", morning, 0),
    learner("Bilal", noon, 1),
    learner("Chaya", morning, 6),
    learner("Dara", evening, 5),
    parent("Emre", "{morning}; {noon}", 4, [3]),
    parent("Farid", noon, 3, [3, 7]),
    learner("Gul", any_time, 2, "B1"),
  ]

  entered = Center { ..center_of(classes, learners), childcare: childcare(9, [morning]) }
  expect make_plan(entered).waiting.map(each => "{each.learner.name} {each.obstacle}") == [
    "Gul no_suitable_class",
    "Farid no_care_for_age",
    "Emre no_childcare",
    "Dara classes_closed",
    "Chaya classes_full",
  ]
}

fn promise(learner_name: Str, class_name: Str) -> Promise {
  Promise { learner: learner_name, class: class_name }
}

test "changes are in order of waiting date, and those who have left come last" {
  learners = [
    learner("Dara", evening, 3),
    learner("Emre", morning, 4),
    learner("Chaya", morning, 2),
    learner("Bilal", morning, 1),
    learner("Amal Noor", morning, 0),
  ]

  to_keep = [
    promise("zoe", "EARLY"),
    promise("dara", " Early"),
    promise("Yara", "struck  off"),
    promise("CHAYA", "Struck off"),
    promise("amal\u{a0} noor ", "early"),
    promise("Emre", "early"),
  ]

  expect make_plan(center_of([class("early", morning, 1, 9)], learners), to_keep).changes == [
    Change { learner: "Bilal", difference: :joins("early") },
    Change { learner: "Chaya", difference: :moves("Struck off", "early") },
    Change { learner: "Dara", difference: :loses_seat("early") },
    Change { learner: "zoe", difference: :has_left("early") },
    Change { learner: "Yara", difference: :has_left("struck  off") },
  ]
}

test "a learner with two promises is a mistake, even if they agree or the learner has left" {
  entered = center_of([], each([], [learner("Amal", morning, 0)]))
  to_keep = [
    promise("Amal", "early"),
    promise("Bilal", "early"),
    promise(" amal", each("early", "late")),
  ]
  expect make_plan(entered, to_keep) fails :promised_twice("Amal")
}

test "a promised seat isn't given up for a longer wait, and lists stay in order of date" {
  learners = [
    learner("Amal", morning, 0),
    learner("Bilal", morning, 1),
    learner("Chaya", morning, 2),
  ]
  entered = center_of([class("early", morning, 1, 2)], learners)
  expect outcome(entered, [promise("Chaya", "early")]) == "early: Amal Chaya"
}

test "a promised seat comes before another class's promise, and that before no promise" {
  learners = [
    learner("Amal", morning, 0),
    learner("Bilal", morning, 1),
    learner("Chaya", morning, 2),
  ]
  (seats, placed) = each((1, "Chaya"), (2, "Bilal Chaya"))
  entered = center_of([class("early", morning, 1, seats)], learners)
  expect outcome(entered, [promise("Bilal", "struck off"), promise("Chaya", "early")])
    == "early: {placed}"
}

test "the only teacher stays with the promised class" {
  classes = [class("early", morning, 1, 9), class("late", evening, 1, 9)]
  learners = [learner("Amal", evening, 0), learner("Bilal", any_time, 1)]
  expect outcome(with_one_teacher(classes, learners), [promise("Bilal", "early")]) == "early: Bilal"
}

test "promised childcare isn't given up for a longer wait" {
  learners = [
    parent("Amal", morning, 0, [3, 4]),
    parent("Bilal", morning, 1, [3]),
    parent("Chaya", morning, 2, [3]),
  ]
  var entered = center_of([class("early", morning, 1, 9)], learners)
  entered.childcare = childcare(2, [morning])
  expect outcome(entered, [promise("Chaya", "early")]) == "early: Bilal Chaya"
}

test "of two promised families, the one that has another class moves, although it came first" {
  classes = [class("early", morning, 1, 9), class("late", evening, 1, 9)]
  learners = [parent("Amal", any_time, 0, [3]), parent("Bilal", morning, 1, [3, 4])]
  entered = Center { ..center_of(classes, learners), childcare: childcare(2, [any_time]) }
  expect outcome(entered, [promise("Amal", "early"), promise("Bilal", "early")])
    == "early: Bilal; late: Amal"
}

test "a promised learner is only asked to move if that would place somebody new" {
  classes = [class("early", morning, each(1, 2), 2), class("late", evening, 1, 2)]
  learners = [learner("Amal", any_time, 0), learner("Bilal", morning, 1)]
  to_keep = [promise("Amal", "early"), promise("Bilal", "early")]
  expect not make_plan(center_of(classes, learners), to_keep).closed[0].needs_agreement

  // Chaya can't attend the closed class, but could have Amal's seat.
  var entered = center_of(classes, learners + [learner("Chaya", morning, 2)])
  expect make_plan(entered, to_keep).closed[0].needs_agreement

  entered.teachers.truncate(1)
  expect not make_plan(entered, to_keep).closed[0].needs_agreement
}

test "a closed class names the promised learner whose seat somebody is waiting for" {
  classes = [
    class("early", morning, each(1, 2), 2),
    class("noon", noon, 1, 9),
    class("late", evening, 1, 9),
  ]
  learners = [
    learner("Amal", "{noon}; {evening}", 0),
    learner("Bilal", noon, 1),
    learner("Chaya", "{morning}; {evening}", 2),
    learner("Dara", morning, 3),
    learner("Emre", morning, 4),
  ]

  to_keep = [
    promise("Amal", "noon"),
    promise("Bilal", "noon"),
    promise("Chaya", "early"),
    promise("Dara", "early"),
  ]
  closed = make_plan(center_of(classes, learners), to_keep).closed[0]
  expect closed.needs_agreement and names(closed.movable) == "Chaya"
}

test "urgency counts for more than any wait, and a tie goes to whoever was entered first" {
  learners = [
    learner("Amal", morning, -700_000),
    urgent(learner("Chaya", morning, 2_000_000)),
    urgent(learner("Bilal", morning, 2_000_000)),
  ]
  (seats, placed) = each((1, "Chaya"), (2, "Chaya Bilal"), (3, "Chaya Bilal Amal"))
  expect outcome(center_of([class("early", morning, 1, seats)], learners)) == "early: {placed}"
}

test "one urgent learner counts for more than two others with the same date" {
  classes = [class("early", morning, 1, 9), class("late", evening, 1, 9)]
  learners = [
    learner("Amal", morning, 0),
    learner("Bilal", morning, 0),
    urgent(learner("Chaya", evening, 0)),
  ]
  expect outcome(with_one_teacher(classes, learners)) == "late: Chaya"
}

test "an urgent learner without a promise comes after everyone who has one" {
  learners = [learner("Amal", morning, 1), urgent(learner("Bilal", morning, 0))]
  entered = center_of([class("early", morning, 1, 1)], learners)
  to_keep = [promise("Amal", each("early", "struck off"))]
  expect outcome(entered, to_keep) == "early: Amal"
  expect names(make_plan(Center { ..entered, teachers: [] }, to_keep).closed[0].ready) == "Amal"
}

test "urgency decides between promised learners, but doesn't break a promise" {
  learners = [learner("Amal", morning, 0), urgent(learner("Bilal", morning, 1))]
  entered = center_of([class("early", morning, 1, 1)], learners)
  (for_amal, for_bilal, placed) = each(
    ("early", "early", "Bilal"),
    ("struck off", "struck off", "Bilal"),
    ("early", "struck off", "Amal"),
  )
  expect outcome(entered, [promise("Amal", for_amal), promise("Bilal", for_bilal)])
    == "early: {placed}"
}
