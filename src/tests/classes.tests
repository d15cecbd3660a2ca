// Which classes open, what's said of those that don't, and why people wait.
import server/scenarios
import /src/main { with_tool }
import ./harness {
  Center, Childcare, a1_afternoon, a1_evening, a1_morning, a2_morning, afternoon, caregiver, class,
  evening, learner, morning, seats, teacher,
}

test "nobody waits while other classes would place everyone" with scenarios {
  center = Center {
    classes: [a1_morning(2, 2), a1_evening(2, 2), a2_morning(2, 2)],
    teachers: [teacher("T", [morning, evening])],
    learners: [
      learner("Ali", [morning, evening]),
      learner("Bea", [morning, evening]),
      learner("Cem", level: "A2"),
      learner("Dua", level: "A2"),
    ],
  }

  with_tool(() => {
    expect center.plan().class_lists() == "A1 evening: Ali Bea; A2 morning: Cem Dua"
  })
}

test "other classes open for a longer wait, even if fewer are placed" with scenarios {
  center = Center {
    classes: [a1_morning(1, 3), a1_evening(1, 3), a2_morning(1, 3)],
    teachers: [teacher("T", [morning, evening])],
    learners: [
      learner("Ali", [morning, evening]),
      learner("Bea", level: "A2"),
      learner("Cem"),
      learner("Dua"),
    ],
  }

  with_tool(() => {
    expect center.plan().class_lists() == "A1 evening: Ali; A2 morning: Bea"
  })
}

test "a class on several days needs one shift that covers them all" with scenarios {
  both_days = "Mon,Wed 09:00-12:00"
  two_shifts = Center {
    classes: [class("M", both_days, 1, 2)],
    teachers: [teacher("T", ["Mon 08:00-12:00", "Wed 09:00-13:00"])],
    learners: [learner("Ali", [both_days])],
  }

  one_shift = Center {
    ..two_shifts,
    teachers: [teacher("T", ["Mon 08:00-12:00; Wed 09:00-13:00"])],
  }

  with_tool(() => {
    expect two_shifts.plan().closed() == [
      "M (A1, {both_days})",
      "  It has enough learners, but no teacher is free.",
      "  Ready to join: Ali",
    ]
    expect one_shift.plan().class_lists() == "M: Ali"
  })
}

test "a closed class names who takes the seat that's left, by priority" with scenarios {
  center = Center {
    classes: [a1_morning(2, 2), a1_evening(2, 2)],
    childcare: Childcare { places: 1 },
    learners: [
      learner("Ali", [morning, evening]),
      learner("Bea"),
      learner("Cem", children: ["Sami"]),
      learner("Dua"),
      learner("Eli", [evening]),
    ],
  }

  with_tool(() => {
    plan = center.plan()
    expect plan.class_lists() == "A1 morning: Ali Bea"
    expect plan.closed() == [
      "A1 evening (A1, Mon 18:00-21:00)",
      "  It has enough learners, but no teacher is free.",
      "  Ready to join: Eli",
      "  Could move from another class: Ali",
      "  Other moves needed: Cem to A1 morning",
    ]
  })
}

test "a closed class names a whole chain of moves" with scenarios {
  center = Center {
    classes: [a1_morning(2, 2), a1_afternoon(2, 2), a1_evening(2, 2)],
    teachers: [teacher("T", [morning, afternoon])],
    learners: [
      learner("Ali", [morning, evening]),
      learner("Bea"),
      learner("Cem", [morning, afternoon]),
      learner("Dua", [afternoon]),
      learner("Eli", [afternoon]),
      learner("Fay", [evening]),
    ],
  }

  with_tool(() => {
    plan = center.plan()
    expect plan.class_lists() == "A1 morning: Ali Bea; A1 afternoon: Cem Dua"
    expect plan.closed() == [
      "A1 evening (A1, Mon 18:00-21:00)",
      "  It has enough learners, but no teacher is free.",
      "  Ready to join: Fay",
      "  Could move from another class: Ali",
      "  Other moves needed: Cem to A1 morning, Eli to A1 afternoon",
    ]
  })
}

test "a closed class says that it could open if promised learners agree to move" with scenarios {
  center = Center {
    classes: [a1_morning(2, 3), a1_evening(2, 3)],
    teachers: [teacher("T", [morning, evening])],
    learners: [
      learner("Ali", [morning, evening]),
      learner("Bea"),
      learner("Cem"),
      learner("Dua", [evening]),
    ],
  }

  with_tool(() => {
    plan = center.plan(keep: seats("A1 morning", ["Ali", "Bea", "Cem"]))
    expect plan.class_lists() == "A1 morning: Ali Bea Cem" and plan.changes() == ["None."]
    expect plan.waiting_names() == "Dua"
    expect plan.closed() == [
      "A1 evening (A1, Mon 18:00-21:00)",
      "  It could open if learners with promised seats agree to move.",
      "  Ready to join: Dua",
      "  Could move from another class: Ali",
    ]
  })
}

const only_full = "the open classes that suit them are full"

const full_without_care =
  "the open classes that suit them are full, and there isn't enough childcare"

test "a parent is told if childcare is lacking as well as a seat" with scenarios {
  center = Center {
    childcare: Childcare { caregivers: [] },
    learners: [learner("Ali", children: ["Sami"]), learner("Bea"), learner("Cem"), learner("Dua")],
  }

  with_tool(() => {
    plan = center.plan()
    expect plan.class_lists() == "M: Bea Cem"
    expect plan.reasons() == ["Ali: {full_without_care}", "Dua: {only_full}"]
  })
}

test "another seat only helps a parent if all their children would have care" with scenarios {
  learners = [
    learner("Ali", children: ["Sami"]),
    learner("Bea"),
    learner("Cem", children: ["Nilo"]),
    learner("Dua", children: ["Taras", "Lina"]),
  ]

  with_tool(() => {
    plan = Center { learners }.plan()
    expect plan.class_lists() == "M: Ali Bea"
    expect plan.reasons() == ["Cem: {only_full}", "Dua: {full_without_care}"]
  })
}

test "it's enough that one of the full classes would have care" with scenarios {
  center = Center {
    classes: [a1_morning(1, 2), a1_afternoon(1, 2)],
    teachers: [teacher("T", [morning, afternoon])],
    childcare: Childcare { caregivers: [caregiver("C", [morning])] },
    learners: [
      learner("Ali"),
      learner("Bea"),
      learner("Cem", [morning, afternoon], children: ["Sami"]),
      learner("Dua", [afternoon]),
      learner("Eli", [afternoon]),
    ],
  }

  with_tool(() => {
    plan = center.plan()
    expect plan.class_lists() == "A1 morning: Ali Bea; A1 afternoon: Dua Eli"
    expect plan.reasons() == ["Cem: {only_full}"]
  })
}
