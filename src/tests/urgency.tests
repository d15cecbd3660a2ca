// How urgent learners are placed and listed.
import server/scenarios
import /src/main { with_tool }
import ./harness {
  Center, a1_afternoon, a1_morning, a2_morning, afternoon, learner, morning, saved, seats, teacher,
  urgent,
}

test "an urgent learner gets a seat ahead of longer waits" with scenarios {
  learners = [learner("Ali"), learner("Bea"), urgent(learner("Cem"))]
  with_tool(() => {
    plan = Center { classes: [a1_morning(2, 2)], learners }.plan()
    expect plan.class_lists() == "A1 morning: Cem Ali"
    expect plan.text.contains("\n  Cem  since 2026-03-03 (urgent)\n  Ali  since 2026-03-01\n")
    expect plan.waiting_names() == "Bea"
  })
}

test "false is the same as leaving urgent out" with scenarios {
  classes = [a1_morning(2, 2)]
  others = [learner("Ali"), learner("Bea")]
  with_tool(() => {
    plan = Center { classes, learners: others + [urgent(learner("Cem"), "false")] }.plan()
    expect plan.class_lists() == "A1 morning: Ali Bea"
    expect plan.waiting_names() == "Cem" and not plan.text.contains("urgent")
    expect plan == Center { classes, learners: others + [learner("Cem")] }.plan()
  })
}

test "urgent learners go by date among themselves, and wait ahead of the others" with scenarios {
  learners = [learner("Ali")] + ["Bea", "Cem", "Dua"].map(name => urgent(learner(name)))
  with_tool(() => {
    plan = Center { classes: [a1_morning(2, 2)], learners }.plan()
    expect plan.class_lists() == "A1 morning: Bea Cem"
    expect plan.waiting() == [
      "  Dua  A1  since 2026-03-04 (urgent)  the open classes that suit them are full",
      "  Ali  A1  since 2026-03-01           the open classes that suit them are full",
    ]
  })
}

test "an urgent parent gets the childcare that two longer waits could share" with scenarios {
  learners = [
    learner("Ali", children: ["Nilo"]),
    learner("Bea", children: ["Taras"]),
    learner("Cem"),
    urgent(learner("Dua", children: ["Sami", "Lina"])),
  ]

  with_tool(() => {
    plan = Center { classes: [a1_morning(2, 3)], learners }.plan()
    expect plan.class_lists() == "A1 morning: Dua Cem"
    expect plan.text.contains("\n  Dua  since 2026-03-04 (urgent)  with 2 children\n")
    expect plan.care_lists()
      == [morning, "  Sami  age 3  child of Dua  with C", "  Lina  age 3  child of Dua  with C"]
    expect plan.waiting() == [
      "  Ali  A1  since 2026-03-01  there's a seat, but not enough childcare",
      "  Bea  A1  since 2026-03-02  there's a seat, but not enough childcare",
    ]
  })
}

test "an urgent learner decides which class opens" with scenarios {
  learners = [
    learner("Ali"),
    learner("Bea"),
    learner("Cem"),
    learner("Dua", level: "A2"),
    urgent(learner("Eli", level: "A2")),
  ]

  with_tool(() => {
    plan = Center { classes: [a1_morning(2, 3), a2_morning(2, 3)], learners }.plan()
    expect plan.class_lists() == "A2 morning: Eli Dua"
    expect plan.closed()[0].starts_with("A1 morning")
    expect plan.waiting_names() == "Ali Bea Cem"
  })
}

test "nobody waits for an urgent learner if another class has room for them" with scenarios {
  center = Center {
    classes: [a1_morning(2, 2), a1_afternoon(2, 2)],
    teachers: [teacher("T", [morning, afternoon])],
    learners: [
      learner("Ali", [morning, afternoon]),
      learner("Bea"),
      learner("Cem", [afternoon]),
      urgent(learner("Dua")),
    ],
  }

  with_tool(() => {
    expect center.plan().class_lists() == "A1 morning: Dua Bea; A1 afternoon: Ali Cem"
  })
}

test "the longest urgent wait counts for more than two later ones" with scenarios {
  learners = [
    learner("Ali"),
    learner("Bea"),
    urgent(learner("Cem")),
    learner("Dua", level: "A2"),
    urgent(learner("Eli", level: "A2")),
    urgent(learner("Fay", level: "A2")),
  ]

  with_tool(() => {
    plan = Center { classes: [a1_morning(2, 3), a2_morning(2, 3)], learners }.plan()
    expect plan.class_lists() == "A1 morning: Cem Ali Bea"
    expect plan.waiting_names() == "Eli Fay Dua"
  })
}

test "a closed class names urgent learners first" with scenarios {
  learners = [
    urgent(learner("Ali")),
    learner("Bea"),
    learner("Cem", level: "A2"),
    learner("Dua", level: "A2"),
    urgent(learner("Eli", level: "A2")),
  ]

  with_tool(() => {
    plan = Center { classes: [a1_morning(2, 2), a2_morning(2, 2)], learners }.plan()
    expect plan.class_lists() == "A1 morning: Ali Bea"
    expect plan.closed() == [
      "A2 morning (A2, Mon 09:00-12:00)",
      "  It has enough learners, but no teacher is free.",
      "  Ready to join: Eli, Cem",
    ]
    expect plan.waiting_names() == "Eli Cem Dua"
  })
}

test "the changes and the saved seats have urgent learners first, without the mark" with scenarios {
  learners = [learner("Ali"), learner("Bea"), urgent(learner("Cem"))]
  center = Center { classes: [a1_morning(2, 3)], learners }
  with_tool(() => {
    expect center.plan(keep: seats("A1 morning", ["Bea"])).changes()
      == ["  Cem: joins A1 morning", "  Ali: joins A1 morning"]
    expect center.plan(options: "--save seats.json").text.count("urgent") == 1
    expect saved("seats.json") == seats("A1 morning", ["Cem", "Ali", "Bea"])
  })
}
