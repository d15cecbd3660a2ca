// Planning again with --keep.
import server/scenarios
import /src/main { with_tool }
import ./harness {
  Center, a1_afternoon, a1_evening, a1_morning, a2_afternoon, a2_morning, afternoon, all_day_care,
  class, evening, in_turn, learner, morning, seats, teacher, two_teachers,
}

test "--keep holds a class open for those who were promised it" with scenarios {
  classes = [a1_morning(2, 3), a2_morning(2, 3)]
  staying = [learner("Ali", level: "A2"), learner("Bea"), learner("Cem")]
  earlier = Center { classes, learners: staying + [learner("Dua")] }
  later = Center { classes, learners: staying + [learner("Eli", level: "A2"), learner("Fay")] }
  with_tool(() => {
    _ = earlier.plan(options: "--save first.json")

    afresh = later.plan()
    expect afresh.class_lists() == "A2 morning: Ali Eli" and not afresh.text.contains("CHANGES")

    kept = later.plan(options: "--keep first.json --save second.json")
    expect kept.class_lists() == "A1 morning: Bea Cem Fay"
    expect kept.text.starts_with("""
      Classes open: 1 of 2. Learners placed: 3 of 5.

      CHANGES
        Fay: joins A1 morning
        Dua: has left A1 morning

      CLASS LISTS
      """)

    again = later.plan(options: "--keep second.json")
    expect again.class_lists() == kept.class_lists() and again.changes() == ["None."]
  })
}

test "with no promises to keep, the plan is as usual and everyone in it joins" with scenarios {
  center = Center {
    classes: [a1_morning(2, 3), a2_morning(2, 3)],
    learners: [learner("Ali", level: "A2"), learner("Bea"), learner("Cem"), learner("Dua")],
  }

  joins = ["Bea", "Cem", "Dua"].map(name => "  {name}: joins A1 morning\n").join("")
  with_tool(() => {
    expect center.plan(keep: []).text
      == center.plan().text.replace("CLASS LISTS", "CHANGES\n{joins}\nCLASS LISTS")
  })
}

test "if a class changes its hours, those who keep their seats aren't in the changes"
    with scenarios {
  tuesday = "Tue 13:00-16:00"
  center = Center {
    classes: [class("M", tuesday, 1, 2)],
    teachers: [teacher("T", [tuesday])],
    learners: [learner("Ali", [morning, tuesday]), learner("Bea")],
  }

  with_tool(() => {
    plan = center.plan(keep: seats("M", ["Ali", "Bea"]))
    expect plan.class_lists() == "M: Ali"
    expect plan.changes() == ["  Bea: loses the seat in M"]
    expect plan.reasons() == ["Bea: no class at their level fits their hours"]
  })
}

test "a mistyped name in a promise reads as someone who has left" with scenarios {
  center = Center { learners: in_turn(["Ali", "Bea", "Cem"]) }
  with_tool(() => {
    plan = center.plan(keep: seats("M", ["Cme"]))
    expect plan.changes() == ["  Ali: joins M", "  Bea: joins M", "  Cme: has left M"]
    expect plan.waiting_names() == "Cem"
  })
}

test "the learners of a class that closes come before those without a promise" with scenarios {
  center = Center {
    classes: [a1_morning(2, 3), a1_evening(2, 3)][each(0, 1)..],
    teachers: [teacher("T", [morning, evening])],
    learners: [
      learner("Ali", [evening]),
      learner("Bea", [evening]),
      learner("Cem", [evening]),
      learner("Dua", [morning, evening]),
    ],
  }

  with_tool(() => {
    plan = center.plan(keep: seats("A1 evening", ["Bea", "Cem"]) + seats("A1 morning", ["Dua"]))
    expect plan.class_lists() == "A1 evening: Bea Cem Dua"
    expect plan.changes() == ["  Dua: moves from A1 morning to A1 evening"]
  })
}

test "two promised seats count for more than a place for all three" with scenarios {
  center = Center {
    classes: [a1_morning(2, 3), a1_evening(2, 3)],
    teachers: [teacher("T", [morning, evening])],
    learners: [
      learner("Ali", [evening]),
      learner("Bea", [morning, evening]),
      learner("Cem", [morning, evening]),
    ],
  }

  with_tool(() => {
    plan = center.plan(keep: seats("a1  Morning", [" ali"]) + seats("A1 morning", ["Bea", "Cem"]))
    expect plan.class_lists() == "A1 morning: Bea Cem"
    expect plan.changes() == ["  Ali: loses the seat in A1 morning"]
  })
}

test "a short class is topped up by a newcomer, or else by the last promised learner who can"
    with scenarios {
  center = Center {
    classes: [a1_morning(2, 3), a1_evening(2, 3)],
    teachers: [teacher("T", [morning, evening])],
    learners: [
      learner("Ali"),
      learner("Bea", [morning, evening]),
      learner("Cem", [morning, evening]),
      learner("Dua", [evening]),
    ],
  }

  keep = seats("A1 morning", ["Ali"]) + seats("A1 evening", ["Bea", "Cem", "Dua"])
  with_tool(() => {
    plan = center.plan(keep)
    expect plan.class_lists() == "A1 morning: Ali Cem; A1 evening: Bea Dua"
    expect plan.changes() == ["  Cem: moves from A1 evening to A1 morning"]

    with_eli = Center { ..center, learners: center.learners + [learner("Eli")] }
    expect with_eli.plan(keep).changes() == ["  Eli: joins A1 morning"]
  })
}

test "one promised family loses its childcare, if that keeps two others' seats" with scenarios {
  center = Center {
    classes: [a1_morning(2, 3), a1_evening(2, 3)],
    teachers: [teacher("T", [morning, evening])],
    learners: [
      learner("Ali", children: ["Sami", "Lina"]),
      learner("Bea", children: ["Sami"]),
      learner("Cem", children: ["Sami"]),
      learner("Dua"),
    ],
  }

  with_tool(() => {
    plan = center.plan(keep: seats("A1 morning", ["Ali", "Bea", "Cem", "Dua"]))
    expect plan.class_lists() == "A1 morning: Bea Cem Dua"
    expect plan.changes() == ["  Ali: loses the seat in A1 morning"]
  })
}

test "a newcomer doesn't get the childcare that another needs to top up a promised class"
    with scenarios {
  center = Center {
    classes: [a1_morning(2, 3), a1_afternoon(2, 3), a2_morning(2, 3)],
    teachers: two_teachers,
    childcare: all_day_care(places: 2),
    learners: [
      learner("Ali", level: "A2"),
      learner("Bea", level: "A2"),
      learner("Cem", [afternoon]),
      learner("Eli"),
      learner("Dua", [afternoon]),
      learner("Fay", [morning, afternoon], children: ["Sami", "Lina"]),
      learner("Gul", level: "A2", children: ["Sami"]),
    ],
  }

  keep = seats("A2 morning", ["Ali", "Bea"])
    + seats("A1 afternoon", ["Cem"])
    + seats("A1 morning", ["Eli"])
  with_tool(() => {
    expect center.plan(keep).changes() == ["  Dua: joins A1 afternoon", "  Fay: joins A1 morning"]
  })
}

test "a promised family isn't moved so that its childcare can go to a newcomer" with scenarios {
  center = Center {
    classes: [a1_morning(2, 3), a1_afternoon(2, 3), a2_morning(2, 3)],
    teachers: two_teachers,
    childcare: all_day_care(places: 3),
    learners: [
      learner("Ali", level: "A2"),
      learner("Dua", level: "A2"),
      learner("Fay", [afternoon], children: ["Sami"]),
      learner("Gul", [morning, afternoon], children: ["Sami", "Lina"]),
      learner("Bea", [morning, afternoon], children: ["Sami"]),
      learner("Cem", [afternoon], children: ["Sami"]),
      learner("Eli", level: "A2", children: ["Sami"]),
    ],
  }

  keep = seats("A2 morning", ["Ali", "Dua"])
    + seats("A1 afternoon", ["Fay"])
    + seats("A1 morning", ["Gul"])
  with_tool(() => {
    expect center.plan(keep).changes() == ["  Bea: joins A1 morning", "  Cem: joins A1 afternoon"]
  })
}

test "a promised learner isn't moved to a class that newcomers could top up" with scenarios {
  center = Center {
    classes: [a1_morning(3, 3), a1_afternoon(2, 3), a2_morning(2, 3)],
    teachers: two_teachers,
    childcare: all_day_care(places: 2),
    learners: [
      learner("Ali", [morning, afternoon]),
      learner("Gul", [morning, afternoon]),
      learner("Bea", level: "A2"),
      learner("Cem", level: "A2"),
      learner("Eli"),
      learner("Dua", level: "A2", children: ["Sami"]),
      learner("Fay", children: ["Sami"]),
      learner("Hal", [morning, afternoon], children: ["Sami"]),
    ],
  }

  keep = seats("A1 afternoon", ["Ali", "Gul"])
    + seats("A2 morning", ["Bea", "Cem"])
    + seats("A1 morning", ["Eli"])
  with_tool(() => {
    expect center.plan(keep).changes() == ["  Fay: joins A1 morning", "  Hal: joins A1 morning"]
  })
}

test "the last childcare place goes to the short class that no promised learner can top up"
    with scenarios {
  center = Center {
    classes: [a1_morning(2, 3), a1_afternoon(3, 3), a2_afternoon(3, 3)],
    teachers: two_teachers,
    childcare: all_day_care(places: 1),
    learners: [
      learner("Ali", [afternoon]),
      learner("Bea", [afternoon]),
      learner("Cem", [afternoon], level: "A2"),
      learner("Dua", [afternoon], level: "A2"),
      learner("Eli", [morning, afternoon]),
      learner("Fay"),
      learner("Gul"),
      learner("Hal", [afternoon], children: ["Sami"]),
      learner("Ida", [afternoon], level: "A2", children: ["Sami"]),
    ],
  }

  keep = seats("A1 afternoon", ["Ali", "Bea"])
    + seats("A2 afternoon", ["Cem", "Dua"])
    + seats("A1 morning", ["Eli", "Fay", "Gul"])
  with_tool(() => {
    expect center.plan(keep).changes()
      == ["  Eli: moves from A1 morning to A1 afternoon", "  Ida: joins A2 afternoon"]
  })
}

test "a class opens with a newcomer, so that a promised family moves and none loses its place"
    with scenarios {
  center = Center {
    classes: [a1_morning(2, 3), a1_afternoon(2, 3)],
    teachers: two_teachers,
    childcare: all_day_care(places: 2),
    learners: [
      learner("Bea", [morning, afternoon], children: ["Sami"]),
      learner("Dua", [afternoon], children: ["Sami", "Lina"]),
      learner("Eli", [afternoon]),
      learner("Ali", children: ["Sami"]),
      learner("Cem", [morning, afternoon], children: ["Sami"]),
      learner("Fay", children: ["Sami"]),
    ],
  }

  keep = seats("A1 afternoon", ["Bea", "Dua", "Eli"])
  with_tool(() => {
    expect center.plan(keep).changes()
      == ["  Ali: joins A1 morning", "  Bea: moves from A1 afternoon to A1 morning"]
  })
}

test "the later promised family loses its seat, although the earlier one's would let more in"
    with scenarios {
  center = Center {
    classes: [a1_morning(2, 3), a2_morning(2, 3)],
    teachers: two_teachers,
    childcare: all_day_care(places: 3),
    learners: [
      learner("Bea", level: "A2", children: ["Sami", "Lina"]),
      learner("Dua", level: "A2", children: ["Sami"]),
      learner("Eli", children: ["Sami"]),
      learner("Cem"),
      learner("Ali", children: ["Sami"]),
      learner("Fay", level: "A2"),
    ],
  }

  keep = seats("A2 morning", ["Bea", "Dua"]) + seats("A1 morning", ["Eli", "Cem"])
  with_tool(() => {
    expect center.plan(keep).changes()
      == ["  Dua: loses the seat in A2 morning", "  Fay: joins A2 morning"]
  })
}

test "a newcomer may decide which promised learner moves" with scenarios {
  center = Center {
    classes: [a1_morning(2, 3), a1_afternoon(2, 3)],
    teachers: two_teachers,
    childcare: all_day_care(places: 1),
    learners: [
      learner("Ali"),
      learner("Bea", [morning, afternoon], children: ["Sami"]),
      learner("Cem", [morning, afternoon]),
      learner("Dua", [afternoon]),
      learner("Eli", [afternoon], children: ["Sami"]),
    ],
  }

  keep = seats("A1 morning", ["Ali"]) + seats("A1 afternoon", ["Bea", "Cem", "Dua"])
  with_tool(() => {
    expect center.plan(keep).changes()
      == ["  Bea: moves from A1 afternoon to A1 morning", "  Eli: joins A1 afternoon"]

    without_eli = Center { ..center, learners: center.learners[..4] }
    expect without_eli.plan(keep).changes() == ["  Cem: moves from A1 afternoon to A1 morning"]
  })
}

test "a promised seat goes to save more of them, even if a newcomer gets its childcare"
    with scenarios {
  center = Center {
    classes: [a1_morning(2, 3), a2_morning(3, 3)],
    teachers: two_teachers,
    childcare: all_day_care(places: 1),
    learners: [
      learner("Ali", children: ["Sami"]),
      learner("Bea"),
      learner("Cem"),
      learner("Dua", level: "A2"),
      learner("Eli", level: "A2"),
      learner("Fay", level: "A2", children: ["Sami"]),
    ],
  }

  keep = seats("A1 morning", ["Ali", "Bea", "Cem"]) + seats("A2 morning", ["Dua", "Eli"])
  with_tool(() => {
    expect center.plan(keep).changes()
      == ["  Ali: loses the seat in A1 morning", "  Fay: joins A2 morning"]
  })
}
