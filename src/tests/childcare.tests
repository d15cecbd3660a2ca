// Who gets the childcare when families compete for it, and how it's listed.
import server/scenarios
import /src/main { with_tool }
import ./harness {
  Center, Childcare, a1_afternoon, a1_morning, a2_afternoon, a2_morning, afternoon, all_day_care,
  caregiver, learner, morning, two_teachers,
}

test "the longest wait keeps the childcare that two later families could share" with scenarios {
  center = Center {
    classes: [a1_morning(2, 3)],
    teachers: two_teachers,
    childcare: all_day_care(places: 2),
    learners: [
      learner("Ali", children: ["Sami", "Lina"]),
      learner("Bea", children: ["Sami"]),
      learner("Cem", children: ["Sami"]),
      learner("Dua"),
    ],
  }

  with_tool(() => { expect center.plan().class_lists() == "A1 morning: Ali Dua" })
}

test "of two families with the same date, the one that was entered first has the childcare"
    with scenarios {
  (first, second) = each(("Bea", "Cem"), ("Cem", "Bea"))
  center = Center {
    classes: [a1_morning(2, 3)],
    childcare: Childcare { places: 1 },
    learners: [
      learner("Ali"),
      learner(first, children: ["Sami"], since: 2),
      learner(second, children: ["Lina"], since: 2),
    ],
  }

  with_tool(() => {
    expect center.plan().class_lists() == "A1 morning: Ali {first}"
  })
}

test "a family doesn't wait while two others could open a class at another time" with scenarios {
  center = Center {
    classes: [a1_morning(2, 3), a1_afternoon(2, 3)],
    teachers: two_teachers,
    childcare: all_day_care(places: 2),
    learners: [
      learner("Ali"),
      learner("Bea", [morning, afternoon], children: ["Sami"]),
      learner("Cem", [morning, afternoon], children: ["Sami"]),
      learner("Dua", [morning, afternoon], children: ["Sami", "Lina"]),
    ],
  }

  with_tool(() => {
    expect center.plan().class_lists() == "A1 morning: Ali Dua; A1 afternoon: Bea Cem"
  })
}

test "a family doesn't wait while two others could trade classes" with scenarios {
  center = Center {
    classes: [a1_morning(2, 3), a1_afternoon(2, 3)],
    teachers: two_teachers,
    childcare: all_day_care(places: 2),
    learners: [
      learner("Ali", [morning, afternoon], children: ["Sami", "Lina"]),
      learner("Bea", [morning, afternoon], children: ["Sami"]),
      learner("Cem", [morning, afternoon]),
      learner("Dua"),
      learner("Eli", children: ["Sami"]),
    ],
  }

  with_tool(() => {
    expect center.plan().class_lists() == "A1 morning: Bea Dua Eli; A1 afternoon: Ali Cem"
  })
}

test "a later family doesn't get the childcare that two moves would free for an earlier one"
    with scenarios {
  center = Center {
    classes: [a1_morning(2, 3), a1_afternoon(2, 3)],
    teachers: two_teachers,
    childcare: all_day_care(places: 2),
    learners: [
      learner("Ali", [morning, afternoon], children: ["Sami"]),
      learner("Bea", [morning, afternoon], children: ["Sami"]),
      learner("Cem", children: ["Sami", "Lina"]),
      learner("Dua"),
      learner("Eli", [morning, afternoon], children: ["Sami"]),
    ],
  }

  with_tool(() => {
    expect center.plan().class_lists() == "A1 morning: Cem Dua; A1 afternoon: Ali Bea"
  })
}

test "a class opens if only the smaller families can bring it to its minimum" with scenarios {
  center = Center {
    classes: [a1_morning(2, 3), a1_afternoon(3, 3)],
    teachers: two_teachers,
    childcare: all_day_care(places: 2),
    learners: [
      learner("Ali", [morning, afternoon], children: ["Sami"]),
      learner("Bea"),
      learner("Cem", [morning, afternoon], children: ["Sami", "Lina"]),
      learner("Dua", [afternoon]),
      learner("Eli", [morning, afternoon], children: ["Sami"]),
    ],
  }

  with_tool(() => {
    expect center.plan().class_lists() == "A1 morning: Bea Cem; A1 afternoon: Ali Dua Eli"
  })
}

test "families are arranged so that another level's class has the childcare to open"
    with scenarios {
  center = Center {
    classes: [a1_morning(2, 3), a1_afternoon(2, 3), a2_morning(2, 3)],
    teachers: two_teachers,
    childcare: all_day_care(places: 3),
    learners: [
      learner("Ali", [morning, afternoon], children: ["Sami"]),
      learner("Bea", [morning, afternoon], children: ["Sami", "Lina"]),
      learner("Cem", [afternoon], children: ["Sami", "Lina"]),
      learner("Dua", level: "A2"),
      learner("Eli"),
      learner("Fay", [morning, afternoon], children: ["Sami"]),
      learner("Gul", [morning, afternoon], level: "A2", children: ["Sami"]),
    ],
  }

  with_tool(() => {
    expect center.plan().class_lists()
      == "A1 morning: Bea Eli; A1 afternoon: Ali Cem; A2 morning: Dua Gul"
  })
}

test "families are arranged for a longer wait, even if fewer are placed" with scenarios {
  center = Center {
    classes: [a1_afternoon(2, 3), a2_morning(2, 3), a2_afternoon(2, 3)],
    teachers: two_teachers,
    childcare: all_day_care(places: 4),
    learners: [
      learner("Ali", [morning, afternoon], level: "A2", children: ["Sami"]),
      learner("Bea", [afternoon], level: "A2"),
      learner("Cem", level: "A2", children: ["Sami", "Lina"]),
      learner("Dua", [afternoon], level: "A2", children: ["Sami"]),
      learner("Eli", [morning, afternoon], children: ["Sami", "Lina"]),
      learner("Fay", [morning, afternoon], level: "A2", children: ["Sami", "Lina"]),
      learner("Gul", [morning, afternoon], children: ["Sami"]),
      learner("Hal", [morning, afternoon], children: ["Sami"]),
    ],
  }

  with_tool(() => {
    expect center.plan().class_lists()
      == "A1 afternoon: Eli Gul; A2 morning: Ali Cem; A2 afternoon: Bea Dua"
  })
}

test "caregivers may hand a child over during a class" with scenarios {
  caregivers = [caregiver("C", ["Mon 09:00-10:30"]), caregiver("D", ["Mon 10:30-12:00"])]
  center = Center {
    childcare: Childcare { caregivers },
    learners: [learner("Ali", children: ["Lina"])],
  }

  with_tool(() => {
    plan = center.plan()
    expect plan.class_lists() == "M: Ali"
    expect plan.care_lists() == [
      "Mon 09:00-10:30",
      "  Lina  age 3  child of Ali  with C",
      "",
      "Mon 10:30-12:00",
      "  Lina  age 3  child of Ali  with D",
    ]
  })
}

test "a child of two learners is listed under each, and takes two places" with scenarios {
  learners = [
    learner("Ali", children: ["Lina"]),
    learner("Bea", children: ["Lina"]),
    learner("Cem"),
  ]
  with_tool(() => {
    two_places = Center { learners }.plan()
    expect two_places.class_lists() == "M: Ali Bea" and two_places.waiting_names() == "Cem"
    expect two_places.care_lists()
      == [morning, "  Lina  age 3  child of Ali  with C", "  Lina  age 3  child of Bea  with C"]

    one_place = Center { childcare: Childcare { places: 1 }, learners }.plan()
    expect one_place.class_lists() == "M: Ali Cem"
    expect one_place.reasons()
      == ["Bea: the open classes that suit them are full, and there isn't enough childcare"]
  })
}
