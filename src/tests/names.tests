// Which names are one person, and how names are printed.
import server/scenarios
import /src/main { example_plan, run_changed_example, with_tool }
import ./harness {
  Center, Childcare, caregiver, class, in_turn, learner, morning, refusal, saved, seats, teacher,
}

const same_names: List<(Str, Str)> = [
  ("Ali Hassan", "Ali  Hassan"),
  ("Ayşe Yılmaz", "AYŞE YILMAZ"),
  ("Demir", "DEMİR"),
  ("İpek", "ipek"),
  ("Sa’id", "Sa'id"),
  ("Cem\u{200f}", "Cem"),
]

test "two spellings of one name don't get two seats" with scenarios {
  (first, second) = each(same_names)
  learners = [learner(first, children: each([], ["Sami"]), since: 1), learner(second, since: 2)]
  with_tool(() => {
    expect Center { learners }.run()
      == refusal("\"{second}\" is listed twice: remove one, or add a number to the name")
  })
}

test "a promise counts however the name is spelled, and it's saved as in the center"
    with scenarios {
  (entered, promised) = each(same_names)
  center = Center { learners: in_turn(["Ali", "Bea", entered]) }
  keep = seats("M", [promised])
  with_tool(() => {
    plan = center.plan(keep)
    expect plan.changes() == ["  Ali: joins M"] and plan.waiting_names() == "Bea"

    expect center.plan(keep, "--save seats.json") == plan
    expect saved("seats.json") == seats("M", ["Ali", entered])
  })
}

test "other apostrophes and other ways to write an umlaut are other people" with scenarios {
  center = Center {
    classes: [class("M", morning, 1, 5)],
    learners: in_turn(["Sa'id", "Sa\u{2018}id", "Said", "Müller", "Mueller"]),
  }

  with_tool(() => {
    expect center.plan().class_lists() == "M: Sa'id Sa\u{2018}id Said Müller Mueller"
  })
}

test "other accents still count, and direction marks aren't printed" with scenarios {
  names = ["Müller", "Muller", "Ayşe", "Ayse", "\u{202b}أمينة\u{202c}", "Cem\u{200f}"]
  center = Center { classes: [class("M", morning, 7, 7)], learners: in_turn(names) }
  with_tool(() => {
    plan = center.plan()
    expect plan.closed()[1..] == [
      "  1 learner short of its minimum of 7.",
      "  Ready to join: Müller, Muller, Ayşe, Ayse, أمينة, Cem",
    ]
    expect plan.text.chars.all(
      char => char is not '\u{fffd}' | '\u{202b}' | '\u{202c}' | '\u{200f}'
    )
  })
}

test "a name with nothing visible is blank" with scenarios {
  name = each("\u{200f}", " \u{202b}\u{a0}\u{202c}", "\u{200b}\u{feff}")
  with_tool(() => {
    expect Center { learners: in_turn([name]) }.run()
      == refusal(`"learners[0].name": can't be blank`)
  })
}

test "a teacher can't mind a child during her class, however her name is spelled" with scenarios {
  (teaching, minding) = each(("Frau Weber", "frau weber"), ("Frau Yılmaz", "FRAU YILMAZ"))
  center = Center {
    teachers: [teacher(teaching, [morning])],
    childcare: Childcare { caregivers: [caregiver(minding, [morning])] },
    learners: [learner("Ali", children: ["Sami"]), learner("Bea"), learner("Cem")],
  }

  with_tool(() => {
    expect center.run() == refusal("\"{teaching}\" is both a teacher and a caregiver, {advice}")
  })
}

const advice = "with hours that overlap: separate the hours, or add a number to the name"

test "a learner may help in the childcare, but only at other hours" with scenarios {
  with_tool(() => {
    var center = Center { learners: [learner("Ali", children: ["Sami"]), learner("Bea")] }
    center.childcare.caregivers.push(caregiver("Bea", ["Mon 12:00-16:00"]))
    plan = center.plan()
    expect plan.text.contains("  Ali  since 2026-03-01  with 1 child\n  Bea  since 2026-03-02\n")
    expect plan.care_lists() == [morning, "  Sami  age 3  child of Ali  with C"]

    center.childcare.caregivers[1].hours = "Mon 11:59-16:00"
    expect center.run() == refusal("\"Bea\" is both a learner and a caregiver, {advice}")
  })
}

test "a name can't forge a line or control the terminal" with scenarios {
  name = each("Omar Saleh", "Amina Haddad", "Frau Weber", "Frau Lorenz", "A1 morning", "Lina")
  with_tool(() => {
    output = run_changed_example(name, `X\n\u001b[2J`).stdout
    expect output.lines().size == example_plan.lines().size and not output.contains("\u{1b}")
  })
}

test "a name in the promises can't forge a line or control the terminal" with scenarios {
  center = Center { learners: in_turn(["Ali", "Bea"]) }
  with_tool(() => {
    plan = center.plan(keep: seats("X\n\u{1b}[2J", ["Y\n\u{1b}[2J"]))
    expect plan.changes().size == 3 and not plan.text.contains("\u{1b}")
  })
}
