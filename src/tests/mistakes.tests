// Centers and promised seats that are refused, and what staff are told.
import json
import server/scenarios { CommandResult, read_file, run_command, write_file }
import /src/main { run_changed_example, with_tool }
import ./harness {
  Center, Ratio, class, in_turn, learner, morning, refusal, seats, teacher, urgent,
}

test "a mistake is explained, and no plan is printed" with scenarios {
  with_tool(() => {
    expect run_changed_example(`"children"`, `"childs"`)
      == refusal(`"learners[0].childs": line 26: the name at column 108 isn't allowed here`)
    expect run_changed_example("2026-03-20", "2026-02-30")
      == refusal(`"learners[1].waiting_since": must be a date, such as 2026-01-02`)
    expect run_changed_example("Mon-Fri 12:30-17:00", "afternoons") == refusal(
      `"learners[11].hours": must be days and times, such as Mon-Wed,Fri 09:00-12:15; Sat 10:00-13:00`
    )
    expect run_changed_example(`"min_size": 2`, `"min_size": 6`)
      == refusal(`"classes[5]": min_size is above max_size`)
    expect run_changed_example("Rojin Aslan", "Selam Berhe")
      == refusal(`"Selam Berhe" is listed twice: remove one, or add a number to the name`)
    expect run_command("missing.json") == CommandResult {
      exit_code: 2,
      stderr: "classplan: \"missing.json\": no such file or folder\n",
    }
  })
}

test "a center that contradicts itself is refused" with scenarios {
  learners = [learner("Ali")]
  var with_two_ratios = Center { learners }
  with_two_ratios.childcare.ratios.push(Ratio { min_age: 5, max_age: 9, children_per_caregiver: 8 })
  with_tool(() => {
    expect Center { levels: ["A1"], learners: [learner("Ali", level: "a1")] }.run()
      == refusal(`"Ali" has the level "a1", which isn't in levels`)
    expect Center { classes: [class("M", "", 1, 2)], learners }.run()
      == refusal(`the class "M" has no hours`)
    expect Center { teachers: [teacher("T", [morning, "Mon 11:00-14:00"])], learners }.run()
      == refusal(`the teacher "T" has shifts that overlap`)
    expect with_two_ratios.run() == refusal("two caregiver ratios cover the age 5")
  })
}

test "urgent can only be true or false" with scenarios {
  value = each(`"yes"`, `"true"`, `""`, "1", "0", "null", "[]", `{}`)
  reason = if value == "null" { "is null" } else { "must be true or false" }
  center = Center { learners: [learner("Ali"), learner("Bea"), urgent(learner("Cem"), value)] }
  with_tool(() => {
    expect center.run() == refusal("\"learners[2].urgent\": {reason}")
  })
}

test "an unknown field is named, wherever it is in the center" with scenarios {
  (neighbor, place) = each(
    (`"levels"`, ""),
    (`"min_size"`, "classes[0]."),
    (`"shifts"`, "teachers[0]."),
    (`"places"`, "childcare."),
    (`"min_age"`, "childcare.ratios[0]."),
    (`"name":"C"`, "childcare.caregivers[0]."),
    (`"name":"Cem"`, "learners[2]."),
    (`"age"`, "learners[0].children[0]."),
  )
  (typed, name) = each(("kids", "kids"), ("Größe 2", "Größe 2"), (`Gr\u00f6\u00dfe`, "Größe"))
  center = Center { learners: [learner("Ali", children: ["Sami"]), learner("Bea"), learner("Cem")] }
  input = json.encode(center).replace(neighbor, "\"{typed}\": [], {neighbor}")
  with_tool(() => {
    result = run_command("-", input)
    expect result.exit_code == 1 and result.stdout == ""
    expect result.stderr.starts_with("classplan: \"{place}{name}\": line ")
  })
}

test "a field that's nearly right gets a suggestion" with scenarios {
  with_tool(() => {
    expect run_changed_example(`"children"`, `"childern"`).stderr
      .ends_with(": line 26: childern isn't allowed here. Did you mean children?\n")
  })
}

test "an unknown field can't forge a line or control the terminal" with scenarios {
  with_tool(() => {
    message = run_changed_example(`"children"`, `"X\n\u001b[2J\u202e"`).stderr
    expect message.lines().size == 1 and message.bytes.is_ascii() and not message.contains("\u{1b}")
  })
}

test "an unknown field in the promised seats is named" with scenarios {
  with_tool(() => {
    write_file("promised.json", `[{"learner": "Cem", "class": "M", "phone": "1"}]`)
    expect run_command("center.json --keep promised.json") == refusal(
      `in the promised seats, "[0].phone": line 1: the name at column 35 isn't allowed here`
    )
  })
}

test "promises with a learner twice or of the wrong form are refused, and nothing is saved"
    with scenarios {
  center = Center { learners: in_turn(["Ali", "Bea"]) }
  options = "--keep promised.json --save seats.json"
  with_tool(() => {
    expect center.run(options: options) == CommandResult {
      exit_code: 2,
      stderr: "classplan: \"promised.json\": no such file or folder\n",
    }

    expect center.run(keep: seats("M", ["Bea", "bea"]), options: "--save seats.json")
      == refusal(`"Bea" is listed twice in the promised seats: remove one`)

    for text in [
      "",
      "null",
      `{"learner": "Bea", "class": "M"}`,
      `[{"learner": "Bea"}]`,
      `[{"learner": " ", "class": "M"}]`,
      `[{"learner": "\u200f", "class": "M"}]`,
      `[{"learner": "Bea", "class": 1}]`,
      `[{"learner": "Bea", "class": "M", "level": "A1"}]`,
    ] {
      write_file("promised.json", text)
      result = center.run(options: options)
      expect result.exit_code == 1 and result.stdout == ""
      expect result.stderr.starts_with("classplan: in the promised seats, ")
    }

    expect read_file("seats.json") is none
  })
}
