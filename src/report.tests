// The claims end at the Plan, so these tests cover the last step to what staff read.
import classplan { Center, Promise }
import json

// The example has one childcare list, with one caregiver. This has several of each.
const busy_center: Str = embed "../test/samples/busy_center.json"
const busy_plan: Str = embed "../test/samples/busy_plan.txt"

fn printed(nearest: Int) -> Text {
  to_keep = [Promise { learner: "Hana", class: "B2 early" }]
  text(classplan.make_plan(json.decode_strict<Center>(busy_center), to_keep), nearest)
}

test "every childcare group, verdict and reason for waiting is printed" {
  expect printed(nearest: 9) == busy_plan
  for obstacle in Obstacle.all { expect busy_plan.contains("  {explanation(obstacle)}\n") }
}

test "only classes that were left out are called not shown" {
  expect printed(nearest: 5) == busy_plan
  expect printed(nearest: 4).contains("Not shown: 1.")
  expect printed(nearest: 0).contains("FIRST\nNot shown: 5.")
}

// Puts a mark after a level, and after every name in the center and the promises, and prints the
// plan.
fn printed_with(mark: Str) -> Text {
  var center = json.decode_strict<Center>(busy_center.replace(`"A1"`, "\"A1{mark}\""))
  for edit class in center.classes { class.name = "{class.name}{mark}" }
  for edit teacher in center.teachers { teacher.name = "{teacher.name}{mark}" }
  for edit each in center.childcare.caregivers { each.name = "{each.name}{mark}" }
  for edit learner in center.learners {
    learner.name = "{learner.name}{mark}"
    for edit child in learner.children { child.name = "{child.name}{mark}" }
  }

  to_keep = ["Bilal", "Zoe"].map(name => Promise { learner: "{name}{mark}", class: "C1{mark}" })
  text(classplan.make_plan(center, to_keep), nearest: 9, shows_changes: true)
}

test "no direction mark changes what's printed" {
  for mark in "\u{61c}\u{200e}\u{200f}\u{202a}\u{202b}\u{202c}\u{202d}\u{202e}\u{2066}\u{2067}\u{2068}\u{2069}".chars {
    expect printed_with("{mark}") == printed_with("")
  }
}

test "a joiner is still printed, since Persian names are written with it" {
  expect printed_with("\u{200c}").contains("Bilal\u{200c}")
}
