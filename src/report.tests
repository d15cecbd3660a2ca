// The claims end at the Plan, so these tests cover the last step to what staff read.
import classplan { Center }
import json

// The example has one childcare list, with one caregiver. This has all that the example lacks.
const busy_center: Str = embed "../test/samples/busy_center.json"
const busy_plan: Str = embed "../test/samples/busy_plan.txt"

fn printed(nearest: Int) -> Text {
  text(classplan.make_plan(json.decode_strict<Center>(busy_center)), nearest)
}

test "every childcare group, verdict and reason for waiting is printed" {
  expect printed(nearest: 9) == busy_plan
}

test "only classes that were left out are called not shown" {
  expect printed(nearest: 3) == busy_plan
  expect printed(nearest: 2).contains("Not shown: 1.")
  expect printed(nearest: 0).contains("FIRST\nNot shown: 3.")
}
