import ./center { Teacher }
import ./samples { any_time, center_of, class, evening, morning, teacher }

fn staffing_of(take teachers: List<Teacher>) -> Staffing {
  classes = [
    class("early A1", morning, 1, 9),
    class("early B1", morning, 1, 9, "B1"),
    class("late A1", evening, 1, 9),
  ]

  Staffing.new(Center { ..center_of(classes, []), teachers })
}

test "a teacher takes one class in each shift" {
  expect staffing_of([teacher("Weber", [any_time])]).assign([0, 2]) is none

  two_shifts = staffing_of([teacher("Weber", [morning, evening])])
  expect two_shifts.assign([0, 2]) == [0, 0]
  expect two_shifts.assign([0, 1]) is none
}

test "the only teacher for a level is kept for it" {
  staffing = staffing_of([teacher("Weber", [morning]), teacher("Kaya", [morning], ["A1"])])
  expect staffing.assign([0, 1]) == [1, 0]
}

test "a shift has to cover the whole class" {
  expect not staffing_of([teacher("Weber", ["Mon-Wed 09:00-12:00"])]).can_teach([0])
}

test "no classes need no teachers" { expect staffing_of([]).can_teach([]) }
