import ../samples { any_time, center_of, class, evening, learner, morning }

test "a seat that's left for a class that opens last goes to someone who waits" {
  center = center_of(
    [class("early", morning, 1, 2), class("late", evening, 1, 2)],
    [learner("Amal", any_time, 0), learner("Bilal", morning, 1), learner("Chaya", morning, 2)],
  )

  term = Term.new(center)
  var roster = settling.settle(term, [0])
  expect open_one_more(edit roster, [1], Staffing.new(center))
  expect roster.class_of == [1, 0, 0]
}
