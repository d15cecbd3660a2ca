import ./center { Center }
import ./samples { any_time, center_of, class, evening, learner, morning }
import ./term { Term }

// Offers every class, and describes the outcome, as in "early: Amal Bilal; late: Chaya".
fn outcome(center: Center) -> Text {
  term = Term.new(center)
  var roster = Roster.new(term, List.filled_by(term.classes.size, class => class))
  seat_by_priority(edit roster)
  lists = roster.offered.map(class => {
    names = roster.members[class].sorted().map(learner => term.queue[learner].name)
    "{term.classes[class].name}: {names.join(" ")}"
  })

  lists.join("; ")
}

test "the longest wait goes first, and a tie goes to whoever was entered first" {
  learners = [
    learner("Dara", morning, 9),
    learner("Chaya", morning, 5),
    learner("Bilal", morning, 5),
    learner("Amal", morning, 1),
  ]

  expect outcome(center_of([class("early", morning, 1, 2)], learners)) == "early: Amal Chaya"
}

test "a free seat isn't given to the wrong level or the wrong hours" {
  learners = [
    learner("Amal", morning, 0, "A2"),
    learner("Bilal", evening, 1),
    learner("Chaya", morning, 2),
  ]
  expect outcome(center_of([class("early", morning, 1, 3)], learners)) == "early: Chaya"
}

test "flexible learners are moved along to make room" {
  noon = "Mon-Thu 13:00-16:00"
  classes = [class("early", morning, 1, 1), class("noon", noon, 1, 1), class("late", evening, 1, 1)]
  learners = [
    learner("Amal", "{morning}; {noon}", 0),
    learner("Bilal", "{noon}; {evening}", 1),
    learner("Chaya", morning, 2),
    learner("Dara", any_time, 3),
  ]

  expect outcome(center_of(classes, learners)) == "early: Chaya; noon: Amal; late: Bilal"
}
