import ../center { Center, Class, Learner }
import ../samples { any_time, center_of, childcare, class, evening, learner, morning, noon, parent }

// Offers every class, and describes the outcome, as in "early: Amal Bilal; late: Chaya".
fn outcome(center: Center) -> Text {
  term = Term.new(center)
  roster = settle(term, List.filled_by(term.classes.size, class => class))
  lists = roster.offered.map(class => {
    names = roster.members[class].sorted().map(learner => term.queue[learner].name)
    "{term.classes[class].name}: {names.join(" ")}"
  })

  lists.join("; ")
}

test "the longest wait goes first, and a tie goes to whoever was entered first" {
  learners = [
    learner("Dara", morning, 9),
    learner("Chaya", morning, 5),
    learner("Bilal", morning, 5),
    learner("Amal", morning, 1),
  ]

  expect outcome(center_of([class("early", morning, 1, 2)], learners)) == "early: Amal Chaya"
}

test "a free seat isn't given to the wrong level or the wrong hours" {
  learners = [
    learner("Amal", morning, 0, "A2"),
    learner("Bilal", evening, 1),
    learner("Chaya", morning, 2),
  ]
  expect outcome(center_of([class("early", morning, 1, 3)], learners)) == "early: Chaya"
}

test "flexible learners are moved along to make room" {
  classes = [class("early", morning, 1, 1), class("noon", noon, 1, 1), class("late", evening, 1, 1)]
  learners = [
    learner("Amal", "{morning}; {noon}", 0),
    learner("Bilal", "{noon}; {evening}", 1),
    learner("Chaya", morning, 2),
    learner("Dara", any_time, 3),
  ]

  expect outcome(center_of(classes, learners)) == "early: Chaya; noon: Amal; late: Bilal"
}

test "a class that's short is topped up from one with learners to spare" {
  classes = [class("early", morning, 2, 3), class("late", evening, 2, 3)]
  learners = ["Amal", "Bilal", "Chaya", "Dara"].map(name => learner(name, any_time, 0))
  expect outcome(center_of(classes, learners)) == "early: Bilal Chaya; late: Amal Dara"
}

test "a spare learner can be passed along a chain of classes" {
  classes = [class("early", morning, 1, 2), class("noon", noon, 1, 2), class("late", evening, 1, 2)]
  learners = [
    learner("Amal", morning, 0),
    learner("Bilal", "{morning}; {noon}", 1),
    learner("Chaya", "{noon}; {evening}", 2),
  ]

  expect outcome(center_of(classes, learners)) == "early: Amal; noon: Bilal; late: Chaya"
}

test "the learners of a withdrawn class get their alternative, which then opens" {
  classes = [class("early", morning, 4, 9), class("late", evening, 2, 9)]
  learners = [
    learner("Amal", morning, 0),
    learner("Bilal", any_time, 1),
    learner("Chaya", evening, 2),
  ]
  expect outcome(center_of(classes, learners)) == "late: Bilal Chaya"
}

test "a class is withdrawn and not filled from another level" {
  learners = [learner("Amal", morning, 0), learner("Bilal", morning, 1, "A2")]
  expect outcome(center_of([class("early", morning, 2, 9)], learners)) == ""
}

fn with_care(places: Int, take classes: List<Class>, take learners: List<Learner>) -> Center {
  Center { ..center_of(classes, learners), childcare: childcare(places, [any_time]) }
}

test "a parent waits unless all their children fit, and the next in line goes ahead" {
  learners = [
    parent("Amal", morning, 0, [3, 4, 5]),
    parent("Bilal", morning, 1, [3, 9]),
    parent("Chaya", morning, 2, [3, 4]),
    learner("Dara", morning, 3),
  ]

  expect outcome(with_care(2, [class("early", morning, 1, 9)], learners)) == "early: Chaya Dara"
}

test "a flexible parent is moved to free childcare for another level" {
  classes = [
    class("early", morning, 1, 9),
    class("late", evening, 1, 9),
    class("B1", morning, 1, 9, "B1"),
  ]
  learners = [
    parent("Amal", any_time, 0, [3]),
    parent("Bilal", morning, 1, [3], "B1"),
    parent("Chaya", morning, 2, [3]),
    learner("Dara", morning, 3),
    learner("Emre", evening, 4),
  ]

  expect outcome(with_care(1, classes, learners)) == "early: Dara; late: Amal Emre; B1: Bilal"
}

test "a withdrawn class gives its childcare back" {
  classes = [class("early", morning, 3, 9), class("B1", morning, 1, 9, "B1")]
  learners = [parent("Amal", morning, 0, [3]), parent("Bilal", morning, 1, [3], "B1")]
  expect outcome(with_care(1, classes, learners)) == "B1: Bilal"
}

test "a large family doesn't close a class that it couldn't have attended" {
  learners = [
    parent("Amal", morning, 0, [3, 4]),
    parent("Bilal", morning, 1, [3]),
    parent("Chaya", morning, 2, [3]),
  ]

  expect outcome(with_care(2, [class("early", morning, 2, 9)], learners)) == "early: Bilal Chaya"
  expect outcome(with_care(2, [class("early", morning, 1, 9)], learners)) == "early: Amal"
}

test "after the minimum is met, the longest waits still get the seats" {
  learners = [
    parent("Amal", morning, 0, [3, 4, 5]),
    parent("Bilal", morning, 1, [3, 4]),
    parent("Chaya", morning, 2, [3]),
    parent("Dara", morning, 3, [3]),
  ]

  expect outcome(with_care(3, [class("early", morning, 2, 2)], learners)) == "early: Bilal Chaya"
}
