// A slow and obvious model of the rules, for small random centers. It calls none of the planner.
import random
import ./center { Caregiver, Center, Child, Childcare, Class, Learner, Ratio, Teacher }
import ./hours { Hours, Span }
import ./plan { Plan }
import ./samples { day }

// A random center only uses the first few hours of the week, and only whole ones.
const hour_count = 4

fn random_hours(edit rng: random.Rng, chance: F64) -> Hours {
  chosen = List.filled_by(hour_count, hour => hour).filter(_ => rng.chance(chance))
  Hours.of(chosen.map(hour => Span { start: hour * 60, end: hour * 60 + 60 }))
}

fn random_level(edit rng: random.Rng) -> Text {
  if rng.chance(0.7) { "A1" } else { "A2" }
}

fn random_class(edit rng: random.Rng, number: Int) -> Class {
  start = rng.below(hour_count)
  end = if start + 1 < hour_count and rng.chance(0.3) { start + 2 } else { start + 1 }
  min_size = rng.between(1, 3)
  Class {
    name: "class {number}",
    level: random_level(edit rng),
    hours: Hours.of([Span { start: start * 60, end: end * 60 }]),
    min_size,
    max_size: min_size + rng.below(3),
  }
}

fn random_learner(edit rng: random.Rng, number: Int, has_ties: Bool) -> Learner {
  child_count = if rng.chance(0.5) { 0 } else { rng.between(1, 2) }
  Learner {
    name: "learner {number}",
    level: random_level(edit rng),
    hours: random_hours(edit rng, 0.7),
    waiting_since: day(rng.below(if has_ties { 3 } else { 300 })),
    children: List.filled_by(child_count, at => Child { name: "child {at}", age: rng.below(8) }),
  }
}

pub fn random_center(seed: Int, class_count: Int, learner_count: Int) -> Center {
  var rng = random.new(seed)
  has_ties = rng.chance(0.3)
  teachers = List.filled_by(rng.between(1, class_count), number => Teacher {
    name: "teacher {number}",
    shifts: [random_hours(edit rng, 0.85)],
    levels: if rng.chance(0.2) { ["A1"] } else { [] },
  })

  caregivers = List.filled_by(rng.between(1, 2), number => Caregiver {
    name: "caregiver {number}",
    hours: random_hours(edit rng, 0.85),
  })

  ratios: List<Ratio> = [
    Ratio { min_age: 0, max_age: 2, children_per_caregiver: 2 },
    Ratio { min_age: 3, max_age: 6, children_per_caregiver: 3 },
  ]

  Center {
    levels: ["A1", "A2"],
    classes: List.filled_by(class_count, number => random_class(edit rng, number)),
    teachers,
    childcare: Childcare { places: rng.between(1, 4), ratios, caregivers },
    learners: List.filled_by(learner_count, number => random_learner(edit rng, number, has_ties)),
  }
}

// For each learner in the order that they were entered, the position of their class.
pub type Seats = List<Int?>

pub fn seats_in(center: Center, plan: Plan) -> Seats {
  center.learners.map(learner => {
    list = try plan.open.first_where(each => each.learners.has(learner))
    Int(try center.classes.find(list.class))
  })
}

fn lies_within(inner: Hours, outer: Hours) -> Bool {
  every hour in 0..hour_count { outer.has(hour * 60) or not inner.has(hour * 60) }
}

pub fn can_attend(learner: Learner, class: Class) -> Bool {
  learner.level == class.level and lies_within(class.hours, learner.hours)
}

// Says whether these seats keep the rules on sizes, childcare and teachers.
pub fn is_allowed(center: Center, seats: Seats) -> Bool {
  var open = List<Class>()
  for at, class in center.classes {
    size = seats.count(seat => seat == at)
    if size == 0 { continue }
    if size < class.min_size or size > class.max_size { return false }
    open.push(class)
  }

  (every hour in 0..hour_count { has_care(center, seats, hour * 60) })
    and can_teach(open, center.teachers)
}

fn has_care(center: Center, seats: Seats, minute: Int) -> Bool {
  var children = List<Child>()
  for at, seat in seats {
    if seat is some(class) and center.classes[class].hours.has(minute) {
      children.extend(center.learners[at].children)
    }
  }

  if children.size > center.childcare.places or children.any(child => child.age > 6) {
    return false
  }

  // A caregiver takes any two children, or three who are all at least three years old.
  on_duty = center.childcare.caregivers.count(caregiver => caregiver.hours.has(minute))
  children.size <= 2 * on_duty + min(on_duty, children.count(child => child.age >= 3) / 3)
}

fn can_teach(classes: [Class], teachers: [Teacher]) -> Bool {
  class = classes.first() else return true
  for at, teacher in teachers {
    knows_level = teacher.levels.is_empty() or teacher.levels.has(class.level)
    if knows_level
        and lies_within(class.hours, teacher.shifts[0])
        and can_teach(classes[1..], teachers[..at] + teachers[at + 1..]) {
      return true
    }
  }

  false
}

// Returns the waiting dates of those who have a seat, as a list that's smaller for a better plan.
pub fn merit(center: Center, seats: Seats) -> List<Int> {
  days = List.filled_by(seats.size, at => {
    if seats[at] is none { Int.max_value() } else { center.learners[at].waiting_since.day_number() }
  })

  days.sorted()
}

// Tries every way of seating the learners who come after those in `seats`.
pub fn best_merit(center: Center, edit seats: Seats) -> List<Int>? {
  learner = center.learners.get(seats.size) else {
    return if is_allowed(center, seats) { merit(center, seats) } else { none }
  }

  var choices: Seats = [none], merits = List<List<Int>>()
  for at, class in center.classes {
    if can_attend(learner, class) { choices.push(at) }
  }

  for choice in choices {
    seats.push(choice)
    if best_merit(center, edit seats) is some(found) { merits.push(found) }
    _ = seats.pop()
  }

  merits.sorted().first()
}
