// Draws centers for tests. The same seed always gives the same one.
import random
import ./center { Caregiver, Center, Child, Childcare, Class, Learner, Ratio, Teacher }
import ./hours { Hours, Span }
import ./samples { day, range_of }

// A random center only uses the first few hours of the week, and only whole ones.
const hour_count = 4

fn whole_hours(chosen: [Int]) -> Hours {
  Hours.of(chosen.map(hour => Span { start: hour * 60, end: hour * 60 + 60 }))
}

fn random_hours(edit rng: random.Rng, chance: F64) -> Hours {
  whole_hours(range_of(hour_count).filter(_ => rng.chance(chance)))
}

fn random_level(edit rng: random.Rng) -> Text {
  if rng.chance(0.7) { "A1" } else { "A2" }
}

fn random_class(edit rng: random.Rng, number: Int) -> Class {
  start = rng.below(hour_count)
  end = if start + 1 < hour_count and rng.chance(0.3) { start + 2 } else { start + 1 }
  min_size = rng.between(1, 3)
  Class {
    name: "class {number}",
    level: random_level(edit rng),
    hours: Hours.of([Span { start: start * 60, end: end * 60 }]),
    min_size,
    max_size: min_size + rng.below(3),
  }
}

fn random_learner(edit rng: random.Rng, number: Int, has_ties: Bool) -> Learner {
  child_count = if rng.chance(0.5) { 0 } else { rng.between(1, 2) }
  Learner {
    name: "learner {number}",
    level: random_level(edit rng),
    hours: random_hours(edit rng, 0.7),
    waiting_since: day(rng.below(if has_ties { 3 } else { 300 })),
    children: List.filled_by(child_count, at => Child { name: "child {at}", age: rng.below(8) }),
  }
}

fn random_caregivers(edit rng: random.Rng, count: Int) -> List<Caregiver> {
  List.filled_by(count, number => Caregiver {
    name: "caregiver {number}",
    hours: random_hours(edit rng, 0.85),
  })
}

pub fn random_center(seed: Int, class_count: Int, learner_count: Int) -> Center {
  var rng = random.new(seed)
  has_ties = rng.chance(0.3)
  teachers = List.filled_by(rng.between(1, class_count), number => Teacher {
    name: "teacher {number}",
    shifts: [random_hours(edit rng, 0.85)],
    levels: if rng.chance(0.2) { ["A1"] } else { [] },
  })

  caregivers = random_caregivers(edit rng, rng.between(1, 2))
  ratios: List<Ratio> = [
    Ratio { min_age: 0, max_age: 2, children_per_caregiver: 2 },
    Ratio { min_age: 3, max_age: 6, children_per_caregiver: 3 },
  ]

  Center {
    levels: ["A1", "A2"],
    classes: List.filled_by(class_count, number => random_class(edit rng, number)),
    teachers,
    childcare: Childcare { places: rng.between(1, 4), ratios, caregivers },
    learners: List.filled_by(learner_count, number => random_learner(edit rng, number, has_ties)),
  }
}

// Deals the hours out to two shifts, which may touch or interleave.
fn random_shifts(edit rng: random.Rng, hours: Hours) -> List<Hours> {
  shift_of_hour = List.filled_by(hour_count, _ => rng.below(2))
  shifts = List.filled_by(2, shift => {
    whole_hours(range_of(hour_count)
      .filter(hour => { shift_of_hour[hour] == shift and hours.has(hour * 60) }))
  })

  shifts.filter(shift => not shift.is_empty())
}

// Has what `random_center` lacks: teachers with two shifts, classes that meet twice a week, larger
// families, any number of caregivers up to three, and ratios that needn't rise with age.
pub fn varied_center(seed: Int, class_count: Int, learner_count: Int) -> Center {
  var center = random_center(seed, class_count, learner_count), rng = random.stream(seed, 1)
  center.teachers.truncate(3)
  for edit teacher in center.teachers {
    teacher.shifts = random_shifts(edit rng, teacher.shifts[0])
  }

  for edit class in center.classes {
    if rng.chance(0.3) {
      class.hours = class.hours.union(whole_hours([rng.below(hour_count)]))
    }
  }

  for edit learner in center.learners {
    if rng.chance(0.2) {
      learner.children.push(Child { name: "eldest", age: rng.between(3, 6) })
    }
  }

  center.childcare = Childcare {
    places: rng.below(10),
    ratios: [(0, 0), (1, 2), (3, 6)].map(((min_age, max_age)) => Ratio {
      min_age,
      max_age,
      children_per_caregiver: rng.between(1, 3 + min_age),
    }),
    caregivers: random_caregivers(edit rng, rng.below(4)),
  }

  center
}
