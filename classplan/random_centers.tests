// Draws centers for tests. The same seed always gives the same one.
import random
import ./center { Caregiver, Center, Child, Childcare, Class, Learner, Name, Ratio, Teacher }
import ./hours { Hours, Span }
import ./samples { any_time, day, evening, morning, range_of }

// A small center only uses the first few hours of the week, and only whole ones.
const hour_count = 4

fn whole_hours(chosen: [Int]) -> Hours {
  Hours.of(chosen.map(hour => Span { start: hour * 60, end: hour * 60 + 60 }))
}

fn random_hours(edit rng: random.Rng, chance: F64) -> Hours {
  whole_hours(range_of(hour_count).filter(_ => rng.chance(chance)))
}

fn random_level(edit rng: random.Rng) -> Text {
  if rng.chance(0.7) { "A1" } else { "A2" }
}

fn random_class(edit rng: random.Rng, number: Int) -> Class {
  start = rng.below(hour_count)
  end = if start + 1 < hour_count and rng.chance(0.3) { start + 2 } else { start + 1 }
  min_size = rng.between(1, 3)
  Class {
    name: "class {number}",
    level: random_level(edit rng),
    hours: Hours.of([Span { start: start * 60, end: end * 60 }]),
    min_size,
    max_size: min_size + rng.below(3),
  }
}

fn random_learner(edit rng: random.Rng, number: Int, has_ties: Bool) -> Learner {
  child_count = if rng.chance(0.5) { 0 } else { rng.between(1, 2) }
  Learner {
    name: "learner {number}",
    level: random_level(edit rng),
    hours: random_hours(edit rng, 0.7),
    waiting_since: day(rng.below(if has_ties { 3 } else { 300 })),
    children: List.filled_by(child_count, at => Child { name: "child {at}", age: rng.below(8) }),
  }
}

fn random_caregivers(edit rng: random.Rng, count: Int) -> List<Caregiver> {
  List.filled_by(count, number => Caregiver {
    name: "caregiver {number}",
    hours: random_hours(edit rng, 0.85),
  })
}

pub fn random_center(seed: Int, class_count: Int, learner_count: Int) -> Center {
  var rng = random.new(seed)
  has_ties = rng.chance(0.3)
  teachers = List.filled_by(rng.between(1, class_count), number => Teacher {
    name: "teacher {number}",
    shifts: [random_hours(edit rng, 0.85)],
    levels: if rng.chance(0.2) { ["A1"] } else { [] },
  })

  caregivers = random_caregivers(edit rng, rng.between(1, 2))
  ratios: List<Ratio> = [
    Ratio { min_age: 0, max_age: 2, children_per_caregiver: 2 },
    Ratio { min_age: 3, max_age: 6, children_per_caregiver: 3 },
  ]

  Center {
    levels: ["A1", "A2"],
    classes: List.filled_by(class_count, number => random_class(edit rng, number)),
    teachers,
    childcare: Childcare { places: rng.between(1, 4), ratios, caregivers },
    learners: List.filled_by(learner_count, number => random_learner(edit rng, number, has_ties)),
  }
}

// Deals the hours out to two shifts, which may touch or interleave.
fn random_shifts(edit rng: random.Rng, hours: Hours) -> List<Hours> {
  shift_of_hour = List.filled_by(hour_count, _ => rng.below(2))
  shifts = List.filled_by(2, shift => {
    whole_hours(range_of(hour_count)
      .filter(hour => { shift_of_hour[hour] == shift and hours.has(hour * 60) }))
  })

  shifts.filter(shift => not shift.is_empty())
}

// Has what `random_center` lacks: teachers with two shifts, classes that meet twice a week, larger
// families, any number of caregivers up to three, and ratios that needn't rise with age.
pub fn varied_center(seed: Int, class_count: Int, learner_count: Int) -> Center {
  var center = random_center(seed, class_count, learner_count), rng = random.stream(seed, 1)
  center.teachers.truncate(3)
  for edit teacher in center.teachers {
    teacher.shifts = random_shifts(edit rng, teacher.shifts[0])
  }

  for edit class in center.classes {
    if rng.chance(0.3) {
      class.hours = class.hours.union(whole_hours([rng.below(hour_count)]))
    }
  }

  for edit learner in center.learners {
    if rng.chance(0.2) {
      learner.children.push(Child { name: "eldest", age: rng.between(3, 6) })
    }
  }

  center.childcare = Childcare {
    places: rng.below(10),
    ratios: [(0, 0), (1, 2), (3, 6)].map(((min_age, max_age)) => Ratio {
      min_age,
      max_age,
      children_per_caregiver: rng.between(1, 3 + min_age),
    }),
    caregivers: random_caregivers(edit rng, rng.below(4)),
  }

  center
}

pub fn small_center(seed: Int, class_count: Int, learner_count: Int, is_varied: Bool) -> Center {
  if is_varied { return varied_center(seed, class_count, learner_count) }
  random_center(seed, class_count, learner_count)
}

// A small center in which most learners are parents, many could come at either time, and there's
// childcare for only some of them. In half of these, many have the same waiting date.
pub fn crowded_center(seed: Int) -> Center {
  var rng = random.new(seed)
  slots = [("A1", morning), ("A1", evening), ("A2", morning), ("A2", evening)]
  classes = rng.sample(slots, rng.between(2, 4)).map(((level, meets)) => {
    samples.class("{level} {meets}", meets, rng.between(1, 3), rng.between(3, 4), level)
  })

  date_count = if rng.chance(0.5) { rng.between(1, 3) } else { 300 }
  learners = List.filled_by(rng.between(5, 8), number => {
    class = classes[rng.below(classes.size)]
    samples.parent(
      "learner {number}",
      if rng.chance(0.6) { "{any_time}" } else { "{class.hours}" },
      since: rng.below(date_count),
      ages: List.filled_by(rng.below(3), _ => rng.between(2, 6)),
      class.level,
    )
  })

  var center = samples.center_of(classes, learners)
  center.teachers.truncate(rng.between(1, 4))
  center.childcare = samples.childcare(rng.between(2, 4), [any_time, morning][..rng.between(1, 2)])
  center
}

// A small center whose levels each have a class at the same times, and whose learners are nearly
// all free at each of them. So many sets of classes are alike, and many differ in just one detail.
pub fn uniform_center(seed: Int, learner_count: Int) -> Center {
  var rng = random.new(seed)
  times = ["Mon 08:00-10:00", "Mon 10:00-12:00", "Mon 09:00-11:00", "Mon 12:00-14:00"]
  chosen = rng.sample(times, rng.between(2, 3))
  levels = ordinary_levels[..rng.between(1, 2)]
  oddity = rng.float() * 0.3
  var classes = List<Class>()
  for level in levels {
    for meets in if levels.size == 1 { chosen + [chosen[0]] } else { copy chosen } {
      min_size = 1 + learner_count / 8 + Int(rng.chance(oddity))
      max_size = 2 + learner_count / 5 + Int(rng.chance(oddity))
      classes.push(samples.class("class {classes.size}", meets, min_size, max_size, level))
    }
  }

  date_count = if rng.chance(0.5) { rng.between(1, 3) } else { 300 }
  learners = List.filled_by(
    learner_count,
    number => samples.parent(
      "learner {number}",
      if rng.chance(oddity) { "{chosen[rng.below(chosen.size)]}" } else { "{any_time}" },
      since: rng.below(date_count),
      ages: List.filled_by(rng.below(3), _ => rng.between(1, 6)),
      levels[rng.below(levels.size)],
    ),
  )

  var center = samples.center_of(classes, learners)
  center.teachers.truncate(rng.between(2, 4))
  shifts = [any_time, if rng.chance(0.7) { any_time } else { "Mon 08:00-11:00" }]
  center.childcare = samples.childcare(rng.between(2, 6), shifts[..rng.between(1, 2)])
  center
}

const ordinary_levels: List<Name> = ["A1", "A2", "B1", "B2"]

const ordinary_times: List<Text> = [
  "Mon-Thu 08:30-11:30",
  "Mon-Thu 11:00-14:00",
  "Mon-Thu 14:30-17:30",
  "Mon,Wed 18:00-21:00",
]

// A center of a usual size: 160 learners, a third of them parents, 16 classes (four levels at four
// times, most of 12 to 20), six teachers' shifts and 12 childcare places.
pub fn ordinary_center(seed: Int, learner_count: Int = 160) -> Center {
  var rng = random.new(seed), classes = List<Class>()
  for level in ordinary_levels {
    for at, meets in ordinary_times {
      (min_size, max_size) = if rng.chance(0.8) { (12, 20) } else { (8, 14) }
      classes.push(samples.class("{level} at time {at}", meets, min_size, max_size, level))
    }
  }

  // Each teacher has a shift for one of the first two times, and one for one of the last two.
  teachers = List.filled_by(3, number => {
    early = if rng.chance(0.5) { "Mon-Fri 08:00-14:00" } else { "{ordinary_times[rng.below(2)]}" }
    late = if rng.chance(0.5) {
      "Mon-Fri 14:00-21:00"
    } else {
      "{ordinary_times[2 + rng.below(2)]}"
    }

    levels = if rng.chance(0.2) { copy ordinary_levels[..2] } else { [] }
    samples.teacher("teacher {number}", [early[..], late[..]], levels)
  })

  ratios: List<Ratio> = [
    Ratio { min_age: 0, max_age: 0, children_per_caregiver: 3 },
    Ratio { min_age: 1, max_age: 2, children_per_caregiver: 4 },
    Ratio { min_age: 3, max_age: 6, children_per_caregiver: 8 },
  ]

  caregivers = List.filled_by(rng.between(2, 3), number => Caregiver {
    name: "caregiver {number}",
    hours: samples.hours(
      if rng.chance(0.6) { "Mon-Fri 08:00-18:00" } else { "Mon-Fri 08:00-13:00" }
    ),
  })

  Center {
    levels: ordinary_levels,
    classes,
    teachers,
    childcare: Childcare { places: 12, ratios, caregivers },
    learners: List.filled_by(learner_count, number => ordinary_learner(edit rng, number)),
  }
}

fn ordinary_learner(edit rng: random.Rng, number: Int) -> Learner {
  child_count = if rng.chance(0.33) { rng.between(1, 3) } else { 0 }
  Learner {
    name: "learner {number}",
    level: ordinary_levels[rng.below(ordinary_levels.size)],
    hours: samples.hours(rng.sample(ordinary_times, rng.between(1, 3)).join("; ")),
    waiting_since: day(rng.below(300)),
    children: List.filled_by(child_count, at => Child { name: "child {at}", age: rng.below(8) }),
  }
}

// Makes anything from none to all of the learners urgent.
pub fn with_urgent(take center: Center, seed: Int) -> Center {
  var rng = random.stream(seed, 4)
  share = rng.float()
  for edit learner in center.learners { learner.urgent = rng.chance(share) }
  center
}

// The tests that can afford to are run on each kind.
pub type Kind = plain | varied | urgent | ordinary

pub fn center_of_kind(kind: Kind, seed: Int) -> Center {
  match kind {
    :plain => random_center(seed, class_count: 6, learner_count: 16)
    :varied => varied_center(seed, class_count: 6, learner_count: 16)
    :urgent => with_urgent(center_of_kind(:varied, seed), seed)
    :ordinary => ordinary_center(seed)
  }
}

// Adds classes that suit nobody, until there are 17. Then only the search in steps is used.
pub fn past_the_limit(center: Center) -> Center {
  unwanted = range_of(17 - center.classes.size)
    .map(at => samples.class("unwanted {at}", "Sun 09:00-12:00", 1, 9))
  Center { ..center, classes: center.classes + unwanted }
}
