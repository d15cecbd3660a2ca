// Short ways for tests to describe a center.
import time
import ./center { Caregiver, Center, Child, Childcare, Class, Learner, Name, Ratio, Teacher }
import ./hours { Hours }

pub const morning = "Mon-Thu 09:00-12:00"
pub const noon = "Mon-Thu 13:00-16:00"
pub const evening = "Mon-Thu 17:00-20:00"
pub const any_time = "Mon-Sun 00:00-24:00"

pub fn range_of(size: Int) -> List<Int> { List.filled_by(size, at => at) }

pub fn hours(text: Str) -> Hours { Hours.read(text) else panic("the test's hours are valid") }

// Returns the date that many days into 2026.
pub fn day(number: Int) -> time.Date {
  time.Date { year: 2026, month: 1, day: 1 }.plus_days(number) else panic("that's a date")
}

pub fn class(name: Str, meets: Str, min_size: Int, max_size: Int, level: Str = "A1") -> Class {
  Class { name, level, hours: hours(meets), min_size, max_size }
}

pub fn learner(name: Str, free: Str, since: Int, level: Str = "A1") -> Learner {
  Learner { name, level, hours: hours(free), waiting_since: day(since) }
}

// The children are called a, b, c and so on.
pub fn parent(name: Str, free: Str, since: Int, ages: [Int], level: Str = "A1") -> Learner {
  children = List.filled_by(ages.size, at => Child { name: "abcdefgh"[at..at + 1], age: ages[at] })
  Learner { ..learner(name, free, since, level), children }
}

pub fn urgent(take learner: Learner) -> Learner { Learner { ..learner, urgent: true } }

// A caregiver takes 2 children under three, or 4 of three to six. There's one for each of `shifts`.
pub fn childcare(places: Int, shifts: [Str]) -> Childcare {
  ratios: List<Ratio> = [
    Ratio { min_age: 0, max_age: 2, children_per_caregiver: 2 },
    Ratio { min_age: 3, max_age: 6, children_per_caregiver: 4 },
  ]

  caregivers = List.filled_by(shifts.size, at => Caregiver {
    name: "caregiver {at}",
    hours: hours(shifts[at]),
  })

  Childcare { places, ratios, caregivers }
}

pub fn teacher(name: Str, shifts: [Str], take levels: List<Name> = []) -> Teacher {
  Teacher { name, shifts: shifts.map(shift => hours(shift)), levels }
}

// Returns a center that has a teacher for every class.
pub fn center_of(take classes: List<Class>, take learners: List<Learner>) -> Center {
  teachers = List.filled_by(classes.size, number => teacher("teacher {number}", [any_time]))
  Center { levels: ["A1", "A2", "B1"], classes, teachers, learners }
}
