// Short ways for tests to describe a center.
import time
import ./center { Center, Class, Learner, Name, Teacher }
import ./hours { Hours }

pub const morning = "Mon-Thu 09:00-12:00"
pub const noon = "Mon-Thu 13:00-16:00"
pub const evening = "Mon-Thu 17:00-20:00"
pub const any_time = "Mon-Sun 00:00-24:00"

pub fn hours(text: Str) -> Hours { Hours.read(text) else panic("the test's hours are valid") }

// Returns the date that many days into 2026.
pub fn day(number: Int) -> time.Date {
  time.Date { year: 2026, month: 1, day: 1 }.plus_days(number) else panic("that's a date")
}

pub fn class(name: Str, meets: Str, min_size: Int, max_size: Int, level: Str = "A1") -> Class {
  Class { name, level, hours: hours(meets), min_size, max_size }
}

pub fn learner(name: Str, free: Str, since: Int, level: Str = "A1") -> Learner {
  Learner { name, level, hours: hours(free), waiting_since: day(since) }
}

pub fn teacher(name: Str, shifts: [Str], take levels: List<Name> = []) -> Teacher {
  Teacher { name, shifts: shifts.map(shift => hours(shift)), levels }
}

// Returns a center that has a teacher for every class.
pub fn center_of(take classes: List<Class>, take learners: List<Learner>) -> Center {
  teachers = List.filled_by(classes.size, number => teacher("teacher {number}", [any_time]))
  Center { levels: ["A1", "A2", "B1"], classes, teachers, learners }
}
