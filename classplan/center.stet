// What staff enter: the center's possible classes and its waiting list.
import json { Json }
import time
import unicode
import ./hours { Hours }

const dot_above: Char = '\u{307}'

// A name identifies a class or a person in the plan.
pub type Name = Text where not without_invisibles(it).is_blank(), "can't be blank"
pub type Count = Int where it >= 0
pub type PositiveCount = Int where it >= 1

fn without_invisibles(text: Str) -> Text {
  var visible = ""
  for char in text.chars {
    if not unicode.is_default_ignorable(char) { visible.push_char(char) }
  }

  visible
}

// Two names are the same if their keys are. Case doesn't count, and nor do invisible characters or
// white space at either end. Any run of it inside a name counts as one space. I, i, İ and ı are one
// letter, and ' and ’ are one sign.
pub fn name_key(name: Name) -> Text {
  folded = unicode.name_key(unicode.words(without_invisibles(name)).join(" "))

  // İ is now an i with a dot as one of its accents. On other letters, as in ż, that dot counts.
  var key = "", is_on_i = false
  for char in unicode.nfd(folded.replace("ı", "i").replace("’", "'")).chars {
    if unicode.category(char) is not :nonspacing_mark { is_on_i = char == 'i' }
    if not (is_on_i and char == dot_above) { key.push_char(char) }
  }

  key
}

pub data Class {
  name: Name,
  level: Name,
  hours: Hours,
  min_size: PositiveCount,
  max_size: PositiveCount,
} where min_size <= max_size, "min_size is above max_size"

// The age is in whole years.
pub data Child { name: Name, age: Count }

pub data Learner {
  name: Name,
  level: Name,
  hours: Hours,
  waiting_since: time.Date,
  children: List<Child> = [],  // Only those who need care.
  urgent: Bool = false,        // They come before those who aren't, however long those have waited.
}

// A teacher takes at most one class in each shift, and teaches any level if none are listed.
pub data Teacher { name: Name, shifts: List<Hours>, levels: List<Name> = [] }

pub data Caregiver { name: Name, hours: Hours }

// Both ages are included.
pub data Ratio { min_age: Count, max_age: Count, children_per_caregiver: PositiveCount }
  where min_age <= max_age, "min_age is above max_age"

// `places` is how many children the rooms hold at one time, however many caregivers there are.
pub data Childcare { places: Count, ratios: List<Ratio>, caregivers: List<Caregiver> }

pub data Center {
  levels: List<Name>,
  classes: List<Class>,
  teachers: List<Teacher>,
  childcare: Childcare = Childcare { places: 0, ratios: [], caregivers: [] },
  learners: List<Learner>,
}

pub Center is Json

pub fn Class.suits(self, learner: Learner) -> Bool {
  claim result
    == (@level == learner.level and every minute: Int {
      if @hours.has(minute) { learner.hours.has(minute) }
    })

  @level == learner.level and learner.hours.covers(@hours)
}

pub fn Teacher.teaches(self, level: Name) -> Bool { @levels.is_empty() or @levels.has(level) }

// Returns the size of the largest group that this child may be in, which is 0 if no ratio covers
// their age.
pub fn Childcare.group_limit(self, child: Child) -> Count {
  claim (result == 0)
    == every each in @ratios { child.age < each.min_age or child.age > each.max_age }
  claim result == 0 or any each in @ratios {
    each.min_age <= child.age <= each.max_age and result == each.children_per_caregiver
  }

  ratio = @ratios.first_where(each => each.min_age <= child.age <= each.max_age) else return 0
  ratio.children_per_caregiver
}

pub type Role = teacher | learner | caregiver

// Something in a Center or its promises that staff have to correct before it can be planned.
pub type Mistake =
  | repeated_name(name: Text)
  | unknown_level(owner: Text, level: Text)
  | class_without_hours(class: Text)
  | overlapping_shifts(teacher: Text)
  | overlapping_ratios(age: Int)
  | two_roles(name: Text, role: Role, other_role: Role)
  | promised_twice(learner: Text)

pub Mistake is Shown {
  fn text(self) -> Text {
    match self {
      :repeated_name(name) => "\"{name}\" is listed twice: remove one, or add a number to the name"
      :unknown_level(owner, level) => "\"{owner}\" has the level \"{level}\", which isn't in levels"
      :class_without_hours(class) => "the class \"{class}\" has no hours"
      :overlapping_shifts(teacher) => "the teacher \"{teacher}\" has shifts that overlap"
      :overlapping_ratios(age) => "two caregiver ratios cover the age {age}"
      :two_roles(name, role, other_role) =>
        "\"{name}\" is both a {role.name} and a {other_role.name}, with hours that overlap: "
          + "separate the hours, or add a number to the name"
      :promised_twice(learner) => "\"{learner}\" is listed twice in the promised seats: remove one"
    }
  }
}

// What a center has to be like to be planned.
pub spec fn is_consistent(center: Center) -> Bool {
  are_distinct(center.levels)
    and are_distinct(center.classes.map(class => class.name))
    and are_distinct(center.teachers.map(teacher => teacher.name))
    and are_distinct(center.childcare.caregivers.map(caregiver => caregiver.name))
    and are_distinct(center.learners.map(learner => learner.name))
    and classes_are_consistent(center)
    and (every teacher in center.teachers { teacher_is_consistent(center, teacher) })
    and ratios_are_apart(center.childcare.ratios)
    and roles_are_apart(center)
    and learners_are_consistent(center)
}

spec fn classes_are_consistent(center: Center) -> Bool {
  opaque

  every class in center.classes {
    center.levels.has(class.level) and class.hours.spans.size > 0
  }
}

spec fn learners_are_consistent(center: Center) -> Bool {
  opaque

  every learner in center.learners {
    center.levels.has(learner.level) and are_distinct(learner.children.map(child => child.name))
  }
}

pub spec fn are_distinct(names: [Name]) -> Bool {
  every at, name in names {
    every earlier in names[..at] { name_key(earlier) != name_key(name) }
  }
}

spec fn teacher_is_consistent(center: Center, teacher: Teacher) -> Bool {
  (every level in teacher.levels { center.levels.has(level) })
    and every at, shift in teacher.shifts {
      every earlier in teacher.shifts[..at] { not earlier.overlaps(shift) }
    }
}

spec fn ratios_are_apart(ratios: [Ratio]) -> Bool {
  every at, ratio in ratios {
    every earlier in ratios[..at] {
      earlier.max_age < ratio.min_age or ratio.max_age < earlier.min_age
    }
  }
}

pub spec fn roles_are_apart(center: Center) -> Bool {
  caregivers = center.childcare.caregivers
  (every teacher in center.teachers {
    every shift in teacher.shifts {
      (every each in caregivers { not clashes(teacher.name, shift, each.name, each.hours) })
        and every each in center.learners {
          not clashes(teacher.name, shift, each.name, each.hours)
        }
    }
  })
    and every learner in center.learners {
      every each in caregivers {
        not clashes(learner.name, learner.hours, each.name, each.hours)
      }
    }
}

spec fn clashes(name: Name, hours: Hours, other_name: Name, other_hours: Hours) -> Bool {
  name_key(name) == name_key(other_name) and hours.overlaps(other_hours)
}

pub fn Center.validate(self) fails Mistake {
  claim succeeds == is_consistent(self)

  refuse_repeats(@levels)
  refuse_repeats(@classes.map(class => class.name))
  refuse_repeats(@teachers.map(teacher => teacher.name))
  refuse_repeats(@childcare.caregivers.map(caregiver => caregiver.name))
  refuse_repeats(@learners.map(learner => learner.name))

  @validate_classes()
  for teacher in @teachers { @validate_teacher(teacher) }
  refuse_overlaps(@childcare.ratios)
  @validate_learners()
  @refuse_two_roles()
}

fn Center.validate_classes(self) fails Mistake {
  claim succeeds == classes_are_consistent(self)

  for class in @classes {
    @refuse_unknown_level(class.name, class.level)
    if class.hours.is_empty() { fail :class_without_hours(class.name) }
  }
}

fn Center.validate_learners(self) fails Mistake {
  claim succeeds == learners_are_consistent(self)

  for learner in @learners {
    @refuse_unknown_level(learner.name, learner.level)
    refuse_repeats(learner.children.map(child => child.name))
  }
}

// Hours in which someone may be needed in a role. `key` stands for their name.
data Duty { key: Text, role: Role, hours: Hours }

// A child would otherwise be left with someone who is in class.
fn Center.refuse_two_roles(self) fails Mistake {
  claim succeeds == roles_are_apart(self)

  learning =
    @learners.map(each => Duty { key: name_key(each.name), role: :learner, hours: each.hours })

  minding = @childcare.caregivers.map(each => Duty {
    key: name_key(each.name),
    role: :caregiver,
    hours: each.hours,
  })

  for teacher in @teachers {
    for shift in teacher.shifts {
      refuse_clash(teacher.name, :teacher, shift, minding)
      refuse_clash(teacher.name, :teacher, shift, learning)
    }
  }

  for learner in @learners { refuse_clash(learner.name, :learner, learner.hours, minding) }
}

fn refuse_clash(name: Name, role: Role, hours: Hours, duties: [Duty]) fails Mistake {
  claim fails == any duty in duties { duty.key == name_key(name) and hours.overlaps(duty.hours) }

  key = name_key(name)
  for duty in duties {
    if duty.key == key and hours.overlaps(duty.hours) { fail :two_roles(name, role, duty.role) }
  }
}

fn Center.validate_teacher(self, teacher: Teacher) fails Mistake {
  claim succeeds == teacher_is_consistent(self, teacher)

  for level in teacher.levels { @refuse_unknown_level(teacher.name, level) }
  for at, shift in teacher.shifts {
    if teacher.shifts[..at].any(earlier => earlier.overlaps(shift)) {
      fail :overlapping_shifts(teacher.name)
    }
  }
}

fn refuse_overlaps(ratios: [Ratio]) fails Mistake {
  claim succeeds == ratios_are_apart(ratios)

  for at, ratio in ratios {
    for earlier in ratios[..at] {
      age = max(ratio.min_age, earlier.min_age)
      if age <= min(ratio.max_age, earlier.max_age) { fail :overlapping_ratios(age) }
    }
  }
}

// A mistyped level would otherwise leave someone waiting forever.
fn Center.refuse_unknown_level(self, owner: Name, level: Name) fails Mistake {
  if not @levels.has(level) { fail :unknown_level(owner, level) }
}

// Someone who was entered twice would otherwise take two places.
pub fn refuse_repeats(names: [Name]) fails Mistake {
  claim succeeds == are_distinct(names)

  var seen = Set<Text>()
  for name in names {
    if not seen.add(name_key(name)) { fail :repeated_name(name) }
  }
}
