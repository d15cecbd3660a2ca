import random
import ./classplan { Promise, make_plan }
import ./samples { any_time, center_of, class, evening, hours, learner, morning, parent, teacher }

test "a class suits those at its level who can attend all of it" {
  early = class("early", morning, 1, 9)
  expect early.suits(learner("Amal", any_time, 0))
  expect not early.suits(learner("Amal", any_time, 0, "A2"))
  expect not early.suits(learner("Amal", "Mon-Thu 09:00-11:59", 0))
}

test "someone who was entered twice is refused, however the name was typed" {
  learners = [learner("Amal Said", morning, 0), learner("amal said ", evening, 1)]
  expect center_of([], learners).validate() fails :repeated_name("amal said ")

  classes = [class("early", morning, 1, 9), class("early", evening, 1, 9)]
  expect center_of(classes, []).validate() fails :repeated_name("early")
}

test "a mistyped level is refused" {
  expect center_of([], [learner("Amal", morning, 0, "a1")]).validate() fails :unknown_level(
    "Amal",
    "a1",
  )
  expect center_of([class("early", morning, 1, 9, "C1")], []).validate() fails :unknown_level(
    "early",
    "C1",
  )
}

test "a class needs hours, but a learner may have none for now" {
  expect center_of([class("never", "", 1, 9)], []).validate() fails :class_without_hours("never")
  center_of([], [learner("Amal", "", 0)]).validate()
}

test "a class is read from JSON only if its sizes make sense" {
  early =
    `{"name": "early", "level": "A1", "hours": "Mon-Thu 9:00-12:00", "min_size": 2, "max_size": 9}`
  text = `{"levels": ["A1"], "teachers": [], "learners": [], "classes": [` + early + "]}"
  expect json.decode_strict<Center>(text).classes == [class("early", morning, 2, 9)]

  bad_size = each("0", "-1", "10")
  expect json.decode_strict<Center>(text.replace(" 2,", " {bad_size},")) fails json.Error { .. }
}

test "a teacher's shifts can't overlap, and their levels have to exist" {
  var center = center_of([], [])
  center.teachers = [teacher("Weber", [morning, evening, "Thu 11:00-13:00"])]
  expect center.validate() fails :overlapping_shifts("Weber")

  center.teachers = [teacher("Weber", [morning, evening], ["C1"])]
  expect center.validate() fails :unknown_level("Weber", "C1")
}

test "an age can have only one ratio" {
  var center = center_of([], [])
  center.childcare.ratios = [
    Ratio { min_age: 3, max_age: 6, children_per_caregiver: 8 },
    Ratio { min_age: 0, max_age: 3, children_per_caregiver: 4 },
  ]

  expect center.validate() fails :overlapping_ratios(3)
}

test "children's names only have to differ within a family" {
  var center = center_of([], [parent("Amal", morning, 0, [2]), parent("Bilal", morning, 0, [2])])
  center.validate()

  center.learners[0].children.push(Child { name: "a", age: 4 })
  expect center.validate() fails :repeated_name("a")
}

test "a teacher can't be a learner or a caregiver in any of their shifts" {
  var center = center_of([], [learner("weber", "Thu 19:59-21:00", 0)])
  center.teachers = [teacher("Weber", [morning, evening])]
  expect center.validate() fails :two_roles("Weber", :teacher, :learner)

  center.learners[0].hours = hours("Thu 20:00-21:00")
  center.validate()

  center.childcare.caregivers = [Caregiver { name: "WEBER", hours: hours("Thu 12:00-17:01") }]
  expect center.validate() fails :two_roles("Weber", :teacher, :caregiver)

  center.childcare.caregivers[0].hours = hours("Thu 12:00-17:00")
  center.validate()
}

test "a child may have the name of a teacher, a learner or a caregiver" {
  var center = center_of([], [parent("a", morning, 0, [2, 3, 4])])
  center.teachers = [teacher("b", [morning])]
  center.childcare.caregivers = [Caregiver { name: "c", hours: hours(morning) }]
  center.validate()
}

// Some of the white space that a keyboard, a spreadsheet or a web page can leave in a name.
table Space   | typed: Str {
  plain       | " "
  tab         | "\t"
  line_feed   | "\n"
  no_break    | "\u{a0}"
  thin        | "\u{2009}"
  ideographic | "\u{3000}"
}

type Gap = List<Space> where it.size > 0

// Returns a center for each way in which two names are compared.
fn centers_with(name: Str, other: Str) -> List<Center> {
  empty = center_of([], [])
  caregivers = [name, other].map(each => Caregiver { name: each, hours: hours(morning) })
  one_caregiver = Childcare { ..empty.childcare, caregivers: [caregivers[1]] }
  children = [name, other].map(each => Child { name: each, age: 3 })
  [
    Center { ..empty, levels: [name, other] },
    center_of([class(name, morning, 1, 9), class(other, evening, 1, 9)], []),
    center_of([], [learner(name, morning, 0), learner(other, evening, 1)]),
    center_of([], [Learner { ..learner("Amal", morning, 0), children }]),
    Center { ..empty, teachers: [teacher(name, [morning]), teacher(other, [evening])] },
    Center { ..empty, childcare: Childcare { ..empty.childcare, caregivers } },
    Center {
      ..empty,
      teachers: [teacher(name, [morning])],
      learners: [learner(other, morning, 0)],
    },
    Center { ..empty, teachers: [teacher(name, [morning])], childcare: one_caregiver },
    Center { ..empty, learners: [learner(name, morning, 0)], childcare: one_caregiver },
  ]
}

test "any run of white space in a name counts as one space, wherever names are compared" (
  first_gap: Gap,
  second_gap: Gap,
) {
  first = first_gap.map(space => space.typed).join("")
  second = second_gap.map(space => space.typed).join("")
  for center in centers_with("Ali{first}al Hassan", "ali al{second}hassan") {
    expect center.validate() fails :repeated_name(_) | :two_roles(_, _, _)
  }

  // A space still differs from none.
  for center in centers_with("Ali{first}al Hassan", "Alial{second}Hassan") { center.validate() }
}

// Each row has ways to write one letter or sign, and no two rows are the same one.
const alphabet: List<List<Str>> = [
  ["i", "I", "ı", "İ", "I\u{307}", "i\u{307}"],
  ["î", "Î", "i\u{302}", "ı\u{302}", "İ\u{302}"],
  ["ị", "Ị", "ı\u{323}", "İ\u{323}"],
  ["'", "’"],
  ["ss", "ß", "SS", "ẞ"],
  ["ş", "Ş", "s\u{327}"],
  ["u", "U"],
  ["ü", "Ü", "U\u{308}"],
  ["z", "Z"],
  ["ż", "Ż", "z\u{307}"],
  ["σ", "ς", "Σ"],
  ["ї", "Ї"],
  ["ا"],
  ["أ", "ا\u{654}"],
  ["a b", "A \u{a0}B"],
  ["ab"],
]

// Direction marks, joiners, a soft hyphen, a byte-order mark, a variation selector and a tag.
const invisible: Str =
  "\u{200e}\u{200f}\u{61c}\u{202a}\u{202b}\u{202c}\u{202d}\u{202e}\u{2066}\u{2069}"
    + "\u{200b}\u{200c}\u{200d}\u{2060}\u{ad}\u{feff}\u{fe0f}\u{e0001}"

// Writes these rows of the alphabet, with invisible characters anywhere, even before an accent.
fn random_spelling(letters: [Int], edit rng: random.Rng) -> Text {
  written = letters.map(row => "{alphabet[row][rng.below(alphabet[row].size)]}").join("")
  marks = invisible.char_list()
  var spelling = ""
  for char in " {written} ".chars {
    while rng.chance(0.2) { spelling.push_char(marks[rng.below(marks.size)]) }
    if char != ' ' or not spelling.is_empty() or rng.chance(0.5) { spelling.push_char(char) }
  }

  spelling
}

fn is_refused(center: Center, to_keep: [Promise] = []) -> Bool {
  _ = make_plan(center, to_keep) catch _ { return true }
  false
}

test "two spellings are one person exactly when they have the same letters, wherever they meet" {
  var rng = random.new(0)
  for _ in 0..1000 {
    letters = List.filled_by(rng.between(1, 4), _ => rng.below(alphabet.size))
    var others = copy letters
    if rng.chance(0.5) { others[rng.below(others.size)] = rng.below(alphabet.size) }
    (name, other) = (random_spelling(letters, edit rng), random_spelling(others, edit rng))
    is_same = letters == others

    for center in centers_with(name, other) { expect is_refused(center) == is_same }
    twice = [name, other].map(each => Promise { learner: each, class: "early" })
    expect is_refused(center_of([], []), twice) == is_same

    learners = [learner("Amal", morning, 0), learner(name, morning, 1)]
    center = center_of([class(name, morning, 1, 1)], learners)
    for promise in [
      Promise { learner: other, class: name },
      Promise { learner: name, class: other },
    ] {
      expect make_plan(center, [promise]).changes.is_empty() == is_same
    }
  }
}

test "a name is the same in capitals and in small letters, in every script" {
  for code in u32(0)..=0x10ffff {
    char = Char.of(code) else continue
    name = "x{char}"
    expect name_key(unicode.upper(name)) == name_key(name)
    expect name_key(unicode.lower(name)) == name_key(name)
  }
}

test "a level has to be spelled exactly, even where a name would match" {
  level = each("Fortgeschrıtten", "Fortgeschritten\u{200f}")
  center = Center {
    ..center_of([], [learner("Amal", morning, 0, level)]),
    levels: ["Fortgeschritten"],
  }

  expect center.validate() fails :unknown_level("Amal", _)
}

test "a level has to be spelled exactly, spaces and all" {
  center = Center {
    ..center_of([], [learner("Amal", morning, 0, "A1  plus")]),
    levels: ["A1 plus"],
  }

  expect center.validate() fails :unknown_level("Amal", "A1  plus")
}
