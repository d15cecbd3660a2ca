// How the command's tests describe a center, run it and read its plan. The types are their own, and
// not the library's, so that they can hold mistakes, and would notice a field that's renamed.
import json { Json, RawJson }
import server/scenarios { CommandResult, read_file, run_command, write_file }

// Describing a center

pub const morning = "Mon 09:00-12:00"
pub const afternoon = "Mon 13:00-16:00"
pub const evening = "Mon 18:00-21:00"

// A test only says what differs from these defaults.
pub data Center {
  levels: List<Text> = ["A1", "A2"],
  classes: List<Class> = [class("M", morning, 1, 2)],
  teachers: List<Teacher> = [teacher("T", [morning])],
  childcare: Childcare = Childcare {},
  learners: List<Learner>,
}

pub data Childcare {
  places: Int = 2,
  ratios: List<Ratio> = [Ratio { min_age: 0, max_age: 6, children_per_caregiver: 4 }],
  caregivers: List<Caregiver> = [caregiver("C", [morning])],
}

pub data Class { name: Text, level: Text, hours: Text, min_size: Int, max_size: Int }
pub data Teacher { name: Text, shifts: List<Text> }
pub data Ratio { min_age: Int, max_age: Int, children_per_caregiver: Int }
pub data Caregiver { name: Text, hours: Text }
pub data Child { name: Text, age: Int = 3 }

pub data Learner {
  name: Text,
  level: Text,
  hours: Text,
  waiting_since: Text,
  children: List<Child>,
  urgent: RawJson? = none,
}

pub data Seat { learner: Text, class: Text }

pub Center is Json
pub Seat is Json

pub fn class(name: Str, hours: Str, min_size: Int, max_size: Int, level: Str = "A1") -> Class {
  Class { name, level, hours, min_size, max_size }
}

// The classes that many tests offer, each with a minimum and a maximum size.
pub fn a1_morning(least: Int, most: Int) -> Class { class("A1 morning", morning, least, most) }

pub fn a1_afternoon(least: Int, most: Int) -> Class {
  class("A1 afternoon", afternoon, least, most)
}

pub fn a1_evening(least: Int, most: Int) -> Class { class("A1 evening", evening, least, most) }

pub fn a2_morning(least: Int, most: Int) -> Class {
  class("A2 morning", morning, least, most, "A2")
}

pub fn a2_afternoon(least: Int, most: Int) -> Class {
  class("A2 afternoon", afternoon, least, most, "A2")
}

pub fn teacher(name: Str, take shifts: List<Text>) -> Teacher { Teacher { name, shifts } }

pub const two_teachers: List<Teacher> = ["T", "U"].map(name => teacher(name, [morning, afternoon]))

pub fn caregiver(name: Str, hours: [Str]) -> Caregiver {
  Caregiver { name, hours: hours.join("; ") }
}

pub fn all_day_care(places: Int) -> Childcare {
  Childcare { places, caregivers: [caregiver("C", [morning, afternoon])] }
}

// `since` is a day in March. It otherwise follows the alphabet: the 1st for Ali, the 2nd for Bea.
pub fn learner(
  name: Str,
  free: [Str] = [morning],
  level: Str = "A1",
  children: [Str] = [],
  since: Int? = none,
) -> Learner {
  day = since else (Int(name[0] - 'A') + 1)
  Learner {
    name,
    level,
    hours: free.join("; "),
    waiting_since: "2026-03-{day.zero_pad(2)}",
    children: children.map(child => Child { name: child }),
  }
}

// Returns learners who have waited since the 1st of March, the 2nd, and so on.
pub fn in_turn(names: [Str]) -> List<Learner> {
  List.filled_by(names.size, at => learner(names[at], since: at + 1))
}

// `value` is the field's JSON.
pub fn urgent(take learner: Learner, value: Str = "true") -> Learner {
  Learner { ..learner, urgent: json.decode<RawJson>(value) }
}

pub fn seats(class_name: Str, names: [Str]) -> List<Seat> {
  names.map(name => Seat { learner: name, class: class_name })
}

// Running it, which has to be inside `with_tool`

// Writes center.json, and promised.json if there are seats to keep, and runs the command on them.
pub fn Center.run(self, keep: List<Seat>? = none, options: Str = "") -> CommandResult {
  write_file("center.json", json.encode(self))
  promised = keep else return run_command("center.json {options}")
  write_file("promised.json", json.encode(promised))
  run_command("center.json --keep promised.json {options}")
}

// The same, for a run that has to succeed.
pub fn Center.plan(self, keep: List<Seat>? = none, options: Str = "") -> Plan {
  result = @run(keep, options)
  expect result.exit_code == 0 and result.stderr == ""
  Plan { text: result.stdout }
}

// Reading the answer

pub fn refusal(message: Str) -> CommandResult {
  CommandResult { exit_code: 1, stderr: "classplan: {message}\n" }
}

pub fn saved(path: Str) -> List<Seat>? { json.try_decode<List<Seat>>(try read_file(path)) }

pub data Plan { text: Text }

// Describes the open classes, as in "A1 morning: Ali Bea; A1 evening: Cem".
pub fn Plan.class_lists(self) -> Text {
  lists = @section("CLASS LISTS", "CHILDCARE LISTS").split_text("\n\n").map(list => {
    names = list.lines()[2..].map(row => cells(row)[0])
    "{list.cut_text(" (").0}: {names.join(" ")}"
  })

  lists.join("; ")
}

// These four return a section's lines as they're printed.
pub fn Plan.changes(self) -> List<Text> { lines_of(@section("CHANGES", "CLASS LISTS")) }
pub fn Plan.care_lists(self) -> List<Text> { lines_of(@section("CHILDCARE LISTS", "CLOSED")) }
pub fn Plan.closed(self) -> List<Text> { lines_of(@section("OPENING FIRST", "STILL WAITING")) }
pub fn Plan.waiting(self) -> List<Text> { lines_of(@text_after("STILL WAITING")) }

// Names who waits, as in "Cem Dua".
pub fn Plan.waiting_names(self) -> Text { @waiting().map(row => cells(row)[0]).join(" ") }

// Says why each one waits, as in "Cem: the classes that suit them are closed".
pub fn Plan.reasons(self) -> List<Text> {
  @waiting().map(row => cells(row)).map(row => "{row[0]}: {row[row.size - 1]}")
}

fn Plan.section(self, title: Str, next_title: Str) -> Text {
  @text_after(title).cut_text("\n\n{next_title}").0
}

fn Plan.text_after(self, title: Str) -> Text {
  @text.cut_text("{title}\n").1 else panic("the plan has that section")
}

fn lines_of(text: Str) -> List<Text> { text.lines().map(line => "{line}") }

fn cells(row: Str) -> List<Text> { row.trim().split_text("  ").map(cell => "{cell.trim()}") }
