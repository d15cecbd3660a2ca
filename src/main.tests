// These tests run the real main on a simulated machine.
import classplan { Promise }
import json
import server/scenarios { CommandResult, read_file, run_command, start_command, write_file }

const example: Str = embed "../examples/center.json"
pub const example_plan: Str = embed "../examples/plan.txt"

// The machine starts with the example in center.json.
pub fn with_tool(scene: fn()) {
  scenarios.run(main, autostart: false, files: [("center.json", example)], scene)
}

// Runs the example with one piece of its text replaced.
pub fn run_changed_example(original: Str, replacement: Str) -> CommandResult {
  run_command("-", input: example.replace(original, replacement))
}

fn refusal(message: Str) -> CommandResult {
  CommandResult { exit_code: 1, stderr: "classplan: {message}\n" }
}

test "the example's plan, from a file or standard input" with scenarios {
  with_tool(() => {
    expect run_command("center.json") == CommandResult { stdout: example_plan }
    expect run_command("-", input: example) == CommandResult { stdout: example_plan }
  })
}

test "--nearest limits the closed classes, and says how many it left out" with scenarios {
  with_tool(() => {
    output = run_command("center.json --nearest 1").stdout
    expect output.contains("A1 afternoon") and not output.contains("B1 evening")
    expect output.contains("Not shown: 3.")
    expect run_command("center.json --nearest -1").exit_code == 2
  })
}

test "five closed classes are described by default" with scenarios {
  classes = List.filled_by(6, number => {
    `{"name":"N","level":"A1","hours":"Mon 9:00-10:00","min_size":1,"max_size":1}`.replace(
      "N",
      "{number}",
    )
  })

  center = `{"levels":["A1"],"teachers":[],"learners":[],"classes":[` + classes.join(",") + "]}"
  with_tool(() => {
    expect run_command("-", input: center).stdout.contains("Not shown: 1.")
  })
}

test "an empty center" with scenarios {
  with_tool(() => {
    output =
      run_command("-", input: `{"levels":[],"classes":[],"teachers":[],"learners":[]}`).stdout
    expect output.starts_with("Classes open: 0 of 0. Learners placed: 0 of 0.\n")
    expect output.count("None.") == 4
  })
}

test "the largest numbers don't overflow" with scenarios {
  field =
    each(`"places": 3`, `"max_size": 4`, `"children_per_caregiver": 8`, `"age": 1`, `"max_age": 6`)
  with_tool(() => {
    expect run_changed_example(field, "{field.cut(':').0}: {Int.max_value()}").exit_code == 0
  })
}

test "a reader that goes away ends the command quietly" with scenarios {
  with_tool(() => {
    process = start_command("center.json")
    process.close_output()
    expect process.wait_for_exit(1m) == 141
  })
}

// The small centers below meet on Mondays, and have one teacher and one childcare place.
const morning = "Mon 09:00-12:00"
const afternoon = "Mon 13:00-16:00"
const evening = "Mon 18:00-21:00"

// The name gives the level, as in "A1 morning".
fn class(name: Str, hours: Str, min_size: Int = 2, max_size: Int = 2) -> Text {
  """
    \{"name": "{name}", "level": "{name[..2]}", "hours": "{hours}",
      "min_size": {min_size}, "max_size": {max_size}}
    """
}

// `since` is a day in January.
fn learner(name: Str, level: Str, hours: [Str], since: Int, children: [Str] = []) -> Text {
  entries = children.map(child => "\{\"name\": \"{child}\", \"age\": 3}").join(",")
  """
    \{"name": "{name}", "level": "{level}", "hours": "{hours.join("; ")}",
      "waiting_since": "2026-01-{since.zero_pad(2)}", "children": [{entries}]}
    """
}

fn small_center(
  classes: [Text],
  shifts: [Str],
  learners: [Text],
  caregivers: [(Str, Str)] = [("Frau Lorenz", morning)],
  places: Int = 1,
  teachers: [Str] = ["Frau Weber"],
) -> Text {
  staff = teachers.map(name => "\{\"name\": \"{name}\", \"shifts\": [\"{shifts.join(`", "`)}\"]}")
  carers = caregivers.map(((name, hours)) => "\{\"name\": \"{name}\", \"hours\": \"{hours}\"}")
  """
    \{"levels": ["A1", "A2"], "classes": [{classes.join(",")}], "learners": [{learners.join(",")}],
      "teachers": [{staff.join(",")}],
      "childcare": \{"places": {places}, "caregivers": [{carers.join(",")}],
        "ratios": [\{"min_age": 0, "max_age": 6, "children_per_caregiver": 4}]}}
    """
}

// The centers below have classes of 2 to 3, a shift at each time of a class, and two childcare
// places. A class's name gives its hours too.
fn write_center(class_names: [Str], learners: [Text]) {
  times = class_names.map(name => if name.ends_with("morning") { morning } else { evening })
  classes = List.filled_by(times.size, at => class(class_names[at], times[at], 2, 3))
  shifts = [morning, evening].filter(each => times.has(each))
  write_file("center.json", small_center(classes, shifts, learners, places: 2))
}

fn write_first_center() {
  write_center(
    ["A1 morning", "A2 morning"],
    [
      learner("Ali", "A2", [morning], 1),
      learner("Bea", "A1", [morning], 2),
      learner("Cem", "A1", [morning], 3),
      learner("Dua", "A1", [morning], 4),
    ],
  )
}

fn promises(class_name: Str, names: [Str]) -> List<Promise> {
  names.map(name => Promise { learner: name, class: class_name })
}

fn saved(path: Str) -> List<Promise>? { json.try_decode<List<Promise>>(try read_file(path)) }

test "--save prints the plan and writes its seats, but never replaces a file" with scenarios {
  with_tool(() => {
    write_first_center()
    expect run_command("center.json --save seats.json") == run_command("center.json")
    expect saved("seats.json") == promises("A1 morning", ["Bea", "Cem", "Dua"])

    before = read_file("seats.json")
    expect run_command("center.json --save seats.json") == CommandResult {
      exit_code: 3,
      stderr: "classplan: the seats weren't saved: \"seats.json\": it already exists\n",
    }

    expect read_file("seats.json") == before
  })
}

test "seats are saved in the order of the class lists" with scenarios {
  with_tool(() => {
    expect run_command("center.json --save seats.json").stdout == example_plan
    expect saved("seats.json")
      == promises("A1 morning", ["Amina Haddad", "Dawit Tesfaye", "Farid Rahimi", "Zahra Karimi"])
        + promises("A2 evening", ["Olena Bondar", "Yusuf Demir", "Hodan Warsame"])
  })
}

test "no plan is printed if it can't be saved, and a refused run saves nothing" with scenarios {
  with_tool(() => {
    unsaved = run_command("center.json --save missing/seats.json")
    expect unsaved.exit_code == 3 and unsaved.stdout == ""
    expect run_command("- --save seats.json", input: "[]").exit_code == 1
    expect read_file("seats.json") is none
  })
}

test "of two runs that save to one file at once, only one does" with scenarios {
  with_tool(() => {
    write_first_center()
    scenarios.check_concurrent(
      "center.json --save seats.json",
      "- --save seats.json",
      second_input: example,
    )
  })
}

test "a crash or a failing disk leaves all of the seats or no file" with scenarios {
  with_tool(() => scenarios.check_all_or_nothing("center.json --save seats.json"))
}

// In the centers below, families compete for childcare. There are two teachers, and classes in the
// morning and the afternoon, which take 2 to 3 unless it says otherwise.
const a1_morning = "A1 morning"

fn time_of(class_name: Str) -> Str {
  if class_name.ends_with("morning") { morning } else { afternoon }
}

// The centers below have one teacher, with a morning and an afternoon shift, and two childcare
// places. Waiting dates follow the alphabet, from the first of March.
fn person(
  name: Str,
  level: Str = "A1",
  free: [Str] = [morning],
  children: [Str] = [],
  urgent: Str? = none,
) -> Text {
  entered =
    learner(name, level, free, Int(name[0] - 'A') + 1, children).replace("2026-01", "2026-03")
  value = urgent else return entered
  entered.replace(`"children"`, "\"urgent\": {value}, \"children\"")
}

fn write_people(class_names: [Str], people: [Text], max_size: Int = 2) {
  classes = class_names.map(name => class(name, time_of(name), 2, max_size))
  shifts = [morning, afternoon]
  write_file(
    "center.json",
    small_center(classes, shifts, people, [("Frau Lorenz", shifts.join("; "))], places: 2),
  )
}

test "a second --keep or --save is refused, and nothing is printed or saved" with scenarios {
  (options, repeated) = each(
    ("--keep cem.json --keep ali.json --save first.json", "--keep"),
    ("--keep=cem.json --save first.json --keep cem.json", "--keep"),
    ("--save first.json --save second.json", "--save"),
    ("--save first.json --nearest 1 --nearest 2 --save=second.json", "--save"),
  )
  with_tool(() => {
    write_people([a1_morning], [person("Ali"), person("Bea"), person("Cem")])
    write_file("cem.json", json.encode(promises(a1_morning, ["Cem"])))
    write_file("ali.json", json.encode(promises(a1_morning, ["Ali"])))
    expect run_command("center.json {options}") == CommandResult {
      exit_code: 2,
      stderr: "classplan: {repeated} was given twice (see --help)\n",
    }

    expect read_file("first.json") is none and read_file("second.json") is none
  })
}

test "a second --nearest replaces the first" with scenarios {
  with_tool(() => {
    expect run_command("center.json --nearest 3 --nearest 1")
      == run_command("center.json --nearest 1")
  })
}
