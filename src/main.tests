// These tests run the real main on a simulated machine. This file covers the command line, and
// those in tests/ each cover another subject.
import json
import server/scenarios { CommandResult, read_file, run_command, start_command, write_file }
import ./tests/harness { class, seats }

const example: Str = embed "../examples/center.json"
pub const example_plan: Str = embed "../examples/plan.txt"
const readme: Str = embed "../README.md"

// The machine starts with the example in center.json.
pub fn with_tool(scene: fn()) {
  scenarios.run(main, autostart: false, files: [("center.json", example)], scene)
}

// Runs the example with one piece of its text replaced.
pub fn run_changed_example(original: Str, replacement: Str) -> CommandResult {
  run_command("-", input: example.replace(original, replacement))
}

test "the example's plan, from a file or standard input" with scenarios {
  with_tool(() => {
    expect run_command("center.json") == CommandResult { stdout: example_plan }
    expect run_command("-", input: example) == CommandResult { stdout: example_plan }
  })
}

fn readme_block(language: Str) -> Text {
  rest = readme.cut_text("```{language}\n").1 else panic("README.md has such a block")
  rest.cut_text("```").0
}

test "the center in README.md gets the plan that's shown there" with scenarios {
  with_tool(() => {
    write_file("center.json", readme_block("json"))
    expect run_command("center.json") == CommandResult { stdout: readme_block("text") }
  })
}

test "an empty center" with scenarios {
  with_tool(() => {
    output =
      run_command("-", input: `{"levels":[],"classes":[],"teachers":[],"learners":[]}`).stdout
    expect output.starts_with("Classes open: 0 of 0. Learners placed: 0 of 0.\n")
    expect output.count("None.") == 4
  })
}

test "the largest numbers don't overflow" with scenarios {
  field =
    each(`"places": 3`, `"max_size": 4`, `"children_per_caregiver": 8`, `"age": 1`, `"max_age": 6`)
  with_tool(() => {
    expect run_changed_example(field, "{field.cut(':').0}: {Int.max_value()}").exit_code == 0
  })
}

test "--nearest limits the closed classes, and says how many it left out" with scenarios {
  with_tool(() => {
    output = run_command("center.json --nearest 1").stdout
    expect output.contains("A1 afternoon") and not output.contains("B1 evening")
    expect output.contains("Not shown: 3.")
    expect run_command("center.json --nearest -1").exit_code == 2
  })
}

test "five closed classes are described by default" with scenarios {
  classes = List.filled_by(6, number => class("{number}", "Mon 9:00-10:00", 1, 1))
  center = harness.Center { classes, teachers: [], learners: [] }
  with_tool(() => { expect center.plan().text.contains("Not shown: 1.") })
}

test "a second --nearest replaces the first" with scenarios {
  with_tool(() => {
    expect run_command("center.json --nearest 3 --nearest 1")
      == run_command("center.json --nearest 1")
  })
}

test "a second --keep or --save is refused, and nothing is printed or saved" with scenarios {
  (options, repeated) = each(
    ("--keep cem.json --keep ali.json --save first.json", "--keep"),
    ("--keep=cem.json --save first.json --keep cem.json", "--keep"),
    ("--save first.json --save second.json", "--save"),
    ("--save first.json --nearest 1 --nearest 2 --save=second.json", "--save"),
  )
  with_tool(() => {
    write_file("cem.json", json.encode(seats("A1 morning", ["Cem"])))
    write_file("ali.json", json.encode(seats("A1 morning", ["Ali"])))
    expect run_command("center.json {options}") == CommandResult {
      exit_code: 2,
      stderr: "classplan: {repeated} was given twice (see --help)\n",
    }

    expect read_file("first.json") is none and read_file("second.json") is none
  })
}

test "a reader that goes away ends the command quietly" with scenarios {
  with_tool(() => {
    process = start_command("center.json")
    process.close_output()
    expect process.wait_for_exit(1m) == 141
  })
}
