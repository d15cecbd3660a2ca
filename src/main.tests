// These tests run the real main on a simulated machine.
import server/scenarios { CommandResult, run_command, start_command }

const example: Str = embed "../examples/center.json"
const example_plan: Str = embed "../examples/plan.txt"

fn with_tool(scene: fn()) {
  scenarios.run(main, autostart: false, files: [("center.json", example)], scene)
}

// Runs the example with one piece of its text replaced.
fn run_changed(original: Str, replacement: Str) -> CommandResult {
  run_command("-", input: example.replace(original, replacement))
}

fn refusal(message: Str) -> CommandResult {
  CommandResult { exit_code: 1, stderr: "classplan: {message}\n" }
}

test "the example's plan, from a file or standard input" with scenarios {
  with_tool(() => {
    expect run_command("center.json") == CommandResult { stdout: example_plan }
    expect run_command("-", input: example) == CommandResult { stdout: example_plan }
  })
}

test "--nearest limits the closed classes, and says how many it left out" with scenarios {
  with_tool(() => {
    output = run_command("center.json --nearest 1").stdout
    expect output.contains("A1 afternoon") and not output.contains("B1 evening")
    expect output.contains("Not shown: 3.")
    expect run_command("center.json --nearest -1").exit_code == 2
  })
}

test "five closed classes are described by default" with scenarios {
  classes = List.filled_by(6, number => {
    `{"name":"N","level":"A1","hours":"Mon 9:00-10:00","min_size":1,"max_size":1}`.replace(
      "N",
      "{number}",
    )
  })

  center = `{"levels":["A1"],"teachers":[],"learners":[],"classes":[` + classes.join(",") + "]}"
  with_tool(() => {
    expect run_command("-", input: center).stdout.contains("Not shown: 1.")
  })
}

test "an empty center" with scenarios {
  with_tool(() => {
    output =
      run_command("-", input: `{"levels":[],"classes":[],"teachers":[],"learners":[]}`).stdout
    expect output.starts_with("Classes open: 0 of 0. Learners placed: 0 of 0.\n")
    expect output.count("None.") == 4
  })
}

test "a mistake is explained, and no plan is printed" with scenarios {
  with_tool(() => {
    expect run_changed(`"children"`, `"childs"`)
      == refusal(`"learners[0]": line 26: the name at column 108 isn't allowed here`)
    expect run_changed("2026-03-20", "2026-02-30")
      == refusal(`"learners[1].waiting_since": must be a date, such as 2026-01-02`)
    expect run_changed("Mon-Fri 12:30-17:00", "afternoons") == refusal(
      `"learners[11].hours": must be days and times, such as Mon-Wed,Fri 09:00-12:15; Sat 10:00-13:00`
    )
    expect run_changed(`"min_size": 2`, `"min_size": 6`)
      == refusal(`"classes[5]": min_size is above max_size`)
    expect run_changed("Rojin Aslan", "Selam Berhe")
      == refusal(`"Selam Berhe" is listed twice: remove one, or add a number to the name`)
    expect run_command("missing.json") == CommandResult {
      exit_code: 2,
      stderr: "classplan: \"missing.json\": no such file or folder\n",
    }
  })
}

test "a name can't forge a line or control the terminal" with scenarios {
  name = each("Omar Saleh", "Amina Haddad", "Frau Weber", "Frau Lorenz", "A1 morning", "Lina")
  with_tool(() => {
    output = run_changed(name, `X\n\u001b[2J`).stdout
    expect output.lines().size == example_plan.lines().size and not output.contains("\u{1b}")
  })
}

test "the largest numbers don't overflow" with scenarios {
  field =
    each(`"places": 3`, `"max_size": 4`, `"children_per_caregiver": 8`, `"age": 1`, `"max_age": 6`)
  with_tool(() => {
    expect run_changed(field, "{field.cut(':').0}: {Int.max_value()}").exit_code == 0
  })
}

test "a reader that goes away ends the command quietly" with scenarios {
  with_tool(() => {
    process = start_command("center.json")
    process.close_output()
    expect process.wait_for_exit(1m) == 141
  })
}
