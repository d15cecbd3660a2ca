// Saving the seats with --save. test/full_disk.sh covers printing that fails afterward.
import json
import server/scenarios { CommandResult, read_file, run_command }
import /src/main { example_plan, with_tool }
import ./harness { Center, in_turn, saved, seats }

test "--save prints the plan and writes its seats, but never replaces a file" with scenarios {
  center = Center { learners: in_turn(["Ali", "Bea", "Cem"]) }
  with_tool(() => {
    expect center.run(options: "--save seats.json") == center.run()
    expect saved("seats.json") == seats("M", ["Ali", "Bea"])

    before = read_file("seats.json")
    expect center.run(options: "--save seats.json") == CommandResult {
      exit_code: 3,
      stderr: "classplan: the seats weren't saved: \"seats.json\": it already exists\n",
    }

    expect read_file("seats.json") == before
  })
}

test "seats are saved in the order of the class lists" with scenarios {
  with_tool(() => {
    expect run_command("center.json --save seats.json").stdout == example_plan
    expect saved("seats.json")
      == seats("A1 morning", ["Amina Haddad", "Dawit Tesfaye", "Farid Rahimi", "Zahra Karimi"])
        + seats("A2 evening", ["Olena Bondar", "Yusuf Demir", "Hodan Warsame"])
  })
}

test "no plan is printed if it can't be saved, and a refused run saves nothing" with scenarios {
  with_tool(() => {
    unsaved = run_command("center.json --save missing/seats.json")
    expect unsaved.exit_code == 3 and unsaved.stdout == ""
    expect run_command("- --save seats.json", input: "[]").exit_code == 1
    expect read_file("seats.json") is none
  })
}

test "of two runs that save to one file at once, only one does" with scenarios {
  with_tool(() => {
    scenarios.check_concurrent(
      "center.json --save seats.json",
      "- --save seats.json",
      second_input: json.encode(Center { learners: in_turn(["Ali", "Bea"]) }),
    )
  })
}

test "a crash or a failing disk leaves all of the seats or no file" with scenarios {
  with_tool(() => scenarios.check_all_or_nothing("center.json --save seats.json"))
}
