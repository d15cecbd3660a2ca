// Reads a center from a JSON file, and prints its plan.
import classplan { Center, Count, Promise }
import cli
import io
import json
import system
import ./report

// Decides which classes open and who gets a place.
data Options {
  file: cli.FileOrDash,  // the center as JSON, or - for standard input
  nearest: List<Count>,  // describe this many closed classes, or else 5
  keep: cli.File?,       // keep the promised seats in this file, and list the changes
  save: cli.File?,       // also write the seats to this new file
}

// `nearest` is a list only so that it may be given twice, when the last one counts. main refuses a
// repeat of any option that isn't a list.
Options is cli.Cli {
  file as "FILE", nearest as "--nearest N", keep as "--keep FILE", save as "--save FILE"
}

fn stop(exit_code: u8, message: Str) -> u8 {
  io.report(exit_code, "classplan: {system.unquoted_line(message)}")
}

// An error's own text is meant for a log, and leaves out the name of an unknown field. Its path has
// that name, with any escapes as they are in the file.
fn explain(error: json.Error) -> Text {
  path = json.unquote("\"{error.path}\"") else error.path
  json.Error { ..error, path }.public_message()
}

fn read_promises(keep: cli.File?) -> List<Promise> {
  file = keep else return []
  json.decode_strict<List<Promise>>(io.read(file.path()))
}

fn main() -> u8 {
  // A second --keep would otherwise drop the first file's promises.
  options = cli.read<Options>("classplan", reject_repeats: true) catch e { return cli.report(e) }
  input = io.reader_or_stdin(options.file.path()).read_all() catch e { return stop(2, "{e}") }

  // The reading is strict, since a misspelled "children" would place a parent without childcare.
  center = json.decode_strict<Center>(input) catch e { return stop(1, explain(e)) }
  promises = read_promises(options.keep) catch e {
    return match e {
      io.Error(reason) => stop(2, "{reason}")
      json.Error(reason) => stop(1, "in the promised seats, {explain(reason)}")
    }
  }

  plan = classplan.make_plan(center, promises) catch e { return stop(1, "{e}") }

  // Saving comes first, so that no lists go out whose seats weren't saved.
  if options.save is some(file) {
    io.save_new(file.path(), "{json.pretty(json.encode(plan.seats()))}\n") catch e {
      return stop(3, "the seats weren't saved: {e}")
    }
  }

  nearest = options.nearest.last() else 5
  text = report.text(plan, nearest, shows_changes: options.keep is not none)
  io.with_stdout(print => print(text)) catch e { return stop(3, "the output is incomplete: {e}") }

  0
}
