// wheelday MISSION
//
// Reads a mission, flies it with all wheels and without each, and prints the report.
import cli
import io
import system
import ./mission_file { Invalid, read_mission }
import ./report { report }
import ./study { Study }

// Simulates a satellite's day on reaction wheels, and shows which pictures survive the loss of one.
data Options {
  mission: cli.FileOrDash,  // the mission's JSON file, or - for standard input
}

Options is cli.Cli { mission as "MISSION" }

// The ways that a run can fail. Each one holds the message for the user.
type Failure = bad_input(Text) | write_failed(Text)

fn run(options: Options) {
  source = io.reader_or_stdin(options.mission.path()).read_all() catch e {
    fail Failure.bad_input("{e}")
  }

  mission = read_mission(source) catch Invalid { place, reason } {
    fail Failure.bad_input("{place} {reason}")
  }

  text = report(mission, Study.of(mission))
  io.with_stdout(add => add(text)) catch e {
    fail Failure.write_failed("the output is incomplete: {e.text()}")
  }
}

// Prints the message on standard error, with any control characters escaped, and returns the code.
fn report_error(exit_code: u8, message: Str) -> u8 {
  io.report(exit_code, "wheelday: {system.unquoted_line(message)}")
}

fn main() -> u8 {
  options = cli.read<Options>("wheelday") catch e { return cli.report(e) }
  run(options) catch failure {
    return match failure {
      :bad_input(message) => report_error(2, message)
      :write_failed(message) => report_error(3, message)
    }
  }

  0
}
