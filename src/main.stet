// wheelday MISSION [--trace INTERVAL [--failed WHEEL]]
//
// Reads a mission, flies it with all wheels and without each, and prints the report. With
// --trace, it prints the history of one flight instead.
import cli
import io
import system
import ./mission { Mission }
import ./mission_file { Invalid, read_mission }
import ./report { report, warnings }
import ./study { Study }
import ./trace { write_trace }

// Simulates a satellite's day on reaction wheels, and shows which pictures survive the loss of one.
data Options {
  mission: cli.FileOrDash,  // the mission's JSON file, or - for standard input
  // print one run as CSV in place of the report, with a row this often, as in 10s
  trace: Interval?,
  failed: Text?,  // in that run, this wheel has failed
} where failed is none or trace is not none, "--failed only goes with --trace"

type Interval = Duration where it > 0s, "must be above 0s"

Options is cli.Cli {
  mission as "MISSION", trace as "--trace INTERVAL", failed as "--failed WHEEL"
}

// The ways that a run can fail. Each one holds the message for the user.
type Failure = bad_input(Text) | write_failed(Text)

fn find_failed_wheel(mission: Mission, name: Text?) -> Int? {
  wanted = try name
  mission.wheels.find_where(wheel => wheel.name == wanted)
    else fail Failure.bad_input("no wheel is named {wanted}")
}

fn run(options: Options) {
  claim if succeeds and options.trace is none {
    any read_mission(_) returned mission {
      io.printed() == report(mission, Study.of(mission)).bytes
    }
  }

  source = io.reader_or_stdin(options.mission.path()).read_all() catch e {
    fail Failure.bad_input("{e}")
  }

  mission = read_mission(source) catch Invalid { place, reason } {
    fail Failure.bad_input("{place} {reason}")
  }

  failed = find_failed_wheel(mission, options.failed)
  io.with_stdout(add => match options.trace {
    some(interval) => {
      // The warnings go to standard error, so that the output is only CSV.
      flight = write_trace(mission, failed, interval, add)
      for warning in warnings(flight).lines() { io.print_error("wheelday: {warning}") }
    }
    none => add(report(mission, Study.of(mission)))
  }) catch e {
    fail Failure.write_failed("the output is incomplete: {e.text()}")
  }
}

// Prints the message on standard error, with any control characters escaped, and returns the code.
fn report_error(exit_code: u8, message: Str) -> u8 {
  io.report(exit_code, "wheelday: {system.unquoted_line(message)}")
}

fn main() -> u8 {
  options = cli.read<Options>("wheelday") catch e { return cli.report(e) }
  run(options) catch failure {
    return match failure {
      :bad_input(message) => report_error(2, message)
      :write_failed(message) => report_error(3, message)
    }
  }

  0
}
