import cli
import io
import system
import ./basin { Basin }
import ./forecast
import ./plan
import ./report

// Forecasts how an aeration basin's diffusers foul, and plans their cleaning.
type Command =
  | plan(basin: cli.File)  // list which zone is drained in which week

Command is cli.Cli

// The ways that a run can fail. Each one holds the message for the user.
type Failure = bad_input(Text) | write_failed(Text)

fn read_basin(file: cli.File) -> Basin {
  source = io.read(file.path()) catch e { fail Failure.bad_input("{e}") }
  basin.parse(source) catch e { fail Failure.bad_input("{file.text()}: {e.message}") }
}

fn print_plan(file: cli.File) {
  site = read_basin(file)
  planned = plan.make(forecast.of_each_zone(site), site.crews)
  io.with_stdout(add => add(report.write(site, planned))) catch e {
    fail Failure.write_failed("the plan is incomplete: {e}")
  }
}

fn run(command: Command) {
  match command {
    :plan(file) => print_plan(file)
  }
}

// Prints the message on standard error, with any control characters escaped, and returns the code.
fn report_error(exit_code: u8, message: Str) -> u8 {
  io.report(exit_code, "fouling-map: {system.unquoted_line(message)}")
}

fn main() -> u8 {
  command = cli.read<Command>("fouling-map") catch e { return cli.report(e) }
  run(command) catch failure {
    return match failure {
      :bad_input(message) => report_error(2, message)
      :write_failed(message) => report_error(3, message)
    }
  }

  0
}
