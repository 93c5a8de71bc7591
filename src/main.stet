import cli
import io
import system
import ./basin { Basin }
import ./forecast { Forecast }
import ./map
import ./outlook
import ./plan
import ./report
import ./terms { Terms }

// Forecasts how an aeration basin's diffusers foul, and plans their cleaning.
type Command =
  | plan(basin: cli.File)             // list which zone is drained in which week
  | map(basin: cli.File, MapOptions)  // draw the transfer loss in one week, as SVG

data MapOptions {
  week: Size,         // the week to draw, where 0 is today
  no_cleaning: Bool,  // draw what happens if nothing is cleaned
  out: cli.File?,     // where to save the picture, in place of printing it
}

Command is cli.Cli
MapOptions is cli.Cli { week as "-w --week WEEK", out as "-o --out FILE" }

// The ways that a run can fail. Each one holds the message for the user.
type Failure = bad_input(Text) | write_failed(Text)

// Whichever command asks, a plan is for the basin that was read, with its own crews and bookings
// or with no crews.
claim before plan.make(zones, terms, margin, _) {
  last basin.parse(_) returned site
    and forecast.of_each_zone(site) returns forecasts
    and zones == forecasts
    and margin == site.margin
    and (identical(terms, Terms.of(site)) or terms.crews.all(count => count == 0))
}

fn read_basin(file: cli.File) -> Basin {
  claim if succeeds {
    any io.read(path, _) returned source {
      path == file.path() and basin.parse(source) returns site and site == result
    }
  }

  source = io.read(file.path()) catch e { fail Failure.bad_input("{e}") }
  basin.parse(source) catch e { fail Failure.bad_input("{file.text()}: {e.message}") }
}

fn forecast_zones(file: cli.File, site: Basin) -> List<Forecast> {
  forecast.of_each_zone(site) catch e { fail Failure.bad_input("{file.text()}: {e.message}") }
}

fn print_plan(file: cli.File) {
  // What's printed is the plan for the file's own zones and crews, and the cliff that it ends at.
  claim before report.write(shown, shown_zones, shown_plan, shown_cliff) {
    last read_basin(file) returned basin_read
      and shown == basin_read
      and forecast.of_each_zone(shown) returns forecasts
      and shown_zones == forecasts
      and identical(shown_plan, plan.make(shown_zones, Terms.of(shown), shown.margin))
      and shown_cliff == outlook.find_cliff(shown, shown_zones, shown_plan.roster)
  }

  claim if succeeds {
    any report.write(_, _, _, _) returned text { io.printed() == text.bytes }
  }

  site = read_basin(file)
  zones = forecast_zones(file, site)
  planned = plan.make(zones, Terms.of(site), site.margin)
  cliff = outlook.find_cliff(site, zones, planned.roster)
  io.with_stdout(add => add(report.write(site, zones, planned, cliff))) catch e {
    fail Failure.write_failed("the plan is incomplete: {e}")
  }
}

fn draw_map(file: cli.File, options: MapOptions) {
  // What's drawn is the week that was asked for, under the plan that `plan` prints.
  claim before map.draw(shown, shown_zones, shown_plan, week, no_cleaning) {
    last read_basin(file) returned basin_read
      and shown == basin_read
      and forecast.of_each_zone(shown) returns forecasts
      and shown_zones == forecasts
      and week == options.week
      and no_cleaning == options.no_cleaning
      and if options.no_cleaning {
        identical(
          shown_plan,
          plan.make(shown_zones, Terms.unbooked(shown_plan.roster.terms.crews), shown.margin),
        )
          and shown_plan.roster.drained.size == shown.crews.size
          and shown_plan.roster.drained.all(drained => drained.is_empty())
      } else {
        identical(shown_plan, plan.make(shown_zones, Terms.of(shown), shown.margin))
      }
  }

  site = read_basin(file)
  if options.week > site.last_week() {
    fail Failure.bad_input("--week is {options.week}, but the last week is {site.last_week()}")
  }

  zones = forecast_zones(file, site)
  out = options.out?.path()
  if out is some(path) {
    is_input = io.is_same_file(file.path(), path) catch e { fail Failure.write_failed("{e}") }
    if is_input {
      fail Failure.bad_input("--out would overwrite the basin file")
    }
  }

  terms = if options.no_cleaning {
    Terms.unbooked(site.crews.map(_ => Size(0)))
  } else {
    Terms.of(site)
  }

  planned = plan.make(zones, terms, site.margin)
  picture = map.draw(site, zones, planned, options.week, options.no_cleaning)
  io.save_or_print(out, add => add(picture)) catch e {
    fail Failure.write_failed("couldn't write the map: {e}")
  }
}

fn run(command: Command) {
  match command {
    :plan(file) => print_plan(file)
    :map(file, options) => draw_map(file, options)
  }
}

// Prints the message on standard error, with any control characters escaped, and returns the code.
fn report_error(exit_code: u8, message: Str) -> u8 {
  io.report(exit_code, "fouling-map: {system.unquoted_line(message)}")
}

fn main() -> u8 {
  command = cli.read<Command>("fouling-map") catch e { return cli.report(e) }
  run(command) catch failure {
    return match failure {
      :bad_input(message) => report_error(2, message)
      :write_failed(message) => report_error(3, message)
    }
  }

  0
}
