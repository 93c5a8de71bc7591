// Plans with a margin.
import server/scenarios { CommandResult, run_command }
import ../basin_files { Asked, CrewChange, Given, Rate, inlet, middle, outlet, three_zones }
import ../forecast
import ../main { lifetimes, printed_plan, refusal, with_basin }
import ../outsider { drained_weeks, printed_margin }
import ../worlds

test "a margin brings cleanings forward, on the map too" with scenarios {
  expected = """
    Basin: 3 zones, 9 diffusers, 8 weeks
    No zone falls below its threshold.
    Margin: every zone holds if fouling is 20% faster.

    Week  Crews   Drain
       2  1 of 2  Middle
       6  1 of 2  Inlet
       7  1 of 2  Outlet
       8  1 of 2  Middle

    Zone    Threshold   Rate   Today  Lowest  First due  Cleanings  Margin
    Inlet       80.0%  6.77%  100.0%   89.7%     week 7          1     20%
    Middle      80.0%  3.69%   88.5%   84.7%     week 3          2     20%
    Outlet      80.0%  4.25%  100.0%   87.1%          -          1     20%
    """
  with_basin(Given { ..basin_files.measured_basin(), margin: 20 }.source(), () => {
    expect run_command("plan basin.json") == CommandResult { stdout: "{expected}\n" }
    expect run_command("map basin.json -w 2").stdout.contains(`<text class="tag drained"`)
    expect run_command("map basin.json -w 1").stdout.contains("84.7% this week")
  })
}

test "where the crews can't give every zone its margin, the first listed go first" with scenarios {
  expected = """
    Basin: 3 zones, 9 diffusers, 3 weeks
    No zone falls below its threshold.
    Margin: 50% was asked, but 1 zone has less.

    Week  Crews   Drain
       1  1 of 1  Inlet
       2  1 of 1  Middle
       3  1 of 1  Outlet

    Zone    Threshold  Today  Lowest  First due  Cleanings  Margin
    Inlet       80.0%  89.0%   89.0%     week 3          1     50%
    Middle      80.0%  93.5%   88.3%     week 3          1     50%
    Outlet      80.0%  91.3%   83.7%     week 3          1     14%
    """
  var given = three_zones(weeks: 3, rate: 5, crews: 1)
  given.margin = 50
  given.zones[inlet].weeks_since_cleaning = 7
  given.zones[middle].weeks_since_cleaning = 2
  given.zones[outlet].weeks_since_cleaning = 4
  expect printed_plan(given) == "{expected}\n"
}

test "with a zone below after today, a margin is shown but moves no cleaning" with scenarios {
  expected = """
    Basin: 3 zones, 9 diffusers, 4 weeks
    WARNING: the crews cannot keep up. 1 zone is unsavable.
    Margin: 30% was asked, but 1 zone has less.

    Unsavable: Middle is below 90.0% in weeks 2-4.

    Week  Crews   Drain
       3  1 of 1  Inlet

    Zone    Threshold   Today  Lowest  First due  Cleanings  Margin
    Inlet       90.0%  100.0%   96.4%     week 4          1     30%
    Middle      90.0%  100.0%   61.9%     week 2          0       -
    Outlet      50.0%  100.0%   74.0%          -          0     30%
    """
  var given = three_zones(weeks: 4, rate: 10, crews: 0, thresholds: [90, 90, 50])
  given.margin = 30
  given.crew_changes = [CrewChange { week: 3, crews: 1 }]
  expect printed_plan(given) == "{expected}\n"
}

test "a booked cleaning counts toward the margin" with scenarios {
  expected = """
    Basin: 3 zones, 9 diffusers, 8 weeks
    No zone falls below its threshold.
    Margin: every zone holds if fouling is 20% faster.

    Week  Crews   Drain
       3  1 of 2  Middle (booked)
       6  1 of 2  Outlet
       7  1 of 2  Middle
       8  1 of 2  Inlet

    Zone    Threshold   Today  Lowest  First due  Cleanings  Margin
    Inlet       80.0%  100.0%   89.0%          -          1     20%
    Middle      80.0%  100.0%   88.3%     week 5          2     20%
    Outlet      80.0%  100.0%   87.5%     week 7          1     20%
    """
  var given = three_zones(weeks: 8, rate: 5, crews: 2)
  given.margin = 20
  given.zones[middle].booked_weeks = [3]
  expect printed_plan(given) == "{expected}\n"
}

test "the margin's line follows the note, and counts the zones that have less" with scenarios {
  var given = three_zones(weeks: 4, rate: 10, crews: 1, thresholds: [90, 90, 90])
  given.margin = 100
  printed = printed_plan(given)
  lines = printed.lines()
  expect lines[2].starts_with("Note: ")
  expect lines[3] == "Margin: 100% was asked, but 3 zones have less." and lines[4] == ""
}

test "a margin above 100 is refused" with scenarios {
  expect refusal(Given { ..basin_files.measured_basin(), margin: 101 }.source()).contains("margin")
}

test "the example basin's plan with a margin survives fouling that's 10% faster" with scenarios {
  north = basin_files.north_basin()
  printed = printed_plan(Given { ..north, fouling_rate: 4.5, margin: 10 })
  expect printed.contains("\nMargin: every zone holds if fouling is 10% faster.\n")

  // The cleanings are just those that the faster basin would get.
  faster = printed_plan(Given { ..north, fouling_rate: 4.95 })
  expect faster.contains("No zone falls below its threshold.")
  expect printed.split_text("\n\n").get(1) == faster.split_text("\n\n").get(1)
}

// Whether cleanings in these weeks hold a zone. Its lifetime is read from a faster basin's plan.
fn holds_at(margin: Int, given: Given, zone: Int, weeks: [Int]) -> Bool {
  rate = given.fouling_rate else panic("a small basin has a rate")
  faster = Given { ..given, fouling_rate: Rate.units((rate.units * (100 + margin)).ceil_div(100)) }
  need = forecast.Need {
    last_cleaned: -given.zones[zone].weeks_since_cleaning,
    lifetime: lifetimes(faster)[zone],
  }

  worlds.keeps_above(need, weeks, given.weeks)
}

test "a printed margin is true, and one more isn't" (seed: u64, asked: Asked) with scenarios {
  given = basin_files.small_basin(seed)
  with_basin(
    Given { ..given.with_bookings(seed, each(false, true)), margin: asked }.source(),
    () => {
      printed = run_command("plan basin.json").stdout
      var short = 0
      for index, zone in given.zones {
        weeks = drained_weeks(printed, zone.name)
        cell = printed_margin(printed, zone.name)
        held = if cell == "-" { -1 } else { cell.trim_suffix("%").to_int() else panic("{cell}") }
        expect held <= asked
        if held >= 0 { expect holds_at(held, given, index, weeks) }
        if held < asked {
          expect not holds_at(held + 1, given, index, weeks)
          short += 1
        }
      }

      expect printed.lines().has(match short {
        0 => "Margin: every zone holds if fouling is {asked}% faster."
        1 => "Margin: {asked}% was asked, but 1 zone has less."
        else => "Margin: {asked}% was asked, but {short} zones have less."
      })
    },
  )
}
