// What `plan` prints: its verdict, its cleanings and its table of zones.
import server/scenarios
import ../basin_files { CrewChange, Given, inlet, middle, no_crews, outlet, two_zones, three_zones }
import ../main { printed_plan }

test "plan lists which zone is drained in which week" with scenarios {
  expected = """
    Pilot: 2 zones, 11 diffusers, 8 weeks
    No zone falls below its threshold.

    Week  Crews   Drain
       4  1 of 1  Inlet
       7  1 of 1  Outlet
       8  1 of 1  Inlet

    Zone    Threshold   Today  Lowest  First due  Cleanings
    Inlet       80.0%  100.0%   81.1%     week 4          2
    Outlet      70.0%  100.0%   74.0%     week 7          1
    """
  expect printed_plan(two_zones) == "{expected}\n"
}

test "plan warns when the crews cannot keep up, and names the zones" with scenarios {
  expected = """
    Pilot: 2 zones, 11 diffusers, 8 weeks
    WARNING: the crews cannot keep up. 2 zones are unsavable.

    Unsavable: Inlet is below 80.0% in weeks 4-8.
    Unsavable: Outlet is below 70.0% in weeks 7-8.

    No zone is drained.

    Zone    Threshold   Today  Lowest  First due  Cleanings
    Inlet       80.0%  100.0%   32.5%     week 4          0
    Outlet      70.0%  100.0%   53.0%     week 7          0
    """
  expect printed_plan(Given { ..two_zones, crews_per_week: 0 }) == "{expected}\n"
}

test "a plan goes by the file's name, seed, bare floor and each zone's age" with scenarios {
  expected = """
    South basin: 2 zones, 16 diffusers, 10 weeks
    No zone falls below its threshold.

    Week  Crews   Drain
       7  1 of 2  Outlet
       9  1 of 2  Inlet

    Zone    Threshold   Today  Lowest  First due  Cleanings
    Inlet       82.5%   98.2%   85.9%     week 9          1
    Outlet      75.0%  100.0%   80.0%     week 7          1
    """
  expect printed_plan(basin_files.south_basin) == "{expected}\n"
}

test "a zone that ends exactly at its threshold isn't drained" with scenarios {
  expected = """
    Basin: 3 zones, 9 diffusers, 4 weeks
    No zone falls below its threshold.

    Week  Crews   Drain
       4  1 of 2  Outlet

    Zone    Threshold   Today  Lowest  First due  Cleanings
    Inlet       80.0%  100.0%   96.4%          -          0
    Middle      83.0%  100.0%   83.0%          -          0
    Outlet      91.4%  100.0%   94.7%     week 4          1
    """
  given = three_zones(weeks: 4, rate: 5, crews: 2, thresholds: [80, 83, 91.4])
  expect printed_plan(given) == "{expected}\n"
}

test "one plan can have a note, a margin, a booking and every column" with scenarios {
  expected = """
    Basin: 3 zones, 9 diffusers, 4 weeks
    No zone falls below its threshold.
    Note: 2 zones fall due by week 5, but the crews can clean only 0. Plan more weeks.
    Margin: 10% was asked, but 1 zone has less.

    Week  Crews   Drain
       2  1 of 1  "Pass 1, north" (booked)

    Zone           Threshold    Rate   Today  Lowest  First due  Cleanings  Margin
    Inlet              80.0%  11.00%  100.0%   82.1%          -          0      5%
    Pass 1, north      80.0%   5.00%  100.0%   93.5%          -          1     10%
    Outlet             80.0%   5.00%   97.0%   83.7%          -          0     10%
    """
  var given = three_zones(weeks: 4, rate: 5, crews: 0)
  given.margin = 10
  given.crew_changes = [CrewChange { week: 2, crews: 1 }]
  given.zones[inlet].fouling_rate = 11
  given.zones[middle].name = "Pass 1, north"
  given.zones[middle].booked_weeks = [2]
  given.zones[outlet].weeks_since_cleaning = 2
  expect printed_plan(given) == "{expected}\n"
}

test "a zone that falls below several times has each stretch listed" with scenarios {
  expected = """
    Basin: 3 zones, 9 diffusers, 9 weeks
    WARNING: the crews cannot keep up. 1 zone is unsavable.

    Unsavable: Middle is below 80.0% in weeks 2, 5-6, 9.

    Week  Crews   Drain
       3  1 of 1  Middle
       7  1 of 1  Middle

    Zone    Threshold   Today  Lowest  First due  Cleanings
    Inlet        0.0%  100.0%    0.0%          -          0
    Middle      80.0%  100.0%   40.9%     week 2          2
    Outlet       0.0%  100.0%    0.0%          -          0
    """
  var given = three_zones(weeks: 9, rate: 20, crews: 0, thresholds: [0, 80, 0])
  given.crew_changes = [CrewChange { week: 3, crews: 1 }, CrewChange { week: 7, crews: 1 }]
  expect printed_plan(given) == "{expected}\n"
}

test "with no fouling, nothing is drained" with scenarios {
  printed = printed_plan(Given { ..two_zones, fouling_rate: 0 })
  expect printed.contains("No zone falls below its threshold.\n\nNo zone is drained.\n")
  expect printed.ends_with("Outlet      70.0%  100.0%  100.0%          -          0\n")
}

test "a zone that's already below its threshold is unsavable, and is drained first" with scenarios {
  var given = copy two_zones
  given.zones[1].weeks_since_cleaning = 30
  printed = printed_plan(given)
  lines = printed.lines()
  expect lines[1] == "WARNING: cleaning is already overdue. 1 zone is unsavable."
  expect lines[3] == "Unsavable: Outlet is below 70.0% today."
  expect lines[6] == "   1  1 of 1  Outlet"
}

test "an overdue zone is kept above from week 1, but not at a saved zone's cost" with scenarios {
  expected = """
    Basin: 3 zones, 9 diffusers, 10 weeks
    WARNING: the crews cannot keep up. 2 zones are unsavable.

    Unsavable: Inlet is below 80.0% in weeks 9-10.
    Unsavable: Middle is below 80.0% today and in weeks 8-10.

    Week  Crews   Drain
       1  1 of 1  Middle
       2  1 of 1  Middle
       3  1 of 1  Outlet
       4  1 of 1  Inlet
       5  1 of 1  Middle

    Zone    Threshold   Today  Lowest  First due  Cleanings
    Inlet       80.0%  100.0%   68.2%     week 5          1
    Middle      80.0%   72.5%   51.4%    overdue          3
    Outlet      40.0%   97.0%   41.8%     week 7          1
    """
  var given = three_zones(weeks: 10, rate: 10, crews: 1, thresholds: [80, 80, 40])
  given.crew_changes = no_crews(6, 10)
  given.zones[middle].weeks_since_cleaning = 3
  given.zones[outlet].weeks_since_cleaning = 1
  expect printed_plan(given) == "{expected}\n"
}

test "zones that a shutdown dooms are kept above until it starts" with scenarios {
  expected = """
    Basin: 3 zones, 9 diffusers, 14 weeks
    WARNING: the crews cannot keep up. 3 zones are unsavable.

    Unsavable: Inlet is below 90.0% in weeks 8-14.
    Unsavable: Middle is below 90.0% in weeks 5-14.
    Unsavable: Outlet is below 90.0% in weeks 5-14.

    Week  Crews   Drain
       1  1 of 1  Middle
       2  1 of 1  Outlet
       3  1 of 1  Middle
       4  1 of 1  Inlet

    Zone    Threshold   Today  Lowest  First due  Cleanings
    Inlet       90.0%  100.0%   33.5%     week 4          1
    Middle      90.0%  100.0%    0.8%     week 2          2
    Outlet      90.0%  100.0%    0.0%     week 3          1
    """
  var given = three_zones(weeks: 14, rate: 10, crews: 1, thresholds: [90, 90, 90])
  given.crew_changes = no_crews(5, 14)
  expect printed_plan(given) == "{expected}\n"
}

// The example basin over a whole year, with a shutdown.
fn north_year(rate: basin_files.Rate, seed: u64, shutdown: [CrewChange]) -> Given {
  north = basin_files.north_basin()
  Given {
    ..north,
    weeks: 52,
    fouling_rate: rate,
    seed,
    crew_changes: shutdown + north.crew_changes,
  }
}

test "a shutdown in mid-year leaves no doubt about the plan" with scenarios {
  expect printed_plan(north_year(5, 66, no_crews(31, 39))).lines()[1]
    == "WARNING: the crews cannot keep up. 3 zones are unsavable."
}

test "a winter shutdown doesn't spoil the spring" with scenarios {
  printed = printed_plan(north_year(7, 9, no_crews(39, 52)))
  first_weeks = printed.lines().filter_map(line => {
    (try line.cut_text("% in weeks ").1).split_in(ascii_set("-,.")).first()?.to_int()
  })

  expect first_weeks.size == 6 and first_weeks.filter(week => week < 39) == []
  expect not printed.contains("ruled out")
}
