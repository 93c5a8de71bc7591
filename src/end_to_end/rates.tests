// Zones that give their own fouling rate, or a reading.
import server/scenarios { CommandResult, run_command, write_file }
import ../basin_files {
  Given, ReadingGiven, ZoneGiven, inlet, middle, no_crews, outlet, three_zones,
}
import ../main { draw_every_week, printed_plan, refusal, with_basin }

test "a zone with its own rate is planned by it, and the table shows every rate" with scenarios {
  expected = """
    Basin: 3 zones, 9 diffusers, 8 weeks
    No zone falls below its threshold.

    Week  Crews   Drain
       3  1 of 2  Inlet
       5  1 of 2  Middle
       6  1 of 2  Inlet
       7  1 of 2  Outlet

    Zone    Threshold    Rate   Today  Lowest  First due  Cleanings
    Inlet       80.0%  20.00%  100.0%   85.5%     week 3          2
    Middle      80.0%   5.00%  100.0%   83.0%     week 5          1
    Outlet      80.0%   5.00%  100.0%   83.7%     week 7          1
    """
  var given = three_zones(weeks: 8, rate: 5, crews: 2)
  given.zones[inlet].fouling_rate = 20
  expect printed_plan(given) == "{expected}\n"
}

test "a zone fouls on the map just as if the whole basin had its rate" (seed: u64) with scenarios {
  given = basin_files.small_basin(seed)
  with_basin(given.source(), () => {
    usual = draw_every_week(given, " --no-cleaning")
    write_file("basin.json", Given { ..given, fouling_rate: 7.25 }.source())
    other = draw_every_week(given, " --no-cleaning")
    var mixed = copy given
    mixed.zones[0].fouling_rate = 7.25
    write_file("basin.json", mixed.source())
    for week, zones in draw_every_week(given, " --no-cleaning") {
      expect zones[0] == other[week][0] and zones[1..] == usual[week][1..]
    }
  })
}

test "a reading sets its zone's rate, in the plan and on the map" with scenarios {
  expected = """
    Basin: 3 zones, 9 diffusers, 8 weeks
    No zone falls below its threshold.

    Week  Crews   Drain
       3  1 of 2  Middle
       7  1 of 2  Inlet

    Zone    Threshold   Rate   Today  Lowest  First due  Cleanings
    Inlet       80.0%  6.77%  100.0%   85.0%     week 7          1
    Middle      80.0%  3.69%   88.5%   80.8%     week 3          1
    Outlet      80.0%  4.25%  100.0%   80.5%          -          0
    """
  with_basin(basin_files.measured_basin().source(), () => {
    expect run_command("plan basin.json") == CommandResult { stdout: "{expected}\n" }
    expect run_command("map basin.json -w 0").stdout.contains("88.5% this week")
  })
}

test "a zone can't give both a rate and a reading" with scenarios {
  var given = three_zones(weeks: 26, rate: 5, crews: 1)
  given.zones[middle].fouling_rate = 5
  given.zones[middle].reading = ReadingGiven { transfer: 90, weeks_after_cleaning: 4 }
  expect refusal(given.source())
    == "fouling-map: basin.json: zone Middle may have a fouling_rate or a reading, but not both\n"
}

test "a reading that no rate fits is refused" with scenarios {
  var given = three_zones(weeks: 26, rate: 5, crews: 1)
  given.zones[inlet].reading = ReadingGiven { transfer: 5, weeks_after_cleaning: 1 }
  expect refusal(given.source())
    == "fouling-map: basin.json: no rate up to 100 fits the reading of zone Inlet, 5.0% after 1 week\n"
}

test "a zone that's only below today because its rate is rounded up says so" with scenarios {
  expected = """
    Basin: 1 zone, 3 diffusers, 4 weeks
    WARNING: cleaning is already overdue. 1 zone is unsavable.

    Unsavable: Inlet is below 80.0% today. Its reading today is 80.2%, but its rate is rounded up.

    Week  Crews   Drain
       1  1 of 1  Inlet

    Zone   Threshold   Rate  Today  Lowest  First due  Cleanings
    Inlet      80.0%  0.56%  79.8%   79.8%    overdue          1
    """
  zone = ZoneGiven {
    symbol: "A",
    name: "Inlet",
    threshold: 80,
    weeks_since_cleaning: 52,
    reading: ReadingGiven { transfer: 80.2 },
  }

  given = Given { weeks: 4, crews_per_week: 1, zones: [zone], grid: ["AAA"] }
  expect printed_plan(given) == "{expected}\n"
}

test "rounding up isn't blamed if the reading is below too, or is older" with scenarios {
  expected = """
    Basin: 3 zones, 9 diffusers, 2 weeks
    WARNING: the crews cannot keep up. 3 zones are unsavable.

    Unsavable: Inlet is below 80.0% today and in week 1. Its reading today is 80.0%, but its rate is rounded up.
    Unsavable: Middle is below 80.0% today and in week 1.
    Unsavable: Outlet is below 80.0% today and in week 1.

    Week  Crews   Drain
       2  3 of 3  Inlet, Middle, Outlet

    Zone    Threshold   Rate  Today  Lowest  First due  Cleanings
    Inlet       80.0%  0.90%  79.6%   78.9%    overdue          1
    Middle      80.0%  0.45%  79.4%   78.9%    overdue          1
    Outlet      80.0%  0.68%  79.0%   78.3%    overdue          1
    """
  var given = three_zones(weeks: 2, rate: none, crews: 3)
  given.crew_changes = no_crews(1, 1)
  for edit zone in given.zones { zone.weeks_since_cleaning = 52 }
  given.zones[inlet].reading = ReadingGiven { transfer: 80, weeks_after_cleaning: 52 }
  given.zones[middle].reading = ReadingGiven { transfer: 79.9 }
  given.zones[outlet].reading = ReadingGiven { transfer: 80.2, weeks_after_cleaning: 51 }
  expect printed_plan(given) == "{expected}\n"
}
