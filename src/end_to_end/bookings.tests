// Cleanings that the basin file books, and how the Drain list marks them.
import server/scenarios { CommandResult, run_command, write_file }
import ../basin_files { Given, ZoneGiven, inlet, middle, no_crews, outlet, rewritten, three_zones }
import ../main { printed_plan, refusal, with_basin }

test "a zone with a booking still gets the further cleaning that it needs" with scenarios {
  expected = """
    Basin: 3 zones, 9 diffusers, 9 weeks
    No zone falls below its threshold.

    Week  Crews   Drain
       2  1 of 2  Middle (booked)
       7  2 of 2  Middle, Outlet

    Zone    Threshold   Today  Lowest  First due  Cleanings
    Inlet       80.0%  100.0%   81.2%          -          0
    Middle      80.0%  100.0%   83.0%     week 5          2
    Outlet      80.0%  100.0%   83.7%     week 7          1
    """
  var given = three_zones(weeks: 9, rate: 5, crews: 2)
  given.zones[middle].booked_weeks = [2]
  expect printed_plan(given) == "{expected}\n"
}

test "other cleanings come early if their weeks are booked" with scenarios {
  expected = """
    Basin: 3 zones, 9 diffusers, 8 weeks
    No zone falls below its threshold.

    Week  Crews   Drain
       4  1 of 1  Middle
       5  1 of 1  Inlet (booked)
       6  1 of 1  Outlet
       7  1 of 1  Inlet (booked)

    Zone    Threshold   Today  Lowest  First due  Cleanings
    Inlet       80.0%  100.0%   96.4%          -          2
    Middle      80.0%  100.0%   83.0%     week 5          1
    Outlet      80.0%  100.0%   87.5%     week 7          1
    """
  var given = three_zones(weeks: 8, rate: 5, crews: 1)
  given.zones[inlet].booked_weeks = [7, 5]
  expect printed_plan(given) == "{expected}\n"
}

test "a booking in the due week is enough, and a later one isn't" with scenarios {
  expected = """
    Basin: 3 zones, 9 diffusers, 9 weeks
    No zone falls below its threshold.

    Week  Crews   Drain
       5  1 of 2  Middle
       7  1 of 2  Outlet (booked)
       9  1 of 2  Middle (booked)

    Zone    Threshold   Today  Lowest  First due  Cleanings
    Inlet       80.0%  100.0%   81.2%          -          0
    Middle      80.0%  100.0%   83.0%     week 5          2
    Outlet      80.0%  100.0%   83.7%     week 7          1
    """
  var given = three_zones(weeks: 9, rate: 5, crews: 2)
  given.zones[middle].booked_weeks = [9]
  given.zones[outlet].booked_weeks = [7]
  expect printed_plan(given) == "{expected}\n"
}

test "a booking stays, even if another zone falls below as a result" with scenarios {
  expected = """
    Basin: 3 zones, 9 diffusers, 3 weeks
    WARNING: the crews cannot keep up. 1 zone is unsavable.

    Unsavable: Middle is below 80.0% in week 1.

    Week  Crews   Drain
       1  1 of 1  Inlet (booked)
       2  1 of 1  Middle

    Zone    Threshold   Today  Lowest  First due  Cleanings
    Inlet       80.0%  100.0%   98.7%          -          1
    Middle      80.0%   83.0%   77.7%     week 1          1
    Outlet      80.0%  100.0%   94.7%          -          0
    """
  var given = three_zones(weeks: 3, rate: 5, crews: 1)
  given.zones[inlet].booked_weeks = [1]
  given.zones[middle].weeks_since_cleaning = 4
  expect printed_plan(given) == "{expected}\n"
}

test "a booked cleaning is on the map, but not with --no-cleaning" with scenarios {
  unbooked = three_zones(weeks: 9, rate: 5, crews: 2)
  var given = copy unbooked
  given.zones[middle].booked_weeks = [2]
  with_basin(given.source(), () => {
    expect run_command("map basin.json -w 2").stdout.count(`<text class="tag drained"`) == 1

    neglected = run_command("map basin.json -w 2 --no-cleaning")
    write_file("basin.json", unbooked.source())
    expect run_command("map basin.json -w 2 --no-cleaning") == neglected
    expect run_command("map basin.json -w 2").stdout.count(`<text class="tag drained"`) == 0
  })
}

test "a booked cleaning keeps its zone's place in the list" with scenarios {
  var given = three_zones(weeks: 5, rate: 5, crews: 3)
  given.zones[inlet].booked_weeks = [5]
  given.zones[outlet].booked_weeks = [5]
  expect printed_plan(given).contains("\n   5  3 of 3  Inlet (booked), Middle, Outlet (booked)\n")
}

test "a name that could pass for a booking, or for two zones, is quoted in the list"
    with scenarios {
  expected = """
    Basin: 3 zones, 9 diffusers, 7 weeks
    No zone falls below its threshold.

    Week  Crews   Drain
       3  2 of 3  "Mid (booked)", Mid (booked)
       7  1 of 3  "Pass 1, north"

    Zone           Threshold   Today  Lowest  First due  Cleanings
    Mid (booked)       80.0%   89.0%   81.2%     week 3          1
    Mid                80.0%  100.0%   83.0%     week 5          1
    Pass 1, north      80.0%  100.0%   83.7%     week 7          1
    """
  var given = three_zones(weeks: 7, rate: 5, crews: 3)
  given.zones[inlet].name = "Mid (booked)"
  given.zones[inlet].weeks_since_cleaning = 7
  given.zones[middle].name = "Mid"
  given.zones[middle].booked_weeks = [3]
  given.zones[outlet].name = "Pass 1, north"
  expect printed_plan(given) == "{expected}\n"
}

test "quotes are doubled inside a quoted name, and an inch mark needs none" with scenarios {
  expected = """
    Basin: 3 zones, 9 diffusers, 3 weeks
    No zone falls below its threshold.

    Week  Crews   Drain
       2  3 of 3  9" discs (booked), \"\"\"Old"" pass" (booked), "East,7"" discs" (booked)

    Zone           Threshold   Today  Lowest  First due  Cleanings
    9" discs           80.0%  100.0%   99.4%          -          1
    "Old" pass         80.0%  100.0%   97.6%          -          1
    East,7" discs      80.0%  100.0%   99.2%          -          1
    """
  var given = three_zones(weeks: 3, rate: 5, crews: 3)
  for edit zone in given.zones { zone.booked_weeks = [2] }
  given.zones[inlet].name = `9" discs`
  given.zones[middle].name = `"Old" pass`
  given.zones[outlet].name = `East,7" discs`
  expect printed_plan(given) == "{expected}\n"
}

test "a booked week after the last is refused" with scenarios {
  var given = three_zones(weeks: 8, rate: 5, crews: 1)
  given.zones[outlet].booked_weeks = [9]
  expect refusal(given.source()).contains("Outlet")
}

test "a week that's booked twice is refused" with scenarios {
  var given = three_zones(weeks: 8, rate: 5, crews: 2)
  given.zones[middle].booked_weeks = [3, 3]
  expect refusal(given.source()).contains("Middle")
}

test "a booked week that isn't whole is refused" with scenarios {
  var given = three_zones(weeks: 8, rate: 5, crews: 1)
  given.zones[inlet].booked_weeks = [2]
  expect refusal(rewritten(given.source(), "[2]", "[2.5]")).contains("Inlet")
}

test "a booked week of -1 is told to be at least 1" with scenarios {
  var given = three_zones(weeks: 26, rate: 5, crews: 1)
  given.zones[inlet].booked_weeks = [-1]
  expect refusal(given.source())
    == "fouling-map: basin.json: zone Inlet: \"zones[0].booked_weeks[0]\": must be at least 1\n"
}

test "more bookings than crews are refused" with scenarios {
  var given = three_zones(weeks: 8, rate: 5, crews: 1)
  given.zones[inlet].booked_weeks = [3]
  given.zones[outlet].booked_weeks = [3]
  expect refusal(given.source())
    == "fouling-map: basin.json: week 3 is booked for Inlet, Outlet, but has 1 crew\n"
}

test "a booking in a week with no crew is refused, even with --no-cleaning" with scenarios {
  given = Given {
    weeks: 8,
    fouling_rate: 5,
    crews_per_week: 1,
    crew_changes: no_crews(3, 3),
    zones: [ZoneGiven { symbol: "A", name: "Inlet", threshold: 80, booked_weeks: [3] }],
    grid: ["AAA"],
  }

  with_basin(given.source(), () => {
    expect run_command("map basin.json --week 0 --no-cleaning") == CommandResult {
      exit_code: 2,
      stderr: "fouling-map: basin.json: week 3 is booked for Inlet, but has 0 crews\n",
    }
  })
}
