// The plan's `Note:`, on zones that fall due soon after its last week.
import server/scenarios { run_command, write_file }
import ../basin_files { Given, ZoneGiven, inlet, middle, no_crews, outlet, three_zones }
import ../main { lifetimes, printed_plan, with_basin }

test "a plan that ends at a cliff says so, and its map doesn't" with scenarios {
  with_basin(Given { ..basin_files.north_basin(), seed: 4 }.source(), () => {
    expect run_command("plan basin.json").stdout.lines()[1..4].join("\n") == """
      No zone falls below its threshold.
      Note: 4 zones fall due by week 27, but the crews can clean only 1. Plan more weeks.

      """
    expect not run_command("map basin.json -w 26").stdout.contains("Plan more weeks")
  })
}

test "the note counts the zones and the crews of all the weeks up to the cliff" with scenarios {
  expected = """
    Basin: 3 zones, 9 diffusers, 4 weeks
    No zone falls below its threshold.
    Note: 3 zones fall due by week 6, but the crews can clean only 2. Plan more weeks.

    Week  Crews   Drain
       1  1 of 1  Inlet
       2  1 of 1  Middle
       3  1 of 1  Outlet
       4  1 of 1  Middle

    Zone    Threshold   Today  Lowest  First due  Cleanings
    Inlet       90.0%  100.0%   92.2%     week 4          1
    Middle      90.0%  100.0%   93.5%     week 2          2
    Outlet      90.0%  100.0%   91.3%     week 3          1
    """
  given = three_zones(weeks: 4, rate: 10, crews: 1, thresholds: [90, 90, 90])
  expect printed_plan(given) == "{expected}\n"
}

test "there's no note for zones that fall due one at a time after the last week" with scenarios {
  expected = """
    Basin: 3 zones, 9 diffusers, 1 week
    No zone falls below its threshold.

    No zone is drained.

    Zone    Threshold  Today  Lowest  First due  Cleanings
    Inlet       50.0%  59.5%   50.8%          -          0
    Middle      50.0%  72.5%   61.9%          -          0
    Outlet      50.0%  83.7%   74.0%          -          0
    """
  var given = three_zones(weeks: 1, rate: 10, crews: 1, thresholds: [50, 50, 50])
  given.crew_changes = no_crews(1, 1)
  given.zones[inlet].weeks_since_cleaning = 7
  given.zones[middle].weeks_since_cleaning = 3
  given.zones[outlet].weeks_since_cleaning = 3
  expect printed_plan(given) == "{expected}\n"
}

test "the note looks 26 weeks past the last, and no further" with scenarios {
  (weeks, line) = each(
    (10, ""),
    (11, "Note: 1 zone falls due by week 37, but the crews can clean only 0. Plan more weeks."),
  )

  // Left alone, this zone is first below its threshold in week 37.
  zone = ZoneGiven { symbol: "A", name: "a", threshold: 70.5 }
  given = Given { weeks, fouling_rate: 1, crews_per_week: 0, zones: [zone], grid: ["A"] }
  expect printed_plan(given).lines()[2] == line
}

test "the note only advises more weeks if a longer plan would be accepted" with scenarios {
  expected = """
    Basin: 3 zones, 9 diffusers, 520 weeks
    No zone falls below its threshold.
    Note: 1 zone falls due by week 545, but the crews can clean only 0.

    No zone is drained.

    Zone    Threshold   Today  Lowest  First due  Cleanings
    Inlet        0.0%  100.0%   96.1%          -          0
    Middle       0.0%  100.0%   82.2%          -          0
    Outlet      90.0%  100.0%   90.7%          -          0
    """
  given = three_zones(weeks: 520, rate: 0.04, crews: 0, thresholds: [0, 0, 90])
  expect printed_plan(given) == "{expected}\n"
  expect printed_plan(Given { ..given, weeks: 519 }).lines()[2]
    == "Note: 1 zone falls due by week 545, but the crews can clean only 0. Plan more weeks."
}

test "a booked cleaning counts toward the note" with scenarios {
  var given = three_zones(weeks: 4, rate: 5, crews: 0)
  expect printed_plan(given).contains("Note: 1 zone falls due by week 5,")

  given.crew_changes = [basin_files.CrewChange { week: 1, crews: 1 }]
  given.zones[middle].booked_weeks = [1]
  expect printed_plan(given).contains("Note: 1 zone falls due by week 6,")
}

// The note that's called for by these weeks, in which the zones are next below their thresholds.
fn expected_note(dues: [Int], last_week: Int, crews: Int) -> Text? {
  if dues.any(due => due <= last_week) { return none }
  for week in last_week + 1..=last_week + 26 {
    count = dues.count(due => due <= week)
    cleanings = crews * (week - last_week)
    if count > cleanings {
      subject = if count == 1 { "1 zone falls" } else { "{count} zones fall" }
      return "Note: {subject} due by week {week}, but the crews can clean only {cleanings}. Plan more weeks."
    }
  }

  none
}

test "the plan of any basin has a note exactly when it ends at a cliff" with scenarios {
  has_crews = each(true, false)
  with_basin("", () => {
    var notes = 0
    for seed in 0..200 {
      given = basin_files.small_basin(u64(seed))
      crews = if has_crews { given.crews_per_week } else { 0 }
      write_file("basin.json", Given { ..given, crews_per_week: crews }.source())

      printed = run_command("plan basin.json").stdout
      lines = printed.lines()
      var dues = lifetimes(given)
      for index, zone in given.zones {
        drain = lines.last_where(line => line.contains(" of ") and line.contains(zone.name))
        dues[index] += drain?.trim().cut(' ').0.to_int() else -zone.weeks_since_cleaning
      }

      note = expected_note(dues, given.weeks, crews)
      expect lines[2] == (note else "") and printed.count("Note:") == Int(note is not none)
      notes += Int(note is not none)
    }

    expect 10 < notes < 190
  })
}
