// What `plan` prints: its verdict, its cleanings and its table of zones.
import server/scenarios
import ../basin_files { CrewChange, inlet, middle, outlet, three_zones }
import ../main { printed_plan }

test "a plan goes by the file's name, seed, bare floor and each zone's age" with scenarios {
  expected = """
    South basin: 2 zones, 16 diffusers, 10 weeks
    No zone falls below its threshold.

    Week  Crews   Drain
       7  1 of 2  Outlet
       9  1 of 2  Inlet

    Zone    Threshold   Today  Lowest  First due  Cleanings
    Inlet       82.5%   98.2%   85.9%     week 9          1
    Outlet      75.0%  100.0%   80.0%     week 7          1
    """
  expect printed_plan(basin_files.south_basin) == "{expected}\n"
}

test "a zone that ends exactly at its threshold isn't drained" with scenarios {
  expected = """
    Basin: 3 zones, 9 diffusers, 4 weeks
    No zone falls below its threshold.

    Week  Crews   Drain
       4  1 of 2  Outlet

    Zone    Threshold   Today  Lowest  First due  Cleanings
    Inlet       80.0%  100.0%   96.4%          -          0
    Middle      83.0%  100.0%   83.0%          -          0
    Outlet      91.4%  100.0%   94.7%     week 4          1
    """
  given = three_zones(weeks: 4, rate: 5, crews: 2, thresholds: [80, 83, 91.4])
  expect printed_plan(given) == "{expected}\n"
}

test "one plan can have a note, a margin, a booking and every column" with scenarios {
  expected = """
    Basin: 3 zones, 9 diffusers, 4 weeks
    No zone falls below its threshold.
    Note: 2 zones fall due by week 5, but the crews can clean only 0. Plan more weeks.
    Margin: 10% was asked, but 1 zone has less.

    Week  Crews   Drain
       2  1 of 1  "Pass 1, north" (booked)

    Zone           Threshold    Rate   Today  Lowest  First due  Cleanings  Margin
    Inlet              80.0%  11.00%  100.0%   82.1%          -          0      5%
    Pass 1, north      80.0%   5.00%  100.0%   93.5%          -          1     10%
    Outlet             80.0%   5.00%   97.0%   83.7%          -          0     10%
    """
  var given = three_zones(weeks: 4, rate: 5, crews: 0)
  given.margin = 10
  given.crew_changes = [CrewChange { week: 2, crews: 1 }]
  given.zones[inlet].fouling_rate = 11
  given.zones[middle].name = "Pass 1, north"
  given.zones[middle].booked_weeks = [2]
  given.zones[outlet].weeks_since_cleaning = 2
  expect printed_plan(given) == "{expected}\n"
}

test "a zone that falls below several times has each stretch listed" with scenarios {
  expected = """
    Basin: 3 zones, 9 diffusers, 9 weeks
    WARNING: the crews cannot keep up. 1 zone is unsavable.

    Unsavable: Middle is below 80.0% in weeks 2, 5-6, 9.

    Week  Crews   Drain
       3  1 of 1  Middle
       7  1 of 1  Middle

    Zone    Threshold   Today  Lowest  First due  Cleanings
    Inlet        0.0%  100.0%    0.0%          -          0
    Middle      80.0%  100.0%   40.9%     week 2          2
    Outlet       0.0%  100.0%    0.0%          -          0
    """
  var given = three_zones(weeks: 9, rate: 20, crews: 0, thresholds: [0, 80, 0])
  given.crew_changes = [CrewChange { week: 3, crews: 1 }, CrewChange { week: 7, crews: 1 }]
  expect printed_plan(given) == "{expected}\n"
}
