// Basin files that both commands refuse. The finer points of wording are tested beside the code.
import server/scenarios { CommandResult, run_command }
import ../basin_files { Given, ZoneGiven, no_crews }
import ../main { refusal, with_basin }

test "two names that differ only in their spacing are refused" with scenarios {
  given = Given {
    fouling_rate: 5,
    crews_per_week: 1,
    zones: [
      ZoneGiven { symbol: "A", name: "Pass 1", threshold: 80 },
      ZoneGiven { symbol: "B", name: " Pass  1", threshold: 80 },
    ],
    grid: ["AB"],
  }

  expect refusal(given.source()) == "fouling-map: basin.json: two zones are named Pass 1\n"
}

test "a booking in a week with no crew is refused, even with --no-cleaning" with scenarios {
  given = Given {
    weeks: 8,
    fouling_rate: 5,
    crews_per_week: 1,
    crew_changes: no_crews(3, 3),
    zones: [ZoneGiven { symbol: "A", name: "Inlet", threshold: 80, booked_weeks: [3] }],
    grid: ["AAA"],
  }

  with_basin(given.source(), () => {
    expect run_command("map basin.json --week 0 --no-cleaning") == CommandResult {
      exit_code: 2,
      stderr: "fouling-map: basin.json: week 3 is booked for Inlet, but has 0 crews\n",
    }
  })
}
