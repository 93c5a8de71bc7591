// What `map` draws, and where it saves it.
import server/scenarios { CommandResult, read_file, run_command }
import ../basin_files { Given, ZoneGiven }
import ../main { with_basin }

const neglected_map: Str = embed "../../test/golden/neglected-week-3.svg"

test "a whole map with --no-cleaning, which leaves out a booked cleaning too" with scenarios {
  given = Given {
    name: "Pilot",
    weeks: 4,
    fouling_rate: 20,
    crews_per_week: 1,
    zones: [
      ZoneGiven { symbol: "A", name: "Inlet", threshold: 80, booked_weeks: [2] },
      ZoneGiven { symbol: "B", name: "Far outlet", threshold: 50 },
    ],
    grid: ["AAB", ".AB"],
  }

  with_basin(given.source(), () => {
    expect run_command("map basin.json --week 3 --no-cleaning")
      == CommandResult { stdout: neglected_map }
  })
}

test "map won't overwrite the basin" with scenarios {
  source = basin_files.south_basin.source()
  with_basin(source, () => {
    expect run_command("map basin.json --week 1 --out ./basin.json") == CommandResult {
      exit_code: 2,
      stderr: "fouling-map: --out would overwrite the basin file\n",
    }

    expect read_file("basin.json") == source
  })
}
