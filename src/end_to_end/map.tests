// What `map` draws, and where it saves it.
import server/scenarios { CommandResult, read_file, run_command }
import ../basin_files { Given, ZoneGiven, two_zones }
import ../main { with_basin }

test "map prints the picture, or saves the same one" with scenarios {
  with_basin(two_zones.source(), () => {
    printed = run_command("map basin.json --week 4")
    expect printed.exit_code == 0 and printed.stdout.starts_with("<svg ")
    expect printed.stdout.contains("With the planned cleanings. No zone falls below")
    expect printed.stdout.contains(`<text class="tag drained"`)
    expect run_command("map basin.json -w 4 -o map.svg") == CommandResult {}
    expect read_file("map.svg") == printed.stdout
  })
}

const pilot_basin: Str = embed "../../test/golden/pilot.json"
const pilot_map: Str = embed "../../test/golden/pilot-week-5.svg"

// After a deliberate change, save the map again with this command, and look at it.
test "the pilot basin's map is the one that was looked over" with scenarios {
  with_basin(pilot_basin, () => {
    expect run_command("map basin.json --week 5") == CommandResult { stdout: pilot_map }
  })
}

const neglected_map: Str = embed "../../test/golden/neglected-week-3.svg"

test "a whole map with --no-cleaning, which leaves out a booked cleaning too" with scenarios {
  given = Given {
    name: "Pilot",
    weeks: 4,
    fouling_rate: 20,
    crews_per_week: 1,
    zones: [
      ZoneGiven { symbol: "A", name: "Inlet", threshold: 80, booked_weeks: [2] },
      ZoneGiven { symbol: "B", name: "Far outlet", threshold: 50 },
    ],
    grid: ["AAB", ".AB"],
  }

  with_basin(given.source(), () => {
    expect run_command("map basin.json --week 3 --no-cleaning")
      == CommandResult { stdout: neglected_map }
  })
}

test "with --no-cleaning, the map shows the zone below its threshold" with scenarios {
  with_basin(two_zones.source(), () => {
    picture = run_command("map basin.json --week 4 --no-cleaning").stdout
    expect picture.contains("If nothing is cleaned.")
      and picture.contains(`<text class="tag below"`)
    expect not picture.contains(`<text class="tag drained"`)
  })
}

test "with --no-cleaning, a zone that the plan saves isn't called unsavable" with scenarios {
  with_basin(two_zones.source(), () => {
    expect run_command("plan basin.json").stdout.contains("No zone falls below its threshold.")
    expect run_command("map basin.json --week 4 --no-cleaning").stdout.count("unsavable") == 0
  })
}

test "map refuses a week that isn't forecast, and won't overwrite the basin" with scenarios {
  with_basin(two_zones.source(), () => {
    expect run_command("map basin.json -w 8").exit_code == 0
    expect run_command("map basin.json -w -1").exit_code == 2
    expect run_command("map basin.json -w 9") == CommandResult {
      exit_code: 2,
      stderr: "fouling-map: --week is 9, but the last week is 8\n",
    }

    expect run_command("map basin.json -w 1 -o ./basin.json") == CommandResult {
      exit_code: 2,
      stderr: "fouling-map: --out would overwrite the basin file\n",
    }

    expect read_file("basin.json") == two_zones.source()
    expect run_command("map basin.json -w 1 -o missing/map.svg").exit_code == 3
  })
}

test "map won't overwrite the basin" with scenarios {
  source = basin_files.south_basin.source()
  with_basin(source, () => {
    expect run_command("map basin.json --week 1 --out ./basin.json") == CommandResult {
      exit_code: 2,
      stderr: "fouling-map: --out would overwrite the basin file\n",
    }

    expect read_file("basin.json") == source
  })
}
