// These tests run the real main on a simulated machine.
import server/scenarios { CommandResult, read_file, run_command, write_file }

const small_basin = """
  \{"name": "Pilot", "weeks": 8, "fouling_rate": 10, "crews_per_week": 1,
   "zones": [\{"symbol": "A", "name": "Inlet", "threshold": 80},
             \{"symbol": "B", "name": "Outlet", "threshold": 70}],
   "grid": ["AAABBB", "AAABB."]}
  """

fn with_basin(source: Str, scene: fn()) {
  scenarios.run(main, autostart: false, files: [("basin.json", source)], scene)
}

test "plan lists which zone is drained in which week" with scenarios {
  expected = """
    Pilot: 2 zones, 11 diffusers, 8 weeks
    No zone falls below its threshold.

    Week  Crews   Drain
       4  1 of 1  Inlet
       7  1 of 1  Outlet
       8  1 of 1  Inlet

    Zone    Threshold   Today  Lowest  First due  Cleanings
    Inlet       80.0%  100.0%   81.1%     week 4          2
    Outlet      70.0%  100.0%   74.0%     week 7          1
    """
  with_basin(small_basin, () => {
    expect run_command("plan basin.json") == CommandResult { stdout: "{expected}\n" }
  })
}

test "plan warns when the crews cannot keep up, and names the zones" with scenarios {
  expected = """
    Pilot: 2 zones, 11 diffusers, 8 weeks
    WARNING: the crews cannot keep up. 2 zones are unsavable.

    Unsavable: Inlet is below 80.0% in weeks 4-8.
    Unsavable: Outlet is below 70.0% in weeks 7-8.

    No zone is drained.

    Zone    Threshold   Today  Lowest  First due  Cleanings
    Inlet       80.0%  100.0%   32.5%     week 4          0
    Outlet      70.0%  100.0%   53.0%     week 7          0
    """
  with_basin(small_basin.replace(`"crews_per_week": 1`, `"crews_per_week": 0`), () => {
    expect run_command("plan basin.json") == CommandResult { stdout: "{expected}\n" }
  })
}

test "a zone that's already below its threshold is unsavable, and is drained first" with scenarios {
  with_basin(small_basin.replace("70", `70, "weeks_since_cleaning": 30`), () => {
    lines = run_command("plan basin.json").stdout.lines().map(line => "{line}")
    expect lines[1] == "WARNING: cleaning is already overdue. 1 zone is unsavable."
    expect lines[3] == "Unsavable: Outlet is below 70.0% today."
    expect lines[6] == "   1  1 of 1  Outlet"
  })
}

test "with no fouling, nothing is drained" with scenarios {
  with_basin(small_basin.replace(`"fouling_rate": 10`, `"fouling_rate": 0`), () => {
    printed = run_command("plan basin.json").stdout
    expect printed.contains("No zone falls below its threshold.\n\nNo zone is drained.\n")
    expect printed.ends_with("Outlet      70.0%  100.0%  100.0%          -          0\n")
  })
}

test "the file's seed chooses the pattern, for the plan and for the map" with scenarios {
  command = each("plan basin.json", "map basin.json --week 3")
  with_basin(small_basin, () => {
    var outputs = List<Text>()
    for seed in [0, 1, 2, 1] {
      write_file("basin.json", small_basin.replace(`"weeks"`, "\"seed\": {seed}, \"weeks\""))
      outputs.push(run_command(command).stdout)
    }

    expect Set.of(outputs).size == 3 and outputs[1] == outputs[3]
  })
}

test "a file that's missing or wrong exits with 2" with scenarios {
  with_basin(small_basin.replace("BB.", "BB"), () => {
    expect run_command("plan x")
      == CommandResult { exit_code: 2, stderr: "fouling-map: \"x\": no such file or folder\n" }
    expect run_command("plan basin.json") == CommandResult {
      exit_code: 2,
      stderr: "fouling-map: basin.json: grid row 2 is 5 wide, but row 1 is 6\n",
    }
  })
}

test "map prints the picture, or saves the same one" with scenarios {
  with_basin(small_basin, () => {
    printed = run_command("map basin.json --week 4")
    expect printed.exit_code == 0 and printed.stdout.starts_with("<svg ")
    expect printed.stdout.contains("With the planned cleanings. No zone falls below")
    expect printed.stdout.contains(`<text class="tag drained"`)
    expect run_command("map basin.json -w 4 -o map.svg") == CommandResult {}
    expect read_file("map.svg") == printed.stdout
  })
}

test "with --no-cleaning, the map shows the zone below its threshold" with scenarios {
  with_basin(small_basin, () => {
    picture = run_command("map basin.json --week 4 --no-cleaning").stdout
    expect picture.contains("If nothing is cleaned.")
      and picture.contains(`<text class="tag below"`)
    expect not picture.contains(`<text class="tag drained"`)
  })
}

test "map refuses a week that isn't forecast, and won't overwrite the basin" with scenarios {
  with_basin(small_basin, () => {
    expect run_command("map basin.json -w 8").exit_code == 0
    expect run_command("map basin.json -w -1").exit_code == 2
    expect run_command("map basin.json -w 9") == CommandResult {
      exit_code: 2,
      stderr: "fouling-map: --week is 9, but the last week is 8\n",
    }

    expect run_command("map basin.json -w 1 -o ./basin.json") == CommandResult {
      exit_code: 2,
      stderr: "fouling-map: --out would overwrite the basin file\n",
    }

    expect read_file("basin.json") == small_basin
    expect run_command("map basin.json -w 1 -o missing/map.svg").exit_code == 3
  })
}
