// These tests run the real main on a simulated machine.
import server/scenarios { CommandResult, run_command }

const small_basin = """
  \{"name": "Pilot", "weeks": 8, "fouling_rate": 10, "crews_per_week": 1,
   "zones": [\{"symbol": "A", "name": "Inlet", "threshold": 80},
             \{"symbol": "B", "name": "Outlet", "threshold": 70}],
   "grid": ["AAABBB", "AAABB."]}
  """

fn with_basin(source: Str, scene: fn()) {
  scenarios.run(main, autostart: false, files: [("basin.json", source)], scene)
}

test "plan reads the basin" with scenarios {
  with_basin(small_basin, () => {
    expect run_command("plan basin.json") == CommandResult { stdout: "Pilot: 2 zones, 8 weeks\n" }
  })
}

test "a file that's missing or wrong exits with 2" with scenarios {
  with_basin(small_basin.replace("BB.", "BB"), () => {
    expect run_command("plan x")
      == CommandResult { exit_code: 2, stderr: "fouling-map: \"x\": no such file or folder\n" }
    expect run_command("plan basin.json") == CommandResult {
      exit_code: 2,
      stderr: "fouling-map: basin.json: grid row 2 is 5 wide, but row 1 is 6\n",
    }
  })
}
