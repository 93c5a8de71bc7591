// Basin files that both commands refuse. Those for rates, margins and bookings are with those
// topics.
import server/scenarios { CommandResult, run_command }
import ../basin_files { Given, ZoneGiven, rewritten, three_zones, two_zones }
import ../main { printed_plan, refusal, with_basin }

test "a file that's missing or wrong exits with 2" with scenarios {
  with_basin(Given { ..two_zones, grid: ["AAABBB", "AAABB"] }.source(), () => {
    expect run_command("plan x")
      == CommandResult { exit_code: 2, stderr: "fouling-map: \"x\": no such file or folder\n" }
    expect run_command("plan basin.json") == CommandResult {
      exit_code: 2,
      stderr: "fouling-map: basin.json: grid row 2 is 5 wide, but row 1 is 6\n",
    }
  })
}

test "a threshold of 0.8 isn't taken as 0.8%" with scenarios {
  given = three_zones(weeks: 4, rate: 10, crews: 1, thresholds: [80, 0.8, 80])
  expect refusal(given.source())
    == "fouling-map: basin.json: the threshold of zone Middle is 0.8, but a threshold is a percent: for 80%, write 80\n"
}

// A basin that never fouls, with the two lowest thresholds that there are.
fn still_basin(weeks: Int) -> Given {
  Given {
    weeks,
    fouling_rate: 0,
    crews_per_week: 0,
    zones: [
      ZoneGiven { symbol: "A", name: "Inlet", threshold: 0 },
      ZoneGiven { symbol: "B", name: "Middle", threshold: 1 },
    ],
    grid: ["AB"],
  }
}

test "520 weeks are planned" with scenarios {
  expected = """
    Basin: 2 zones, 2 diffusers, 520 weeks
    No zone falls below its threshold.

    No zone is drained.

    Zone    Threshold   Today  Lowest  First due  Cleanings
    Inlet        0.0%  100.0%  100.0%          -          0
    Middle       1.0%  100.0%  100.0%          -          0
    """
  expect printed_plan(still_basin(520)) == "{expected}\n"
}

test "521 weeks are refused, with the limit" with scenarios {
  expect refusal(still_basin(521).source()).contains("520")
}

test "a blank Braille cell is neither a symbol nor a name" with scenarios {
  (part, reason) = each(("A", "one visible character"), ("Inlet", "not blank"))
  expect refusal(rewritten(two_zones.source(), part, `\u2800`)).contains(reason)
}

test "two names that differ only in their spacing are refused" with scenarios {
  given = Given {
    fouling_rate: 5,
    crews_per_week: 1,
    zones: [
      ZoneGiven { symbol: "A", name: "Pass 1", threshold: 80 },
      ZoneGiven { symbol: "B", name: " Pass  1", threshold: 80 },
    ],
    grid: ["AB"],
  }

  expect refusal(given.source()) == "fouling-map: basin.json: two zones are named Pass 1\n"
}
