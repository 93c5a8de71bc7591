// Basin files that both commands refuse. The finer points of wording are tested beside the code.
import server/scenarios
import ../basin_files { Given, ZoneGiven }
import ../main { refusal }

test "two names that differ only in their spacing are refused" with scenarios {
  given = Given {
    fouling_rate: 5,
    crews_per_week: 1,
    zones: [
      ZoneGiven { symbol: "A", name: "Pass 1", threshold: 80 },
      ZoneGiven { symbol: "B", name: " Pass  1", threshold: 80 },
    ],
    grid: ["AB"],
  }

  expect refusal(given.source()) == "fouling-map: basin.json: two zones are named Pass 1\n"
}
