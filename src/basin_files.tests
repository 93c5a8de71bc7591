// Writes basin files for tests as an outsider would, with none of the program's own code.
import json { Json }

pub type Percent = Decimal(1)
pub type Rate = Decimal(2)

pub data ReadingGiven { transfer: Percent, weeks_after_cleaning: Int? = none }

pub data ZoneGiven {
  symbol: Text,
  name: Text,
  threshold: Percent,
  weeks_since_cleaning: Int = 0,
  fouling_rate: Rate? = none,
  reading: ReadingGiven? = none,
  booked_weeks: List<Int> = [],
}

pub data CrewChange { week: Int, crews: Int }

// A basin file, which needn't be a valid one. A field that's none is left out of it.
pub data Given {
  name: Text? = none,
  weeks: Int = 26,
  fouling_rate: Rate? = none,
  margin: Int = 0,
  seed: u64 = 0,
  crews_per_week: Int,
  crew_changes: List<CrewChange> = [],
  zones: List<ZoneGiven>,
  grid: List<Text>,
}

pub Given is Json

pub fn Given.source(self) -> Text { json.encode(self) }

pub const south_basin = Given {
  name: "South basin",
  weeks: 10,
  fouling_rate: 6,
  seed: 3,
  crews_per_week: 2,
  zones: [
    ZoneGiven { symbol: "A", name: "Inlet", threshold: 82.5, weeks_since_cleaning: 2 },
    ZoneGiven { symbol: "B", name: "Outlet", threshold: 75 },
  ],
  grid: ["AAA.BBB", "AAA.BBB", ".AA.BB."],
}

// The places of the zones in `three_zones`.
pub const inlet = 0
pub const middle = 1
pub const outlet = 2

// A row of three zones, with three diffusers in each.
pub fn three_zones(
  weeks: Int,
  rate: Rate?,
  crews: Int,
  thresholds: [Percent; 3] = [80, 80, 80],
) -> Given {
  Given {
    weeks,
    fouling_rate: rate,
    crews_per_week: crews,
    zones: [
      ZoneGiven { symbol: "A", name: "Inlet", threshold: thresholds[inlet] },
      ZoneGiven { symbol: "B", name: "Middle", threshold: thresholds[middle] },
      ZoneGiven { symbol: "C", name: "Outlet", threshold: thresholds[outlet] },
    ],
    grid: ["AAABBBCCC"],
  }
}

// The crew changes for a shutdown.
pub fn no_crews(first: Int, last: Int) -> List<CrewChange> {
  List.filled_by(last - first + 1, at => CrewChange { week: first + at, crews: 0 })
}
