// Writes basin files for tests as an outsider would, with none of the program's own code.
import json { Json }
import random

pub type Percent = Decimal(1)
pub type Rate = Decimal(2)
pub type Asked = Int where 1 <= it <= 100  // A margin that asks for something.

pub data ReadingGiven { transfer: Percent, weeks_after_cleaning: Int? = none }

pub data ZoneGiven {
  symbol: Text,
  name: Text,
  threshold: Percent,
  weeks_since_cleaning: Int = 0,
  fouling_rate: Rate? = none,
  reading: ReadingGiven? = none,
  booked_weeks: List<Int> = [],
}

pub data CrewChange { week: Int, crews: Int }

// A basin file, which needn't be a valid one. A field that's none is left out of it.
pub data Given {
  name: Text? = none,
  weeks: Int = 26,
  fouling_rate: Rate? = none,
  margin: Int = 0,
  seed: u64 = 0,
  crews_per_week: Int,
  crew_changes: List<CrewChange> = [],
  zones: List<ZoneGiven>,
  grid: List<Text>,
}

pub Given is Json

pub fn Given.source(self) -> Text { json.encode(self) }

// Changes a file's text, for what a Given can't say. The part has to be there, or a test would
// pass without trying what it means to.
pub fn rewritten(source: Str, part: Str, replacement: Str) -> Text {
  expect source.contains(part)
  source.replace(part, replacement)
}

pub fn Given.crews_in(self, week: Int) -> Int {
  if week == 0 { return 0 }
  @crew_changes.first_where(change => change.week == week)?.crews else @crews_per_week
}

// The row and the column of each of the zone's diffusers.
pub fn Given.places_of(self, zone: Int) -> List<(Int, Int)> {
  var places = List<(Int, Int)>()
  for row, line in @grid {
    for column, symbol in line.char_list() {
      if "{symbol}" == @zones[zone].symbol { places.push((row, column)) }
    }
  }

  places
}

pub const two_zones = Given {
  name: "Pilot",
  weeks: 8,
  fouling_rate: 10,
  crews_per_week: 1,
  zones: [
    ZoneGiven { symbol: "A", name: "Inlet", threshold: 80 },
    ZoneGiven { symbol: "B", name: "Outlet", threshold: 70 },
  ],
  grid: ["AAABBB", "AAABB."],
}

const north_source: Str = embed "../examples/north-basin.json"

pub fn north_basin() -> Given {
  json.decode_strict<Given>(north_source) catch e { panic("the example is a basin file: {e}") }
}

pub const south_basin = Given {
  name: "South basin",
  weeks: 10,
  fouling_rate: 6,
  seed: 3,
  crews_per_week: 2,
  zones: [
    ZoneGiven { symbol: "A", name: "Inlet", threshold: 82.5, weeks_since_cleaning: 2 },
    ZoneGiven { symbol: "B", name: "Outlet", threshold: 75 },
  ],
  grid: ["AAA.BBB", "AAA.BBB", ".AA.BB."],
}

// The indexes of the zones in `three_zones`.
pub const inlet = 0
pub const middle = 1
pub const outlet = 2

// A row of three zones, with three diffusers in each.
pub fn three_zones(
  weeks: Int,
  rate: Rate?,
  crews: Int,
  thresholds: [Percent; 3] = [80, 80, 80],
) -> Given {
  Given {
    weeks,
    fouling_rate: rate,
    crews_per_week: crews,
    zones: [
      ZoneGiven { symbol: "A", name: "Inlet", threshold: thresholds[inlet] },
      ZoneGiven { symbol: "B", name: "Middle", threshold: thresholds[middle] },
      ZoneGiven { symbol: "C", name: "Outlet", threshold: thresholds[outlet] },
    ],
    grid: ["AAABBBCCC"],
  }
}

// Zones named a, b and so on, with these thresholds, and with one diffuser each.
pub fn tiny_basin(weeks: Int, rate: Rate?, crews: Int, thresholds: [Percent]) -> Given {
  zones = List.filled_by(thresholds.size, at => ZoneGiven {
    symbol: "{Char(u8(65 + at))}",
    name: "{Char(u8(97 + at))}",
    threshold: thresholds[at],
  })

  grid: List<Text> = [zones.map(zone => zone.symbol).join("")]
  Given { weeks, fouling_rate: rate, crews_per_week: crews, zones, grid }
}

// Three zones in a basin that has no rate of its own. Two have readings, and one has a rate.
pub fn measured_basin() -> Given {
  var given = three_zones(weeks: 8, rate: none, crews: 2)
  given.zones[inlet].reading = ReadingGiven { transfer: 85, weeks_after_cleaning: 6 }
  given.zones[middle].weeks_since_cleaning = 4
  given.zones[middle].reading = ReadingGiven { transfer: 88.5 }
  given.zones[outlet].fouling_rate = 4.25
  given
}

// The crew changes for a shutdown.
pub fn no_crews(first: Int, last: Int) -> List<CrewChange> {
  List.filled_by(last - first + 1, at => CrewChange { week: first + at, crews: 0 })
}

// Makes a small basin, whose zones are scattered, and whose crews vary and are often too few.
pub fn small_basin(seed: u64) -> Given {
  var rng = random.new(seed), symbols: List<Text> = ["A", "é", "7", "#"], zones = List<ZoneGiven>()
  rng.shuffle(edit symbols)
  for index in 0..rng.between(1, 4) {
    zones.push(ZoneGiven {
      symbol: symbols[index],
      name: "Z{9 - index}",
      threshold: Percent.units(min(rng.between(700, 1030), 1000)),
      weeks_since_cleaning: max(rng.between(-4, 4), 0),
    })
  }

  columns = rng.between(2, 4)
  var cells = List.filled_by(columns * rng.between(2, 3), at => at)
  for edit cell in cells {
    if cell >= zones.size { cell = rng.between(-1, zones.size - 1) }
  }

  rng.shuffle(edit cells)
  var grid = List.filled(cells.size / columns, Text())
  for at, zone in cells {
    grid[at / columns].add(if zone < 0 { "." } else { zones[zone].symbol })
  }

  crews_per_week = rng.between(1, 2)
  weeks = rng.between(1, 7)
  var crew_changes = List<CrewChange>()
  for week in 1..=weeks {
    crews = if rng.chance(0.4) { rng.between(0, 3) } else { crews_per_week }
    if crews != crews_per_week { crew_changes.push(CrewChange { week, crews }) }
  }

  rng.shuffle(edit crew_changes)
  fouling_rate = Rate.units(100 * rng.between(0, 25))
  Given { weeks, fouling_rate, seed, crews_per_week, crew_changes, zones, grid }
}

// If `has_bookings`, about one crew in three is booked, and each zone lists its weeks in any order.
pub fn Given.with_bookings(self, seed: u64, has_bookings: Bool) -> Given {
  if not has_bookings { return self }

  var rng = random.new(~seed), zones = copy @zones
  for week in 1..=@weeks {
    for _ in 0..@crews_in(week) {
      if not rng.chance(0.3) { continue }
      zone = rng.below(zones.size)
      zones[zone].booked_weeks.push_unique(week)
    }
  }

  for edit zone in zones { rng.shuffle(edit zone.booked_weeks) }
  Given { ..self, zones }
}
