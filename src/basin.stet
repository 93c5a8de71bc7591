// The basin that the engineer describes, and the reading of its file.
import json { Json }
import ./appearance { as_seen, is_visible }
import ./tenths { Tenths }

// The percent of its transfer that a typical diffuser inside a colony loses each week.
pub type FoulingRate = Decimal(2) where 0 <= it <= 100

// How much faster than predicted the zones might foul, in percent.
pub type Margin = Int where 0 <= it <= 100

// A zone's transfer, as it was measured `age` weeks after a cleaning.
pub data Reading { transfer: Tenths, age: Size } where transfer < 1000 and age >= 1

// Where a zone's fouling rate comes from.
pub type RateSource = of_basin(FoulingRate) | own(FoulingRate) | measured(Reading)

pub data Zone {
  symbol: Char,
  name: Text,
  threshold: Tenths,
  weeks_since_cleaning: Size,
  rate: RateSource,
}

// The floor of the basin, as cells in rows. A cell holds the index of its diffuser's zone, or none
// if it has no diffuser, so a diffuser can't be in two zones, or in none.
pub data Grid { rows: Size, columns: Size, cells: List<Size?> } where cells.size == rows * columns

pub type Basin {
  pub readonly name: Text,
  pub readonly grid: Grid,
  pub readonly zones: List<Zone>,
  pub readonly crews: List<Size>,       // The crews in each week.
  pub readonly crews_per_week: Size,    // The usual number, which also holds after the last week.
  pub readonly booked: List<Set<Int>>,  // The zones that are booked to be drained in each week.
  pub readonly margin: Margin,
  pub readonly seed: u64,
}
  // Week 0 is today, and has no crew.
  claim @crews.size >= 2 and @crews[0] == 0

  // Time and memory grow with the weeks, so a slip of the keyboard mustn't ask for millions.
  claim @crews.size <= 1 + 520

  // Each booking is for a zone that the basin has, and there's a crew for it.
  claim @booked.size == @crews.size and every week in 0..@crews.size {
    @booked[week].size <= @crews[week] and every zone in @booked[week] { 0 <= zone < @zones.size }
  }

  // Each diffuser is in a zone that the basin has, and each zone has a diffuser.
  claim every cell in @grid.cells {
    if cell is some(zone) { zone < @zones.size }
  }
  claim every zone in 0..@zones.size {
    any cell in @grid.cells { cell == zone }
  }

  // No threshold is a fraction that was meant as a percent, such as 0.8 for 80%.
  claim every zone in @zones { zone.threshold == 0 or zone.threshold >= 10 }

  // A symbol in the grid, or a name in the plan, can only mean one zone.
  claim are_distinct(@zones)

spec fn are_distinct(zones: [Zone]) -> Bool {
  every later in 0..zones.size {
    every earlier in 0..later {
      zones[earlier].symbol != zones[later].symbol
        and as_seen(zones[earlier].name) != as_seen(zones[later].name)
    }
  }
}

pub data Invalid { message: Text }

pub fn Basin.last_week(self) -> Int { @crews.size - 1 }

// Returns none for bare floor, and for a place that's outside the grid.
pub fn Grid.zone_at(self, row: Int, column: Int) -> Size? {
  if not (0 <= row < @rows and 0 <= column < @columns) { return none }
  @cells[row * @columns + column]
}

const bare_floor: Char = '.'
pub const most_weeks = 520

type Percent = Decimal(1) where 0 <= it <= 100
type Threshold = Percent where it == 0 or it >= 1, "is a percent: for 80%, write 80"
type MeasuredPercent = Decimal(1) where 1 <= it <= 99.9
type Week = Int where it >= 1  // As a Size, it would tell a negative week to be at least 0.
type Weeks = Week where it <= most_weeks
type Age = Week where it <= Size.largest()
type Name = Text where is_name(it), "must be one line of text, and not blank"

fn is_name(text: Str) -> Bool {
  is_visible(text) and not text.char_list().any(c => c.is_unsafe_to_print())
}

data ReadingEntry { transfer: MeasuredPercent, weeks_after_cleaning: Age? }

data ZoneEntry {
  symbol: Text,
  name: Name,
  threshold: Threshold,
  weeks_since_cleaning: Size = 0,
  fouling_rate: FoulingRate?,
  reading: ReadingEntry?,
  booked_weeks: List<Week> = [],
}

// A null is likely a measurement that went missing, so a default mustn't quietly replace it.
ReadingEntry is Json { null_is_none = false }
ZoneEntry is Json { null_is_none = false }

data CrewChange is Json { week: Week, crews: Size }

data BasinFile {
  name: Name = "Basin",
  weeks: Weeks = 26,
  fouling_rate: FoulingRate?,
  margin: Margin = 0,
  seed: u64 = 0,
  crews_per_week: Size,
  crew_changes: List<CrewChange> = [],
  zones: List<ZoneEntry>,
  grid: List<Text>,
}

BasinFile is Json { null_is_none = false }

// Just enough of a file to tell its two likeliest slips, with its numbers as they were written.
data RawZone is Json { name: Name, threshold: json.Number }
data RawFile is Json { weeks: json.Number?, zones: List<RawZone> }

// Words a refusal where the decoder wouldn't help. It gives no limit for a number that's too large
// for an Int, names no zone, and blames a threshold of 0.85 for its second decimal.
fn explain_slip(source: [u8]) -> Text? {
  file = json.decode<RawFile>(source) catch _ { return none }
  if file.weeks is some(weeks) and is_above(weeks, most_weeks) {
    return "weeks is {weeks.source}, but a plan can have at most {most_weeks}"
  }

  zone =
    try file.zones.first_where(each => is_above(each.threshold, 0) and is_below(each.threshold, 1))
  given = "the threshold of zone {zone.name} is {zone.threshold.source}"
  "{given}, but a threshold is a percent: for 80%, write 80"
}

// Adds the zone's name to a complaint about its rate, reading or bookings. The decoder only gives
// its index.
fn name_the_zone(source: [u8], complaint: json.Error) -> Text? {
  (index, some(field)) = (try complaint.path.strip_prefix("zones[")).cut_text("].") else return none
  if field.cut('.').0.cut('[').0 is not "fouling_rate" | "reading" | "booked_weeks" { return none }

  file = json.parse_with(source, json.Options { allow_duplicates: true }) catch _ { return none }
  name = file.at("zones").item(try index.to_int()).at("name").decode<Name>() catch _ { return none }
  "zone {name}: {complaint}"
}

fn is_above(number: json.Number, limit: Int) -> Bool {
  number.compare(json.Number.from_int(limit)) == 1
}

fn is_below(number: json.Number, limit: Int) -> Bool {
  number.compare(json.Number.from_int(limit)) == -1
}

// A zone has the one rate or reading that it gives, and the basin's rate only if it gives neither.
spec fn is_rate_of(source: RateSource, entry: ZoneEntry, basin_rate: FoulingRate?) -> Bool {
  match source {
    :of_basin(rate) => basin_rate == rate and entry.fouling_rate is none and entry.reading is none
    :own(rate) => entry.fouling_rate == rate and entry.reading is none
    :measured(reading) => entry.fouling_rate is none
      and entry.reading is some(given)
      and reading.transfer == given.transfer.units
      and reading.age == (given.weeks_after_cleaning else entry.weeks_since_cleaning)
  }
}

// The zone is the one that this entry describes.
spec fn is_zone_of(zone: Zone, entry: ZoneEntry, basin_rate: FoulingRate?) -> Bool {
  entry.symbol.char_list() == [zone.symbol]
    and zone.symbol != '.'
    and zone.name == entry.name
    and zone.threshold == entry.threshold.units
    and zone.weeks_since_cleaning == entry.weeks_since_cleaning
    and is_rate_of(zone.rate, entry, basin_rate)
}

// A dot is bare floor, and any other character is a diffuser in the zone that has that symbol.
spec fn is_cell_of(cell: Size?, symbol: Char, zones: [Zone]) -> Bool {
  match cell {
    some(zone) => zone < zones.size and zones[zone].symbol == symbol and symbol != '.'
    none => symbol == '.'
  }
}

spec fn are_cells_of(cells: [Size?], symbols: [Char], zones: [Zone]) -> Bool {
  cells.size == symbols.size
    and every at in 0..cells.size { is_cell_of(cells[at], symbols[at], zones) }
}

spec fn symbols_in(lines: [Text]) -> [Char] { lines.flat_map(line => line.chars.remaining()) }

spec fn is_grid_of(grid: Grid, lines: [Text], zones: [Zone]) -> Bool {
  grid.rows == lines.size
    and lines.all(line => line.char_list().size == grid.columns)
    and are_cells_of(grid.cells, symbols_in(lines), zones)
}

// Each week after today has the usual crews, unless a change names that week.
spec fn are_crews_of(crews: [Size], file: BasinFile) -> Bool {
  crews.size == file.weeks + 1
    and (every change in file.crew_changes {
      change.week < crews.size and crews[change.week] == change.crews
    })
    and every week in 1..crews.size {
      crews[week] == file.crews_per_week or any change in file.crew_changes { change.week == week }
    }
}

// A zone is booked in just the weeks that it lists.
spec fn are_bookings_of(booked: [Set<Int>], entries: [ZoneEntry]) -> Bool {
  every zone, entry in entries {
    (every week in entry.booked_weeks { week < booked.size and booked[week].has(zone) })
      and every week in 0..booked.size {
        if booked[week].has(zone) {
          any listed in entry.booked_weeks { listed == week }
        }
      }
  }
}

// The basin has everything that the file gives, and nothing else.
spec fn is_basin_of(site: Basin, file: BasinFile) -> Bool {
  site.name == file.name
    and site.margin == file.margin
    and site.seed == file.seed
    and site.crews_per_week == file.crews_per_week
    and site.zones.size == file.zones.size
    and (every at, zone in site.zones { is_zone_of(zone, file.zones[at], file.fouling_rate) })
    and is_grid_of(site.grid, file.grid, site.zones)
    and are_crews_of(site.crews, file)
    and are_bookings_of(site.booked, file.zones)
}

pub fn parse(source: [u8]) -> Basin {
  claim if succeeds {
    json.decode_strict<BasinFile>(source) returns file and is_basin_of(result, file)
  }

  file = json.decode_strict<BasinFile>(source) catch e {
    fail Invalid { message: name_the_zone(source, e) else explain_slip(source) else "{e}" }
  }

  zones = read_zones(file.zones, file.fouling_rate)
  grid = read_grid(file.grid, zones)
  crews = read_crews(file)
  Basin {
    name: file.name,
    grid,
    zones,
    crews,
    crews_per_week: file.crews_per_week,
    booked: read_bookings(file.zones, crews),
    margin: file.margin,
    seed: file.seed,
  }
}

fn read_zones(entries: [ZoneEntry], basin_rate: FoulingRate?) -> List<Zone> {
  claim if succeeds {
    result.size == entries.size
      and (every at, zone in result { is_zone_of(zone, entries[at], basin_rate) })
      and are_distinct(result)
  }

  if entries.is_empty() { fail Invalid { message: "the basin has no zones" } }

  var zones = List<Zone>(), symbols = Set<Char>(), names = Set<Text>()
  for entry in entries {
    invariant every zone in zones { symbols.has(zone.symbol) and names.has(as_seen(zone.name)) }
    invariant are_distinct(zones)

    symbol = read_symbol(entry.symbol) else fail Invalid {
      message: "the symbol of zone {entry.name} must be one visible character, and not a dot",
    }

    if not symbols.add(symbol) {
      fail Invalid { message: "two zones have the symbol {symbol}" }
    }

    name = as_seen(entry.name)
    if not names.add(name) { fail Invalid { message: "two zones are named {name}" } }
    zones.push(Zone {
      symbol,
      name: entry.name,
      threshold: entry.threshold.units,
      weeks_since_cleaning: entry.weeks_since_cleaning,
      rate: read_rate(entry, basin_rate),
    })
  }

  zones
}

fn read_rate(entry: ZoneEntry, basin_rate: FoulingRate?) -> RateSource {
  match (entry.fouling_rate, entry.reading) {
    (some(_), some(_)) => fail Invalid {
      message: "zone {entry.name} may have a fouling_rate or a reading, but not both",
    }
    (some(rate), none) => :own(rate)
    (none, some(given)) => :measured(read_reading(given, entry))
    (none, none) => :of_basin(basin_rate else fail Invalid {
      message: "zone {entry.name} needs a fouling_rate or a reading, since the basin has no rate",
    })
  }
}

fn read_reading(given: ReadingEntry, entry: ZoneEntry) -> Reading {
  age = given.weeks_after_cleaning else entry.weeks_since_cleaning
  if age == 0 {
    fail Invalid {
      message: "the reading of zone {entry.name} needs a weeks_after_cleaning of at least 1",
    }
  }

  Reading { transfer: given.transfer.units, age }
}

fn read_symbol(text: Str) -> Char? {
  [symbol] = text.char_list() else return none
  if symbol == bare_floor or not is_visible(text) or symbol.is_unsafe_to_print() { return none }
  symbol
}

fn read_grid(lines: [Text], zones: [Zone]) -> Grid {
  claim if succeeds { is_grid_of(result, lines, zones) }
  claim if succeeds {
    every zone in 0..zones.size {
      any cell in result.cells { cell == zone }
    }
  }

  first_line = lines.first() else fail Invalid { message: "the grid has no rows" }
  columns = first_line.char_count()
  var zone_of = Map<Char, Size>()
  for index, zone in zones {
    invariant every symbol, at in zone_of { at < zones.size and zones[at].symbol == symbol }

    zone_of[zone.symbol] = index
  }

  var cells = List<Size?>(), has_diffuser = List.filled(zones.size, false)
  for row, line in lines {
    invariant lines[..row].all(done => done.char_list().size == columns)
    invariant cells.size == row * columns
    invariant are_cells_of(cells, symbols_in(lines[..row]), zones)
    invariant every zone in 0..zones.size {
      if has_diffuser[zone] {
        any cell in cells { cell == zone }
      }
    }

    symbols = line.char_list()
    if symbols.size != columns {
      fail Invalid { message: "grid row {row + 1} is {symbols.size} wide, but row 1 is {columns}" }
    }

    spec above = symbols_in(lines[..row])
    prove symbols_in(lines[..row + 1]) == above + symbols
    for column, symbol in symbols {
      invariant cells.size == row * columns + column
      invariant are_cells_of(cells, above + symbols[..column], zones)
      invariant every zone in 0..zones.size {
        if has_diffuser[zone] {
          any cell in cells { cell == zone }
        }
      }

      if symbol == bare_floor {
        cells.push(none)
        continue
      }

      zone = zone_of.get(symbol) else fail Invalid {
        message: "grid row {row + 1}, column {column + 1}: no zone has the symbol '{symbol}'",
      }

      has_diffuser[zone] = true
      cells.push(zone)
    }
  }

  if has_diffuser.find(false) is some(empty) {
    fail Invalid { message: "zone {zones[empty].name} has no diffuser in the grid" }
  }

  Grid { rows: lines.size, columns, cells }
}

fn read_crews(file: BasinFile) -> List<Size> {
  claim if succeeds { are_crews_of(result, file) and result[0] == 0 }

  var crews = List.filled(file.weeks, file.crews_per_week), changed = Set<Int>()
  crews.insert(0, 0)
  for change in file.crew_changes {
    week = change.week
    if week > file.weeks {
      fail Invalid { message: "crew_changes has week {week}, but the last week is {file.weeks}" }
    }

    if not changed.add(week) {
      fail Invalid { message: "crew_changes has week {week} twice" }
    }

    crews[week] = change.crews
  }

  crews
}

fn read_bookings(entries: [ZoneEntry], crews: [Size]) -> List<Set<Int>> {
  claim if succeeds {
    result.size == crews.size and are_bookings_of(result, entries)
  }

  claim if succeeds {
    every week in 0..crews.size {
      result[week].size <= crews[week] and every zone in result[week] { 0 <= zone < entries.size }
    }
  }

  var booked = List.filled(crews.size, Set<Int>())
  for zone, entry in entries {
    invariant booked.size == crews.size and are_bookings_of(booked, entries[..zone])
    invariant every week in 0..crews.size {
      every other in booked[week] { 0 <= other < zone }
    }

    for at, week in entry.booked_weeks {
      invariant booked.size == crews.size and are_bookings_of(booked, entries[..zone])
      invariant every any_week in 0..crews.size {
        every other in booked[any_week] {
          0 <= other < zone
            or (other == zone and any done in entry.booked_weeks[..at] { done == any_week })
        }
      }

      given = "the booked_weeks of zone {entry.name} has week {week}"
      if week >= crews.size {
        fail Invalid { message: "{given}, but the last week is {crews.size - 1}" }
      }

      if not booked[week].add(zone) { fail Invalid { message: "{given} twice" } }
    }
  }

  // No plan could both have all of such a week's bookings and keep within its crews.
  for week, zones in booked {
    if zones.size > crews[week] {
      names = zones.map(zone => entries[zone].name).join(", ")
      available = crews[week].with_noun("crew", "crews")
      fail Invalid { message: "week {week} is booked for {names}, but has {available}" }
    }
  }

  booked
}
