// The basin that the engineer describes, and the reading of its file.
import json { Json }

// A share of a clean diffuser's oxygen transfer, in tenths of a percent.
pub type Tenths = Int where 0 <= it <= 1000

// The percent of its transfer that a typical diffuser inside a colony loses each week.
pub type FoulingRate = Decimal(2) where 0 <= it <= 100

pub data Zone { symbol: Char, name: Text, threshold: Tenths, weeks_since_cleaning: Size }

// The floor of the basin, as cells in rows. A cell holds the index of its diffuser's zone, or none
// if it has no diffuser, so a diffuser can't be in two zones, or in none.
pub data Grid { rows: Size, columns: Size, cells: List<Size?> }

pub data Basin {
  name: Text,
  grid: Grid,
  zones: List<Zone>,
  crews: List<Size>,  // The crews in each week. Week 0 is today, and has none.
  fouling_rate: FoulingRate,
  seed: u64,
}

pub data Invalid { message: Text }

pub fn Basin.last_week(self) -> Int { @crews.size - 1 }

// Returns none for bare floor, and for a place that's outside the grid.
pub fn Grid.zone_at(self, row: Int, column: Int) -> Size? {
  if not (0 <= row < @rows and 0 <= column < @columns) { return none }
  @cells[row * @columns + column]
}

pub fn percent(tenths: Tenths) -> Text { "{tenths / 10}.{tenths % 10}%" }

const bare_floor: Char = '.'

type Percent = Decimal(1) where 0 <= it <= 100
type Week = Size where it >= 1
type Name = Text where is_name(it), "must be one line of text, and not blank"

fn is_name(text: Str) -> Bool {
  not text.is_blank() and not text.char_list().any(c => c.is_unsafe_to_print())
}

data ZoneEntry is Json {
  symbol: Text,
  name: Name,
  threshold: Percent,
  weeks_since_cleaning: Size = 0,
}

data CrewChange is Json { week: Week, crews: Size }

data BasinFile is Json {
  name: Name = "Basin",
  weeks: Week = 26,
  fouling_rate: FoulingRate,
  seed: u64 = 0,
  crews_per_week: Size,
  crew_changes: List<CrewChange> = [],
  zones: List<ZoneEntry>,
  grid: List<Text>,
}

pub fn parse(source: [u8]) -> Basin {
  file = json.decode_strict<BasinFile>(source) catch e { fail Invalid { message: "{e}" } }
  zones = read_zones(file.zones)
  Basin {
    name: file.name,
    grid: read_grid(file.grid, zones),
    zones,
    crews: read_crews(file),
    fouling_rate: file.fouling_rate,
    seed: file.seed,
  }
}

fn read_zones(entries: [ZoneEntry]) -> List<Zone> {
  if entries.is_empty() { fail Invalid { message: "the basin has no zones" } }

  var zones = List<Zone>(), symbols = Set<Char>(), names = Set<Text>()
  for entry in entries {
    symbol = read_symbol(entry.symbol) else fail Invalid {
      message: "the symbol of zone {entry.name} must be one visible character, and not a dot",
    }

    if not symbols.add(symbol) {
      fail Invalid { message: "two zones have the symbol {symbol}" }
    }

    if not names.add(entry.name) { fail Invalid { message: "two zones are named {entry.name}" } }
    zones.push(Zone {
      symbol,
      name: entry.name,
      threshold: entry.threshold.units,
      weeks_since_cleaning: entry.weeks_since_cleaning,
    })
  }

  zones
}

fn read_symbol(text: Str) -> Char? {
  [symbol] = text.char_list() else return none
  if symbol == bare_floor or symbol.is_space() or symbol.is_unsafe_to_print() { return none }
  symbol
}

fn read_grid(lines: [Text], zones: [Zone]) -> Grid {
  first_line = lines.first() else fail Invalid { message: "the grid has no rows" }
  columns = first_line.char_count()
  var zone_of = Map<Char, Size>()
  for index, zone in zones { zone_of[zone.symbol] = index }

  var cells = List<Size?>(), has_diffuser = List.filled(zones.size, false)
  for row, line in lines {
    symbols = line.char_list()
    if symbols.size != columns {
      fail Invalid { message: "grid row {row + 1} is {symbols.size} wide, but row 1 is {columns}" }
    }

    for column, symbol in symbols {
      if symbol == bare_floor {
        cells.push(none)
        continue
      }

      zone = zone_of.get(symbol) else fail Invalid {
        message: "grid row {row + 1}, column {column + 1}: no zone has the symbol '{symbol}'",
      }

      has_diffuser[zone] = true
      cells.push(zone)
    }
  }

  if has_diffuser.find(false) is some(empty) {
    fail Invalid { message: "zone {zones[empty].name} has no diffuser in the grid" }
  }

  Grid { rows: lines.size, columns, cells }
}

fn read_crews(file: BasinFile) -> List<Size> {
  var crews = List.filled(file.weeks, file.crews_per_week), changed = Set<Int>()
  crews.insert(0, 0)
  for change in file.crew_changes {
    week = change.week
    if week > file.weeks {
      fail Invalid { message: "crew_changes has week {week}, but the last week is {file.weeks}" }
    }

    if not changed.add(week) {
      fail Invalid { message: "crew_changes has week {week} twice" }
    }

    crews[week] = change.crews
  }

  crews
}
