// What a basin file may say, and the basin that it then stands for.
part of basin

type Percent = Decimal(1) where 0 <= it <= 100
type Threshold = Percent where it == 0 or it >= 1, "is a percent: for 80%, write 80"
type MeasuredPercent = Decimal(1) where 1 <= it <= 99.9
type Week = Int where it >= 1  // As a Size, it would tell a negative week to be at least 0.
type Weeks = Week where it <= most_weeks
type Age = Week where it <= Size.largest()
type Name = Text where is_name(it), "must be one line of text, and not blank"

fn is_name(text: Str) -> Bool {
  is_visible(text) and not text.char_list().any(c => c.is_unsafe_to_print())
}

data ReadingEntry { transfer: MeasuredPercent, weeks_after_cleaning: Age? }

data ZoneEntry {
  symbol: Text,
  name: Name,
  threshold: Threshold,
  weeks_since_cleaning: Size = 0,
  fouling_rate: FoulingRate?,
  reading: ReadingEntry?,
  booked_weeks: List<Week> = [],
}

// A null is likely a measurement that went missing, so a default mustn't quietly replace it.
ReadingEntry is Json { null_is_none = false }
ZoneEntry is Json { null_is_none = false }

data CrewChange is Json { week: Week, crews: Size }

data BasinFile {
  name: Name = "Basin",
  weeks: Weeks = 26,
  fouling_rate: FoulingRate?,
  margin: Margin = 0,
  seed: u64 = 0,
  crews_per_week: Size,
  crew_changes: List<CrewChange> = [],
  zones: List<ZoneEntry>,
  grid: List<Text>,
}

BasinFile is Json { null_is_none = false }

// A zone has the one rate or reading that it gives, and the basin's rate only if it gives neither.
spec fn is_rate_of(source: RateSource, entry: ZoneEntry, basin_rate: FoulingRate?) -> Bool {
  match source {
    :of_basin(rate) => basin_rate == rate and entry.fouling_rate is none and entry.reading is none
    :own(rate) => entry.fouling_rate == rate and entry.reading is none
    :measured(reading) => entry.fouling_rate is none
      and entry.reading is some(given)
      and reading.transfer == given.transfer.units
      and reading.age == (given.weeks_after_cleaning else entry.weeks_since_cleaning)
  }
}

// The zone is the one that this entry describes.
spec fn is_zone_of(zone: Zone, entry: ZoneEntry, basin_rate: FoulingRate?) -> Bool {
  entry.symbol.char_list() == [zone.symbol]
    and zone.symbol != '.'
    and zone.name == entry.name
    and zone.threshold == entry.threshold.units
    and zone.weeks_since_cleaning == entry.weeks_since_cleaning
    and is_rate_of(zone.rate, entry, basin_rate)
}

// A dot is bare floor, and any other character is a diffuser in the zone that has that symbol.
spec fn is_cell_of(cell: Size?, symbol: Char, zones: [Zone]) -> Bool {
  match cell {
    some(zone) => zone < zones.size and zones[zone].symbol == symbol and symbol != '.'
    none => symbol == '.'
  }
}

spec fn are_cells_of(cells: [Size?], symbols: [Char], zones: [Zone]) -> Bool {
  cells.size == symbols.size
    and every at in 0..cells.size { is_cell_of(cells[at], symbols[at], zones) }
}

spec fn symbols_in(lines: [Text]) -> [Char] { lines.flat_map(line => line.chars.remaining()) }

spec fn is_grid_of(grid: Grid, lines: [Text], zones: [Zone]) -> Bool {
  grid.rows == lines.size
    and lines.all(line => line.char_list().size == grid.columns)
    and are_cells_of(grid.cells, symbols_in(lines), zones)
}

// Each week after today has the usual crews, unless a change names that week.
spec fn are_crews_of(crews: [Size], file: BasinFile) -> Bool {
  crews.size == file.weeks + 1
    and (every change in file.crew_changes {
      change.week < crews.size and crews[change.week] == change.crews
    })
    and every week in 1..crews.size {
      crews[week] == file.crews_per_week or any change in file.crew_changes { change.week == week }
    }
}

// A zone is booked in just the weeks that it lists.
spec fn are_bookings_of(booked: [Set<Int>], entries: [ZoneEntry]) -> Bool {
  every zone, entry in entries {
    (every week in entry.booked_weeks { week < booked.size and booked[week].has(zone) })
      and every week in 0..booked.size {
        if booked[week].has(zone) {
          any listed in entry.booked_weeks { listed == week }
        }
      }
  }
}

// The basin has everything that the file gives, and nothing else.
spec fn is_basin_of(site: Basin, file: BasinFile) -> Bool {
  site.name == file.name
    and site.margin == file.margin
    and site.seed == file.seed
    and site.crews_per_week == file.crews_per_week
    and site.zones.size == file.zones.size
    and (every at, zone in site.zones { is_zone_of(zone, file.zones[at], file.fouling_rate) })
    and is_grid_of(site.grid, file.grid, site.zones)
    and are_crews_of(site.crews, file)
    and are_bookings_of(site.booked, file.zones)
}
