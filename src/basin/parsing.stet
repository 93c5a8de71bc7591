// Makes a basin from its file, or refuses the file.
part of basin

const bare_floor: Char = '.'

pub data Invalid { message: Text }

pub fn parse(source: [u8]) -> Basin {
  claim if succeeds {
    json.decode_strict<BasinFile>(source) returns file and is_basin_of(result, file)
  }

  file = json.decode_strict<BasinFile>(source) catch e {
    fail Invalid { message: reword(e, source) }
  }

  zones = read_zones(file.zones, file.fouling_rate)
  grid = read_grid(file.grid, zones)
  crews = read_crews(file)
  Basin {
    name: file.name,
    grid,
    zones,
    crews,
    crews_per_week: file.crews_per_week,
    booked: read_bookings(file.zones, crews),
    margin: file.margin,
    seed: file.seed,
  }
}

fn read_zones(entries: [ZoneEntry], basin_rate: FoulingRate?) -> List<Zone> {
  claim if succeeds {
    result.size == entries.size
      and (every at, zone in result { is_zone_of(zone, entries[at], basin_rate) })
      and are_distinct(result)
  }

  if entries.is_empty() { fail Invalid { message: "the basin has no zones" } }

  var zones = List<Zone>(), symbols = Set<Char>(), names = Set<Text>()
  for entry in entries {
    invariant every zone in zones { symbols.has(zone.symbol) and names.has(as_seen(zone.name)) }
    invariant are_distinct(zones)

    symbol = read_symbol(entry.symbol) else fail Invalid {
      message: "the symbol of zone {entry.name} must be one visible character, and not a dot",
    }

    if not symbols.add(symbol) {
      fail Invalid { message: "two zones have the symbol {symbol}" }
    }

    name = as_seen(entry.name)
    if not names.add(name) { fail Invalid { message: "two zones are named {name}" } }
    zones.push(Zone {
      symbol,
      name: entry.name,
      threshold: entry.threshold.units,
      weeks_since_cleaning: entry.weeks_since_cleaning,
      rate: read_rate(entry, basin_rate),
    })
  }

  zones
}

fn read_rate(entry: ZoneEntry, basin_rate: FoulingRate?) -> RateSource {
  match (entry.fouling_rate, entry.reading) {
    (some(_), some(_)) => fail Invalid {
      message: "zone {entry.name} may have a fouling_rate or a reading, but not both",
    }
    (some(rate), none) => :own(rate)
    (none, some(given)) => :measured(read_reading(given, entry))
    (none, none) => :of_basin(basin_rate else fail Invalid {
      message: "zone {entry.name} needs a fouling_rate or a reading, since the basin has no rate",
    })
  }
}

fn read_reading(given: ReadingEntry, entry: ZoneEntry) -> Reading {
  age = given.weeks_after_cleaning else entry.weeks_since_cleaning
  if age == 0 {
    fail Invalid {
      message: "the reading of zone {entry.name} needs a weeks_after_cleaning of at least 1",
    }
  }

  Reading { transfer: given.transfer.units, age }
}

fn read_symbol(text: Str) -> Char? {
  [symbol] = text.char_list() else return none
  if symbol == bare_floor or not is_visible(text) or symbol.is_unsafe_to_print() { return none }
  symbol
}

fn read_grid(lines: [Text], zones: [Zone]) -> Grid {
  claim if succeeds { is_grid_of(result, lines, zones) }
  claim if succeeds {
    every zone in 0..zones.size {
      any cell in result.cells { cell == zone }
    }
  }

  first_line = lines.first() else fail Invalid { message: "the grid has no rows" }
  columns = first_line.char_count()
  var zone_of = Map<Char, Size>()
  for index, zone in zones {
    invariant every symbol, at in zone_of { at < zones.size and zones[at].symbol == symbol }

    zone_of[zone.symbol] = index
  }

  var cells = List<Size?>(), has_diffuser = List.filled(zones.size, false)
  for row, line in lines {
    invariant lines[..row].all(done => done.char_list().size == columns)
    invariant cells.size == row * columns
    invariant are_cells_of(cells, symbols_in(lines[..row]), zones)
    invariant every zone in 0..zones.size {
      if has_diffuser[zone] {
        any cell in cells { cell == zone }
      }
    }

    symbols = line.char_list()
    if symbols.size != columns {
      fail Invalid { message: "grid row {row + 1} is {symbols.size} wide, but row 1 is {columns}" }
    }

    spec above = symbols_in(lines[..row])
    prove symbols_in(lines[..row + 1]) == above + symbols
    for column, symbol in symbols {
      invariant cells.size == row * columns + column
      invariant are_cells_of(cells, above + symbols[..column], zones)
      invariant every zone in 0..zones.size {
        if has_diffuser[zone] {
          any cell in cells { cell == zone }
        }
      }

      if symbol == bare_floor {
        cells.push(none)
        continue
      }

      zone = zone_of.get(symbol) else fail Invalid {
        message: "grid row {row + 1}, column {column + 1}: no zone has the symbol '{symbol}'",
      }

      has_diffuser[zone] = true
      cells.push(zone)
    }
  }

  if has_diffuser.find(false) is some(empty) {
    fail Invalid { message: "zone {zones[empty].name} has no diffuser in the grid" }
  }

  Grid { rows: lines.size, columns, cells }
}

fn read_crews(file: BasinFile) -> List<Size> {
  claim if succeeds { are_crews_of(result, file) and result[0] == 0 }

  var crews = List.filled(file.weeks, file.crews_per_week), changed = Set<Int>()
  crews.insert(0, 0)
  for change in file.crew_changes {
    week = change.week
    if week > file.weeks {
      fail Invalid { message: "crew_changes has week {week}, but the last week is {file.weeks}" }
    }

    if not changed.add(week) {
      fail Invalid { message: "crew_changes has week {week} twice" }
    }

    crews[week] = change.crews
  }

  crews
}

fn read_bookings(entries: [ZoneEntry], crews: [Size]) -> List<Set<Int>> {
  claim if succeeds {
    result.size == crews.size and are_bookings_of(result, entries)
  }

  claim if succeeds {
    every week in 0..crews.size {
      result[week].size <= crews[week] and every zone in result[week] { 0 <= zone < entries.size }
    }
  }

  var booked = List.filled(crews.size, Set<Int>())
  for zone, entry in entries {
    invariant booked.size == crews.size and are_bookings_of(booked, entries[..zone])
    invariant every week in 0..crews.size {
      every other in booked[week] { 0 <= other < zone }
    }

    for at, week in entry.booked_weeks {
      invariant booked.size == crews.size and are_bookings_of(booked, entries[..zone])
      invariant every any_week in 0..crews.size {
        every other in booked[any_week] {
          0 <= other < zone
            or (other == zone and any done in entry.booked_weeks[..at] { done == any_week })
        }
      }

      given = "the booked_weeks of zone {entry.name} has week {week}"
      if week >= crews.size {
        fail Invalid { message: "{given}, but the last week is {crews.size - 1}" }
      }

      if not booked[week].add(zone) { fail Invalid { message: "{given} twice" } }
    }
  }

  // No plan could both have all of such a week's bookings and keep within its crews.
  for week, zones in booked {
    if zones.size > crews[week] {
      names = zones.map(zone => entries[zone].name).join(", ")
      available = crews[week].with_noun("crew", "crews")
      fail Invalid { message: "week {week} is booked for {names}, but has {available}" }
    }
  }

  booked
}
