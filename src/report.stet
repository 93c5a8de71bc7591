// Writes a plan as text.
import unicode
import ./appearance
import ./basin { Basin, Margin, Zone }
import ./forecast { Forecast }
import ./outlook { Cliff }
import ./plan { Outcome, Plan }
import ./slack
import ./tenths { percent }

pub fn write(site: Basin, zones: [Forecast], planned: Plan, cliff: Cliff?) -> Text {
  claim names_unsavable(result.bytes, site, planned)
  claim result.contains(verdict(site, planned)) and result.contains(note(site, cliff))

  margins = margins_held(site, zones, planned)
  remarks = "{note(site, cliff)}{margin_line(site, planned, margins)}"
  var sections: List<Text> = ["{site.name}: {extent(site)}\n{verdict(site, planned)}\n{remarks}"]
  table = zone_table(site, zones, planned, margins)
  for section in [unsavable_zones(site, planned), cleanings(site, planned), table] {
    if not section.is_empty() { sections.push(section) }
  }

  sections.join("\n")
}

fn extent(site: Basin) -> Text {
  diffusers = site.grid.cells.count(cell => cell is not none)
  [
    site.zones.size.with_noun("zone", "zones"),
    diffusers.with_noun("diffuser", "diffusers"),
    site.last_week().with_noun("week", "weeks"),
  ].join(", ")
}

spec fn is_any_below_after_today(site: Basin, planned: Plan) -> Bool {
  any index, outcome in planned.outcomes {
    index < site.zones.size and any week in 1..outcome.transfers.size {
      outcome.transfers[week] < site.zones[index].threshold
    }
  }
}

// Says in one line whether the plan works.
pub fn verdict(site: Basin, planned: Plan) -> Text {
  claim if planned.outcomes.all(outcome => not outcome.is_unsavable) {
    result == "No zone falls below its threshold."
  } else if is_any_below_after_today(site, planned) {
    result.starts_with("WARNING: the crews cannot keep up.")
  } else {
    result.starts_with("WARNING: cleaning is already overdue.")
  }

  // A warning never passes for certain if a search was cut short.
  claim if result.starts_with("WARNING") and not planned.undecided.is_empty() {
    result.ends_with("A better plan wasn't ruled out.")
  }

  unsavable = planned.outcomes.count(outcome => outcome.is_unsavable)
  if unsavable == 0 { return "No zone falls below its threshold." }

  // The crews aren't to blame for a zone that's below today, if they restore it in week 1.
  keeps_up = every index, zone in site.zones {
    weeks_below(zone, planned.outcomes[index]).all(week => week == 0)
  }

  cause = if keeps_up { "cleaning is already overdue" } else { "the crews cannot keep up" }
  doubt = doubt_if(not planned.undecided.is_empty())
  "WARNING: {cause}. {unsavable.with_noun("zone is", "zones are")} unsavable.{doubt}"
}

// Ends a line whose bad news a longer search might have spared.
fn doubt_if(is_undecided: Bool) -> Str {
  if is_undecided { " A better plan wasn't ruled out." } else { "" }
}

// The plan's `Note:` line, if it ends at a cliff.
fn note(site: Basin, cliff: Cliff?) -> Text {
  Cliff { week, zones_due, cleanings: most } = cliff else return ""
  due = "{zones_due.with_noun("zone falls", "zones fall")} due by week {week}"
  advice = if site.last_week() < basin.most_weeks { " Plan more weeks." } else { "" }
  "Note: {due}, but the crews can clean only {most}.{advice}\n"
}

// Each zone's margin under the planned cleanings, or none if no margin was asked for.
fn margins_held(site: Basin, zones: [Forecast], planned: Plan) -> List<Margin?>? {
  claim match result {
    some(margins) => site.margin > 0 and margins.size == zones.size
    none => site.margin == 0
  }

  // A margin that's shown is true, and no higher one is, up to the one asked.
  claim if result is some(margins) {
    every zone, shown in margins {
      (if shown is some(held) {
        held <= site.margin and slack.holds(planned.roster, zone, zones[zone], held)
      })
        and every more in (shown else -1) + 1..=site.margin {
          not slack.holds(planned.roster, zone, zones[zone], more)
        }
    }
  }

  if site.margin == 0 { return none }
  List.filled_by(
    zones.size,
    zone => slack.margin_held(planned.roster, zone, zones[zone], site.margin),
  )
}

fn margin_line(site: Basin, planned: Plan, margins: List<Margin?>?) -> Text {
  held = margins else return ""
  short = held.count(margin => margin != site.margin)
  if short == 0 {
    return "Margin: every zone holds if fouling is {site.margin}% faster.\n"
  }

  doubt = doubt_if(planned.is_margin_undecided)
  "Margin: {site.margin}% was asked, but {short.with_noun("zone has", "zones have")} less.{doubt}\n"
}

fn weeks_below(zone: Zone, outcome: Outcome) -> List<Int> {
  claim every week: Int {
    result.has(week)
      == (0 <= week < outcome.transfers.size and outcome.transfers[week] < zone.threshold)
  }

  List
    .filled_by(outcome.transfers.size, week => week)
    .filter(week => { outcome.transfers[week] < zone.threshold })
}

// The text names each zone that's unsavable.
spec fn names_unsavable(text: [u8], site: Basin, planned: Plan) -> Bool {
  every index, outcome in planned.outcomes {
    if index < site.zones.size and outcome.is_unsavable {
      text.contains("Unsavable: ".bytes + site.zones[index].name.bytes + " is below ".bytes)
    }
  }
}

fn unsavable_zones(site: Basin, planned: Plan) -> Text {
  claim names_unsavable(result.bytes, site, planned)

  var lines = ""
  for index, zone in site.zones {
    outcome = planned.outcomes[index]
    if outcome.is_unsavable {
      when = list_weeks(weeks_below(zone, outcome))
      reason = rounding_remark(zone, outcome)
      doubt = doubt_if(planned.undecided.has(index))
      lines.add(
        "Unsavable: {zone.name} is below {percent(zone.threshold)} {when}.{reason}{doubt}\n"
      )
    }
  }

  lines
}

// Says why a zone is predicted below its threshold today, if today's reading says that it isn't.
fn rounding_remark(zone: Zone, outcome: Outcome) -> Text {
  :measured(reading) = zone.rate else return ""
  is_from_today = reading.age == zone.weeks_since_cleaning
  if not (is_from_today and outcome.transfers[0] < zone.threshold <= reading.transfer) { return "" }
  " Its reading today is {percent(reading.transfer)}, but its rate is rounded up."
}

// Words a rising list of weeks, as in "today and in weeks 1-3, 7".
fn list_weeks(weeks: [Int]) -> Text {
  if weeks == [0] { return "today" }
  if weeks[0] == 0 { return "today and {list_weeks(weeks[1..])}" }

  var runs = List<Text>(), first = weeks[0]
  for at, week in weeks {
    if weeks.get(at + 1) == week + 1 { continue }
    runs.push(if first == week { "{week}" } else { "{first}-{week}" })
    first = weeks.get(at + 1) else break
  }

  "in {if weeks.size == 1 { "week" } else { "weeks" }} {runs.join(", ")}"
}

fn cleanings(site: Basin, planned: Plan) -> Text {
  var rows: List<List<Text>> = [["Week", "Crews", "Drain"]]
  for week, drained in planned.roster.drained {
    if drained.is_empty() { continue }
    names = drain_list(site, week, drained.keys().sorted())
    rows.push(["{week}", "{drained.size} of {site.crews[week]}", names.join(", ")])
  }

  if rows.size == 1 { return "No zone is drained.\n" }
  unicode.format_table(rows, [:right])
}

fn drain_list(site: Basin, week: Int, zones: [Int]) -> List<Text> {
  claim result.size == zones.size

  // A cleaning is marked as booked exactly when the file books it.
  claim every at, zone in zones {
    name = as_listed(site.zones[zone].name).bytes
    result[at].bytes == if site.booked[week].has(zone) { name + " (booked)".bytes } else { name }
  }

  zones.map(zone => {
    mark = if site.booked[week].has(zone) { " (booked)" } else { "" }
    "{as_listed(site.zones[zone].name)}{mark}"
  })
}

// Quotes a name that could be taken for two zones, for a booking or for a quoted name.
fn as_listed(name: Str) -> Text {
  seen = appearance.as_seen(name)
  if not (seen.has(',') or seen.contains("(booked)") or seen.starts_with(`"`)) { return name }
  "\"{name.replace(`"`, `""`)}\""
}

// A column of the zone table, with a cell for each zone.
data Column { heading: Text, cells: List<Text>, alignment: unicode.Align }

fn Column.new(
  take heading: Text,
  take cells: List<Text>,
  alignment: unicode.Align = :right,
) -> Column {
  Column { heading, cells, alignment }
}

fn zone_table(site: Basin, zones: [Forecast], planned: Plan, margins: List<Margin?>?) -> Text {
  columns = zone_columns(site, zones, planned, margins)
  var rows: List<List<Text>> = [columns.map(column => column.heading)]
  for zone in 0..site.zones.size { rows.push(columns.map(column => column.cells[zone])) }
  unicode.format_table(rows, columns.map(column => column.alignment))
}

fn zone_columns(
  site: Basin,
  zones: [Forecast],
  planned: Plan,
  margins: List<Margin?>?,
) -> List<Column> {
  outcomes = planned.outcomes
  var columns = List<Column>()
  columns.push(Column("Zone", site.zones.map(zone => zone.name), :left))
  columns.push(Column("Threshold", site.zones.map(zone => percent(zone.threshold))))
  if site.zones.any(zone => zone.rate is not :of_basin(_)) {
    columns.push(Column("Rate", zones.map(zone => "{zone.rate}%")))
  }

  columns.push(Column("Today", outcomes.map(outcome => percent(outcome.transfers[0]))))
  columns.push(Column("Lowest", outcomes.map(outcome => percent(outcome.lowest()))))
  columns.push(Column("First due", outcomes.map(outcome => first_due_cell(site, outcome))))
  counts = List.filled_by(outcomes.size, zone => planned.roster.cleanings_of(zone).size)
  columns.push(Column("Cleanings", counts.map(count => "{count}")))
  if margins is some(held) { columns.push(Column("Margin", held.map(margin_cell))) }
  columns
}

fn first_due_cell(site: Basin, outcome: Outcome) -> Text {
  due = outcome.need.first_due()
  if due <= 0 { "overdue" } else if due > site.last_week() { "-" } else { "week {due}" }
}

fn margin_cell(margin: Margin?) -> Text {
  if margin is some(held) { "{held}%" } else { "-" }
}
