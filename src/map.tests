import random
import ./outsider
import ./roster { Roster }

const sample = """
  \{"name": "R&D <1>", "weeks": 12, "fouling_rate": 10, "crews_per_week": 1, "grid": ["AAB", ".AB"],
   "zones": [\{"symbol": "A", "name": "<In>", "threshold": 80, "weeks_since_cleaning": 1},
             \{"symbol": "B", "name": "The far outlet", "threshold": 70}]}
  """

fn sample_map(week: Int) -> Text {
  site = basin.parse(sample) catch e { panic("the sample is valid") }
  zones = forecast.of_each_zone(site) catch e { panic("the sample has no reading") }
  draw(site, zones, plan.make(zones, Roster.of(site)), week, no_cleaning: false)
}

// Reads the loss that the picture gives for a diffuser, and checks that it has that loss's color.
fn drawn_loss(picture: Str, row: Int, column: Int) -> Int? {
  disc = try picture.lines().first_where(line => line.contains("cx=\"{column}.5\" cy=\"{row}.5\""))
  shown = (try disc.cut_text("<title>").1).cut('%').0
  loss = try shown.replace(".", "").to_int()
  if disc.contains("fill=\"{palette.of_loss(loss)}\"") { loss } else { none }
}

test "in every week, the diffusers that are drawn add up to the plan's transfers" {
  site = basin.parse(sample)
  planned = plan.make(forecast.of_each_zone(site), Roster.of(site))
  expect planned.roster.drained.count(drained => not drained.is_empty()) > 2
  for week in 0..=12 {
    picture = sample_map(week)
    expect picture.count("<circle") == 5 and drawn_loss(picture, 1, 0) is none
    places: List<List<(Int, Int)>> = [[(0, 0), (0, 1), (1, 1)], [(0, 2), (1, 2)]]
    for zone, cells in places {
      losses = cells.filter_map(((row, column)) => drawn_loss(picture, row, column))
      expect losses.size == cells.size
      expect 1000 - losses.sum().ceil_div(cells.size) == planned.outcomes[zone].transfers[week]
    }
  }
}

test "a border goes around its zone, and not through it" {
  expect sample_map(0).contains(`d="M2 0h1M2 0v1M3 0v1M2 2h1M2 1v1M3 1v1"`)
}

test "a drained zone is outlined as drained, even inside one that's below its threshold" {
  site = basin.parse("""
    \{"weeks": 1, "fouling_rate": 10, "crews_per_week": 1, "grid": ["AAA", "ABA", "AAA"], "zones": [
      \{"symbol": "A", "name": "a", "threshold": 90, "weeks_since_cleaning": 99},
      \{"symbol": "B", "name": "b", "threshold": 100}]}
    """)
  zones = forecast.of_each_zone(site)
  picture = draw(site, zones, plan.make(zones, Roster.of(site)), 1, no_cleaning: false)
  expect outsider.outline_at(picture, 1.5, 0.99) == "below"
  expect outsider.outline_at(picture, 1.5, 1.01) == "drained"
}

test "names are escaped, and one that doesn't fit gives way to its symbol" {
  picture = sample_map(0)
  expect picture.contains("<title>R&amp;D &lt;1&gt;: oxygen transfer loss today</title>")
  expect picture.contains(`y="16.0">&lt;In&gt;</text>`) and picture.contains(`y="16.0">B</text>`)
}

// Today's map of a basin with this grid. Zones A, B and so on have these names, and any others are
// named Zone C, Zone D and so on.
fn map_of(rows: [Text], name: Str = "Basin", names: [Text] = []) -> Text {
  symbols = Set.of(rows.join("").replace(".", "").char_list()).keys().sorted()
  zones: List<Text> = symbols.map(symbol => {
    zone_name = names.get(Int(symbol) - 'A') else "Zone {symbol}"
    "\{\"symbol\": \"{symbol}\", \"name\": \"{zone_name}\", \"threshold\": 0}"
  })

  site = basin.parse("""
    \{"name": "{name}", "fouling_rate": 1, "crews_per_week": 1, "zones": [{zones.join(", ")}],
     "grid": ["{rows.join(`", "`)}"]}
    """) catch e {
    panic("the basin is valid: {e.message}")
  }

  forecasts = forecast.of_each_zone(site)
  draw(site, forecasts, plan.make(forecasts, Roster.of(site)), 0, no_cleaning: false)
}

test "a zone that runs along a wall before it widens is named on its wide part" {
  wall = "A".repeat(50) + "B".repeat(100)
  blocks = "A".repeat(50) + "C".repeat(50) + "B".repeat(50)
  picture = map_of([wall] + List.filled(11, blocks), names: ["Inlet", "Middle", "Outlet"])
  tags = picture.lines().filter(line => line.contains(`class="tag `))
  expect tags.size == 3 and not picture.contains("from row")
  for at, (name, column) in [("Inlet", 0.0), ("Middle", 100.0), ("Outlet", 50.0)] {
    expect tags[at].ends_with(">{name}</text>")
    expect column < number_after(tags[at], ` x="`) / cell_size(picture) < column + 25.0
  }
}

test "passes that are too thin for a label have none, and their charts say where they are" {
  rows = "AABBCCDD".char_list().map(symbol => "{symbol}".repeat(300))
  picture = map_of(rows, names: ["Pass 1", "Pass 2", "Pass 3", "Pass 4"])
  expect picture.count(`class="tag `) == 0
  for at, chart in picture.split_text(`<g transform="translate(0 `).list().last_items(4) {
    expect chart.contains(">Pass {at + 1}<") and chart.contains(">from row {2 * at + 1}, column 1<")
  }
}

test "a zone that comes to a point at its top is still named" {
  expect map_of(["{".".repeat(40)}A{".".repeat(39)}", "A".repeat(80)]).count(`class="tag `) == 1
}

test "a zone of any shape is named once, on its own diffusers, if it has room" (seed: u64) {
  var rng = random.new(seed), rows = List<Text>()
  for _ in 0..4 {
    var row = ""
    while row.size < 80 {
      row.add(["A", "B", "C", "."][rng.below(4)].repeat(rng.between(1, 8)))
    }

    rows.push(row[..80])
  }

  picture = map_of(rows)
  cell = cell_size(picture)
  for symbol in ["A", "B", "C"] {
    if not rows.any(row => row.contains(symbol.repeat(2))) { continue }
    tags = picture.lines()
      .filter(line => line.contains(`class="tag `) and line.contains("{symbol}</text>"))
    expect tags.size == 1

    // This is the middle of the tag's first letter.
    column = ((number_after(tags[0], ` x="`) + 4.0) / cell).floor().to_int() else -1
    row = ((number_after(tags[0], ` y="`) - 5.0) / cell).floor().to_int() else -1
    expect rows[row][column..column + 1] == symbol
  }
}

// Where the map's heading ends, in a font as wide as DejaVu Sans Bold. It has to be all there.
fn heading_end(name: Str) -> F64 {
  words = "{name}: oxygen transfer loss today"
  picture = map_of(["A"], name)
  heading = picture.lines().first_where(line => line.contains(`class="title"`)) else ""
  expect heading.contains(">{words}<")
  scale = number_after(heading, "scale(")
  36.0 + 0.62 * 24.0 * scale * F64(unicode.display_width(words))
}

test "a plant's full name doesn't push the week off the page" {
  expect heading_end("Riverside Water Reclamation Facility, aeration basin 4 (north train)")
    <= 1080.0
}

test "the whole heading is on the page, and no smaller than it needs to be, whatever the name" {
  name = each("n", "池").repeat(each(1..120))
  end = heading_end(name)
  expect end <= 1080.0
  expect end > 800.0 or end >= 36.0 + 14.0 * F64(unicode.display_width(name) + 28)
}

test "the map passes on the plan's doubt, when a search was cut short" {
  site = basin.parse(sample.replace(`80, "weeks_since_cleaning": 1`, "100"))
  zones = forecast.of_each_zone(site)
  planned = plan.make(zones, Roster.of(site))
  expect not draw(site, zones, planned, 1, no_cleaning: false).contains("ruled out")
  doubted = Plan { ..planned, undecided: [0] }
  expect draw(site, zones, doubted, 1, no_cleaning: false).contains("t ruled out.")
}

// The outline of a zone that has lost everything, in a week with this many crews.
fn outline(threshold: Str, crews: Int) -> Text {
  site = basin.parse("""
    \{"weeks": 1, "fouling_rate": 10, "crews_per_week": {crews}, "grid": ["A"], "zones": [
      \{"symbol": "A", "name": "a", "threshold": {threshold}, "weeks_since_cleaning": 999}]}
    """) catch e {
    panic("the basin is valid")
  }

  zones = forecast.of_each_zone(site)
  picture = draw(site, zones, plan.make(zones, Roster.of(site)), 1, no_cleaning: false)
  (picture.cut_text(`<path class="border `).1 else "").cut('"').0
}

test outline {
  "0", 0 => "working"  // At its threshold, it isn't below it.
  "1", 0 => "below"
  "1", 1 => "drained"
}

fn number_after(picture: Str, marker: Str) -> F64 {
  rest = picture.cut_text(marker).1 else panic("there's no {marker}")
  rest[..rest.skip(0, ascii_set("-.0123456789"))].to_float()
    else panic("no number follows {marker}")
}

fn cell_size(picture: Str) -> F64 { number_after(picture, `<g transform="scale(`) }

test "a grid of any shape fits on the page, above the legend" {
  (rows, columns) = each((1, 1), (2, 300), (300, 2), (40, 50))
  lines = List.filled(rows, "\"{"A".repeat(columns)}\"")
  site = basin.parse("""
    \{"fouling_rate": 1, "crews_per_week": 1, "grid": [{lines.join(", ")}],
     "zones": [\{"symbol": "A", "name": "a", "threshold": 0}]}
    """)
  zones = forecast.of_each_zone(site)
  picture = draw(site, zones, plan.make(zones, Roster.of(site)), 0, no_cleaning: false)
  cell = cell_size(picture)
  left = number_after(picture, `<g transform="translate(`)
  legend_top =
    number_after(picture.cut_text("<linearGradient").0.cut_last('\n').1 else "", "translate(36 ")
  expect left >= 0.0 and left + cell * F64(columns) <= number_after(picture, `width="`)
  expect 92.0 + cell * F64(rows) <= legend_top < number_after(picture, `height="`) <= 1080.0
}
