import random
import ./basin_files { Given, Percent, ZoneGiven, tiny_basin }
import ./outsider { Lettering, read_charts, read_labels, read_page }
import ./prepared { Prepared, prepare }

const sample = Given {
  name: "R&D <1>",
  weeks: 12,
  fouling_rate: 10,
  crews_per_week: 1,
  zones: [
    ZoneGiven { symbol: "A", name: "<In>", threshold: 80, weeks_since_cleaning: 1 },
    ZoneGiven { symbol: "B", name: "The far outlet", threshold: 70 },
  ],
  grid: ["AAB", ".AB"],
}

fn map_in(week: Int, given: Given) -> Text {
  Prepared { site, zones, planned } = prepare(given)
  draw(site, zones, planned, week, no_cleaning: false)
}

// Reads the loss that the picture gives for a diffuser, and checks that it has that loss's color.
fn drawn_loss(picture: Str, row: Int, column: Int) -> Int? {
  drawn = try outsider.read_diffuser(picture, row, column)
  if drawn.color == "{palette.of_loss(drawn.loss)}" { drawn.loss } else { none }
}

test "in every week, the diffusers that are drawn add up to the plan's transfers" {
  planned = prepare(sample).planned
  expect planned.roster.drained.count(drained => not drained.is_empty()) > 2
  for week in 0..=12 {
    picture = map_in(week, sample)
    expect outsider.count_diffusers(picture) == 5 and outsider.read_diffuser(picture, 1, 0) is none
    places: List<List<(Int, Int)>> = [[(0, 0), (0, 1), (1, 1)], [(0, 2), (1, 2)]]
    for zone, cells in places {
      losses = cells.filter_map(((row, column)) => drawn_loss(picture, row, column))
      expect losses.size == cells.size
      expect 1000 - losses.sum().ceil_div(cells.size) == planned.outcomes[zone].transfers[week]
    }
  }
}

test "a border goes around its zone, and not through it" {
  expect map_in(0, sample).contains(`d="M2 0h1M2 0v1M3 0v1M2 2h1M2 1v1M3 1v1"`)
}

test "a drained zone is outlined as drained, even inside one that's below its threshold" {
  var given = tiny_basin(weeks: 1, rate: 10, crews: 1, thresholds: [90, 100])
  given.grid = ["AAA", "ABA", "AAA"]
  given.zones[0].weeks_since_cleaning = 99
  picture = map_in(1, given)
  expect outsider.outline_at(picture, 1.5, 0.99) == "below"
  expect outsider.outline_at(picture, 1.5, 1.01) == "drained"
}

test "names are escaped, and one that doesn't fit gives way to its symbol" {
  picture = map_in(0, sample)
  expect picture.contains("<title>R&amp;D &lt;1&gt;: oxygen transfer loss today</title>")
  expect picture.contains(`y="16.0">&lt;In&gt;</text>`) and picture.contains(`y="16.0">B</text>`)
}

// Today's map of a basin with this grid. Zones A, B and so on have these names, and any others are
// named Zone C, Zone D and so on.
fn map_of(rows: [Text], name: Str = "Basin", names: [Text] = []) -> Text {
  symbols = Set.of(rows.join("").replace(".", "").char_list()).keys().sorted()
  zones = symbols.map(symbol => ZoneGiven {
    symbol: "{symbol}",
    name: names.get(Int(symbol) - 'A') else "Zone {symbol}",
    threshold: 0,
  })

  map_in(0, Given { name, fouling_rate: 1, crews_per_week: 1, zones, grid: rows })
}

test "a zone that runs along a wall before it widens is named on its wide part" {
  wall = "A".repeat(50) + "B".repeat(100)
  blocks = "A".repeat(50) + "C".repeat(50) + "B".repeat(50)
  picture = map_of([wall] + List.filled(11, blocks), names: ["Inlet", "Middle", "Outlet"])
  labels = read_labels(picture)
  cell = read_page(picture).cell
  expect labels.size == 3 and not picture.contains("from row")
  for at, (name, column) in [("Inlet", 0.0), ("Middle", 100.0), ("Outlet", 50.0)] {
    expect labels[at].words == name
    expect column < labels[at].left / cell and labels[at].right / cell < column + 25.0
  }
}

test "passes that are too thin for a label have none, and their charts say where they are" {
  rows = "AABBCCDD".char_list().map(symbol => "{symbol}".repeat(300))
  picture = map_of(rows, names: ["Pass 1", "Pass 2", "Pass 3", "Pass 4"])
  charts = read_charts(picture)
  expect read_labels(picture).is_empty() and charts.size == 4
  for at, chart in charts {
    expect chart.name.map(line => line.words) == ["Pass {at + 1}"]
    expect chart.says("from row {2 * at + 1}, column 1")
  }
}

test "a zone that comes to a point at its top is still named" {
  point = "{".".repeat(40)}A{".".repeat(39)}"
  expect read_labels(map_of([point, "A".repeat(80), "A".repeat(80)])).size == 1
}

test "a name that fits exactly is drawn, and extra spaces take no room" {
  rows = List.filled(2, "A".repeat(15) + ".".repeat(75))  // The zone is 168 pixels wide.
  (name, label) =
    each(("n".repeat(20), "n".repeat(20)), ("n".repeat(21), "A"), (" n{" ".repeat(30)}n ", "n n"))
  expect read_labels(map_of(rows, names: [name])).map(drawn => drawn.words) == [label]
}

// Paints blocks and thin strips of three zones, and of bare floor, over one another.
fn patchwork(edit rng: random.Rng) -> List<Text> {
  columns = rng.between(10, 160)
  var cells = List.filled(rng.between(1, 9), List<Text>.filled(columns, "A"))
  for _ in 0..rng.between(2, 12) {
    symbol = ["A", "B", "C", "."][rng.below(4)]
    top = rng.below(cells.size)
    left = rng.between(1, columns - 1)
    right = min(left + rng.between(1, [3, 20, 160][rng.below(3)]), columns)
    for row in top..rng.between(top + 1, cells.size) {
      for column in left..right { cells[row][column] = symbol }
    }
  }

  cells.map(row => row.join(""))
}

// Whether every cell that the box touches is in the grid, and has this symbol.
fn is_on(box: Lettering, symbol: Str, rows: [Text], cell: F64) -> Bool {
  [left, top, right, bottom] = [
    (box.left / cell).floor(),
    (box.top / cell).floor(),
    (box.right / cell).ceil(),
    (box.bottom / cell).ceil(),
  ].map(edge => edge.to_int() else panic("it's finite")) else panic("a box has four edges")

  left >= 0
    and top >= 0
    and right <= rows[0].size
    and bottom <= rows.size
    and rows[top..bottom].all(row => row[left..right] == symbol.repeat(right - left))
}

// Tries the label at the corner of every cell. The room that it takes is as NOTES.md gives it.
fn has_room(words: Str, symbol: Str, rows: [Text], cell: F64) -> Bool {
  width = F64(8 * unicode.display_width(words) + 8)
  any row in 0..rows.size {
    any column in 0..rows[0].size {
      left = F64(column) * cell + 0.001
      top = F64(row) * cell + 0.001
      box = Lettering { words, left, top, right: left + width - 0.002, bottom: top + 18.998 }
      is_on(box, symbol, rows, cell)
    }
  }
}

// Two labels that are each wholly on their own zone can't be on one another.
test "a zone of any shape has the best label that it has room for, wholly on it" (seed: u64) {
  var rng = random.new(seed), names = List<Text>()
  for at in 0..3 {
    names.push("{["W", "i", "池", "n n"][rng.below(4)].repeat(rng.below(12))}{at}")
  }

  rows = patchwork(edit rng)
  picture = map_of(rows, names: names)
  cell = read_page(picture).cell
  var labels = read_labels(picture).reversed()
  var charts = read_charts(picture).reversed()
  for at, symbol in ["A", "B", "C"] {
    first_row = rows.find_where(row => row.contains(symbol)) else continue
    chart = charts.pop() else panic("{symbol} has no chart")
    choices: List<Text> = [names[at], symbol]
    if choices.first_where(words => has_room(words, symbol, rows, cell)) is some(best) {
      label = labels.pop() else panic("{symbol} has no label")
      expect label.words == best and is_on(label, symbol, rows, cell)
      expect not chart.others.any(line => line.words.contains("from row"))
    } else {
      first_column = rows[first_row].cut_text(symbol).0.size
      expect chart.says("from row {first_row + 1}, column {first_column + 1}")
    }
  }

  expect labels.is_empty()
}

// Where the map's heading ends, in a font as wide as DejaVu Sans Bold. It has to be all there.
fn heading_end(name: Str) -> F64 {
  words = "{name}: oxygen transfer loss today"
  page = read_page(map_of(["A"], name))
  expect page.heading == words
  36.0 + 0.62 * 24.0 * page.heading_scale * F64(unicode.display_width(words))
}

test "a plant's full name doesn't push the week off the page" {
  expect heading_end("Riverside Water Reclamation Facility, aeration basin 4 (north train)")
    <= 1080.0
}

test "the whole heading is on the page, and no smaller than it needs to be, whatever the name" {
  name = each("n", "池").repeat(each(1..120))
  end = heading_end(name)
  expect end <= 1080.0
  expect end > 800.0 or end >= 36.0 + 14.0 * F64(unicode.display_width(name) + 28)
}

test "the map passes on the plan's doubt, when a search was cut short" {
  var given = copy sample
  given.zones[0].threshold = 100
  given.zones[0].weeks_since_cleaning = 0
  Prepared { site, zones, planned } = prepare(given)
  expect not draw(site, zones, planned, 1, no_cleaning: false).contains("ruled out")
  doubted = Plan { ..planned, undecided: [0] }
  expect draw(site, zones, doubted, 1, no_cleaning: false).contains("t ruled out.")
}

// The outline of a zone that has lost everything, in a week with this many crews.
fn outline(threshold: Percent, crews: Int) -> Text {
  var given = tiny_basin(weeks: 1, rate: 10, crews: crews, thresholds: [threshold])
  given.zones[0].weeks_since_cleaning = 999
  outsider.outline_at(map_in(1, given), 0.5, 0.01)
}

test outline {
  0, 0 => "working"  // At its threshold, it isn't below it.
  1, 0 => "below"
  1, 1 => "drained"
}

test "a grid of any shape fits on the page, above the legend" {
  (rows, columns) = each((1, 1), (2, 300), (300, 2), (40, 50))
  page = read_page(map_of(List.filled(rows, "A".repeat(columns)), names: ["a"]))
  expect page.grid_left >= 0.0 and page.grid_left + page.cell * F64(columns) <= page.width
  expect 92.0 + page.cell * F64(rows) <= page.legend_top < page.height <= 1080.0
}

test "long names that differ only at the end are whole beside their charts" {
  names = List.filled_by(4, at => "Aeration basin 2, north train, pass {at + 1}")
  picture = map_of(List.filled(4, "AAAAAABBBBBBCCCCCCDDDDDD"), names: names)
  charts = read_charts(picture)
  expect charts.size == 4
  for at, chart in charts {
    expect chart.name.map(line => line.words).join(" ") == names[at]
    expect chart.says("100.0% this week, needs 0.0%")
  }
}

// The last is a Hangul initial. Any number of them in a row count as one letter.
const name_parts: List<Text> = [
  "W",
  "i",
  "pass ",
  "  ",
  "池",
  "e\u{301}",
  "-",
  "😀",
  "☀\u{fe0f}",
  "\u{1100}",
]

test "any name is whole by its chart, at its full size, and clear of all else" (seed: u64) {
  var rng = random.new(seed), names = List.filled_by(3, at => "{at}")
  for edit name in names {
    for _ in 0..rng.below(8) {
      name.add(name_parts[rng.below(name_parts.size)].repeat(rng.between(1, [4, 70][rng.below(2)])))
    }
  }

  // In the long grid, each chart also says where its zone is.
  picture = map_of([each("ABC", "ABC".repeat(30))], names: names)
  charts = read_charts(picture)
  expect charts.size == 3
  for at, chart in charts {
    expect chart.name.map(line => line.words).join("").replace(" ", "")
      == names[at].replace(" ", "")
    for index, line in chart.name {
      expect 0.0 <= line.left and line.right <= chart.left
      expect line.right - line.left >= 8.0 * F64(unicode.display_width(line.words))
      expect not (chart.others + chart.name[..index]).any(other => other.overlaps(line))
    }

    bottom = charts.get(at + 1)?.top else read_page(picture).height
    expect (chart.name + chart.others).all(line => chart.top <= line.top and line.bottom <= bottom)
  }
}
