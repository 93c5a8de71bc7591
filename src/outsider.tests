// Reads maps and plans as an outsider would, with none of the program's own code.
import unicode
import ./basin_files { Given }

// What a map shows of one zone. `summary` is the line under its name, beside its chart.
pub data ZoneDrawn { losses: List<Int>, outline: Text, summary: Text }

pub fn ZoneDrawn.transfer(self) -> Int { @losses.sum(loss => 1000 - loss) / @losses.size }

pub fn decimal(tenths: Int) -> Text { (F64(tenths) / 10.0).to_fixed(1) }

fn between(text: Str, before: Str, after: Str) -> Text {
  (text.cut_text(before).1 else panic("there's no {before} in {text}")).cut_text(after).0
}

fn number(text: Str) -> F64 { text.to_float() else panic("{text} isn't a number") }

// Whether a path's pieces, such as M2 0h1, cover a point once each is grown by `reach`.
fn covers(path: Str, reach: F64, x: F64, y: F64) -> Bool {
  path.split('M').any(piece => {
    [left, top, ..] = piece.split_in(ascii_set(" hvH")).list() else return false
    width = if piece.has('h') { number(between(piece, "h", "v")) } else { 0.0 }
    height = if piece.has('v') { number(between(piece, "v", "H")) } else { 0.0 }
    -reach <= x - number(left) <= width + reach and -reach <= y - number(top) <= height + reach
  })
}

// The kind of outline that a viewer sees at a point of the grid, once they've all been painted.
pub fn outline_at(picture: Str, x: F64, y: F64) -> Text {
  var seen = "none"
  for line in between(picture, `class="floor"`, "</g>").lines() {
    (_, some(border)) = line.cut_text(`<path class="border `) else continue
    if border.contains("clip-path") {
      clip = between(picture, "<clipPath id=\"{between(border, "url(#", ")")}\"", "</clipPath>")
      if not covers(between(clip, ` d="`, `"`), 0.0, x, y) { continue }
    }

    reach = number(between(border, `stroke-width="`, `"`)) / 2.0
    if covers(between(border, ` d="`, `"`), reach, x, y) { seen = border.cut('"').0 }
  }

  seen
}

// Where the parts of a map are, in pixels. `cell` is the side of one cell of the grid.
pub data PageDrawn {
  width: F64,
  height: F64,
  heading: Text,
  heading_scale: F64,
  grid_left: F64,
  cell: F64,
  legend_top: F64,
}

pub fn read_page(picture: Str) -> PageDrawn {
  heading = between(picture, `class="title"`, "</text>")
  PageDrawn {
    width: number(between(picture, `width="`, `"`)),
    height: number(between(picture, `height="`, `"`)),
    heading: between(heading, ">", "<"),
    heading_scale: number(between(heading, "scale(", ")")),
    grid_left: number(between(picture, `<g transform="translate(`, " ")),
    cell: number(between(picture, `<g transform="scale(`, ")")),
    legend_top: origin_of(picture, "<linearGradient").1,
  }
}

// Where the group is that starts on the line that has this text.
fn origin_of(picture: Str, text: Str) -> (F64, F64) {
  line = picture.lines().first_where(each => each.contains(text)) else panic("there's no {text}")
  (left, some(top)) = between(line, "translate(", ")").cut(' ') else panic("{text} has no place")
  (number(left), number(top))
}

pub data DiffuserDrawn { loss: Int, color: Text }

pub fn count_diffusers(picture: Str) -> Int { picture.count("<circle") }

pub fn read_diffuser(picture: Str, row: Int, column: Int) -> DiffuserDrawn? {
  disc = try picture.cut_text("cx=\"{column}.5\" cy=\"{row}.5\"").1
  loss = between(disc, "<title>", "%</title>").replace(".", "").to_int() else -1
  expect 0 <= loss <= 1000
  DiffuserDrawn { loss, color: between(disc, `fill="`, `"`) }
}

// Returns what the map shows of each zone. It has to draw each diffuser once, and nothing else.
pub fn read_map(picture: Str, given: Given) -> List<ZoneDrawn> {
  expect count_diffusers(picture) == given.grid.join("").replace(".", "").char_count()
  summaries = picture.lines().filter(line => line.contains(" this week, needs "))
  expect summaries.size == given.zones.size

  var zones = List<ZoneDrawn>()
  for zone, summary in summaries {
    places = given.places_of(zone)
    var losses = List<Int>()
    for (row, column) in places {
      drawn = read_diffuser(picture, row, column) else panic("{row}, {column} has no diffuser")
      losses.push(drawn.loss)
    }

    // Just inside its edge, the zone has one kind of outline all the way around.
    var outlines = Set<Text>()
    for (row, column) in places {
      for (down, across) in [(-1, 0), (1, 0), (0, -1), (0, 1)] {
        if places.has((row + down, column + across)) { continue }
        x = F64(column) + 0.5 + 0.49 * F64(across)
        y = F64(row) + 0.5 + 0.49 * F64(down)
        outlines.add(outline_at(picture, x, y))
      }
    }

    expect outlines.size == 1
    zones.push(ZoneDrawn {
      losses,
      outline: outlines.keys()[0],
      summary: between(summary, `y="38">`, "</text>")
        .replace(`<tspan class="below">`, "")
        .replace("</tspan>", ""),
    })
  }

  zones
}

// A line of text, and the box that it may ink, in pixels.
pub data Lettering { words: Text, left: F64, top: F64, right: F64, bottom: F64 }

// The font is the viewer's, so unless the element gives its length, each letter may be as wide as
// a W in DejaVu Sans Bold. The box allows for that font's accents and tails too.
fn read_lettering(element: Str, size: F64, halo: F64) -> Lettering {
  words = between(element, ">", "<")
  width = if element.contains(`lengthAdjust="spacingAndGlyphs"`) {
    number(between(element, `textLength="`, `"`))
  } else {
    1.1 * size * F64(unicode.display_width(words))
  }

  x = number(between(element, ` x="`, `"`))
  y = number(between(element, ` y="`, `"`))
  Lettering {
    words,
    left: x - halo,
    top: y - 0.93 * size - halo,
    right: x + width + halo,
    bottom: y + 0.24 * size + halo,
  }
}

// The labels on the map, measured from the grid's top left corner.
pub fn read_labels(picture: Str) -> List<Lettering> {
  size = number(between(picture, ".tag \{ font-size: ", "px"))
  halo = number(between(picture, ".tag \{ stroke: #fff; stroke-width: ", ";")) / 2.0
  picture.lines()
    .filter(line => line.contains(`class="tag `))
    .map(line => read_lettering(line, size, halo))
}

pub fn Lettering.overlaps(self, other: Lettering) -> Bool {
  @left < other.right and other.left < @right and @top < other.bottom and other.top < @bottom
}

// Where a zone's chart is on the page, and the text beside it. `name` has the name's lines.
pub data ChartDrawn { left: F64, top: F64, name: List<Lettering>, others: List<Lettering> }

// Whether one of the lines beside the chart, apart from the name, reads just so.
pub fn ChartDrawn.says(self, words: Str) -> Bool { @others.any(line => line.words == words) }

pub fn read_charts(picture: Str) -> List<ChartDrawn> {
  size = number(between(picture, "text \{ font: ", "px"))
  note_size = number(between(picture, ".note \{ font-size: ", "px"))
  rows = picture.cut_text("Each zone's transfer").1 else panic("there are no charts")
  (left, top) = origin_of(picture, "Each zone's transfer")

  var charts = List<ChartDrawn>()
  for row in rows.split_text(`<g transform="translate(0 `).list()[1..] {
    row_top = top + number(row.cut(')').0)
    var name = List<Lettering>(), others = List<Lettering>(), x = "0", y = "0"
    for element in row.split('<').list()[1..] {
      // A span goes on from where its text is, unless it says otherwise.
      if element.contains(` x="`) { x = between(element, ` x="`, `"`) }
      if element.contains(` y="`) { y = between(element, ` y="`, `"`) }
      if between(element, ">", "<").is_blank() { continue }

      is_note = element.contains(`class="note`)
      placed = " x=\"{left + number(x)}\" y=\"{row_top + number(y)}\" {element}"
      line = read_lettering(placed, if is_note { note_size } else { size }, 0.0)

      // The symbol comes first.
      if is_note or others.is_empty() { others.push(line) } else { name.push(line) }
    }

    panel_left = left + number(between(row, `class="panel" x="`, `"`))
    charts.push(ChartDrawn { left: panel_left, top: row_top, name, others })
  }

  charts
}

// A zone in a Drain list.
pub data Drain { name: Text, is_booked: Bool }

// Reads a Drain list as a person would, who doesn't see a zero-width space or count the spaces.
pub fn read_drain_list(list: Str) -> List<Drain> {
  var drains = List<Drain>(), rest = list.replace("\u{200b}", "")
  loop {
    var name = "", after = "{rest.trim()}"
    if after.starts_with(`"`) {
      while after.starts_with(`"`) {
        (inside, some(outside)) = after[1..].cut('"') else panic("a quote isn't closed in {list}")
        name.add(if outside.starts_with(`"`) { "{inside}\"" } else { inside })
        after = "{outside}"
      }
    } else {
      name = after.cut(',').0.cut_text("(booked)").0
      after = "{after[name.size..]}"
    }

    (mark, others) = after.cut(',')
    expect mark.trim() is "" | "(booked)"
    drains.push(Drain { name: name.trim(), is_booked: not mark.is_blank() })
    rest = "{others else return drains}"
  }
}

// The cleanings that a printed plan gives a zone.
pub fn drained_weeks(printed: Str, name: Str) -> List<Int> {
  rows = printed.lines().filter(line => line.contains(" of ") and line.contains(name))
  rows.filter_map(row => row.trim().cut(' ').0.to_int())
}

// The last cell in a zone's row.
pub fn printed_margin(printed: Str, name: Str) -> Text {
  row = printed.lines().last_where(line => line.starts_with(name)) else panic("{name} has no row")
  row.words().last() else ""
}
