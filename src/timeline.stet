// Draws a row for each zone, with its transfer through all the weeks, to go under the map.
import markup
import ./basin { Basin, Zone }
import ./fouling { Diffuser }
import ./labels { Locator }
import ./lettering { Style }
import ./plan { Outcome, Plan }
import ./tenths { Tenths, percent }

// These are in pixels.
const header_height = 34
const header_baseline = 24
const row_height = 50  // With two lines of text.
const line_height = 17
const first_baseline = 21  // From the top of its row.
const name_left = 22       // The symbol comes before it, and the other lines go under it.
const chart_left = 290
const chart_width = 712
const chart_top = 9  // From the top of its row.
const chart_height = 32

const name_columns = 30  // In each line of a name, so that it ends before the chart.
const most_ticks = 13

// Returns the drawing and its height.
pub fn draw(
  site: Basin,
  planned: Plan,
  locators: [Locator],
  week: Int,
  no_cleaning: Bool,
) -> (Html, Int) {
  last_week = site.last_week()
  var drawing: Html =
    "<text class=\"note\" y=\"{header_baseline}\">Each zone's transfer, week by week</text>"
  for tick in 0..=last_week by last_week.ceil_div(most_ticks) {
    drawing.add(
      "<text class=\"note tick\" x=\"{x_of(tick, last_week)}\" y=\"{header_baseline}\">{tick}</text>"
    )
  }

  var height = header_height
  for index, zone in site.zones {
    outcome = planned.outcomes[index]
    cleanings = planned.roster.cleanings_of(index)
    (text, lines) = describe(zone, outcome, locators[index], week, no_cleaning)
    drawing.add("""

      <g transform="translate(0 {height})">{text}{chart(zone, outcome, cleanings)}</g>
      """)
    height += row_height + line_height * (lines - 2)
  }

  drawing.add("<path class=\"now\" d=\"M{x_of(week, last_week)} {header_height - 4}V{height}\"/>")
  (drawing, height)
}

// Returns the text beside a chart, and the number of lines that it takes.
fn describe(
  zone: Zone,
  outcome: Outcome,
  locator: Locator,
  week: Int,
  no_cleaning: Bool,
) -> (Html, Int) {
  transfer = outcome.transfers[week]
  class = if transfer < zone.threshold { "note below" } else { "note" }
  warning: Html = if outcome.is_unsavable and not no_cleaning {
    "<tspan class=\"below\">, unsavable</tspan>"
  } else {
    ""
  }

  var text = Style.beside_chart.draw("{zone.symbol}", 0.0, F64(baseline(0)), "symbol")
  name = lettering.wrap(zone.name, name_columns)
  for at, line in name {
    text.add(Style.beside_chart.draw(line, F64(name_left), F64(baseline(at))))
  }

  text.add("""
    <text class="{class}" x="{name_left}" y="{baseline(name.size)}">{percent(transfer)} this week, needs {percent(zone.threshold)}{warning}</text>
    """)

  :first_diffuser(Diffuser { row, column, .. }) = locator else return (text, name.size + 1)
  text.add("""

    <text class="note" x="{name_left}" y="{baseline(name.size + 1)}">from row {row + 1}, column {column + 1}</text>
    """)
  (text, name.size + 2)
}

fn baseline(line: Int) -> Int { first_baseline + line_height * line }

// Each chart runs from 100% down to the zone's threshold, or to its lowest transfer if that's less.
fn chart(zone: Zone, outcome: Outcome, cleanings: [Int]) -> Html {
  last_week = outcome.transfers.size - 1
  bottom = min(outcome.lowest(), zone.threshold)
  var points = List<Text>(), marks: Html = ""
  for week, transfer in outcome.transfers {
    x = x_of(week, last_week)
    y = y_of(transfer, bottom)
    points.push("{x},{y}")
    if transfer < zone.threshold { marks.add("<path class=\"mark below\" d=\"M{x} {y}h0\"/>") }
  }

  for week in cleanings {
    marks.add("<path class=\"mark drained\" d=\"M{x_of(week, last_week)} {chart_top}h0\"/>")
  }

  """
    <rect class="panel" x="{chart_left - 6}" y="3" width="{chart_width + 12}" height="{row_height - 6}"/>
    <path class="threshold" d="M{chart_left} {y_of(zone.threshold, bottom)}h{chart_width}"/>
    <polyline class="transfer" points="{points.join(" ")}"/>{marks}
    """
}

fn x_of(week: Int, last_week: Int) -> Text {
  (F64(chart_left) + F64(chart_width * week) / F64(last_week)).to_fixed(1)
}

fn y_of(transfer: Tenths, bottom: Tenths) -> Text {
  depth = if bottom == 1000 { 0.0 } else { F64(1000 - transfer) / F64(1000 - bottom) }
  (F64(chart_top) + F64(chart_height) * depth).to_fixed(1)
}
