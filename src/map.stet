// Draws the transfer loss in one week as an SVG picture.
import markup
import unicode
import ./basin { Basin, Grid }
import ./forecast { Forecast }
import ./fouling { Diffuser }
import ./lettering { Style }
import ./palette
import ./plan { Plan }
import ./report
import ./shape
import ./tenths { percent }
import ./timeline

const style: Html = embed "map-style.html"

// These are in pixels.
const page_width = 1080
const margin = 36
const content_width = page_width - 2 * margin
const grid_top = 92
const tallest_grid = 720.0
const largest_cell = 64.0
const legend_height = 84
const tag_height = 19.0  // A line of text, with its white edge.
const tag_padding = 8.0  // What a tag takes across, on top of its text.

// The cases are the style sheet's classes.
table Status | border_width: F64 {
  working    | 1.5
  drained    | 3.0
  below      | 3.0
}

// One zone in the week that's drawn.
data ZoneView { index: Int, status: Status, age: Int }

// With `no_cleaning`, the plan is one with no crews, so it says nothing of what they could save.
pub fn draw(site: Basin, zones: [Forecast], planned: Plan, week: Int, no_cleaning: Bool) -> Text {
  require 0 <= week <= site.last_week()
  proved require forecast.are_forecasts_of(zones, site) and plan.is_plan_of(planned, zones)

  grid = site.grid
  views = view_each_zone(site, zones, planned, week)
  cell =
    min(min(F64(content_width) / F64(grid.columns), tallest_grid / F64(grid.rows)), largest_cell)
  left = (F64(page_width) - cell * F64(grid.columns)) / 2.0
  legend_top = grid_top + ((cell * F64(grid.rows)).ceil().to_int() else panic("it fits the page"))
  timeline_top = legend_top + legend_height

  discs = views.map(each => diffusers(zones[each.index], each.age))
  borders = views.map(each => border(grid, zones[each.index], each, cell))
  tags = views.map(each => tag(site, zones[each.index], each, cell))

  // A zone that has no label is found by its first diffuser.
  starts = views.map(each => if tags[each.index] is none {
    zones[each.index].diffusers.first()
  } else {
    none
  })

  (charts, charts_height) = timeline.draw(site, planned, starts, week, no_cleaning)
  height = timeline_top + charts_height + margin
  title = "{site.name}: oxygen transfer loss {if week == 0 { "today" } else { "in week {week}" }}"
  caption = if no_cleaning {
    "If nothing is cleaned."
  } else {
    "With the planned cleanings. {report.verdict(site, planned)}"
  }

  page: Html = """
    <svg xmlns="http://www.w3.org/2000/svg" width="{page_width}" height="{height}" viewBox="0 0 {page_width} {height}">
    <title>{title}</title>
    {style}<rect width="100%" height="100%" fill="#fff"/>
    <text class="title" transform="translate({margin} 44) scale({title_scale(title).to_fixed(3)})">{title}</text>
    <text x="{margin}" y="68">{caption}</text>
    <g transform="translate({left.to_fixed(1)} {grid_top})">
    <g transform="scale({cell})">
    <rect class="floor" width="{grid.columns}" height="{grid.rows}"/>
    {discs}{borders}</g>
    {tags.filter_map(each => each)}</g>
    <g transform="translate({margin} {legend_top})">{legend()}</g>
    <g transform="translate({margin} {timeline_top})">{charts}</g>
    </svg>

    """
  page.xml()
}

// Shrinks a title that would run off the page. Its width is an estimate, as the font is the
// viewer's.
fn title_scale(title: Str) -> F64 {
  min(F64(content_width) / F64(16 * unicode.display_width(title)), 1.0)
}

fn view_each_zone(site: Basin, zones: [Forecast], planned: Plan, week: Int) -> List<ZoneView> {
  proved require forecast.are_forecasts_of(zones, site) and plan.is_plan_of(planned, zones)
  claim result.size == site.zones.size

  // The map and the plan agree: each zone is drawn at the age that gives it the planned transfer.
  claim every index, shown in result {
    shown.index == index
      and zones[index].transfer(shown.age) == planned.outcomes[index].transfers[week]
  }

  // A zone is outlined as drained, or as below its threshold, exactly when it is.
  claim every index, shown in result {
    (shown.status is :drained) == planned.roster.drained[week].has(index)
      and (shown.status is :below)
        == (zones[index].transfer(shown.age) < site.zones[index].threshold)
  }

  List.filled_by(zones.size, index => view(site, planned, index, week))
}

fn view(site: Basin, planned: Plan, index: Int, week: Int) -> ZoneView {
  outcome = planned.outcomes[index]
  status: Status = if planned.roster.drained[week].has(index) {
    :drained
  } else if outcome.transfers[week] < site.zones[index].threshold {
    :below
  } else {
    :working
  }

  age = planned.roster.age_in(week, index, outcome.need.last_cleaned)
  ZoneView { index, status, age }
}

// Draws in units of one cell. Pointing at a diffuser shows its exact loss.
fn diffusers(zone: Forecast, age: Int) -> Html {
  dose = fouling.dose_after(zone.rate, age)
  var discs: Html = ""
  for diffuser in zone.diffusers {
    loss = diffuser.loss(dose)
    discs.add("""
      <circle class="diffuser" cx="{diffuser.column}.5" cy="{diffuser.row}.5" r=".47" fill="{palette.of_loss(loss)}"><title>{percent(loss)}</title></circle>

      """)
  }

  discs
}

// Draws each side of a cell that has this zone on just one side of it, in units of one cell. The
// line's outer half is clipped off, so that it never covers a neighbor's.
fn border(grid: Grid, zone: Forecast, shown: ZoneView, cell: F64) -> Html {
  var path = ""
  for Diffuser { row, column, .. } in zone.diffusers {
    if grid.zone_at(row - 1, column) != shown.index { path.add("M{column} {row}h1") }
    if grid.zone_at(row + 1, column) != shown.index { path.add("M{column} {row + 1}h1") }
    if grid.zone_at(row, column - 1) != shown.index { path.add("M{column} {row}v1") }
    if grid.zone_at(row, column + 1) != shown.index { path.add("M{column + 1} {row}v1") }
  }

  inside = shape.runs_of(grid, shown.index, zone.diffusers)
    .map(run => "M{run.column} {run.row}h{run.length}v1H{run.column}")
    .join("")
  width = 2.0 * min(shown.status.border_width / cell, 0.4)
  """
    <clipPath id="zone-{shown.index}"><path d="{inside}"/></clipPath><path class="border {shown.status.name}" clip-path="url(#zone-{shown.index})" stroke-width="{width.to_fixed(3)}" d="{path}"/>

    """
}

// Labels a zone with its name if there's room for that anywhere on it, or else with its symbol.
// Returns none if there's room for neither.
fn tag(site: Basin, fouled: Forecast, shown: ZoneView, cell: F64) -> Html? {
  zone = site.zones[shown.index]
  rows = cells_to_cover(tag_height, cell)
  labels: List<Text> = [zone.name, "{zone.symbol}"]
  for label in labels {
    columns = cells_to_cover(Style.tag.width(label) + tag_padding, cell)
    (row, column) =
      shape.find_block(site.grid, shown.index, fouled.diffusers, rows, columns) else continue

    // The label keeps clear of the border above it, unless its tails need the room.
    baseline = min(16.0, F64(rows) * cell - 5.0)
    x = F64(column) * cell + 6.0
    return Style.tag.draw(label, x, F64(row) * cell + baseline, shown.status.name)
  }

  none
}

// The tolerance keeps a rounding error from adding a cell to an exact fit.
fn cells_to_cover(pixels: F64, cell: F64) -> Int {
  (pixels / cell - 1e-9).ceil().to_int() else panic("a cell has a size")
}

fn legend() -> Html {
  stops: List<Html> = palette.stops.map(((loss, color)) => {
    "<stop offset=\"{percent(loss)}\" stop-color=\"{color}\"/>"
  })

  ticks: List<Html> = List.filled_by(6, at => {
    "<text class=\"note tick\" x=\"{at * 80}\" y=\"66\">{at * 20}%</text>"
  })

  """
    <linearGradient id="loss">{stops}</linearGradient>
    <text class="note" y="30">Transfer lost by each diffuser</text>
    <rect y="37" width="400" height="14" fill="url(#loss)"/>{ticks}
    <path class="border drained" stroke-width="3" d="M480 37h22v14h-22z"/>
    <text class="note" x="512" y="48">Drained and cleaned</text>
    <path class="border below" stroke-width="3" d="M740 37h22v14h-22z"/>
    <text class="note" x="772" y="48">Below its threshold</text>
    """
}
