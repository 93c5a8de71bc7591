// Draws the transfer loss in one week as an SVG picture.
import markup
import unicode
import ./basin { Basin, Grid }
import ./forecast { Forecast }
import ./fouling { Diffuser }
import ./labels { Locator }
import ./palette
import ./plan { Plan }
import ./report
import ./shape
import ./tenths { percent }
import ./timeline

const style: Html = embed "map-style.html"

// These are in pixels.
const page_width = 1080
const page_padding = 36
const content_width = page_width - 2 * page_padding
const title_baseline = 44
const caption_baseline = 68
const grid_top = 92
const tallest_grid = 720.0
const largest_cell = 64.0
const legend_height = 84

// The cases are the style sheet's classes.
table Status | border_width: F64 {
  working    | 1.5
  drained    | 3.0
  below      | 3.0
}

// One zone in the week that's drawn.
data ZoneView { index: Int, fouled: read Forecast, status: Status, age: Int, locator: Locator }

// With `no_cleaning`, the plan is one with no crews, so it says nothing of what they could save.
pub fn draw(site: Basin, zones: [Forecast], planned: Plan, week: Int, no_cleaning: Bool) -> Text {
  require 0 <= week <= site.last_week()
  proved require forecast.are_forecasts_of(zones, site) and plan.is_plan_of(planned, zones)

  grid = site.grid
  cell =
    min(min(F64(content_width) / F64(grid.columns), tallest_grid / F64(grid.rows)), largest_cell)
  left = (F64(page_width) - cell * F64(grid.columns)) / 2.0
  legend_top = grid_top + ((cell * F64(grid.rows)).ceil().to_int() else panic("it fits the page"))
  timeline_top = legend_top + legend_height

  views = view_each_zone(site, zones, planned, week, cell)
  locators = views.map(shown => shown.locator)
  (charts, charts_height) = timeline.draw(site, planned, locators, week, no_cleaning)
  height = timeline_top + charts_height + page_padding
  title = "{site.name}: oxygen transfer loss {if week == 0 { "today" } else { "in week {week}" }}"
  caption = if no_cleaning {
    "If nothing is cleaned."
  } else {
    "With the planned cleanings. {report.verdict(site, planned)}"
  }

  page: Html = """
    <svg xmlns="http://www.w3.org/2000/svg" width="{page_width}" height="{height}" viewBox="0 0 {page_width} {height}">
    <title>{title}</title>
    {style}<rect width="100%" height="100%" fill="#fff"/>
    <text class="title" transform="translate({page_padding} {title_baseline}) scale({title_scale(title).to_fixed(3)})">{title}</text>
    <text x="{page_padding}" y="{caption_baseline}">{caption}</text>
    <g transform="translate({left.to_fixed(1)} {grid_top})">
    <g transform="scale({cell})">
    <rect class="floor" width="{grid.columns}" height="{grid.rows}"/>
    {views.map(discs)}{views.map(shown => border(grid, shown, cell))}</g>
    {views.filter_map(label)}</g>
    <g transform="translate({page_padding} {legend_top})">{legend()}</g>
    <g transform="translate({page_padding} {timeline_top})">{charts}</g>
    </svg>

    """
  page.xml()
}

// Shrinks a title that would run off the page. Its width is an estimate, as the font is the
// viewer's.
fn title_scale(title: Str) -> F64 {
  min(F64(content_width) / F64(16 * unicode.display_width(title)), 1.0)
}

fn view_each_zone(
  site: Basin,
  zones: [Forecast],
  planned: Plan,
  week: Int,
  cell: F64,
) -> List<ZoneView> {
  proved require forecast.are_forecasts_of(zones, site) and plan.is_plan_of(planned, zones)
  claim result.size == site.zones.size

  // The map and the plan agree: each zone is drawn at the age that gives it the planned transfer.
  claim every index, shown in result {
    shown.index == index
      and identical(shown.fouled, zones[index])
      and zones[index].transfer(shown.age) == planned.outcomes[index].transfers[week]
  }

  // A zone is outlined as drained, or as below its threshold, exactly when it is.
  claim every index, shown in result {
    (shown.status is :drained) == planned.roster.drained[week].has(index)
      and (shown.status is :below)
        == (zones[index].transfer(shown.age) < site.zones[index].threshold)
  }

  List.filled_by(zones.size, index => view(site, zones[index], planned, index, week, cell))
}

fn view(
  site: Basin,
  fouled: Forecast,
  planned: Plan,
  index: Int,
  week: Int,
  cell: F64,
) -> ZoneView {
  outcome = planned.outcomes[index]
  status: Status = if planned.roster.drained[week].has(index) {
    :drained
  } else if outcome.transfers[week] < site.zones[index].threshold {
    :below
  } else {
    :working
  }

  age = planned.roster.age_in(week, index, outcome.need.last_cleaned)
  locator = labels.locate(site, index, fouled.diffusers, cell)
  ZoneView { index, fouled, status, age, locator }
}

// Draws in units of one cell. Pointing at a diffuser shows its exact loss.
fn discs(shown: ZoneView) -> Html {
  dose = fouling.dose_after(shown.fouled.rate, shown.age)
  var drawing: Html = ""
  for diffuser in shown.fouled.diffusers {
    loss = diffuser.loss(dose)
    drawing.add("""
      <circle class="diffuser" cx="{diffuser.column}.5" cy="{diffuser.row}.5" r=".47" fill="{palette.of_loss(loss)}"><title>{percent(loss)}</title></circle>

      """)
  }

  drawing
}

// Draws each side of a cell that has this zone on just one side of it, in units of one cell. The
// line's outer half is clipped off, so that it never covers a neighbor's.
fn border(grid: Grid, shown: ZoneView, cell: F64) -> Html {
  var path = ""
  for Diffuser { row, column, .. } in shown.fouled.diffusers {
    if grid.zone_at(row - 1, column) != shown.index { path.add("M{column} {row}h1") }
    if grid.zone_at(row + 1, column) != shown.index { path.add("M{column} {row + 1}h1") }
    if grid.zone_at(row, column - 1) != shown.index { path.add("M{column} {row}v1") }
    if grid.zone_at(row, column + 1) != shown.index { path.add("M{column + 1} {row}v1") }
  }

  inside = shape.runs_of(grid, shown.index, shown.fouled.diffusers)
    .map(run => "M{run.column} {run.row}h{run.length}v1H{run.column}")
    .join("")
  width = 2.0 * min(shown.status.border_width / cell, 0.4)
  """
    <clipPath id="zone-{shown.index}"><path d="{inside}"/></clipPath><path class="border {shown.status.name}" clip-path="url(#zone-{shown.index})" stroke-width="{width.to_fixed(3)}" d="{path}"/>

    """
}

fn label(shown: ZoneView) -> Html? {
  :label(found) = shown.locator else return none
  found.draw(shown.status.name)
}

fn legend() -> Html {
  stops: List<Html> = palette.stops.map(((loss, color)) => {
    "<stop offset=\"{percent(loss)}\" stop-color=\"{color}\"/>"
  })

  ticks: List<Html> = List.filled_by(6, at => {
    "<text class=\"note tick\" x=\"{at * 80}\" y=\"66\">{at * 20}%</text>"
  })

  """
    <linearGradient id="loss">{stops}</linearGradient>
    <text class="note" y="30">Transfer lost by each diffuser</text>
    <rect y="37" width="400" height="14" fill="url(#loss)"/>{ticks}
    <path class="border drained" stroke-width="3" d="M480 37h22v14h-22z"/>
    <text class="note" x="512" y="48">Drained and cleaned</text>
    <path class="border below" stroke-width="3" d="M740 37h22v14h-22z"/>
    <text class="note" x="772" y="48">Below its threshold</text>
    """
}
