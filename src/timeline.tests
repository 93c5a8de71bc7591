import ./basin_files { tiny_basin }
import ./forecast { Need }
import ./prepared { Prepared, prepare }

const zone = Zone {
  symbol: 'A',
  name: "Inlet",
  threshold: 900,
  weeks_since_cleaning: 0,
  rate: :own(10.0),
}

const labeled: Locator = :label(labels.Label { words: "Inlet", x: 6.0, y: 16.0 })

const lapsed = Outcome {
  need: Need { last_cleaned: 0, lifetime: 2 },
  transfers: [1000, 900, 800, 1000, 900],
  is_unsavable: true,
}

test "a chart shows the transfer, the threshold, each cleaning and each week below" {
  drawn = chart(zone, lapsed, [3]).into_text()
  expect drawn.contains(`points="290.0,9.0 468.0,25.0 646.0,41.0 824.0,9.0 1002.0,25.0"`)
  expect drawn.contains(`class="threshold" d="M290 25.0h712"`)
  expect drawn.contains(`class="mark drained" d="M824.0 9h0"`)
  expect drawn.contains(`class="mark below" d="M646.0 41.0h0"`) and drawn.count("mark") == 2
}

test "a zone that has to stay at 100%, and does, is a flat line" {
  perfect = Outcome { ..lapsed, transfers: [1000, 1000], is_unsavable: false }
  expect chart(Zone { ..zone, threshold: 1000 }, perfect, [])
    .text()
    .contains("290.0,9.0 1002.0,9.0")
}

test "the text by a chart gives the chosen week's transfer, and says if the zone is unsavable" {
  drawn = describe(zone, lapsed, labeled, 2, no_cleaning: false).0.text()
  expect drawn.contains("80.0% this week, needs 90.0%") and drawn.contains("unsavable")
}

test "a transfer is only marked as below when it's under the threshold" {
  expect describe(zone, lapsed, labeled, 1, no_cleaning: false).0
    .text()
    .contains(`<text class="note" x="22" y="38">90.0% this week`)
  expect describe(zone, lapsed, labeled, 2, no_cleaning: false).0
    .text()
    .contains(`<text class="note below" x="22" y="38">80.0% this week`)
}

test "each zone's chart marks its own cleanings, and the line is at the chosen week" {
  given = tiny_basin(weeks: 2, rate: 5, crews: 1, thresholds: [0, 100])
  Prepared { site, planned, .. } = prepare(given)
  drawn = draw(site, planned, [labeled, labeled], 1, no_cleaning: false).0.text()
  expect drawn.split_text("<g ").map(row => row.count("mark drained")) == [0, 0, 2]
  expect drawn.contains(`class="now" d="M646.0 `)
}
