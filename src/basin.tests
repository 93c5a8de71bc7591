import ./basin_files { rewritten }

const sample = """
  \{"name": "Test", "weeks": 3, "fouling_rate": 2.25, "seed": 9, "crews_per_week": 2,
   "margin": 15,
   "crew_changes": [\{"week": 2, "crews": 0}],
   "zones": [\{"symbol": "A", "name": "Inlet", "threshold": 80.5, "weeks_since_cleaning": 4},
             \{"symbol": "é", "name": "Outlet", "threshold": 70, "fouling_rate": 6.5}],
   "grid": ["AAé", "A.é"]}
  """

test "reads every part of a basin file" {
  expect parse(sample) == Basin {
    name: "Test",
    grid: Grid { rows: 2, columns: 3, cells: [0, 0, 1, 0, none, 1] },
    zones: [
      Zone {
        symbol: 'A',
        name: "Inlet",
        threshold: 805,
        weeks_since_cleaning: 4,
        rate: :of_basin(2.25),
      },
      Zone {
        symbol: 'é',
        name: "Outlet",
        threshold: 700,
        weeks_since_cleaning: 0,
        rate: :own(6.5),
      },
    ],
    crews: [0, 2, 0, 2],
    crews_per_week: 2,
    booked: [Set(), Set(), Set(), Set()],
    margin: 15,
    seed: 9,
  }
}

test "what a file leaves out has the default that README.md gives" {
  site = parse("""
    \{"fouling_rate": 1, "crews_per_week": 3, "grid": ["A"],
     "zones": [\{"symbol": "A", "name": "a", "threshold": 50}]}
    """)
  expect site.last_week() == 26 and site.crews[1..].all(crews => crews == 3)
  expect site.margin == 0
  expect site.seed == 0 and site.name == "Basin" and site.zones[0].weeks_since_cleaning == 0
}

test "a row doesn't run on into the next one" {
  grid = parse(sample).grid
  expect grid.zone_at(1, 2) == 1 and grid.zone_at(0, 0) == 0
  expect grid.zone_at(0, 3) is none and grid.zone_at(1, -1) is none and grid.zone_at(2, 0) is none
}

fn complaint_about(source: Str) -> Text {
  _ = parse(source) catch e { return e.message }
  "accepted"
}

// Returns what's wrong with the sample after one part of it is replaced.
fn complaint(part: Str, replacement: Str) -> Text {
  complaint_about(rewritten(sample, part, replacement))
}

test complaint {
  `"A.é"`, `"A.x"`                  => "grid row 2, column 3: no zone has the symbol 'x'"
  `"A.é"`, `"A."`                   => "grid row 2 is 2 wide, but row 1 is 3"
  `"AAé", "A.é"`, `"AA"`            => "zone Outlet has no diffuser in the grid"
  `"AAé", "A.é"`, ""                => "the grid has no rows"
  `"é"`, `"A"`                      => "two zones have the symbol A"
  `"é"`, `"."`                      => "the symbol of zone Outlet must be one visible character, and not a dot"
  `"é"`, `"BB"`                     => "the symbol of zone Outlet must be one visible character, and not a dot"
  `"é"`, `" "`                      => "the symbol of zone Outlet must be one visible character, and not a dot"
  `"é"`, `"\u200b"`                 => "the symbol of zone Outlet must be one visible character, and not a dot"
  `"é"`, `"\u0007"`                 => "the symbol of zone Outlet must be one visible character, and not a dot"
  `"é"`, `"\u00ad"`                 => "the symbol of zone Outlet must be one visible character, and not a dot"
  `"é"`, `"\u3164"`                 => "the symbol of zone Outlet must be one visible character, and not a dot"
  `"é"`, `"\u0301"`                 => "the symbol of zone Outlet must be one visible character, and not a dot"
  `Outlet`, `\u00ad`                => `"zones[1].name": must be one line of text, and not blank`
  `Outlet`, `Inlet `                => "two zones are named Inlet"
  `Outlet`, `In\u200blet`           => "two zones are named Inlet"
  `Outlet`, `inlet`                 => "accepted"
  `Outlet`, `Inlet`                 => "two zones are named Inlet"
  `Outlet`, `a\nb`                  => `"zones[1].name": must be one line of text, and not blank`
  `Test`, ` `                       => `"name": must be one line of text, and not blank`
  `"weeks_since_cleaning"`, `"age"` => `"zones[0]": line 4: the name at column 64 isn't allowed here`
  `"week": 2`, `"week": 0`          => `"crew_changes[0].week": must be at least 1`
  `"week": 2`, `"week": -1`         => `"crew_changes[0].week": must be at least 1`
  `"week": 2`, `"week": 3`          => "accepted"
  `80.5`, `100`                     => "accepted"
  `80.5`, `100.1`                   => `"zones[0].threshold": must be 0 to 100`
  `80.5`, `80.55`                   => `"zones[0].threshold": must have at most 1 digits after the point`
  `2.25`, `-1`                      => `"fouling_rate": must be 0 to 100`
  `15`, `0`                         => "accepted"
  `15`, `100`                       => "accepted"
  `15`, `101`                       => `"margin": must be 0 to 100`
  `15`, `-1`                        => `"margin": must be 0 to 100`
  `15`, `2.5`                       => `"margin": must be a whole number`
  `"weeks": 3`, `"weeks": 0`        => `"weeks": must be at least 1`
  `"weeks": 3`, `"weeks": -1`       => `"weeks": must be at least 1`
  `"crews": 0`, `"crews": -1`       => `"crew_changes[0].crews": must be at least 0, and not too large`
  `"seed"`, `"sead"`                => `line 1: sead isn't allowed here. Did you mean seed?`
  `"week": 2`, `"week": 4`          => "crew_changes has week 4, but the last week is 3"
  `"crews": 0}`, `"crews": 0}, {"week": 2, "crews": 1}` => "crew_changes has week 2 twice"
}

test "a zone's own rate is from 0 to 100, and a wrong one is refused by the zone's name" {
  for rate in ["0", "0.01", "100"] { expect complaint("6.5", rate) == "accepted" }
  expect complaint("6.5", "100.01") == `zone Outlet: "zones[1].fouling_rate": must be 0 to 100`
  for rate in ["-1", "6.555", "1e400", `"fast"`, "null", "[]", `1, "fouling_rate": 2`] {
    expect complaint("6.5", rate).starts_with("zone Outlet: ")
  }
}

test "the basin's rate may only be left out if no zone needs it" {
  source = rewritten(sample, `"fouling_rate": 2.25,`, "")
  expect complaint_about(source)
    == "zone Inlet needs a fouling_rate or a reading, since the basin has no rate"
  expect complaint_about(rewritten(source, "80.5", `80.5, "fouling_rate": 1`)) == "accepted"
  expect complaint("2.25", "null") == `"fouling_rate": is null`
}

// The sample, with a reading for Inlet, which was cleaned 4 weeks ago.
fn with_reading(reading: Str) -> Text { rewritten(sample, "80.5", "80.5, \"reading\": {reading}") }

test "a reading's age defaults to the weeks since the zone's cleaning, and is at least 1" {
  undated = with_reading(`{"transfer": 99.9}`)
  dated = with_reading(`{"transfer": 1, "weeks_after_cleaning": 9}`)
  expect parse(undated).zones[0].rate == :measured(Reading { transfer: 999, age: 4 })
  expect parse(dated).zones[0].rate == :measured(Reading { transfer: 10, age: 9 })
  expect complaint_about(rewritten(dated, ": 4", ": 0")) == "accepted"
  expect complaint_about(rewritten(undated, ": 4", ": 0"))
    == "the reading of zone Inlet needs a weeks_after_cleaning of at least 1"
  expect complaint_about(rewritten(dated, `cleaning": 9`, `cleaning": -1`))
    == `zone Inlet: "zones[0].reading.weeks_after_cleaning": must be at least 1`
}

test "a wrong reading is refused by the zone's name" {
  var readings: List<Text> = ["88.5", "null", "[]", `{}`, `{"weeks_after_cleaning": 3}`]
  for transfer in [
    "0.9",
    "100",
    "88.55",
    "-1",
    "1e400",
    "null",
    `90, "age": 3`,
    `9, "transfer": 9`,
  ] {
    readings.push("\{\"transfer\": {transfer}}")
  }

  for age in ["0", "-1", "1.5", "null", "9".repeat(30)] {
    readings.push("\{\"transfer\": 90, \"weeks_after_cleaning\": {age}}")
  }

  for reading in readings {
    expect complaint_about(with_reading(reading)).starts_with("zone Inlet: ")
  }
}

// The sample has 3 weeks, with 2 crews in each but week 2, which has none.
fn with_bookings(inlet: Str, outlet: Str) -> Text {
  first = rewritten(sample, "80.5", "80.5, \"booked_weeks\": {inlet}")
  rewritten(first, "6.5", "6.5, \"booked_weeks\": {outlet}")
}

test "booked weeks come in any order, and an empty list is no bookings" {
  expect parse(with_bookings("[3, 1]", "[3]")).booked.map(zones => zones.keys())
    == [[], [0], [], [0, 1]]
  expect parse(with_bookings("[]", "[]")) == parse(sample)
}

test "a wrong booked week is refused by the zone's name" {
  expect complaint_about(with_bookings("[]", "[1, 4]"))
    == "the booked_weeks of zone Outlet has week 4, but the last week is 3"
  expect complaint_about(with_bookings("[1]", "[3, 1, 3]"))
    == "the booked_weeks of zone Outlet has week 3 twice"
  for week in ["0", "-1", "2.5", "1e400", "9".repeat(30), `"1"`, "null", "true", "[1]"] {
    expect complaint_about(with_bookings("[1]", "[3, {week}]")).starts_with("zone Outlet: ")
  }

  for weeks in ["1", "null", `"1"`, `{}`, `[1], "booked_weeks": [3]`] {
    expect complaint_about(with_bookings("[1]", weeks)).starts_with("zone Outlet: ")
  }
}

test "a week with more bookings than crews is refused, with the zones' names" {
  expect complaint_about(with_bookings("[1]", "[2]"))
    == "week 2 is booked for Outlet, but has 0 crews"

  source = rewritten(with_bookings("[3]", "[1, 3]"), `"crews_per_week": 2`, `"crews_per_week": 1`)
  expect complaint_about(source) == "week 3 is booked for Inlet, Outlet, but has 1 crew"
  expect complaint_about(rewritten(source, `2, "crews": 0`, `3, "crews": 2`)) == "accepted"
}

test "a fraction of any length is refused by its zone's name, and no percent is" {
  var fractions: List<Text> = ["8e-1", "1e-400", "0.99999999999999999999", "0.8500000000000001"]
  for thousandths in 1..1000 { fractions.push("0.{thousandths.zero_pad(3)}") }
  for fraction in fractions {
    expect complaint(": 70", ": {fraction}")
      .starts_with("the threshold of zone Outlet is {fraction}, but a threshold is a percent")
  }

  for tenths in [0] + List.filled_by(991, at => 10 + at) {
    expect complaint(": 70", ": {tenths / 10}.{tenths % 10}") == "accepted"
  }
}

test "any number of weeks above 520 is refused with the limit, before memory is set aside for them" {
  for weeks in [
    "521",
    "20270107",
    "10000000000000",
    "9223372036854775807",
    "9".repeat(30),
    "1e30",
  ] {
    expect complaint(`"weeks": 3`, "\"weeks\": {weeks}").contains("520")
  }
}

test "a character that prints as a gap counts as a space, wherever it is in a symbol or a name" {
  gap = each("\u{a0}", "\u{2003}", "\u{202f}", "\u{3000}", "\u{2800}")
  source = rewritten(sample, "Inlet", "In let")
  part = each("é", "Outlet", "Test")
  for spaced in [" ", "  ", " \u{200b}", "In let", "In  let", " In let ", "Out let", "Inlet"] {
    expect complaint_about(rewritten(source, part, spaced.replace(" ", gap)))
      == complaint_about(rewritten(source, part, spaced))
  }
}

expect parse(`{"fouling_rate": 1, "crews_per_week": 1, "zones": [], "grid": []}`) fails Invalid {
  message: "the basin has no zones",
}

// Every number that a basin file can have is here, as a 1.
const all_ones = """
  \{"weeks": 1, "fouling_rate": 1, "margin": 1, "seed": 1, "crews_per_week": 1, "grid": ["AB"],
   "crew_changes": [\{"week": 1, "crews": 1}],
   "zones": [\{"symbol": "A", "name": "a", "threshold": 1, "weeks_since_cleaning": 1,
              "reading": \{"transfer": 1, "weeks_after_cleaning": 1}},
             \{"symbol": "B", "name": "b", "threshold": 1, "fouling_rate": 1, "booked_weeks": [1]}]}
  """

test "a limit that a refusal gives for a number is itself accepted, in every field" {
  var limits = 0
  for at, byte in all_ones.bytes {
    if byte != '1' { continue }
    before = all_ones[..at]
    after = all_ones[at + 1..]
    for wrong in ["-1", "-1000", "0", "1000", "9".repeat(17)] {
      advice = complaint_about("{before}{wrong}{after}").cut_text(": must be ").1 else continue
      for limit in advice.replace(",", "").words().filter(word => word.to_float() is not none) {
        // With no crews, it's the booking that's at fault, and not the number.
        expect complaint_about("{before}{limit}{after}") is "accepted"
          | "week 1 is booked for b, but has 0 crews"
        limits += 1
      }
    }
  }

  expect limits > 50
}

test "a file that's nested too deeply has no zone named, but still has its slip explained" {
  deepest = with_reading("[".repeat(97) + "]".repeat(97))
  too_deep = with_reading("[".repeat(98) + "]".repeat(98))
  expect complaint_about(deepest).starts_with(`zone Inlet: "zones[0].reading"`)
  expect complaint_about(too_deep).starts_with(`"zones[0].reading"`)
  expect complaint_about(rewritten(too_deep, ": 70", ": 0.7"))
    .starts_with("the threshold of zone Outlet is 0.7")
}
