import random
import ./basin_files { CrewChange, Given, Percent, ReadingGiven, ZoneGiven, tiny_basin }
import ./outsider { Drain }
import ./prepared { Prepared, prepare }

test list_weeks {
  [0]                    => "today"
  [4]                    => "in week 4"
  [0, 1]                 => "today and in week 1"
  [2, 3]                 => "in weeks 2-3"
  [0, 1, 2, 3, 7, 9, 10] => "today and in weeks 1-3, 7, 9-10"
}

test "the plan says so when a search was cut short" {
  given = tiny_basin(weeks: 4, rate: 5, crews: 1, thresholds: [100, 100])
  Prepared { site, planned, .. } = prepare(given)
  expect unsavable_zones(site, planned) == "Unsavable: b is below 100.0% in weeks 1-4.\n"
  expect unsavable_zones(site, Plan { ..planned, undecided: [1] })
    == "Unsavable: b is below 100.0% in weeks 1-4. A better plan wasn't ruled out.\n"
}

test "the margin's line only passes on a short search if a zone has less" {
  given = Given { ..tiny_basin(weeks: 4, rate: 5, crews: 1, thresholds: [50]), margin: 20 }
  Prepared { site, planned, .. } = prepare(given)
  doubted = Plan { ..planned, is_margin_undecided: true }
  expect margin_line(site, doubted, [19])
    == "Margin: 20% was asked, but 1 zone has less. A better plan wasn't ruled out.\n"
  expect margin_line(site, doubted, [20]) == "Margin: every zone holds if fouling is 20% faster.\n"
}

test "each week shows its own crews, and its zones in the file's order" {
  var given = tiny_basin(weeks: 4, rate: 5, crews: 2, thresholds: [100, 100])
  given.zones.reverse()
  given.crew_changes = [
    CrewChange { week: 2, crews: 0 },
    CrewChange { week: 3, crews: 5 },
    CrewChange { week: 4, crews: 1 },
  ]

  Prepared { site, planned, .. } = prepare(given)
  expect cleanings(site, planned) == """
    Week  Crews   Drain
       1  2 of 2  b, a
       3  2 of 5  b, a
       4  1 of 1  b

    """
}

test as_listed {
  "Inlet"              => "Inlet"
  `9" discs`           => `9" discs`
  "Mid (east), booked" => `"Mid (east), booked"`
  "Mid (east) booked"  => "Mid (east) booked"
  "(booked) Mid"       => `"(booked) Mid"`
  ` "Old`              => `" ""Old"`
}

const name_parts: List<Text> = [
  "Mid",
  ",",
  `"`,
  `"`,
  " ",
  "(booked)",
  "(boo\u{200b}ked)",
  "(",
  "\u{200b}",
]

test "a Drain list reads back as its own zones and bookings, whatever their names" (seed: u64) {
  var rng = random.new(seed), expected = List<Drain>()
  var given = tiny_basin(weeks: 1, rate: 50, crews: 4, thresholds: [100, 100, 100, 100])
  for index, edit zone in given.zones {
    var parts = List.filled_by(rng.below(5), _ => name_parts[rng.below(name_parts.size)])
    parts.insert(rng.between(0, parts.size), "{index}")
    zone.name = parts.join("")
    is_booked = rng.chance(0.5)
    expected.push(Drain { name: zone.name.replace("\u{200b}", "").trim(), is_booked })
    if is_booked { zone.booked_weeks = [1] }
  }

  Prepared { site, planned, .. } = prepare(given)
  printed = cleanings(site, planned)
  expect outsider.read_drain_list(printed.lines()[1].trim_prefix("   1  4 of 4  ")) == expected
}

test "a zone's line explains exactly a contradiction of today's reading, before any doubt" {
  var rng = random.new(1), explained = 0
  for _ in 0..400 {
    measured = rng.between(797, 808)
    since = rng.between(20, 80)
    age = since + [-1, 0, 0, 0, 1][rng.below(5)]
    reading = ReadingGiven {
      transfer: Percent.units(measured),
      weeks_after_cleaning: if age == since and rng.chance(0.5) { none } else { age },
    }

    zone = ZoneGiven { symbol: "A", name: "a", threshold: 80, weeks_since_cleaning: since, reading }
    seed = u64(rng.below(99))
    given = Given { weeks: 9, crews_per_week: 0, seed, zones: [zone], grid: ["AAA"] }
    Prepared { site, planned, .. } = prepare(given)
    line = unsavable_zones(site, Plan { ..planned, undecided: [0] })
    contradicts = line.contains("below 80.0% today") and age == since and measured >= 800
    reason = " Its reading today is {outsider.decimal(measured)}%, but its rate is rounded up."
    expect line.ends_with(
      "9.{if contradicts { reason } else { "" }} A better plan wasn't ruled out.\n"
    )
    explained += Int(contradicts)
  }

  expect 20 < explained < 200
}
