// These tests run the real main on a simulated machine.
import server/scenarios { CommandResult, read_file, run_command, write_file }
import ./basin_files { Asked, Given }
import ./outsider { ZoneDrawn, decimal, printed_margin }

const small_basin = """
  \{"name": "Pilot", "weeks": 8, "fouling_rate": 10, "crews_per_week": 1,
   "zones": [\{"symbol": "A", "name": "Inlet", "threshold": 80},
             \{"symbol": "B", "name": "Outlet", "threshold": 70}],
   "grid": ["AAABBB", "AAABB."]}
  """

// Plays a scene on a machine that has this file as basin.json.
pub fn with_basin(source: Str, scene: fn()) {
  scenarios.run(main, autostart: false, files: [("basin.json", source)], scene)
}

// What `plan` prints for a file that has to be accepted, with nothing on standard error.
pub fn printed_plan(given: Given) -> Text {
  var printed = ""
  with_basin(given.source(), () => {
    ran = run_command("plan basin.json")
    expect ran.exit_code == 0 and ran.stderr == ""
    printed = ran.stdout
  })

  printed
}

const north_basin: Str = embed "../examples/north-basin.json"

// The entries of `crew_changes` for a shutdown.
fn no_crews(first: Int, last: Int) -> Text {
  List.filled_by(last - first + 1, at => "\{\"week\": {first + at}, \"crews\": 0}").join(", ")
}

// A row of three zones with one crew. Each zone is given by its fields from the threshold's value
// on.
fn three_zones(weeks: Int, crew_changes: Str, inlet: Str, middle: Str, outlet: Str) -> Text {
  """
    \{"weeks": {weeks}, "fouling_rate": 10, "crews_per_week": 1, "crew_changes": [{crew_changes}],
     "zones": [\{"symbol": "A", "name": "Inlet", "threshold": {inlet}},
               \{"symbol": "B", "name": "Middle", "threshold": {middle}},
               \{"symbol": "C", "name": "Outlet", "threshold": {outlet}}],
     "grid": ["AAABBBCCC"]}
    """
}

test "the file's seed chooses the pattern, for the plan and for the map" with scenarios {
  command = each("plan basin.json", "map basin.json --week 3")
  with_basin(small_basin, () => {
    var outputs = List<Text>()
    for seed in [0, 1, 2, 1] {
      write_file("basin.json", small_basin.replace(`"weeks"`, "\"seed\": {seed}, \"weeks\""))
      outputs.push(run_command(command).stdout)
    }

    expect Set.of(outputs).size == 3 and outputs[1] == outputs[3]
  })
}

test "a file that's missing or wrong exits with 2" with scenarios {
  with_basin(small_basin.replace("BB.", "BB"), () => {
    expect run_command("plan x")
      == CommandResult { exit_code: 2, stderr: "fouling-map: \"x\": no such file or folder\n" }
    expect run_command("plan basin.json") == CommandResult {
      exit_code: 2,
      stderr: "fouling-map: basin.json: grid row 2 is 5 wide, but row 1 is 6\n",
    }
  })
}

// What's printed on standard error for a file that has to be refused, with nothing else.
pub fn refusal(source: Str) -> Text {
  command = each("plan basin.json", "map basin.json --week 0")
  var message = ""
  with_basin(source, () => {
    ran = run_command(command)
    expect ran.exit_code == 2 and ran.stdout == ""
    message = ran.stderr
  })

  message
}

test "a threshold of 0.8 isn't taken as 0.8%" with scenarios {
  expect refusal(three_zones(4, "", "80", "0.8", "80"))
    == "fouling-map: basin.json: the threshold of zone Middle is 0.8, but a threshold is a percent: for 80%, write 80\n"
}

// A basin that never fouls, with the two lowest thresholds that there are.
fn still_basin(weeks: Int) -> Text {
  """
    \{"weeks": {weeks}, "fouling_rate": 0, "crews_per_week": 0, "grid": ["AB"],
     "zones": [\{"symbol": "A", "name": "Inlet", "threshold": 0},
               \{"symbol": "B", "name": "Middle", "threshold": 1}]}
    """
}

test "520 weeks are planned" with scenarios {
  expected = """
    Basin: 2 zones, 2 diffusers, 520 weeks
    No zone falls below its threshold.

    No zone is drained.

    Zone    Threshold   Today  Lowest  First due  Cleanings
    Inlet        0.0%  100.0%  100.0%          -          0
    Middle       1.0%  100.0%  100.0%          -          0
    """
  with_basin(still_basin(520), () => {
    expect run_command("plan basin.json") == CommandResult { stdout: "{expected}\n" }
  })
}

test "521 weeks are refused, with the limit" with scenarios {
  expect refusal(still_basin(521)).contains("520")
}

test "a blank Braille cell is neither a symbol nor a name" with scenarios {
  (part, reason) = each(("A", "one visible character"), ("Inlet", "not blank"))
  expect refusal(small_basin.replace(part, `\u2800`)).contains(reason)
}

test "map prints the picture, or saves the same one" with scenarios {
  with_basin(small_basin, () => {
    printed = run_command("map basin.json --week 4")
    expect printed.exit_code == 0 and printed.stdout.starts_with("<svg ")
    expect printed.stdout.contains("With the planned cleanings. No zone falls below")
    expect printed.stdout.contains(`<text class="tag drained"`)
    expect run_command("map basin.json -w 4 -o map.svg") == CommandResult {}
    expect read_file("map.svg") == printed.stdout
  })
}

const golden_basin: Str = embed "../test/golden/pilot.json"
const pilot_map: Str = embed "../test/golden/pilot-week-5.svg"

// After a deliberate change, save the map again with this command, and look at it.
test "the pilot basin's map is the one that was looked over" with scenarios {
  with_basin(golden_basin, () => {
    expect run_command("map basin.json --week 5") == CommandResult { stdout: pilot_map }
  })
}

test "with --no-cleaning, the map shows the zone below its threshold" with scenarios {
  with_basin(small_basin, () => {
    picture = run_command("map basin.json --week 4 --no-cleaning").stdout
    expect picture.contains("If nothing is cleaned.")
      and picture.contains(`<text class="tag below"`)
    expect not picture.contains(`<text class="tag drained"`)
  })
}

test "with --no-cleaning, a zone that the plan saves isn't called unsavable" with scenarios {
  with_basin(small_basin, () => {
    expect run_command("plan basin.json").stdout.contains("No zone falls below its threshold.")
    expect run_command("map basin.json --week 4 --no-cleaning").stdout.count("unsavable") == 0
  })
}

test "map refuses a week that isn't forecast, and won't overwrite the basin" with scenarios {
  with_basin(small_basin, () => {
    expect run_command("map basin.json -w 8").exit_code == 0
    expect run_command("map basin.json -w -1").exit_code == 2
    expect run_command("map basin.json -w 9") == CommandResult {
      exit_code: 2,
      stderr: "fouling-map: --week is 9, but the last week is 8\n",
    }

    expect run_command("map basin.json -w 1 -o ./basin.json") == CommandResult {
      exit_code: 2,
      stderr: "fouling-map: --out would overwrite the basin file\n",
    }

    expect read_file("basin.json") == small_basin
    expect run_command("map basin.json -w 1 -o missing/map.svg").exit_code == 3
  })
}

// Returns what the map of each week shows of each zone.
pub fn draw_every_week(given: Given, options: Str = "") -> List<List<ZoneDrawn>> {
  var weeks = List<List<ZoneDrawn>>()
  for week in 0..=given.weeks {
    weeks.push(outsider.read_map(run_command("map basin.json -w {week}{options}").stdout, given))
  }

  weeks
}

test "the maps of any basin keep the rules" (seed: u64) with scenarios {
  given = basin_files.small_basin(seed).with_bookings(seed, each(false, true))
  with_basin(given.source(), () => {
    planned = draw_every_week(given)
    neglected = draw_every_week(given, " --no-cleaning")
    busy = planned.map(zones => zones.count(zone => zone.outline == "drained"))
    for week, count in busy { expect count <= given.crews_in(week) }
    for index, zone in given.zones {
      for week in zone.booked_weeks { expect planned[week][index].outline == "drained" }
      is_unsavable = planned.any(zones => zones[index].transfer() < zone.threshold.units)
      var age = zone.weeks_since_cleaning
      for week, zones in planned {
        drawn = zones[index]
        if drawn.outline == "drained" {
          age = 0
          expect drawn.losses.all(loss => loss == 0)
        } else if week > 0 {
          expect every at, loss in drawn.losses { loss >= planned[week - 1][index].losses[at] }
        }

        // A cleaned zone fouls again in the same pattern, whatever happens to its neighbors.
        if neglected.get(age - zone.weeks_since_cleaning) is some(same_age) {
          expect drawn.losses == same_age[index].losses
        }

        expect (drawn.outline == "below") == (drawn.transfer() < zone.threshold.units)
        if drawn.outline == "below" { expect busy[week] == given.crews_in(week) }
        needs = "needs {zone.threshold}%{if is_unsavable { ", unsavable" } else { "" }}"
        expect drawn.label == "{decimal(drawn.transfer())}% this week, {needs}"

        // Only the plan can give a zone up, so no other map may say that it's unsavable.
        left_alone = neglected[week][index]
        expect left_alone.label
          == "{decimal(left_alone.transfer())}% this week, needs {zone.threshold}%"
        expect left_alone.outline
          == if left_alone.transfer() < zone.threshold.units { "below" } else { "working" }
        age += 1
      }
    }
  })
}

test "the plan of any basin says what its maps show" (seed: u64, margin: Asked?) with scenarios {
  given = basin_files.small_basin(seed).with_bookings(seed, each(false, true))
  with_basin(Given { ..given, margin: margin else 0 }.source(), () => {
    planned = draw_every_week(given)
    neglected = draw_every_week(given, " --no-cleaning")
    printed =
      run_command("plan basin.json").stdout.lines().map(line => line.words().list().join(" "))

    var drains = List<Text>()
    for week, zones in planned {
      var names = List<Text>()
      for index, zone in zones {
        if given.zones[index].booked_weeks.has(week) {
          names.push("{given.zones[index].name} (booked)")
        } else if zone.outline == "drained" {
          names.push(given.zones[index].name)
        }
      }

      if names.size > 0 {
        drains.push("{week} {names.size} of {given.crews_in(week)} {names.join(", ")}")
      }
    }

    expect printed.filter(line => line.contains(" of ")) == drains

    var rows = List<Text>(), unsavable = List<Text>()
    for index, zone in given.zones {
      transfers = planned.map(zones => zones[index].transfer())
      lowest = transfers.sorted()[0]
      due = match neglected.find_where(zones => zones[index].transfer() < zone.threshold.units) {
        some(0) => "overdue"
        some(week) => "week {week}"
        none => "-"
      }

      percents = [zone.threshold.units, transfers[0], lowest].map(tenths => "{decimal(tenths)}%")
      cleanings = planned.count(zones => zones[index].outline == "drained")
      held = if margin is none { "" } else { " {printed_margin(printed.join("\n"), zone.name)}" }
      rows.push("{zone.name} {percents.join(" ")} {due} {cleanings}{held}")
      if lowest < zone.threshold.units { unsavable.push("{zone.name} is below {percents[0]}") }
    }

    expect printed.last_items(rows.size) == rows
    expect printed[1].starts_with("WARNING") == (unsavable.size > 0)
    reported = printed.filter(line => line.starts_with("Unsavable: "))
    expect reported.size == unsavable.size
    for at, line in reported { expect line.starts_with("Unsavable: {unsavable[at]} ") }
  })
}

// The weeks from a cleaning until each zone is first below its threshold, or 99 if it's no sooner.
// They're read from the plan of a copy of the basin that's clean today, and looks that far ahead.
pub fn lifetimes(given: Given) -> List<Int> {
  var long = Given { ..given, weeks: 99, crews_per_week: 0 }
  for edit zone in long.zones { zone.weeks_since_cleaning = 0 }
  write_file("long.json", long.source())
  run_command("plan long.json").stdout.lines().last_items(given.zones.size).map(row => {
    if row.cut_text(" week ").1 is some(due) { due.cut(' ').0.to_int() else -1 } else { 99 }
  })
}
