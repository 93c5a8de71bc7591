// These tests run the real main on a simulated machine.
import server/scenarios { run_command, write_file }
import ./basin_files { Asked, Given, two_zones }
import ./outsider { ZoneDrawn, decimal, printed_margin }

// Plays a scene on a machine that has this file as basin.json.
pub fn with_basin(source: Str, scene: fn()) {
  scenarios.run(main, autostart: false, files: [("basin.json", source)], scene)
}

// What `plan` prints for a file that has to be accepted, with nothing on standard error.
pub fn printed_plan(given: Given) -> Text {
  var printed = ""
  with_basin(given.source(), () => {
    ran = run_command("plan basin.json")
    expect ran.exit_code == 0 and ran.stderr == ""
    printed = ran.stdout
  })

  printed
}

test "the file's seed chooses the pattern, for the plan and for the map" with scenarios {
  command = each("plan basin.json", "map basin.json --week 3")
  with_basin(two_zones.source(), () => {
    var outputs = List<Text>()
    for seed in [u64(0), 1, 2, 1] {
      write_file("basin.json", Given { ..two_zones, seed }.source())
      outputs.push(run_command(command).stdout)
    }

    expect Set.of(outputs).size == 3 and outputs[1] == outputs[3]
  })
}

// What's printed on standard error for a file that has to be refused, with nothing else.
pub fn refusal(source: Str) -> Text {
  command = each("plan basin.json", "map basin.json --week 0")
  var message = ""
  with_basin(source, () => {
    ran = run_command(command)
    expect ran.exit_code == 2 and ran.stdout == ""
    message = ran.stderr
  })

  message
}

// Returns what the map of each week shows of each zone.
pub fn draw_every_week(given: Given, options: Str = "") -> List<List<ZoneDrawn>> {
  var weeks = List<List<ZoneDrawn>>()
  for week in 0..=given.weeks {
    weeks.push(outsider.read_map(run_command("map basin.json -w {week}{options}").stdout, given))
  }

  weeks
}

test "the maps of any basin keep the rules" (seed: u64) with scenarios {
  given = basin_files.small_basin(seed).with_bookings(seed, each(false, true))
  with_basin(given.source(), () => {
    planned = draw_every_week(given)
    neglected = draw_every_week(given, " --no-cleaning")
    busy = planned.map(zones => zones.count(zone => zone.outline == "drained"))
    for week, count in busy { expect count <= given.crews_in(week) }
    for index, zone in given.zones {
      for week in zone.booked_weeks { expect planned[week][index].outline == "drained" }
      is_unsavable = planned.any(zones => zones[index].transfer() < zone.threshold.units)
      var age = zone.weeks_since_cleaning
      for week, zones in planned {
        drawn = zones[index]
        if drawn.outline == "drained" {
          age = 0
          expect drawn.losses.all(loss => loss == 0)
        } else if week > 0 {
          expect every at, loss in drawn.losses { loss >= planned[week - 1][index].losses[at] }
        }

        // A cleaned zone fouls again in the same pattern, whatever happens to its neighbors.
        if neglected.get(age - zone.weeks_since_cleaning) is some(same_age) {
          expect drawn.losses == same_age[index].losses
        }

        expect (drawn.outline == "below") == (drawn.transfer() < zone.threshold.units)
        if drawn.outline == "below" { expect busy[week] == given.crews_in(week) }
        needs = "needs {zone.threshold}%{if is_unsavable { ", unsavable" } else { "" }}"
        expect drawn.label == "{decimal(drawn.transfer())}% this week, {needs}"

        // Only the plan can give a zone up, so no other map may say that it's unsavable.
        left_alone = neglected[week][index]
        expect left_alone.label
          == "{decimal(left_alone.transfer())}% this week, needs {zone.threshold}%"
        expect left_alone.outline
          == if left_alone.transfer() < zone.threshold.units { "below" } else { "working" }
        age += 1
      }
    }
  })
}

test "the plan of any basin says what its maps show" (seed: u64, margin: Asked?) with scenarios {
  given = basin_files.small_basin(seed).with_bookings(seed, each(false, true))
  with_basin(Given { ..given, margin: margin else 0 }.source(), () => {
    planned = draw_every_week(given)
    neglected = draw_every_week(given, " --no-cleaning")
    printed =
      run_command("plan basin.json").stdout.lines().map(line => line.words().list().join(" "))

    var drains = List<Text>()
    for week, zones in planned {
      var names = List<Text>()
      for index, zone in zones {
        if given.zones[index].booked_weeks.has(week) {
          names.push("{given.zones[index].name} (booked)")
        } else if zone.outline == "drained" {
          names.push(given.zones[index].name)
        }
      }

      if names.size > 0 {
        drains.push("{week} {names.size} of {given.crews_in(week)} {names.join(", ")}")
      }
    }

    expect printed.filter(line => line.contains(" of ")) == drains

    var rows = List<Text>(), unsavable = List<Text>()
    for index, zone in given.zones {
      transfers = planned.map(zones => zones[index].transfer())
      lowest = transfers.sorted()[0]
      due = match neglected.find_where(zones => zones[index].transfer() < zone.threshold.units) {
        some(0) => "overdue"
        some(week) => "week {week}"
        none => "-"
      }

      percents = [zone.threshold.units, transfers[0], lowest].map(tenths => "{decimal(tenths)}%")
      cleanings = planned.count(zones => zones[index].outline == "drained")
      held = if margin is none { "" } else { " {printed_margin(printed.join("\n"), zone.name)}" }
      rows.push("{zone.name} {percents.join(" ")} {due} {cleanings}{held}")
      if lowest < zone.threshold.units { unsavable.push("{zone.name} is below {percents[0]}") }
    }

    expect printed.last_items(rows.size) == rows
    expect printed[1].starts_with("WARNING") == (unsavable.size > 0)
    reported = printed.filter(line => line.starts_with("Unsavable: "))
    expect reported.size == unsavable.size
    for at, line in reported { expect line.starts_with("Unsavable: {unsavable[at]} ") }
  })
}

// The weeks from a cleaning until each zone is first below its threshold, or 99 if it's no sooner.
// They're read from the plan of a copy of the basin that's clean today, and looks that far ahead.
pub fn lifetimes(given: Given) -> List<Int> {
  var long = Given { ..given, weeks: 99, crews_per_week: 0 }
  for edit zone in long.zones { zone.weeks_since_cleaning = 0 }
  write_file("long.json", long.source())
  run_command("plan long.json").stdout.lines().last_items(given.zones.size).map(row => {
    if row.cut_text(" week ").1 is some(due) { due.cut(' ').0.to_int() else -1 } else { 99 }
  })
}
