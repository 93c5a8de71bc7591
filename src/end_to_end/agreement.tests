// The plan and the maps of every week, checked against each other and against the file.
import server/scenarios { run_command, write_file }
import ../basin_files { Asked, Given, two_zones }
import ../main { draw_every_week, with_basin }
import ../outsider { decimal, printed_margin }

test "the file's seed chooses the pattern, for the plan and for the map" with scenarios {
  command = each("plan basin.json", "map basin.json --week 3")
  with_basin(two_zones.source(), () => {
    var outputs = List<Text>()
    for seed in [u64(0), 1, 2, 1] {
      write_file("basin.json", Given { ..two_zones, seed }.source())
      outputs.push(run_command(command).stdout)
    }

    expect Set.of(outputs).size == 3 and outputs[1] == outputs[3]
  })
}

test "the maps of any basin keep the rules" (seed: u64) with scenarios {
  given = basin_files.small_basin(seed).with_bookings(seed, each(false, true))
  with_basin(given.source(), () => {
    planned = draw_every_week(given)
    neglected = draw_every_week(given, " --no-cleaning")
    busy = planned.map(zones => zones.count(zone => zone.outline == "drained"))
    for week, count in busy { expect count <= given.crews_in(week) }
    for index, zone in given.zones {
      for week in zone.booked_weeks { expect planned[week][index].outline == "drained" }
      is_unsavable = planned.any(zones => zones[index].transfer() < zone.threshold.units)
      var age = zone.weeks_since_cleaning
      for week, zones in planned {
        drawn = zones[index]
        if drawn.outline == "drained" {
          age = 0
          expect drawn.losses.all(loss => loss == 0)
        } else if week > 0 {
          expect every at, loss in drawn.losses { loss >= planned[week - 1][index].losses[at] }
        }

        // A cleaned zone fouls again in the same pattern, whatever happens to its neighbors.
        if neglected.get(age - zone.weeks_since_cleaning) is some(same_age) {
          expect drawn.losses == same_age[index].losses
        }

        expect (drawn.outline == "below") == (drawn.transfer() < zone.threshold.units)
        if drawn.outline == "below" { expect busy[week] == given.crews_in(week) }
        needs = "needs {zone.threshold}%{if is_unsavable { ", unsavable" } else { "" }}"
        expect drawn.summary == "{decimal(drawn.transfer())}% this week, {needs}"

        // Only the plan can give a zone up, so no other map may say that it's unsavable.
        left_alone = neglected[week][index]
        expect left_alone.summary
          == "{decimal(left_alone.transfer())}% this week, needs {zone.threshold}%"
        expect left_alone.outline
          == if left_alone.transfer() < zone.threshold.units { "below" } else { "working" }
        age += 1
      }
    }
  })
}

test "the plan of any basin says what its maps show" (seed: u64, margin: Asked?) with scenarios {
  given = basin_files.small_basin(seed).with_bookings(seed, each(false, true))
  with_basin(Given { ..given, margin: margin else 0 }.source(), () => {
    planned = draw_every_week(given)
    neglected = draw_every_week(given, " --no-cleaning")
    printed =
      run_command("plan basin.json").stdout.lines().map(line => line.words().list().join(" "))

    var drains = List<Text>()
    for week, zones in planned {
      var names = List<Text>()
      for index, zone in zones {
        if given.zones[index].booked_weeks.has(week) {
          names.push("{given.zones[index].name} (booked)")
        } else if zone.outline == "drained" {
          names.push(given.zones[index].name)
        }
      }

      if names.size > 0 {
        drains.push("{week} {names.size} of {given.crews_in(week)} {names.join(", ")}")
      }
    }

    expect printed.filter(line => line.contains(" of ")) == drains

    var rows = List<Text>(), unsavable = List<Text>()
    for index, zone in given.zones {
      transfers = planned.map(zones => zones[index].transfer())
      lowest = transfers.sorted()[0]
      due = match neglected.find_where(zones => zones[index].transfer() < zone.threshold.units) {
        some(0) => "overdue"
        some(week) => "week {week}"
        none => "-"
      }

      percents = [zone.threshold.units, transfers[0], lowest].map(tenths => "{decimal(tenths)}%")
      cleanings = planned.count(zones => zones[index].outline == "drained")
      held = if margin is none { "" } else { " {printed_margin(printed.join("\n"), zone.name)}" }
      rows.push("{zone.name} {percents.join(" ")} {due} {cleanings}{held}")
      if lowest < zone.threshold.units { unsavable.push("{zone.name} is below {percents[0]}") }
    }

    expect printed.last_items(rows.size) == rows
    expect printed[1].starts_with("WARNING") == (unsavable.size > 0)
    reported = printed.filter(line => line.starts_with("Unsavable: "))
    expect reported.size == unsavable.size
    for at, line in reported { expect line.starts_with("Unsavable: {unsavable[at]} ") }
  })
}
