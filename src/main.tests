// Ways to run the real main on a simulated machine. The tests that do are in end_to_end/, by topic.
import server/scenarios { run_command, write_file }
import ./basin_files { Given }
import ./outsider { ZoneDrawn }

// Plays a scene on a machine that has this file as basin.json.
pub fn with_basin(source: Str, scene: fn()) {
  scenarios.run(main, autostart: false, files: [("basin.json", source)], scene)
}

// What `plan` prints for a file that has to be accepted, with nothing on standard error.
pub fn printed_plan(given: Given) -> Text {
  var printed = ""
  with_basin(given.source(), () => {
    ran = run_command("plan basin.json")
    expect ran.exit_code == 0 and ran.stderr == ""
    printed = ran.stdout
  })

  printed
}

// What's printed on standard error for a file that has to be refused, with nothing else.
pub fn refusal(source: Str) -> Text {
  command = each("plan basin.json", "map basin.json --week 0")
  var message = ""
  with_basin(source, () => {
    ran = run_command(command)
    expect ran.exit_code == 2 and ran.stdout == ""
    message = ran.stderr
  })

  message
}

// Returns what the map of each week shows of each zone.
pub fn draw_every_week(given: Given, options: Str = "") -> List<List<ZoneDrawn>> {
  var weeks = List<List<ZoneDrawn>>()
  for week in 0..=given.weeks {
    weeks.push(outsider.read_map(run_command("map basin.json -w {week}{options}").stdout, given))
  }

  weeks
}

// The weeks from a cleaning until each zone is first below its threshold, or 99 if it's no sooner.
// They're read from the plan of a copy of the basin that's clean today, and looks that far ahead.
pub fn lifetimes(given: Given) -> List<Int> {
  var long = Given { ..given, weeks: 99, crews_per_week: 0 }
  for edit zone in long.zones { zone.weeks_since_cleaning = 0 }
  write_file("long.json", long.source())
  run_command("plan long.json").stdout.lines().last_items(given.zones.size).map(row => {
    if row.cut_text(" week ").1 is some(due) { due.cut(' ').0.to_int() else -1 } else { 99 }
  })
}
