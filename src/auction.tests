import ./worlds { can_keep, keeps_above, overdue_world, shutdown_world }

test "it finds a roster for a small world exactly when trying everything does" {
  is_staggered = each(false, true)
  for seed in 0..1000 {
    world = overdue_world(seed)
    goals = world.goals(seed, is_staggered)
    answer = run(goals, world.crews, 100_000)
    expect (answer is not none)
      == can_keep(world.needs, goals.map(goal => goal.last_week), world.crews)

    cleanings = answer else continue
    for week, crews in world.crews { expect cleanings.count(each => each.week == week) <= crews }
    for zone, need in world.needs {
      weeks = cleanings.filter(each => each.zone == zone).map(each => each.week)
      expect keeps_above(need, weeks, goals[zone].last_week)
    }
  }
}

test "it only rules out a small world that has no roster, and it rules out nearly all of those" {
  is_staggered = each(false, true)
  var impossible = 0, ruled_out = 0
  for seed in 0..1000 {
    world = if seed % 2 == 0 { overdue_world(seed) } else { shutdown_world(seed) }
    goals = world.goals(seed, is_staggered)
    is_ruled_out = rules_out(goals, world.crews, 30_000)
    if can_keep(world.needs, goals.map(goal => goal.last_week), world.crews) {
      expect not is_ruled_out
    } else {
      impossible += 1
      if is_ruled_out { ruled_out += 1 }
    }
  }

  expect 250 < impossible < 750 and ruled_out * 100 > impossible * 95
}

test "no full-sized basin that's known to have a roster is ruled out" (seed: u64) {
  world = worlds.planted_world(seed)
  expect not rules_out(world.goals(0, is_staggered: false), world.crews, 1_000_000)
}

test "a zone picks the cheapest weeks overall, and the latest of equals" {
  need = Need { last_cleaned: 0, lifetime: 3 }
  expect cheapest_weeks(need, [0, 1, 1, 1, 1, 1, 1]) == [3, 6]
  expect cheapest_weeks(need, [0, 2, 9, 1, 1, 9, 9]) == [3, 4]
  expect cheapest_weeks(need, [0, 9, 2, 1, 9, 1, 9]) == [3, 5]
  expect cheapest_weeks(need, [0, 9, 1, 2, 9, 9, 1]) == [3, 6]
  expect cheapest_weeks(need, [0, 1, 1]) == []
}
