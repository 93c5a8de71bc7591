import ./worlds { can_keep, keeps_above, overdue_world }

test "it finds a roster for a small world exactly when trying everything does" {
  is_staggered = each(false, true)
  for seed in 0..1000 {
    world = overdue_world(seed)
    goals = world.goals(seed, is_staggered)
    answer = run(goals, world.crews, 100_000)
    expect (answer is not none)
      == can_keep(world.needs, goals.map(goal => goal.last_week), world.crews)

    cleanings = answer else continue
    for week, crews in world.crews { expect cleanings.count(each => each.week == week) <= crews }
    for zone, need in world.needs {
      weeks = cleanings.filter(each => each.zone == zone).map(each => each.week)
      expect keeps_above(need, weeks, goals[zone].last_week)
    }
  }
}

test "a zone picks the cheapest weeks overall, and the latest of equals" {
  need = Need { last_cleaned: 0, lifetime: 3 }
  expect cheapest_weeks(need, [0, 1, 1, 1, 1, 1, 1]) == [3, 6]
  expect cheapest_weeks(need, [0, 2, 9, 1, 1, 9, 9]) == [3, 4]
  expect cheapest_weeks(need, [0, 9, 2, 1, 9, 1, 9]) == [3, 5]
  expect cheapest_weeks(need, [0, 9, 1, 2, 9, 9, 1]) == [3, 6]
  expect cheapest_weeks(need, [0, 1, 1]) == []
}
