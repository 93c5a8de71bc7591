import ./forecast { Need }
import ./worlds { overdue_world, shutdown_world }

test "it finds a roster for a small world exactly when trying everything does" {
  is_staggered = each(false, true)
  has_bookings = each(false, true)
  for seed in 0..1000 {
    world = overdue_world(seed).with_bookings(seed, has_bookings)
    goals = world.goals(seed, is_staggered)
    answer = run(goals, world.terms().spare_crews(), 100_000)
    expect (answer is not none) == world.can_keep(goals.map(goal => goal.last_week))

    cleanings = answer else continue
    expect world.is_solved_by(cleanings, goals)
  }
}

test "it only rules out a small world that has no roster, and it rules out nearly all of those" {
  is_staggered = each(false, true)
  has_bookings = each(false, true)
  var impossible = 0, ruled_out = 0
  for seed in 0..1000 {
    unbooked = if seed % 2 == 0 { overdue_world(seed) } else { shutdown_world(seed) }
    world = unbooked.with_bookings(seed, has_bookings)
    goals = world.goals(seed, is_staggered)
    is_ruled_out = rules_out(goals, world.terms().spare_crews(), 30_000)
    if world.can_keep(goals.map(goal => goal.last_week)) {
      expect not is_ruled_out
    } else {
      impossible += 1
      if is_ruled_out { ruled_out += 1 }
    }
  }

  expect 250 < impossible < 750 and ruled_out * 100 > impossible * 95
}

test "no full-sized basin that's known to have a roster is ruled out" (
  seed: u64,
  has_bookings: Bool,
) {
  world = worlds.planted_world(seed, has_bookings)
  expect not rules_out(world.goals(0, is_staggered: false), world.terms().spare_crews(), 1_000_000)
}

test "a zone picks the cheapest weeks overall, and the latest of equals" {
  goal = Goal(Need { last_cleaned: 0, lifetime: 3 }, 6)
  expect cheapest_weeks(goal, [0, 1, 1, 1, 1, 1, 1]) == [3, 6]
  expect cheapest_weeks(goal, [0, 2, 9, 1, 1, 9, 9]) == [3, 4]
  expect cheapest_weeks(goal, [0, 9, 2, 1, 9, 1, 9]) == [3, 5]
  expect cheapest_weeks(goal, [0, 9, 1, 2, 9, 9, 1]) == [3, 6]
  expect cheapest_weeks(goal, [0, 1, 1]) == []
}

test "a zone doesn't pick a week that's booked for it, or one that a booking makes needless" {
  goal = Goal(Need { last_cleaned: 0, lifetime: 3 }, 6, [2])
  expect cheapest_weeks(goal, [0, 0, 0, 9, 8, 9, 9]) == [4]
}
