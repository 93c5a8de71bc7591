import ./forecast { Need }
import ./worlds { tight_world }

fn fresh(lifetimes: [Int]) -> List<Goal> {
  lifetimes.map(lifetime => Goal(Need { last_cleaned: 0, lifetime }, 52))
}

fn one_crew(weeks: Size) -> List<Size> { List.filled_by(weeks + 1, week => min(week, 1)) }

test "it finds a roster exactly when trying everything does" {
  is_staggered = each(false, true)
  has_bookings = each(false, true)
  var solved = 0
  for seed in 0..1000 {
    world = tight_world(seed).with_bookings(seed, has_bookings)
    goals = world.goals(seed, is_staggered)
    answer = run(goals, world.terms().spare_crews(), 1_000_000)
    if not world.can_keep(goals.map(goal => goal.last_week)) {
      expect answer is :impossible
      continue
    }

    :found(cleanings) = answer else panic("seed {seed} has a roster")
    solved += 1
    expect world.is_solved_by(cleanings, goals)
  }

  expect if is_staggered { 500 < solved < 900 } else { 250 < solved < 750 }
}

test "lifetimes of 2 and 3 leave no room for a third zone, though the crew has time to spare" {
  expect run(fresh([2, 3, 12]), one_crew(52), 1_000_000) is :impossible
  expect run(fresh([2, 4, 8, 8]), one_crew(52), 1_000_000) is :found(_)
}

test "a shortage late in the year is found without searching up to it" {
  var crews = List.filled_by(53, week => if week == 0 or 40 <= week < 46 { Size(0) } else { 2 })
  expect run(fresh([8, 8, 8, 8, 8, 9, 10, 11, 12]), crews, 10_000) is :impossible
}

test "running out of budget isn't taken to mean impossible" {
  expect run(fresh([2, 4, 8, 8]), one_crew(52), each(0, 5000)) is :out_of_budget
}
