// Scheduling problems for tests, and a slow, plain way to tell whether a small one can be solved.
import random
import ./forecast { Goal, Need }
import ./search { Cleaning }
import ./terms { Terms }

pub data World { needs: List<Need>, crews: List<Size>, booked: List<Cleaning> = [] }

pub fn World.booked_weeks(self, zone: Int) -> List<Int> {
  @booked.filter(each => each.zone == zone).map(each => each.week)
}

pub fn World.terms(self) -> Terms {
  var booked = List.filled(@crews.size, Set<Int>())
  for Cleaning { zone, week } in @booked { booked[week].add(zone) }
  Terms(@crews, booked)
}

// If `has_bookings`, about one crew in four is booked for a zone, whether or not that needs it.
pub fn World.with_bookings(self, seed: Int, has_bookings: Bool) -> World {
  var rng = random.new(seed + 3_000_000), booked = List<Cleaning>()
  for week, crews in @crews {
    for _ in 0..crews {
      if has_bookings and rng.chance(0.25) {
        booked.push_unique(Cleaning { zone: rng.below(@needs.size), week })
      }
    }
  }

  rng.shuffle(edit booked)
  World { ..self, booked }
}

// A goal for each zone. If `is_staggered`, each ends in a week of its own, and otherwise in the
// last.
pub fn World.goals(self, seed: Int, is_staggered: Bool) -> List<Goal> {
  var rng = random.new(seed + 2_000_000), goals = List<Goal>()
  for zone, need in @needs {
    last_week = if is_staggered { rng.below(@crews.size) } else { @crews.size - 1 }
    goals.push(Goal(need, last_week, @booked_weeks(zone)))
  }

  goals
}

// Whether these cleanings, added to the booked ones, fit the crews and meet every goal.
pub fn World.is_solved_by(self, cleanings: [Cleaning], goals: [Goal]) -> Bool {
  every_one = @booked + cleanings
  Set.of(every_one).size == every_one.size
    and (every week, crews in @crews { every_one.count(each => each.week == week) <= crews })
    and every zone, need in @needs {
      keeps_above(
        need,
        every_one.filter(each => each.zone == zone).map(each => each.week),
        goals[zone].last_week,
      )
    }
}

// Makes a world whose crews have about as much work as they can do. No zone is overdue.
pub fn tight_world(seed: Int) -> World {
  var rng = random.new(seed), needs = List<Need>(), crews: List<Size> = [0]
  usual_crews = rng.between(1, 2)
  for _ in 0..rng.between(2, 3 + usual_crews) {
    lifetime = rng.between(1, 8 / usual_crews) + 2 - usual_crews
    needs.push(Need { last_cleaned: -rng.below(lifetime), lifetime })
  }

  for _ in 0..rng.between(1, 14) {
    crews.push(if rng.chance(0.2) { rng.between(0, 2) } else { usual_crews })
  }

  World { needs, crews }
}

// The same, but about one zone in six is already below its threshold.
pub fn overdue_world(seed: Int) -> World {
  var world = tight_world(seed), rng = random.new(~seed)
  for edit need in world.needs {
    if rng.below(6) == 0 {
      need = Need { ..need, last_cleaned: -need.lifetime - rng.below(4) }
    }
  }

  world
}

// The same again, but with a shutdown, which dooms zones that were in no trouble before it.
pub fn shutdown_world(seed: Int) -> World {
  var world = overdue_world(seed), rng = random.new(seed + 1_000_000)
  first = rng.between(1, world.crews.size)
  for _ in 0..rng.between(1, 6) { world.crews.insert(first, 0) }
  world
}

// Makes a world of a real plant's size, in which every zone can be saved, but only just. It lives
// through a roster first, and then lets each zone last only as long as that roster needs it to.
// If `has_bookings`, about one in four of that roster's cleanings is booked.
pub fn planted_world(seed: u64, has_bookings: Bool = false) -> World {
  var rng = random.new(seed), crews: List<Size> = [0]
  usual_crews = rng.between(1, 3)
  for _ in 0..rng.between(26, 52) {
    crews.push(if rng.chance(0.05) { 0 } else { usual_crews })
  }

  count = rng.between(8, 24)
  paces = List.filled_by(count, _ => rng.between(10, 20))
  first_ages = List.filled_by(count, _ => rng.below(count / usual_crews / 2))
  var ages = copy first_ages, oldest = copy first_ages, booked = List<Cleaning>()
  for week in 1..crews.size {
    for edit age in ages { age += 1 }
    queue = List.filled_by(count, zone => zone).sorted_by(zone => -ages[zone] * paces[zone])
    for zone in queue.first_items(crews[week]) {
      ages[zone] = 0
      if has_bookings and rng.chance(0.25) { booked.push(Cleaning { zone, week }) }
    }

    for zone, age in ages { oldest[zone] = max(oldest[zone], age) }
  }

  needs = List.filled_by(count, zone => Need {
    last_cleaned: -first_ages[zone],
    lifetime: oldest[zone] + 1,
  })

  World { needs, crews, booked }
}

pub fn World.can_save_all(self) -> Bool { @can_keep(@needs.map(_ => @crews.size - 1)) }

pub fn World.can_save(self, zones: [Int]) -> Bool {
  @can_keep(List.filled_by(@needs.size, zone => if zones.has(zone) { @crews.size - 1 } else { 0 }))
}

// Whether each zone can be kept above from week 1 through its own last week. In every week, this
// tries every set of zones that has the booked ones.
pub fn World.can_keep(self, last_weeks: [Int]) -> Bool {
  var reachable = Set.of([@needs.map(need => -need.last_cleaned)])
  for week in 1..@crews.size {
    var next = Set<List<Int>>()
    for bits in 0..(1 << @needs.size) {
      drained = List.filled_by(@needs.size, zone => ((bits >> zone) & 1) == 1)
      if drained.count(is_drained => is_drained) > @crews[week] { continue }
      if @booked.any(each => each.week == week and not drained[each.zone]) { continue }
      for ages in reachable {
        // A zone's age no longer matters after its last week.
        later = List.filled_by(@needs.size, zone => {
          if drained[zone] or week > last_weeks[zone] { 0 } else { ages[zone] + 1 }
        })

        is_above = every zone, age in later { age < @needs[zone].lifetime }
        if is_above { next.add(later) }
      }
    }

    reachable = next
  }

  not reachable.is_empty()
}

// Whether cleanings in these weeks keep the zone above its threshold.
pub fn keeps_above(need: Need, weeks: [Int], last_week: Int) -> Bool {
  var age = -need.last_cleaned
  for week in 1..=last_week {
    age = if weeks.has(week) { 0 } else { age + 1 }
    if age >= need.lifetime { return false }
  }

  true
}
