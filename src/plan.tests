import ./fouling { Diffuser }
import ./search { Cleaning }
import ./worlds { World, keeps_above, overdue_world, planted_world, shutdown_world, tight_world }

// A zone that loses 1% a week, and is first below its threshold `lifetime` weeks after a cleaning.
fn zone_lasting(lifetime: Int, weeks_since_cleaning: Size = 0) -> Forecast {
  Forecast {
    diffusers: [Diffuser { row: 0, column: 0, arrival: 0, vigor: 100 }],
    rate: 1.0,
    threshold: 1010 - 10 * lifetime,
    weeks_since_cleaning,
  }
}

// Shows each week from week 1 as its zones' letters, followed by the zones that are unsavable.
// Each booking is a zone and a week.
fn sketch(zones: [Forecast], crews: [Size], booked: [(Int, Int)] = []) -> Text {
  cleanings = booked.map(((zone, week)) => Cleaning { zone, week })
  made = make(zones, World { needs: [], crews, booked: cleanings }.terms())
  weeks = made.roster.drained[1..].map(drained => letters(drained.keys().sorted()))
  unsavable =
    List.filled_by(zones.size, zone => zone).filter(zone => made.outcomes[zone].is_unsavable)
  "{weeks.join(" ")} / {letters(unsavable)}"
}

fn letters(zones: [Int]) -> Text {
  if zones.is_empty() { "-" } else { zones.map(zone => "{Char(u8(65 + zone))}").join("") }
}

test "a zone is cleaned as late as it can be, and again each time that it's due" {
  expect sketch([zone_lasting(3, 1)], [0, 1, 1, 1, 1, 1, 1]) == "- A - - A - / -"
  expect make([zone_lasting(3, 1)], Terms.unbooked([0, 1, 1, 1])).outcomes[0].transfers
    == [990, 980, 1000, 990]
}

test "a cleaning comes early if its week has no crew, or is taken" {
  expect sketch([zone_lasting(4)], [0, 1, 1, 0, 0, 1]) == "- A - - - / -"
  expect sketch([zone_lasting(3), zone_lasting(3)], [0, 1, 1, 1]) == "- B A / -"
  expect sketch([zone_lasting(3), zone_lasting(3)], [0, 2, 2, 2]) == "- - AB / -"
}

test "an unsavable zone is still cleaned, as soon as there's a crew" {
  expect sketch([zone_lasting(2)], [0, 0, 0, 0, 1, 1]) == "- - - A - / A"
  expect sketch([zone_lasting(4, 9)], [0, 1, 1, 1]) == "A - - / A"
  expect sketch([zone_lasting(2)], [0, 0, 0]) == "- - / A"
}

test "one hungry zone doesn't cost several others their cleanings" {
  zones = [zone_lasting(1), zone_lasting(4), zone_lasting(4), zone_lasting(4)]
  expect sketch(zones, [0, 1, 1, 1, 1]) == "A D C B / A"
}

test "a zone that's already below doesn't take the crew of one that can be saved" {
  expect sketch([zone_lasting(5, 9), zone_lasting(5, 4)], [0, 1, 1]) == "B A / A"
}

test "of the zones that are already below, the longest overdue is drained first" {
  expect sketch([zone_lasting(5, 6), zone_lasting(5, 40)], [0, 1, 1]) == "B A / AB"
  expect sketch([zone_lasting(9, 9), zone_lasting(3, 40)], [0, 1, 1, 1, 1]) == "B A - B / AB"
}

test "one that's already below and can't be kept above waits behind one that can" {
  expect sketch([zone_lasting(1, 40), zone_lasting(5, 6)], [0, 1, 0, 1]) == "B - A / AB"
}

test "a week that only one zone can have goes to the longest overdue, and then to the first listed" {
  crews: List<Size> = [0, 1, 0, 0, 0]
  expect sketch([zone_lasting(2, 1), zone_lasting(3, 3), zone_lasting(2, 3)], crews)
    == "C - - - / ABC"
  expect sketch([zone_lasting(2, 1), zone_lasting(3, 3), zone_lasting(2, 2)], crews)
    == "B - - - / ABC"
  expect sketch([zone_lasting(2, 1), zone_lasting(3, 2)], crews) == "A - - - / AB"
}

test "unsavable zones take turns" {
  zones = [zone_lasting(1), zone_lasting(1), zone_lasting(1)]
  expect sketch(zones, [0, 0, 1, 1, 1, 1, 1, 1]) == "- A B C A B C / ABC"
}

test "a booked cleaning replaces one that was due, or else is added to it" {
  crews: List<Size> = [0, 1, 1, 1, 1, 1, 1]
  expect sketch([zone_lasting(4)], crews, [(0, 3)]) == "- - A - - - / -"
  expect sketch([zone_lasting(4)], crews, [(0, 2)]) == "- A - - - A / -"
  expect sketch([zone_lasting(4)], crews, [(0, 5)]) == "- - - A A - / -"
  expect sketch([zone_lasting(9)], crews, [(0, 6), (0, 1)]) == "A - - - - A / -"
}

test "a booked cleaning stays, even if its zone or another falls below" {
  expect sketch([zone_lasting(9), zone_lasting(1)], [0, 1, 1, 1], [(0, 2)]) == "B A B / B"
  expect sketch([zone_lasting(1), zone_lasting(3)], [0, 0, 1, 1], [(0, 3)]) == "- B A / A"
}

test "booked cleanings aren't counted against a zone when only some can be saved" {
  zones = [zone_lasting(2), zone_lasting(2)]
  expect sketch(zones, [0, 0, 1, 0, 2]) == "- A - AB / B"
  expect sketch(zones, [0, 0, 1, 0, 2], [(1, 4)]) == "- B - AB / A"
}

test "a zone that only a search finds room for is saved, or else marked as undecided" {
  zones = [zone_lasting(4, 1), zone_lasting(3), zone_lasting(2), zone_lasting(4, 1)]
  crews: List<Size> = [0, 2, 2, 0, 2, 1, 2, 2]
  expect sketch(zones, crews) == "AB CD - BC A CD B / -"
  expect make(zones, Terms.unbooked(crews), search_budget: 0).undecided == [2]
}

test "one crew keeps twelve zones above for a year, when there's just room" {
  lifetimes = [13, 13, 18, 18, 13, 15, 17, 18, 10, 10, 10, 13]
  ages: List<Size> = [1, 4, 3, 3, 3, 1, 0, 3, 4, 0, 5, 1]
  zones = List.filled_by(12, zone => zone_lasting(lifetimes[zone], ages[zone]))
  crews = List.filled_by(53, week => if week is 0 | 16 | 25 { Size(0) } else { 1 })
  expect make(zones, Terms.unbooked(crews)).outcomes.count(outcome => outcome.is_unsavable) == 0
}

fn plan_for(world: World, asked: Margin = 0, budget: Int = assignment.search_budget) -> Plan {
  zones = world.needs.map(need => zone_lasting(need.lifetime, -need.last_cleaned))
  make(zones, world.terms(), asked, budget)
}

test "a zone is only unsavable if no roster saves it along with the zones that are saved" {
  has_bookings = each(false, true)
  for seed in 0..1000 {
    world = tight_world(seed).with_bookings(seed, has_bookings)
    made = plan_for(world)
    expect made.undecided.is_empty()

    var saved = List<Int>(), lost = List<Int>()
    for zone, outcome in made.outcomes {
      if outcome.is_unsavable { lost.push(zone) } else { saved.push(zone) }
    }

    for zone in lost { expect not world.can_save(saved + [zone]) }
  }
}

test "no zone is given up in a full-sized basin that's known to have a roster" {
  set_time_limit(120s)
  has_bookings = each(false, true)
  seeds = List.filled_by(1000, seed => u64(seed))
  expect seeds.filter(seed => {
    plan_for(planted_world(seed, has_bookings)).outcomes.any(zone => zone.is_unsavable)
  }) == []
}

test "no saved zone is drained when it could do without" {
  has_bookings = each(false, true)
  for seed in 0..1000 {
    world = tight_world(seed).with_bookings(seed, has_bookings)
    made = plan_for(world)
    for zone, need in world.needs {
      weeks = List
        .filled_by(world.crews.size, week => week)
        .filter(week => made.roster.drained[week].has(zone))
      for skipped in weeks {
        if world.booked_weeks(zone).has(skipped) { continue }
        expect not keeps_above(need, weeks.filter(week => week != skipped), world.crews.size - 1)
      }
    }
  }
}

// Counts the cleanings that a zone needs, if it's cleaned whenever it would be below its threshold.
// Booked ones aren't counted.
fn cleanings_alone(world: World, zone: Int) -> Int {
  need = world.needs[zone]
  var age = -need.last_cleaned, count = 0
  for week in 1..world.crews.size {
    is_booked = world.booked_weeks(zone).has(week)
    age = if age + 1 < need.lifetime and not is_booked { age + 1 } else { 0 }
    if age == 0 and not is_booked { count += 1 }
  }

  count
}

test "zones are saved fewest cleanings first, then as listed, whatever is already below" {
  has_bookings = each(false, true)
  for seed in 0..1000 {
    world = overdue_world(seed).with_bookings(seed, has_bookings)
    made = plan_for(world)
    order = List
      .filled_by(world.needs.size, zone => zone)
      .sorted_by(zone => (cleanings_alone(world, zone), zone))
    var saved = List<Int>()
    for zone in order {
      need = world.needs[zone]
      is_savable = -need.last_cleaned < need.lifetime and world.can_save(saved + [zone])
      expect made.outcomes[zone].is_unsavable == not is_savable
      if is_savable { saved.push(zone) }
    }
  }
}

test "a zone is only below after today if no roster keeps them all above" {
  has_bookings = each(false, true)
  for seed in 0..1000 {
    world = overdue_world(seed).with_bookings(seed, has_bookings)
    keeps_up = every zone, outcome in plan_for(world).outcomes {
      outcome.transfers[1..].all(transfer => transfer > 1000 - 10 * world.needs[zone].lifetime)
    }

    expect keeps_up == world.can_save_all()
  }
}

// For each zone, the last week through which the roster keeps it above, counting from week 1.
fn weeks_kept(world: World, roster: Roster) -> List<Int> {
  List.filled_by(world.needs.size, zone => {
    weeks = roster.cleanings_of(zone)
    List
      .filled_by(world.crews.size, week => week)
      .count(week => week > 0 and keeps_above(world.needs[zone], weeks, week))
  })
}

// The zones that have to be kept above to the end, whatever that costs the others. They're taken
// fewest cleanings first, and those that are below today come last, longest overdue first.
fn zones_to_keep(world: World) -> List<Int> {
  order = List.filled_by(world.needs.size, zone => zone).sorted_by(zone => {
    need = world.needs[zone]
    overdue_for = -need.last_cleaned - need.lifetime
    (overdue_for >= 0, -max(overdue_for, 0), cleanings_alone(world, zone), zone)
  })

  var kept = List<Int>()
  for zone in order {
    if world.can_save(kept + [zone]) { kept.push(zone) }
  }

  kept
}

// When a week has room for only one of two zones, whether it goes to the first.
fn goes_before(world: World, first: Int, second: Int) -> Bool {
  below_for = world.needs.map(need => max(1 - need.last_cleaned - need.lifetime, 0))
  below_for[first] > below_for[second] or (below_for[first] == below_for[second] and first < second)
}

// Whether some roster keeps the zone above for one more week, at no cost to the zones that are kept
// to the end, or to a week that comes before that one.
fn could_last_longer(world: World, kept: [Int], zone: Int) -> Bool {
  week = kept[zone] + 1
  wanted = List.filled_by(kept.size, other => if other == zone {
    week
  } else if kept[other] == world.crews.size - 1 {
    kept[other]
  } else {
    min(kept[other], if goes_before(world, other, zone) { week } else { week - 1 })
  })

  week < world.crews.size and world.can_keep(wanted)
}

test "no zone first falls below its threshold sooner than it must" {
  has_bookings = each(false, true)
  has_shutdown = each(false, true)
  for seed in 0..400 {
    unbooked = if has_shutdown { shutdown_world(seed) } else { overdue_world(seed) }
    world = unbooked.with_bookings(seed, has_bookings)
    made = plan_for(world)
    expect made.undecided.is_empty()

    to_keep = zones_to_keep(world)
    kept = weeks_kept(world, made.roster)
    for zone in 0..world.needs.size {
      expect (kept[zone] == world.crews.size - 1) == to_keep.has(zone)
      expect not could_last_longer(world, kept, zone)
    }
  }
}

test "a zone that a short search lets fall too soon is marked as undecided" {
  has_bookings = each(false, true)
  budget = each(0, 1000)
  var too_soon = 0
  for seed in 2200..2600 {
    world = shutdown_world(seed).with_bookings(seed, has_bookings)
    made = plan_for(world, budget: budget)
    kept = weeks_kept(world, made.roster)
    for zone in 0..world.needs.size {
      if could_last_longer(world, kept, zone) {
        too_soon += 1
        expect made.undecided.has(zone)
      }
    }
  }

  expect too_soon > 0
}

// The weeks in which zones first fall, in the order in which they count. A greater list is better.
fn falls_in_order(world: World, kept: [Int]) -> List<(Int, Int)> {
  zones = List.filled_by(kept.size, zone => zone)
  zones.map(zone => (kept[zone], zones.count(other => goes_before(world, other, zone)))).sorted()
}

test "whatever the budget, cleanings only move for a gain, and no zone that was kept is lost" {
  has_bookings = each(false, true)
  budget = each(0, 1000, 1_000_000)

  // With no budget, seeds 2350 and 2519 are two of the few where prolonging finds a worse roster.
  for seed in 2000..3000 {
    world = shutdown_world(seed).with_bookings(seed, has_bookings)
    var first = triage.propose(world.needs, world.terms(), budget).roster
    gaps.fill(edit first, world.needs)
    last = plan_for(world, budget: budget).roster
    before = weeks_kept(world, first)
    after = weeks_kept(world, last)
    expect last == first or falls_in_order(world, after) > falls_in_order(world, before)
    for zone, week in before {
      if week == world.crews.size - 1 { expect after[zone] == week }
    }
  }
}

test "no cleaning of a saved zone could be put off to a crew that's idle" {
  has_bookings = each(false, true)
  for seed in 0..1000 {
    world = overdue_world(seed).with_bookings(seed, has_bookings)
    made = plan_for(world)
    for zone, need in world.needs {
      if made.outcomes[zone].is_unsavable { continue }
      weeks = made.roster.cleanings_of(zone)
      for moved in weeks {
        if world.booked_weeks(zone).has(moved) { continue }
        for later in moved + 1..world.crews.size {
          if made.roster.drained[later].size == world.crews[later] { continue }
          put_off = weeks.map(week => if week == moved { later } else { week })
          expect not keeps_above(need, put_off, world.crews.size - 1)
        }
      }
    }
  }
}

type Lifetime = Int where 1 <= it <= 7
type Age = Int where 0 <= it <= 4
type Crews = Int where 0 <= it <= 2
type Zones = List<(Lifetime, Age)> where it.size <= 8
type Weeks = List<Crews> where it.size <= 20

test "living through the plan week by week gives what it predicts" (zones: Zones, weeks: Weeks) {
  var crews: List<Size> = [0]
  for count in weeks { crews.push(count) }
  made = make(zones.map(((lifetime, age)) => zone_lasting(lifetime, age)), Terms.unbooked(crews))
  for week, drained in made.roster.drained { expect drained.size <= crews[week] }
  for zone, (lifetime, first_age) in zones {
    var age: Int = first_age, was_below = false
    for week, drained in made.roster.drained {
      if drained.has(zone) { age = 0 }
      expect made.outcomes[zone].transfers[week] == 1000 - 10 * age
      if age >= lifetime {
        was_below = true
        expect drained.size == crews[week]
      }

      age += 1
    }

    expect made.outcomes[zone].is_unsavable == was_below
  }
}

// What a zone from `zone_lasting` needs if it loses `margin` percent more than its 1% a week.
fn need_at(margin: Int, need: Need) -> Need {
  var lifetime = 1
  while lifetime * (100 + margin) / 10 <= 10 * (need.lifetime - 1) { lifetime += 1 }
  Need { ..need, lifetime }
}

fn needs_at(margins: [Int], world: World) -> List<Need> {
  List.filled_by(margins.size, zone => need_at(margins[zone], world.needs[zone]))
}

// The margins that the zones reach, if every roster is tried at each step.
fn margins_due(world: World, asked: Int) -> List<Int> {
  var margins = world.needs.map(_ => 0), stopped = Set<Int>()
  for step in 1..=asked {
    for zone in 0..margins.size {
      if stopped.has(zone) { continue }
      before = needs_at(margins, world)
      margins[zone] = step
      after = needs_at(margins, world)
      if after != before and not World { ..world, needs: after }.can_save_all() {
        margins[zone] = step - 1
        stopped.add(zone)
      }
    }
  }

  margins
}

// The margins that a roster holds, with -1 for a zone that it doesn't hold at all.
fn margins_kept(world: World, roster: Roster, asked: Int) -> List<Int> {
  List.filled_by(world.needs.size, zone => {
    weeks = roster.cleanings_of(zone)
    steps = List.filled_by(asked + 1, step => need_at(step, world.needs[zone]))
    steps.count(need => keeps_above(need, weeks, world.crews.size - 1)) - 1
  })
}

// A small world whose zones last longer, so that the crews have room for some margin.
fn roomy_world(seed: Int) -> World {
  var world = overdue_world(seed)
  for edit need in world.needs { need = Need { ..need, lifetime: need.lifetime + seed % 3 } }
  world
}

test "margins rise together, until no roster holds a zone's next step" {
  has_bookings = each(false, true)
  asked: Margin = each(15, 40, 100)
  var limited = 0, below = 0
  for seed in 0..400 {
    world = roomy_world(seed).with_bookings(seed, has_bookings)
    made = plan_for(world, asked)
    expect not made.is_margin_undecided
    if world.can_save_all() {
      due = margins_due(world, asked)
      expect margins_kept(world, made.roster, asked) == due
      if due.any(margin => margin < asked) { limited += 1 }
    } else {
      expect made == plan_for(world)
      below += 1
    }
  }

  expect limited > 40 and below > 40
}

test "no cleaning could be dropped or put off without costing its zone some margin" {
  has_bookings = each(false, true)
  budget = each(0, assignment.search_budget)
  for seed in 0..600 {
    world = roomy_world(seed).with_bookings(seed, has_bookings)
    made = plan_for(world, 40, budget)
    margins = margins_kept(world, made.roster, 40)
    if margins.has(-1) { continue }
    for zone, need in needs_at(margins, world) {
      weeks = made.roster.cleanings_of(zone)
      for moved in weeks {
        if world.booked_weeks(zone).has(moved) { continue }
        others = weeks.filter(week => week != moved)
        expect not keeps_above(need, others, world.crews.size - 1)
        for later in moved + 1..world.crews.size {
          if not made.roster.has_idle_crew(later) { continue }
          expect not keeps_above(need, others + [later], world.crews.size - 1)
        }
      }
    }
  }
}

test "a short search for margin lets no zone fall, and says so if it stops one too soon" {
  has_bookings = each(false, true)
  budget = each(0, 1000)
  var too_soon = 0
  for seed in 0..1000 {
    world = roomy_world(seed).with_bookings(seed, has_bookings)
    plain = plan_for(world, budget: budget)
    made = plan_for(world, 40, budget)
    margins = margins_kept(world, made.roster, 40)
    if margins_kept(world, plain.roster, 0).has(-1) {
      expect made == plain
    } else if margins != margins_due(world, 40) {
      expect made.is_margin_undecided and not margins.has(-1)
      too_soon += 1
    }
  }

  expect too_soon > 0
}

// The same world, but with zones that only need as much as before once they foul 25% faster.
fn eased(world: World) -> World {
  needs =
    world.needs.map(need => Need { ..need, lifetime: (5 * (need.lifetime - 1)).ceil_div(4) + 1 })
  World { ..world, needs }
}

test "a full-sized basin that's known to have a roster for its margin gets all of it" {
  has_bookings = each(false, true)
  for seed in 0..200 {
    tight = planted_world(u64(seed), has_bookings)
    world = eased(tight)
    expect world.needs.map(need => need_at(25, need)) == tight.needs
    expect margins_kept(world, plan_for(world, 25).roster, 25).all(held => held == 25)
  }
}

test "every plan has each booked cleaning, whatever the margin and the budget" {
  asked: Margin = each(0, 40)
  budget = each(0, assignment.search_budget)
  for seed in 0..400 {
    unbooked = if seed % 2 == 0 { roomy_world(seed) } else { shutdown_world(seed) }
    world = unbooked.with_bookings(seed, true)
    drained = plan_for(world, asked, budget).roster.drained
    expect world.booked.all(each => drained[each.week].has(each.zone))
    expect every week, crews in world.crews { drained[week].size <= crews }
  }
}
