// Chooses the zones to save when the crews can't save them all, and books their cleanings. This
// only proposes a roster: the plan works out for itself which zones are unsavable under it.
import ./auction
import ./forecast { Goal, Need }
import ./roster { Roster }
import ./search

// The steps that all the searches for one plan may take together, which is a second or two of work.
// The auctions may take as many again.
pub const search_budget = 500_000_000

pub data Proposal {
  roster: Roster,
  undecided: List<Int>,  // The zones that were left out because a search ran out of budget.
}

type Attempt = booked(Roster) | impossible | out_of_budget

pub fn propose(needs: [Need], crews: [Size], budget: Int) -> Proposal {
  claim result.roster.crews == crews and result.roster.is_within(needs.size)

  candidates = cheapest_first(needs, crews.size - 1)
  goals = needs.map(need => Goal { need, last_week: crews.size - 1 })
  share = budget / (candidates.size + 1)
  if attempt(candidates, goals, crews, share) is :booked(complete) {
    return Proposal { roster: complete, undecided: [] }
  }

  var chosen = List<Int>(), best = Roster.new(crews), undecided = List<Int>()
  for zone in candidates {
    chosen.push(zone)
    match attempt(chosen, goals, crews, share) {
      :booked(larger) => best = larger
      :impossible => chosen.pop()
      :out_of_budget => {
        chosen.pop()
        undecided.push(zone)
      }
    }
  }

  Proposal { roster: best, undecided }
}

// Tries to meet the goals of all of these zones.
fn attempt(zones: [Int], goals: [Goal], crews: [Size], budget: Int) -> Attempt {
  claim if result is :booked(booked) { booked.crews == crews and booked.is_within(goals.size) }

  if pack(zones, goals, crews) is some(packed) { return :booked(packed) }

  wanted = zones.map(zone => goals[zone])
  cleanings = match search.run(wanted, crews, budget) {
    :found(searched) => searched
    :impossible => return :impossible
    :out_of_budget => auction.run(wanted, crews, budget) else return :out_of_budget
  }

  var found = Roster.new(crews)
  for cleaning in cleanings {
    _ = found.book_latest(zones[cleaning.zone], cleaning.week, cleaning.week)
      else panic("the search and the auction only use crews that exist")
  }

  postpone(edit found, zones, goals)
  :booked(found)
}

// Rebooks the zones until no cleaning can be put off or dropped. That ends, because rebooking never
// makes a cleaning earlier.
fn postpone(edit booked: Roster, zones: [Int], goals: [Goal]) {
  claim booked.crews == old booked.crews
  claim if (old booked).is_within(goals.size) { booked.is_within(goals.size) }

  loop {
    before = copy booked
    for zone in zones {
      booked.cancel(zone)
      if not book_zone(edit booked, zone, goals[zone]) { panic("the zone's own weeks are free") }
    }

    if booked == before { return }
  }
}

// Lists the zones that need cleaning. Those that are already below their thresholds come last,
// since nothing can save them now, and they mustn't cost another zone its crew. Of those, the
// longest overdue comes first.
fn cheapest_first(needs: [Need], last_week: Int) -> List<Int> {
  zones = List.filled_by(needs.size, zone => zone)
  zones.filter(zone => needs[zone].fewest_cleanings(last_week) > 0).sorted_by(zone => {
    due = needs[zone].first_due()
    (due <= 0, min(due, 0), needs[zone].fewest_cleanings(last_week))
  })
}

// Books the zones one after another. The shortest-lived go first, as they have the least choice.
fn pack(zones: [Int], goals: [Goal], crews: [Size]) -> Roster? {
  claim if result is some(packed) { packed.crews == crews and packed.is_within(goals.size) }

  var packed = Roster.new(crews)
  for zone in zones.sorted_by(zone => (goals[zone].need.lifetime, goals[zone].need.first_due())) {
    if not book_zone(edit packed, zone, goals[zone]) { return none }
  }

  packed
}

// Books each of the zone's cleanings as late as it can be. Returns false, and leaves the job half
// done, if the idle crews can't meet the zone's goal.
fn book_zone(edit booked: Roster, zone: Int, goal: Goal) -> Bool {
  claim booked.crews == old booked.crews
  claim every week in 0..booked.crews.size {
    every other in booked.drained[week] { other == zone or (old booked).drained[week].has(other) }
  }

  var earliest = 1, deadline = goal.need.first_deadline()
  while deadline <= goal.last_week {
    week = booked.book_latest(zone, earliest, deadline) else return false
    earliest = week + 1
    deadline = week + goal.need.lifetime
  }

  true
}
