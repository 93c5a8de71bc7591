// Chooses the zones to save when the crews can't save them all, and books their cleanings. This
// only proposes a roster: the plan works out for itself which zones are unsavable under it.
import ./forecast { Need }
import ./roster { Roster }

pub fn propose(needs: [Need], crews: [Size]) -> Roster {
  candidates = cheapest_first(needs, crews.size - 1)
  if pack(candidates, needs, crews) is some(complete) { return complete }

  var chosen = List<Int>(), best = Roster.new(crews)
  for zone in candidates {
    chosen.push(zone)
    if pack(chosen, needs, crews) is some(packed) { best = packed } else { chosen.pop() }
  }

  best
}

// Lists the zones that need cleaning. Those that are already below their thresholds come last,
// since nothing can save them now, and they mustn't cost another zone its crew.
fn cheapest_first(needs: [Need], last_week: Int) -> List<Int> {
  zones = List.filled_by(needs.size, zone => zone)
  zones.filter(zone => needs[zone].fewest_cleanings(last_week) > 0).sorted_by(zone => {
    (needs[zone].first_due() <= 0, needs[zone].fewest_cleanings(last_week))
  })
}

// Books the zones one after another. The shortest-lived go first, as they have the least choice.
fn pack(zones: [Int], needs: [Need], crews: [Size]) -> Roster? {
  var packed = Roster.new(crews)
  for zone in zones.sorted_by(zone => (needs[zone].lifetime, needs[zone].first_due())) {
    if not book_zone(edit packed, zone, needs[zone]) { return none }
  }

  packed
}

// Books each of the zone's cleanings as late as it can be. Returns false, and leaves the job half
// done, if the idle crews can't keep the zone above its threshold.
fn book_zone(edit booked: Roster, zone: Int, need: Need) -> Bool {
  var earliest = 1, deadline = need.first_deadline()
  while deadline <= booked.last_week() {
    week = booked.book_latest(zone, earliest, deadline) else return false
    earliest = week + 1
    deadline = week + need.lifetime
  }

  true
}
