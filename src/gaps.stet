// Gives a roster's idle crews to zones that would be below their thresholds. No cleaning moves.
import ./forecast { Need }
import ./roster { Roster }

// In this week the zone is within its lifetime, or no crew was idle in time to see to that.
pub spec fn is_looked_after(roster: Roster, zone: Int, need: Need, week: Int) -> Bool {
  week < need.last_cleaned + need.lifetime
    or (any recent in 0..roster.drained.size {
      week - need.lifetime < recent <= week and roster.drained[recent].has(zone)
    })
    or every recent in 1..roster.drained.size {
      if week - need.lifetime < recent <= week { not roster.has_idle_crew(recent) }
    }
}

// Covers every zone in every week. The zone that has been below for longest goes first, so that
// they take turns.
pub fn fill(edit roster: Roster, needs: [Need]) {
  claim roster.has_terms_of(old roster)
  claim if (old roster).is_within(needs.size) { roster.is_within(needs.size) }
  claim every zone in 0..needs.size {
    every week in 1..roster.terms.crews.size { is_looked_after(roster, zone, needs[zone], week) }
  }

  for week in 1..roster.terms.crews.size {
    // A zone that's looked after stays so, since a later assignment takes nothing away.
    invariant every zone in 0..needs.size {
      every past in 1..week { is_looked_after(roster, zone, needs[zone], past) }
    }

    queue = most_overdue_first(roster, needs, week)
    for at, zone in queue {
      invariant every other in queue[..at] { is_looked_after(roster, other, needs[other], week) }

      cover(edit roster, zone, needs[zone], week)
    }
  }
}

// Sees that the zone is above its threshold in this week. If that takes a cleaning, it gets the
// latest idle crew that would do. Returns false if there's none.
pub fn cover(edit roster: Roster, zone: Int, need: Need, week: Int) -> ignorable Bool {
  require 1 <= week < roster.terms.crews.size
  claim roster.has_terms_of(old roster) and roster.adds_only(zone, old roster)
  claim is_looked_after(roster, zone, need, week)
  claim every other: Int, other_need: Need, other_week: Int {
    if is_looked_after(old roster, other, other_need, other_week) {
      is_looked_after(roster, other, other_need, other_week)
    }
  }

  roster.age_in(week, zone, need.last_cleaned) < need.lifetime
    or roster.assign_latest(zone, max(week - need.lifetime + 1, 1), week) is not none
}

fn most_overdue_first(roster: Roster, needs: [Need], week: Int) -> List<Int> {
  claim every zone in 0..needs.size { result.has(zone) }
  claim every zone in result { 0 <= zone < needs.size }

  weeks_left = List.filled_by(
    needs.size,
    zone => needs[zone].lifetime - roster.age_in(week, zone, needs[zone].last_cleaned),
  )

  List.filled_by(needs.size, zone => zone).sorted_by(zone => weeks_left[zone])
}
