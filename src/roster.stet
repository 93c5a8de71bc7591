// Which zones are drained in which week. Zones are named by their index in the basin's list.
//
// A cleaning is either booked, by the basin file, or assigned, by the planner.
import ./terms { Terms }

pub type Roster { pub readonly terms: Terms, pub readonly drained: List<Set<Int>> }
  claim @drained.size == @terms.crews.size

  // No week holds more cleanings than it has crews.
  claim every week in 0..@terms.crews.size { @drained[week].size <= @terms.crews[week] }

  // A booked cleaning is never moved or dropped.
  claim every week in 0..@terms.crews.size { @drained[week].has_all(@terms.booked[week]) }

pub Roster is Equal

// No crew is spent on a zone that the basin doesn't have.
pub spec fn Roster.is_within(self, zone_count: Int) -> Bool {
  every week in 0..@drained.size {
    every zone in @drained[week] { 0 <= zone < zone_count }
  }
}

// Both rosters have the same crews and the same booked cleanings.
pub spec fn Roster.has_terms_of(self, other: Roster) -> Bool { identical(@terms, other.terms) }

// Compared with the roster before, no other zone has gained a cleaning.
pub spec fn Roster.adds_only(self, zone: Int, before: Roster) -> Bool {
  @drained.size == before.drained.size and every week in 0..@drained.size {
    every other in @drained[week] { other == zone or before.drained[week].has(other) }
  }
}

// A roster that has the booked cleanings, and no others.
pub fn Roster.new(terms: Terms) -> Roster {
  claim identical(result.terms, terms) and identical(result.drained, terms.booked)
  claim every zone_count: Int {
    if terms.is_within(zone_count) { result.is_within(zone_count) }
  }

  Roster { terms, drained: terms.booked }
}

pub fn Roster.last_week(self) -> Int { @terms.last_week() }

pub fn Roster.has_idle_crew(self, week: Int) -> Bool { @drained[week].size < @terms.crews[week] }

// The zone's latest cleaning, in or before this week.
pub fn Roster.last_cleaning(self, zone: Int, week: Int) -> Int? {
  require 0 <= week < @terms.crews.size
  claim if result is some(found) { 0 <= found <= week and @drained[found].has(zone) }
  claim every later in 0..=week {
    if @drained[later].has(zone) { result is some(found) and later <= found }
  }

  @drained[..week + 1].find_last_where(zones => zones.has(zone))
}

// The weeks since the zone was last cleaned, by the roster or before it began.
pub fn Roster.age_in(self, week: Int, zone: Int, last_cleaned: Int) -> Int {
  require 0 <= week < @terms.crews.size and last_cleaned <= 0
  claim result >= 0
  claim week - result == last_cleaned or (result <= week and @drained[week - result].has(zone))
  claim every later in 0..=week {
    if later > week - result { not @drained[later].has(zone) }
  }

  week - (@last_cleaning(zone, week) else last_cleaned)
}

pub fn Roster.cleanings_of(self, zone: Int) -> List<Int> {
  List.filled_by(@drained.size, week => week).filter(week => @drained[week].has(zone))
}

// Assigns the zone the latest idle crew from week `first` to `last`, and returns that crew's week.
// If there's none, nothing changes.
pub fn Roster.assign_latest(edit self, zone: Int, first: Int, last: Int) -> ignorable Int? {
  require 0 <= first and last < @terms.crews.size
  claim @has_terms_of(old self) and @adds_only(zone, old self)
  claim match result {
    some(week) => first <= week <= last and @drained[week].has(zone)
    none => every week in first..=last { not @has_idle_crew(week) }
  }

  // No cleaning is lost, and no crew is freed.
  claim every week in 0..@terms.crews.size {
    every other in (old @drained)[week] { @drained[week].has(other) }
  }

  claim every week in 0..@terms.crews.size { @drained[week].size >= (old @drained)[week].size }

  for week in reverse first..last + 1 {
    if @has_idle_crew(week) {
      @drained[week].add(zone)
      return week
    }
  }

  none
}

// Takes back the zone's cleanings, apart from the booked ones.
pub fn Roster.unassign(edit self, zone: Int) {
  claim @has_terms_of(old self)
  claim every week in 0..@terms.crews.size {
    every other: Int {
      @drained[week].has(other)
        == if other == zone {
          @terms.booked[week].has(zone)
        } else {
          (old @drained)[week].has(other)
        }
    }
  }

  for week in 0..@drained.size {
    if not @terms.booked[week].has(zone) { @drained[week].swap_remove(zone) }
  }
}
