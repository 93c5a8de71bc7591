// Which zones are drained in which week. Zones are named by their index in the basin's list.
import ./basin { Basin }

pub type Roster {
  pub readonly crews: List<Size>,
  pub readonly drained: List<Set<Int>>,
  pub readonly fixed: List<Set<Int>>,  // The cleanings that were booked before the plan was made.
}
  claim @drained.size == @crews.size and @fixed.size == @crews.size

  // No week holds more cleanings than it has crews.
  claim every week in 0..@crews.size { @drained[week].size <= @crews[week] }

  // A fixed cleaning is never moved or dropped.
  claim every week in 0..@crews.size { @drained[week].has_all(@fixed[week]) }
  claim every week in 0..@crews.size { @fixed[week].size <= @crews[week] }

pub Roster is Equal

// No crew is spent on a zone that the basin doesn't have.
pub spec fn Roster.is_within(self, zone_count: Int) -> Bool {
  every week in 0..@drained.size {
    every zone in @drained[week] { 0 <= zone < zone_count }
  }
}

// Both rosters have the same crews and the same fixed cleanings.
pub spec fn Roster.has_terms_of(self, other: Roster) -> Bool {
  @crews == other.crews and identical(@fixed, other.fixed)
}

pub fn Roster.new(crews: [Size]) -> Roster {
  claim result.crews == crews
  claim every zones in result.drained { zones.is_empty() }

  Roster.with_fixed(crews, List.filled(crews.size, Set<Int>()))
}

pub fn Roster.with_fixed(crews: [Size], fixed: [Set<Int>]) -> Roster {
  proved require fixed.size == crews.size
  proved require every week in 0..crews.size { fixed[week].size <= crews[week] }

  Roster { crews, drained: fixed, fixed }
}

// The basin's crews, with its booked cleanings and no others.
pub fn Roster.of(site: Basin) -> Roster {
  claim result.crews == site.crews and identical(result.fixed, site.booked)
  claim result.is_within(site.zones.size)

  Roster.with_fixed(site.crews, site.booked)
}

// A copy that has only the fixed cleanings.
pub fn Roster.cleared(self) -> Roster {
  claim result.has_terms_of(self)
  claim every zone_count: Int {
    if @is_within(zone_count) { result.is_within(zone_count) }
  }

  Roster.with_fixed(@crews, @fixed)
}

// The crews in each week that the fixed cleanings leave for others.
pub fn Roster.spare_crews(self) -> List<Size> {
  List.filled_by(@crews.size, week => Size(@crews[week] - @fixed[week].size))
}

pub fn Roster.last_week(self) -> Int { @crews.size - 1 }

pub fn Roster.has_idle_crew(self, week: Int) -> Bool { @drained[week].size < @crews[week] }

// The zone's latest cleaning, in or before this week.
pub fn Roster.last_cleaning(self, zone: Int, week: Int) -> Int? {
  require 0 <= week < @crews.size
  claim if result is some(found) { 0 <= found <= week and @drained[found].has(zone) }
  claim every later in 0..=week {
    if @drained[later].has(zone) { result is some(found) and later <= found }
  }

  @drained[..week + 1].find_last_where(zones => zones.has(zone))
}

pub fn Roster.cleanings_of(self, zone: Int) -> List<Int> {
  List.filled_by(@drained.size, week => week).filter(week => @drained[week].has(zone))
}

pub fn Roster.fixed_weeks_of(self, zone: Int) -> List<Int> {
  List.filled_by(@fixed.size, week => week).filter(week => @fixed[week].has(zone))
}

// Assigns the zone the latest idle crew from week `first` to `last`, and returns that crew's week.
// If there's none, nothing changes.
pub fn Roster.assign_latest(edit self, zone: Int, first: Int, last: Int) -> ignorable Int? {
  require 0 <= first and last < @crews.size
  claim @has_terms_of(old self)
  claim match result {
    some(week) => first <= week <= last and @drained[week].has(zone)
    none => every week in first..=last { not @has_idle_crew(week) }
  }

  // No cleaning is lost, and no crew is freed.
  claim every week in 0..@crews.size {
    every other in (old @drained)[week] { @drained[week].has(other) }
  }

  claim every week in 0..@crews.size { @drained[week].size >= (old @drained)[week].size }

  // No other zone gains a cleaning.
  claim every week in 0..@crews.size {
    every other in @drained[week] { other == zone or (old @drained)[week].has(other) }
  }

  for week in reverse first..last + 1 {
    if @has_idle_crew(week) {
      @drained[week].add(zone)
      return week
    }
  }

  none
}

// Takes back the zone's cleanings, apart from the fixed ones.
pub fn Roster.unassign(edit self, zone: Int) {
  claim @has_terms_of(old self)
  claim every week in 0..@crews.size {
    every other: Int {
      @drained[week].has(other)
        == if other == zone { @fixed[week].has(zone) } else { (old @drained)[week].has(other) }
    }
  }

  for week in 0..@drained.size {
    if not @fixed[week].has(zone) { @drained[week].swap_remove(zone) }
  }
}
