// Which zones are drained in which week. Zones are named by their index in the basin's list.

pub type Roster { pub readonly crews: List<Size>, pub readonly drained: List<Set<Int>> }
  claim @drained.size == @crews.size

  // No week holds more cleanings than it has crews.
  claim every week in 0..@crews.size { @drained[week].size <= @crews[week] }

pub Roster is Equal

// No crew is spent on a zone that the basin doesn't have.
pub spec fn Roster.is_within(self, zone_count: Int) -> Bool {
  every week in 0..@drained.size {
    every zone in @drained[week] { 0 <= zone < zone_count }
  }
}

pub fn Roster.new(crews: [Size]) -> Roster {
  claim result.crews == crews
  claim every zones in result.drained { zones.is_empty() }

  Roster { crews, drained: List.filled(crews.size, Set<Int>()) }
}

pub fn Roster.last_week(self) -> Int { @crews.size - 1 }

pub fn Roster.has_idle_crew(self, week: Int) -> Bool { @drained[week].size < @crews[week] }

// The zone's latest cleaning, in or before this week.
pub fn Roster.last_cleaning(self, zone: Int, week: Int) -> Int? {
  require 0 <= week < @crews.size
  claim if result is some(found) { 0 <= found <= week and @drained[found].has(zone) }
  claim every later in 0..=week {
    if @drained[later].has(zone) { result is some(found) and later <= found }
  }

  @drained[..week + 1].find_last_where(zones => zones.has(zone))
}

pub fn Roster.cleanings_of(self, zone: Int) -> List<Int> {
  List.filled_by(@drained.size, week => week).filter(week => @drained[week].has(zone))
}

// Books the zone in the latest week from `first` to `last` that has an idle crew, and returns that
// week. If none has, nothing changes.
pub fn Roster.book_latest(edit self, zone: Int, first: Int, last: Int) -> ignorable Int? {
  require 0 <= first and last < @crews.size
  claim @crews == old @crews
  claim match result {
    some(week) => first <= week <= last and @drained[week].has(zone)
    none => every week in first..=last { not @has_idle_crew(week) }
  }

  // Nothing that was booked is lost, and no crew is freed.
  claim every week in 0..@crews.size {
    every other in (old @drained)[week] { @drained[week].has(other) }
  }

  claim every week in 0..@crews.size { @drained[week].size >= (old @drained)[week].size }

  // No other zone is booked.
  claim every week in 0..@crews.size {
    every other in @drained[week] { other == zone or (old @drained)[week].has(other) }
  }

  for week in reverse first..last + 1 {
    if @has_idle_crew(week) {
      @drained[week].add(zone)
      return week
    }
  }

  none
}

pub fn Roster.cancel(edit self, zone: Int) {
  claim @crews == old @crews
  claim every week in 0..@crews.size {
    every other: Int {
      @drained[week].has(other) == (other != zone and (old @drained)[week].has(other))
    }
  }

  for edit zones in @drained { zones.swap_remove(zone) }
}
