// What the planner is given, and can't change: the crews, and the cleanings that the file books.
// Zones are named by their index in the basin's list.
import ./basin { Basin }

pub type Terms {
  pub readonly crews: List<Size>,       // The crews in each week.
  pub readonly booked: List<Set<Int>>,  // The zones that are booked to be drained in each week.
}
  claim @booked.size == @crews.size

  // There's a crew for each booking.
  claim every week in 0..@crews.size { @booked[week].size <= @crews[week] }

pub Terms is Equal

// No booking is for a zone that the basin doesn't have.
pub spec fn Terms.is_within(self, zone_count: Int) -> Bool {
  every week in 0..@booked.size {
    every zone in @booked[week] { 0 <= zone < zone_count }
  }
}

pub fn Terms.new(crews: [Size], booked: [Set<Int>]) -> Terms {
  proved require booked.size == crews.size
  proved require every week in 0..crews.size { booked[week].size <= crews[week] }

  Terms { crews, booked }
}

pub fn Terms.unbooked(crews: [Size]) -> Terms {
  claim result.crews == crews
  claim every zones in result.booked { zones.is_empty() }

  Terms(crews, List.filled(crews.size, Set<Int>()))
}

pub fn Terms.of(site: Basin) -> Terms {
  claim result.crews == site.crews and identical(result.booked, site.booked)
  claim result.is_within(site.zones.size)

  Terms(site.crews, site.booked)
}

pub fn Terms.last_week(self) -> Int { @crews.size - 1 }

// The crews in each week that the bookings leave for the planner to assign.
pub fn Terms.spare_crews(self) -> List<Size> {
  List.filled_by(@crews.size, week => Size(@crews[week] - @booked[week].size))
}

pub fn Terms.booked_weeks_of(self, zone: Int) -> List<Int> {
  List.filled_by(@booked.size, week => week).filter(week => @booked[week].has(zone))
}
