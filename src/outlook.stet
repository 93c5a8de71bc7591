// Looks past the plan's last week, for more zones falling due than the crews could clean.
import ./basin { Basin }
import ./forecast { Forecast }
import ./roster { Roster }

const weeks_ahead = 26

// By this week, these many zones have fallen due, but the crews could do only these many cleanings.
pub data Cliff { week: Int, zones_due: Int, cleanings: Int }

// Whether the zone is below its threshold this long after the last week, with no further cleaning.
// This doesn't go by the zone's Need, whose lifetime is only exact up to the last week.
fn is_below(zones: [Forecast], roster: Roster, zone: Int, ahead: Int) -> Bool {
  age = roster.age_in(roster.last_week(), zone, -zones[zone].weeks_since_cleaning)
  zones[zone].transfer(age + ahead) < zones[zone].threshold
}

// A zone that has fallen due stays below, so these are all the zones that have fallen due by then.
fn count_below(zones: [Forecast], roster: Roster, ahead: Int) -> Int {
  List.filled_by(zones.size, zone => zone).count(zone => is_below(zones, roster, zone, ahead))
}

// The first such week. There's none for a plan that ends with a zone already below its threshold.
pub fn find_cliff(site: Basin, zones: [Forecast], roster: Roster) -> Cliff? {
  claim (result is none)
    == (count_below(zones, roster, 0) > 0 or every ahead in 1..=26 {
      count_below(zones, roster, ahead) <= ahead * site.crews_per_week
    })

  claim if result is some(cliff) {
    ahead = cliff.week - site.last_week()
    1 <= ahead <= 26
      and cliff.zones_due == count_below(zones, roster, ahead)
      and cliff.zones_due > cliff.cleanings
      and cliff.cleanings == ahead * site.crews_per_week
      and every earlier in 1..ahead {
        count_below(zones, roster, earlier) <= earlier * site.crews_per_week
      }
  }

  if count_below(zones, roster, 0) > 0 { return none }
  for ahead in 1..=weeks_ahead {
    zones_due = count_below(zones, roster, ahead)
    cleanings = ahead * site.crews_per_week
    if zones_due > cleanings {
      return Cliff { week: site.last_week() + ahead, zones_due, cleanings }
    }
  }

  none
}
