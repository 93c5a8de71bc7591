// Works out how much faster a zone could foul, and still be kept above its threshold by a roster.
import ./basin { Margin }
import ./forecast { Forecast }
import ./roster { Roster }
import ./plan { age_in }

// The roster keeps the zone above its threshold from week 1 to the end, at this margin.
pub spec fn holds(roster: Roster, zone: Int, fouled: Forecast, margin: Margin) -> Bool {
  every week in 1..roster.crews.size {
    fouled.transfer(age_in(week, roster, zone, -fouled.weeks_since_cleaning), margin)
      >= fouled.threshold
  }
}

// The most, up to the margin that was asked, at which the zone holds, or none if it doesn't at 0%.
pub fn margin_held(roster: Roster, zone: Int, fouled: Forecast, asked: Margin) -> Margin? {
  claim (result is none) == not holds(roster, zone, fouled, 0)
  claim if result is some(held) { held <= asked and holds(roster, zone, fouled, held) }

  claim every more in (result else -1) + 1..=asked { not holds(roster, zone, fouled, more) }

  var oldest = 0
  for week in 1..roster.crews.size {
    oldest = max(oldest, age_in(week, roster, zone, -fouled.weeks_since_cleaning))
  }

  for margin in reverse 0..asked + 1 {
    if fouled.transfer(oldest, margin) >= fouled.threshold { return margin }
  }

  none
}
