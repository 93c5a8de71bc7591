// Works out how much faster a zone could foul, and still be kept above its threshold by a roster.
import ./basin { Margin }
import ./forecast { Forecast }
import ./roster { Roster }

// The roster keeps the zone above its threshold from week 1 to the end, at this margin.
pub spec fn holds(roster: Roster, zone: Int, fouled: Forecast, margin: Margin) -> Bool {
  every week in 1..roster.terms.crews.size {
    fouled.transfer(roster.age_in(week, zone, -fouled.weeks_since_cleaning), margin)
      >= fouled.threshold
  }
}

// The most, up to the margin that was asked, at which the zone holds, or none if it doesn't at 0%.
pub fn margin_held(roster: Roster, zone: Int, fouled: Forecast, asked: Margin) -> Margin? {
  claim if result is some(held) { held <= asked and holds(roster, zone, fouled, held) }
  claim every more in (result else -1) + 1..=asked { not holds(roster, zone, fouled, more) }

  oldest = oldest_age(roster, zone, fouled)
  for margin in reverse 0..asked + 1 {
    if fouled.transfer(oldest, margin) >= fouled.threshold { return margin }
  }

  none
}

// The longest that the zone goes since a cleaning, in any week after today.
fn oldest_age(roster: Roster, zone: Int, fouled: Forecast) -> Int {
  claim result >= 0
  claim every margin: Margin {
    holds(roster, zone, fouled, margin) == (fouled.transfer(result, margin) >= fouled.threshold)
  }

  var oldest = 0
  for week in 1..roster.terms.crews.size {
    invariant every past in 1..week {
      roster.age_in(past, zone, -fouled.weeks_since_cleaning) <= oldest
    }

    invariant oldest == 0 or any past in 1..week {
      roster.age_in(past, zone, -fouled.weeks_since_cleaning) == oldest
    }

    oldest = max(oldest, roster.age_in(week, zone, -fouled.weeks_since_cleaning))
  }

  prove every margin: Margin {
    every age in 0..=oldest {
      fouled.transfer(age, margin) >= fouled.transfer(oldest, margin)
    }
  } by {
    forecast.transfer_never_rises(fouled, margin, age, oldest)
  }

  oldest
}
