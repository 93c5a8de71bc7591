// Orders the cleanings, and predicts how each zone fares under them.
import ./basin { Tenths }
import ./forecast { Forecast, Need }
import ./roster { Roster }
import ./triage

pub data Plan {
  roster: Roster,
  outcomes: List<Outcome>,  // One for each zone.
  undecided: List<Int>,     // The unsavable zones that a longer search might have found room for.
}

pub data Outcome {
  need: Need,
  transfers: List<Tenths>,  // The zone's transfer in each week, from week 0.
  is_unsavable: Bool,
}

pub fn Outcome.lowest(self) -> Tenths { @transfers.min() else panic("every plan has week 0") }

// The weeks since the zone was last cleaned, by the roster or before it began.
pub fn age_in(week: Int, roster: Roster, zone: Int, last_cleaned: Int) -> Int {
  week - (roster.last_cleaning(zone, week) else last_cleaned)
}

pub fn make(zones: [Forecast], crews: [Size], search_budget: Int = triage.search_budget) -> Plan {
  require crews.size > 0

  needs = zones.map(zone => zone.need(crews.size - 1))
  proposal = triage.propose(needs, crews, search_budget)
  var roster = proposal.roster
  fill_gaps(edit roster, needs)
  outcomes = List.filled_by(zones.size, zone => predict(roster, zone, zones[zone], needs[zone]))
  undecided = proposal.undecided.filter(zone => outcomes[zone].is_unsavable)
  Plan { roster, outcomes, undecided }
}

fn predict(roster: Roster, zone: Int, fouled: Forecast, need: Need) -> Outcome {
  transfers = List.filled_by(
    roster.crews.size,
    week => fouled.transfer(age_in(week, roster, zone, need.last_cleaned)),
  )

  Outcome { need, transfers, is_unsavable: transfers.any(transfer => transfer < fouled.threshold) }
}

// Gives idle crews to the zones that would be below their thresholds. The zone that has been below
// for longest goes first, so that they take turns.
fn fill_gaps(edit roster: Roster, needs: [Need]) {
  for week in 1..roster.crews.size {
    for zone in most_overdue_first(roster, needs, week) {
      need = needs[zone]
      if age_in(week, roster, zone, need.last_cleaned) >= need.lifetime {
        roster.book_latest(zone, max(week - need.lifetime + 1, 1), week)
      }
    }
  }
}

fn most_overdue_first(roster: Roster, needs: [Need], week: Int) -> List<Int> {
  weeks_left = List.filled_by(
    needs.size,
    zone => needs[zone].lifetime - age_in(week, roster, zone, needs[zone].last_cleaned),
  )

  List.filled_by(needs.size, zone => zone).sorted_by(zone => weeks_left[zone])
}
