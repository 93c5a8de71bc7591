// Orders the cleanings, and predicts how each zone fares under them.
import ./assignment { Proposal }
import ./basin { Basin, Margin }
import ./forecast { Forecast, Need }
import ./gaps { is_looked_after }
import ./reprieve
import ./roster { Roster }
import ./slack
import ./tenths { Tenths }
import ./terms { Terms }
import ./triage
import ./widening

pub data Plan {
  roster: Roster,
  outcomes: List<Outcome>,    // One for each zone.
  undecided: List<Int>,       // The unsavable zones that a longer search might have done more for.
  is_margin_undecided: Bool,  // A longer search might have found more margin.
}

pub data Outcome {
  need: Need,
  transfers: List<Tenths>,  // The zone's transfer in each week, from week 0.
  is_unsavable: Bool,
}

pub fn Outcome.lowest(self) -> Tenths { @transfers.min() else panic("every plan has week 0") }

// The outcome has the zone's transfer in each week of this roster, and the right verdict on them.
spec fn is_true_of(outcome: Outcome, roster: Roster, zone: Int, fouled: Forecast) -> Bool {
  outcome.need.last_cleaned == -fouled.weeks_since_cleaning
    and outcome.transfers.size == roster.terms.crews.size
    and every week in 0..roster.terms.crews.size {
      outcome.transfers[week]
        == fouled.transfer(roster.age_in(week, zone, -fouled.weeks_since_cleaning))
    }
    and outcome.is_unsavable == outcome.transfers.any(transfer => transfer < fouled.threshold)
}

// The plan has a true outcome for each of these zones.
pub spec fn is_plan_of(planned: Plan, zones: [Forecast]) -> Bool {
  planned.outcomes.size == zones.size and every zone in 0..zones.size {
    is_true_of(planned.outcomes[zone], planned.roster, zone, zones[zone])
  }
}

// The zone's transfer is whole in a week when it's cleaned, and never rises in any other.
spec fn only_cleaning_restores(outcome: Outcome, roster: Roster, zone: Int) -> Bool {
  outcome.transfers.size == roster.terms.crews.size and every week in 1..roster.terms.crews.size {
    if roster.drained[week].has(zone) {
      outcome.transfers[week] == 1000
    } else {
      outcome.transfers[week] <= outcome.transfers[week - 1]
    }
  }
}

pub fn make(
  zones: [Forecast],
  terms: Terms,
  margin: Margin = 0,
  search_budget: Int = assignment.search_budget,
) -> Plan {
  require terms.crews.size > 0
  proved require terms.is_within(zones.size)
  claim result.outcomes.size == zones.size and identical(result.roster.terms, terms)
  claim result.roster.is_within(zones.size)

  // Each booked cleaning is in its week, whatever the margin, and whatever that costs other zones.
  claim every week, booked in terms.booked { result.roster.drained[week].has_all(booked) }

  // No week holds more cleanings than the crews available.
  claim every week in 0..terms.crews.size { result.roster.drained[week].size <= terms.crews[week] }

  // A zone is cleaned in or before the week that it would fall below its threshold, or is reported.
  claim every zone in 0..zones.size {
    every week in 0..terms.crews.size {
      if zones[zone].transfer(zones[zone].weeks_since_cleaning + week) < zones[zone].threshold {
        result.outcomes[zone].is_unsavable
          or any earlier in 0..=week { result.roster.drained[earlier].has(zone) }
      }
    }
  }

  // Counting the cleanings, a zone is reported exactly if it's below its threshold in some week.
  claim every zone in 0..zones.size {
    is_true_of(result.outcomes[zone], result.roster, zone, zones[zone])
  }

  claim every zone in 0..zones.size {
    only_cleaning_restores(result.outcomes[zone], result.roster, zone)
  }

  // A zone is first due in the week that it would fall below its threshold with no cleaning.
  claim every zone in 0..zones.size {
    every week in 0..terms.crews.size {
      (week >= result.outcomes[zone].need.first_due())
        == (zones[zone].transfer(zones[zone].weeks_since_cleaning + week) < zones[zone].threshold)
    }
  }

  // A zone is never below its threshold if an idle crew could have prevented that.
  claim every zone in 0..zones.size {
    every week in 1..terms.crews.size {
      if result.outcomes[zone].transfers[week] < zones[zone].threshold {
        every earlier in 1..=week {
          zones[zone].transfer(week - earlier) < zones[zone].threshold
            or result.roster.drained[earlier].size == terms.crews[earlier]
        }
      }
    }
  }

  // A margin only moves the cleanings if every zone is above after today, with it and without it.
  claim identical(result.roster, schedule(needs_of(zones, terms), terms, search_budget).roster)
    or (margin > 0
      and all_hold(schedule(needs_of(zones, terms), terms, search_budget).roster, zones)
      and all_hold(result.roster, zones))

  needs = needs_of(zones, terms)
  first = schedule(needs, terms, search_budget)
  widened = add_margin(first.roster, zones, margin, search_budget)
  roster = widened.roster
  outcomes = List.filled_by(zones.size, zone => predict(roster, zone, zones[zone], needs[zone]))
  undecided = Set.of(first.undecided).keys().filter(zone => outcomes[zone].is_unsavable)
  Plan { roster, outcomes, undecided, is_margin_undecided: not widened.undecided.is_empty() }
}

fn needs_of(zones: [Forecast], terms: Terms) -> List<Need> {
  zones.map(zone => zone.need(terms.last_week()))
}

// The cleanings without a margin.
fn schedule(needs: [Need], terms: Terms, search_budget: Int) -> Proposal {
  proved require terms.is_within(needs.size)
  claim identical(result.roster.terms, terms) and result.roster.is_within(needs.size)
  claim every zone in 0..needs.size {
    every week in 1..terms.crews.size { is_looked_after(result.roster, zone, needs[zone], week) }
  }

  proposal = triage.propose(needs, terms, search_budget)
  var roster = proposal.roster

  // Where a search was cut short, the leftover crews may yet save a zone, which then stays saved.
  gaps.fill(edit roster, needs)
  prolonged = reprieve.prolong(roster, needs, search_budget)
  roster = prolonged.roster
  gaps.fill(edit roster, needs)
  Proposal { roster, undecided: proposal.undecided + prolonged.undecided }
}

spec fn all_hold(roster: Roster, zones: [Forecast]) -> Bool {
  every zone in 0..zones.size { slack.holds(roster, zone, zones[zone], 0) }
}

fn keeps_up(roster: Roster, zones: [Forecast]) -> Bool {
  claim result == all_hold(roster, zones)

  every zone, fouled in zones { slack.margin_held(roster, zone, fouled, 0) is not none }
}

// Moves the cleanings to give the zones their margin, unless a zone is below after today.
fn add_margin(first: Roster, zones: [Forecast], margin: Margin, search_budget: Int) -> Proposal {
  proved require first.is_within(zones.size)
  claim result.roster.has_terms_of(first) and result.roster.is_within(zones.size)
  claim if margin > 0 and all_hold(first, zones) {
    all_hold(result.roster, zones)
  } else {
    identical(result.roster, first)
  }

  if margin == 0 or not keeps_up(first, zones) { return Proposal { roster: first, undecided: [] } }

  ladders =
    zones.map(zone => List.filled_by(margin + 1, step => zone.need(first.last_week(), step)))
  widened = widening.widen(first, ladders, margin, search_budget)
  if not keeps_up(widened.roster, zones) { panic("a zone that holds at a margin holds without it") }
  widened
}

// The spec's rules for a plan, in terms of the basin's own zones, thresholds and crews.
pub proof fn keeps_the_rules(site: Basin, zones: [Forecast], planned: Plan) {
  require forecast.of_each_zone(site) returns forecasts and zones == forecasts
  require identical(planned, make(zones, Terms.of(site), site.margin))
  claim planned.outcomes.size == site.zones.size and planned.roster.drained.size == site.crews.size

  // Nothing is drained today, and no week holds more cleanings than the crews available.
  claim planned.roster.drained[0].is_empty()
  claim every week, drained in planned.roster.drained { drained.size <= site.crews[week] }

  // Each booked cleaning is in its booked week.
  claim every week, booked in site.booked { planned.roster.drained[week].has_all(booked) }

  // A zone is cleaned in or before the week that it would fall below its threshold, or is reported.
  claim every index, zone in site.zones {
    every week in 0..=site.last_week() {
      if zones[index].transfer(zone.weeks_since_cleaning + week) < zone.threshold {
        planned.outcomes[index].is_unsavable
          or any earlier in 1..=week { planned.roster.drained[earlier].has(index) }
      }
    }
  }

  // No zone is ever below its threshold unreported, and none is reported for nothing.
  claim every index, zone in site.zones {
    planned.outcomes[index].is_unsavable
      == planned.outcomes[index].transfers.any(transfer => transfer < zone.threshold)
  }

  // No zone is left below its threshold while a crew is idle.
  claim every index, zone in site.zones {
    every week, transfer in planned.outcomes[index].transfers {
      if transfer < zone.threshold { planned.roster.drained[week].size == site.crews[week] }
    }
  }
}

// A margin never makes a zone fall below, in any week.
pub proof fn margin_does_no_harm(
  zones: [Forecast],
  terms: Terms,
  margin: Margin,
  plain: Plan,
  planned: Plan,
) {
  require terms.crews.size > 0 and terms.is_within(zones.size)
  require identical(plain, make(zones, terms)) and identical(planned, make(zones, terms, margin))
  claim every zone in 0..zones.size {
    every week in 1..terms.crews.size {
      if planned.outcomes[zone].transfers[week] < zones[zone].threshold {
        plain.outcomes[zone].transfers[week] < zones[zone].threshold
      }
    }
  }

  // Nor does it change what's true today.
  claim if terms.crews[0] == 0 {
    every zone in 0..zones.size {
      planned.outcomes[zone].transfers[0] == plain.outcomes[zone].transfers[0]
    }
  }
}

fn predict(roster: Roster, zone: Int, fouled: Forecast, need: Need) -> Outcome {
  claim result.need == need and only_cleaning_restores(result, roster, zone)
  claim if need.last_cleaned == -fouled.weeks_since_cleaning {
    is_true_of(result, roster, zone, fouled)
  }

  transfers = List.filled_by(
    roster.terms.crews.size,
    week => fouled.transfer(roster.age_in(week, zone, need.last_cleaned)),
  )

  proof forecast.clean_zone_is_whole(fouled, 0)
  prove every week in 1..roster.terms.crews.size {
    if not roster.drained[week].has(zone) { transfers[week] <= transfers[week - 1] }
  } by {
    forecast.transfer_never_rises(
      fouled,
      0,
      roster.age_in(week - 1, zone, need.last_cleaned),
      roster.age_in(week, zone, need.last_cleaned),
    )
  }

  Outcome { need, transfers, is_unsavable: transfers.any(transfer => transfer < fouled.threshold) }
}
