// Assigns cleanings that meet a goal for each zone. Triage, reprieve and widening differ in the
// goals that they try, and all use this to try them. They only propose a roster: the plan works out
// for itself which zones are unsavable under it.
import ./auction
import ./forecast { Goal, Need }
import ./roster { Roster }
import ./search
import ./terms { Terms }

// The steps that the searches for one proposal may take together. It's a second or two of work.
// Each kind of auction may take as many again.
pub const search_budget = 500_000_000

pub data Proposal {
  roster: Roster,
  undecided: List<Int>,  // The zones that were given up because a search ran out of budget.
}

pub type Attempt = found(Roster) | impossible | out_of_budget

// Keeping the zone above to the end, with the help of its booked cleanings.
pub fn goal_for(zone: Int, need: Need, terms: Terms) -> Goal {
  Goal(need, terms.last_week(), terms.booked_weeks_of(zone))
}

// Lists the zones that need more than their booked cleanings. Those that are already below their
// thresholds come last, since nothing can save them now, and they mustn't cost another zone its
// crew. Of those, the longest overdue comes first.
pub fn cheapest_first(goals: [Goal]) -> List<Int> {
  counts = goals.map(goal => goal.fewest_cleanings())
  List.filled_by(goals.size, zone => zone).filter(zone => counts[zone] > 0).sorted_by(zone => {
    due = goals[zone].need.first_due()
    (due <= 0, min(due, 0), counts[zone])
  })
}

// Tries to meet the goals of all of these zones.
pub fn attempt(zones: [Int], goals: [Goal], terms: Terms, budget: Int) -> Attempt {
  proved require terms.is_within(goals.size)
  claim if result is :found(roster) {
    identical(roster.terms, terms) and roster.is_within(goals.size)
  }

  if pack(zones, goals, terms) is some(packed) { return :found(packed) }

  wanted = zones.map(zone => goals[zone])
  crews = terms.spare_crews()
  cleanings = match search.run(wanted, crews, budget) {
    :found(searched) => searched
    :impossible => return :impossible
    :out_of_budget => auction.run(wanted, crews, budget) else return :out_of_budget
  }

  var found = Roster(terms)
  for cleaning in cleanings {
    _ = found.assign_latest(zones[cleaning.zone], cleaning.week, cleaning.week)
      else panic("the search and the auction only use crews that exist")
  }

  postpone(edit found, zones, goals)
  :found(found)
}

// Makes an attempt with one of `shares` equal parts of the steps that are left. There are many
// attempts, and most are easy, so it starts with a sliver of that, and only pays for what it tried.
pub fn attempt_thriftily(
  goals: [Goal],
  terms: Terms,
  shares: Int,
  edit steps_left: Int,
) -> Attempt {
  proved require terms.is_within(goals.size)
  claim if result is :found(roster) {
    identical(roster.terms, terms) and roster.is_within(goals.size)
  }

  zones = List
    .filled_by(goals.size, zone => zone)
    .filter(zone => goals[zone].first_deadline() <= goals[zone].last_week)
  share = steps_left / shares
  for budget in [share / 4096, share / 512, share / 64, share / 8, share] {
    steps_left -= budget
    answer = attempt(zones, goals, terms, budget)
    if answer is not :out_of_budget { return answer }
    if auction.rules_out(goals, terms.spare_crews(), budget) { return :impossible }
  }

  :out_of_budget
}

// Reassigns the zones until no cleaning can be put off or dropped. That ends, because reassigning
// never makes a cleaning earlier.
pub fn postpone(edit roster: Roster, zones: [Int], goals: [Goal]) {
  claim roster.has_terms_of(old roster)
  claim if (old roster).is_within(goals.size) { roster.is_within(goals.size) }

  loop {
    before = copy roster
    for zone in zones {
      roster.unassign(zone)
      if not assign_zone(edit roster, zone, goals[zone]) { panic("the zone's own weeks are free") }
    }

    if roster == before { return }
  }
}

// Meets a harder goal for one zone, if that moves no other. If not, the zone keeps the one it met.
pub fn reassign(edit roster: Roster, zone: Int, met: Goal, harder: Goal) -> Bool {
  claim roster.has_terms_of(old roster) and roster.adds_only(zone, old roster)

  roster.unassign(zone)
  if assign_zone(edit roster, zone, harder) { return true }

  roster.unassign(zone)
  if not assign_zone(edit roster, zone, met) { panic("the zone's own weeks are free") }
  false
}

// Assigns the zones one after another. The shortest-lived go first, as they have the least choice.
fn pack(zones: [Int], goals: [Goal], terms: Terms) -> Roster? {
  proved require terms.is_within(goals.size)
  claim if result is some(packed) {
    identical(packed.terms, terms) and packed.is_within(goals.size)
  }

  var packed = Roster(terms)
  for zone in zones.sorted_by(zone => (goals[zone].need.lifetime, goals[zone].need.first_due())) {
    if not assign_zone(edit packed, zone, goals[zone]) { return none }
  }

  packed
}

// Assigns each of the zone's cleanings as late as it can be. Returns false, and leaves the job half
// done, if the idle crews can't meet the zone's goal.
fn assign_zone(edit roster: Roster, zone: Int, goal: Goal) -> Bool {
  claim roster.has_terms_of(old roster) and roster.adds_only(zone, old roster)

  var deadline = goal.first_deadline()
  while deadline <= goal.last_week {
    // The zone's last cleaning, which may be a booked one, was a lifetime before its deadline.
    earliest = max(deadline - goal.need.lifetime + 1, 1)
    week = roster.assign_latest(zone, earliest, deadline) else return false
    deadline = goal.deadline_after(week)
  }

  true
}
