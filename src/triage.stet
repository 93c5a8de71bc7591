// Chooses the zones to save when the crews can't save them all, and how long to keep up each of the
// others, or how much margin each gets when they can, and assigns their cleanings. This only
// proposes a roster: the plan works out for itself which zones are unsavable under it.
import ./auction
import ./forecast { Goal, Need }
import ./gaps
import ./roster { Roster }
import ./search
import ./terms { Terms }

// The steps that the searches of `propose` may take together, and likewise those of `prolong` or
// `widen`. It's a second or two of work. Each kind of auction may take as many again.
pub const search_budget = 500_000_000

pub data Proposal {
  roster: Roster,
  undecided: List<Int>,  // The zones that were given up because a search ran out of budget.
}

type Attempt = found(Roster) | impossible | out_of_budget

pub fn propose(needs: [Need], terms: Terms, budget: Int) -> Proposal {
  proved require terms.is_within(needs.size)
  claim identical(result.roster.terms, terms) and result.roster.is_within(needs.size)

  goals = List.filled_by(needs.size, zone => goal_for(zone, needs[zone], terms))
  candidates = cheapest_first(goals)
  share = budget / (candidates.size + 1)
  if attempt(candidates, goals, terms, share) is :found(complete) {
    return Proposal { roster: complete, undecided: [] }
  }

  var chosen = List<Int>(), best = Roster(terms), undecided = List<Int>()
  for zone in candidates {
    chosen.push(zone)
    match attempt(chosen, goals, terms, share) {
      :found(larger) => best = larger
      :impossible => chosen.pop()
      :out_of_budget => {
        chosen.pop()
        undecided.push(zone)
      }
    }
  }

  Proposal { roster: best, undecided }
}

// Keeping the zone above to the end, with the help of its booked cleanings.
fn goal_for(zone: Int, need: Need, terms: Terms) -> Goal {
  Goal(need, terms.last_week(), terms.booked_weeks_of(zone))
}

// Rearranges a roster so that the zones that it lets fall stay above for as long as they can, at no
// cost to those that it keeps above to the end. Their goals grow a week at a time, so that no zone
// gains a later week at the cost of another's earlier one.
pub fn prolong(first: Roster, needs: [Need], budget: Int) -> Proposal {
  proved require first.is_within(needs.size)
  claim result.roster.has_terms_of(first) and result.roster.is_within(needs.size)

  last_week = first.last_week()
  zones = List.filled_by(needs.size, zone => zone)
  kept_at_first = zones.map(zone => kept_through(first, zone, needs[zone]))

  // Within a week, the longest overdue today goes first, and then the one that's listed first.
  doomed = zones
    .filter(zone => kept_at_first[zone] < last_week)
    .sorted_by(zone => min(needs[zone].first_due(), 1))
  var goals = zones.map(zone => goal_for(zone, needs[zone], first.terms)), best = copy first
  for zone in doomed {
    invariant best.is_within(needs.size)

    goals[zone].last_week = 0
    best.unassign(zone)
  }

  var standing = copy doomed, steps_left = budget, undecided = List<Int>()
  for week in 1..=last_week {
    invariant best.is_within(needs.size)

    for zone in standing {
      invariant best.is_within(needs.size)

      goals[zone].last_week = week
      if gaps.cover(edit best, zone, needs[zone], week) { continue }

      answer = attempt_thriftily(goals, first.terms, standing.size + 1, edit steps_left)
      if answer is :found(longer) { best = longer } else { goals[zone].last_week = week - 1 }
      if answer is :out_of_budget { undecided.push(zone) }
    }

    standing.retain(zone => goals[zone].last_week == week)
  }

  // Cleanings only move for a gain. A search that was cut short can even miss the first roster.
  before = merit(doomed, kept_at_first)
  after = merit(doomed, goals.map(goal => goal.last_week))
  if after < before { return Proposal { roster: first, undecided: doomed } }
  if after == before { return Proposal { roster: first, undecided } }

  postpone(edit best, zones, goals)
  Proposal { roster: best, undecided }
}

// Rearranges a roster that keeps every zone above, so that they have as much margin as they can.
// Each zone has a ladder, with its need at each margin from 0 to the one asked. They climb a step
// at a time, in the order listed, and one that can't take a step stops for good.
pub fn widen(first: Roster, ladders: [List<Need>], asked: Int, budget: Int) -> Proposal {
  proved require first.is_within(ladders.size)
  claim result.roster.has_terms_of(first) and result.roster.is_within(ladders.size)

  var climbing = List.filled_by(ladders.size, zone => zone)
  var goals = climbing.map(zone => goal_for(zone, ladders[zone][0], first.terms)), best = copy first

  // A margin that's out of reach ends at the hardest attempts, which use up all that they're given.
  // Half of the budget finds nearly as much margin, and keeps well within ten seconds.
  var steps_left = budget / 2, undecided = List<Int>()
  for margin in 1..=asked {
    invariant best.is_within(ladders.size)

    for zone in climbing {
      need = ladders[zone][margin]
      if need == goals[zone].need { continue }

      held = replace(edit goals[zone], goal_for(zone, need, first.terms))
      if reassign(edit best, zone, held, goals[zone]) { continue }

      answer = attempt_thriftily(goals, first.terms, climbing.size + 1, edit steps_left)
      if answer is :found(wider) { best = wider } else { goals[zone] = held }
      if answer is :out_of_budget { undecided.push(zone) }
    }

    climbing.retain(zone => goals[zone].need == ladders[zone][margin])
  }

  // The steps leave the cleanings scattered, so they're assigned afresh, as `propose` would.
  zones = cheapest_first(goals)
  if attempt(zones, goals, first.terms, budget / (zones.size + 1)) is :found(afresh) {
    return Proposal { roster: afresh, undecided }
  }

  postpone(edit best, List.filled_by(goals.size, zone => zone), goals)
  Proposal { roster: best, undecided }
}

// Meets a harder goal for one zone, if that moves no other. If not, the zone keeps the one it met.
fn reassign(edit roster: Roster, zone: Int, met: Goal, harder: Goal) -> Bool {
  claim roster.has_terms_of(old roster) and roster.adds_only(zone, old roster)

  roster.unassign(zone)
  if assign_zone(edit roster, zone, harder) { return true }

  roster.unassign(zone)
  if not assign_zone(edit roster, zone, met) { panic("the zone's own weeks are free") }
  false
}

// Lists the zones' last weeks above, each with the zone's place in the queue, in the order in which
// they count. The roster with the greater list is the better one.
fn merit(queue: [Int], last_weeks: [Int]) -> List<(Int, Int)> {
  List.filled_by(queue.size, place => (last_weeks[queue[place]], place)).sorted()
}

// The last week through which the roster keeps the zone above its threshold, counting from week 1.
fn kept_through(roster: Roster, zone: Int, need: Need) -> Int {
  var deadline = need.first_deadline()
  for week in roster.cleanings_of(zone) {
    if week <= deadline { deadline = week + need.lifetime }
  }

  min(deadline - 1, roster.last_week())
}

// Makes an attempt with one of `shares` equal parts of the steps that are left. There are many
// attempts, and most are easy, so it starts with a sliver of that, and only pays for what it tried.
fn attempt_thriftily(goals: [Goal], terms: Terms, shares: Int, edit steps_left: Int) -> Attempt {
  proved require terms.is_within(goals.size)
  claim if result is :found(roster) {
    identical(roster.terms, terms) and roster.is_within(goals.size)
  }

  zones = List
    .filled_by(goals.size, zone => zone)
    .filter(zone => goals[zone].first_deadline() <= goals[zone].last_week)
  share = steps_left / shares
  for budget in [share / 4096, share / 512, share / 64, share / 8, share] {
    steps_left -= budget
    answer = attempt(zones, goals, terms, budget)
    if answer is not :out_of_budget { return answer }
    if auction.rules_out(goals, terms.spare_crews(), budget) { return :impossible }
  }

  :out_of_budget
}

// Tries to meet the goals of all of these zones.
fn attempt(zones: [Int], goals: [Goal], terms: Terms, budget: Int) -> Attempt {
  proved require terms.is_within(goals.size)
  claim if result is :found(roster) {
    identical(roster.terms, terms) and roster.is_within(goals.size)
  }

  if pack(zones, goals, terms) is some(packed) { return :found(packed) }

  wanted = zones.map(zone => goals[zone])
  crews = terms.spare_crews()
  cleanings = match search.run(wanted, crews, budget) {
    :found(searched) => searched
    :impossible => return :impossible
    :out_of_budget => auction.run(wanted, crews, budget) else return :out_of_budget
  }

  var found = Roster(terms)
  for cleaning in cleanings {
    _ = found.assign_latest(zones[cleaning.zone], cleaning.week, cleaning.week)
      else panic("the search and the auction only use crews that exist")
  }

  postpone(edit found, zones, goals)
  :found(found)
}

// Reassigns the zones until no cleaning can be put off or dropped. That ends, because reassigning
// never makes a cleaning earlier.
fn postpone(edit roster: Roster, zones: [Int], goals: [Goal]) {
  claim roster.has_terms_of(old roster)
  claim if (old roster).is_within(goals.size) { roster.is_within(goals.size) }

  loop {
    before = copy roster
    for zone in zones {
      roster.unassign(zone)
      if not assign_zone(edit roster, zone, goals[zone]) { panic("the zone's own weeks are free") }
    }

    if roster == before { return }
  }
}

// Lists the zones that need more than their booked cleanings. Those that are already below their
// thresholds come last, since nothing can save them now, and they mustn't cost another zone its
// crew. Of those, the longest overdue comes first.
fn cheapest_first(goals: [Goal]) -> List<Int> {
  counts = goals.map(goal => goal.fewest_cleanings())
  List.filled_by(goals.size, zone => zone).filter(zone => counts[zone] > 0).sorted_by(zone => {
    due = goals[zone].need.first_due()
    (due <= 0, min(due, 0), counts[zone])
  })
}

// Assigns the zones one after another. The shortest-lived go first, as they have the least choice.
fn pack(zones: [Int], goals: [Goal], terms: Terms) -> Roster? {
  proved require terms.is_within(goals.size)
  claim if result is some(packed) {
    identical(packed.terms, terms) and packed.is_within(goals.size)
  }

  var packed = Roster(terms)
  for zone in zones.sorted_by(zone => (goals[zone].need.lifetime, goals[zone].need.first_due())) {
    if not assign_zone(edit packed, zone, goals[zone]) { return none }
  }

  packed
}

// Assigns each of the zone's cleanings as late as it can be. Returns false, and leaves the job half
// done, if the idle crews can't meet the zone's goal.
fn assign_zone(edit roster: Roster, zone: Int, goal: Goal) -> Bool {
  claim roster.has_terms_of(old roster) and roster.adds_only(zone, old roster)

  var deadline = goal.first_deadline()
  while deadline <= goal.last_week {
    // The zone's last cleaning, which may be a booked one, was a lifetime before its deadline.
    earliest = max(deadline - goal.need.lifetime + 1, 1)
    week = roster.assign_latest(zone, earliest, deadline) else return false
    deadline = goal.deadline_after(week)
  }

  true
}
