// Chooses how long to keep up each of the zones that the crews can't save.
import ./assignment { Proposal, attempt_thriftily, goal_for, postpone }
import ./forecast { Need }
import ./gaps
import ./roster { Roster }

// Rearranges a roster so that the zones that it lets fall stay above for as long as they can, at no
// cost to those that it keeps above to the end. Their goals grow a week at a time, so that no zone
// gains a later week at the cost of another's earlier one.
pub fn prolong(first: Roster, needs: [Need], budget: Int) -> Proposal {
  proved require first.is_within(needs.size)
  claim result.roster.has_terms_of(first) and result.roster.is_within(needs.size)

  last_week = first.last_week()
  zones = List.filled_by(needs.size, zone => zone)
  kept_at_first = zones.map(zone => kept_through(first, zone, needs[zone]))

  // Within a week, the longest overdue today goes first, and then the one that's listed first.
  doomed = zones
    .filter(zone => kept_at_first[zone] < last_week)
    .sorted_by(zone => min(needs[zone].first_due(), 1))
  var goals = zones.map(zone => goal_for(zone, needs[zone], first.terms)), best = copy first
  for zone in doomed {
    invariant best.is_within(needs.size)

    goals[zone].last_week = 0
    best.unassign(zone)
  }

  var standing = copy doomed, steps_left = budget, undecided = List<Int>()
  for week in 1..=last_week {
    invariant best.is_within(needs.size)

    for zone in standing {
      invariant best.is_within(needs.size)

      goals[zone].last_week = week
      if gaps.cover(edit best, zone, needs[zone], week) { continue }

      answer = attempt_thriftily(goals, first.terms, standing.size + 1, edit steps_left)
      if answer is :found(longer) { best = longer } else { goals[zone].last_week = week - 1 }
      if answer is :out_of_budget { undecided.push(zone) }
    }

    standing.retain(zone => goals[zone].last_week == week)
  }

  // Cleanings only move for a gain. A search that was cut short can even miss the first roster.
  before = merit(doomed, kept_at_first)
  after = merit(doomed, goals.map(goal => goal.last_week))
  if after < before { return Proposal { roster: first, undecided: doomed } }
  if after == before { return Proposal { roster: first, undecided } }

  postpone(edit best, zones, goals)
  Proposal { roster: best, undecided }
}

// Lists the zones' last weeks above, each with the zone's place in the queue, in the order in which
// they count. The roster with the greater list is the better one.
fn merit(queue: [Int], last_weeks: [Int]) -> List<(Int, Int)> {
  List.filled_by(queue.size, place => (last_weeks[queue[place]], place)).sorted()
}

// The last week through which the roster keeps the zone above its threshold, counting from week 1.
fn kept_through(roster: Roster, zone: Int, need: Need) -> Int {
  var deadline = need.first_deadline()
  for week in roster.cleanings_of(zone) {
    if week <= deadline { deadline = week + need.lifetime }
  }

  min(deadline - 1, roster.last_week())
}
