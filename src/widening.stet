// Chooses how much margin each zone gets, when the crews can keep them all above.
import ./assignment {
  Proposal, attempt, attempt_thriftily, cheapest_first, goal_for, postpone, reassign,
}
import ./forecast { Need }
import ./roster { Roster }

// Rearranges a roster that keeps every zone above, so that they have as much margin as they can.
// Each zone has a ladder, with its need at each margin from 0 to the one asked. They climb a step
// at a time, in the order listed, and one that can't take a step stops for good.
pub fn widen(first: Roster, ladders: [List<Need>], asked: Int, budget: Int) -> Proposal {
  proved require first.is_within(ladders.size)
  claim result.roster.has_terms_of(first) and result.roster.is_within(ladders.size)

  var climbing = List.filled_by(ladders.size, zone => zone)
  var goals = climbing.map(zone => goal_for(zone, ladders[zone][0], first.terms)), best = copy first

  // A margin that's out of reach ends at the hardest attempts, which use up all that they're given.
  // Half of the budget finds nearly as much margin, and keeps well within ten seconds.
  var steps_left = budget / 2, undecided = List<Int>()
  for margin in 1..=asked {
    invariant best.is_within(ladders.size)

    for zone in climbing {
      need = ladders[zone][margin]
      if need == goals[zone].need { continue }

      held = replace(edit goals[zone], goal_for(zone, need, first.terms))
      if reassign(edit best, zone, held, goals[zone]) { continue }

      answer = attempt_thriftily(goals, first.terms, climbing.size + 1, edit steps_left)
      if answer is :found(wider) { best = wider } else { goals[zone] = held }
      if answer is :out_of_budget { undecided.push(zone) }
    }

    climbing.retain(zone => goals[zone].need == ladders[zone][margin])
  }

  // The steps leave the cleanings scattered, so they're assigned afresh, as triage would.
  zones = cheapest_first(goals)
  if attempt(zones, goals, first.terms, budget / (zones.size + 1)) is :found(afresh) {
    return Proposal { roster: afresh, undecided }
  }

  postpone(edit best, List.filled_by(goals.size, zone => zone), goals)
  Proposal { roster: best, undecided }
}
