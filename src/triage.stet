// Chooses the zones to save when the crews can't save them all.
import ./assignment { Proposal, attempt, cheapest_first, goal_for }
import ./forecast { Need }
import ./roster { Roster }
import ./terms { Terms }

// Keeps every zone above to the end if it can. If not, it takes them in turn, and saves each one
// that can be saved along with those before it.
pub fn propose(needs: [Need], terms: Terms, budget: Int) -> Proposal {
  proved require terms.is_within(needs.size)
  claim identical(result.roster.terms, terms) and result.roster.is_within(needs.size)

  goals = List.filled_by(needs.size, zone => goal_for(zone, needs[zone], terms))
  candidates = cheapest_first(goals)
  share = budget / (candidates.size + 1)
  if attempt(candidates, goals, terms, share) is :found(complete) {
    return Proposal { roster: complete, undecided: [] }
  }

  var chosen = List<Int>(), best = Roster(terms), undecided = List<Int>()
  for zone in candidates {
    chosen.push(zone)
    match attempt(chosen, goals, terms, share) {
      :found(larger) => best = larger
      :impossible => chosen.pop()
      :out_of_budget => {
        chosen.pop()
        undecided.push(zone)
      }
    }
  }

  Proposal { roster: best, undecided }
}
