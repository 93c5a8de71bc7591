// Looks for an order of cleanings that meets every zone's goal, by pricing the weeks.
//
// Each zone in turn picks the cheapest weeks that would save it, even ones that are full. After a
// round, a crowded week costs more and an idle one less, until the zones have spread out. That
// often settles a tight schedule, where a depth-first search is stuck behind an early mistake. But
// it can't tell that there's no roster. For that, `rules_out` uses prices in another way.
//
// Like the search, both are given only the crews that the booked cleanings leave.
import random
import ./forecast { Goal }
import ./search { Cleaning }

// These prices were chosen by trial. They only affect how soon a roster is found.
const starting_price = 4
const full_week_surcharge = 4
const no_crew_price = 1_000_000_000

// The budget is in steps, each of which looks at one week. Many of the cleanings may be needless.
pub fn run(goals: [Goal], crews: [Size], budget: Int) -> List<Cleaning>? {
  var prices = crews.map(count => if count == 0 { no_crew_price } else { starting_price })
  var picks = List.filled(goals.size, List<Int>()), demand = List.filled(crews.size, 0)

  // A new order in each round keeps the zones from going in circles. The seed is fixed, so that a
  // basin always gets the same plan.
  var rng = random.new(0), order = List.filled_by(goals.size, zone => zone)
  for _ in 0..rounds(goals, crews, budget) {
    rng.shuffle(edit order)
    for zone in order {
      for week in picks[zone] { demand[week] -= 1 }
      asked = List.filled_by(goals[zone].last_week + 1, week => {
        prices[week] + if demand[week] >= crews[week] { full_week_surcharge } else { 0 }
      })

      picks[zone] = cheapest_weeks(goals[zone], asked)
      for week in picks[zone] { demand[week] += 1 }
    }

    fits_crews = every week, count in demand { count <= crews[week] }
    if fits_crews {
      return order.flat_map(zone => picks[zone].map(week => Cleaning { zone, week }))
    }

    for week, count in demand {
      prices[week] = max(prices[week] + (count - crews[week]).sign(), 1)
    }
  }

  none
}

// Looks for prices at which the zones' cheapest weeks cost more than all the crews together. Any
// roster would cost at least the one and at most the other, so true means that there's none. This
// finds a shortage in mid-plan, which a depth-first search only sees after every way to get there.
pub fn rules_out(goals: [Goal], crews: [Size], budget: Int) -> Bool {
  var prices = crews.map(count => if count == 0 { no_crew_price } else { 0 })
  for _ in 0..rounds(goals, crews, budget) {
    var demand = List.filled(crews.size, 0), overspent = 0
    for goal in goals {
      for week in cheapest_weeks(goal, prices[..goal.last_week + 1]) { demand[week] += 1 }
    }

    for week, count in demand {
      overspent += prices[week] * (count - crews[week])
      prices[week] = max(prices[week] + count - crews[week], 0)
    }

    if overspent > 0 { return true }
  }

  false
}

fn rounds(goals: [Goal], crews: [Size], budget: Int) -> Int {
  budget / max(goals.sum(goal => crews.size * min(goal.need.lifetime, crews.size)), 1)
}

// Of all the sets of weeks that keep the zone above its threshold, returns one that costs least.
fn cheapest_weeks(goal: Goal, prices: [Int]) -> List<Int> {
  // What it costs to clean in each week, and to keep the zone above from then on.
  var costs = copy prices
  for week in reverse 1..costs.size {
    next = next_cleaning(costs, goal.deadline_after(week), goal.need.lifetime) else continue
    costs[week] += costs[next]
  }

  var weeks = List<Int>(), deadline = goal.first_deadline()
  while next_cleaning(costs, deadline, goal.need.lifetime) is some(week) {
    weeks.push(week)
    deadline = goal.deadline_after(week)
  }

  weeks
}

// The latest of the cheapest weeks that would put the deadline off, or none if it's after the last.
fn next_cleaning(costs: [Int], deadline: Int, lifetime: Int) -> Int? {
  if deadline >= costs.size { return none }

  var best = deadline
  for week in reverse max(deadline - lifetime + 1, 1)..deadline {
    if costs[week] < costs[best] { best = week }
  }

  best
}
