// Searches for an order of cleanings that meets the goal of every one of a set of zones.
//
// This is pinwheel scheduling, for which no quick exact method is known. So the search is depth
// first, with a budget. It never leaves a crew idle, since an extra cleaning can't hurt a zone.
//
// It only places the cleanings that aren't booked, so it's given the crews that the bookings leave.
import ./forecast { Goal }

pub data Cleaning { zone: Int, week: Int }

pub data Answer =
  | found(List<Cleaning>)  // Many of these may be needless.
  | impossible
  | out_of_budget

data Problem {
  goals: [Goal],
  crews: List<Size>,
  latest_staffed: List<Int>,  // For each week, the last one up to it that has a crew, or 0.
}

// A point in the search. `deadlines` has the last week for each zone's next cleaning.
data State { week: Int, idle_crews: Int, deadlines: List<Int> }

// A state on the current path, with the zones that its next crew has yet to be tried on. The last
// of those is the one being tried.
data Choice { state: State, untried: List<Int> }

// The budget is in steps, each of which looks at one week or one cleaning.
pub fn run(goals: [Goal], crews: [Size], budget: Int) -> Answer {
  problem = Problem.new(goals, crews)
  start = problem.state_in(1, goals.map(goal => goal.first_deadline()))
  var steps = 0
  if not problem.has_enough_crews(start, edit steps) { return :impossible }

  // A late shortage of crews would take the search a long time to reach and to be sure of. So first
  // look for a week from which there aren't enough, even if every zone has just been cleaned.
  for week in 2..crews.size {
    if steps > budget { return :out_of_budget }
    fresh = problem.state_in(week, goals.map(goal => goal.deadline_after(week - 1)))
    if not problem.has_enough_crews(fresh, edit steps) { return :impossible }
  }

  problem.explore(start, budget - steps)
}

fn Problem.new(goals: [Goal], crews: [Size]) -> Problem {
  var latest_staffed: List<Int> = [0]
  for week in 1..crews.size {
    latest_staffed.push(if crews[week] > 0 { week } else { latest_staffed[week - 1] })
  }

  Problem { goals, crews, latest_staffed }
}

fn Problem.end(self) -> Int { @crews.size }

// All deadlines after a zone's last week are alike, so they're made equal, and more states repeat.
fn Problem.deadline(self, zone: Int, due: Int) -> Int {
  if due > @goals[zone].last_week { @end() } else { due }
}

fn Problem.state_in(self, week: Int, deadlines: [Int]) -> State {
  State {
    week,
    idle_crews: if week < @end() { @crews[week] } else { 0 },
    deadlines: List.filled_by(deadlines.size, zone => @deadline(zone, deadlines[zone])),
  }
}

fn Problem.explore(self, start: State, budget: Int) -> Answer {
  var path = List<Choice>(), seen = Set<State>(), steps = 0, next = start
  while steps <= budget {
    if next.deadlines.all(deadline => deadline == @end()) {
      return :found(path.map(choice => Cleaning {
        zone: choice.untried[choice.untried.size - 1],
        week: choice.state.week,
      }))
    }

    steps += next.deadlines.size
    if @has_enough_crews(next, edit steps) and seen.add(next) {
      path.push(@next_choice(next))
    } else {
      backtrack(edit path)
    }

    latest = path.last() else return :impossible
    next = @after_cleaning(latest.state, latest.untried[latest.untried.size - 1])
  }

  :out_of_budget
}

// Drops the zone that was being tried, and any choices that this leaves with none.
fn backtrack(edit path: List<Choice>) {
  while not path.is_empty() {
    edit latest = path[path.size - 1]
    latest.untried.pop()
    if not latest.untried.is_empty() { return }
    path.pop()
  }
}

// Moves on to the first week that has both an idle crew and a zone that it would help. There is
// one, as long as some zone has a deadline left and `has_enough_crews` holds.
fn Problem.next_choice(self, take from: State) -> Choice {
  var state = from
  loop {
    if state.idle_crews > 0 {
      helped = List.filled_by(@goals.size, zone => zone).filter(zone => {
        state.deadlines[zone] < @deadline(zone, @goals[zone].deadline_after(state.week))
      })

      if not helped.is_empty() {
        untried = helped.sorted_by(zone => @freshness(state, zone)).reversed()
        return Choice { state, untried }
      }
    }

    state.week += 1
    state.idle_crews = @crews[state.week]
  }
}

// The share of the zone's lifetime that's left. Cleaning the lowest wastes the least.
fn Problem.freshness(self, state: State, zone: Int) -> F64 {
  F64(state.deadlines[zone] - state.week) / F64(@goals[zone].need.lifetime)
}

fn Problem.after_cleaning(self, take state: State, zone: Int) -> State {
  state.deadlines[zone] = @deadline(zone, @goals[zone].deadline_after(state.week))
  state.idle_crews -= 1
  state
}

// Returns false if, by some week, more cleanings are due than there have been crews, even when each
// zone puts off its cleanings for as long as it can. True doesn't mean that a roster exists.
fn Problem.has_enough_crews(self, state: State, edit steps: Int) -> Bool {
  var due = List.filled(@end(), 0)
  steps += @end()
  for zone, first_deadline in state.deadlines {
    goal = @goals[zone]
    var earliest = state.week, deadline = first_deadline
    while deadline <= goal.last_week {
      week = @latest_staffed[deadline]
      if week < earliest { return false }
      due[week] += 1
      steps += 1
      earliest = week + 1
      deadline = goal.deadline_after(week)
    }
  }

  var spare = 0
  for week in state.week..@end() {
    // A zone takes only one crew in a week, so any beyond that are of no use.
    crews = if week == state.week { state.idle_crews } else { @crews[week] }
    spare += min(crews, @goals.size) - due[week]
    if spare < 0 { return false }
  }

  true
}
