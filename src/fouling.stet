// Grows the fouling. Colonies start at seeded spots and spread from cell to cell, quickly where the
// water suits them and slowly elsewhere. Ahead of a colony, a diffuser only gathers a thin film.
//
// Time is measured here as a dose, which is the fouling rate times the weeks since a cleaning. So
// one pattern serves for every rate, and a cleaned zone fouls again in the same places.
import random
import extra/perlin
import ./basin { FoulingRate, Grid, Margin }
import ./tenths { Tenths }

// Even the thinnest film has closed its diffuser by this dose, so a larger one changes nothing.
const full_dose = 100_000

// What a typical diffuser would have lost inside a colony, in hundredths of a percent.
pub type Dose = Int where 0 <= it <= full_dose

// How fast a diffuser fouls, as a percent of the typical speed.
pub type Vigor = Int where 70 <= it <= 130

pub data Diffuser {
  row: Size,
  column: Size,
  arrival: Size,  // The dose at which a colony reaches it.
  vigor: Vigor,
}

const film_percent = 15  // How fast the film grows, compared with a colony.
const diffusers_per_spot = 70
const latest_start = 1800    // The largest dose at which a spot starts its colony.
const dose_per_cell = 900.0  // What it typically takes a colony to advance by one cell.

// The rate that's `margin` percent higher, in hundredths, rounded up. It may pass 100%.
fn weekly_dose(rate: FoulingRate, margin: Margin) -> Dose {
  claim 0 <= result * 100 - rate.units * (100 + margin) < 100

  (rate.units * (100 + margin)).ceil_div(100)
}

pub fn dose_after(rate: FoulingRate, weeks: Int, margin: Margin = 0) -> Dose {
  require weeks >= 0

  min(weekly_dose(rate, margin) * min(weeks, full_dose), full_dose)
}

pub fn Diffuser.loss(self, dose: Dose) -> Tenths {
  as_film = min(dose, @arrival)
  growth = as_film * film_percent + (dose - as_film) * 100

  // This takes out two percentages, and turns hundredths into tenths.
  min(growth * @vigor / (100 * 100 * 10), 1000)
}

pub spec fn count_at(diffusers: [Diffuser], row: Int, column: Int) -> Int {
  diffusers.count(diffuser => diffuser.row == row and diffuser.column == column)
}

// These are the diffusers of the zone: one at each of its cells, and none anywhere else.
pub spec fn are_diffusers_of(diffusers: [Diffuser], grid: Grid, zone: Int) -> Bool {
  every row: Int, column: Int {
    count_at(diffusers, row, column) == if grid.zone_at(row, column) == zone { 1 } else { 0 }
  }
}

// Returns the diffusers of each zone.
pub fn grow(grid: Grid, zone_count: Size, seed: u64) -> List<List<Diffuser>> {
  claim result.size == zone_count
  claim every zone in 0..zone_count { are_diffusers_of(result[zone], grid, zone) }

  arrivals = spread(grid, seed_spots(grid, seed), seed)
  texture = perlin.Noise { grid_spacing: 3.0, seed: ~seed, octaves: 2 }
  var zones = List.filled(zone_count, List<Diffuser>())
  for cell, occupant in grid.cells {
    invariant every other in 0..zone_count {
      every y: Int, x: Int {
        count_at(zones[other], y, x)
          == if grid.zone_at(y, x) == other and y * grid.columns + x < cell { 1 } else { 0 }
      }
    }

    zone = occupant else continue
    row = cell / grid.columns
    column = cell % grid.columns
    vigor = (100.0 + 30.0 * texture.sample(F64(column), F64(row))).round().to_int(70, 130)
      else panic("noise is from -1 to 1")
    zones[zone].push(Diffuser { row, column, arrival: arrivals[cell], vigor })
  }

  zones
}

// A colony reaches this cell at this dose.
data Front { dose: Size, cell: Size }

fn is_earlier(a: Front, b: Front) -> Bool { a.dose < b.dose }

fn seed_spots(grid: Grid, seed: u64) -> List<Front> {
  var rng = random.new(seed), occupied = List<Size>()
  for cell, occupant in grid.cells {
    if occupant is not none { occupied.push(cell) }
  }

  var spots = List<Front>()
  for cell in rng.sample(occupied, occupied.size.ceil_div(diffusers_per_spot)) {
    // The first colony starts at once, so that even a small basin has one from the first week.
    spots.push(Front {
      dose: if spots.is_empty() { 0 } else { rng.between(0, latest_start) },
      cell,
    })
  }

  spots
}

// Returns the dose at which the first colony reaches each cell, by Dijkstra's algorithm. Colonies
// cross bare floor and the borders of zones too.
fn spread(grid: Grid, spots: [Front], seed: u64) -> List<Size> {
  water = perlin.Noise { grid_spacing: 7.0, seed, octaves: 2 }
  var arrivals = List<Size?>.filled(grid.cells.size, none), fronts = Heap.of(copy spots, is_earlier)
  while fronts.pop(is_earlier) is some(front) {
    if arrivals[front.cell] is not none { continue }
    arrivals[front.cell] = front.dose

    row = front.cell / grid.columns
    column = front.cell % grid.columns
    resistance = dose_per_cell * (1.4 * water.sample(F64(column), F64(row))).exp()
    for next_row in max(row - 1, 0)..min(row + 2, grid.rows) {
      for next_column in max(column - 1, 0)..min(column + 2, grid.columns) {
        cell = next_row * grid.columns + next_column
        if arrivals[cell] is not none { continue }
        distance = if next_row == row or next_column == column { 1.0 } else { F64(2).sqrt() }
        delay = (resistance * distance).round().to_int() else panic("noise is finite")
        fronts.push(Front { dose: front.dose + delay, cell }, is_earlier)
      }
    }
  }

  arrivals.map(arrival => arrival else panic("colonies reach every cell from any spot"))
}

pub proof fn loss_never_shrinks(diffuser: Diffuser, rate: FoulingRate, earlier: Int, later: Int) {
  require 0 <= earlier <= later <= Int.max_value()
  claim diffuser.loss(dose_after(rate, earlier)) <= diffuser.loss(dose_after(rate, later))
}

pub proof fn cleaning_removes_all_loss(diffuser: Diffuser, rate: FoulingRate) {
  claim diffuser.loss(dose_after(rate, 0)) == 0
}

pub proof fn full_dose_closes_every_diffuser(diffuser: Diffuser) {
  claim diffuser.loss(full_dose) == 1000
}
