// The basin that the engineer describes.
//
// Only this module can make a Basin, which keeps its claims true, so the code for its file is in
// parts of it.
part basin/complaints, basin/format, basin/parsing

import json { Json }
import ./appearance { as_seen, is_visible }
import ./tenths { Tenths }

pub const most_weeks = 520

// The percent of its transfer that a typical diffuser inside a colony loses each week.
pub type FoulingRate = Decimal(2) where 0 <= it <= 100

// How much faster than predicted the zones might foul, in percent.
pub type Margin = Int where 0 <= it <= 100

// A zone's transfer, as it was measured `age` weeks after a cleaning.
pub data Reading { transfer: Tenths, age: Size } where transfer < 1000 and age >= 1

// Where a zone's fouling rate comes from.
pub type RateSource = of_basin(FoulingRate) | own(FoulingRate) | measured(Reading)

pub data Zone {
  symbol: Char,
  name: Text,
  threshold: Tenths,
  weeks_since_cleaning: Size,
  rate: RateSource,
}

// The floor of the basin, as cells in rows. A cell holds the index of its diffuser's zone, or none
// if it has no diffuser, so a diffuser can't be in two zones, or in none.
pub data Grid { rows: Size, columns: Size, cells: List<Size?> } where cells.size == rows * columns

pub type Basin {
  pub readonly name: Text,
  pub readonly grid: Grid,
  pub readonly zones: List<Zone>,
  pub readonly crews: List<Size>,       // The crews in each week.
  pub readonly crews_per_week: Size,    // The usual number, which also holds after the last week.
  pub readonly booked: List<Set<Int>>,  // The zones that are booked to be drained in each week.
  pub readonly margin: Margin,
  pub readonly seed: u64,
}
  // Week 0 is today, and has no crew.
  claim @crews.size >= 2 and @crews[0] == 0

  // Time and memory grow with the weeks, so a slip of the keyboard mustn't ask for millions.
  claim @crews.size <= 1 + 520

  // Each booking is for a zone that the basin has, and there's a crew for it.
  claim @booked.size == @crews.size and every week in 0..@crews.size {
    @booked[week].size <= @crews[week] and every zone in @booked[week] { 0 <= zone < @zones.size }
  }

  // Each diffuser is in a zone that the basin has, and each zone has a diffuser.
  claim every cell in @grid.cells {
    if cell is some(zone) { zone < @zones.size }
  }
  claim every zone in 0..@zones.size {
    any cell in @grid.cells { cell == zone }
  }

  // No threshold is a fraction that was meant as a percent, such as 0.8 for 80%.
  claim every zone in @zones { zone.threshold == 0 or zone.threshold >= 10 }

  // A symbol in the grid, or a name in the plan, can only mean one zone.
  claim are_distinct(@zones)

spec fn are_distinct(zones: [Zone]) -> Bool {
  every later in 0..zones.size {
    every earlier in 0..later {
      zones[earlier].symbol != zones[later].symbol
        and as_seen(zones[earlier].name) != as_seen(zones[later].name)
    }
  }
}

pub fn Basin.last_week(self) -> Int { @crews.size - 1 }

// Returns none for bare floor, and for a place that's outside the grid.
pub fn Grid.zone_at(self, row: Int, column: Int) -> Size? {
  if not (0 <= row < @rows and 0 <= column < @columns) { return none }
  @cells[row * @columns + column]
}
