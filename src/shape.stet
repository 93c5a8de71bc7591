// Finds the runs and the blocks of cells that a zone covers in the grid.
import ./basin { Grid }
import ./fouling { Diffuser }

// Diffusers of one zone that are side by side in a row.
pub data Run { row: Int, column: Int, length: Int }

// The rows from `top` up to, but not including, `end`.
data Rows { top: Int, end: Int }

// Each cell of the block is a diffuser of this zone.
pub spec fn is_on_zone(
  grid: Grid,
  zone: Int,
  top: Int,
  left: Int,
  rows: Int,
  columns: Int,
) -> Bool {
  every row in top..top + rows {
    every column in left..left + columns { grid.zone_at(row, column) == zone }
  }
}

// The zone's runs, in reading order.
pub fn runs_of(grid: Grid, zone: Int, diffusers: [Diffuser]) -> List<Run> {
  claim every run in result { is_on_zone(grid, zone, run.row, run.column, 1, run.length) }

  var runs = List<Run>()
  for Diffuser { row, column, .. } in diffusers {
    if grid.zone_at(row, column - 1) == zone { continue }
    var length = 0
    while grid.zone_at(row, column + length) == zone { length += 1 }
    runs.push(Run { row, column, length })
  }

  runs
}

// Returns the top row and the left column of the zone's first block of this size, in reading order.
pub fn find_block(
  grid: Grid,
  zone: Int,
  diffusers: [Diffuser],
  rows: Int,
  columns: Int,
) -> (Int, Int)? {
  claim if result is some((top, left)) { is_on_zone(grid, zone, top, left, rows, columns) }

  // For each left column, the latest rows on end that are the zone's for the block's whole width.
  var stacks = Map<Int, Rows>()
  for run in runs_of(grid, zone, diffusers) {
    invariant every at, stack in stacks {
      is_on_zone(grid, zone, stack.top, at, stack.end - stack.top, columns)
    }

    for left in run.column..run.column + run.length - columns + 1 {
      top = if stacks.get(left) is some(above) and above.end == run.row {
        above.top
      } else {
        run.row
      }

      if run.row + 1 - top == rows { return (top, left) }
      stacks[left] = Rows { top, end: run.row + 1 }
    }
  }

  none
}
