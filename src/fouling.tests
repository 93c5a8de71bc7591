fn square(side: Size) -> Grid {
  Grid { rows: side, columns: side, cells: List<Size?>.filled(side * side, 0) }
}

// The loss of a typical diffuser at 2% a week, if a colony reaches it after five weeks.
fn typical_loss(weeks: Int) -> Tenths {
  Diffuser { row: 0, column: 0, arrival: 1000, vigor: 100 }.loss(dose_after(2.0, weeks))
}

test typical_loss {
  0               => 0
  1               => 3
  5               => 15
  6               => 35
  7               => 55
  54              => 995
  55              => 1000
  Int.max_value() => 1000
}

expect dose_after(0.0, 1_000_000) == 0

test weekly_dose {
  4.5, 0   => 450
  4.5, 20  => 540
  4.25, 1  => 430
  0.01, 1  => 2
  0, 100   => 0
  100, 100 => 20_000
}

type Cell = floor | first | second

test "each diffuser is in its own zone, once, and in no other" (
  rows: List<(Cell, Cell, Cell)>,
  seed: u64,
) {
  var cells: List<Size?> = [0, none, 1]
  for (a, b, c) in rows {
    for cell in [a, b, c] {
      cells.push(if cell is :floor { none } else { Int(cell) - 1 })
    }
  }

  zones = grow(Grid { rows: rows.size + 1, columns: 3, cells }, 2, seed)
  for cell, occupant in cells {
    for zone, diffusers in zones {
      copies = diffusers.count(each => each.row == cell / 3 and each.column == cell % 3)
      expect copies == Int(occupant == zone)
    }
  }
}

test "a colony only appears at a spot, or beside an older one" (seed: u64) {
  grid = square(15)
  spots = seed_spots(grid, seed)
  diffusers = grow(grid, 1, seed)[0]
  expect spots.size == 4 and spots[0].dose == 0
  for cell, here in diffusers {
    expect spots.has(Front { dose: here.arrival, cell }) or diffusers.any(other => {
      (other.row - here.row).abs() <= 1
        and (other.column - here.column).abs() <= 1
        and other.arrival < here.arrival
    })
  }
}

test "the pattern is patchy: neighbors are alike, and the basin isn't" {
  losses = grow(square(40), 1, each(0, 1, 2))[0].map(diffuser => diffuser.loss(3000))
  near = List.filled_by(1599, at => (losses[at] - losses[at + 1]).abs()).sum()
  far = List.filled_by(1599, at => (losses[at] - losses[(at + 820) % 1600]).abs()).sum()
  expect near * 2 < far
  expect losses.count(loss => loss < 60) > 160 and losses.count(loss => loss > 150) > 80
}

fn spot_count(diffusers: Size) -> Int {
  var cells = List<Size?>.filled(diffusers, 0)
  cells.grow_by(100, none)
  spots = seed_spots(Grid { rows: 1, columns: cells.size, cells }, 1)
  expect spots.all(spot => spot.cell < diffusers)  // None is on bare floor.
  spots.size
}

test spot_count {
  1   => 1
  70  => 1
  71  => 2
  141 => 3
}

test "the seed chooses the spots, the spread and the vigors, each by itself" {
  grid = square(12)
  spots = seed_spots(grid, 5)
  expect spots.map(spot => spot.cell) != seed_spots(grid, 6).map(spot => spot.cell)
  expect spread(grid, spots, 5) != spread(grid, spots, 6)
  expect grow(grid, 1, 5)[0].map(each => each.vigor) != grow(grid, 1, 6)[0].map(each => each.vigor)
}

test "a diffuser is up to 30% faster or slower than the typical one" {
  losses = [70, 130].map(vigor => Diffuser { row: 0, column: 0, arrival: 0, vigor }.loss(1000))
  expect losses == [70, 130] and Vigor.of(69) is none and Vigor.of(131) is none
}

test "a seed repeats its pattern, and another seed changes it" {
  expect grow(square(12), 1, 5) == grow(square(12), 1, 5)
  expect grow(square(12), 1, 5) != grow(square(12), 1, 6)
}
