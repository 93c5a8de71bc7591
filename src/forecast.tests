// At 2% a week, one diffuser loses 2% a week, and the other 0.3%.
fn pair(threshold: Tenths, weeks_since_cleaning: Size) -> Forecast {
  Forecast {
    diffusers: [
      Diffuser { row: 0, column: 0, arrival: 0, vigor: 100 },
      Diffuser { row: 0, column: 1, arrival: 90_000, vigor: 100 },
    ],
    rate: 2.0,
    threshold,
    weeks_since_cleaning,
  }
}

test "a zone's transfer is the mean of its diffusers', rounded down" {
  expect List.filled_by(4, age => pair(0, 0).transfer(age)) == [1000, 988, 977, 965]
  expect pair(0, 0).transfer(10_000) == 0
}

fn first_due(threshold: Tenths, weeks_since_cleaning: Size) -> Int {
  pair(threshold, weeks_since_cleaning).need(10).first_due()
}

test first_due {
  1000, 0    => 1
  977, 0     => 3  // At its threshold in week 2, it isn't below it.
  978, 0     => 2
  977, 2     => 1
  977, 5     => -2
  500, 0     => 11
  0, 1 << 50 => 11
}

test "the fewest cleanings are those at each deadline up to the last week" {
  need = Need { last_cleaned: -1, lifetime: 3 }
  expect List.filled_by(7, last_week => Goal(need, last_week).fewest_cleanings())
    == [0, 0, 1, 1, 1, 2, 2]
  expect Goal(Need { last_cleaned: -9, lifetime: 3 }, 4).fewest_cleanings() == 2
}

// For a zone that lasts 3 weeks: its first deadline, and the one after a cleaning in weeks 1 to 5.
fn deadlines(weeks_since_cleaning: Size, booked_weeks: List<Int>) -> List<Int> {
  goal = Goal(Need { last_cleaned: -weeks_since_cleaning, lifetime: 3 }, 20, booked_weeks)
  [goal.first_deadline()] + List.filled_by(5, at => goal.deadline_after(at + 1))
}

test deadlines {
  0, []        => [3, 4, 5, 6, 7, 8]
  0, [3]       => [6, 6, 6, 6, 7, 8]
  0, [4]       => [3, 7, 7, 7, 7, 8]
  0, [9, 2, 5] => [8, 8, 8, 8, 8, 8]
  0, [8, 2, 5] => [11, 11, 11, 11, 11, 11]
  9, [1]       => [4, 4, 5, 6, 7, 8]
  9, [2]       => [1, 5, 5, 6, 7, 8]
}

test "each zone's forecast has its own diffusers and settings" {
  site = basin.parse("""
    \{"fouling_rate": 3, "crews_per_week": 1, "grid": ["AB", ".B"], "zones": [
      \{"symbol": "B", "name": "b", "threshold": 60},
      \{"symbol": "A", "name": "a", "threshold": 70, "weeks_since_cleaning": 2}]}
    """)
  forecasts = of_each_zone(site)
  expect forecasts.map(each => (each.diffusers.size, each.threshold, each.weeks_since_cleaning))
    == [(2, 600, 0), (1, 700, 2)]
  expect forecasts.all(each => each.rate == 3.0)
}

fn fitted(transfer: Tenths, age: Size) -> FoulingRate? {
  fit(pair(0, 0).diffusers, Reading { transfer, age })
}

test fitted {
  999, 1      => 0.1
  977, 2      => 2.0
  425, 1      => 100.0
  424, 1      => none
  10, 1 << 50 => 0.01
}

test "a reading gets the rate that trying each one in turn finds" {
  age = each(1, 3, 40)
  transfers = List.filled_by(10_001, units => {
    Forecast { ..pair(0, 0), rate: FoulingRate.units(units) }.transfer(age)
  })

  for reading in 10..1000 {
    expect fitted(reading, age)?.units == transfers.find_where(transfer => transfer <= reading)
  }
}
