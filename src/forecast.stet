// Predicts each zone's transfer, and from that how often it has to be cleaned.
import ./basin { Basin, FoulingRate, Invalid, Margin, RateSource, Reading, Zone }
import ./fouling { Diffuser, Dose, dose_after }
import ./tenths { Tenths, percent }

pub data Forecast {
  diffusers: List<Diffuser>,
  rate: FoulingRate,
  threshold: Tenths,
  weeks_since_cleaning: Size,
} where diffusers.size > 0

// All that scheduling has to know about a zone.
pub data Need {
  last_cleaned: Int,  // Today is week 0, so this is in the past.
  lifetime: Int,      // The weeks from a cleaning until the zone is first below its threshold.
} where last_cleaned <= 0 and lifetime >= 1

// The week in which the zone is first below its threshold, if it's never cleaned.
pub fn Need.first_due(self) -> Int { @last_cleaned + @lifetime }

// The last week for the zone's first cleaning. An overdue zone is wanted in week 1.
pub fn Need.first_deadline(self) -> Int { max(@first_due(), 1) }

// A zone is to be kept above its threshold from week 1 through `last_week`, and no longer.
pub type Goal {
  pub readonly need: Need,
  pub last_week: Int,

  // The deadline that follows today, and a cleaning in each week up to the zone's last booked one.
  // The searches ask for these too often to go through the bookings each time.
  deadlines: List<Int>,
}

// A booked cleaning that comes in time puts a deadline off, and one that comes too late doesn't.
pub fn Goal.new(need: Need, last_week: Int, booked_weeks: [Int] = []) -> Goal {
  last_booked = booked_weeks.max() else return Goal { need, last_week, deadlines: [] }
  var deadlines = List.filled_by(last_booked + 1, week => week + need.lifetime)
  deadlines[0] = need.first_deadline()

  var next_booked = last_booked
  for week in reverse 0..last_booked {
    if next_booked <= deadlines[week] { deadlines[week] = deadlines[next_booked] }
    if booked_weeks.has(week) { next_booked = week }
  }

  Goal { need, last_week, deadlines }
}

// The last week for the zone's first cleaning, apart from its booked ones.
pub fn Goal.first_deadline(self) -> Int { @deadlines.first() else @need.first_deadline() }

// The last week for the cleaning after one in this week, apart from the booked ones.
pub fn Goal.deadline_after(self, week: Int) -> Int {
  @deadlines.get(week) else (week + @need.lifetime)
}

// The cleanings that the zone takes on top of its booked ones, if a crew is always at hand.
pub fn Goal.fewest_cleanings(self) -> Int {
  var count = 0, deadline = @first_deadline()
  while deadline <= @last_week {
    count += 1
    deadline = @deadline_after(deadline)
  }

  count
}

spec fn has_rate_from(zone: Forecast, source: RateSource) -> Bool {
  match source {
    :of_basin(rate) | :own(rate) => zone.rate == rate
    :measured(reading) => is_lowest_fit(zone.rate, zone.diffusers, reading)
  }
}

// There's a forecast for each of the basin's zones, with that zone's own settings and diffusers.
pub spec fn are_forecasts_of(forecasts: [Forecast], site: Basin) -> Bool {
  forecasts.size == site.zones.size and every index, zone in site.zones {
    forecasts[index].threshold == zone.threshold
      and forecasts[index].weeks_since_cleaning == zone.weeks_since_cleaning
      and has_rate_from(forecasts[index], zone.rate)
      and fouling.are_diffusers_of(forecasts[index].diffusers, site.grid, index)
  }
}

// Fails if a zone has a reading that no rate fits, which only its diffusers can tell.
pub fn of_each_zone(site: Basin) -> List<Forecast> {
  claim if succeeds { are_forecasts_of(result, site) }
  claim if fails {
    any index, diffusers in fouling.grow(site.grid, site.zones.size, site.seed) {
      site.zones[index].rate is :measured(reading)
        and every rate: FoulingRate { not fits(rate, diffusers, reading) }
    }
  }

  // At a reading's age, the predicted transfer is never above the reading.
  claim if succeeds {
    every index, zone in site.zones {
      if zone.rate is :measured(reading) { result[index].transfer(reading.age) <= reading.transfer }
    }
  }

  // The pattern is the one that the basin's seed grows.
  claim if succeeds {
    result.map(zone => zone.diffusers) == fouling.grow(site.grid, site.zones.size, site.seed)
  }

  // Each diffuser belongs to exactly one zone.
  claim if succeeds {
    every row in 0..site.grid.rows {
      every column in 0..site.grid.columns {
        result.sum(zone => fouling.count_at(zone.diffusers, row, column))
          == if site.grid.zone_at(row, column) is none { 0 } else { 1 }
      }
    }
  }

  var forecasts = List<Forecast>()
  for index, diffusers in fouling.grow(site.grid, site.zones.size, site.seed) {
    invariant every row in 0..site.grid.rows {
      every column in 0..site.grid.columns {
        forecasts.sum(zone => fouling.count_at(zone.diffusers, row, column))
          == if site.grid.zone_at(row, column) is some(owner) and owner < index { 1 } else { 0 }
      }
    }

    zone = site.zones[index]
    rate = rate_of(zone, diffusers)
    forecasts.push(Forecast {
      diffusers,
      rate,
      threshold: zone.threshold,
      weeks_since_cleaning: zone.weeks_since_cleaning,
    })
  }

  forecasts
}

fn rate_of(zone: Zone, diffusers: [Diffuser]) -> FoulingRate {
  require diffusers.size > 0

  match zone.rate {
    :of_basin(rate) | :own(rate) => rate
    :measured(reading) => fit(diffusers, reading) else {
      measured = "{percent(reading.transfer)} after {reading.age.with_noun("week", "weeks")}"
      fail Invalid { message: "no rate up to 100 fits the reading of zone {zone.name}, {measured}" }
    }
  }
}

// At this rate, the predicted transfer at the reading's age is at or below the reading.
spec fn fits(rate: FoulingRate, diffusers: [Diffuser], reading: Reading) -> Bool {
  diffusers.size > 0
    and 1000 - total_loss(diffusers, dose_after(rate, reading.age)).ceil_div(diffusers.size)
      <= reading.transfer
}

spec fn is_lowest_fit(rate: FoulingRate, diffusers: [Diffuser], reading: Reading) -> Bool {
  fits(rate, diffusers, reading) and every lower: FoulingRate {
    if lower < rate { not fits(lower, diffusers, reading) }
  }
}

fn fit(diffusers: [Diffuser], reading: Reading) -> FoulingRate? {
  require diffusers.size > 0
  claim match result {
    some(rate) => is_lowest_fit(rate, diffusers, reading)
    none => every rate: FoulingRate { not fits(rate, diffusers, reading) }
  }

  // This is a binary search, which works because transfer only falls with the rate.
  var too_slow: FoulingRate = 0, enough: FoulingRate = 100
  proof slower_fits_no_better(diffusers, reading, enough)
  if mean_transfer(diffusers, dose_after(enough, reading.age)) > reading.transfer { return none }
  while enough.units - too_slow.units > 1 {
    invariant too_slow < enough
    invariant fits(enough, diffusers, reading) and not fits(too_slow, diffusers, reading)

    rate = FoulingRate.units((too_slow.units + enough.units) / 2)
    if mean_transfer(diffusers, dose_after(rate, reading.age)) <= reading.transfer {
      enough = rate
    } else {
      too_slow = rate
    }
  }

  proof slower_fits_no_better(diffusers, reading, too_slow)
  enough
}

proof fn slower_fits_no_better(diffusers: [Diffuser], reading: Reading, rate: FoulingRate) {
  claim every slower: FoulingRate {
    if slower <= rate and fits(slower, diffusers, reading) { fits(rate, diffusers, reading) }
  } by {
    spec less = dose_after(slower, reading.age)
    spec more = dose_after(rate, reading.age)
    prove every diffuser in diffusers { diffuser.loss(less) <= diffuser.loss(more) }
  }
}

spec fn total_loss(diffusers: [Diffuser], dose: Dose) -> Int {
  diffusers.sum(diffuser => diffuser.loss(dose))
}

// It's rounded down, so that rounding never hides a zone that's below its threshold.
fn mean_transfer(diffusers: [Diffuser], dose: Dose) -> Tenths {
  require diffusers.size > 0

  1000 - diffusers.sum(diffuser => diffuser.loss(dose)).ceil_div(diffusers.size)
}

// The zone's transfer, `age` weeks after a cleaning, if it fouls `margin` percent faster.
pub fn Forecast.transfer(self, age: Int, margin: Margin = 0) -> Tenths {
  require age >= 0
  claim result
    == 1000 - total_loss(@diffusers, dose_after(@rate, age, margin)).ceil_div(@diffusers.size)

  mean_transfer(@diffusers, dose_after(@rate, age, margin))
}

// A zone that stays above its threshold gets a lifetime that ends after `last_week`.
pub fn Forecast.need(self, last_week: Size, margin: Margin = 0) -> Need {
  claim result.last_cleaned == -@weeks_since_cleaning
  claim every age in 0..=@weeks_since_cleaning + last_week {
    (@transfer(age, margin) < @threshold) == (age >= result.lifetime)
  }

  // This is a binary search, which works because transfer only falls with age.
  var good_age = 0, lifetime = @weeks_since_cleaning + last_week + 1
  proof clean_zone_is_whole(self, margin)
  while lifetime - good_age > 1 {
    invariant 0 <= good_age < lifetime <= @weeks_since_cleaning + last_week + 1

    age = good_age + (lifetime - good_age) / 2
    prove every other in 0..=age { @transfer(other, margin) >= @transfer(age, margin) } by {
      transfer_never_rises(self, margin, other, age)
    }

    prove every other in age..=@weeks_since_cleaning + last_week {
      @transfer(other, margin) <= @transfer(age, margin)
    } by {
      transfer_never_rises(self, margin, age, other)
    }

    if @transfer(age, margin) < @threshold { lifetime = age } else { good_age = age }
  }

  Need { last_cleaned: -@weeks_since_cleaning, lifetime }
}

pub proof fn clean_zone_is_whole(zone: Forecast, margin: Margin) {
  claim zone.transfer(0, margin) == 1000
}

pub proof fn transfer_never_rises(zone: Forecast, margin: Margin, earlier: Int, later: Int) {
  require 0 <= earlier <= later <= Int.max_value()
  claim zone.transfer(later, margin) <= zone.transfer(earlier, margin)

  spec before = dose_after(zone.rate, earlier, margin)
  spec after = dose_after(zone.rate, later, margin)
  prove every diffuser in zone.diffusers { diffuser.loss(before) <= diffuser.loss(after) }
}
