// Running averages of what's measured at one temperature.
import ./order { Order }
import ./thermal { boltzmann }

// A sum of floats depends on their order, so samples have to be added in the order of their rounds.
pub type Tally {
  pub readonly samples: Size = 0,
  pub readonly energy: F64 = 0.0,
  pub readonly short_range: F64 = 0.0,
  pub readonly long_range: F64 = 0.0,
  squared_deviations: F64 = 0.0,
}

pub Tally is Equal

pub fn Tally.new() -> Tally { Tally {} }

// This is Welford's method, which keeps a small variance accurate beside a large mean.
pub fn Tally.add(edit self, energy: Int, order: Order) {
  @samples += 1
  weight = 1.0 / F64(@samples)
  deviation = F64(energy) - @energy
  @energy += weight * deviation
  @squared_deviations += deviation * (F64(energy) - @energy)
  @short_range += weight * (order.short_range - @short_range)
  @long_range += weight * (order.long_range - @long_range)
}

// Of the whole crystal, in units of Boltzmann's constant.
pub fn Tally.heat_capacity(self, kelvin: F64) -> F64 {
  require @samples > 0

  @squared_deviations / F64(@samples) / (boltzmann * kelvin).powi(2)
}

// Of the whole crystal, like the tally's own.
pub data Averages { energy: F64, heat_capacity: F64, short_range: F64, long_range: F64 }

// Covers just the samples that have been added since the tally was `start`. The heat capacity takes
// its deviations from `mean_energy`.
pub fn Tally.averages_since(self, start: Tally, kelvin: F64, mean_energy: F64) -> Averages {
  require start.samples < @samples

  variance = @mean_since(start, tally => {
    tally.squared_deviations + F64(tally.samples) * (tally.energy - mean_energy).powi(2)
  })

  Averages {
    energy: @mean_since(start, tally => F64(tally.samples) * tally.energy),
    heat_capacity: variance / (boltzmann * kelvin).powi(2),
    short_range: @mean_since(start, tally => F64(tally.samples) * tally.short_range),
    long_range: @mean_since(start, tally => F64(tally.samples) * tally.long_range),
  }
}

fn Tally.mean_since(self, start: Tally, total: fn(Tally) -> F64) -> F64 {
  (total(self) - total(start)) / F64(@samples - start.samples)
}

test "it gives the means, and a small variance beside a large energy" {
  var tally = Tally.new()
  tally.add(-300_000_002, Order { short_range: -0.25, long_range: 1.0 })
  tally.add(-299_999_998, Order { short_range: 0.75, long_range: 0.5 })
  expect (tally.energy, tally.short_range, tally.long_range) == (-3e8, 0.25, 0.75)
  expect tally.heat_capacity(4.0 / boltzmann).to_fixed(9) == "0.250000000"
}
