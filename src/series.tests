import random
import ./thermal { boltzmann }

// This keeps every value, and follows the definition word for word.
fn plain_error(values: [F64]) -> F64 {
  means = List.filled_by(10, b => {
    block = values[b * values.size / 10..(b + 1) * values.size / 10]
    block.sum() / F64(block.size)
  })

  center = means.sum() / 10.0
  (means.sum(mean => (mean - center).powi(2)) / 9.0).sqrt() / 10.0.sqrt()
}

fn is_near(found: F64, expected: F64) -> Bool { (found - expected).abs() <= 1e-6 * expected }

test "the errors are those of ten blocks, even beside a large energy" (extra: u8, seed: u64) {
  (length, kelvin, base) = (10 + Int(extra), 600.0, each(0, -300_000_000))
  var rng = random.new(seed), series = Series.new(length)
  energies = List.filled_by(length, round => base - 3 * round + rng.below(500))
  orders = List.filled_by(length, _ => Order { short_range: -rng.float(), long_range: rng.float() })
  for round in 0..length { series.add(energies[round], orders[round]) }

  mean = F64(energies.sum()) / F64(length)
  capacities = energies.map(energy => ((F64(energy) - mean) / (boltzmann * kelvin)).powi(2))
  errors = series.standard_errors(kelvin)
  expect is_near(errors.energy, plain_error(energies.map(energy => F64(energy))))
  expect is_near(errors.heat_capacity, plain_error(capacities))
  expect is_near(errors.short_range, plain_error(orders.map(order => order.short_range)))
  expect is_near(errors.long_range, plain_error(orders.map(order => order.long_range)))
}

// By hand: the mean is 1, so nine blocks have a squared deviation of 1, and the last has 81.
test "a block's heat capacity takes its deviations from the whole run's mean" {
  var series = Series.new(10)
  for round in 0..10 {
    series.add(10 * Int(round == 9), Order { short_range: 0.5, long_range: 1.0 })
  }

  errors = series.standard_errors(1.0 / boltzmann)
  expect is_near(errors.energy, 1.0) and is_near(errors.heat_capacity, 8.0)
  expect (errors.short_range, errors.long_range) == (0.0, 0.0)
}
