test "temperatures rise by a fixed ratio, from one end to the other" {
  expect geometric(100.0, 800.0, 4).map(kelvin => kelvin.to_fixed(6))
    == ["100.000000", "200.000000", "400.000000", "800.000000"]
}

test "Metropolis's tables agree with exp" {
  kelvin = each(1.0, 300.0, 1e6)
  metropolis = Metropolis.new(kelvin)
  for rise in 0..65_536 by 37 {
    expected = (-F64(rise) / (boltzmann * kelvin)).exp()
    expect (metropolis.chance(rise) - expected).abs() <= 1e-12 * expected + 1e-300
    expect metropolis.chance(-rise) == 1.0
  }
}

// By hand: exp(-100 * (1/500 - 1/1000) / 0.0861733) is 0.31335.
test "an uphill swap is accepted with its Boltzmann chance" {
  hotter = Offer { kelvin: 1000.0, energy: -900, draw: each(0.0, 0.99) }
  expect accepts_swap(Offer { kelvin: 500.0, energy: -1000, draw: 0.3133 }, hotter)
  expect not accepts_swap(Offer { kelvin: 500.0, energy: -1000, draw: 0.3134 }, hotter)
}

test "a swap between equal energies is accepted, even with the worst draw" {
  offer = Offer { kelvin: 500.0, energy: 7, draw: 1.0 }
  expect accepts_swap(offer, Offer { ..offer, kelvin: 1000.0 })
}
