// Temperatures, and the chances that they give to a move within a copy and to a swap between two.

pub const boltzmann = 0.08617333262  // in meV per kelvin

// Returns temperatures from coldest to hottest, each the same multiple of the one before. That
// gives even swap rates wherever the heat capacity is even.
pub fn geometric(coldest: F64, hottest: F64, count: Size) -> List<F64> {
  require count >= 2

  List.filled_by(count, i => coldest * (hottest / coldest).pow(F64(i) / F64(count - 1)))
}

// The Metropolis rule at one temperature. It's asked at every move, so in place of calling `exp`,
// it multiplies a factor for each byte of the rise in energy.
pub type Metropolis { low_byte: [F64; 256], high_byte: [F64; 256] }

pub fn Metropolis.new(kelvin: F64) -> Metropolis {
  var low_byte = [0.0; 256], high_byte = [0.0; 256]
  for byte in 0..256 {
    low_byte[byte] = (F64(-byte) / (boltzmann * kelvin)).exp()
    high_byte[byte] = (F64(-256 * byte) / (boltzmann * kelvin)).exp()
  }

  Metropolis { low_byte, high_byte }
}

// The chance of accepting a move that changes the energy by this many meV.
pub inline fn Metropolis.chance(self, change: Int) -> F64 {
  rise = u16(max(change, 0))
  @low_byte[rise & 255] * @high_byte[rise >> 8]
}

// What a copy brings to a meeting. `draw` is a random number from 0 to 1 from the copy's own
// generator, so that nothing depends on which thread holds the meeting, or when.
pub data Offer { kelvin: F64, energy: Int, draw: F64 }

pub fn accepts_swap(colder: Offer, hotter: Offer) -> Bool {
  // No draw, and no rounding of a float, can refuse the colder temperature a lower energy.
  claim if hotter.energy <= colder.energy { result }

  if hotter.energy <= colder.energy { return true }
  gap = (1.0 / colder.kelvin - 1.0 / hotter.kelvin) / boltzmann
  colder.draw < (gap * (F64(colder.energy) - F64(hotter.energy))).exp()
}
