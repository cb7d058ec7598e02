import ./models { plain_energy, pt2coni }

// The plain version of a sweep makes each trade, adds up every bond again, and may then undo it.
fn plain_sweep(alloy: Alloy, edit sites: [Site], edit rng: random.Rng, kelvin: F64) {
  atoms = List.filled_by(sites.size, atom => atom)
  for atom in atoms {
    unlike = atoms.filter(other => alloy.element_of[other] != alloy.element_of[atom])
    other = unlike[rng.below(unlike.size)]
    before = plain_energy(alloy, elements_by_site(alloy, sites))
    sites.swap(atom, other)
    rise = plain_energy(alloy, elements_by_site(alloy, sites)) - before
    if rng.float() >= (F64(-rise) / (thermal.boltzmann * kelvin)).exp() { sites.swap(atom, other) }
  }
}

fn expect_plain_sweeps(alloy: Alloy, seed: u64, kelvin: F64, sweeps: Int) {
  var replica = Replica.new(alloy, seed, 0)
  var sites = copy replica.sites, rng = copy replica.rng
  metropolis = Metropolis.new(kelvin)
  for _ in 0..sweeps {
    replica.sweep(alloy, metropolis)
    plain_sweep(alloy, edit sites, edit rng, kelvin)
    expect replica.sites == sites

    occupants = elements_by_site(alloy, replica.sites)
    expect replica.energy == plain_energy(alloy, occupants)
    for number, element in alloy.elements {
      expect occupants.count(occupant => occupant == number) == element.count
    }
  }
}

test "a sweep makes plain_sweep's moves, and keeps each count" (seed: u64, kelvin: u16) {
  expect_plain_sweeps(pt2coni(2, :all_different), seed, F64(kelvin) + 1.0, sweeps: 2)
}

test "a sweep makes plain_sweep's moves on 3 cells" {
  expect_plain_sweeps(pt2coni(3, :all_different), 1, 700.0, sweeps: 3)
}

test "a sweep makes plain_sweep's moves with the most elements and the strongest bonds" {
  names = ["A", "B", "C", "D", "E", "F", "G", "H"][..each(2, 8)].map(name => "{name}")
  sign: i16 = each(-1, 1)
  var bonds = List<(Text, alloy.BondEnergy)>()
  for i, a in names {
    for b in names[i..] {
      bonds.push(("{a}-{b}", sign * if a == b { 1000 } else { -1000 }))
    }
  }

  strongest = Alloy.new(2, names.map(name => (name, 1)), bonds)
  expect_plain_sweeps(strongest, 1, each(1.0, 50_000.0), sweeps: 5)
}

test "copies and seeds start differently" {
  first = Replica.new(pt2coni(2, :all_different), 1, 0).sites
  expect first != Replica.new(pt2coni(2, :all_different), 1, 1).sites
  expect first != Replica.new(pt2coni(2, :all_different), 2, 0).sites
}
