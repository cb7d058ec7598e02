// Sample alloys, and slow, obvious versions of the physics, for the other tests to compare with.
import ./alloy { Alloy }

pub fn pt3co(cells: Int) -> Alloy { Alloy.new(cells, [("Pt", 3), ("Co", 1)], [("Pt-Co", -60)]) }

// No two of its bonds are the same, so that using the wrong one shows.
pub fn ternary(cells: Int) -> Alloy {
  Alloy.new(
    cells,
    [("Pt", 2), ("Co", 1), ("Ni", 1)],
    [("Pt-Pt", -7), ("Pt-Co", -60), ("Pt-Ni", -31), ("Co-Co", 13), ("Co-Ni", 22), ("Ni-Ni", -3)],
  )
}

pub fn plain_energy(alloy: Alloy, occupants: [u8]) -> Int {
  var twice = 0
  for site, around in alloy.lattice.neighbors {
    for neighbor in around { twice += alloy.bonds[occupants[site]][occupants[neighbor]] }
  }

  twice / 2
}
