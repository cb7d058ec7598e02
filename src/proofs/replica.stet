part of replica

// Reading the crystal in the order of the atoms' sites lists the atoms, and visits each site once.
proof fn counts_match(sites: [Site], element_of: [u8], occupants: [u8]) {
  require sites.size == element_of.size == occupants.size
  claim if fills_every_site(sites)
      and every atom, site in sites { occupants.get(site) == element_of[atom] } {
    is_permutation(occupants, element_of)
  } by {
    prove sites.map(site => Int(site)).map(site => occupant_at(occupants, site)) == element_of
    prove range_list(0, sites.size).map(site => occupant_at(occupants, site)) == occupants
  }
}

spec fn occupant_at(occupants: [u8], site: Int) -> u8 { occupants.get(site) else 0 }

proof fn full_sites_are_a_crystal(alloy: Alloy, sites: [Site]) {
  require sites.size == alloy.atom_count() and fills_every_site(sites)
  claim is_crystal(alloy, atoms_at(alloy, sites))

  (numbers, cells) = (sites.map(site => Int(site)), alloy.lattice.cells)
  permutation_distinct(numbers, range_list(0, sites.size), site => site)
  prove every i in 0..sites.size {
    place_of(numbers[i], cells).is_site(cells)
      and lattice.site_of(place_of(sites[i], cells), cells) == numbers[i]
  } by {
    lattice.site_has_place(numbers[i], cells)
  }
}

// The fields are added up modulo 2^16, which loses nothing because the true sums fit.
spec fn are_congruent(a: Int, b: Int) -> Bool { (a - b).floor_mod(65_536) == 0 }

spec fn are_added(before: [Field], neighbors: [Site], change: Field, after: [Field]) -> Bool {
  after.size == before.size and every site, field in after {
    every k in 0..max_elements {
      are_congruent(field[k], before[site][k] + if_listed(neighbors, site, change[k]))
    }
  }
}

spec fn if_listed(neighbors: [Site], site: Int, amount: Int) -> Int {
  neighbors.sum(neighbor => if neighbor == site { amount } else { 0 })
}

spec fn gain(alloy: Alloy, from: Int, to: Int, element: Int) -> Int {
  crystal.bond(alloy, to, element) - crystal.bond(alloy, from, element)
}

spec fn are_traded(
  alloy: Alloy,
  before: [Field],
  a: Int,
  here: Site,
  b: Int,
  there: Site,
  after: [Field],
) -> Bool {
  neighbors = alloy.lattice.neighbors
  here < neighbors.size
    and there < neighbors.size
    and after.size == before.size
    and every site, field in after {
      every k in 0..max_elements {
        are_congruent(
          field[k],
          before[site][k]
            + if_listed(neighbors[here], site, gain(alloy, a, b, k))
            + if_listed(neighbors[there], site, gain(alloy, b, a, k)),
        )
      }
    }
}

proof fn listed_if_touching(alloy: Alloy, from: Int, to: Int, amount: Int) {
  require 0 <= from < alloy.atom_count() and 0 <= to < alloy.atom_count()

  cells = alloy.lattice.cells
  claim if_listed(alloy.lattice.neighbors[from], to, amount)
    == if place_of(to, cells).touches(place_of(from, cells), cells) { amount } else { 0 }

  lattice.listed_once_if_touching(alloy.lattice, from, to)
}

proof fn one_more_atom(
  alloy: Alloy,
  atoms: [Atom],
  count: Int,
  added: Site,
  before: [Field],
  bonds: Field,
  after: [Field],
) {
  cells = alloy.lattice.cells

  require is_crystal(alloy, atoms) and 0 <= count < atoms.size and added < atoms.size
  require atoms[count].place == place_of(added, cells)
    and are_fields_of(alloy, atoms[..count], before)
  require every k in 0..max_elements { bonds[k] == crystal.bond(alloy, atoms[count].element, k) }
  require are_added(before, alloy.lattice.neighbors[added], bonds, after)

  claim are_fields_of(alloy, atoms[..count + 1], after)
  claim crystal.energy(alloy, atoms[..count + 1])
    == crystal.energy(alloy, atoms[..count]) + before[added][atoms[count].element]

  prove every site in 0..after.size {
    every k in 0..max_elements {
      after[site][k] == crystal.field(alloy, atoms[..count + 1], place_of(site, cells), k)
    }
  } by {
    lattice.site_has_place(site, cells)
    listed_if_touching(alloy, added, site, bonds[k])
    crystal.field_of_one_more(alloy, atoms, count, place_of(site, cells), k)
    crystal.field_is_small(alloy, atoms, count + 1, place_of(site, cells), k)
  }
}

proof fn trade_is_sound(
  alloy: Alloy,
  sites: [Site],
  before: [Field],
  energy: Int,
  i: Int,
  j: Int,
  change: Int,
  after: [Field],
) {
  require are_sound(alloy, sites, before, energy) and sites.size == alloy.atom_count()
  require 0 <= i < sites.size and 0 <= j < sites.size

  (a, here, b, there) = (alloy.element_of[i], sites[i], alloy.element_of[j], sites[j])

  require are_traded(alloy, before, a, here, b, there, after)
  require change
    == before[here][b]
      - before[here][a]
      + before[there][a]
      - before[there][b]
      + if alloy.lattice.neighbors[here].has(there) {
        gain(alloy, a, b, a) - gain(alloy, a, b, b)
      } else {
        0
      }

  claim are_sound(alloy, sites.swapped(i, j), after, energy + change)

  (atoms, cells) = (atoms_at(alloy, sites), alloy.lattice.cells)
  traded = crystal.traded(atoms, i, j)
  unfold are_sound(alloy, sites, before, energy)
  crystal.trade_keeps_crystal(alloy, atoms, i, j)
  prove crystal.energy(alloy, traded) == energy + change by {
    crystal.energy_after_trade(alloy, atoms, i, j)
    prove alloy.lattice.neighbors[here].has(there)
        == atoms[i].place.touches(atoms[j].place, cells) by {
      lattice.listed_once_if_touching(alloy.lattice, here, there)
    }
  }

  prove every site in 0..after.size {
    every k in 0..max_elements {
      after[site][k] == crystal.field(alloy, traded, place_of(site, cells), k)
    }
  } by {
    lattice.site_has_place(site, cells)
    listed_if_touching(alloy, here, site, gain(alloy, a, b, k))
    listed_if_touching(alloy, there, site, gain(alloy, b, a, k))
    crystal.field_after_trade(alloy, atoms, i, j, place_of(site, cells), k)
    crystal.field_is_small(alloy, traded, traded.size, place_of(site, cells), k)
  }
}
