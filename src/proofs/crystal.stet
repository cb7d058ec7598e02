part of crystal

proof fn count_of_run(atoms: [Atom], element: Int, first: Int, count: Int) {
  require 0 <= first and 0 <= count
  require every number, atom in atoms {
    (atom.element == element) == (first <= number < first + count)
  }

  claim atoms.count(atom => atom.element == element) == min(max(atoms.size - first, 0), count)

  if atoms.size > 0 { count_of_run(atoms[..atoms.size - 1], element, first, count) }
}

pub proof fn site_is_filled(alloy: Alloy, atoms: [Atom], place: Place) {
  cells = alloy.lattice.cells

  require is_crystal(alloy, atoms) and place.is_site(cells)

  claim atoms.count(atom => atom.place == place) == 1

  sites = atoms.map(atom => lattice.site_of(atom.place, cells))
  prove every i in 0..atoms.size {
    0 <= sites[i] < atoms.size and place_of(sites[i], cells) == atoms[i].place
  } by {
    lattice.place_has_site(atoms[i].place, cells)
  }

  has_every_number(sites, lattice.site_of(place, cells))
}

proof fn has_every_number(numbers: [Int], wanted: Int) {
  require numbers.all_distinct(n => n) and every n in numbers { 0 <= n < numbers.size }
  require 0 <= wanted < numbers.size
  claim any n in numbers { n == wanted }

  if every n in numbers { n != wanted } {
    pigeonhole_in_range(numbers + [wanted], n => n, 0, numbers.size)
  }
}

pub proof fn trade_keeps_crystal(alloy: Alloy, atoms: [Atom], i: Int, j: Int) {
  require is_crystal(alloy, atoms)
  claim is_crystal(alloy, traded(atoms, i, j))
}

proof fn field_with(alloy: Alloy, atoms: [Atom], i: Int, new: Atom, place: Place, element: Int) {
  require 0 <= i < atoms.size
  claim field(alloy, atoms.with_item_at(i, new), place, element)
    == field(alloy, atoms, place, element)
      - bond_to(alloy, atoms[i], place, element)
      + bond_to(alloy, new, place, element)
}

pub proof fn field_of_one_more(
  alloy: Alloy,
  atoms: [Atom],
  count: Int,
  place: Place,
  element: Int,
) {
  require 0 <= count < atoms.size
  claim field(alloy, atoms[..count + 1], place, element)
    == field(alloy, atoms[..count], place, element) + bond_to(alloy, atoms[count], place, element)
}

pub proof fn field_after_trade(
  alloy: Alloy,
  atoms: [Atom],
  i: Int,
  j: Int,
  place: Place,
  element: Int,
) {
  require 0 <= i < atoms.size and 0 <= j < atoms.size

  (a, b, cells) = (atoms[i], atoms[j], alloy.lattice.cells)
  gain = bond(alloy, b.element, element) - bond(alloy, a.element, element)
  claim field(alloy, traded(atoms, i, j), place, element)
    == field(alloy, atoms, place, element)
      + (if place.touches(a.place, cells) { gain } else { 0 })
      - (if place.touches(b.place, cells) { gain } else { 0 })
}

// Replacing one atom takes away its bonds, and adds the new atom's.
proof fn energy_with(alloy: Alloy, atoms: [Atom], i: Int, new: Atom) {
  require 0 <= i < atoms.size

  after = atoms.with_item_at(i, new)
  claim energy(alloy, after) - field(alloy, after, new.place, new.element)
    == energy(alloy, atoms) - field(alloy, atoms, atoms[i].place, atoms[i].element)

  decreases atoms.size

  last = atoms.size - 1
  field_of_one_more(alloy, atoms, last, atoms[i].place, atoms[i].element)
  field_of_one_more(alloy, after, last, new.place, new.element)
  if i < last {
    energy_with(alloy, atoms[..last], i, new)
    field_with(alloy, atoms[..last], i, new, atoms[last].place, atoms[last].element)
  }
}

pub proof fn energy_after_trade(alloy: Alloy, atoms: [Atom], i: Int, j: Int) {
  require 0 <= i < atoms.size and 0 <= j < atoms.size

  (a, here, b, there) = (atoms[i].element, atoms[i].place, atoms[j].element, atoms[j].place)
  shared_bond = 2 * bond(alloy, a, b) - bond(alloy, a, a) - bond(alloy, b, b)
  claim energy(alloy, traded(atoms, i, j))
    == energy(alloy, atoms)
      + field(alloy, atoms, here, b)
      - field(alloy, atoms, here, a)
      + field(alloy, atoms, there, a)
      - field(alloy, atoms, there, b)
      + if here.touches(there, alloy.lattice.cells) { shared_bond } else { 0 }

  (first, second) = (Atom { element: a, place: there }, Atom { element: b, place: here })
  energy_with(alloy, atoms, i, first)
  energy_with(alloy, atoms.with_item_at(i, first), j, second)
  field_after_trade(alloy, atoms, i, j, here, b)
}

// There are exactly twelve atoms around each site.
pub proof fn twelve_touch(alloy: Alloy, atoms: [Atom], place: Place) {
  cells = alloy.lattice.cells

  require is_crystal(alloy, atoms) and place.is_site(cells)

  claim atoms.count(atom => place.touches(atom.place, cells)) == 12

  touching_by_steps(atoms, place, cells)
  prove every near: Place {
    if near.is_site(cells) { count_at(atoms, near) == 1 }
  } by {
    site_is_filled(alloy, atoms, near)
  }

  lattice.steps_stay_on_sites(place, cells)
}

spec fn count_at(atoms: [Atom], place: Place) -> Int { atoms.count(atom => atom.place == place) }

proof fn touching_by_steps(atoms: [Atom], place: Place, cells: Cells) {
  require place.is_site(cells) and every atom in atoms { atom.place.is_site(cells) }
  claim atoms.count(atom => place.touches(atom.place, cells))
    == place.sum_around(cells, near => count_at(atoms, near))

  if atoms.last() is some(last) {
    touching_by_steps(atoms[..atoms.size - 1], place, cells)
    lattice.one_step_if_touching(place, last.place, cells)
  }
}

pub proof fn field_is_small(alloy: Alloy, atoms: [Atom], count: Int, place: Place, element: Int) {
  require 0 <= count <= atoms.size
  require is_crystal(alloy, atoms) and place.is_site(alloy.lattice.cells)
  claim -12_000 <= field(alloy, atoms[..count], place, element) <= 12_000

  twelve_touch(alloy, atoms, place)
  field_by_count(alloy, atoms[..count], place, element)
}

proof fn field_by_count(alloy: Alloy, atoms: [Atom], place: Place, element: Int) {
  most = 1000 * atoms.count(atom => place.touches(atom.place, alloy.lattice.cells))
  claim -most <= field(alloy, atoms, place, element) <= most

  if atoms.size > 0 {
    field_by_count(alloy, atoms[..atoms.size - 1], place, element)
  }
}

pub proof fn element_at_is_found(atoms: [Atom], place: Place) {
  require atoms.all_distinct(atom => atom.place)
  claim every atom in atoms {
    if atom.place == place { element_at(atoms, place) == atom.element }
  }

  claim element_at(atoms, place) == -1 or any atom in atoms { atom.place == place }

  if atoms.size > 0 { element_at_is_found(atoms[..atoms.size - 1], place) }
}

pub proof fn sites_have_elements(alloy: Alloy, atoms: [Atom], place: Place) {
  require is_crystal(alloy, atoms)

  element = element_at(atoms, place)
  claim if place.is_site(alloy.lattice.cells) {
    0 <= element < alloy.elements.size
  } else {
    element == -1
  }

  element_at_is_found(atoms, place)
  if place.is_site(alloy.lattice.cells) { site_is_filled(alloy, atoms, place) }
}

pub proof fn element_after_trade(atoms: [Atom], i: Int, j: Int, place: Place) {
  require atoms.all_distinct(atom => atom.place) and 0 <= i < atoms.size and 0 <= j < atoms.size

  (before, after) = (element_at(atoms, place), element_at(traded(atoms, i, j), place))
  claim if place == atoms[i].place {
    before == atoms[i].element and after == atoms[j].element
  } else if place == atoms[j].place {
    before == atoms[j].element and after == atoms[i].element
  } else {
    after == before
  }

  element_at_is_found(atoms, place)
  element_at_is_found(traded(atoms, i, j), place)
}

pub proof fn count_by_steps(atoms: [Atom], element: Int, place: Place, cells: Cells) {
  require place.is_site(cells) and every atom in atoms { atom.place.is_site(cells) }
  require atoms.all_distinct(atom => atom.place) and element >= 0
  claim count_around(atoms, element, place, cells)
    == place.sum_around(cells, near => Int(element_at(atoms, near) == element))

  alike = atoms.filter(atom => atom.element == element)
  touching_by_steps(alike, place, cells)
  touching_alike(atoms, element, place, cells)
  prove every near: Place {
    count_at(alike, near) == Int(element_at(atoms, near) == element)
  } by {
    alike_at(atoms, element, near)
  }

  lattice.same_sum_around(
    place,
    cells,
    near => count_at(alike, near),
    near => Int(element_at(atoms, near) == element),
  )
}

proof fn touching_alike(atoms: [Atom], element: Int, place: Place, cells: Int) {
  claim count_around(atoms, element, place, cells)
    == atoms.filter(atom => atom.element == element).count(atom => place.touches(atom.place, cells))
}

proof fn alike_at(atoms: [Atom], element: Int, place: Place) {
  require atoms.all_distinct(atom => atom.place) and element >= 0
  claim count_at(atoms.filter(atom => atom.element == element), place)
    == Int(element_at(atoms, place) == element)

  if atoms.size > 0 { alike_at(atoms[..atoms.size - 1], element, place) }
}
