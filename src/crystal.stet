// What an arrangement of atoms is, and what its energy is. Every engine's claims use these words.
import ./alloy { Alloy, max_elements }
import ./lattice { Cells, Place, place_of }

part proofs/crystal

pub spec data Atom { element: Int, place: Place }

// Each of the alloy's atoms is there, is of its own element, and has a site to itself.
pub spec fn is_crystal(alloy: Alloy, atoms: [Atom]) -> Bool {
  atoms.size == alloy.element_of.size
    and (every number, atom in atoms {
      atom.element == alloy.element_of[number] and atom.place.is_site(alloy.lattice.cells)
    })
    and atoms.all_distinct(atom => atom.place)
}

// The sum of the bonds between every two atoms that touch, in meV.
pub spec fn energy(alloy: Alloy, atoms: [Atom]) -> Int {
  opaque
  last = atoms.last() else return 0
  earlier = atoms[..atoms.size - 1]
  energy(alloy, earlier) + field(alloy, earlier, last.place, last.element)
}

pub spec fn has_energy(alloy: Alloy, atoms: [Atom], total: Int) -> Bool {
  is_crystal(alloy, atoms) and total == energy(alloy, atoms)
}

// The energy of the bonds that an atom of this element would have at this place.
pub spec fn field(alloy: Alloy, atoms: [Atom], place: Place, element: Int) -> Int {
  opaque
  atoms.sum(atom => bond_to(alloy, atom, place, element))
}

pub spec fn bond_to(alloy: Alloy, atom: Atom, place: Place, element: Int) -> Int {
  if place.touches(atom.place, alloy.lattice.cells) {
    bond(alloy, atom.element, element)
  } else {
    0
  }
}

pub spec fn bond(alloy: Alloy, a: Int, b: Int) -> Int {
  if 0 <= a < max_elements and 0 <= b < max_elements { alloy.bonds[a][b] } else { 0 }
}

// It's -1 where there's no atom.
pub spec fn element_at(atoms: [Atom], place: Place) -> Int {
  opaque
  last = atoms.last() else return -1
  if last.place == place { last.element } else { element_at(atoms[..atoms.size - 1], place) }
}

pub spec fn count_around(atoms: [Atom], element: Int, place: Place, cells: Int) -> Int {
  opaque
  atoms.count(atom => atom.element == element and place.touches(atom.place, cells))
}

// The arrangement after two atoms have traded places.
pub spec fn traded(atoms: [Atom], i: Int, j: Int) -> [Atom] {
  a = atoms.get(i) else return atoms
  b = atoms.get(j) else return atoms
  atoms.with_item_at(i, Atom { ..a, place: b.place }).with_item_at(j, Atom { ..b, place: a.place })
}

// A crystal has exactly the alloy's count of each element, and exactly one atom on each site.
pub proof fn counts_are_exact(alloy: Alloy, atoms: [Atom]) {
  require is_crystal(alloy, atoms)
  claim every number, element in alloy.elements {
    atoms.count(atom => atom.element == number) == element.count
  } by {
    count_of_run(atoms, number, element.first_atom, element.count)
  }

  claim every place: Place {
    if place.is_site(alloy.lattice.cells) { atoms.count(atom => atom.place == place) == 1 }
  } by {
    site_is_filled(alloy, atoms, place)
  }
}
