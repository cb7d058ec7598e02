// A trade's change in energy as the kernels count it: in quanta, from the neighbors of two sites.
// This is only for claims.
import ./alloy { Alloy }
import ./crystal { Atom, bond, is_crystal, traded }
import ./lattice { Cells, Place }
import ./quanta { Quanta }

pub spec data Bonding { alloy: Alloy, quanta: Quanta }

pub spec fn Bonding.cells(self) -> Cells { @alloy.lattice.cells }

pub spec fn Bonding.is_element(self, element: Int) -> Bool { 0 <= element < @alloy.elements.size }

pub spec fn Bonding.is_exact(self) -> Bool {
  opaque
  @quanta.suit(@alloy)
}

pub spec fn Bonding.coupling(self, a: Int, b: Int, neighbor: Int) -> Int {
  opaque

  claim if neighbor == a { result == 0 }

  if @is_element(a) and @is_element(b) and @is_element(neighbor) {
    @quanta.coupling(@alloy, a, b, neighbor)
  } else {
    0
  }
}

// What a place's neighbors, of the first `elements` elements, add to replacing an `a` with a `b`.
pub spec fn Bonding.pull(self, atoms: [Atom], place: Place, a: Int, b: Int, elements: Int) -> Int {
  opaque
  atoms.sum(atom => if atom.element < elements { @pull_of(atom, place, a, b) } else { 0 })
}

pub spec fn Bonding.pull_of(self, atom: Atom, place: Place, a: Int, b: Int) -> Int {
  if place.touches(atom.place, @cells()) { @coupling(a, b, atom.element) } else { 0 }
}

pub spec fn Bonding.change(self, atoms: [Atom], own: Atom, other: Atom) -> Int {
  (a, b, all) = (own.element, other.element, @alloy.elements.size)
  @pull(atoms, own.place, a, b, all)
    - @pull(atoms, other.place, a, b, all)
    - @pull_of(other, own.place, a, b)
}

// That's the true change, and it fits in a signed byte.
pub proof fn change_is_true(bonding: Bonding, atoms: [Atom], i: Int, j: Int) {
  alloy = bonding.alloy

  require bonding.is_exact()
    and is_crystal(alloy, atoms)
    and 0 <= i < atoms.size
    and 0 <= j < atoms.size

  (own, other) = (atoms[i], atoms[j])
  change = bonding.change(atoms, own, other)
  claim crystal.energy(alloy, traded(atoms, i, j))
      == crystal.energy(alloy, atoms) + bonding.quanta.size * change by {
    crystal.energy_after_trade(alloy, atoms, i, j)
    pull_is_a_difference(bonding, atoms, own.place, own.element, other.element)
    pull_is_a_difference(bonding, atoms, other.place, own.element, other.element)
    coupling_is_exact(bonding, own.element, other.element, other.element, 0)
    crystal.twelve_touch(alloy, atoms, own.place)
    crystal.twelve_touch(alloy, atoms, other.place)
  }

  claim -127 <= change <= 127 by {
    pull_is_narrow(bonding, atoms, j, own.place, own.element, other.element)
    pull_is_narrow(bonding, atoms, i, other.place, own.element, other.element)
    crystal.twelve_touch(alloy, atoms, own.place)
    crystal.twelve_touch(alloy, atoms, other.place)
  }
}

proof fn coupling_is_exact(bonding: Bonding, a: Int, b: Int, n: Int, other: Int) {
  require bonding.is_exact() and bonding.is_element(a) and bonding.is_element(b)
  require bonding.is_element(n) and bonding.is_element(other)

  alloy = bonding.alloy
  claim bonding.quanta.size * bonding.coupling(a, b, n)
    == bond(alloy, n, b) - bond(alloy, n, a) - bond(alloy, a, b) + bond(alloy, a, a)
  claim bonding.coupling(a, b, n) - bonding.coupling(a, b, other) <= 10
}

proof fn pull_is_a_difference(bonding: Bonding, atoms: [Atom], place: Place, a: Int, b: Int) {
  require bonding.is_exact() and bonding.is_element(a) and bonding.is_element(b)
  require every atom in atoms { bonding.is_element(atom.element) }

  (alloy, touching) =
    (bonding.alloy, atoms.count(atom => place.touches(atom.place, bonding.cells())))
  claim crystal.field(alloy, atoms, place, b) - crystal.field(alloy, atoms, place, a)
    == bonding.quanta.size * bonding.pull(atoms, place, a, b, alloy.elements.size)
      + touching * (bond(alloy, a, b) - bond(alloy, a, a))

  if atoms.last() is some(last) {
    pull_is_a_difference(bonding, atoms[..atoms.size - 1], place, a, b)
    coupling_is_exact(bonding, a, b, last.element, a)
    crystal.field_of_one_more(alloy, atoms, atoms.size - 1, place, a)
    crystal.field_of_one_more(alloy, atoms, atoms.size - 1, place, b)
    pull_of_last(bonding, atoms, place, a, b, alloy.elements.size)
  }
}

proof fn pull_of_last(
  bonding: Bonding,
  atoms: [Atom],
  place: Place,
  a: Int,
  b: Int,
  elements: Int,
) {
  require atoms.size > 0

  last = atoms[atoms.size - 1]
  claim bonding.pull(atoms, place, a, b, elements)
    == bonding.pull(atoms[..atoms.size - 1], place, a, b, elements)
      + if last.element < elements { bonding.pull_of(last, place, a, b) } else { 0 }
}

// The neighbor with the lowest coupling, among the elements up to `last`.
spec fn Bonding.weakest(self, a: Int, b: Int, last: Int) -> Int {
  claim 0 <= result <= max(last, 0)
  claim every n in 0..last + 1 { @coupling(a, b, result) <= @coupling(a, b, n) }

  if last <= 0 { return 0 }
  earlier = @weakest(a, b, last - 1)
  if @coupling(a, b, last) < @coupling(a, b, earlier) { last } else { earlier }
}

// Leaving one atom out, each other neighbor adds the lowest coupling, and at most 10 more.
proof fn pull_is_narrow(
  bonding: Bonding,
  atoms: [Atom],
  left_out: Int,
  place: Place,
  a: Int,
  b: Int,
) {
  require bonding.is_exact() and bonding.is_element(a) and bonding.is_element(b)
  require every atom in atoms { bonding.is_element(atom.element) }

  (all, cells) = (bonding.alloy.elements.size, bonding.cells())
  skipped = atoms.get(left_out) else Atom { element: a, place }
  touching =
    atoms.count(atom => place.touches(atom.place, cells)) - Int(place.touches(skipped.place, cells))
  rest = bonding.pull(atoms, place, a, b, all) - bonding.pull_of(skipped, place, a, b)
  claim 0
    <= rest - touching * bonding.coupling(a, b, bonding.weakest(a, b, all - 1))
    <= 10 * touching

  decreases atoms.size

  if atoms.last() is some(last) {
    pull_is_narrow(bonding, atoms[..atoms.size - 1], left_out, place, a, b)
    coupling_is_exact(bonding, a, b, last.element, bonding.weakest(a, b, all - 1))
    pull_of_last(bonding, atoms, place, a, b, all)
  }
}

pub proof fn pull_by_element(
  bonding: Bonding,
  atoms: [Atom],
  place: Place,
  a: Int,
  b: Int,
  element: Int,
) {
  claim bonding.pull(atoms, place, a, b, element + 1)
    == bonding.pull(atoms, place, a, b, element)
      + bonding.coupling(a, b, element) * crystal.count_around(
        atoms,
        element,
        place,
        bonding.cells(),
      )
  decreases atoms.size

  if atoms.last() is some(last) {
    earlier = atoms[..atoms.size - 1]
    pull_by_element(bonding, earlier, place, a, b, element)
    pull_of_last(bonding, atoms, place, a, b, element)
  }
}

pub proof fn pull_of_no_element(bonding: Bonding, atoms: [Atom], place: Place, a: Int, b: Int) {
  require is_crystal(bonding.alloy, atoms)
  claim bonding.pull(atoms, place, a, b, 0) == 0
}

// Atom `i` is an `a`, so only the other one's move counts.
pub proof fn pull_after_trade(
  bonding: Bonding,
  atoms: [Atom],
  i: Int,
  j: Int,
  place: Place,
  b: Int,
) {
  require 0 <= i < atoms.size and 0 <= j < atoms.size and bonding.is_element(atoms[j].element)

  (a, all) = (atoms[i].element, bonding.alloy.elements.size)
  claim bonding.pull(traded(atoms, i, j), place, a, b, all)
    == bonding.pull(atoms, place, a, b, all)
      + bonding.pull_of(Atom { ..atoms[j], place: atoms[i].place }, place, a, b)
      - bonding.pull_of(atoms[j], place, a, b)
}
