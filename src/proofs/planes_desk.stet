// A batch starts with a true picture of the crystal, and of each move's change.
part of planes

spec fn atom_at(spot: Spot) -> Atom {
  (odd, z) = (Int(spot) / 1024 % 2, Int(spot) / 64 % 16)
  place = Place { x: 2 * (Int(spot) % 8) + odd, y: 2 * (Int(spot) / 8 % 8) + (odd + z) % 2, z }
  Atom { element: Int(spot) / plane_bits, place }
}

spec fn spot_at(atom: Atom) -> Int {
  Place { x, y, z } = atom.place
  plane_bits * atom.element + 1024 * (x % 2) + 64 * z + 8 * (y / 2) + x / 2
}

proof fn atom_has_spot(atom: Atom, cells: FewCells) {
  require atom.place.is_site(cells) and 0 <= atom.element < max_elements
  claim 0 <= spot_at(atom) < plane_bits * max_elements and atom_at(u16(spot_at(atom))) == atom
}

spec fn is_marked(planes: [u64], spot: Spot) -> Bool {
  has(planes.get(spot / 64) else 0, spot % 64)
}

spec fn is_there(atoms: [Atom], spot: Spot) -> Bool {
  element_at(atoms, atom_at(spot).place) == atom_at(spot).element
}

// Whether each plane but the stale one has just the sites of its element.
spec fn Planes.marks(self, planes: [u64], atoms: [Atom], stale: Int) -> Bool {
  every spot: Spot {
    if spot / plane_bits < @elements and spot / plane_bits != stale {
      is_marked(planes, spot) == is_there(atoms, spot)
    }
  }
}

spec fn Planes.has_made(self, desk: Desk, deal: Deal) -> Bool {
  opaque
  deal.is_fair(@bonding)
    and deals.is_within(desk.made, deal.batch.moves)
    and @has_atoms(desk.planes, desk.spots, deal, desk.made)
    and every k in 0..batch_size {
      if has(deal.batch.moves, k) { @is_true(desk.move(k), deal, desk.made, k) }
    }
}

// The batch's own atoms are only moved at its end.
spec fn Planes.has_atoms(self, planes: [u64], spots: [Spot], deal: Deal, made: Moves) -> Bool {
  opaque
  @marks(planes, deal.after(made), deal.batch.element)
    and deal.atoms.size <= spots.size
    and every number, atom in deal.atoms {
      atom_at(spots[number])
        == if atom.element == deal.batch.element { atom } else { deal.after(made)[number] }
    }
}

// One lane of a desk.
spec data Move {
  other: u16,
  from: Spot,
  to: Spot,
  here: Place,
  there: Place,
  both: Place,
  kind: u8,
  change: u8,
  table: u8,
}

spec fn Desk.move(self, k: Lane) -> Move {
  Move {
    other: @others[k],
    from: @from[k],
    to: @to[k],
    here: place_in(@here, k),
    there: place_in(@there, k),
    both: place_in(@both, k),
    kind: @kinds[k],
    change: @changes[k],
    table: @tables[k],
  }
}

spec fn are_paired(here: Positions, there: Positions, both: [Row; 3]) -> Bool {
  opaque
  every axis in 0..3 {
    every k in 0..batch_size { both[axis][k] == pair(here[axis][k], there[axis][k]) }
  }
}

spec fn paired(here: Place, there: Place) -> Place {
  Place { x: pair(here.x, there.x), y: pair(here.y, there.y), z: pair(here.z, there.z) }
}

spec fn pair(here: Int, there: Int) -> u8 {
  (u8(here.floor_mod(256)) <<% 4) | u8(there.floor_mod(256))
}

spec fn Planes.is_true(self, move: Move, deal: Deal, made: Moves, k: Lane) -> Bool {
  opaque
  kind = deal.kind(k)
  move.other == deal.others[k]
    and move.here == deal.here(k)
    and move.there == deal.there(made, k)
    and move.both == paired(move.here, move.there)
    and atom_at(move.from) == Atom { element: kind, place: move.there }
    and atom_at(move.to) == Atom { element: kind, place: move.here }
    and move.kind == 16 * kind
    and move.table == 2 * (@elements * deal.batch.element + kind) + Int(has(made, k))
    and is_byte_of(move.change, deal.change(@bonding, made, k))
}

// It's 1 if an element's plane has this place.
spec fn mark(planes: [u64], element: Int, at: Place) -> Int {
  rows.bit(
    byte_in(planes, plane_bytes * element + 128 * (at.x % 2) + 8 * at.z + at.y / 2),
    at.x / 2,
  )
}

proof fn mark_is_right(
  tables: Planes,
  planes: [u64],
  atoms: [Atom],
  stale: Int,
  element: Int,
  place: Place,
) {
  require tables.marks(planes, atoms, stale) and 0 <= element < tables.elements and element != stale
  require place.is_site(tables.geometry.cells)
  claim mark(planes, element, place) == Int(element_at(atoms, place) == element)

  atom_has_spot(Atom { element, place }, tables.geometry.cells)
  spot = u16(spot_at(Atom { element, place }))
  marked_in_byte(planes, spot)
}

proof fn marked_in_byte(planes: [u64], spot: Spot) {
  claim rows.bit(byte_in(planes, spot / 8), spot % 8) == Int(is_marked(planes, spot))
}

proof fn ones_around(byte: u8, x: Coordinate, half: Size, cells: FewCells) {
  require x < 2 * cells
  claim ones(byte, bits_around(x, half, cells))
    == if x % 2 == half {
      rows.bit(byte, x / 2)
    } else {
      rows.bit(byte, lattice.wrapped(x - 1, cells) / 2)
        + rows.bit(byte, lattice.wrapped(x + 1, cells) / 2)
    }
}

// A line at a corner has one neighbor, and one at a side has two.
spec fn marks_on_line(planes: [u64], element: Int, place: Place, number: Int, cells: Int) -> Int {
  line = number % 4
  if place.x % 2 == number / 4 {
    return mark(planes, element, place.moved(0, line / 2 * 2 - 1, line % 2 * 2 - 1, cells))
  }

  (dy, dz) = ((2 * line + 1) / 3 - 1, (2 * line + 1) % 3 - 1)
  mark(planes, element, place.moved(-1, dy, dz, cells))
    + mark(planes, element, place.moved(1, dy, dz, cells))
}

proof fn offset_is_right(geometry: Geometry, place: Place, y: Int, z: Int) {
  require place.is_site(geometry.cells) and 0 <= y < 3 and 0 <= z < 3

  near = place.moved(0, y - 1, z - 1, geometry.cells)
  claim (geometry.y_offsets[y][place.y] | geometry.z_offsets[z][place.z]) & 127
    == 8 * near.z + near.y / 2

  prove are_offsets_at(geometry, place.y) and are_offsets_at(geometry, place.z)
  prove geometry.y_offsets[y][place.y] == near.y / 2
    and geometry.z_offsets[z][place.z] == 8 * near.z
}

proof fn line_is_right(geometry: Geometry, planes: [u64], element: Int, place: Place, number: Int) {
  (around, cells, half, line) = (geometry.around(place), geometry.cells, number / 4, number % 4)

  require place.is_site(cells) and 0 <= number < 8

  claim around.count(planes, element, number + 1)
    == around.count(planes, element, number) + marks_on_line(planes, element, place, number, cells)

  prove around.offsets[number] == geometry.offset(place, half, line)
    and around.bits[half] == geometry.x_bits[half][place.x]

  prove around.bits[half] == bits_around(place.x, half, cells)

  ones_around(
    byte_in(planes, plane_bytes * element + 128 * half + (around.offsets[number] & 127)),
    place.x,
    half,
    cells,
  )
  if place.x % 2 == half {
    offset_is_right(geometry, place, line / 2 * 2, line % 2 * 2)
  } else {
    offset_is_right(geometry, place, (2 * line + 1) / 3, (2 * line + 1) % 3)
    prove lattice.wrapped(place.x - 1, cells) % 2 == half
      and lattice.wrapped(place.x + 1, cells) % 2 == half
  }
}

proof fn count_is_right(
  tables: Planes,
  planes: [u64],
  atoms: [Atom],
  stale: Int,
  element: Int,
  place: Place,
) {
  (geometry, cells) = (tables.geometry, tables.geometry.cells)

  require is_crystal(tables.bonding.alloy, atoms) and tables.marks(planes, atoms, stale)
  require 0 <= element < tables.elements and element != stale and place.is_site(cells)

  claim geometry.count_at(planes, element, place)
    == crystal.count_around(atoms, element, place, cells)

  count_is_of_marks(geometry, planes, element, place)
  prove every near: Place {
    if near.is_site(cells) {
      mark(planes, element, near) == Int(element_at(atoms, near) == element)
    }
  } by {
    mark_is_right(tables, planes, atoms, stale, element, near)
  }

  lattice.same_sum_around(
    place,
    cells,
    near => mark(planes, element, near),
    near => Int(element_at(atoms, near) == element),
  )
  crystal.count_by_steps(atoms, element, place, cells)
}

proof fn count_is_of_marks(geometry: Geometry, planes: [u64], element: Int, place: Place) {
  require place.is_site(geometry.cells)
  claim geometry.count_at(planes, element, place)
    == place.sum_around(geometry.cells, near => mark(planes, element, near))

  line_is_right(geometry, planes, element, place, 0)
  line_is_right(geometry, planes, element, place, 1)
  line_is_right(geometry, planes, element, place, 2)
  line_is_right(geometry, planes, element, place, 3)
  line_is_right(geometry, planes, element, place, 4)
  line_is_right(geometry, planes, element, place, 5)
  line_is_right(geometry, planes, element, place, 6)
  line_is_right(geometry, planes, element, place, 7)
}

proof fn nearness_is_right(geometry: Geometry, a: u8, b: u8) {
  require a < 16 and b < 16
  claim geometry.is_near[(a -% b) & 63]
    == if lattice.is_near(a, b, geometry.cells) { 255 } else { 0 }
}

proof fn couplings_are_right(tables: Planes, a: Int, b: Int, neighbor: Int) {
  require 0 <= a < tables.elements and 0 <= b < max_elements and 0 <= neighbor < max_elements
  claim is_byte_of(tables.couplings[a][neighbor][b], tables.bonding.coupling(a, b, neighbor))
  claim is_byte_of(tables.shared_bonds[a][b], -tables.bonding.coupling(a, b, b))
}

proof fn shared_bond_is_right(tables: Planes, moves: Untried, k: Lane) {
  (here, there, kind, cells) =
    (place_in(moves.here, k), place_in(moves.there, k), moves.kinds[k], tables.geometry.cells)

  require here.is_site(cells)
    and there.is_site(cells)
    and here != there
    and moves.own < tables.elements
    and kind < max_elements

  claim is_byte_of(
    tables.shared_bond(moves, k, 3),
    -tables.bonding.pull_of(Atom { element: kind, place: there }, here, moves.own, kind),
  )

  couplings_are_right(tables, moves.own, kind, 0)
  nearness_is_right(tables.geometry, moves.here[0][k], moves.there[0][k])
  nearness_is_right(tables.geometry, moves.here[1][k], moves.there[1][k])
  nearness_is_right(tables.geometry, moves.here[2][k], moves.there[2][k])
}

proof fn first_change_is_right(tables: Planes, moves: Untried, atoms: [Atom], k: Lane, end: Int) {
  (here, there, a, b) =
    (place_in(moves.here, k), place_in(moves.there, k), moves.own, moves.kinds[k])
  (model, cells) = (tables.bonding, tables.geometry.cells)

  require is_crystal(model.alloy, atoms) and tables.marks(moves.planes, atoms, a)
  require here.is_site(cells) and there.is_site(cells) and here != there
  require a < tables.elements and b < max_elements and 0 <= end <= tables.elements

  change = model.pull(atoms, here, a, b, end)
    - model.pull(atoms, there, a, b, end)
    - model.pull_of(Atom { element: b, place: there }, here, a, b)
  claim (tables.first_change(moves, k, end) - change).floor_mod(256) == 0

  decreases end

  if end == 0 {
    shared_bond_is_right(tables, moves, k)
    bonding.pull_of_no_element(model, atoms, here, a, b)
    bonding.pull_of_no_element(model, atoms, there, a, b)
    return
  }

  first_change_is_right(tables, moves, atoms, k, end - 1)
  element_is_right(tables, moves.planes, atoms, here, a, b, end - 1)
  element_is_right(tables, moves.planes, atoms, there, a, b, end - 1)
}

proof fn element_is_right(
  tables: Planes,
  planes: [u64],
  atoms: [Atom],
  place: Place,
  a: Int,
  b: Int,
  element: Int,
) {
  model = tables.bonding

  require is_crystal(model.alloy, atoms)
    and tables.marks(planes, atoms, a)
    and place.is_site(tables.geometry.cells)
  require 0 <= a < tables.elements and 0 <= b < max_elements and 0 <= element < tables.elements

  (factor, count) =
    (tables.couplings[a][element][b], tables.geometry.count_at(planes, element, place))
  pull = model.pull(atoms, place, a, b, element + 1) - model.pull(atoms, place, a, b, element)
  claim if element == a { pull == 0 } else { (factor * count - pull).floor_mod(256) == 0 }

  bonding.pull_by_element(model, atoms, place, a, b, element)
  couplings_are_right(tables, a, b, element)
  if element != a { count_is_right(tables, planes, atoms, a, element, place) }
}

spec fn Planes.is_beginning(self, before: Desk, after: Desk, batch: Batch, moves: Untried) -> Bool {
  after.planes == before.planes == moves.planes
    and after.spots == before.spots
    and after.made == 0
    and moves.own == batch.element
    and every k in 0..batch_size { @is_begun(after.move(k), before, batch, moves, k) }
}

spec fn Planes.is_begun(
  self,
  move: Move,
  before: Desk,
  batch: Batch,
  moves: Untried,
  k: Lane,
) -> Bool {
  own = before.spots.get(batch.first_atom + k) else return false
  kind = moves.kinds[k]
  move.other == before.others[k]
    and move.from == before.from[k]
    and move.to == moved(move.from, own)
    and move.here == place_in(moves.here, k) == atom_at(own).place
    and move.there == place_in(moves.there, k) == atom_at(move.from).place
    and move.both == paired(move.here, move.there)
    and kind == move.from / plane_bits % 8
    and move.kind == 16 * kind
    and is_byte_of(move.table, 2 * (@elements * batch.element + kind))
    and is_byte_of(move.change, @first_change(moves, k, @elements))
}

proof fn beginning_is_sound(tables: Planes, before: Desk, after: Desk, deal: Deal, moves: Untried) {
  require tables.is_dealt(before, deal) and tables.is_beginning(before, after, deal.batch, moves)
  claim tables.has_made(after, deal)

  deals.none_made(deal, 0, batch_size)
  prove every k in 0..batch_size {
    if has(deal.batch.moves, k) { tables.is_true(after.move(k), deal, 0, k) }
  } by {
    begun_move_is_true(tables, after.move(k), before, deal, moves, k)
  }
}

proof fn begun_move_is_true(
  tables: Planes,
  move: Move,
  before: Desk,
  deal: Deal,
  moves: Untried,
  k: Lane,
) {
  require tables.is_dealt(before, deal)
    and has(deal.batch.moves, k)
    and tables.is_begun(move, before, deal.batch, moves, k)
  require moves.planes == before.planes and moves.own == deal.batch.element
  claim tables.is_true(move, deal, 0, k)

  deals.none_made(deal, 0, k)
  deals.one_move(deal, tables.bonding, 0, k)
  prove atom_at(move.from) == Atom { element: deal.kind(k), place: deal.there(0, k) }
    and move.here == deal.here(k)
  prove moves.kinds[k] == deal.kind(k)
  prove is_byte_of(move.change, deal.change(tables.bonding, 0, k)) by {
    first_change_is_right(tables, moves, deal.atoms, k, tables.elements)
  }

  prove tables.elements * deal.batch.element <= 56
}
