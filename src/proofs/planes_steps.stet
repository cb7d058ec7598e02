// Making a move or taking it back keeps the desk's picture true.
part of planes

spec fn Planes.relations_to(self, both: Place, place: Place, axes: Int) -> u8 {
  if not (0 < axes <= 3) { return 255 }
  (made, later) = if axes == 1 {
    (both.x, place.x)
  } else if axes == 2 {
    (both.y, place.y)
  } else {
    (both.z, place.z)
  }

  @relations_to(both, place, axes - 1)
    & @geometry.relations[made.floor_mod(256)][later.floor_mod(16)]
}

spec fn Planes.related(self, both: Place, here: Place, there: Place) -> u8 {
  opaque
  (@relations_to(both, here, 3) & here_bits) | (@relations_to(both, there, 3) & ~here_bits)
}

spec fn flags(at_here: Bool, at_there: Bool, near_here: Bool, near_there: Bool) -> u8 {
  (if at_here { u8(there_at_here) } else { 0 })
    | (if at_there { u8(there_at_there) } else { 0 })
    | (if near_here { u8(here_near_here | there_near_here) } else { 0 })
    | (if near_there { u8(here_near_there | there_near_there) } else { 0 })
}

proof fn relation_on_axis(tables: Planes, here: Coordinate, there: Coordinate, later: Coordinate) {
  cells = tables.geometry.cells
  claim tables.geometry.relations[pair(here, there)][later] == flags(
    later == here,
    later == there,
    lattice.is_near(here, later, cells),
    lattice.is_near(there, later, cells),
  )
}

proof fn relations_are_right(tables: Planes, to: Place, from: Place, place: Place) {
  cells = tables.geometry.cells

  require to.is_site(cells) and from.is_site(cells) and place.is_site(cells)

  claim tables.relations_to(paired(to, from), place, 3) == flags(
    place == to,
    place == from,
    place == to or to.touches(place, cells),
    place == from or from.touches(place, cells),
  )

  relation_on_axis(tables, to.x, from.x, place.x)
  relation_on_axis(tables, to.y, from.y, place.y)
  relation_on_axis(tables, to.z, from.z, place.z)
}

proof fn related_is_right(tables: Planes, to: Place, from: Place, here: Place, there: Place) {
  (bits, cells) = (tables.related(paired(to, from), here, there), tables.geometry.cells)

  require to.is_site(cells) and from.is_site(cells) and here.is_site(cells) and there.is_site(cells)

  claim (bits >= there_at_here) == (there == to or there == from)
  claim if bits < there_at_here and here != to and here != from {
    bits < 16 and neighbors_gained(bits) == deals.neighbors_gained(from, to, here, there, cells)
  }

  unfold tables.related(paired(to, from), here, there)
  relations_are_right(tables, to, from, here)
  relations_are_right(tables, to, from, there)
}

// What toggling a move does to a later one.
spec fn Planes.corrected(self, later: Move, toggled: Move, is_made: Bool) -> Move {
  bits = @related(toggled.both, later.here, later.there)
  if bits < there_at_here {
    table = @corrections.get(toggled.table) else return later
    return Move { ..later, change: later.change +% table[(later.kind | bits) & 127] }
  }

  own = if is_made { 0 -% toggled.change } else { toggled.change }
  Move { ..later.following(toggled, is_made), change: later.change +% own }
}

spec fn Move.following(self, leader: Move, is_made: Bool) -> Move {
  (from, there) = if is_made { (leader.to, leader.here) } else { (leader.from, leader.there) }
  Move { ..self, from, there, both: paired(@here, there) }
}

proof fn correction_is_right(
  tables: Planes,
  number: u8,
  kind: u8,
  bits: u8,
  a: Int,
  b: Int,
  neighbor: Int,
  was_made: Bool,
) {
  elements = tables.elements

  require 0 <= a < elements and 0 <= b < elements and 0 <= neighbor < elements and bits < 16
  require number == 2 * (elements * a + neighbor) + Int(was_made) and kind == 16 * b

  gain = tables.bonding.coupling(a, b, neighbor) * neighbors_gained(bits)
  claim number < tables.corrections.size
    and is_byte_of(
      tables.corrections[number][(kind | bits) & 127],
      if was_made { -gain } else { gain },
    )

  prove number < 2 * elements * elements
    and number / 2 / elements == a
    and number / 2 % elements == neighbor

  prove (kind | bits) & 127 == 16 * b + bits
  unfold are_corrections(tables.corrections, tables.bonding)
}

proof fn corrected_is_true(
  tables: Planes,
  deal: Deal,
  made: Moves,
  lane: Lane,
  now: Moves,
  k: Lane,
  toggled: Move,
  later: Move,
) {
  require deal.is_fair(tables.bonding)
    and deal.toggles(made, lane, now)
    and has(deal.batch.moves, k)
    and k > lane
  require tables.is_true(toggled, deal, made, lane) and tables.is_true(later, deal, made, k)
  require deal.others[k] != deal.others[lane] or deals.is_last(made, lane)

  after = tables.corrected(later, toggled, has(now, lane))
  claim tables.is_true(after, deal, now, k)

  (model, bits) = (tables.bonding, tables.related(toggled.both, later.here, later.there))
  rise = deal.change(model, now, k) - deal.change(model, made, k)
  deals.toggling(deal, model, made, lane, now, k)
  related_is_right(tables, toggled.here, toggled.there, later.here, later.there)
  prove is_byte_of(after.change, later.change + rise) by {
    if bits < there_at_here {
      correction_is_right(
        tables,
        toggled.table,
        later.kind,
        bits,
        deal.batch.element,
        deal.kind(k),
        deal.kind(lane),
        has(made, lane),
      )
    }
  }
}

proof fn earlier_is_true(
  tables: Planes,
  deal: Deal,
  made: Moves,
  lane: Lane,
  now: Moves,
  k: Lane,
  move: Move,
) {
  require deal.is_fair(tables.bonding)
    and deal.toggles(made, lane, now)
    and has(deal.batch.moves, k)
    and k <= lane
  require tables.is_true(move, deal, made, k)
  claim tables.is_true(
    if k == lane { Move { ..move, table: move.table ^ 1 } } else { move },
    deal,
    now,
    k,
  )

  deals.toggling(deal, tables.bonding, made, lane, now, k)
  prove move.table ^ 1 == move.table + 1 - 2 * (move.table % 2)
}

spec fn has_toggled_atom(before: Desk, planes: [u64], spots: [Spot], lane: Lane) -> Bool {
  (other, from, to) = (before.others[lane], before.from[lane], before.to[lane])
  other < before.spots.size
    and spots == before.spots.with_item_at(other, before.spots[other] ^ (from ^ to))
    and planes == flipped(flipped(before.planes, from), to)
}

spec fn flipped(planes: [u64], spot: Spot) -> [u64] {
  word = planes.get(spot / 64) else return planes
  planes.with_item_at(spot / 64, word ^ (u64(1) <<% (spot % 64)))
}

proof fn one_flip(planes: [u64], flip: Spot, spot: Spot) {
  require flip / 64 < planes.size
  claim is_marked(flipped(planes, flip), spot) == (is_marked(planes, spot) != (spot == flip))
}

proof fn spots_differ(a: Spot, b: Spot) { claim (atom_at(a) == atom_at(b)) == (a == b) }

proof fn marks_after_trade(
  tables: Planes,
  planes: [u64],
  atoms: [Atom],
  own: Int,
  other: Int,
  from: Spot,
  to: Spot,
) {
  require is_crystal(tables.bonding.alloy, atoms)
    and 0 <= own < atoms.size
    and 0 <= other < atoms.size

  (was, will_be) = (atoms[other], Atom { ..atoms[other], place: atoms[own].place })

  require (atom_at(from) == was and atom_at(to) == will_be)
    or (atom_at(to) == was and atom_at(from) == will_be)
  require planes.size == plane_words * max_elements
    and atoms[own].element != was.element
    and tables.marks(planes, atoms, atoms[own].element)

  (after, traded) = (flipped(flipped(planes, from), to), crystal.traded(atoms, own, other))
  claim tables.marks(after, traded, atoms[own].element)

  prove every spot: Spot {
    if spot / plane_bits < tables.elements and spot / plane_bits != atoms[own].element {
      is_marked(after, spot) == is_there(traded, spot)
    }
  } by {
    prove is_marked(after, spot)
        == (is_marked(planes, spot) != ((spot == to) != (spot == from))) by {
      one_flip(planes, from, spot)
    }

    spots_differ(spot, from)
    spots_differ(spot, to)
    crystal.element_after_trade(atoms, own, other, atom_at(spot).place)
  }
}

proof fn atom_is_toggled(tables: Planes, before: Desk, after: Desk, deal: Deal, lane: Lane) {
  require deal.is_fair(tables.bonding) and deal.toggles(before.made, lane, after.made)
  require tables.has_atoms(before.planes, before.spots, deal, before.made)
    and tables.is_true(before.move(lane), deal, before.made, lane)
  require has_toggled_atom(before, after.planes, after.spots, lane)
  claim tables.has_atoms(after.planes, after.spots, deal, after.made)

  (other, from, to) = (deal.others[lane], before.from[lane], before.to[lane])
  deals.toggling_is_a_trade(deal, tables.bonding, before.made, lane, after.made)
  marks_after_trade(
    tables,
    before.planes,
    deal.after(before.made),
    deal.batch.first_atom + lane,
    other,
    from,
    to,
  )
  prove atom_at(after.spots[other]) == deal.after(after.made)[other] by {
    spots_differ(before.spots[other], from)
    spots_differ(before.spots[other], to)
    prove atom_at(before.spots[other]) == deal.after(before.made)[other]
    prove from ^ (from ^ to) == to and to ^ (from ^ to) == from
  }
}

spec fn Planes.is_toggled(self, before: Desk, after: Desk, moves: Moves, lane: Lane) -> Bool {
  after.made == before.made ^ (u64(1) <<% lane)
    and has_toggled_atom(before, after.planes, after.spots, lane)
    and every k in 0..batch_size { after.move(k) == @move_after(before, moves, lane, k) }
}

spec fn Planes.move_after(self, before: Desk, moves: Moves, lane: Lane, k: Lane) -> Move {
  move = before.move(k)
  if k == lane { return Move { ..move, table: move.table ^ 1 } }
  if k > lane and has(moves, k) {
    @corrected(move, before.move(lane), not has(before.made, lane))
  } else {
    move
  }
}

spec fn Planes.sees_no_sharer(self, desk: Desk, moves: Moves, lane: Lane) -> Bool {
  every k in lane + 1..batch_size {
    if has(moves, k) {
      @related(desk.move(lane).both, desk.move(k).here, desk.move(k).there) < there_at_here
    }
  }
}

proof fn there_is_no_sharer(tables: Planes, desk: Desk, deal: Deal, lane: Lane) {
  require tables.has_made(desk, deal)
    and has(deal.batch.moves, lane)
    and tables.sees_no_sharer(desk, deal.batch.moves, lane)
  claim every k in lane + 1..batch_size {
    if has(deal.batch.moves, k) { deal.others[k] != deal.others[lane] }
  }

  (made, to, from) = (desk.made, deal.here(lane), deal.there(desk.made, lane))
  deals.one_move(deal, tables.bonding, made, lane)
  prove every k in lane + 1..batch_size {
    if has(deal.batch.moves, k) { deal.there(made, k) != to and deal.there(made, k) != from }
  } by {
    related_is_right(tables, to, from, deal.here(k), deal.there(made, k))
  }

  deals.has_no_sharer(deal, tables.bonding, made, lane, batch_size)
}

proof fn toggle_is_sound(tables: Planes, before: Desk, after: Desk, deal: Deal, lane: Lane) {
  moves = deal.batch.moves

  require tables.has_made(before, deal)
    and has(moves, lane)
    and tables.is_toggled(before, after, moves, lane)
  require deals.is_last(before.made, lane) or tables.sees_no_sharer(before, moves, lane)

  claim tables.has_made(after, deal)

  if not deals.is_last(before.made, lane) { there_is_no_sharer(tables, before, deal, lane) }
  atom_is_toggled(tables, before, after, deal, lane)
  prove every k in 0..batch_size {
    if has(moves, k) { tables.is_true(after.move(k), deal, after.made, k) }
  } by {
    if k > lane {
      corrected_is_true(
        tables,
        deal,
        before.made,
        lane,
        after.made,
        k,
        before.move(lane),
        before.move(k),
      )
    } else {
      earlier_is_true(tables, deal, before.made, lane, after.made, k, before.move(k))
    }
  }
}

// Whether `after` has a true picture of any batch that `before` had one of.
spec fn Planes.stays_true(self, before: Desk, after: Desk, batch: Batch) -> Bool {
  every deal: Deal {
    if deal.batch == batch and @has_made(before, deal) { @has_made(after, deal) }
  }
}

proof fn toggle_stays_true(tables: Planes, before: Desk, after: Desk, batch: Batch, lane: Lane) {
  require has(batch.moves, lane) and tables.is_toggled(before, after, batch.moves, lane)
  require deals.is_last(before.made, lane) or tables.sees_no_sharer(before, batch.moves, lane)
  claim tables.stays_true(before, after, batch)

  prove every deal: Deal {
    if deal.batch == batch and tables.has_made(before, deal) { tables.has_made(after, deal) }
  } by {
    toggle_is_sound(tables, before, after, deal, lane)
  }
}

// The desk as it would be if a step that has these moves left wrote back what it has done.
spec fn Desk.midway(self, changes: Row, left: Moves) -> Desk {
  Desk { ..self, changes, made: @made ^ (@pending ^ left) }
}
