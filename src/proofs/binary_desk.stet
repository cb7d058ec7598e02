// The desk keeps a true picture of the crystal, and of each move's change, through a whole batch.
part of binary

// Whether the lines have just the sites of this element.
spec fn marks(lines: [u8], atoms: [Atom], element: Int) -> Bool {
  lines.size >= batch_size and every spot: Spot {
    is_marked(lines, spot) == (element_at(atoms, place_at(spot)) == element)
  }
}

spec fn is_marked(lines: [u8], spot: Spot) -> Bool {
  bit(lines.get(spot % 64) else 0, 4 + spot / 64) == 1
}

spec fn has_atoms(crystal: [u8], atoms: [Atom]) -> Bool {
  crystal.size >= batch_size + atoms.size
    and marks(crystal, atoms, 1)
    and every number, atom in atoms { place_at(crystal[batch_size + number]) == atom.place }
}

proof fn one_more_packed(
  before: [u8],
  after: [u8],
  atoms: [Atom],
  count: Int,
  spot: Spot,
  element: u8,
) {
  require 0 <= count < atoms.size and atoms.all_distinct(atom => atom.place) and element < 2
  require atoms[count] == Atom { element, place: place_at(spot) }
    and has_atoms(before, atoms[..count])
  require batch_size + count < before.size
  require after
    == before
      .with_item_at(spot % 64, before[spot % 64] | (element <<% (4 + spot / 64)))
      .with_item_at(batch_size + count, spot)
  claim has_atoms(after, atoms[..count + 1])
}

spec fn Binary.accepts(self, change: u8, allowed: u8, lane: rows.Lane) -> Bool {
  opaque
  (i8.wrap(change) <= i8.wrap(allowed)) != has(@reversed, lane)
}

spec fn Binary.is_in_order(self, desk: Desk, batch: Batch, made: Moves) -> Bool {
  every k in 0..batch_size {
    if has(desk.pending, k) {
      has(batch.moves, k)
        and @accepts(desk.changes[k], desk.allowed[k], k)
        and deals.is_last(made, k)
    }
  }
}

// The batch's own atoms are only moved at its end.
spec fn Desk.has_spots(self, deal: Deal, made: Moves) -> Bool {
  deal.atoms.size <= max_atoms and every number, atom in deal.atoms {
    if atom.element != deal.batch.element {
      place_at(@spots[number]) == deal.after(made)[number].place
    } else {
      number == deal.batch.first_atom or place_at(@spots[number]) == atom.place
    }
  }
}

spec fn Binary.has_move(self, desk: Desk, deal: Deal, made: Moves, k: rows.Lane) -> Bool {
  desk.others[k] == deal.others[k]
    and place_at(desk.here[k]) == deal.here(k)
    and place_at(desk.there[k]) == deal.there(made, k)
    and desk.here_bits[k] == own_bits_of(desk.here[k])
    and desk.there_bits[k] == own_bits_of(desk.there[k])
    and is_byte_of(desk.changes[k], @in_bonds(deal.change(@bonding, made, k)))
}

spec fn Binary.in_bonds(self, quanta: Int) -> Int {
  if @coupling < 0 { -quanta } else { quanta }
}

spec fn Binary.is_beginning(self, before: Desk, after: Desk, batch: Batch) -> Bool {
  after.spots == before.spots
    and after.lines == before.lines
    and after.there == before.there
    and after.others[batch_size] == batch.first_atom
    and every k in 0..batch_size {
      after.others[k] == before.others[k]
        and before.spots.get(batch.first_atom + k) == after.here[k]
        and after.here_bits[k] == @tables.own_bits[x_key(after.here[k]) & 63]
        and after.there_bits[k] == @tables.own_bits[x_key(after.there[k]) & 63]
        and is_first_change(
          after.changes[k],
          before.lines,
          place_at(after.here[k]),
          place_at(after.there[k]),
          @tables.cells,
        )
        and has(after.pending, k)
          == (has(batch.moves, k) and @accepts(after.changes[k], after.allowed[k], k))
    }
}

proof fn beginning_is_sound(binary: Binary, before: Desk, after: Desk, deal: Deal) {
  require binary.is_dealt(before, deal) and binary.is_beginning(before, after, deal.batch)
  claim binary.is_under_way(after, deal)

  made = binary.made(after, deal.batch)
  deals.none_made(deal, made, batch_size)
  prove every k in 0..batch_size {
    if has(deal.batch.moves, k) { binary.has_move(after, deal, made, k) }
  } by {
    deals.none_made(deal, made, k)
    deals.one_move(deal, binary.bonding, made, k)
    own_bits_are_right(binary.tables, after.here[k])
    own_bits_are_right(binary.tables, after.there[k])
    change_by_marks(binary, before.lines, deal, made, k)
  }
}

proof fn change_by_marks(binary: Binary, lines: Row, deal: Deal, made: Moves, k: rows.Lane) {
  require deal.is_fair(binary.bonding)
    and has(deal.batch.moves, k)
    and every lane in 0..batch_size { not has(made, lane) }

  (here, there, cells, own) =
    (deal.here(k), deal.there(made, k), binary.tables.cells, Int(deal.batch.element))

  require marks(lines, deal.atoms, 1 - own)

  claim binary.in_bonds(deal.change(binary.bonding, made, k))
    == marks_around(lines, here, cells)
      - Int(here.touches(there, cells))
      - marks_around(lines, there, cells)

  deals.none_made(deal, made, k)
  deals.one_move(deal, binary.bonding, made, k)
  pull_by_marks(binary, lines, deal.atoms, own, here)
  pull_by_marks(binary, lines, deal.atoms, own, there)
}

proof fn pull_by_marks(binary: Binary, lines: Row, atoms: [Atom], own: Int, place: Place) {
  (model, cells) = (binary.bonding, binary.tables.cells)

  require is_crystal(model.alloy, atoms)
    and 0 <= own < 2
    and marks(lines, atoms, 1 - own)
    and place.is_site(cells)

  claim binary.in_bonds(model.pull(atoms, place, own, 1 - own, 2))
    == marks_around(lines, place, cells)

  prove marks_around(lines, place, cells) == crystal.count_around(atoms, 1 - own, place, cells) by {
    prove every near: Place {
      if near.is_site(cells) { mark(lines, near) == Int(element_at(atoms, near) == 1 - own) }
    } by {
      spot = u8(64 * (near.x / 2) + 8 * near.y + near.z)
      prove place_at(spot) == near and Int(is_marked(lines, spot)) == mark(lines, near)
    }

    lattice.same_sum_around(
      place,
      cells,
      near => mark(lines, near),
      near => Int(element_at(atoms, near) == 1 - own),
    )
    crystal.count_by_steps(atoms, 1 - own, place, cells)
  }

  bonding.pull_of_no_element(model, atoms, place, own, 1 - own)
  bonding.pull_by_element(model, atoms, place, own, 1 - own, 0)
  bonding.pull_by_element(model, atoms, place, own, 1 - own, 1)
}

spec fn Binary.is_step(self, before: Desk, after: Desk, lane: Int, later: Moves) -> Bool {
  require 0 <= lane <= batch_size

  (entered, left) =
    (@tables.surroundings[before.here[lane]], @tables.surroundings[before.there[lane]])
  after.spots == before.spots.with_item_at(before.others[lane], before.here[lane])
    and after.others == before.others
    and after.here == before.here
    and after.here_bits == before.here_bits
    and after.allowed == before.allowed
    and (every k in 0..batch_size { after.lines[k] == before.lines[k] ^ (entered[k] ^ left[k]) })
    and (every k in 0..batch_size {
      has(after.pending, k) == (has(later, k) and @accepts(after.changes[k], after.allowed[k], k))
    })
    and every k in 0..batch_size { @is_corrected(before, after, lane, k, has(later, k)) }
}

spec fn Binary.is_corrected(
  self,
  before: Desk,
  after: Desk,
  lane: Int,
  k: rows.Lane,
  is_later: Bool,
) -> Bool {
  require 0 <= lane <= batch_size

  (entered, left) =
    (@tables.surroundings[before.here[lane]], @tables.surroundings[before.there[lane]])
  if is_later and before.there[k] == before.there[lane] {
    return after.there[k] == before.here[lane]
      and after.there_bits[k] == before.here_bits[lane % batch_size]
      and after.changes[k] == before.changes[k] -% before.changes[lane % batch_size]
  }

  gained = votes_for(entered, left, before.here[k], before.here_bits[k])
    - votes_for(entered, left, before.there[k], before.there_bits[k])
  after.there[k] == before.there[k]
    and after.there_bits[k] == before.there_bits[k]
    and if is_later {
      is_byte_of(after.changes[k], before.changes[k] + gained)
    } else {
      after.changes[k] == before.changes[k]
    }
}

proof fn step_is_sound(
  binary: Binary,
  before: Desk,
  after: Desk,
  deal: Deal,
  lane: Int,
  later: Moves,
) {
  require lane == before.pending.trailing_zeros()
    and later == deal.batch.moves & rows.after_first(before.pending)
  require binary.is_under_way(before, deal) and binary.is_step(before, after, lane, later)
  claim binary.is_under_way(after, deal)

  (made, more) = (binary.made(before, deal.batch), binary.made(after, deal.batch))
  rows.first_move(before.pending)
  prove every k in 0..batch_size { has(later, k) == (k > lane and has(deal.batch.moves, k)) }
  unfold binary.is_under_way(before, deal)
  if lane == batch_size {
    prove after.lines == before.lines and after.changes == before.changes
    rows.same_moves(made, more)
    return
  }

  prove deals.is_last(made, lane) and deal.adds(made, lane, more)
  prove every k in 0..batch_size {
    if has(deal.batch.moves, k) { binary.has_move(after, deal, more, k) }
  } by {
    correction_is_sound(binary, before, after, deal, made, lane, more, k)
  }

  deals.one_more_trade(deal, binary.bonding, made, lane, more, batch_size)
  deals.stays_a_crystal(deal, binary.bonding, made, batch_size)
  lines_after_trade(
    binary,
    before.lines,
    after.lines,
    deal.after(made),
    deal.batch.first_atom + lane,
    deal.others[lane],
    before.here[lane],
    before.there[lane],
  )
  prove after.has_spots(deal, more)
  prove binary.is_in_order(after, deal.batch, more)
}

proof fn correction_is_sound(
  binary: Binary,
  before: Desk,
  after: Desk,
  deal: Deal,
  made: Moves,
  lane: rows.Lane,
  more: Moves,
  k: rows.Lane,
) {
  require deal.is_fair(binary.bonding) and deal.adds(made, lane, more) and deals.is_last(made, lane)
  require has(deal.batch.moves, k) and binary.is_corrected(before, after, lane, k, k > lane)
  require binary.has_move(before, deal, made, lane) and binary.has_move(before, deal, made, k)
  require after.others == before.others
    and after.here == before.here
    and after.here_bits == before.here_bits
  claim binary.has_move(after, deal, more, k)

  deals.correction(deal, binary.bonding, made, lane, more, k)
  deals.one_move(deal, binary.bonding, made, lane)
  deals.one_move(deal, binary.bonding, made, k)
  prove binary.bonding.coupling(deal.batch.element, deal.kind(k), deal.kind(lane))
    == binary.coupling.sign()
  votes_are_right(binary.tables, before.there[lane], before.here[lane], before.here[k])
  votes_are_right(binary.tables, before.there[lane], before.here[lane], before.there[k])
  rise = binary.in_bonds(deal.change(binary.bonding, more, k))
    - binary.in_bonds(deal.change(binary.bonding, made, k))
  if k > lane and deal.others[k] != deal.others[lane] {
    gained = deals.neighbors_gained(
      deal.there(made, lane),
      deal.here(lane),
      deal.here(k),
      deal.there(made, k),
      binary.tables.cells,
    )
    prove rise == gained
    prove is_byte_of(after.changes[k], before.changes[k] + gained)
  }

  prove is_byte_of(after.changes[k], before.changes[k] + rise)
}

proof fn lines_after_trade(
  binary: Binary,
  before: Row,
  after: Row,
  atoms: [Atom],
  own: Int,
  other: Int,
  to: Spot,
  from: Spot,
) {
  require is_crystal(binary.bonding.alloy, atoms)
    and 0 <= own < atoms.size
    and 0 <= other < atoms.size
  require atoms[own].place == place_at(to) and atoms[other].place == place_at(from)
  require atoms[own].element != atoms[other].element and marks(before, atoms, atoms[other].element)

  (entered, left) = (binary.tables.surroundings[to], binary.tables.surroundings[from])

  require every k in 0..batch_size { after[k] == before[k] ^ (entered[k] ^ left[k]) }

  traded = crystal.traded(atoms, own, other)
  claim marks(after, traded, atoms[other].element)

  prove every spot: Spot {
    is_marked(after, spot) == (element_at(traded, place_at(spot)) == atoms[other].element)
  } by {
    prove is_marked(after, spot)
        == (is_marked(before, spot) != ((spot == to) != (spot == from))) by {
      surroundings_are_right(binary.tables, to, spot)
      surroundings_are_right(binary.tables, from, spot)
    }

    crystal.element_after_trade(atoms, own, other, place_at(spot))
  }
}

spec fn Binary.is_finishing(self, before: Desk, after: Desk, batch: Batch) -> Bool {
  made = batch.moves & @accepted(before.changes, before.allowed)
  (every k in 0..batch_size {
    after.lines[k]
      == if batch.ends_element { before.lines[k] ^ @tables.all_sites[k] } else { before.lines[k] }
  })
    and every number, spot in after.spots {
      k = number - batch.first_atom
      spot
        == if 0 <= k < batch_size and has(batch.moves, k) {
          if has(made, k) { before.there[k] } else { before.here[k] }
        } else {
          before.spots[number]
        }
    }
}

spec fn Binary.has_finished(self, desk: Desk, deal: Deal, made: Moves, change: Int) -> Bool {
  @holds(desk, deal.after(made), deal.batch.next_element(@bonding.alloy))
    and deal.adds_energy(@bonding, made, change)
}

proof fn finishing_is_sound(binary: Binary, before: Desk, after: Desk, deal: Deal) {
  require binary.is_under_way(before, deal)
    and before.pending == 0
    and binary.is_finishing(before, after, deal.batch)

  (made, model, sign) = (binary.made(before, deal.batch), binary.bonding, binary.coupling.sign())
  claim made == deal.batch.moves & binary.accepted(before.changes, before.allowed)

  claim binary.has_finished(
    after,
    deal,
    made,
    sign * rows.signed_total(before.changes, made, batch_size),
  )

  unfold binary.is_under_way(before, deal)
  prove made == deal.batch.moves & binary.accepted(before.changes, before.allowed) by {
    unfold binary.made(before, deal.batch)
  }

  deals.stays_a_crystal(deal, model, made, batch_size)
  deals.total_is_true(deal, model, made, before.changes, sign, batch_size)
  prove every number in 0..deal.atoms.size {
    place_at(after.spots[number]) == deal.after(made)[number].place
  } by {
    if deal.atoms[number].element == deal.batch.element {
      deals.own_atom(deal, model, made, batch_size, number)
    }
  }

  if deal.batch.ends_element {
    other_elements_lines(binary, before.lines, after.lines, deal.after(made), deal.batch.element)
  }
}

proof fn other_elements_lines(
  binary: Binary,
  before: Row,
  after: Row,
  atoms: [Atom],
  element: Int,
) {
  require is_crystal(binary.bonding.alloy, atoms)
    and 0 <= element < 2
    and marks(before, atoms, 1 - element)
  require every k in 0..batch_size { after[k] == before[k] ^ binary.tables.all_sites[k] }
  claim marks(after, atoms, element)

  prove every spot: Spot {
    is_marked(after, spot) == (element_at(atoms, place_at(spot)) == element)
  } by {
    all_sites_are_right(binary.tables, spot)
    crystal.sites_have_elements(binary.bonding.alloy, atoms, place_at(spot))
  }
}

proof fn all_sites_are_right(tables: Tables, spot: Spot) {
  claim is_marked(tables.all_sites, spot) == place_at(spot).is_site(tables.cells)

  prove tables.all_sites[spot % 64] == sites_on(spot % 64, tables.cells)
}
