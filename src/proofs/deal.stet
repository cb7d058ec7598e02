part of deal

pub proof fn stays_a_crystal(deal: Deal, bonding: Bonding, made: Moves, lane: Int) {
  require is_crystal(bonding.alloy, deal.atoms)
  claim is_crystal(bonding.alloy, deal.before(made, lane))

  if 0 < lane <= batch_size { stays_a_crystal(deal, bonding, made, lane - 1) }
}

// An atom of the batch's element moves only in its own turn.
pub proof fn own_atom(deal: Deal, bonding: Bonding, made: Moves, lane: Int, atom: Int) {
  require deal.is_fair(bonding) and is_within(made, deal.batch.moves) and 0 <= lane <= batch_size
  require 0 <= atom < deal.atoms.size and deal.atoms[atom].element == deal.batch.element

  turn = atom - deal.batch.first_atom
  claim deal.before(made, lane)[atom].place
    == if 0 <= turn < lane and has(made, turn) {
      deal.there(made, turn)
    } else {
      deal.atoms[atom].place
    }

  decreases lane

  if lane > 0 { own_atom(deal, bonding, made, lane - 1, atom) }
}

pub proof fn one_move(deal: Deal, bonding: Bonding, made: Moves, lane: Lane) {
  require deal.is_fair(bonding)
    and is_within(made, deal.batch.moves)
    and has(deal.batch.moves, lane)

  (atoms, here, there) = (deal.before(made, lane), deal.here(lane), deal.there(made, lane))
  claim atoms[deal.batch.first_atom + lane] == Atom { element: deal.batch.element, place: here }
  claim atoms[deal.others[lane]] == Atom { element: deal.kind(lane), place: there }
  claim here.is_site(bonding.cells()) and there.is_site(bonding.cells()) and here != there
  claim bonding.is_element(deal.kind(lane)) and bonding.is_element(deal.batch.element)

  stays_a_crystal(deal, bonding, made, lane)
  own_atom(deal, bonding, made, lane, deal.batch.first_atom + lane)
}

pub proof fn change_fits(deal: Deal, model: Bonding, made: Moves, lane: Lane) {
  require model.is_exact()
    and deal.is_fair(model)
    and is_within(made, deal.batch.moves)
    and has(deal.batch.moves, lane)

  (atoms, change) = (deal.before(made, lane), deal.change(model, made, lane))
  claim -127 <= change <= 127
  claim crystal.energy(model.alloy, traded(atoms, deal.batch.first_atom + lane, deal.others[lane]))
    == crystal.energy(model.alloy, atoms) + model.quanta.size * change

  one_move(deal, model, made, lane)
  bonding.change_is_true(model, atoms, deal.batch.first_atom + lane, deal.others[lane])
}

pub proof fn total_is_true(
  deal: Deal,
  bonding: Bonding,
  made: Moves,
  changes: rows.Row,
  sign: Int,
  lane: Int,
) {
  require bonding.is_exact()
    and deal.is_fair(bonding)
    and is_within(made, deal.batch.moves)
    and 0 <= lane <= batch_size
  require every k in 0..batch_size {
    if has(made, k) {
      rows.is_byte_of(changes[k], sign * deal.change(bonding, made, k))
    }
  }

  require sign == 1 or sign == -1
  claim crystal.energy(bonding.alloy, deal.before(made, lane))
    == crystal.energy(bonding.alloy, deal.atoms)
      + bonding.quanta.size * (sign * rows.signed_total(changes, made, lane))
  decreases lane

  if lane > 0 {
    total_is_true(deal, bonding, made, changes, sign, lane - 1)
    if has(made, lane - 1) {
      change_fits(deal, bonding, made, lane - 1)
      prove sign * rows.signed(changes[lane - 1]) == deal.change(bonding, made, lane - 1)
    }
  }
}

pub proof fn none_made(deal: Deal, made: Moves, lane: Int) {
  require every k in 0..batch_size { not has(made, k) }
  claim deal.before(made, lane) == deal.atoms

  if lane > 0 { none_made(deal, made, lane - 1) }
}

// Making one more move is one more trade, even after the moves that follow it.
pub proof fn one_more_trade(
  deal: Deal,
  bonding: Bonding,
  made: Moves,
  lane: Lane,
  more: Moves,
  k: Int,
) {
  require deal.is_fair(bonding) and deal.adds(made, lane, more) and 0 <= k <= batch_size

  (own, other, atoms) = (deal.batch.first_atom + lane, deal.others[lane], deal.before(made, k))
  claim deal.before(more, k) == if k > lane { traded(atoms, own, other) } else { atoms }
  claim if k >= lane {
    atoms[own] == Atom { element: deal.batch.element, place: deal.here(lane) }
      and atoms[other] == Atom { element: deal.kind(lane), place: deal.there(made, lane) }
  }

  decreases k

  if k > 0 { one_more_trade(deal, bonding, made, lane, more, k - 1) }
  if k == lane { one_move(deal, bonding, made, lane) }
  if k - 1 > lane and has(made, k - 1) {
    trades_commute(
      deal.before(made, k - 1),
      own,
      other,
      deal.batch.first_atom + k - 1,
      deal.others[k - 1],
    )
  }
}

proof fn trades_commute(atoms: [Atom], a: Int, b: Int, c: Int, d: Int) {
  require a != c and a != d and b != c and b != d
  claim traded(traded(atoms, a, b), c, d) == traded(traded(atoms, c, d), a, b)
}

// What making the move in `lane` does to the one in `k`.
pub proof fn correction(deal: Deal, model: Bonding, made: Moves, lane: Lane, more: Moves, k: Lane) {
  require deal.is_fair(model) and deal.adds(made, lane, more) and has(deal.batch.moves, k)

  (from, to, there) = (deal.there(made, lane), deal.here(lane), deal.there(made, k))
  rise = deal.change(model, more, k) - deal.change(model, made, k)
  claim if k <= lane { deal.there(more, k) == there and rise == 0 }
  claim if k > lane and deal.others[k] == deal.others[lane] and is_last(made, lane) {
    there == from and deal.there(more, k) == to and rise == -deal.change(model, made, lane)
  }

  claim if k > lane and deal.others[k] != deal.others[lane] {
    there != from
      and there != to
      and deal.there(more, k) == there
      and rise
        == model.coupling(deal.batch.element, deal.kind(k), deal.kind(lane))
          * neighbors_gained(from, to, deal.here(k), there, model.cells())
  }

  (own, other, atoms) = (deal.batch.first_atom + lane, deal.others[lane], deal.before(made, k))
  one_more_trade(deal, model, made, lane, more, k)
  one_move(deal, model, made, lane)
  stays_a_crystal(deal, model, made, k)
  unfold deal.there(made, k)
  unfold deal.there(more, k)
  unfold deal.change(model, made, k)
  unfold deal.change(model, more, k)
  if k > lane {
    bonding.pull_after_trade(model, atoms, own, other, deal.here(k), deal.kind(k))
    bonding.pull_after_trade(model, atoms, own, other, deal.there(more, k), deal.kind(k))
    if deal.others[k] == other and is_last(made, lane) { none_made_since(deal, made, lane, k) }
  }
}

proof fn none_made_since(deal: Deal, made: Moves, lane: Lane, k: Lane) {
  require is_last(made, lane) and not has(made, lane) and lane <= k
  claim deal.before(made, k) == deal.before(made, lane)
  decreases k

  if k > lane { none_made_since(deal, made, lane, k - 1) }
}

// The first later move that has picked the same atom finds it at one of this move's two places.
pub proof fn has_no_sharer(deal: Deal, bonding: Bonding, made: Moves, lane: Lane, end: Int) {
  require deal.is_fair(bonding)
    and is_within(made, deal.batch.moves)
    and has(deal.batch.moves, lane)
  require lane < end <= batch_size

  left_at = if has(made, lane) { deal.here(lane) } else { deal.there(made, lane) }

  require every k in lane + 1..batch_size {
    if has(deal.batch.moves, k) { deal.there(made, k) != left_at }
  }

  claim deal.before(made, end)[deal.others[lane]].place == left_at
  claim every k in lane + 1..end {
    if has(deal.batch.moves, k) { deal.others[k] != deal.others[lane] }
  }

  decreases end

  unfold deal.there(made, end - 1)
  if end - 1 > lane {
    has_no_sharer(deal, bonding, made, lane, end - 1)
  } else {
    one_move(deal, bonding, made, lane)
  }
}

// `correction`, for a move that's either made or taken back.
pub proof fn toggling(deal: Deal, model: Bonding, made: Moves, lane: Lane, now: Moves, k: Lane) {
  require deal.is_fair(model) and deal.toggles(made, lane, now) and has(deal.batch.moves, k)

  (from, to, here, there) =
    (deal.there(made, lane), deal.here(lane), deal.here(k), deal.there(made, k))
  (rise, cells) = (deal.change(model, now, k) - deal.change(model, made, k), model.cells())
  by_making = if has(now, lane) { rise } else { -rise }
  claim has(now, lane) != has(made, lane) and (k == lane or has(now, k) == has(made, k))
  claim from.is_site(cells) and to.is_site(cells) and here.is_site(cells) and there.is_site(cells)
  claim model.is_element(deal.batch.element)
    and model.is_element(deal.kind(k))
    and model.is_element(deal.kind(lane))
  claim if k <= lane {
    deal.there(now, k) == there and rise == 0
  } else {
    here != from and here != to
  }

  claim if k > lane and deal.others[k] == deal.others[lane] and is_last(made, lane) {
    (there, deal.there(now, k)) == (if has(now, lane) { (from, to) } else { (to, from) })
      and by_making == -deal.change(model, made, lane)
  }

  claim if k > lane and deal.others[k] != deal.others[lane] {
    there != from
      and there != to
      and deal.there(now, k) == there
      and by_making
        == model.coupling(deal.batch.element, deal.kind(k), deal.kind(lane))
          * neighbors_gained(from, to, here, there, cells)
  }

  (fewer, more) = if has(made, lane) { (now, made) } else { (made, now) }
  correction(deal, model, fewer, lane, more, lane)
  correction(deal, model, fewer, lane, more, k)
  one_move(deal, model, made, lane)
  one_move(deal, model, made, k)
  prove if k > lane { here != from and here != to } by {
    one_more_trade(deal, model, fewer, lane, more, k)
    one_move(deal, model, fewer, k)
    stays_a_crystal(deal, model, fewer, k)
  }
}

pub proof fn toggling_is_a_trade(deal: Deal, model: Bonding, made: Moves, lane: Lane, now: Moves) {
  require deal.is_fair(model) and deal.toggles(made, lane, now)

  (own, other, atoms) = (deal.batch.first_atom + lane, deal.others[lane], deal.after(made))
  (here, there) = (deal.here(lane), deal.there(made, lane))
  claim has(deal.batch.moves, lane)
    and has(now, lane) != has(made, lane)
    and is_crystal(model.alloy, atoms)
  claim deal.after(now) == traded(atoms, own, other)
  claim (place_in(atoms, own), place_in(atoms, other))
    == if has(made, lane) { (there, here) } else { (here, there) }

  (fewer, more) = if has(made, lane) { (now, made) } else { (made, now) }
  stays_a_crystal(deal, model, made, batch_size)
  one_more_trade(deal, model, fewer, lane, more, batch_size)
  prove deal.there(more, lane) == deal.there(fewer, lane) by {
    correction(deal, model, fewer, lane, more, lane)
  }
}
