// Packing, loading, finishing a batch and storing all keep the picture true.
part of planes

spec fn is_in_bytes(crystal: [u8], spot: Spot) -> Bool {
  rows.bit(crystal.get(spot / 8) else 0, spot % 8) == 1
}

spec fn spot_in(bytes: [u8], at: Int) -> Spot {
  u16((bytes.get(at) else 0) + 256 * Int(bytes.get(at + 1) else 0))
}

spec fn Planes.lists(self, crystal: [u8], atoms: [Atom], stale: Int) -> Bool {
  (every spot: Spot {
    if spot / plane_bits < @elements and spot / plane_bits != stale {
      is_in_bytes(crystal, spot) == is_there(atoms, spot)
    }
  })
    and every number, atom in atoms {
      atom_at(spot_in(crystal, @spots_start() + 2 * number)) == atom
    }
}

proof fn one_more_packed(
  tables: Planes,
  before: [u8],
  after: [u8],
  atoms: [Atom],
  count: Int,
  spot: Spot,
) {
  at = tables.spots_start() + 2 * count

  require 0 <= count < atoms.size and atoms.all_distinct(atom => atom.place)
  require atoms[count] == atom_at(spot)
    and spot / plane_bits < tables.elements
    and tables.lists(before, atoms[..count], 0)
  require before.size == after.size >= at + 2 and spot_in(after, at) == spot
  require every i, byte in after {
    i == at
      or i == at + 1
      or byte == if i == spot / 8 { before[i] | (u8(1) <<% (spot % 8)) } else { before[i] }
  }

  claim tables.lists(after, atoms[..count + 1], 0)

  prove every other: Spot {
    if 0 < other / plane_bits < tables.elements {
      is_in_bytes(after, other) == is_there(atoms[..count + 1], other)
    }
  } by {
    crystal.element_at_is_found(atoms[..count], atom_at(spot).place)
  }
}

spec fn Planes.are_alike(self, desk: Desk, crystal: [u8]) -> Bool {
  @atoms <= desk.spots.size
    and @spots_start() <= crystal.size
    and (every at in 0..@spots_start() { byte_in(desk.planes, at) == crystal[at] })
    and every number in 0..@atoms {
      desk.spots[number] == spot_in(crystal, @spots_start() + 2 * number)
    }
}

proof fn alike_hold_the_same(tables: Planes, desk: Desk, crystal: [u8]) {
  require tables.are_alike(desk, crystal)
  claim every atoms: List<Atom> {
    tables.holds(desk, atoms, 0) == tables.is_packed(crystal, atoms)
  }

  prove every spot: Spot {
    if spot / plane_bits < tables.elements {
      is_marked(desk.planes, spot) == is_in_bytes(crystal, spot)
    }
  }
}

// The sites that none of the elements before `end` has, apart from `own`.
spec fn Planes.left_over(self, planes: [u64], own: Int, word: Int, end: Int) -> u64 {
  if end <= 0 { return @geometry.all_sites.get(word) else 0 }
  earlier = @left_over(planes, own, word, end - 1)
  if end - 1 == own {
    earlier
  } else {
    earlier ^ (planes.get(plane_words * (end - 1) + word) else 0)
  }
}

spec fn Planes.is_refreshed(self, before: [u64], after: [u64], own: Int) -> Bool {
  before.size == after.size == plane_words * max_elements and every at, word in after {
    word
      == if at / plane_words == own {
        @left_over(before, own, at % plane_words, @elements)
      } else {
        before[at]
      }
  }
}

proof fn all_sites_are_right(geometry: Geometry, spot: Spot) {
  require spot < plane_bits
  claim is_marked(geometry.all_sites, spot) == atom_at(spot).place.is_site(geometry.cells)

  prove geometry.all_sites[spot / 64] == sites_in(spot / 64, geometry.cells)
}

proof fn left_over_is_right(
  tables: Planes,
  planes: [u64],
  atoms: [Atom],
  own: Int,
  spot: Spot,
  end: Int,
) {
  require is_crystal(tables.bonding.alloy, atoms) and tables.marks(planes, atoms, own)
  require spot < plane_bits and own >= 0 and 0 <= end <= tables.elements

  element = element_at(atoms, atom_at(spot).place)
  claim has(tables.left_over(planes, own, spot / 64, end), spot % 64)
    == (element == own or element >= end)

  decreases end

  if end == 0 {
    all_sites_are_right(tables.geometry, spot)
    crystal.sites_have_elements(tables.bonding.alloy, atoms, atom_at(spot).place)
    return
  }

  left_over_is_right(tables, planes, atoms, own, spot, end - 1)
  other = u16(plane_bits * (end - 1) + spot)
  prove atom_at(other) == Atom { element: end - 1, place: atom_at(spot).place }
  prove other / 64 == plane_words * (end - 1) + spot / 64 and other % 64 == spot % 64
  prove end - 1 == own or is_marked(planes, other) == (element == end - 1)
}

proof fn refresh_is_sound(tables: Planes, before: [u64], after: [u64], atoms: [Atom], own: Int) {
  require is_crystal(tables.bonding.alloy, atoms)
    and tables.marks(before, atoms, own)
    and tables.is_refreshed(before, after, own)
  claim every spot: Spot {
    if spot / plane_bits < tables.elements { is_marked(after, spot) == is_there(atoms, spot) }
  } by {
    if spot / plane_bits == own {
      left_over_is_right(tables, before, atoms, own, spot % plane_bits, tables.elements)
    }
  }
}

spec fn Planes.is_finishing(self, before: Desk, after: Desk, batch: Batch) -> Bool {
  (if batch.ends_element {
    @is_refreshed(before.planes, after.planes, batch.element)
  } else {
    after.planes == before.planes
  })
    and after.spots.size == before.spots.size
    and every number, spot in before.spots {
      k = number - batch.first_atom
      after.spots[number]
        == if 0 <= k < batch_size and has(before.made, k) {
          moved(spot, before.from[k])
        } else {
          spot
        }
    }
}

spec fn Planes.has_finished(self, desk: Desk, deal: Deal, made: Moves, change: Int) -> Bool {
  @holds(desk, deal.after(made), deal.batch.next_element(@bonding.alloy))
    and deal.adds_energy(@bonding, made, change)
}

proof fn finishing_is_sound(tables: Planes, before: Desk, after: Desk, deal: Deal) {
  require tables.has_made(before, deal) and tables.is_finishing(before, after, deal.batch)

  (made, model) = (before.made, tables.bonding)
  claim tables.has_finished(after, deal, made, rows.signed_total(before.changes, made, batch_size))

  unfold tables.has_made(before, deal)
  prove every k in 0..batch_size {
    if has(made, k) {
      is_byte_of(before.changes[k], deal.change(model, made, k))
        and atom_at(before.from[k]).place == deal.there(made, k)
    }
  }

  deals.stays_a_crystal(deal, model, made, batch_size)
  deals.total_is_true(deal, model, made, before.changes, 1, batch_size)
  prove every number in 0..deal.atoms.size {
    atom_at(after.spots[number]) == deal.after(made)[number]
  } by {
    if deal.atoms[number].element == deal.batch.element {
      deals.own_atom(deal, model, made, batch_size, number)
    }
  }

  if deal.batch.ends_element {
    refresh_is_sound(tables, before.planes, after.planes, deal.after(made), deal.batch.element)
  }
}
