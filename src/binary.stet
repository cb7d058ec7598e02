// The kernel for two elements, on up to 4 cells along an edge.
//
// A site fits in a byte, so a batch finds its atoms by shuffles, and the whole crystal is one row,
// with a byte for each *line* of sites along x. On so small a lattice most moves affect each other,
// so a step makes just one.
import ./alloy { Alloy, max_elements }
import ./bonding { Bonding }
import ./crystal { Atom, element_at, is_crystal }
import ./deal as deals { Deal }
import ./kernel { Batch, Kernel }
import ./lattice { Cells, Place, Site, neighbor_count }
import ./order { Order }
import ./quanta { Quanta }
import ./replica { atoms_at }
import ./rows {
  Moves, Row, WideRow, batch_size, bit, has, is_byte_of, moves_where, ones, row, shuffle,
}

part proofs/binary_tables, proofs/binary_desk

pub const max_cells = 4
const max_atoms = 256

type FewCells = Cells where it <= max_cells

// From the top, it has 2 bits of x / 2, and then its line: 3 bits of y and 3 of z. Positions are in
// halves of a cell's edge. The sum of x, y and z is even, which gives x % 2.
type Spot = u8

// A byte that's about a line has a bit for each of its sites in each half.
const low_half: u8 = 0x0f
const high_half: u8 = 0xf0

// These depend only on the lattice.
type Tables {
  // By spot and line: its neighbors in the low half, and the spot itself in the high one.
  surroundings: Box<[Row; max_atoms]>,

  // By line: the lines that differ from it by 1 in y or z, and in both.
  sides: [Row; 4],
  corners: [Row; 4],

  // By a spot's `x_key`.
  own_bits: Row,       // its own bit, in both halves
  neighbor_bits: Row,  // its neighbors on the sides in the low half, and on the corners in the high

  // For x by its key, and y and z by line: a bit for its coordinate, and for those within 1 of it.
  at: [Row; 3],
  near: [Row; 3],

  all_sites: Row,
  cells: FewCells,
}
  claim are_right(self)

pub type Binary {
  tables: Tables,
  atoms: Size,

  // A change is counted in bonds between like atoms. This is all ones if more of those is downhill.
  reversed: Moves,

  // Twice the energy is `twice_unmixed`, less `coupling` for each bond between unlike atoms.
  twice_unmixed: Int,
  coupling: Int,

  bonding: ProofOnly<Bonding>,
} where atoms <= max_atoms and coupling != 0
  claim @bonding.is_exact() and @bonding.alloy.elements.size == 2 and @bonding.cells() <= max_cells
  claim @atoms == @bonding.alloy.atom_count()
  claim @bonding.coupling(0, 1, 1) == @coupling.sign() == @bonding.coupling(1, 0, 0)
  claim @tables.cells == @bonding.cells()

// A step with no move to make reads lane 64, which is there to do nothing.
type Padded = [u8; 2 * batch_size]

pub type Desk {
  spots: [Spot; max_atoms + batch_size] = [0; max_atoms + batch_size],  // by atom

  // In the high half, the sites of the element whose atoms aren't taking their turns.
  lines: Row = [0; batch_size],

  others: Padded = [0; 2 * batch_size],
  here: Padded = [0; 2 * batch_size],   // the spot of a move's own atom
  there: Padded = [0; 2 * batch_size],  // and of the other
  here_bits: Row = [0; batch_size],
  there_bits: Row = [0; batch_size],
  changes: Row = [0; batch_size],  // signed
  allowed: Row = [0; batch_size],
  pending: Moves = 0,
}
  claim @here[batch_size] == @there[batch_size]

// The coupling of two elements is one quantum, unless mixing them takes no energy at all.
pub fn Binary.takes(alloy: Alloy, quanta: Quanta) -> Bool {
  alloy.elements.size == 2
    and alloy.lattice.cells <= max_cells
    and quanta.coupling(alloy, 0, 1, 1).abs() == 1
}

pub fn Binary.new(alloy: Alloy, quanta: Quanta) -> Binary {
  require Binary.takes(alloy, quanta)
  proved require quanta.suit(alloy)
  claim identical(result.bonding, Bonding { alloy, quanta })

  sign = quanta.coupling(alloy, 0, 1, 1)
  Binary {
    tables: Tables.new(alloy.lattice.cells),
    atoms: alloy.atom_count(),
    reversed: if sign < 0 { u64.max_value() } else { 0 },
    twice_unmixed: neighbor_count
      * (alloy.elements[0].count * alloy.bonds[0][0] + alloy.elements[1].count * alloy.bonds[1][1]),
    coupling: sign * quanta.size,
    bonding: proof_only(Bonding { alloy, quanta }),
  }
}

fn Tables.new(cells: FewCells) -> Tables {
  claim result.cells == cells

  var surroundings = Box.of([row(_ => 0); max_atoms])
  for spot in 0..max_atoms {
    invariant every done in 0..spot {
      every line in 0..batch_size {
        surroundings[done][line] == surroundings_of(u8(done), line, cells)
      }
    }

    surroundings[spot] = row(line => surroundings_of(u8(spot), line, cells))
  }

  Tables {
    surroundings,
    sides: [
      lines_at(-1, 0, cells),
      lines_at(0, -1, cells),
      lines_at(0, 1, cells),
      lines_at(1, 0, cells),
    ],
    corners: [
      lines_at(-1, -1, cells),
      lines_at(-1, 1, cells),
      lines_at(1, -1, cells),
      lines_at(1, 1, cells),
    ],
    own_bits: row(key => 0x11 << (key / 16)),
    neighbor_bits: row(key => neighbor_bits_of(coordinate(0, key), cells)),
    at: [
      row(key => 1 << coordinate(0, key)),
      row(key => 1 << coordinate(1, key)),
      row(key => 1 << coordinate(2, key)),
    ],
    near: [
      row(key => bits_near(coordinate(0, key), cells)),
      row(key => bits_near(coordinate(1, key), cells)),
      row(key => bits_near(coordinate(2, key), cells)),
    ],
    all_sites: row(line => sites_on(line, cells)),
    cells,
  }
}

type Coordinate = Int where 0 <= it < 2 * max_cells
type Step = Int where -1 <= it <= 1

// The x of a key, or the y or z of a line.
fn coordinate(axis: Size, key: rows.Lane) -> Coordinate {
  match axis {
    0 => 2 * (key / 16) + (key / 8 + key) % 2
    1 => key / 8
    else => key % 8
  }
}

// One step along an axis, or none. It means nothing if `at` is outside the crystal.
fn beside(at: Coordinate, step: Step, cells: FewCells) -> Coordinate {
  if at + step < 0 { 2 * cells - 1 } else if at + step >= 2 * cells { 0 } else { at + step }
}

fn line_at(line: rows.Lane, dy: Step, dz: Step, cells: FewCells) -> u8 {
  u8(8 * beside(line / 8, dy, cells) + beside(line % 8, dz, cells))
}

fn lines_at(dy: Step, dz: Step, cells: FewCells) -> Row {
  claim every line in 0..batch_size { result[line] == line_at(line, dy, dz, cells) }

  row(line => line_at(line, dy, dz, cells))
}

fn neighbor_bits_of(x: Coordinate, cells: FewCells) -> u8 {
  (1 << (beside(x, -1, cells) / 2)) | (1 << (beside(x, 1, cells) / 2)) | (16 << (x / 2))
}

fn bits_near(at: Coordinate, cells: FewCells) -> u8 {
  (1 << beside(at, -1, cells)) | (1 << at) | (1 << beside(at, 1, cells))
}

fn sites_on(line: rows.Lane, cells: FewCells) -> u8 {
  if line / 8 < 2 * cells and line % 8 < 2 * cells { ((1 << cells) - 1) << 4 } else { 0 }
}

fn surroundings_of(spot: Spot, line: rows.Lane, cells: FewCells) -> u8 {
  own = spot % 64
  bits = neighbor_bits_of(coordinate(0, x_key(spot)), cells)
  match (gap(own / 8, line / 8, cells), gap(own % 8, line % 8, cells)) {
    (0, 0) => bits & high_half
    (0, 1) | (1, 0) => bits & low_half
    (1, 1) => bits >> 4
    else => 0
  }
}

// It's 2 for any that's more than 1.
fn gap(a: Coordinate, b: Coordinate, cells: FewCells) -> Int {
  if a == b { 0 } else if b == beside(a, -1, cells) or b == beside(a, 1, cells) { 1 } else { 2 }
}

fn spot_of(alloy: Alloy, site: Size) -> Spot {
  spec place = lattice.place_of(site, alloy.lattice.cells)
  claim if place.is_site(alloy.lattice.cells) and alloy.lattice.cells <= max_cells {
    place_at(result) == place
  }

  (x, y, z) = lattice.position_of(site, alloy.lattice.cells)
  u8(64 * (x / 2) + 8 * y + z)
}

fn site_at(spot: Spot, cells: Cells) -> Site {
  claim if place_at(spot).is_site(cells) { lattice.place_of(result, cells) == place_at(spot) }

  (y, z) = (Int(spot) / 8 % 8, Int(spot) % 8)
  lattice.site_at((2 * (Int(spot) / 64) + (y + z) % 2, y, z), cells)
}

// Six bits that are enough to tell a spot's x.
inline fn x_key(spot: Spot) -> u8 { ((spot >> 2) & high_half) | (spot & low_half) }

pub Binary is Kernel {
  fn new_desk(self) -> Desk { Desk {} }

  // A crystal is the second element's lines, and then the spots, in whole rows.
  fn pack(self, alloy: Alloy, sites: [Site]) -> List<u8> {
    spec atoms = atoms_at(alloy, sites)
    var crystal = List<u8>.filled(batch_size + @atoms.round_up(batch_size), 0)
    for atom, site in sites {
      invariant if identical(alloy, @bonding.alloy) and is_crystal(alloy, atoms) {
        has_atoms(crystal, atoms[..atom])
      }

      spec before = crystal
      spot = spot_of(alloy, site)
      crystal[spot % 64] |= alloy.element_of[atom] << (4 + spot / 64)
      crystal[batch_size + atom] = spot
      proof if identical(alloy, @bonding.alloy) and is_crystal(alloy, atoms) {
        one_more_packed(before, crystal, atoms, atom, spot, alloy.element_of[atom])
      }
    }

    crystal
  }

  fn unpack(self, alloy: Alloy, crystal: [u8]) -> List<Site> {
    List.filled_by(@atoms, atom => site_at(crystal[batch_size + atom], alloy.lattice.cells))
  }

  inline fn load(self, edit desk: Desk, crystal: [u8]) {
    rows.put(edit desk.lines, 0, rows.row_at(crystal, 0))
    for atom in 0..@atoms by batch_size {
      invariant crystal.size >= batch_size + atom
      invariant every done in 0..min(atom, @atoms) {
        desk.spots[done] == crystal[batch_size + done]
      }

      rows.put(edit desk.spots, atom, rows.row_at(crystal, batch_size + atom))
    }
  }

  inline fn store(self, desk: Desk, edit crystal: [u8]) {
    rows.put(edit crystal, 0, desk.lines)
    for atom in 0..@atoms by batch_size {
      invariant crystal.size >= batch_size + atom
        and every k in 0..batch_size { crystal[k] == desk.lines[k] }
      invariant every done in 0..min(atom, @atoms) {
        desk.spots[done] == crystal[batch_size + done]
      }

      rows.put(edit crystal, batch_size + atom, rows.row_at(desk.spots, atom))
    }
  }

  inline fn deal(self, edit desk: Desk, others: WideRow, allowed: Row) {
    atoms = row(k => u8.wrap(others[k]))
    there = rows.translate(desk.spots, atoms)
    for k in 0..batch_size {
      desk.others[k] = atoms[k]
      desk.there[k] = there[k]
      desk.allowed[k] = allowed[k] ^ u8.wrap(@reversed)
    }
  }

  inline fn begin(self, edit desk: Desk, batch: Batch) -> Moves {
    claim (result == 0) == @is_settled(desk)
    claim every deal: Deal {
      if deal.batch == batch and @is_dealt(old desk, deal) { @is_under_way(desk, deal) }
    }

    (here, there) = (rows.row_at(desk.spots, batch.first_atom), row(k => desk.there[k]))
    (here_key, there_key) = (row(k => x_key(here[k])), row(k => x_key(there[k])))
    here_bits = shuffle(@tables.own_bits, here_key)
    there_bits = shuffle(@tables.own_bits, there_key)
    changes = @tables.first_changes(desk.lines, here, there, here_key, there_key)
    for k in 0..batch_size {
      desk.here[k] = here[k]
      desk.here_bits[k] = here_bits[k]
      desk.there_bits[k] = there_bits[k]
      desk.changes[k] = changes[k]
    }

    desk.others[batch_size] = u8(batch.first_atom)  // `finish` writes that spot again.
    desk.pending = batch.moves & @accepted(changes, desk.allowed)
    prove @is_beginning(old desk, desk, batch)
    prove every deal: Deal {
      if deal.batch == batch and @is_dealt(old desk, deal) { @is_under_way(desk, deal) }
    } by {
      beginning_is_sound(self, old desk, desk, deal)
    }

    desk.pending
  }

  // Makes the first move that's accepted, and corrects the changes of those after it.
  inline fn step(self, edit desk: Desk, batch: Batch) -> Moves {
    claim (result == 0) == @is_settled(desk)
    claim every deal: Deal {
      if deal.batch == batch and @is_under_way(old desk, deal) { @is_under_way(desk, deal) }
    }

    lane = desk.pending.trailing_zeros()
    later = batch.moves & rows.after_first(desk.pending)
    (to, from) = (desk.here[lane], desk.there[lane])
    desk.spots[desk.others[lane]] = to

    entered = row(k => @tables.surroundings[to][k])
    left = row(k => @tables.surroundings[from][k])
    there = row(k => desk.there[k])
    corrections = desk.corrections(there, entered, left)

    // Later moves that picked the same atom have to follow it. Making this move and then one of
    // those has the outcome that the later one alone would have had.
    sharers = moves_where(k => has(later, k) & (there[k] == from))
    (own, to_bits) = (desk.changes[lane % batch_size], desk.here_bits[lane % batch_size])
    rest = later ^ sharers
    shared = row(k => if has(sharers, k) { desk.changes[k] -% own } else { desk.changes[k] })
    changes = row(k => if has(rest, k) { shared[k] +% corrections[k] } else { shared[k] })
    for k in 0..batch_size {
      desk.lines[k] ^= entered[k] ^ left[k]
      desk.there[k] = if has(sharers, k) { to } else { there[k] }
      desk.there_bits[k] = if has(sharers, k) { to_bits } else { desk.there_bits[k] }
      desk.changes[k] = changes[k]
    }

    desk.pending = later & @accepted(changes, desk.allowed)
    prove @is_step(old desk, desk, lane, later)
    prove every deal: Deal {
      if deal.batch == batch and @is_under_way(old desk, deal) { @is_under_way(desk, deal) }
    } by {
      step_is_sound(self, old desk, desk, deal, lane, later)
    }

    desk.pending
  }

  inline fn finish(self, edit desk: Desk, batch: Batch) -> Int {
    made = batch.moves & @accepted(desk.changes, desk.allowed)
    own = row(k => if has(made, k) { desk.there[k] } else { desk.here[k] })
    beyond = rows.row_at(desk.spots, batch.first_atom)
    rows.put(edit desk.spots, batch.first_atom, row(k => if has(batch.moves, k) {
      own[k]
    } else {
      beyond[k]
    }))

    if batch.ends_element {
      for k in 0..batch_size { desk.lines[k] ^= @tables.all_sites[k] }
    }

    change = @coupling.sign() * rows.signed_sum(desk.changes, made)
    prove @is_finishing(old desk, desk, batch)
    prove every deal: Deal {
      if deal.batch == batch and @is_under_way(old desk, deal) and old desk.pending == 0 {
        @has_finished(desk, deal, made, change)
      }
    } by {
      finishing_is_sound(self, old desk, desk, deal)
    }

    change
  }

  inline fn measure(self, desk: Desk, alloy: Alloy, energy: Int) -> Order {
    // A word has the lines of one y, and a sublattice is those of every other y and z.
    by_line = row(k => u8((desk.lines[k] & high_half).count_ones()))
    var by_y = [u64(0); 2]
    for y in 0..8 { by_y[y % 2] += by_line.load_le64(8 * y) }
    (even, odd) = (by_y[0] *% 0x0001_0001_0001_0001, by_y[1] *% 0x0001_0001_0001_0001)
    counts = [u8.wrap(even >> 48), u8(even >> 56), u8(odd >> 56), u8.wrap(odd >> 48)]

    var census: order.Census = [[0; 4]; max_elements]
    for k in 0..4 {
      (census[0][k], census[1][k]) = (i32(@atoms / 4) - counts[k], counts[k])
    }

    order.from_counts(alloy, (@twice_unmixed - 2 * energy) / @coupling, census)
  }

  spec fn model(self) -> Bonding { @bonding }

  spec fn is_packed(self, crystal: [u8], atoms: [Atom]) -> Bool {
    is_crystal(@bonding.alloy, atoms) and has_atoms(crystal, atoms)
  }

  spec fn holds(self, desk: Desk, atoms: [Atom], turn: Int) -> Bool {
    is_crystal(@bonding.alloy, atoms)
      and marks(desk.lines, atoms, 1 - turn)
      and every number, atom in atoms { place_at(desk.spots[number]) == atom.place }
  }

  spec fn is_dealt(self, desk: Desk, deal: Deal) -> Bool {
    deal.is_fair(@bonding)
      and @holds(desk, deal.atoms, deal.batch.element)
      and every k in 0..batch_size {
        if has(deal.batch.moves, k) {
          desk.others[k] == deal.others[k] and desk.there[k] == desk.spots[desk.others[k]]
        }
      }
  }

  spec fn is_under_way(self, desk: Desk, deal: Deal) -> Bool {
    opaque
    made = @made(desk, deal.batch)
    deal.is_fair(@bonding)
      and desk.others[batch_size] == deal.batch.first_atom
      and @is_in_order(desk, deal.batch, made)
      and desk.has_spots(deal, made)
      and marks(desk.lines, deal.after(made), 1 - Int(deal.batch.element))
      and every k in 0..batch_size {
        if has(deal.batch.moves, k) { @has_move(desk, deal, made, k) }
      }
  }

  spec fn is_settled(self, desk: Desk) -> Bool { desk.pending == 0 }

  // A move that's accepted has been made, unless it's pending.
  spec fn made(self, desk: Desk, batch: Batch) -> Moves {
    opaque

    claim every k in 0..batch_size {
      has(result, k)
        == (has(batch.moves, k)
          and @accepts(desk.changes[k], desk.allowed[k], k)
          and not has(desk.pending, k))
    }

    batch.moves & @accepted(desk.changes, desk.allowed) & ~desk.pending
  }
}

inline fn Binary.accepted(self, changes: Row, allowed: Row) -> Moves {
  claim every k in 0..batch_size { has(result, k) == @accepts(changes[k], allowed[k], k) }

  quanta.accepted(changes, allowed) ^ @reversed
}

// Each move's change, as if no other were made.
inline fn Tables.first_changes(
  self,
  lines: Row,
  here: Row,
  there: Row,
  here_key: Row,
  there_key: Row,
) -> Row {
  proved require every k in 0..batch_size {
    here_key[k] == x_key(here[k]) and there_key[k] == x_key(there[k])
  }

  claim every k in 0..batch_size {
    is_first_change(result[k], lines, place_at(here[k]), place_at(there[k]), @cells)
  }

  sums = @line_sums(lines)
  gained = count(sums, here, shuffle(@neighbor_bits, here_key))
  lost = count(sums, there, shuffle(@neighbor_bits, there_key))

  // If the two are neighbors, the other atom has been counted among those that it would gain.
  (x, y, z) = (@overlap(0, here_key, there_key), @overlap(1, here, there), @overlap(2, here, there))
  touching = row(k => min(min(x[k], 1), min(y[k], z[k])))

  changes = row(k => gained[k] -% touching[k] -% lost[k])
  prove every k in 0..batch_size {
    is_first_change(changes[k], lines, place_at(here[k]), place_at(there[k]), @cells)
  } by {
    count_is_right(self, lines, sums, here[k])
    count_is_right(self, lines, sums, there[k])
    overlap_is_touching(self, here[k], there[k])
  }

  changes
}

// What each move's change gains when an atom moves, given the surroundings of its two spots.
inline fn Desk.corrections(self, there: Row, entered: Row, left: Row) -> Row {
  claim every k in 0..batch_size {
    is_byte_of(
      result[k],
      votes_for(entered, left, @here[k], @here_bits[k])
        - votes_for(entered, left, there[k], @there_bits[k]),
    )
  }

  // A site has two bits set in `votes` if it gains a neighbor, and none if it loses one.
  raised = row(k => left[k] <<% 4)
  votes = row(k => (entered[k] | high_half) ^ raised[k])
  (for_here, for_there) = (shuffle(votes, row(k => @here[k])), shuffle(votes, there))
  row(
    k => u8((for_here[k] & @here_bits[k]).count_ones())
      -% u8((for_there[k] & @there_bits[k]).count_ones())
  )
}

// It's 0 where two spots are more than 1 apart along the axis.
inline fn Tables.overlap(self, axis: Size, a: Row, b: Row) -> Row {
  claim every k in 0..batch_size { result[k] == @near[axis][a[k] % 64] & @at[axis][b[k] % 64] }

  (near, at) = (shuffle(@near[axis], a), shuffle(@at[axis], b))
  row(k => near[k] & at[k])
}

// For each bit of each line, how many of its four sides have it in the low half, and how many of
// its corners in the high one. That's the first two rows' bits plus twice the third's.
inline fn Tables.line_sums(self, lines: Row) -> [Row; 3] {
  claim every line in 0..batch_size { @sums_line(lines, result, line) }

  lowered = row(k => lines[k] >> 4)
  var terms = [[u8(0); batch_size]; 4]
  for term in 0..4 {
    (side, corner) = (shuffle(lowered, @sides[term]), shuffle(lines, @corners[term]))
    for k in 0..batch_size { terms[term][k] = side[k] | (corner[k] & high_half) }
  }

  (a, b, c) = (terms[0], terms[1], terms[2])
  [terms[3], row(k => a[k] ^ b[k] ^ c[k]), row(k => (a[k] & b[k]) | (c[k] & (a[k] | b[k])))]
}

// How many of each spot's neighbors are in the lines that were summed.
inline fn count(sums: [Row; 3], spots: Row, neighbor_bits: Row) -> Row {
  claim every k in 0..batch_size { result[k] == weight(sums, spots[k] % 64, neighbor_bits[k]) }

  var found = [[u8(0); batch_size]; 3]
  for term in 0..3 {
    invariant every done in 0..term {
      every k in 0..batch_size {
        found[done][k] == ones(sums[done][spots[k] % 64], neighbor_bits[k])
      }
    }

    line = shuffle(sums[term], spots)
    for k in 0..batch_size {
      found[term][k] = u8((line[k] & neighbor_bits[k]).count_ones())
    }
  }

  row(k => (found[0][k] +% found[1][k]) +% (found[2][k] +% found[2][k]))
}
