// The kernel for two elements, on up to 4 cells along an edge.
//
// A site fits in a byte, so a batch finds its atoms by shuffles, and the whole crystal is one row,
// with a byte for each *line* of sites along x. On so small a lattice most moves affect each other,
// so a step makes just one.
import ./alloy { Alloy, max_elements }
import ./kernel { Batch, Kernel }
import ./lattice { Site, neighbor_count }
import ./order { Order }
import ./quanta { Quanta }
import ./rows { Moves, Row, WideRow, batch_size, has, moves_where, row, shuffle }

const max_cells = 4
const max_atoms = 256

// From the top, it has 2 bits of x / 2, and then its line: 3 bits of y and 3 of z. Positions are in
// halves of a cell's edge. The sum of x, y and z is even, which gives x % 2.
type Spot = u8

// A byte that's about a line has a bit for each of its sites in each half.
const low_half: u8 = 0x0f
const high_half: u8 = 0xf0

pub type Binary {
  // By spot and line: its neighbors in the low half, and the spot itself in the high one.
  surroundings: Box<[Row; max_atoms]>,

  // By line: the lines that differ from it by 1 in y or z, and in both.
  sides: [Row; 4],
  corners: [Row; 4],

  // By a spot's `x_key`.
  own_bits: Row,       // its own bit, in both halves
  neighbor_bits: Row,  // its neighbors on the sides in the low half, and on the corners in the high

  // For x by its key, and y and z by line: a bit for its coordinate, and for those within 1 of it.
  at: [Row; 3],
  near: [Row; 3],

  all_sites: Row,
  atoms: Size,

  // A change is counted in bonds between like atoms. This is all ones if more of those is downhill.
  reversed: Moves,

  // Twice the energy is `twice_unmixed`, less `coupling` for each bond between unlike atoms.
  twice_unmixed: Int,
  coupling: Int,
} where atoms <= max_atoms and coupling != 0

// A step with no move to make reads lane 64, which is there to do nothing.
type Padded = [u8; 2 * batch_size]

pub type Desk {
  spots: [Spot; max_atoms + batch_size] = [0; max_atoms + batch_size],  // by atom

  // In the high half, the sites of the element whose atoms aren't taking their turns.
  lines: Row = [0; batch_size],

  others: Padded = [0; 2 * batch_size],
  here: Padded = [0; 2 * batch_size],   // the spot of a move's own atom
  there: Padded = [0; 2 * batch_size],  // and of the other
  here_bits: Row = [0; batch_size],
  there_bits: Row = [0; batch_size],
  changes: Row = [0; batch_size],  // signed
  allowed: Row = [0; batch_size],
  pending: Moves = 0,
  _to_whole_vectors: [u64; 7] = [0; 7],
}

// Returns none if this kernel doesn't suit the alloy.
pub fn Binary.of(alloy: Alloy, quanta: Quanta) -> Binary? {
  cells = alloy.lattice.cells
  coupling = quanta.size * quanta.coupling(alloy, 0, 1, 1)
  if alloy.elements.size != 2 or cells > max_cells or coupling == 0 { return none }

  blank = row(_ => 0)
  var binary = Binary {
    surroundings: Box.of([blank; max_atoms]),
    sides: [blank; 4],
    corners: [blank; 4],
    own_bits: blank,
    neighbor_bits: blank,
    at: [blank; 3],
    near: [blank; 3],
    all_sites: blank,
    atoms: alloy.atom_count(),
    reversed: if coupling < 0 { u64.max_value() } else { 0 },
    twice_unmixed: neighbor_count
      * (alloy.elements[0].count * alloy.bonds[0][0] + alloy.elements[1].count * alloy.bonds[1][1]),
    coupling,
  }

  for site in 0..alloy.atom_count() { binary.add_site(alloy, site) }
  binary
}

fn Binary.add_site(edit self, alloy: Alloy, site: Size) {
  spot = spot_of(alloy, site)
  (line, bit) = (spot % 64, u8(1) << (spot / 64))
  @all_sites[line] |= bit << 4
  @surroundings[spot][line] = bit << 4
  for neighbor in alloy.lattice.neighbors[site] {
    beside = spot_of(alloy, neighbor)
    @surroundings[spot][beside % 64] |= 1 << (beside / 64)
  }

  (x, y, z) = lattice.position_of(site, alloy.lattice.cells)
  edge = 2 * alloy.lattice.cells
  (xs, ys, zs) = (around(x, edge), around(y, edge), around(z, edge))
  @own_bits[x_key(spot)] = bit | (bit << 4)
  @neighbor_bits[x_key(spot)] = (1 << (xs[0] / 2)) | (1 << (xs[2] / 2)) | (bit << 4)
  for k in 0..4 {
    @sides[k][line] = u8(8 * ys[(2 * k + 1) / 3] + zs[(2 * k + 1) % 3])
    @corners[k][line] = u8(8 * ys[k / 2 * 2] + zs[k % 2 * 2])
  }

  for axis, three in [xs, ys, zs] {
    key = if axis == 0 { x_key(spot) } else { line }
    @at[axis][key] = 1 << three[1]
    for coordinate in three { @near[axis][key] |= 1 << coordinate }
  }
}

fn around(at: Int, edge: Int) -> [Int; 3] { [(at + edge - 1) % edge, at, (at + 1) % edge] }

fn spot_of(alloy: Alloy, site: Size) -> Spot {
  (x, y, z) = lattice.position_of(site, alloy.lattice.cells)
  u8(64 * (x / 2) + 8 * y + z)
}

// Six bits that are enough to tell a spot's x.
inline fn x_key(spot: Spot) -> u8 { ((spot >> 2) & high_half) | (spot & low_half) }

pub Binary is Kernel {
  fn new_desk(self) -> Desk { Desk {} }

  // A crystal is the second element's lines, and then the spots, in whole rows.
  fn pack(self, alloy: Alloy, sites: [Site]) -> List<u8> {
    var crystal = List<u8>.filled(batch_size + @atoms.round_up(batch_size), 0)
    for atom, site in sites {
      spot = spot_of(alloy, site)
      crystal[spot % 64] |= alloy.element_of[atom] << (4 + spot / 64)
      crystal[batch_size + atom] = spot
    }

    crystal
  }

  inline fn load(self, edit desk: Desk, crystal: [u8]) {
    rows.put(edit desk.lines, 0, rows.row_at(crystal, 0))
    for atom in 0..@atoms by batch_size {
      rows.put(edit desk.spots, atom, rows.row_at(crystal, batch_size + atom))
    }
  }

  inline fn store(self, desk: Desk, edit crystal: [u8]) {
    rows.put(edit crystal, 0, desk.lines)
    for atom in 0..@atoms by batch_size {
      rows.put(edit crystal, batch_size + atom, rows.row_at(desk.spots, atom))
    }
  }

  inline fn deal(self, edit desk: Desk, others: WideRow, allowed: Row) {
    atoms = row(k => u8.wrap(others[k]))
    there = rows.translate(desk.spots, atoms)
    for k in 0..batch_size {
      desk.others[k] = atoms[k]
      desk.there[k] = there[k]
      desk.allowed[k] = allowed[k] ^ u8.wrap(@reversed)
    }
  }

  inline fn begin(self, edit desk: Desk, batch: Batch) -> Moves {
    (here, there) = (rows.row_at(desk.spots, batch.first_atom), row(k => desk.there[k]))
    (here_key, there_key) = (row(k => x_key(here[k])), row(k => x_key(there[k])))
    (here_bits, there_bits) = (shuffle(@own_bits, here_key), shuffle(@own_bits, there_key))

    sums = @line_sums(desk.lines)
    gained = count(sums, here, shuffle(@neighbor_bits, here_key))
    lost = count(sums, there, shuffle(@neighbor_bits, there_key))

    // If the two are neighbors, the other atom has been counted among those that it would gain.
    (x, y, z) =
      (@overlap(0, here_key, there_key), @overlap(1, here, there), @overlap(2, here, there))
    touching = row(k => min(min(x[k], 1), min(y[k], z[k])))

    changes = row(k => gained[k] -% touching[k] -% lost[k])
    for k in 0..batch_size {
      desk.here[k] = here[k]
      desk.here_bits[k] = here_bits[k]
      desk.there_bits[k] = there_bits[k]
      desk.changes[k] = changes[k]
    }

    desk.others[batch_size] = u8(batch.first_atom)  // `finish` writes that spot again.
    desk.pending = batch.moves & @accepted(changes, desk.allowed)
    desk.pending
  }

  // Makes the first move that's accepted, and corrects the changes of those after it.
  inline fn step(self, edit desk: Desk, batch: Batch) -> Moves {
    lane = desk.pending.trailing_zeros()
    later = batch.moves & rows.after_first(desk.pending)
    (to, from) = (desk.here[lane], desk.there[lane])
    desk.spots[desk.others[lane]] = to

    // A site has two bits set in `votes` if it gains a neighbor, and none if it loses one.
    (entered, left) = (row(k => @surroundings[to][k]), row(k => @surroundings[from][k]))
    raised = row(k => left[k] <<% 4)
    votes = row(k => (entered[k] | high_half) ^ raised[k])
    there = row(k => desk.there[k])
    (for_here, for_there) = (shuffle(votes, row(k => desk.here[k])), shuffle(votes, there))
    corrections = row(
      k => u8((for_here[k] & desk.here_bits[k]).count_ones())
        -% u8((for_there[k] & desk.there_bits[k]).count_ones())
    )

    // Later moves that picked the same atom have to follow it. Making this move and then one of
    // those has the outcome that the later one alone would have had.
    sharers = moves_where(k => has(later, k) & (there[k] == from))
    (own, to_bits) = (desk.changes[lane % batch_size], desk.here_bits[lane % batch_size])
    rest = later ^ sharers
    shared = row(k => if has(sharers, k) { desk.changes[k] -% own } else { desk.changes[k] })
    changes = row(k => if has(rest, k) { shared[k] +% corrections[k] } else { shared[k] })
    for k in 0..batch_size {
      desk.lines[k] ^= entered[k] ^ left[k]
      desk.there[k] = if has(sharers, k) { to } else { there[k] }
      desk.there_bits[k] = if has(sharers, k) { to_bits } else { desk.there_bits[k] }
      desk.changes[k] = changes[k]
    }

    desk.pending = later & @accepted(changes, desk.allowed)
    desk.pending
  }

  inline fn finish(self, edit desk: Desk, batch: Batch) -> Int {
    made = batch.moves & @accepted(desk.changes, desk.allowed)
    own = row(k => if has(made, k) { desk.there[k] } else { desk.here[k] })
    beyond = rows.row_at(desk.spots, batch.first_atom)
    rows.put(edit desk.spots, batch.first_atom, row(k => if has(batch.moves, k) {
      own[k]
    } else {
      beyond[k]
    }))

    if batch.ends_element {
      for k in 0..batch_size { desk.lines[k] ^= @all_sites[k] }
    }

    @coupling.sign() * rows.signed_sum(desk.changes, made)
  }

  inline fn measure(self, desk: Desk, alloy: Alloy, energy: Int) -> Order {
    // A word has the lines of one y, and a sublattice is those of every other y and z.
    by_line = row(k => u8((desk.lines[k] & high_half).count_ones()))
    var by_y = [u64(0); 2]
    for y in 0..8 { by_y[y % 2] += by_line.load_le64(8 * y) }
    (even, odd) = (by_y[0] *% 0x0001_0001_0001_0001, by_y[1] *% 0x0001_0001_0001_0001)
    counts = [u8.wrap(even >> 48), u8(even >> 56), u8(odd >> 56), u8.wrap(odd >> 48)]

    var census: order.Census = [[0; 4]; max_elements]
    for k in 0..4 {
      (census[0][k], census[1][k]) = (i32(@atoms / 4) - counts[k], counts[k])
    }

    order.from_counts(alloy, (@twice_unmixed - 2 * energy) / @coupling, census)
  }
}

inline fn Binary.accepted(self, changes: Row, allowed: Row) -> Moves {
  quanta.accepted(changes, allowed) ^ @reversed
}

// It's 0 where two spots are more than 1 apart along the axis.
inline fn Binary.overlap(self, axis: Size, a: Row, b: Row) -> Row {
  (near, at) = (shuffle(@near[axis], a), shuffle(@at[axis], b))
  row(k => near[k] & at[k])
}

// For each bit of each line, how many of its four sides have it in the low half, and how many of
// its corners in the high one. That's the first two rows' bits plus twice the third's.
inline fn Binary.line_sums(self, lines: Row) -> [Row; 3] {
  lowered = row(k => lines[k] >> 4)
  var terms = [[u8(0); batch_size]; 4]
  for term in 0..4 {
    (side, corner) = (shuffle(lowered, @sides[term]), shuffle(lines, @corners[term]))
    for k in 0..batch_size { terms[term][k] = side[k] | (corner[k] & high_half) }
  }

  (a, b, c) = (terms[0], terms[1], terms[2])
  [terms[3], row(k => a[k] ^ b[k] ^ c[k]), row(k => (a[k] & b[k]) | (c[k] & (a[k] | b[k])))]
}

// How many of each spot's neighbors are in the lines that were summed.
inline fn count(sums: [Row; 3], spots: Row, neighbor_bits: Row) -> Row {
  var found = [[u8(0); batch_size]; 3]
  for term in 0..3 {
    line = shuffle(sums[term], spots)
    for k in 0..batch_size {
      found[term][k] = u8((line[k] & neighbor_bits[k]).count_ones())
    }
  }

  row(k => (found[0][k] +% found[1][k]) +% (found[2][k] +% found[2][k]))
}
