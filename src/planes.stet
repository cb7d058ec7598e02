// The kernel for any number of elements, on up to 8 cells along an edge.
//
// Each element has a *plane*, with a bit for each site that it holds. A byte of it is a *line* of
// sites along x, and the whole plane is four vectors, so a batch counts its neighbors by shuffles.
// Positions are in halves of a cell's edge, and two sites are neighbors if they differ by at most 1
// along every axis.
import ./alloy { Alloy, max_elements }
import ./bonding { Bonding }
import ./crystal { Atom, element_at, is_crystal }
import ./deal as deals { Deal }
import ./kernel { Batch, Kernel }
import ./lattice { Cells, Place, Site, neighbor_count }
import ./order { Order }
import ./quanta { Quanta }
import ./replica { atoms_at }
import ./rows {
  Lane, Moves, Row, WideRow, batch_size, has, is_byte_of, look_up, moves_where, ones, row, wide_row,
}

part proofs/planes_tables, proofs/planes_desk, proofs/planes_steps, proofs/planes_ends

pub const max_cells = 8

type FewCells = Cells where it <= max_cells

const plane_bits = 2048
const plane_bytes = plane_bits / 8
const plane_words = plane_bits / 64

// An atom's bit among all the planes. From the top, it has 3 bits of element, then x % 2, 4 bits of
// z, 3 of y / 2 and 3 of x / 2. The sum of x, y and z is even, which gives y % 2.
type Spot = u16

// The x, y and z of a site for each move, which are below 16.
type Positions = [Row; 3]

// What a later move has to do with one that's made, as bits. `here` is where a move's own atom
// stands, and `there` is where the other does.
const here_near_here = 1
const here_near_there = 2
const there_near_here = 4
const there_near_there = 8
const there_at_here = 64  // With either of these last two, both moves have picked the same atom.
const there_at_there = 128
const here_bits: u8 = here_near_here | here_near_there

// The tables that depend only on the lattice.
type Geometry {
  // By the made move's two coordinates along an axis, and then one of the later move's: the bits
  // that this axis allows.
  relations: [[u8; 16]; 256],

  // By coordinate: the bits around an x in each half of a plane, and what the y or z before it, at
  // it and after it adds to a line's offset.
  x_bits: [[u8; 16]; 2],
  y_offsets: [[u8; 16]; 3],
  z_offsets: [[u8; 16]; 3],

  is_near: Row,  // 255 or 0, by the difference of two coordinates
  all_sites: [u64; plane_words],
  cells: FewCells,
}
  claim are_relations(@relations, @cells) and are_offsets(self)
  claim is_nearness(@is_near, @cells) and are_all_sites(@all_sites, @cells)

pub type Planes {
  geometry: Geometry,

  // A pair of tables for each two elements: for making a move, and for taking it back. A table goes
  // by 16 times a later move's other element, plus its bits.
  corrections: List<[u8; 128]>,

  // By a move's own element, a neighbor's element, and the move's other element.
  couplings: [[[u8; 16]; max_elements]; max_elements],
  shared_bonds: [[u8; 16]; max_elements],  // negated, where the neighbor is the other atom

  batches: List<Batch>,
  elements: Size,
  atoms: Size,
  bonding: ProofOnly<Bonding>,
} where elements <= max_elements and atoms <= plane_bits
  claim @bonding.is_exact() and @geometry.cells == @bonding.cells()
  claim @elements == @bonding.alloy.elements.size and @atoms == @bonding.alloy.atom_count()
  claim are_couplings(@couplings, @shared_bonds, @bonding, @elements)
  claim @corrections.size == 2 * @elements * @elements and are_corrections(@corrections, @bonding)

pub type Desk {
  // While an element's atoms take their turns, its own plane isn't needed, and is left stale.
  planes: [u64; plane_words * max_elements] = [0; plane_words * max_elements],

  others: WideRow = [0; batch_size],
  from: WideRow = [0; batch_size],  // the other atom's spot
  to: WideRow = [0; batch_size],    // and its spot if the move is made
  here: Positions = [[0; batch_size]; 3],
  there: Positions = [[0; batch_size]; 3],
  both: [Row; 3] = [[0; batch_size]; 3],  // 16 times here, plus there
  kinds: Row = [0; batch_size],           // 16 times the other element
  changes: Row = [0; batch_size],         // signed
  allowed: Row = [0; batch_size],
  tables: Row = [0; batch_size],  // which corrections toggling the move would call for
  made: Moves = 0,
  pending: Moves = 0,
  spots: List<Spot> = List.filled(plane_bits + batch_size, 0),  // by atom
}
  claim are_paired(@here, @there, @both)

pub fn Planes.new(alloy: Alloy, quanta: Quanta) -> Planes {
  require alloy.lattice.cells <= max_cells
  proved require quanta.suit(alloy)
  claim identical(result.bonding, Bonding { alloy, quanta })

  cells = alloy.lattice.cells
  elements = alloy.elements.size
  spec model = Bonding { alloy, quanta }
  var couplings = [[[u8(0); 16]; max_elements]; max_elements]
  var shared_bonds = [[u8(0); 16]; max_elements]
  for a in 0..elements {
    shared_bonds[a] = sixteen(b => u8.wrap(-coupling(alloy, quanta, a, b, b)))
    couplings[a] = couplings_of(alloy, quanta, a)
  }

  Planes {
    geometry: Geometry.new(cells),
    corrections: List.filled_by(
      2 * elements * elements,
      table => corrections_of(alloy, quanta, table),
    ),
    couplings,
    shared_bonds,
    batches: kernel.batches_of(alloy),
    elements,
    atoms: alloy.atom_count(),
    bonding: proof_only(model),
  }
}

inline fn sixteen(byte_at: fn(Size) -> u8) -> [u8; 16] {
  var bytes = [u8(0); 16]
  for k in 0..16 { bytes[k] = byte_at(k) }
  bytes
}

// It's 0 for the places in a table that no element uses.
fn coupling(alloy: Alloy, quanta: Quanta, a: Size, b: Size, neighbor: Size) -> Int {
  claim result == Bonding { alloy, quanta }.coupling(a, b, neighbor)

  if max(a, max(b, neighbor)) < alloy.elements.size {
    quanta.coupling(alloy, a, b, neighbor)
  } else {
    0
  }
}

fn couplings_of(alloy: Alloy, quanta: Quanta, a: Size) -> [[u8; 16]; max_elements] {
  claim are_couplings_of(result, Bonding { alloy, quanta }, a, max_elements)

  var tables = [[u8(0); 16]; max_elements]
  for neighbor in 0..max_elements {
    tables[neighbor] = sixteen(b => u8.wrap(coupling(alloy, quanta, a, b, neighbor)))
  }

  tables
}

fn corrections_of(alloy: Alloy, quanta: Quanta, table: Size) -> [u8; 128] {
  claim every key, byte in result {
    is_byte_of(byte, correction(Bonding { alloy, quanta }, table, key))
  }

  (a, neighbor) = (table / 2 / alloy.elements.size, table / 2 % alloy.elements.size)
  var bytes = [u8(0); 128]
  for key in 0..128 {
    gain = coupling(alloy, quanta, a, key / 16, neighbor) * neighbors_gained(u8(key % 16))
    bytes[key] = u8.wrap(if table % 2 == 0 { gain } else { -gain })
  }

  bytes
}

fn Geometry.new(cells: FewCells) -> Geometry {
  claim result.cells == cells

  var relations = [[u8(0); 16]; 256], all_sites = [u64(0); plane_words]
  for pair in 0..256 {
    invariant every done in 0..pair {
      every at in 0..16 {
        relations[done][at] == relation(done / 16, done % 16, at, cells)
      }
    }

    relations[pair] = sixteen(at => relation(pair / 16, pair % 16, at, cells))
  }

  for word in 0..plane_words { all_sites[word] = sites_in(word, cells) }
  Geometry {
    relations,
    x_bits: [sixteen(x => bits_around(x, 0, cells)), sixteen(x => bits_around(x, 1, cells))],
    y_offsets: [
      sixteen(y => back(y, cells) / 2),
      sixteen(y => u8(y / 2)),
      sixteen(y => ahead(y, cells) / 2),
    ],
    z_offsets: [
      sixteen(z => 8 * back(z, cells)),
      sixteen(z => u8(8 * z)),
      sixteen(z => 8 * ahead(z, cells)),
    ],
    is_near: row(gap => if is_near(min(gap, batch_size - gap), 0, cells) { 255 } else { 0 }),
    all_sites,
    cells,
  }
}

type Coordinate = Int where 0 <= it < 2 * max_cells

fn back(at: Coordinate, cells: FewCells) -> u8 {
  u8(if at == 0 { 2 * cells - 1 } else { at - 1 })
}

fn ahead(at: Coordinate, cells: FewCells) -> u8 {
  u8(if at + 1 < 2 * cells { at + 1 } else { 0 })
}

fn is_near(a: Size, b: Size, cells: FewCells) -> Bool {
  claim result == lattice.is_near(a, b, cells)

  gap = (a - b).abs()
  gap <= 1 or gap == 2 * cells - 1
}

fn bits_around(x: Coordinate, half: Size, cells: FewCells) -> u8 {
  if x % 2 == half {
    1 << (x / 2)
  } else {
    (1 << (back(x, cells) / 2)) | (1 << (ahead(x, cells) / 2))
  }
}

// A word has one z, with a byte for each y / 2 and a bit for each x / 2.
fn sites_in(word: Size, cells: FewCells) -> u64 {
  lines = u64(0x0101_0101_0101_0101) >> (8 * (max_cells - cells))
  if word % 16 < 2 * cells { lines * ((u64(1) << cells) - 1) } else { 0 }
}

fn relation(here: Size, there: Size, later: Size, cells: FewCells) -> u8 {
  var bits: u8 = 0
  if later == here { bits |= there_at_here }
  if later == there { bits |= there_at_there }
  if is_near(here, later, cells) { bits |= here_near_here | there_near_here }
  if is_near(there, later, cells) { bits |= here_near_there | there_near_there }
  bits
}

// When an atom goes from there to here: what a later move's here gains, less what its there does.
fn neighbors_gained(bits: u8) -> Int {
  (bits & (here_near_here | there_near_there)).count_ones()
    - (bits & (here_near_there | there_near_here)).count_ones()
}

fn spot_of(alloy: Alloy, site: Size, element: Size) -> Spot {
  spec place = lattice.place_of(site, alloy.lattice.cells)
  claim if place.is_site(alloy.lattice.cells) and alloy.lattice.cells <= max_cells {
    atom_at(result) == Atom { element, place }
  }

  (x, y, z) = lattice.position_of(site, alloy.lattice.cells)
  u16(plane_bits * element + 1024 * (x % 2) + 64 * z + 8 * (y / 2) + x / 2)
}

fn site_at(spot: Spot, cells: Cells) -> Site {
  spec place = atom_at(spot).place
  claim if place.is_site(cells) { lattice.place_of(result, cells) == place }

  (odd, z) = (Int(spot) / 1024 % 2, Int(spot) / 64 % 16)
  lattice.site_at((2 * (Int(spot) % 8) + odd, 2 * (Int(spot) / 8 % 8) + (odd + z) % 2, z), cells)
}

// An atom's spot once it has taken another's site.
inline fn moved(spot: Spot, other: Spot) -> Spot {
  claim atom_at(result) == Atom { ..atom_at(spot), place: atom_at(other).place }

  spot ^ ((spot ^ other) & (plane_bits - 1))
}

// A packed crystal is its planes, and then its spots, which start at this byte.
inline fn Planes.spots_start(self) -> Size { plane_bytes * @elements }

pub Planes is Kernel {
  fn new_desk(self) -> Desk { Desk {} }

  fn pack(self, alloy: Alloy, sites: [Site]) -> List<u8> {
    spec atoms = atoms_at(alloy, sites)
    spec is_sound = identical(alloy, @bonding.alloy) and is_crystal(alloy, atoms)
    var crystal = List<u8>.filled(@spots_start() + 2 * @atoms, 0)
    for atom, site in sites {
      invariant if is_sound { @lists(crystal, atoms[..atom], 0) }

      spec before = crystal
      spot = spot_of(alloy, site, alloy.element_of[atom])
      crystal[spot / 8] |= 1 << (spot % 8)
      crystal.store_le16(@spots_start() + 2 * atom, spot)
      proof if is_sound { one_more_packed(self, before, crystal, atoms, atom, spot) }
    }

    crystal
  }

  fn unpack(self, alloy: Alloy, crystal: [u8]) -> List<Site> {
    spots = crystal[@spots_start()..]
    List.filled_by(@atoms, atom => site_at(spots.load_le16(2 * atom), alloy.lattice.cells))
  }

  inline fn load(self, edit desk: Desk, crystal: [u8]) {
    for word in 0..plane_words * @elements {
      invariant crystal.size >= 8 * word
        and every at in 0..8 * word { byte_in(desk.planes, at) == crystal[at] }

      desk.planes[word] = crystal.load_le64(8 * word)
    }

    spots = crystal[@spots_start()..][..2 * @atoms]
    for atom in 0..@atoms {
      invariant atom <= desk.spots.size
        and every done in 0..atom { desk.spots[done] == spot_in(spots, 2 * done) }

      desk.spots[atom] = spots.load_le16(2 * atom)
    }

    proof alike_hold_the_same(self, desk, crystal)
  }

  inline fn store(self, desk: Desk, edit crystal: [u8]) {
    for word in 0..plane_words * @elements {
      invariant crystal.size >= 8 * word
        and every at in 0..8 * word { byte_in(desk.planes, at) == crystal[at] }

      crystal.store_le64(8 * word, desk.planes[word])
    }

    edit spots = crystal[@spots_start()..][..2 * @atoms]
    for atom in 0..@atoms {
      invariant atom <= desk.spots.size
        and every done in 0..atom { desk.spots[done] == spot_in(spots, 2 * done) }

      spots.store_le16(2 * atom, desk.spots[atom])
    }

    proof alike_hold_the_same(self, desk, crystal)
  }

  inline fn deal(self, edit desk: Desk, others: WideRow, allowed: Row) {
    for k in 0..batch_size { desk.allowed[k] = allowed[k] }
    for k in 0..batch_size { desk.others[k] = others[k] % plane_bits }
    for k in 0..batch_size { desk.from[k] = desk.spots[desk.others[k]] }
  }

  inline fn begin(self, edit desk: Desk, batch: Batch) -> Moves {
    claim (result == 0) == @is_settled(desk)
    claim every deal: Deal {
      if deal.batch == batch and @is_dealt(old desk, deal) { @is_under_way(desk, deal) }
    }

    own = rows.wide_row_at(desk.spots, batch.first_atom)
    from = wide_row(k => desk.from[k])
    for k in 0..batch_size { desk.to[k] = moved(from[k], own[k]) }

    (here, there) = (positions_of(own), positions_of(from))
    kinds = row(k => (u8(from[k] >> 8) >> 3) & 7)
    changes = @first_changes(desk, batch.element, kinds, here, there)
    for axis in 0..3 {
      invariant every done in 0..axis {
        every k in 0..batch_size {
          desk.here[done][k] == here[done][k]
            and desk.there[done][k] == there[done][k]
            and desk.both[done][k] == pair(here[done][k], there[done][k])
        }
      }

      for k in 0..batch_size {
        desk.here[axis][k] = here[axis][k]
        desk.there[axis][k] = there[axis][k]
        desk.both[axis][k] = (here[axis][k] <<% 4) | there[axis][k]
      }
    }

    first_table = u8(2 * @elements * batch.element)
    for k in 0..batch_size {
      desk.kinds[k] = kinds[k] <<% 4
      desk.changes[k] = changes[k]
      desk.tables[k] = first_table +% kinds[k] +% kinds[k]
    }

    desk.made = 0
    desk.pending = batch.moves & quanta.accepted(changes, desk.allowed)
    spec moves = Untried { planes: desk.planes, own: batch.element, kinds, here, there }
    prove @is_beginning(old desk, desk, batch, moves)
    prove every deal: Deal {
      if deal.batch == batch and @is_dealt(old desk, deal) { @has_made(desk, deal) }
    } by {
      beginning_is_sound(self, old desk, desk, deal, moves)
    }

    desk.pending
  }

  // Few of a batch's moves affect each other, so this makes all that are accepted as things stand,
  // and takes back any that no longer are. The first of those is certain, so the steps do end.
  inline fn step(self, edit desk: Desk, batch: Batch) -> Moves {
    claim (result == 0) == @is_settled(desk)
    claim every deal: Deal {
      if deal.batch == batch and @is_under_way(old desk, deal) { @is_under_way(desk, deal) }
    }

    if desk.pending == 0 { return 0 }

    left = @toggle_unshared(edit desk, batch)
    if left != 0 { @toggle_shared(edit desk, batch, left.trailing_zeros()) }

    desk.pending = desk.made ^ (batch.moves & quanta.accepted(desk.changes, desk.allowed))
    desk.pending
  }

  inline fn finish(self, edit desk: Desk, batch: Batch) -> Int {
    stayed = rows.wide_row_at(desk.spots, batch.first_atom)
    made = desk.made
    spots = wide_row(k => if has(made, k) { moved(stayed[k], desk.from[k]) } else { stayed[k] })
    edit own = desk.spots[batch.first_atom..][..batch_size]
    for k in 0..batch_size { own[k] = spots[k] }
    if batch.ends_element { @refresh_plane(edit desk, batch.element) }
    prove @is_finishing(old desk, desk, batch)
    prove every deal: Deal {
      if deal.batch == batch and @has_made(old desk, deal) {
        @has_finished(desk, deal, made, rows.signed_total(desk.changes, made, batch_size))
      }
    } by {
      finishing_is_sound(self, old desk, desk, deal)
    }

    rows.signed_sum(desk.changes, made)
  }

  simd fn measure(self, desk: Desk, alloy: Alloy, _energy: Int) -> Order {
    var like_ends = 0, census: order.Census = [[0; 4]; max_elements]
    for batch in @batches {
      here = positions_of(rows.wide_row_at(desk.spots, batch.first_atom))
      like_ends += rows.signed_sum(
        desk.count(batch.element, @geometry.lines_around(here)),
        batch.moves,
      )
    }

    for element in 0..@elements {
      plane = desk.planes[plane_words * element..][..plane_words]
      var counts = [0; 4]
      for z in 0..16 {
        counts[2 * (z % 2)] += plane[z].count_ones()
        counts[3 - 2 * (z % 2)] += plane[16 + z].count_ones()
      }

      for k in 0..4 { census[element][k] = i32(counts[k]) }
    }

    order.from_counts(alloy, (neighbor_count * @atoms - like_ends) / 2, census)
  }

  spec fn model(self) -> Bonding { @bonding }

  // The first element's plane is left out, since only `measure` reads it.
  spec fn is_packed(self, crystal: [u8], atoms: [Atom]) -> Bool {
    is_crystal(@bonding.alloy, atoms) and @lists(crystal, atoms, 0)
  }

  spec fn holds(self, desk: Desk, atoms: [Atom], turn: Int) -> Bool {
    is_crystal(@bonding.alloy, atoms)
      and @marks(desk.planes, atoms, turn)
      and atoms.size <= desk.spots.size
      and every number, atom in atoms { atom_at(desk.spots[number]) == atom }
  }

  spec fn is_dealt(self, desk: Desk, deal: Deal) -> Bool {
    deal.is_fair(@bonding)
      and @holds(desk, deal.atoms, deal.batch.element)
      and every k in 0..batch_size {
        if has(deal.batch.moves, k) {
          desk.others[k] == deal.others[k] and desk.spots.get(desk.others[k]) == desk.from[k]
        }
      }
  }

  spec fn is_under_way(self, desk: Desk, deal: Deal) -> Bool {
    deals.is_within(desk.pending, deal.batch.moves) and @has_made(desk, deal)
  }

  spec fn is_settled(self, desk: Desk) -> Bool { desk.pending == 0 }

  spec fn made(self, desk: Desk, _batch: Batch) -> Moves { desk.made }
}

// Each move's change, as if no other were made.
inline fn Planes.first_changes(
  self,
  desk: Desk,
  own: u8,
  kinds: Row,
  here: Positions,
  there: Positions,
) -> Row {
  spec moves = Untried { planes: desk.planes, own, kinds, here, there }
  claim every k in 0..batch_size { is_byte_of(result[k], @first_change(moves, k, @elements)) }

  (around_here, around_there) = (@geometry.lines_around(here), @geometry.lines_around(there))

  // If the two are neighbors, each count supposes that the other atom stays put.
  var changes = look_up(@shared_bonds[own], kinds)
  for axis in 0..3 {
    invariant every k in 0..batch_size { changes[k] == @shared_bond(moves, k, axis) }

    near = rows.shuffle(@geometry.is_near, row(k => here[axis][k] -% there[axis][k]))
    for k in 0..batch_size { changes[k] &= near[k] }
  }

  for neighbor in 0..@elements {
    invariant every k in 0..batch_size { is_byte_of(changes[k], @first_change(moves, k, neighbor)) }

    if neighbor == own { continue }

    couplings = look_up(@couplings[own][neighbor], kinds)
    (gained, lost) = (desk.count(neighbor, around_here), desk.count(neighbor, around_there))
    spec before = changes
    for k in 0..batch_size {
      changes[k] = changes[k] +% couplings[k] *% (gained[k] -% lost[k])
    }

    prove every k in 0..batch_size {
      is_byte_of(changes[k], @first_change(moves, k, neighbor + 1))
    } by {
      one_more_element(self, moves, k, neighbor, before[k], couplings[k], gained[k], lost[k])
    }
  }

  changes
}

// What each move has to do with the one in `lane`.
inline fn Planes.relate(
  self,
  both: [Row; 3],
  lane: Lane,
  here: Positions,
  there: Positions,
) -> Row {
  claim every k in 0..batch_size {
    result[k] == @related(place_in(both, lane), place_in(here, k), place_in(there, k))
  }

  var of_here = row(_ => 255), of_there = row(_ => 255)
  for axis in 0..3 {
    invariant every k in 0..batch_size {
      of_here[k] == @relations_to(place_in(both, lane), place_in(here, k), axis)
        and of_there[k] == @relations_to(place_in(both, lane), place_in(there, k), axis)
    }

    relations = @geometry.relations[both[axis][lane]]
    (by_here, by_there) = (look_up(relations, here[axis]), look_up(relations, there[axis]))
    for k in 0..batch_size {
      of_here[k] &= by_here[k]
      of_there[k] &= by_there[k]
    }
  }

  row(k => (of_here[k] & here_bits) | (of_there[k] & ~here_bits))
}

// Makes a move or takes it back, and returns what that adds to later moves' changes.
inline fn Planes.toggle(self, edit desk: Desk, lane: Lane, kinds_and_bits: Row) -> Row {
  spec number = (old desk).tables[lane]
  claim has_toggled_atom(old desk, desk.planes, desk.spots, lane)
  claim desk.tables == (old desk).tables.with_item_at(lane, number ^ 1)
  claim number < @corrections.size
    and every k in 0..batch_size { result[k] == @corrections[number][kinds_and_bits[k] & 127] }

  (from, to) = (Int(desk.from[lane]), Int(desk.to[lane]))
  other = desk.others[lane]
  desk.spots[other] ^= u16(from ^ to)
  desk.planes[from >> 6] ^= 1 << (from & 63)
  desk.planes[to >> 6] ^= 1 << (to & 63)

  table = desk.tables[lane]
  desk.tables[lane] = table ^ 1
  corrections = @corrections[table]
  row(k => corrections[kinds_and_bits[k] & 127])
}

// Toggles pending moves until one has the same other atom as a later move. Returns those left.
inline fn Planes.toggle_unshared(self, edit desk: Desk, batch: Batch) -> Moves {
  claim deals.is_within(result, old desk.pending)
  claim if deals.is_within(old desk.pending, batch.moves) { @stays_true(old desk, desk, batch) }

  (here, there) = (desk.here, desk.there)
  kinds = row(k => desk.kinds[k])
  var changes = row(k => desk.changes[k]), left = desk.pending
  prove identical(desk.midway(changes, left), desk)
  while left != 0 {
    invariant deals.is_within(left, old desk.pending)
    invariant here == desk.here and there == desk.there and kinds == desk.kinds
    invariant if deals.is_within(old desk.pending, batch.moves) {
      @stays_true(old desk, desk.midway(changes, left), batch)
    }

    lane = left.trailing_zeros() % batch_size
    later = batch.moves & rows.after_first(left)
    proof rows.first_move(left)
    bits = @relate(desk.both, lane, here, there)
    if moves_where(k => has(later, k) & (bits[k] >= there_at_here)) != 0 { break }

    spec before = desk.midway(changes, left)
    prove @sees_no_sharer(before, batch.moves, lane)
    corrections = @toggle(edit desk, lane, row(k => kinds[k] | bits[k]))
    for k in 0..batch_size {
      changes[k] = if has(later, k) { changes[k] +% corrections[k] } else { changes[k] }
    }

    proof rows.dropping_first(desk.made, desk.pending, left)
    left &= left - 1
    spec after = desk.midway(changes, left)
    prove @is_toggled(before, after, batch.moves, lane)
    proof if has(batch.moves, lane) { toggle_stays_true(self, before, after, batch, lane) }
  }

  spec last = desk.midway(changes, left)
  for k in 0..batch_size { desk.changes[k] = changes[k] }
  desk.made ^= desk.pending ^ left
  prove identical(desk, last)
  left
}

// Toggles a move whose other atom has been picked by later moves too, so that they have to follow
// it. That's simple only while no later move is made, so those are taken back first, in reverse.
inline fn Planes.toggle_shared(self, edit desk: Desk, batch: Batch, first: Lane) {
  spec is_in_batch = has(batch.moves, first) and deals.is_within(old desk.made, batch.moves)
  claim if is_in_batch { @stays_true(old desk, desk, batch) }

  var left = (desk.made | (1 << first)) >> first << first
  while left != 0 {
    invariant every k in 0..batch_size {
      k == first or has(left, k) == (k > first and has(desk.made, k))
    }

    invariant if is_in_batch {
      deals.is_within(left, batch.moves) and @stays_true(old desk, desk, batch)
    }

    lane = left.bit_width() - 1
    spec before = desk
    proof rows.last_move(left)
    later = batch.moves & rows.after_first(1 << lane)
    bits = @relate(desk.both, lane, desk.here, desk.there)
    sharers = later & moves_where(k => bits[k] >= there_at_here)
    corrections = @toggle(edit desk, lane, row(k => desk.kinds[k] | bits[k]))
    desk.made ^= 1 << lane
    left ^= 1 << lane

    // Making this move and then a sharer's has the outcome that the sharer's alone would have had.
    own = if has(desk.made, lane) { 0 -% desk.changes[lane] } else { desk.changes[lane] }
    for k in 0..batch_size {
      correction = if has(sharers, k) { own } else { corrections[k] }
      desk.changes[k] = if has(later, k) { desk.changes[k] +% correction } else { desk.changes[k] }
    }

    desk.follow(lane, sharers)
    prove @is_toggled(before, desk, batch.moves, lane)
    proof if is_in_batch { toggle_stays_true(self, before, desk, batch, lane) }
  }
}

// Points the `sharers` at where the other atom of the move in `lane` now is.
inline fn Desk.follow(edit self, lane: Lane, sharers: Moves) {
  spec leader = (old self).move(lane)
  claim every k in 0..batch_size {
    move = (old self).move(k)
    @move(k) == if has(sharers, k) { move.following(leader, has(@made, lane)) } else { move }
  }

  // `both` is written again in every lane, which leaves it as it was where nothing has moved.
  proof unfold are_paired(@here, @there, @both)

  is_made = has(@made, lane)
  spot = if is_made { @to[lane] } else { @from[lane] }
  for k in 0..batch_size {
    @from[k] = if has(sharers, k) { spot } else { @from[k] }
  }

  for axis in 0..3 {
    invariant every other in 0..3 {
      every k in 0..batch_size {
        if other < axis and has(sharers, k) {
          @there[other][k] == (if is_made { @here[other][lane] } else { (old @there)[other][lane] })
            and @both[other][k] == pair(@here[other][k], @there[other][k])
        } else {
          @there[other][k] == (old @there)[other][k] and @both[other][k] == (old @both)[other][k]
        }
      }
    }

    at = if is_made { @here[axis][lane] } else { @there[axis][lane] }
    there = row(k => if has(sharers, k) { at } else { @there[axis][k] })
    for k in 0..batch_size {
      @there[axis][k] = there[k]
      @both[axis][k] = (@here[axis][k] <<% 4) | there[k]
    }
  }
}

// An element holds the sites that no other does.
inline fn Planes.refresh_plane(self, edit desk: Desk, element: Size) {
  claim @is_refreshed(old desk.planes, desk.planes, element)

  var left = copy @geometry.all_sites
  for other in 0..@elements {
    plane = desk.planes[plane_words * other..][..plane_words]
    if other != element {
      for word in 0..plane_words { left[word] ^= plane[word] }
    }
  }

  desk.planes[plane_words * element..][..plane_words].copy_from(left)
}

inline fn positions_of(spots: WideRow) -> Positions {
  claim every k in 0..batch_size { place_in(result, k) == atom_at(spots[k]).place }

  (high, low) = (row(k => u8(spots[k] >> 8)), row(k => u8.wrap(spots[k])))
  var at: Positions = [[0; batch_size]; 3]
  for k in 0..batch_size {
    at[0][k] = ((low[k] +% low[k]) & 14) | ((high[k] >> 2) & 1)
    at[1][k] = ((low[k] >> 2) & 14) | (((high[k] >> 2) ^ (low[k] >> 6)) & 1)
    at[2][k] = ((high[k] <<% 2) & 12) | (low[k] >> 6)
  }

  at
}

// A site's neighbors lie on eight lines, of which four are in each half of a plane.
type Lines {
  offsets: [[Row; 4]; 2],
  bits: [Row; 2],  // which sites of those lines
}

// The lines that differ in both y and z have a neighbor at the same x. The others have two.
inline fn Geometry.lines_around(self, at: Positions) -> Lines {
  claim every k in 0..batch_size { result.lane(k) == @around(place_in(at, k)) }

  (x, y, z) = (at[0], at[1], at[2])
  ys = [look_up(@y_offsets[0], y), look_up(@y_offsets[1], y), look_up(@y_offsets[2], y)]
  zs = [look_up(@z_offsets[0], z), look_up(@z_offsets[1], z), look_up(@z_offsets[2], z)]
  prove every side in 0..3 {
    every k in 0..batch_size {
      ys[side][k] == @y_offsets[side][y[k] & 15] and zs[side][k] == @z_offsets[side][z[k] & 15]
    }
  }

  is_odd = moves_where(k => x[k] & 1 != 0)
  var lines = Lines {
    offsets: [[[0; batch_size]; 4]; 2],
    bits: [look_up(@x_bits[0], x), look_up(@x_bits[1], x)],
  }

  for line in 0..4 {
    invariant every done in 0..line {
      every k in 0..batch_size {
        lines.offsets[0][done][k] == @offset(place_in(at, k), 0, done)
          and lines.offsets[1][done][k] == @offset(place_in(at, k), 1, done)
      }
    }

    // `ys` and `zs` make a 3 by 3 square of lines, around the site's own. Its corners have 0 or 2
    // for both. If it's numbered row by row from 0, its sides are the odd ones: 1, 3, 5 and 7.
    odd = 2 * line + 1
    corner = row(k => ys[line / 2 * 2][k] | zs[line % 2 * 2][k])
    side = row(k => ys[odd / 3][k] | zs[odd % 3][k])
    prove every k in 0..batch_size {
      @offset(place_in(at, k), 0, line) == (if has(is_odd, k) { side[k] } else { corner[k] })
        and @offset(place_in(at, k), 1, line) == (if has(is_odd, k) { corner[k] } else { side[k] })
    }

    for k in 0..batch_size {
      lines.offsets[0][line][k] = if has(is_odd, k) { side[k] } else { corner[k] }
      lines.offsets[1][line][k] = if has(is_odd, k) { corner[k] } else { side[k] }
    }
  }

  prove every k in 0..batch_size { lines.lane(k) == @around(place_in(at, k)) } by {
    lane_is_around(self, lines, k, place_in(at, k))
  }

  lines
}

// How many of each site's neighbors are of this element.
inline fn Desk.count(self, element: Size, lines: Lines) -> Row {
  claim every k in 0..batch_size { result[k] == lines.lane(k).count(@planes, element, 8) }

  plane = @planes[plane_words * element..][..plane_words]
  var counts = row(_ => 0)
  for half in 0..2 {
    bytes = half_as_bytes(plane, half)
    prove every at, byte in bytes {
      byte == byte_in(@planes, plane_bytes * element + 128 * half + at)
    }

    for line in 0..4 {
      invariant every k in 0..batch_size {
        counts[k] == lines.lane(k).count(@planes, element, 4 * half + line)
      }

      found = row(k => bytes[lines.offsets[half][line][k] & 127] & lines.bits[half][k])
      for k in 0..batch_size { counts[k] = counts[k] +% u8(found[k].count_ones()) }
      prove every k in 0..batch_size {
        counts[k] == lines.lane(k).count(@planes, element, 4 * half + line + 1)
      } by {
        one_more_line(lines, k, @planes, element, half, line)
      }
    }
  }

  counts
}

inline fn half_as_bytes(plane: [u64], half: Size) -> [u8; 128] {
  claim every at, byte in result { byte == byte_in(plane, 128 * half + at) }

  var bytes = [u8(0); 128]
  for k in 0..16 { bytes.store_le64(8 * k, plane[16 * half + k]) }

  bytes
}
