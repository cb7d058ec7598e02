// The tables' bits are the lattice's neighbors.
part of binary

spec fn place_at(spot: Spot) -> Place {
  (y, z) = (Int(spot) / 8 % 8, Int(spot) % 8)
  Place { x: 2 * (Int(spot) / 64) + (y + z) % 2, y, z }
}

// It's 1 if the lines have this place.
spec fn mark(lines: Row, place: Place) -> Int {
  bit(lines.get(8 * place.y + place.z) else 0, 4 + place.x / 2)
}

spec fn marks_around(lines: Row, place: Place, cells: Int) -> Int {
  opaque
  place.sum_around(cells, near => mark(lines, near))
}

spec fn are_right(tables: Tables) -> Bool {
  opaque
  every key in 0..batch_size { are_right_at(tables, key) }
}

spec fn are_right_at(tables: Tables, key: rows.Lane) -> Bool {
  cells = tables.cells
  tables.sides[0][key] == line_at(key, -1, 0, cells)
    and tables.sides[1][key] == line_at(key, 0, -1, cells)
    and tables.sides[2][key] == line_at(key, 0, 1, cells)
    and tables.sides[3][key] == line_at(key, 1, 0, cells)
    and tables.corners[0][key] == line_at(key, -1, -1, cells)
    and tables.corners[1][key] == line_at(key, -1, 1, cells)
    and tables.corners[2][key] == line_at(key, 1, -1, cells)
    and tables.corners[3][key] == line_at(key, 1, 1, cells)
    and tables.own_bits[key] == 0x11 << (key / 16)
    and tables.neighbor_bits[key] == neighbor_bits_of(coordinate(0, key), cells)
    and tables.all_sites[key] == sites_on(key, cells)
    and (every axis in 0..3 {
      tables.at[axis][key] == 1 << coordinate(axis, key)
        and tables.near[axis][key] == bits_near(coordinate(axis, key), cells)
    })
    and every spot in 0..max_atoms {
      tables.surroundings[spot][key] == surroundings_of(u8(spot), key, cells)
    }
}

proof fn keys_give_place(spot: Spot) {
  claim x_key(spot) < 64 and x_key(spot) / 16 == spot / 64
  claim coordinate(0, x_key(spot)) == place_at(spot).x
  claim coordinate(1, spot % 64) == place_at(spot).y
    and coordinate(2, spot % 64) == place_at(spot).z
}

spec fn is_first_change(change: u8, lines: Row, here: Place, there: Place, cells: Int) -> Bool {
  if here.is_site(cells) and there.is_site(cells) and here != there {
    is_byte_of(
      change,
      marks_around(lines, here, cells)
        - Int(here.touches(there, cells))
        - marks_around(lines, there, cells),
    )
  }
}

proof fn overlap_is_touching(tables: Tables, a: Spot, b: Spot) {
  (here, there, cells) = (place_at(a), place_at(b), tables.cells)
  claim if here.is_site(cells) and there.is_site(cells) and here != there {
    here.touches(there, cells)
      == (tables.near[0][x_key(a) % 64] & tables.at[0][x_key(b) % 64] != 0
        and tables.near[1][a % 64] & tables.at[1][b % 64] != 0
        and tables.near[2][a % 64] & tables.at[2][b % 64] != 0)
  } by {
    overlap_on_axis(tables, 0, x_key(a), x_key(b))
    overlap_on_axis(tables, 1, a % 64, b % 64)
    overlap_on_axis(tables, 2, a % 64, b % 64)
  }
}

proof fn overlap_on_axis(tables: Tables, axis: Size, a: rows.Lane, b: rows.Lane) {
  (from, to, cells) = (coordinate(axis, a), coordinate(axis, b), tables.cells)

  require axis < 3 and from < 2 * cells and to < 2 * cells

  claim (tables.near[axis][a] & tables.at[axis][b] != 0) == lattice.is_near(from, to, cells)
}

// One of a line's sides in the low half, and one of its corners in the high one.
spec fn Tables.term(self, lines: Row, which: Int, line: rows.Lane) -> u8 {
  require 0 <= which < 4

  (lines[@sides[which][line] & 63] >> 4) | (lines[@corners[which][line] & 63] & high_half)
}

spec fn Tables.sums_line(self, lines: Row, sums: [Row; 3], line: rows.Lane) -> Bool {
  (a, b, c) = (@term(lines, 0, line), @term(lines, 1, line), @term(lines, 2, line))
  sums[0][line] == @term(lines, 3, line)
    and sums[1][line] == a ^ b ^ c
    and sums[2][line] == (a & b) | (c & (a | b))
}

spec fn weight(sums: [Row; 3], line: rows.Lane, mask: u8) -> Int {
  ones(sums[0][line], mask) + ones(sums[1][line], mask) + 2 * ones(sums[2][line], mask)
}

proof fn full_adder(a: u8, b: u8, c: u8, mask: u8) {
  claim ones(a ^ b ^ c, mask) + 2 * ones((a & b) | (c & (a | b)), mask)
    == ones(a, mask) + ones(b, mask) + ones(c, mask) by bits
}

proof fn ones_of_term(side: u8, corner: u8, x: Coordinate, cells: FewCells) {
  require x < 2 * cells
  claim ones((side >> 4) | (corner & high_half), neighbor_bits_of(x, cells))
    == bit(side, 4 + lattice.wrapped(x - 1, cells) / 2)
      + bit(side, 4 + lattice.wrapped(x + 1, cells) / 2)
      + bit(corner, 4 + x / 2)
}

// A term has two neighbors on the side at (sy, sz), and one on the corner at (cy, cz).
proof fn term_is_right(
  tables: Tables,
  lines: Row,
  spot: Spot,
  which: Int,
  sy: Int,
  sz: Int,
  cy: Int,
  cz: Int,
) {
  (place, line, cells) = (place_at(spot), spot % 64, tables.cells)

  require place.is_site(cells) and 0 <= which < 4
  require -1 <= sy <= 1 and -1 <= sz <= 1 and -1 <= cy <= 1 and -1 <= cz <= 1
  require tables.sides[which][line] == line_at(line, sy, sz, cells)
  require tables.corners[which][line] == line_at(line, cy, cz, cells)

  claim ones(tables.term(lines, which, line), neighbor_bits_of(place.x, cells))
    == mark(lines, place.moved(-1, sy, sz, cells))
      + mark(lines, place.moved(1, sy, sz, cells))
      + mark(lines, place.moved(0, cy, cz, cells))

  (side, corner) = (place.moved(1, sy, sz, cells), place.moved(0, cy, cz, cells))
  prove tables.sides[which][line] & 63 == 8 * side.y + side.z
  prove tables.corners[which][line] & 63 == 8 * corner.y + corner.z
  ones_of_term(lines[8 * side.y + side.z], lines[8 * corner.y + corner.z], place.x, cells)
}

proof fn count_is_right(tables: Tables, lines: Row, sums: [Row; 3], spot: Spot) {
  (place, line, cells) = (place_at(spot), spot % 64, tables.cells)
  mask = tables.neighbor_bits[x_key(spot) & 63]

  require tables.sums_line(lines, sums, line)

  claim if place.is_site(cells) {
    weight(sums, line, mask) == marks_around(lines, place, cells)
  } by {
    prove mask == neighbor_bits_of(place.x, cells) by { keys_give_place(spot) }

    prove are_right_at(tables, line)
    full_adder(
      tables.term(lines, 0, line),
      tables.term(lines, 1, line),
      tables.term(lines, 2, line),
      mask,
    )
    term_is_right(tables, lines, spot, 0, -1, 0, -1, -1)
    term_is_right(tables, lines, spot, 1, 0, -1, -1, 1)
    term_is_right(tables, lines, spot, 2, 0, 1, 1, -1)
    term_is_right(tables, lines, spot, 3, 1, 0, 1, 1)
  }
}

spec fn votes_for(entered: Row, left: Row, spot: Spot, bits: u8) -> Int {
  ones((entered[spot % 64] | high_half) ^ (left[spot % 64] <<% 4), bits)
}

spec fn own_bits_of(spot: Spot) -> u8 { u8(0x11) <<% (spot / 64) }

proof fn own_bits_are_right(tables: Tables, spot: Spot) {
  claim tables.own_bits[x_key(spot) & 63] == own_bits_of(spot)
}

proof fn surroundings_are_right(tables: Tables, spot: Spot, other: Spot) {
  (place, near, cells) = (place_at(spot), place_at(other), tables.cells)
  byte = tables.surroundings[spot][other % 64]

  require place.is_site(cells)

  claim bit(byte, 4 + other / 64) == Int(spot == other)
  claim if near.is_site(cells) { bit(byte, other / 64) == Int(place.touches(near, cells)) }

  prove byte == surroundings_of(spot, other % 64, cells) by {
    prove are_right_at(tables, other % 64)
  }

  keys_give_place(spot)
  halves_of_neighbor_bits(place.x, other / 64, cells)
}

proof fn halves_of_neighbor_bits(x: Coordinate, at: Int, cells: FewCells) {
  require x < 2 * cells and 0 <= at < 4

  bits = neighbor_bits_of(x, cells)
  claim bit(bits & high_half, at) == 0
    and bit(bits & high_half, 4 + at) == Int(at == x / 2)
    and bit(bits >> 4, 4 + at) == 0
    and bit(bits >> 4, at) == Int(at == x / 2)
    and bit(bits & low_half, 4 + at) == 0
    and bit(bits & low_half, at)
      == Int(at < cells and lattice.is_near(x, 2 * at + 1 - x % 2, cells))
}

proof fn votes_are_right(tables: Tables, from: Spot, to: Spot, spot: Spot) {
  (place, cells) = (place_at(spot), tables.cells)
  (entered, left) = (tables.surroundings[to], tables.surroundings[from])

  require place_at(from).is_site(cells) and place_at(to).is_site(cells) and place.is_site(cells)

  claim votes_for(entered, left, spot, own_bits_of(spot))
    == 1 + Int(place_at(to).touches(place, cells)) - Int(place_at(from).touches(place, cells))

  two_votes(entered[spot % 64], left[spot % 64], spot / 64)
  surroundings_are_right(tables, to, spot)
  surroundings_are_right(tables, from, spot)
}

proof fn two_votes(entered: u8, left: u8, at: u8) {
  require at < 4
  claim ones((entered | high_half) ^ (left <<% 4), u8(0x11) <<% at)
    == 1 + bit(entered, at) - bit(left, at)
}
