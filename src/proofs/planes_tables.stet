// What the tables hold, and what a batch's first changes come to in each lane.
part of planes

spec fn are_relations(relations: [[u8; 16]; 256], cells: FewCells) -> Bool {
  opaque
  every pair in 0..256 {
    every at in 0..16 {
      relations[pair][at] == relation(pair / 16, pair % 16, at, cells)
    }
  }
}

spec fn are_offsets(geometry: Geometry) -> Bool {
  opaque
  every at in 0..16 { are_offsets_at(geometry, at) }
}

spec fn are_offsets_at(geometry: Geometry, at: Coordinate) -> Bool {
  cells = geometry.cells
  (every half in 0..2 { geometry.x_bits[half][at] == bits_around(at, half, cells) })
    and every side in 0..3 {
      beside = if side == 0 {
        Int(back(at, cells))
      } else if side == 1 {
        at
      } else {
        Int(ahead(at, cells))
      }

      geometry.y_offsets[side][at] == beside / 2 and geometry.z_offsets[side][at] == 8 * beside
    }
}

spec fn is_nearness(table: Row, cells: FewCells) -> Bool {
  opaque
  every gap, byte in table {
    byte == if lattice.is_near(min(gap, batch_size - gap), 0, cells) { 255 } else { 0 }
  }
}

spec fn are_all_sites(words: [u64; plane_words], cells: FewCells) -> Bool {
  opaque
  every number in 0..plane_words { words[number] == sites_in(number, cells) }
}

spec fn are_couplings(
  couplings: [[[u8; 16]; max_elements]; max_elements],
  shared_bonds: [[u8; 16]; max_elements],
  model: Bonding,
  end: Int,
) -> Bool {
  opaque
  every a in 0..min(end, max_elements) {
    are_couplings_of(couplings[a], model, a, max_elements)
      and every b, byte in shared_bonds[a] { is_byte_of(byte, -model.coupling(a, b, b)) }
  }
}

spec fn are_couplings_of(
  tables: [[u8; 16]; max_elements],
  model: Bonding,
  a: Int,
  end: Int,
) -> Bool {
  every neighbor in 0..min(end, max_elements) {
    every b, byte in tables[neighbor] { is_byte_of(byte, model.coupling(a, b, neighbor)) }
  }
}

spec fn are_corrections(tables: [[u8; 128]], model: Bonding) -> Bool {
  opaque
  every number, table in tables {
    every key, byte in table { is_byte_of(byte, correction(model, number, key)) }
  }
}

spec fn correction(model: Bonding, table: Int, key: Int) -> Int {
  opaque
  elements = model.alloy.elements.size
  gain = model.coupling(table / 2 / elements, key / 16, table / 2 % elements)
    * neighbors_gained(u8(key.floor_mod(16)))
  if table % 2 == 0 { gain } else { -gain }
}

spec fn place_in(at: Positions, lane: Lane) -> Place {
  Place { x: at[0][lane], y: at[1][lane], z: at[2][lane] }
}

spec fn byte_in(words: [u64], at: Int) -> u8 {
  u8.wrap((words.get(at / 8) else 0) >> (8 * at.floor_mod(8)))
}

// One lane of Lines.
spec data Around { offsets: [u8; 8], bits: [u8; 2] }

spec fn Lines.lane(self, k: Lane) -> Around {
  opaque
  (low, high) = (@offsets[0], @offsets[1])
  Around {
    offsets: [
      low[0][k],
      low[1][k],
      low[2][k],
      low[3][k],
      high[0][k],
      high[1][k],
      high[2][k],
      high[3][k],
    ],
    bits: [@bits[0][k], @bits[1][k]],
  }
}

spec fn Geometry.offset(self, place: Place, half: Int, line: Int) -> u8 {
  opaque

  require 0 <= line < 4

  (y, z) = if place.x.floor_mod(2) == half {
    (line / 2 * 2, line % 2 * 2)
  } else {
    ((2 * line + 1) / 3, (2 * line + 1) % 3)
  }

  @y_offsets[y][place.y.floor_mod(16)] | @z_offsets[z][place.z.floor_mod(16)]
}

spec fn Geometry.around(self, at: Place) -> Around {
  opaque
  Around {
    offsets: [
      @offset(at, 0, 0),
      @offset(at, 0, 1),
      @offset(at, 0, 2),
      @offset(at, 0, 3),
      @offset(at, 1, 0),
      @offset(at, 1, 1),
      @offset(at, 1, 2),
      @offset(at, 1, 3),
    ],
    bits: [@x_bits[0][at.x.floor_mod(16)], @x_bits[1][at.x.floor_mod(16)]],
  }
}

proof fn lane_is_around(geometry: Geometry, lines: Lines, k: Lane, place: Place) {
  require every half in 0..2 {
    lines.bits[half][k] == geometry.x_bits[half][place.x.floor_mod(16)] and every line in 0..4 {
      lines.offsets[half][line][k] == geometry.offset(place, half, line)
    }
  }

  claim lines.lane(k) == geometry.around(place)
}

// An element's atoms on the lines before `end`.
spec fn Around.count(self, planes: [u64], element: Int, end: Int) -> Int {
  opaque

  claim 0 <= result <= 8 * max(end, 0)

  if not (0 < end <= 8) { return 0 }
  half = (end - 1) / 4
  @count(planes, element, end - 1) + ones(
    byte_in(planes, plane_bytes * element + 128 * half + (@offsets[end - 1] & 127)),
    @bits[half],
  )
}

proof fn one_more_line(lines: Lines, k: Lane, planes: [u64], element: Int, half: Int, line: Int) {
  require 0 <= half < 2 and 0 <= line < 4

  byte = byte_in(planes, plane_bytes * element + 128 * half + (lines.offsets[half][line][k] & 127))
  claim lines.lane(k).count(planes, element, 4 * half + line + 1)
    == lines.lane(k).count(planes, element, 4 * half + line) + ones(byte, lines.bits[half][k])
}

spec fn Geometry.count_at(self, planes: [u64], element: Int, place: Place) -> Int {
  @around(place).count(planes, element, 8)
}

// A batch's moves, before any is made.
spec data Untried {
  planes: [u64; plane_words * max_elements],
  own: u8,
  kinds: Row,
  here: Positions,
  there: Positions,
}

// It's 0 unless the move's two sites are near along each axis before `end`.
spec fn Planes.shared_bond(self, moves: Untried, k: Lane, end: Int) -> u8 {
  if not (0 < end <= 3) {
    return @shared_bonds[moves.own % max_elements][moves.kinds[k] & 15]
  }

  @shared_bond(moves, k, end - 1)
    & @geometry.is_near[(moves.here[end - 1][k] -% moves.there[end - 1][k]) & 63]
}

// A move's change, modulo 256, from its neighbors of the elements before `end`.
spec fn Planes.first_change(self, moves: Untried, k: Lane, end: Int) -> Int {
  if not (0 < end <= max_elements) { return @shared_bond(moves, k, 3) }
  gained = @geometry.count_at(moves.planes, end - 1, place_in(moves.here, k))
    - @geometry.count_at(moves.planes, end - 1, place_in(moves.there, k))
  factor = @couplings[moves.own % max_elements][end - 1][moves.kinds[k] & 15]
  @first_change(moves, k, end - 1) + if end - 1 == moves.own { 0 } else { factor * gained }
}

proof fn one_more_element(
  planes: Planes,
  moves: Untried,
  k: Lane,
  element: Int,
  byte: u8,
  factor: u8,
  gained: u8,
  lost: u8,
) {
  require 0 <= element < max_elements and moves.own < max_elements and element != moves.own
  require is_byte_of(byte, planes.first_change(moves, k, element))
  require factor == planes.couplings[moves.own][element][moves.kinds[k] & 15]
  require gained == planes.geometry.count_at(moves.planes, element, place_in(moves.here, k))
  require lost == planes.geometry.count_at(moves.planes, element, place_in(moves.there, k))
  claim is_byte_of(byte +% factor *% (gained -% lost), planes.first_change(moves, k, element + 1))
}
