// A face-centered cubic crystal, like platinum's, that wraps around at its faces.
part proofs/lattice

// Each cubic cell has one site of each sublattice: a corner and three face centers.
pub const sublattice_count = 4
pub const neighbor_count = 12

// The cubic cells along an edge. With fewer than 2, a site's neighbors wouldn't all be different,
// and with more than 25, its number wouldn't fit in a Site.
pub type Cells = Int where 2 <= it <= 25

// A site's number is 4 times its cell's, plus its sublattice.
pub type Site = u16

pub type Lattice { pub readonly cells: Cells, pub readonly neighbors: List<[Site; neighbor_count]> }
  claim @neighbors.size == site_count(@cells)
  claim lists_neighbors(@neighbors, @cells)

// A position or a step, in halves of a cell's edge.
pub type Point = (Int, Int, Int)

const basis: [Point; sublattice_count] = [(0, 0, 0), (1, 0, 1), (0, 1, 1), (1, 1, 0)]

// The last six are the opposites of the first six, which `each_bond` relies on.
const steps: [Point; neighbor_count] = [
  (1, 1, 0),
  (1, -1, 0),
  (1, 0, 1),
  (1, 0, -1),
  (0, 1, 1),
  (0, 1, -1),
  (-1, -1, 0),
  (-1, 1, 0),
  (-1, 0, -1),
  (-1, 0, 1),
  (0, -1, -1),
  (0, -1, 1),
]

// A Point, for claims.
pub spec data Place { x: Int, y: Int, z: Int }

spec fn as_place(point: Point) -> Place { Place { x: point.0, y: point.1, z: point.2 } }

pub spec fn Place.is_site(self, cells: Int) -> Bool {
  0 <= @x < 2 * cells and 0 <= @y < 2 * cells and 0 <= @z < 2 * cells and (@x + @y + @z) % 2 == 0
}

// Two sites are neighbors if they differ by at most 1 along every axis.
pub spec fn Place.touches(self, other: Place, cells: Int) -> Bool {
  opaque
  self != other
    and is_near(@x, other.x, cells)
    and is_near(@y, other.y, cells)
    and is_near(@z, other.z, cells)
}

pub spec fn is_near(a: Int, b: Int, cells: Int) -> Bool {
  -1 <= a - b <= 1 or a - b == 2 * cells - 1 or b - a == 2 * cells - 1
}

// For a coordinate that's at most one step outside the crystal.
pub spec fn wrapped(at: Int, cells: Int) -> Int {
  if at < 0 { at + 2 * cells } else if at >= 2 * cells { at - 2 * cells } else { at }
}

pub spec fn Place.moved(self, dx: Int, dy: Int, dz: Int, cells: Int) -> Place {
  Place { x: wrapped(@x + dx, cells), y: wrapped(@y + dy, cells), z: wrapped(@z + dz, cells) }
}

pub spec fn place_of(site: Int, cells: Cells) -> Place {
  opaque
  (cell, x, y) = (site / 4, site % 2, site / 2 % 2)
  Place {
    x: x + 2 * (cell % cells),
    y: y + 2 * (cell / cells % cells),
    z: (x + y) % 2 + 2 * (cell / cells / cells),
  }
}

spec fn lists_neighbors(neighbors: [[Site; neighbor_count]], cells: Cells) -> Bool {
  opaque
  every site, around in neighbors {
    every k, neighbor in around { is_step(site, k, neighbor, cells) }
  }
}

spec fn is_step(from: Int, k: Int, to: Int, cells: Cells) -> Bool {
  (dx, dy, dz) = steps.get(k) else return false
  to < site_count(cells) and place_of(to, cells) == place_of(from, cells).moved(dx, dy, dz, cells)
}

pub fn site_count(cells: Cells) -> Size { sublattice_count * cells * cells * cells }

pub fn sublattice_of(site: Size) -> Size { site % sublattice_count }

pub fn Lattice.new(cells: Cells) -> Lattice {
  claim result.cells == cells

  Lattice { cells, neighbors: List.filled_by(site_count(cells), site => neighbors_of(site, cells)) }
}

fn neighbors_of(site: Size, cells: Cells) -> [Site; neighbor_count] {
  require site < site_count(cells)
  claim every k, neighbor in result { is_step(site, k, neighbor, cells) }

  (x, y, z) = position_of(site, cells)
  var around: [Site; neighbor_count] = [0; neighbor_count]
  for k, (dx, dy, dz) in steps {
    invariant every done in 0..k { is_step(site, done, around[done], cells) }

    around[k] = site_at((wrap(x + dx, cells), wrap(y + dy, cells), wrap(z + dz, cells)), cells)
  }

  around
}

pub fn wrap(at: Int, cells: Cells) -> Int {
  require -1 <= at <= 2 * cells
  claim result == wrapped(at, cells)

  at.floor_mod(2 * cells)
}

pub inline fn Lattice.are_neighbors(self, a: Site, b: Site) -> Bool {
  claim result == @neighbors[a].has(b)

  // Two overlapping vectors of eight cover all twelve, with no branch.
  around = @neighbors[a]
  var found: u32 = 0
  for k in 0..8 {
    found |= if (around[k] == b) | (around[k + 4] == b) { u32(1) << k } else { 0 }
  }

  found != 0
}

// Calls `visit` once for each pair of neighbors.
pub inline fn Lattice.each_bond(self, visit: fn(Int, Int)) {
  for site, around in @neighbors {
    for k in 0..neighbor_count / 2 { visit(site, around[k]) }
  }
}

pub fn position_of(site: Size, cells: Cells) -> Point {
  claim as_place(result) == place_of(site, cells)
  claim if site < site_count(cells) { as_place(result).is_site(cells) }

  cell = site / sublattice_count
  (x, y, z) = basis[sublattice_of(site)]
  (x + 2 * (cell % cells), y + 2 * (cell / cells % cells), z + 2 * (cell / cells / cells))
}

pub fn site_at(point: Point, cells: Cells) -> Site {
  spec place = as_place(point)
  claim if place.is_site(cells) {
    result < site_count(cells) and place_of(result, cells) == place
  } by {
    place_has_site(place, cells)
  }

  (x, y, z) = point
  cell = x / 2 + cells * (y / 2 + cells * (z / 2))
  u16(sublattice_count * cell + x % 2 + 2 * (y % 2))
}
