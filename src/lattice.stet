// A face-centered cubic crystal, like platinum's, that wraps around at its faces.

// Each cubic cell has one site of each sublattice: a corner and three face centers.
pub const sublattice_count = 4
pub const neighbor_count = 12

// The cubic cells along an edge. With fewer than 2, a site's neighbors wouldn't all be different,
// and with more than 25, its number wouldn't fit in a Site.
pub type Cells = Int where 2 <= it <= 25

// A site's number is 4 times its cell's, plus its sublattice.
pub type Site = u16

pub type Lattice { pub readonly cells: Cells, pub readonly neighbors: List<[Site; neighbor_count]> }
  claim @neighbors.size == site_count(@cells)

// A position or a step, in halves of a cell's edge.
pub type Point = (Int, Int, Int)

const basis: [Point; sublattice_count] = [(0, 0, 0), (1, 0, 1), (0, 1, 1), (1, 1, 0)]

// The last six are the opposites of the first six, which `each_bond` relies on.
const steps: [Point; neighbor_count] = [
  (1, 1, 0),
  (1, -1, 0),
  (1, 0, 1),
  (1, 0, -1),
  (0, 1, 1),
  (0, 1, -1),
  (-1, -1, 0),
  (-1, 1, 0),
  (-1, 0, -1),
  (-1, 0, 1),
  (0, -1, -1),
  (0, -1, 1),
]

pub fn site_count(cells: Cells) -> Size { sublattice_count * cells * cells * cells }

pub fn sublattice_of(site: Size) -> Size { site % sublattice_count }

pub fn Lattice.new(cells: Cells) -> Lattice {
  neighbors = List.filled_by(site_count(cells), site => {
    (x, y, z) = position_of(site, cells)
    var around: [Site; neighbor_count] = [0; neighbor_count]
    for k, (dx, dy, dz) in steps { around[k] = site_at((x + dx, y + dy, z + dz), cells) }
    around
  })

  Lattice { cells, neighbors }
}

pub inline fn Lattice.are_neighbors(self, a: Site, b: Site) -> Bool {
  // Two overlapping vectors of eight cover all twelve, with no branch.
  around = @neighbors[a]
  var found: u32 = 0
  for k in 0..8 {
    found |= if (around[k] == b) | (around[k + 4] == b) { u32(1) << k } else { 0 }
  }

  found != 0
}

// Calls `visit` once for each pair of neighbors.
pub inline fn Lattice.each_bond(self, visit: fn(Int, Int)) {
  for site, around in @neighbors {
    for k in 0..neighbor_count / 2 { visit(site, around[k]) }
  }
}

pub fn position_of(site: Size, cells: Cells) -> Point {
  cell = site / sublattice_count
  (x, y, z) = basis[sublattice_of(site)]
  (x + 2 * (cell % cells), y + 2 * (cell / cells % cells), z + 2 * (cell / cells / cells))
}

fn site_at(point: Point, cells: Cells) -> Site {
  edge = 2 * cells
  (x, y, z) = (point.0.floor_mod(edge), point.1.floor_mod(edge), point.2.floor_mod(edge))
  cell = x / 2 + cells * (y / 2 + cells * (z / 2))
  u16(sublattice_count * cell + x % 2 + 2 * (y % 2))
}
