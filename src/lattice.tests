// The square of the shortest distance between two sites, in halves of a cell's edge.
fn squared_distance(a: Size, b: Size, cells: Cells) -> Int {
  (p, q) = (position_of(a, cells), position_of(b, cells))
  [p.0 - q.0, p.1 - q.1, p.2 - q.2].sum(gap => min(gap.abs(), 2 * cells - gap.abs()).pow(2))
}

test "a site's neighbors are the twelve nearest sites" {
  cells = each(2, 3, 4)
  for site, around in Lattice.new(cells).neighbors {
    nearest = List
      .filled_by(site_count(cells), other => u16(other))
      .filter(other => other != site and squared_distance(site, other, cells) <= 2)
    expect around.sorted() == nearest
  }
}

test "each bond is visited once" {
  cells = each(2, 3)
  var bonds = List<(Int, Int)>()
  Lattice.new(cells).each_bond((a, b) => bonds.push((min(a, b), max(a, b))))
  expect bonds.size == 6 * site_count(cells)
  expect Set.of(bonds).size == bonds.size
}

test "the last site of the largest lattice has a number" {
  expect site_at(position_of(62_499, 25), 25) == site_count(25) - 1
}
