const pt3co: List<(Text, Share)> = [("Pt", 3), ("Co", 1)]

test "shares are a ratio, and may be the counts themselves" {
  expected = [
    Element { name: "Pt", first_atom: 0, count: 24 },
    Element { name: "Co", first_atom: 24, count: 8 },
  ]
  expect Alloy.new(2, pt3co, []).elements == expected
  expect Alloy.new(2, [("Pt", 24), ("Co", 8)], []).elements == expected
}

test "a bond is the same in both directions, and 0 if it isn't listed" {
  bonds = Alloy.new(2, pt3co, [("Co-Pt", -60), ("Co-Co", 5)]).bonds
  expect [bonds[0][0], bonds[0][1], bonds[1][0], bonds[1][1]] == [0, -60, -60, 5]
}

test "any multiple of the counts gives those counts" (cells: Cells, cut: u16, factor: u16) {
  sites = lattice.site_count(cells)
  counts = [1 + cut % (sites - 1), sites - 1 - cut % (sites - 1)]
  shares = counts.map(count => u32(count * (Int(factor) + 1)))
  alloy = Alloy.new(cells, [("Pt", shares[0]), ("Co", shares[1])], [])
  expect alloy.element_of == List.filled(counts[0], u8(0)) + List.filled(counts[1], u8(1))
}

test "counts are never rounded" {
  expect Alloy.new(2, [("Pt", 2), ("Co", 1)], []) fails :uneven_shares(32)
}

test "bad elements are refused" {
  nine: List<(Text, Share)> = List.filled_by(9, i => ("X".repeat(i + 1), 1))
  expect Alloy.new(3, nine, []) fails :element_count
  expect Alloy.new(2, nine[..8], []).elements.size == 8
  expect Alloy.new(2, [("Pt", 1)], []) fails :element_count
  expect Alloy.new(2, [("Pt", 1), ("Pt", 1)], []) fails :repeated_element("Pt")
  expect Alloy.new(2, [("Pt", 1), (each("", "C-o"), 1)], []) fails :bad_name(_)
}

test "bad bonds are refused" {
  expect Alloy.new(2, pt3co, [(each("Pt", "Pt-", "Pt-Ni", "Pt-Co-Co"), 1)]) fails :unknown_bond(_)
  expect Alloy.new(2, pt3co, [("Pt-Co", 0), (each("Pt-Co", "Co-Pt"), 1)]) fails :repeated_bond(_)
}
