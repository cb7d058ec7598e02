import ./models { SmallCells, energy_of_file, pt2coni, pt3co }
import ./replica { Replica }

expect [0, 1, 2, 23, 50].map(at => length(at)) == ["0.00", "1.96", "3.92", "45.08", "98.00"]

// The Co atoms come last, and each takes a cell's corner.
test "ordered Pt3Co has a Co at each corner, and a Pt on each face" {
  all: List<Site> = List.filled_by(32, site => u16(site))
  sites = all.filter(site => site % 4 != 0) + all.filter(site => site % 4 == 0)
  file = text(pt3co(2), sites)
  expect energy_of_file(pt3co(2), file) == 8 * 12 * -60
  expect file.ends_with("\nPt 5.88 5.88 3.92\n") and file.starts_with("""
    32
    Lattice="7.84 0 0 0 7.84 0 0 0 7.84"
    Co 0.00 0.00 0.00
    Co 0.00 0.00 3.92
    Pt 0.00 1.96 1.96
    Pt 0.00 1.96 5.88
    Co 0.00 3.92 0.00

    """)
}

// From 4 cells on, some coordinates pass 10, where the order of their text isn't theirs.
test "a file has the alloy's atoms, in order, and their bonds add up to its energy" (
  cells: SmallCells,
  seed: u64,
) {
  alloy = pt2coni(cells, :all_different)
  scattered = Replica.new(alloy, seed, 0)
  expect energy_of_file(alloy, text(alloy, scattered.sites)) == scattered.energy
}
