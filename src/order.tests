import ./models { pt2coni, pt3co }
import ./replica { Replica }

fn ptco(cells: Int) -> Alloy { Alloy.new(cells, [("Pt", 1), ("Co", 1)], []) }

fn order_of(alloy: Alloy, element_at: fn(Int) -> Int) -> (Text, Text) {
  order = measure(alloy, List.filled_by(alloy.atom_count(), site => u8(element_at(site))))
  (order.short_range.to_fixed(3), order.long_range.to_fixed(3))
}

test "the textbook structures L1_2 and L1_0 have their textbook order" {
  expect order_of(pt3co(3), site => Int(sublattice_of(site) == 2)) == ("-0.333", "1.000")
  expect order_of(ptco(3), site => sublattice_of(site) % 2) == ("-0.333", "1.000")
}

test "three elements can be fully ordered" {
  expect order_of(pt2coni(2, :all_different), site => [0, 1, 0, 2][sublattice_of(site)])
    == ("-0.333", "1.000")
}

// Of the 8 layers, the 4 at a boundary have 4 unlike neighbors in 12, so a sixth of bonds are
// unlike.
test "two slabs of pure metal cluster, and have no long-range order" {
  expect order_of(ptco(4), site => Int(site >= 128)) == ("0.667", "0.000")
}

test "a random mix has little order, at short range or long" {
  mix = pt3co(8)
  order = measure(mix, replica.elements_by_site(mix, Replica.new(mix, 1, 0).sites))
  expect order.short_range.abs() < 0.03 and order.long_range < 0.1
}
