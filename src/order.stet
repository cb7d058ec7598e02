// Two measures of how ordered an arrangement of atoms is.
import ./alloy { Alloy, max_elements }
import ./lattice { neighbor_count, sublattice_count, sublattice_of }

pub data Order {
  // Warren and Cowley's measure, over all elements. It's near 0 for a random mix, negative if atoms
  // have more unlike neighbors than that, and positive if they have fewer.
  short_range: F64,

  // It's near 0 for a random mix, and 1 if each of the four sublattices holds just one element.
  long_range: F64,
}

// `occupants` has the number of the element at each site.
pub fn measure(alloy: Alloy, occupants: [u8]) -> Order {
  unlike_by_chance =
    1.0 - alloy.elements.sum(element => fraction(element.count, occupants.size).powi(2))
  Order {
    short_range: 1.0 - unlike_bonds(alloy, occupants) / unlike_by_chance,
    long_range: (sublattice_variance(alloy, occupants) / unlike_by_chance).sqrt(),
  }
}

// The fraction of bonds that join different elements.
fn unlike_bonds(alloy: Alloy, occupants: [u8]) -> F64 {
  var unlike = 0
  alloy.lattice.each_bond((a, b) => { unlike += Int(occupants[a] != occupants[b]) })
  fraction(unlike, occupants.size * neighbor_count / 2)
}

// The variance of an element's concentration among the sublattices, summed over the elements.
fn sublattice_variance(alloy: Alloy, occupants: [u8]) -> F64 {
  var counts = [[0; sublattice_count]; max_elements], total = 0.0
  for site, element in occupants { counts[element][sublattice_of(site)] += 1 }
  for number, element in alloy.elements {
    for count in counts[number] {
      total += fraction(sublattice_count * count - element.count, occupants.size).powi(2)
    }
  }

  total / F64(sublattice_count)
}

fn fraction(part: Int, whole: Int) -> F64 { F64(part) / F64(whole) }
