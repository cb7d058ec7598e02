// Two measures of how ordered an arrangement of atoms is.
import ./alloy { Alloy, max_elements }
import ./lattice { neighbor_count, sublattice_count, sublattice_of }

pub data Order {
  // Warren and Cowley's measure, over all elements. It's near 0 for a random mix, negative if atoms
  // have more unlike neighbors than that, and positive if they have fewer.
  short_range: F64,

  // It's near 0 for a random mix, and 1 if each of the four sublattices holds just one element.
  long_range: F64,
}

// For each element, its atoms on each sublattice.
pub type Census = [[i32; sublattice_count]; max_elements]

// `occupants` has the number of the element at each site.
pub fn measure(alloy: Alloy, occupants: [u8]) -> Order {
  var unlike_bonds = 0, census: Census = [[0; sublattice_count]; max_elements]
  alloy.lattice.each_bond((a, b) => { unlike_bonds += Int(occupants[a] != occupants[b]) })
  for site, element in occupants { census[element][sublattice_of(site)] += 1 }
  from_counts(alloy, unlike_bonds, census)
}

// `unlike_bonds` are those that join different elements.
pub inline fn from_counts(alloy: Alloy, unlike_bonds: Int, census: Census) -> Order {
  unlike = fraction(unlike_bonds, alloy.atom_count() * neighbor_count / 2)
  Order {
    short_range: 1.0 - unlike / alloy.unlike_by_chance,
    long_range: (sublattice_variance(alloy, census) / alloy.unlike_by_chance).sqrt(),
  }
}

// The variance of an element's concentration among the sublattices, summed over the elements.
inline fn sublattice_variance(alloy: Alloy, census: Census) -> F64 {
  var total = 0.0
  for number, element in alloy.elements {
    counts = census[number]
    var excess = [0.0; sublattice_count]
    for k in 0..sublattice_count {
      excess[k] =
        (F64(sublattice_count) * F64(counts[k]) - F64(element.count)) / F64(alloy.atom_count())
    }

    for k in 0..sublattice_count { total += excess[k] * excess[k] }
  }

  total / F64(sublattice_count)
}

fn fraction(part: Int, whole: Int) -> F64 { F64(part) / F64(whole) }
