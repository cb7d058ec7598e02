// An arrangement in extended XYZ form, which other programs read.
import ./alloy { Alloy }
import ./crystal { Atom }
import ./lattice { Place, Point, Site }
import ./replica { atoms_at }

// In hundredths of an ångström. A cell's edge is platinum's 3.92, whatever the alloy.
const half_edge = 196

// `sites` has each atom's site.
pub fn text(alloy: Alloy, sites: [Site]) -> Text {
  edge = length(2 * alloy.lattice.cells)
  var lines = "{sites.size}\nLattice=\"{edge} 0 0 0 {edge} 0 0 0 {edge}\"\n"
  for ((x, y, z), element) in listing(alloy, sites) {
    lines.add("{alloy.elements[element].name} {length(x)} {length(y)} {length(z)}\n")
  }

  lines
}

// Each atom's position and element, in rising order of x, then y, then z.
fn listing(alloy: Alloy, sites: [Site]) -> List<(Point, u8)> {
  claim is_permutation(result.map(entry => as_atom(entry)), atoms_at(alloy, sites))
  claim every at in 1..result.size { result[at - 1].0 <= result[at].0 }

  atoms = List.filled_by(
    sites.size,
    atom => (lattice.position_of(sites[atom], alloy.lattice.cells), alloy.element_of[atom]),
  )

  atoms.sorted()
}

spec fn as_atom(entry: (Point, u8)) -> Atom {
  ((x, y, z), element) = entry
  Atom { element, place: Place { x, y, z } }
}

fn length(half_edges: Int) -> Text {
  hundredths = half_edges * half_edge
  "{hundredths / 100}.{(hundredths % 100).zero_pad(2)}"
}
