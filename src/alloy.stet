// What's simulated: a lattice, how many atoms of each element fill it, and the bonds' energies.
import ./lattice { Cells, Lattice }

// An energy for each element fills one 16-byte vector, which is how a replica stores them.
pub const max_elements = 8

// In meV. The limit lets the sum of a site's twelve bonds, or any change in it, fit in an i16.
pub type BondEnergy = i16 where -1000 <= it <= 1000

// An element's part of the whole, as the 3 and the 1 are in Pt3Co1.
pub type Share = u32 where it >= 1

// Atoms are numbered element by element, and this one's are `first_atom..first_atom + count`.
pub data Element { name: Text, first_atom: Size, count: Size }

pub type Alloy {
  pub readonly lattice: Lattice,
  pub readonly elements: List<Element>,
  pub readonly element_of: List<u8>,  // by atom
  pub readonly bonds: [[BondEnergy; max_elements]; max_elements],
  pub readonly unlike_by_chance: F64,  // the share of unlike pairs in a random mix
} where 2 <= elements.size <= max_elements
  // There's an atom for each site, and each atom is of exactly one element.
  claim @element_of.size == @lattice.neighbors.size
  claim are_end_to_end(@elements, @element_of.size) and are_numbered(@element_of, @elements)
  claim is_symmetric(@bonds)

// Each element has some atoms, which follow those of the one before.
spec fn are_end_to_end(elements: [Element], atoms: Int) -> Bool {
  first_atom_of(elements, elements.size) == atoms and every number, element in elements {
    element.count >= 1
      and element.first_atom == first_atom_of(elements, number)
      and element.first_atom + element.count <= atoms
  }
}

spec fn first_atom_of(elements: [Element], number: Int) -> Int {
  if elements.get(number - 1) is some(before) { before.first_atom + before.count } else { 0 }
}

spec fn are_numbered(element_of: [u8], elements: [Element]) -> Bool {
  every atom, own in element_of {
    own < elements.size and every number, element in elements {
      (own == number) == (element.first_atom <= atom < element.first_atom + element.count)
    }
  }
}

spec fn is_symmetric(bonds: [[BondEnergy; max_elements]; max_elements]) -> Bool {
  every a in 0..max_elements {
    every b in 0..max_elements { bonds[a][b] == bonds[b][a] }
  }
}

pub type Problem =
  | element_count
  | bad_name(Text)
  | repeated_element(Text)
  | uneven_shares(sites: Size)
  | unknown_bond(Text)
  | repeated_bond(Text)

pub fn Problem.message(self) -> LogLine {
  match self {
    :element_count => "an alloy needs from 2 to {max_elements} elements"
    :bad_name(name) => "{name} can't name an element, since a name is one or more letters"
    :repeated_element(name) => "the element {name} is given twice"
    :uneven_shares(sites) => "those shares don't divide the {sites} sites into whole atoms"
    :unknown_bond(pair) => "the bond {pair} isn't two of the alloy's elements, joined by a dash"
    :repeated_bond(pair) => "the bond {pair} is given twice"
  }
}

// A bond is named as in "Pt-Co", in either order. One that isn't listed has no energy.
pub fn Alloy.new(cells: Cells, shares: [(Text, Share)], bonds: [(Text, BondEnergy)]) -> Alloy {
  // Each element gets exactly its share of the sites, and that many atoms are of it.
  claim if succeeds {
    result.lattice.cells == cells
      and are_shares_of(result.elements, lattice.site_count(cells), shares)
  }

  claim if succeeds {
    every number, element in result.elements {
      result.element_of.count(own => own == number) == element.count
    }
  }

  elements = divide_sites(lattice.site_count(cells), shares)
  var element_of = List<u8>()
  for number, element in elements {
    invariant element_of.size == first_atom_of(elements, number)
    invariant are_numbered(element_of, elements[..number])
    invariant every done in 0..number {
      elements[done].first_atom + elements[done].count <= element_of.size
        and element_of.count(own => own == done) == elements[done].count
    }

    element_of.grow_by(element.count, u8(number))
  }

  like_by_chance = elements.sum(element => (F64(element.count) / F64(element_of.size)).powi(2))
  Alloy {
    lattice: Lattice.new(cells),
    bonds: bond_table(elements, bonds),
    elements,
    element_of,
    unlike_by_chance: 1.0 - like_by_chance,
  }
}

pub fn Alloy.atom_count(self) -> Size { @lattice.neighbors.size }

spec fn total_of(shares: [(Text, Share)]) -> Int { shares.sum(((_, share)) => Int(share)) }

spec fn are_shares_of(elements: [Element], sites: Int, shares: [(Text, Share)]) -> Bool {
  elements.size == shares.size and every number, (name, share) in shares {
    elements[number].name == name and elements[number].count * total_of(shares) == sites * share
  }
}

fn divide_sites(sites: Size, shares: [(Text, Share)]) -> List<Element> {
  require sites >= 1
  claim if succeeds {
    are_shares_of(result, sites, shares) and are_end_to_end(result, sites)
  }

  // Shares are called uneven only if they are.
  claim if fails :uneven_shares(_) {
    any (_, share) in shares { sites * share % total_of(shares) != 0 }
  }

  if not (2 <= shares.size <= max_elements) { fail Problem.element_count }

  whole = shares.sum(((_, share)) => Int(share))
  var elements = List<Element>(), first_atom = 0
  for at, (name, share) in shares {
    invariant elements.size == at and are_end_to_end(elements, first_atom)
    invariant first_atom * whole == sites * total_of(shares[..at])

    if name.is_empty() or not name.bytes.all(c => c.is_letter()) { fail Problem.bad_name(name) }
    if elements.any(element => element.name == name) { fail Problem.repeated_element(name) }
    if sites * share % whole != 0 { fail Problem.uneven_shares(sites) }

    count = sites * share / whole
    elements.push(Element { name, first_atom, count })
    first_atom += count
  }

  elements
}

fn bond_table(
  elements: [Element],
  bonds: [(Text, BondEnergy)],
) -> [[BondEnergy; max_elements]; max_elements] {
  claim if succeeds { is_symmetric(result) }

  var energies: [[BondEnergy; max_elements]; max_elements] = [[0; max_elements]; max_elements]
  var seen = Set<(Int, Int)>()
  for (pair, energy) in bonds {
    (a, b) = find_pair(elements, pair) else fail Problem.unknown_bond(pair)
    if seen.has((a, b)) or seen.has((b, a)) { fail Problem.repeated_bond(pair) }
    seen.add((a, b))
    energies[a][b] = energy
    energies[b][a] = energy
  }

  energies
}

fn find_pair(elements: [Element], pair: Str) -> (Int, Int)? {
  (first, some(second)) = pair.cut('-') else return none
  a = try elements.find_where(element => element.name == first)
  b = try elements.find_where(element => element.name == second)
  (a, b)
}
