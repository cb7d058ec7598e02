// One copy of the alloy, and the Monte Carlo moves that rearrange it.
//
// A move picks two atoms of different elements, anywhere in the crystal, and has them trade sites.
// Atoms never change element, so no move can change a count, and the chance of picking a pair
// doesn't depend on where they are, as detailed balance needs.
//
// Here moves are made one by one, for any alloy. The kernels have to give exactly these results.
import random
import ./alloy { Alloy, max_elements }
import ./crystal { Atom, is_crystal }
import ./lattice { Site, place_of }
import ./thermal { Metropolis, Offer }

part proofs/replica

// For each element, the energy of the twelve bonds that an atom of it would have at one site.
type Field = [i16; max_elements]

// It's unique, so only one thread at a time can hold it.
pub unique type Replica {
  pub readonly sites: List<Site>,  // by atom
  pub readonly energy: Int,        // in meV
  fields: List<Field>,             // by site, so that judging a move doesn't visit its neighbors
  pub readonly rng: random.Rng,
}
  claim fills_every_site(@sites)

// Each site has exactly one atom.
pub spec fn fills_every_site(sites: [Site]) -> Bool {
  is_permutation(sites.map(site => Int(site)), range_list(0, sites.size))
}

pub spec fn atoms_at(alloy: Alloy, sites: [Site]) -> [Atom] {
  opaque

  claim result.size == sites.size
  claim every number, atom in result {
    atom.element == (alloy.element_of.get(number) else 0)
      and atom.place == place_of(sites[number], alloy.lattice.cells)
  }

  range_list(0, sites.size).map(number => Atom {
    element: alloy.element_of.get(number) else 0,
    place: place_of(sites.get(number) else 0, alloy.lattice.cells),
  })
}

// It's a crystal of this alloy, and its energy and its fields are that crystal's.
pub spec fn Replica.is_sound(self, alloy: Alloy) -> Bool {
  are_sound(alloy, @sites, @fields, @energy)
}

spec fn are_sound(alloy: Alloy, sites: [Site], fields: [Field], energy: Int) -> Bool {
  opaque
  atoms = atoms_at(alloy, sites)
  is_crystal(alloy, atoms)
    and energy == crystal.energy(alloy, atoms)
    and are_fields_of(alloy, atoms, fields)
}

spec fn are_fields_of(alloy: Alloy, atoms: [Atom], fields: [Field]) -> Bool {
  fields.size == alloy.atom_count() and every site, field in fields {
    every element in 0..max_elements {
      field[element] == crystal.field(alloy, atoms, place_of(site, alloy.lattice.cells), element)
    }
  }
}

// Scatters the atoms at random. Each `number` of a seed has random numbers of its own.
fn scatter(alloy: Alloy, seed: u64, number: Size) -> (List<Site>, random.Rng) {
  claim result.0.size == alloy.atom_count() and fills_every_site(result.0)

  var rng = random.stream(seed, number)
  var sites = List.filled_by(alloy.atom_count(), site => u16(site))
  rng.shuffle(edit sites)
  (sites, rng)
}

pub fn Replica.new(alloy: Alloy, seed: u64, number: Size) -> Replica {
  claim result.sites.size == alloy.atom_count() and result.is_sound(alloy)

  (sites, rng) = scatter(alloy, seed, number)
  spec atoms = atoms_at(alloy, sites)
  proof full_sites_are_a_crystal(alloy, sites)

  var fields = List<Field>.filled(sites.size, [0; max_elements]), energy = 0
  for atom, site in sites {
    // The fields are those of the atoms so far, so each bond is counted once.
    invariant are_fields_of(alloy, atoms[..atom], fields)
    invariant energy == crystal.energy(alloy, atoms[..atom])

    element = alloy.element_of[atom]
    energy += fields[site][element]
    spec before = fields
    add_to_neighbors(edit fields, alloy.lattice.neighbors[site], bonds_of(alloy, element))
    proof one_more_atom(alloy, atoms, atom, site, before, bonds_of(alloy, element), fields)
  }

  Replica { sites, energy, fields, rng }
}

// Returns the number of the element at each site, given each atom's site.
pub fn elements_by_site(alloy: Alloy, sites: [Site]) -> List<u8> {
  require sites.size == alloy.element_of.size

  // The crystal has exactly the alloy's count of each element.
  claim if fills_every_site(sites) { is_permutation(result, alloy.element_of) }

  var occupants = List<u8>.filled(sites.size, 0)
  for atom, site in sites { occupants[site] = alloy.element_of[atom] }

  proof counts_match(sites, alloy.element_of, occupants)
  occupants
}

// Each atom in turn tries to trade sites with a random atom of another element.
pub simd fn Replica.sweep(edit self, alloy: Alloy, metropolis: Metropolis) {
  claim is_permutation(@sites, old @sites)
  claim if (old self).is_sound(alloy) { @is_sound(alloy) }

  var rng = @rng, energy = @energy
  spec was_sound = (old self).is_sound(alloy)
  for a, element in alloy.elements {
    invariant if was_sound { are_sound(alloy, @sites, @fields, energy) }

    for atom in element.first_atom..element.first_atom + element.count {
      invariant if was_sound { are_sound(alloy, @sites, @fields, energy) }

      pick = rng.below(@sites.size - element.count)
      other = pick + element.count * Int(pick >= element.first_atom)
      b = alloy.element_of[other]
      (here, there) = (@sites[atom], @sites[other])

      change = change_in_energy(alloy, @fields, a, here, b, there)
      if rng.float() < metropolis.chance(change) {
        spec (sites, fields) = (@sites, @fields)
        @sites.swap(atom, other)
        trade_fields(alloy, edit @fields, a, here, b, there)
        proof if was_sound {
          trade_is_sound(alloy, sites, fields, energy, atom, other, change, @fields)
        }

        energy += change
      }
    }
  }

  @rng = rng
  @energy = energy
}

pub fn Replica.offer(edit self, kelvin: F64) -> Offer {
  claim result.energy == @energy

  Offer { kelvin, energy: @energy, draw: @rng.float() }
}

// For a trade between an atom of element `a` at `here` and one of `b` at `there`.
inline fn change_in_energy(
  alloy: Alloy,
  fields: [Field],
  a: Int,
  here: Site,
  b: Int,
  there: Site,
) -> Int {
  apart = Int(fields[here][b]) - fields[here][a] + fields[there][a] - fields[there][b]

  // If they're neighbors, each field has supposed that the other atom stays put.
  shared_bond = 2 * Int(alloy.bonds[a][b]) - alloy.bonds[a][a] - alloy.bonds[b][b]
  apart + shared_bond * Int(alloy.lattice.are_neighbors(here, there))
}

inline fn trade_fields(
  alloy: Alloy,
  edit fields: [Field],
  a: Int,
  here: Site,
  b: Int,
  there: Site,
) {
  claim are_traded(alloy, old fields, a, here, b, there, fields)

  add_to_neighbors(edit fields, alloy.lattice.neighbors[here], replacing(alloy, a, b))
  add_to_neighbors(edit fields, alloy.lattice.neighbors[there], replacing(alloy, b, a))
}

fn bonds_of(alloy: Alloy, element: Int) -> Field {
  claim every k in 0..max_elements { result[k] == crystal.bond(alloy, element, k) }

  var bonds: Field = [0; max_elements]
  for k, bond in alloy.bonds[element] { bonds[k] = bond }
  bonds
}

// How the field at a site changes when one of its neighbors changes element.
inline fn replacing(alloy: Alloy, from: Int, to: Int) -> Field {
  claim every k in 0..max_elements { result[k] == gain(alloy, from, to, k) }

  var change: Field = [0; max_elements]
  for k in 0..max_elements { change[k] = alloy.bonds[to][k] - alloy.bonds[from][k] }
  change
}

// A field is a sum of twelve BondEnergies, so this never wraps. A checked sum would take nine more
// vector instructions for each neighbor.
inline fn add_to_neighbors(
  edit fields: [Field],
  neighbors: [Site; lattice.neighbor_count],
  change: Field,
) {
  claim are_added(old fields, neighbors, change, fields)

  for done, neighbor in neighbors {
    invariant are_added(old fields, neighbors[..done], change, fields)

    edit field = fields[neighbor]
    for k in 0..max_elements { field[k] = field[k] +% change[k] }
  }
}
