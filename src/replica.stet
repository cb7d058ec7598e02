// One copy of the alloy, and the Monte Carlo moves that rearrange it.
//
// A move picks two atoms of different elements, anywhere in the crystal, and has them trade sites.
// Atoms never change element, so no move can change a count, and the chance of picking a pair
// doesn't depend on where they are, as detailed balance needs.
//
// This is the plain way, which takes any alloy. The kernels have to give its results exactly.
import random
import ./alloy { Alloy, max_elements }
import ./lattice { Site }
import ./thermal { Metropolis, Offer }

// For each element, the energy of the twelve bonds that an atom of it would have at one site.
type Field = [i16; max_elements]

// It's unique, so only one thread at a time can hold it.
pub unique type Replica {
  pub readonly sites: List<Site>,  // by atom
  pub readonly energy: Int,        // in meV
  fields: List<Field>,             // by site, so that judging a move doesn't visit its neighbors
  rng: random.Rng,
}
  claim fills_every_site(@sites)

// Each site has exactly one atom.
pub spec fn fills_every_site(sites: [Site]) -> Bool {
  is_permutation(sites.map(site => Int(site)), range_list(0, sites.size))
}

// Scatters the atoms at random. Each `number` of a seed has random numbers of its own.
pub fn scatter(alloy: Alloy, seed: u64, number: Size) -> (List<Site>, random.Rng) {
  claim result.0.size == alloy.atom_count() and fills_every_site(result.0)

  var rng = random.stream(seed, number)
  var sites = List.filled_by(alloy.atom_count(), site => u16(site))
  rng.shuffle(edit sites)
  (sites, rng)
}

pub fn Replica.new(alloy: Alloy, seed: u64, number: Size) -> Replica {
  claim result.sites.size == alloy.atom_count()

  (sites, rng) = scatter(alloy, seed, number)
  occupants = elements_by_site(alloy, sites)
  var fields = List<Field>.filled(sites.size, [0; max_elements])
  for site, element in occupants {
    var bonds: Field = [0; max_elements]
    for k, bond in alloy.bonds[element] { bonds[k] = bond }
    add_to_neighbors(edit fields, alloy.lattice.neighbors[site], bonds)
  }

  Replica { sites, energy: alloy.energy(occupants), fields, rng }
}

// Returns the number of the element at each site, given each atom's site.
pub fn elements_by_site(alloy: Alloy, sites: [Site]) -> List<u8> {
  require sites.size == alloy.element_of.size

  // The crystal has exactly the alloy's count of each element.
  claim if fills_every_site(sites) { is_permutation(result, alloy.element_of) }

  var occupants = List<u8>.filled(sites.size, 0)
  for atom, site in sites { occupants[site] = alloy.element_of[atom] }

  proof counts_match(sites, alloy.element_of, occupants)
  occupants
}

// Each atom in turn tries to trade sites with a random atom of another element.
pub simd fn Replica.sweep(edit self, alloy: Alloy, metropolis: Metropolis) {
  claim is_permutation(@sites, old @sites)

  var rng = @rng, energy = @energy
  for a, element in alloy.elements {
    for atom in element.first_atom..element.first_atom + element.count {
      pick = rng.below(@sites.size - element.count)
      other = pick + element.count * Int(pick >= element.first_atom)
      b = alloy.element_of[other]
      (here, there) = (@sites[atom], @sites[other])

      change = change_in_energy(alloy, @fields, a, here, b, there)
      if rng.float() < metropolis.chance(change) {
        @sites.swap(atom, other)
        energy += change
        add_to_neighbors(edit @fields, alloy.lattice.neighbors[here], replacing(alloy, a, b))
        add_to_neighbors(edit @fields, alloy.lattice.neighbors[there], replacing(alloy, b, a))
      }
    }
  }

  @rng = rng
  @energy = energy
}

pub fn Replica.offer(edit self, kelvin: F64) -> Offer {
  claim result.energy == @energy

  Offer { kelvin, energy: @energy, draw: @rng.float() }
}

// For a trade between an atom of element `a` at `here` and one of `b` at `there`.
inline fn change_in_energy(
  alloy: Alloy,
  fields: [Field],
  a: Int,
  here: Site,
  b: Int,
  there: Site,
) -> Int {
  apart = Int(fields[here][b]) - fields[here][a] + fields[there][a] - fields[there][b]

  // If they're neighbors, each field has supposed that the other atom stays put.
  shared_bond = 2 * Int(alloy.bonds[a][b]) - alloy.bonds[a][a] - alloy.bonds[b][b]
  apart + shared_bond * Int(alloy.lattice.are_neighbors(here, there))
}

// How the field at a site changes when one of its neighbors changes element.
inline fn replacing(alloy: Alloy, from: Int, to: Int) -> Field {
  var change: Field = [0; max_elements]
  for k in 0..max_elements { change[k] = alloy.bonds[to][k] - alloy.bonds[from][k] }
  change
}

// A field is a sum of twelve BondEnergies, so this never wraps. A checked sum would take nine more
// vector instructions for each neighbor.
inline fn add_to_neighbors(
  edit fields: [Field],
  neighbors: [Site; lattice.neighbor_count],
  change: Field,
) {
  for neighbor in neighbors {
    edit field = fields[neighbor]
    for k in 0..max_elements { field[k] = field[k] +% change[k] }
  }
}

// Reading the crystal in the order of the atoms' sites lists the atoms, and visits each site once.
proof fn counts_match(sites: [Site], element_of: [u8], occupants: [u8]) {
  require sites.size == element_of.size == occupants.size
  claim if fills_every_site(sites)
      and every atom, site in sites { occupants.get(site) == element_of[atom] } {
    is_permutation(occupants, element_of)
  } by {
    prove sites.map(site => Int(site)).map(site => occupant_at(occupants, site)) == element_of
    prove range_list(0, sites.size).map(site => occupant_at(occupants, site)) == occupants
  }
}

spec fn occupant_at(occupants: [u8], site: Int) -> u8 { occupants.get(site) else 0 }
