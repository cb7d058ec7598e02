// Sample alloys, and slow, obvious versions of the physics, for the other tests to compare with.
import ./alloy { Alloy, BondEnergy }
import ./engine { Scratch, Engine, Job }
import ./lowest { Found }
import ./order
import ./plan { Count, Plan }
import ./replica { Replica }
import ./results { Results, Row }
import ./thermal

pub type SmallCells = Int where 2 <= it <= 4

pub fn pt3co(cells: Int) -> Alloy { Alloy.new(cells, [("Pt", 3), ("Co", 1)], [("Pt-Co", -60)]) }

pub type SampleBonds =
  | round  // A kernel takes these, and neither of the others.
  | uneven
  | all_different  // Every pair has an energy of its own, so that using the wrong one shows.

pub fn pt2coni(cells: Int, bonds: SampleBonds) -> Alloy {
  energies: List<(Text, BondEnergy)> = match bonds {
    :round => [("Pt-Co", -60), ("Pt-Ni", -40), ("Co-Ni", -20)]
    :uneven => [("Pt-Co", -61), ("Pt-Ni", -43), ("Co-Ni", -17)]
    :all_different => [
      ("Pt-Pt", -7),
      ("Pt-Co", -60),
      ("Pt-Ni", -31),
      ("Co-Co", 13),
      ("Co-Ni", 22),
      ("Ni-Ni", -3),
    ]
  }

  Alloy.new(cells, [("Pt", 2), ("Co", 1), ("Ni", 1)], energies)
}

pub fn plain_energy(alloy: Alloy, occupants: [u8]) -> Int {
  var twice = 0
  for site, around in alloy.lattice.neighbors {
    for neighbor in around { twice += alloy.bonds[occupants[site]][occupants[neighbor]] }
  }

  twice / 2
}

// Reads a saved file as another program would, with bonds between atoms 1.96 * sqrt(2) apart. It
// has to have the alloy's atoms, one on each site, in order.
pub fn energy_of_file(alloy: Alloy, file: Str) -> Int {
  (lines, edge) = (file.lines(), 392 * alloy.lattice.cells)
  side = (F64(edge) / 100.0).to_fixed(2)
  expect file.ends_with("\n") and lines[0] == "{alloy.atom_count()}"
  expect lines[1] == "Lattice=\"{side} 0 0 0 {side} 0 0 0 {side}\""

  var elements = List<Size>(), places = List<List<Int>>()
  for line in lines[2..] {
    words = line.split(' ').list()
    place = words[1..].map(word => hundredths(word))
    expect place.size == 3 and place.sum() % 392 == 0
    expect place.all(at => 0 <= at < edge and at % 196 == 0)
    if places.last() is some(previous) { expect previous < place }
    elements.push(alloy.elements.find_where(own => own.name == words[0]) else panic("no element"))
    places.push(place)
  }

  for number, element in alloy.elements {
    expect elements.count(own => own == number) == element.count
  }

  var energy = 0
  for a in 0..places.size {
    for b in 0..a {
      gaps = [0, 1, 2].map(axis => (places[a][axis] - places[b][axis]).abs())
      if gaps.sum(gap => min(gap, edge - gap).pow(2)) == 2 * 196 * 196 {
        energy += alloy.bonds[elements[a]][elements[b]]
      }
    }
  }

  energy
}

fn hundredths(word: Str) -> Int {
  (whole, some(places)) = word.cut('.') else panic("a length has no point")
  expect places.size == 2
  "{whole}{places}".to_int() else panic("a length isn't a number")
}

// Tests run as if with AVX-512, since only that gives small alloys to the kernels.
pub fn engine_for(plan: Plan) -> Engine { Engine.new(plan, :with_avx512) }

pub type EngineKind = one_by_one | planes | binary

// Its alloy is one for which `engine_for` gives this kind of engine.
pub fn small_plan(kind: EngineKind, copies: Size, rounds: Count, seed: u64) -> Plan {
  kelvins = thermal.geometric(500.0, 2000.0, copies)
  alloy = match kind {
    :one_by_one => pt2coni(2, :all_different)
    :planes => pt2coni(3, :round)
    :binary => pt3co(2)
  }

  Plan { alloy, kelvins, warm_up: rounds / 3, rounds, sweeps: 2, seed }
}

test "a small plan gets the kind of engine that it names" {
  expect engine_for(small_plan(:one_by_one, copies: 2, rounds: 1, seed: 1)) is :one_by_one(_)
  expect engine_for(small_plan(:planes, copies: 2, rounds: 1, seed: 1)) is :planes(_, _)
  expect engine_for(small_plan(:binary, copies: 2, rounds: 1, seed: 1)) is :binary(_, _)
}

// Its temperatures are close enough for several round trips, and some swaps are still refused.
pub fn mixing_plan(copies: Size) -> Plan {
  Plan {
    ..small_plan(:binary, copies, rounds: 80, seed: 3),
    kelvins: thermal.geometric(800.0, 1200.0, copies),
  }
}

pub fn run_job(engine: Engine, plan: Plan, take job: Job) -> Job {
  var scratch = Scratch {}, jobs: List<Job> = [job]
  engine.run(plan, edit scratch, edit jobs, [0])
  jobs.remove(0)
}

pub fn run_in_lockstep(plan: Plan) -> Results { textbook_run(plan).0 }

// For a plan that keeps its lowest. All the other results have to be those of a run that doesn't.
pub fn expect_textbook_lowest(plan: Plan, results: Results) {
  (expected, endings) = textbook_run(plan)
  least = endings.map(ending => ending.energy).min()
  first = endings.first_where(ending => ending.energy == least) else panic("no round ended")
  expect lowest.find(results, plan.alloy, engine_for(plan)) == first
  expect Results { ..results, rows: results.rows.map(row => Row { ..row, lowest: :unwanted }) }
    == expected
}

// The textbook method has one thread. All the copies run, then all the pairs meet, and so on. It
// also lists how each copy ended each round, in that order.
fn textbook_run(plan: Plan) -> (Results, List<Found>) {
  count = plan.kelvins.size
  var copies = List.filled_by(count, number => Replica.new(plan.alloy, plan.seed, number))
  rows = List.filled(count, Row.new(plan.rounds - plan.warm_up))
  var results = Results { rows, owners: List.filled_by(count, n => n) }
  rules = plan.kelvins.map(kelvin => thermal.Metropolis.new(kelvin))
  var paths = List.filled(count, List<Int>())  // by copy
  var endings = List<Found>()
  for round in 0..plan.rounds {
    is_measured = round >= plan.warm_up
    var offers = List<thermal.Offer>()
    for at, edit current in copies {
      for _ in 0..plan.sweeps { current.sweep(plan.alloy, rules[at]) }
      offers.push(current.offer(plan.kelvins[at]))
      endings.push(Found { energy: current.energy, round, rung: at, sites: current.sites })
      measured = order.measure(plan.alloy, replica.elements_by_site(plan.alloy, current.sites))
      if is_measured {
        results.rows[at].series.add(current.energy, measured)
        paths[results.owners[at]].push(at)
      }
    }

    for at in round % 2..count - 1 by 2 {
      results.rows[at].meetings += Int(is_measured)
      if thermal.accepts_swap(offers[at], offers[at + 1]) {
        results.rows[at].swaps += Int(is_measured)
        results.owners.swap(at, at + 1)
        copies.swap(at, at + 1)
      }
    }
  }

  results.rows[0].round_trips = paths.sum(path => plain_round_trips(path, count - 1))
  (results, endings)
}

// `path` has the rung of each of a copy's measured rounds.
fn plain_round_trips(path: [Int], hottest: Int) -> Size {
  var ends = path.filter(rung => rung == 0 or rung == hottest)
  ends.dedup()
  max(ends.count(rung => rung == 0) - 1, 0)
}
