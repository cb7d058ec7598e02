// Sample alloys, and slow, obvious versions of the physics, for the other tests to compare with.
import ./alloy { Alloy }
import ./engine { Scratch, Engine, Job }
import ./exchange { Count, Plan, Results, Row }
import ./order
import ./replica { Replica }
import ./thermal

pub fn pt3co(cells: Int) -> Alloy { Alloy.new(cells, [("Pt", 3), ("Co", 1)], [("Pt-Co", -60)]) }

pub fn pt2coni(cells: Int) -> Alloy {
  Alloy.new(
    cells,
    [("Pt", 2), ("Co", 1), ("Ni", 1)],
    [("Pt-Co", -60), ("Pt-Ni", -40), ("Co-Ni", -20)],
  )
}

// No two of its bonds are the same, so that using the wrong one shows.
pub fn ternary(cells: Int) -> Alloy {
  Alloy.new(
    cells,
    [("Pt", 2), ("Co", 1), ("Ni", 1)],
    [("Pt-Pt", -7), ("Pt-Co", -60), ("Pt-Ni", -31), ("Co-Co", 13), ("Co-Ni", 22), ("Ni-Ni", -3)],
  )
}

pub fn plain_energy(alloy: Alloy, occupants: [u8]) -> Int {
  var twice = 0
  for site, around in alloy.lattice.neighbors {
    for neighbor in around { twice += alloy.bonds[occupants[site]][occupants[neighbor]] }
  }

  twice / 2
}

// The seed also chooses among three alloys, one for each engine.
pub fn small_plan(copies: Size, rounds: Count, seed: u64) -> Plan {
  kelvins = thermal.geometric(500.0, 2000.0, copies)
  alloy = match seed % 3 {
    0 => pt3co(2)
    1 => ternary(2)
    else => pt2coni(3)
  }

  Plan { alloy, kelvins, warm_up: rounds / 3, rounds, sweeps: 2, seed }
}

pub fn run_job(engine: Engine, plan: Plan, take job: Job) -> Job {
  var scratch = Scratch {}, jobs: List<Job> = [job]
  engine.run(plan, edit scratch, edit jobs, [0])
  jobs.remove(0)
}

// The textbook method has one thread. All the copies run, then all the pairs meet, and so on.
pub fn run_in_lockstep(plan: Plan) -> Results {
  count = plan.kelvins.size
  var copies = List.filled_by(count, number => Replica.new(plan.alloy, plan.seed, number))
  rows = List.filled(count, Row.new(plan.rounds - plan.warm_up))
  var results = Results { rows, owners: List.filled_by(count, n => n) }
  rules = plan.kelvins.map(kelvin => thermal.Metropolis.new(kelvin))
  for round in 0..plan.rounds {
    is_measured = round >= plan.warm_up
    var offers = List<thermal.Offer>()
    for at, edit current in copies {
      for _ in 0..plan.sweeps { current.sweep(plan.alloy, rules[at]) }
      offers.push(current.offer(plan.kelvins[at]))
      measured = order.measure(plan.alloy, replica.elements_by_site(plan.alloy, current.sites))
      if is_measured { results.rows[at].series.add(current.energy, measured) }
    }

    for at in round % 2..count - 1 by 2 {
      results.rows[at].meetings += Int(is_measured)
      if thermal.accepts_swap(offers[at], offers[at + 1]) {
        results.rows[at].swaps += Int(is_measured)
        results.owners.swap(at, at + 1)
        copies.swap(at, at + 1)
      }
    }
  }

  results
}
