import random
import ./models { engine_for, plain_energy, run_job }
import ./thermal
import ./alloy { Alloy }

// Acts as several threads would, with `schedule` choosing which of them finishes next.
pub fn run_shuffled(plan: Plan, threads: Int, schedule: u64) -> Results {
  engine = engine_for(plan)
  var exchange = Exchange.new(plan, engine), jobs = List<Job>(), rng = random.new(schedule)
  while not exchange.is_finished() {
    while jobs.size < threads { jobs.push(exchange.next_job() else break) }
    exchange.hand_in(run_job(engine, plan, jobs.swap_remove(rng.below(jobs.size))))
  }

  exchange.results()
}

// The energy of every way to put two atoms of element 1 and one of element 2 on 32 sites.
fn every_energy(dilute: Alloy) -> List<F64> {
  var energies = List<F64>()

  // All sites are alike, so the single atom can stay at site 0.
  for first in 1..32 {
    for second in first + 1..32 {
      var occupants = [u8(0); 32]
      (occupants[0], occupants[first], occupants[second]) = (2, 1, 1)
      energies.push(F64(plain_energy(dilute, occupants)))
    }
  }

  energies
}

// The means are over 30 meV apart, and these rounds measure them to about 1.
test "mean energies match the exact Boltzmann averages of a system small enough to list" {
  dilute = Alloy.new(2, [("Pt", 29), ("Co", 2), ("Ni", 1)], [("Co-Co", -50), ("Co-Ni", -80)])
  kelvins = [300.0, 800.0, 3000.0]
  plan = Plan { alloy: dilute, kelvins, warm_up: 100, rounds: 5000, sweeps: 1, seed: 1 }
  energies = every_energy(dilute)
  for at, row in run_shuffled(plan, threads: 2, schedule: 1).rows {
    scale = thermal.boltzmann * kelvins[at]
    exact = energies.sum(e => e * (-e / scale).exp()) / energies.sum(e => (-e / scale).exp())
    expect (row.series.tally.energy - exact).abs() < 3.0
  }
}
