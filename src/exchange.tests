import random
import ./models {
  EngineKind, engine_for, expect_textbook_lowest, mixing_plan, plain_energy, run_in_lockstep,
  run_job, small_plan,
}
import ./thermal
import ./alloy { Alloy }

// Acts as several threads would, with `schedule` choosing which of them finishes next.
fn run_shuffled(plan: Plan, threads: Int, schedule: u64) -> Results {
  engine = engine_for(plan)
  var exchange = Exchange.new(plan, engine), jobs = List<Job>(), rng = random.new(schedule)
  while not exchange.is_finished() {
    while jobs.size < threads { jobs.push(exchange.next_job() else break) }
    exchange.hand_in(run_job(engine, plan, jobs.swap_remove(rng.below(jobs.size))))
  }

  exchange.results()
}

type Few = u8 where 1 <= it <= 6

test "jobs in any order give the results of a run in lockstep" (
  kind: EngineKind,
  pairs: Few,
  rounds: Few,
  threads: Few,
  seed: u64,
  schedule: u64,
) {
  plan = small_plan(kind, pairs + 1, rounds, seed)
  expect run_shuffled(plan, threads, schedule) == run_in_lockstep(plan)
}

test "so do those of a run that's long enough for round trips" {
  plan = mixing_plan(copies: each(2, 3, 6))
  expected = run_in_lockstep(plan)
  expect expected.rows[0].round_trips > 0
  for schedule in 0..5 {
    expect run_shuffled(plan, threads: 3, u64(schedule)) == expected
  }
}

test "jobs in any order find the same lowest arrangement, and change nothing else" (
  kind: EngineKind,
  pairs: Few,
  rounds: Few,
  threads: Few,
  seed: u64,
  schedule: u64,
) {
  plan = Plan { ..small_plan(kind, pairs + 1, 2 * rounds, seed), keeps_lowest: true }
  expect_textbook_lowest(plan, run_shuffled(plan, threads, schedule))
}

// The energy of every way to put two atoms of element 1 and one of element 2 on 32 sites.
fn every_energy(dilute: Alloy) -> List<F64> {
  var energies = List<F64>()

  // All sites are alike, so the single atom can stay at site 0.
  for first in 1..32 {
    for second in first + 1..32 {
      var occupants = [u8(0); 32]
      (occupants[0], occupants[first], occupants[second]) = (2, 1, 1)
      energies.push(F64(plain_energy(dilute, occupants)))
    }
  }

  energies
}

// The means are over 30 meV apart, and these rounds measure them to about 1.
test "mean energies match the exact Boltzmann averages of a system small enough to list" {
  dilute = Alloy.new(2, [("Pt", 29), ("Co", 2), ("Ni", 1)], [("Co-Co", -50), ("Co-Ni", -80)])
  kelvins = [300.0, 800.0, 3000.0]
  plan = Plan { alloy: dilute, kelvins, warm_up: 100, rounds: 5000, sweeps: 1, seed: 1 }
  energies = every_energy(dilute)
  for at, row in run_shuffled(plan, threads: 2, schedule: 1).rows {
    scale = thermal.boltzmann * kelvins[at]
    exact = energies.sum(e => e * (-e / scale).exp()) / energies.sum(e => (-e / scale).exp())
    expect (row.series.tally.energy - exact).abs() < 3.0
  }
}
