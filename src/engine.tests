import random
import ./models { pt2coni, pt3co, run_job }
import ./plan { Count }

fn plan_of(alloy: Alloy, kelvins: [F64], sweeps: Count, seed: u64) -> Plan {
  Plan { alloy, kelvins, warm_up: 0, rounds: 3, sweeps, seed }
}

// An engine with a kernel, even where moves made one by one would be quicker.
fn batched(plan: Plan) -> Engine {
  quanta = Quanta.of(plan.alloy) else panic("the bonds aren't round")
  chosen: Choice = if Binary.takes(plan.alloy, quanta) { :binary(quanta) } else { :planes(quanta) }
  Engine.of(chosen, plan) else panic("a temperature has no allowances")
}

// Lists all that the copies' rounds give. `run_round` has to run every job once.
fn history_by(engine: Engine, plan: Plan, run_round: fn(edit [Job])) -> List<(Offer, Order)> {
  var jobs =
    rungs_of(plan).map(rung => Job.new(rung, plan.kelvins[rung], engine.new_copy(plan, rung), true))
  var given = List<(Offer, Order)>()
  for _ in 0..plan.rounds {
    run_round(edit jobs)
    for job in jobs { given.push((job.offer, job.order)) }
  }

  given
}

fn rungs_of(plan: Plan) -> List<Size> { List.filled_by(plan.kelvins.size, rung => rung) }

// Runs all the copies as one group.
fn history(engine: Engine, plan: Plan) -> List<(Offer, Order)> {
  var scratch = Scratch {}
  history_by(engine, plan, (edit jobs) => engine.run(plan, edit scratch, edit jobs, rungs_of(plan)))
}

// Cuts each round into random groups, and runs each on either of two threads' scratch.
fn scattered_history(engine: Engine, plan: Plan, edit rng: random.Rng) -> List<(Offer, Order)> {
  var rungs = rungs_of(plan), scratches = [Scratch {}, Scratch {}]
  history_by(engine, plan, (edit jobs) => {
    rng.shuffle(edit rungs)
    for group in rungs.chunks(rng.between(1, rungs.size)) {
      engine.run(plan, edit scratches[rng.below(2)], edit jobs, group)
    }
  })
}

fn expect_one_by_one_history(plan: Plan) {
  expect history(batched(plan), plan) == history(Engine.new_one_by_one(plan), plan)
}

// Its counts are uneven, and its bonds are round enough for a kernel.
fn any_alloy(edit rng: random.Rng, cells: Int, elements: Int) -> Alloy {
  names = List.filled_by(elements, number => "X".repeat(number + 1))
  var shares = List<(Text, alloy.Share)>(), bonds = List<(Text, alloy.BondEnergy)>()
  var left = lattice.site_count(cells)
  unit = rng.between(1, 500)
  for number, name in names {
    later = elements - 1 - number
    count = if later == 0 { left } else { rng.between(1, left - later) }
    shares.push((name, u32(count)))
    left -= count
    for other in names[number..] {
      bonds.push(("{name}-{other}", i16(unit * rng.between(-2, 2))))
    }
  }

  Alloy.new(cells, shares, bonds)
}

test "a kernel gives the offers and order of moves made one by one, on any alloy" (seed: u64) {
  var rng = random.new(seed)
  (cells, elements) = (rng.between(2, 5), rng.between(2, 8))
  alloy = any_alloy(edit rng, cells, elements)
  kelvins = [1.0, F64(rng.between(2, 3000)), 1e6]
  expect_one_by_one_history(plan_of(alloy, kelvins, u32(rng.between(1, 3)), seed))
}

test "the binary kernel agrees with moves made one by one, on any two elements" (seed: u64) {
  var rng = random.new(seed)
  cells = rng.between(2, 4)
  alloy = any_alloy(edit rng, cells, elements: 2)
  kelvins = [1.0, F64(rng.between(2, 20_000)), 1e6]
  expect_one_by_one_history(plan_of(alloy, kelvins, u32(rng.between(1, 3)), seed))
}

test "the planes agree with moves made one by one, on every lattice that they take" {
  expect_one_by_one_history(
    plan_of(pt2coni(each(2..=8), :round), [300.0, 1000.0], sweeps: 1, seed: 1)
  )
}

test "the planes agree with moves made one by one, with the widest couplings that fit in a byte" {
  bonds: List<(Text, alloy.BondEnergy)> = [("A-B", 100), ("B-C", 500), ("A-C", -400), ("D-D", 100)]
  widest = Alloy.new(3, [("A", 1), ("B", 1), ("C", 1), ("D", 1)], bonds)
  expect_one_by_one_history(plan_of(widest, [1.0, 20_000.0, 1e6], sweeps: 10, seed: 1))
}

// The proofs about threads take this for granted. With 16 sweeps, copies also borrow the room for
// their draws from each other.
test "a job's outcome doesn't depend on its group, or on what its thread ran before" (seed: u64) {
  var rng = random.new(seed)
  (cells, elements) = (rng.between(2, 3), rng.between(2, 3))
  alloy = any_alloy(edit rng, cells, elements)
  kelvins = thermal.geometric(10.0, 1e5, rng.between(2, 10))
  plan = plan_of(alloy, kelvins, sweeps: if rng.chance(0.25) { 16 } else { 1 }, seed: seed)
  expect scattered_history(batched(plan), plan, edit rng)
    == history(Engine.new_one_by_one(plan), plan)
}

fn sites_after_a_round(engine: Engine, plan: Plan) -> List<Site> {
  job = run_job(engine, plan, Job.new(0, plan.kelvins[0], engine.new_copy(plan, 0), false))
  engine.sites_in(plan.alloy, job.specimen.snapshot())
}

test "a snapshot has every atom where Replica.sweep leaves it, on every lattice" {
  cells = each(2..=8)
  alloy = each(pt3co(cells), pt2coni(cells, :round))
  plan = plan_of(alloy, [900.0, 1000.0], sweeps: 1, seed: 1)
  var unpacked = Replica.new(alloy, plan.seed, 0)
  unpacked.sweep(alloy, Metropolis.new(900.0))

  expect sites_after_a_round(batched(plan), plan) == unpacked.sites
  expect sites_after_a_round(Engine.new_one_by_one(plan), plan) == unpacked.sites
}
