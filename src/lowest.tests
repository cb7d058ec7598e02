import ./models { engine_for, small_plan }
import ./results { Row }

// Returns the energy, round and rung that are found, given the energies by rung and round.
fn found_among(energies: [List<Int>]) -> (Int, Size, Size)? {
  plan = small_plan(:binary, energies.size, rounds: 1, seed: 0)
  engine = engine_for(plan)
  var rows = List.filled(energies.size, Row.new(1, keeps_lowest: true))
  for rung, edit row in rows {
    var job = Job.new(rung, plan.kelvins[rung], engine.new_copy(plan, rung), is_measured: false)
    for round, energy in energies[rung] {
      job.offer.energy = energy
      row.lowest.add(job, round)
    }
  }

  found = try find(Results { rows, owners: [] }, plan.alloy, engine)
  (found.energy, found.round, found.rung)
}

test "the lowest may be at any temperature, in any round, and above zero" {
  expect found_among([[-5, -6, -7], [-4, -8, -3]]) == (-8, 1, 1)
  expect found_among([[9, 8, 7], [9, 9, 8]]) == (7, 2, 0)
}

test "of equals, the earliest round wins, and then the coldest temperature" {
  expect found_among([[0, -1, -1], [0, 0, 0]]) == (-1, 1, 0)
  expect found_among([[0, 0, -1], [0, -1, 0]]) == (-1, 1, 1)
  expect found_among([[0, 0], [0, -1], [0, -1]]) == (-1, 1, 1)
}
