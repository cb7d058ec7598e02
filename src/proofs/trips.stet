// A copy's heading sums up all of its past that matters to a round trip.
part of trips

proof fn counts_agree(run: Lockstep, rounds: Int) {
  require run.copies.size >= 2 and run.warm_up >= 0
  claim run.trips_before(rounds, 0) == trips_made(run, rounds)

  if rounds > run.warm_up {
    counts_agree(run, rounds - 1)
    heading_is_true(run, rounds - 1, 0)
  }
}

proof fn heading_is_true(run: Lockstep, round: Int, rung: Int) {
  require run.copies.size >= 2 and run.warm_up >= 0

  spec owner = run.owner(round, rung)
  claim (run.heading(round, rung) is not :nowhere) == has_set_out(run, round, owner)
  claim (run.heading(round, rung) is :coldest) == is_returning(run, round, owner)

  if round > run.warm_up {
    source = run.source(round - 1, rung)
    heading_is_true(run, round - 1, source)
    owners_differ(run, round - 1, source, 0)
    owners_differ(run, round - 1, source, run.copies.size - 1)
  }
}

proof fn owners_differ(run: Lockstep, round: Int, a: Int, b: Int) {
  claim a == b or run.owner(round, a) != run.owner(round, b)

  if round > 0 {
    owners_differ(run, round - 1, run.source(round - 1, a), run.source(round - 1, b))
  }
}
