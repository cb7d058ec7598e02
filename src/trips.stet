// Round trips, from the coldest temperature to the hottest and back.
import ./lockstep { Lockstep }
import ./results { Results }

part proofs/trips

// Where a copy is bound. This goes with the copy when it swaps, so the two ends of the ladder share
// nothing, and neither waits for the other.
pub type Heading =
  | nowhere  // It hasn't run at the coldest temperature yet.
  | hottest
  | coldest

// The copy has run a measured round at this rung. Returns true if that ends a round trip.
pub inline fn Heading.pass(edit self, rung: Size, rung_count: Size) -> Bool {
  claim self == (old self).after(rung, rung_count)

  if rung == 0 { return replace(edit self, :hottest) is :coldest }
  if rung == rung_count - 1 and self is :hottest { self = :coldest }
  false
}

pub spec fn Heading.after(self, rung: Int, rung_count: Int) -> Heading {
  if rung == 0 { return :hottest }
  if rung == rung_count - 1 and self is not :nowhere { :coldest } else { self }
}

// The rest defines a trip with no headings, by which copy ran where in the measured rounds.
spec fn has_set_out(run: Lockstep, round: Int, owner: Int) -> Bool {
  any start in run.warm_up..round { run.owner(start, 0) == owner }
}

// The copy has run at the coldest, and later at the hottest, and hasn't been back since.
spec fn is_returning(run: Lockstep, round: Int, owner: Int) -> Bool {
  any turn in run.warm_up..round {
    has_set_out(run, turn, owner)
      and run.owner(turn, run.copies.size - 1) == owner
      and every later in turn..round { run.owner(later, 0) != owner }
  }
}

spec fn trips_made(run: Lockstep, rounds: Int) -> Int {
  if rounds <= max(run.warm_up, 0) { return 0 }
  trips_made(run, rounds - 1) + Int(is_returning(run, rounds - 1, run.owner(rounds - 1, 0)))
}

// Every round trip is counted exactly once. Both ways of sharing the work claim `ends_with`.
pub proof fn are_counted_once(run: Lockstep, rounds: Int, results: Results) {
  require run.copies.size >= 2 and run.warm_up >= 0 and run.ends_with(rounds, 0, results)
  claim results.rows[0].round_trips == trips_made(run, rounds)

  counts_agree(run, rounds)
}
