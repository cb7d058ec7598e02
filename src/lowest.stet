// The arrangement with the lowest energy that any copy has at the end of any round.
//
// Each temperature keeps its own lowest, and they're compared once the run is over. So threads
// share nothing more, and which of two equals came first doesn't depend on which thread was ahead.
import ./alloy { Alloy }
import ./crystal
import ./engine { Engine, Job, Snapshot }
import ./lattice { Site }
import ./lockstep { Lockstep }
import ./replica { atoms_at }
import ./results { Results }

// How one round ended at one temperature. Rounds count from 0, including the warm-up.
pub data Low { energy: Int, round: Size, rung: Size, snapshot: Snapshot }

// One temperature's lowest so far. It's Frozen so that copying the results doesn't copy crystals.
pub type Lowest = unwanted | unseen | seen(Frozen<Low>)

pub fn Lowest.new(is_wanted: Bool) -> Lowest {
  claim every run: Lockstep {
    every rung: Int {
      if run.keeps_lowest == is_wanted { run.has_lowest(0, rung, result) }
    }
  }

  if is_wanted { :unseen } else { :unwanted }
}

// Adds a job that has been run, whether or not it's measured.
pub inline fn Lowest.add(edit self, job: Job, round: Size) {
  claim every run: Lockstep {
    if run.has_lowest(round, job.rung, old self)
        and run.gives(round, job.rung, job.specimen, job.offer) {
      run.has_lowest(round + 1, job.rung, self)
    }
  }

  is_lower = match self {
    :unwanted => false
    :unseen => true
    :seen(low) => job.offer.energy < low.energy
  }

  if is_lower { self = :seen(low_of(job, round)) }
}

fn low_of(job: Job, round: Size) -> Frozen<Low> {
  snapshot = job.specimen.snapshot()
  Frozen.of(Low { energy: job.offer.energy, round, rung: job.rung, snapshot })
}

// The lowest of a whole run, with each atom's site.
pub data Found { energy: Int, round: Size, rung: Size, sites: List<Site> }

// Of equals, it's the one from the earliest round, and then from the coldest temperature. Returns
// none if the run didn't keep its lowest.
pub fn find(results: Results, alloy: Alloy, engine: Engine) -> Found? {
  // No copy ends a round with a lower energy, nor with an equal one any sooner.
  claim every run: Lockstep {
    every rounds: Int {
      if are_kept(run, rounds, results) {
        result is some(found) and found.is_first_lowest(run, rounds)
      }
    }
  }

  // It's what a copy had at that temperature, in that round. So if that copy was as `Engine.run`
  // leaves it, these are the alloy's atoms, one on each site, and their bonds add up to the energy.
  claim every run: Lockstep {
    every rounds: Int {
      if are_kept(run, rounds, results) and result is some(found) {
        run.outcome(found.round, found.rung) is some(outcome)
          and outcome.offer.energy == found.energy
          and if engine.suits(alloy)
              and engine.is_sound(alloy, outcome.specimen)
              and crystal.has_energy(alloy, outcome.specimen.atoms(alloy), outcome.offer.energy) {
                atoms_at(alloy, found.sites) == outcome.specimen.atoms(alloy)
                  and crystal.has_energy(alloy, atoms_at(alloy, found.sites), found.energy)
              }
      }
    }
  }

  lows = results.rows.filter_map(row => if row.lowest is :seen(low) { low } else { none })
  best = try lows.min_by(low => (low.energy, low.round, low.rung))
  sites = engine.sites_in(alloy, best.snapshot)
  Found { energy: best.energy, round: best.round, rung: best.rung, sites }
}

// The results are those of a run that keeps its lowest. Both ways of sharing the work claim this.
spec fn are_kept(run: Lockstep, rounds: Int, results: Results) -> Bool {
  run.keeps_lowest
    and rounds >= 1
    and results.rows.size == run.copies.size >= 1
    and every rung in 0..run.copies.size { run.ends_with(rounds, rung, results) }
}

spec fn Found.is_first_lowest(self, run: Lockstep, rounds: Int) -> Bool {
  @round < rounds and @rung < run.copies.size and every rung in 0..run.copies.size {
    every round in 0..rounds {
      is_sooner = round < @round or (round == @round and rung < @rung)
      run.outcome(round, rung) is some(other)
        and if is_sooner { @energy < other.offer.energy } else { @energy <= other.offer.energy }
    }
  }
}
