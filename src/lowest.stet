// The arrangement with the lowest energy that any copy has at the end of any round.
//
// Each temperature keeps its own lowest, and they're compared once the run is over. So threads
// share nothing more, and which of two equals came first doesn't depend on which thread was ahead.
import ./alloy { Alloy }
import ./engine { Engine, Job, Snapshot }
import ./exchange { Results }
import ./lattice { Site }

// How one round ended at one temperature. Rounds count from 0, including the warm-up.
pub data Low { energy: Int, round: Size, rung: Size, snapshot: Snapshot }

// One temperature's lowest so far. It's Frozen so that copying the results doesn't copy crystals.
pub type Lowest = unwanted | unseen | seen(Frozen<Low>)

// Adds a job that has been run, whether or not it's measured.
pub inline fn Lowest.add(edit self, job: Job, round: Size) {
  is_lower = match self {
    :unwanted => false
    :unseen => true
    :seen(low) => job.offer.energy < low.energy
  }

  if is_lower { self = :seen(low_of(job, round)) }
}

fn low_of(job: Job, round: Size) -> Frozen<Low> {
  snapshot = job.specimen.snapshot()
  Frozen.of(Low { energy: job.offer.energy, round, rung: job.rung, snapshot })
}

// The lowest of a whole run, with each atom's site.
pub data Found { energy: Int, round: Size, rung: Size, sites: List<Site> }

// Of equals, it's the one from the earliest round, and then from the coldest temperature. Returns
// none if the run didn't keep its lowest.
pub fn find(results: Results, alloy: Alloy, engine: Engine) -> Found? {
  lows = results.rows.filter_map(row => if row.lowest is :seen(low) { low } else { none })
  best = try lows.min_by(low => (low.energy, low.round, low.rung))
  sites = engine.sites_in(alloy, best.snapshot)
  Found { energy: best.energy, round: best.round, rung: best.rung, sites }
}
