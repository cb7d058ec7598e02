// The textbook run, for claims to compare with: all the copies run, all the pairs meet, and so on.
//
// It knows nothing of threads. Both ways of sharing the work are proved to *follow* it: if each job
// comes back as it would in lockstep, then each is handed out as it would be, and the results
// agree.
import ./engine { Engine, Job, Specimen }
import ./lowest { Low, Lowest }
import ./order { Order }
import ./plan { Plan }
import ./results { Results, Row }
import ./series { Series }
import ./thermal { Offer, accepts_swap }
import ./trips { Heading }

// What running one job gives.
pub spec data Outcome { specimen: Specimen, offer: Offer, order: Order }

pub spec data Lockstep {
  copies: List<Specimen>,  // as they start, by rung
  kelvins: List<F64>,
  warm_up: Int,
  measured_rounds: Size,
  keeps_lowest: Bool,
  outcomes: List<List<Outcome>>,  // by round and rung
}

pub spec fn Lockstep.outcome(self, round: Int, rung: Int) -> Outcome? {
  (try @outcomes.get(round)).get(rung)
}

// Whether this rung meets the next hotter one after this round, and whether they then swap.
pub spec fn Lockstep.meets(self, round: Int, colder: Int) -> Bool {
  0 <= colder < @copies.size - 1 and colder % 2 == round % 2
}

pub spec fn Lockstep.swaps(self, round: Int, colder: Int) -> Bool {
  @meets(round, colder)
    and @outcome(round, colder) is some(below)
    and @outcome(round, colder + 1) is some(above)
    and accepts_swap(below.offer, above.offer)
}

// The rung whose copy is at this one after the round's meetings.
pub spec fn Lockstep.source(self, round: Int, rung: Int) -> Int {
  if @swaps(round, rung) { rung + 1 } else if @swaps(round, rung - 1) { rung - 1 } else { rung }
}

// These describe a rung at the start of a round.
pub spec fn Lockstep.owner(self, round: Int, rung: Int) -> Int {
  if round <= 0 { rung } else { @owner(round - 1, @source(round - 1, rung)) }
}

pub spec fn Lockstep.specimen(self, round: Int, rung: Int) -> Specimen? {
  if round <= 0 {
    @copies.get(rung)
  } else {
    @outcome(round - 1, @source(round - 1, rung))?.specimen
  }
}

pub spec fn Lockstep.heading(self, round: Int, rung: Int) -> Heading {
  if round <= max(@warm_up, 0) { return :nowhere }
  source = @source(round - 1, rung)
  @heading(round - 1, source).after(source, @copies.size)
}

pub spec fn Lockstep.series(self, round: Int, rung: Int) -> Series? {
  if round <= max(@warm_up, 0) { return Series.new(@measured_rounds) }
  outcome = try @outcome(round - 1, rung)
  with_sample(try @series(round - 1, rung), outcome.offer, outcome.order)
}

pub spec fn Lockstep.meetings_before(self, round: Int, rung: Int) -> Int {
  if round <= max(@warm_up, 0) { return 0 }
  @meetings_before(round - 1, rung) + Int(@meets(round - 1, rung))
}

pub spec fn Lockstep.swaps_before(self, round: Int, rung: Int) -> Int {
  if round <= max(@warm_up, 0) { return 0 }
  @swaps_before(round - 1, rung) + Int(@swaps(round - 1, rung))
}

pub spec fn Lockstep.trips_before(self, round: Int, rung: Int) -> Int {
  if round <= max(@warm_up, 0) { return 0 }
  @trips_before(round - 1, rung) + Int(rung == 0 and @heading(round - 1, rung) is :coldest)
}

// Whether the round that `low` names did end with that energy and that arrangement.
pub spec fn Lockstep.reaches(self, low: Low) -> Bool {
  @outcome(low.round, low.rung) is some(outcome)
    and outcome.offer.energy == low.energy
    and low.snapshot.is_of(outcome.specimen)
}

// Whether this is the lowest that a rung's first rounds end with, and the earliest of any equals.
pub spec fn Lockstep.has_lowest(self, rounds: Int, rung: Int, kept: Lowest) -> Bool {
  opaque
  match kept {
    :unwanted => not @keeps_lowest
    :unseen => @keeps_lowest and rounds == 0
    :seen(low) => @keeps_lowest
      and low.rung == rung
      and low.round < rounds
      and @reaches(low.value)
      and every round in 0..rounds {
        @outcome(round, rung) is some(other)
          and low.energy <= other.offer.energy
          and if round < low.round { low.energy < other.offer.energy }
      }
  }
}

fn with_sample(series: Series, offer: Offer, order: Order) -> Series? {
  var after = copy series
  after.add(offer.energy, order)
  after
}

pub spec fn Lockstep.starts(self, plan: Plan, engine: Engine) -> Bool {
  @warm_up == plan.warm_up
    and @measured_rounds == plan.rounds - plan.warm_up
    and @keeps_lowest == plan.keeps_lowest
    and identical(@kelvins, plan.kelvins)
    and @copies.size == plan.kelvins.size
    and every number in 0..plan.kelvins.size {
      identical(@copies[number], engine.new_copy(plan, number))
    }
}

pub spec fn Lockstep.has_kelvin(self, job: Job) -> Bool {
  job.rung < @kelvins.size and identical(job.offer.kelvin, @kelvins[job.rung])
}

pub spec fn Lockstep.hands_out(self, round: Int, job: Job) -> Bool {
  identical(@specimen(round, job.rung), some(job.specimen))
    and @has_kelvin(job)
    and job.is_measured == (round >= @warm_up)
}

// Whether a copy and its offer are what this rung's job gives in this round.
pub spec fn Lockstep.gives(self, round: Int, rung: Int, specimen: Specimen, offer: Offer) -> Bool {
  @outcome(round, rung) is some(outcome)
    and identical(outcome.specimen, specimen)
    and identical(outcome.offer, offer)
}

pub spec fn Lockstep.has_run(self, round: Int, job: Job) -> Bool {
  @gives(round, job.rung, job.specimen, job.offer)
    and job.is_measured == (round >= @warm_up)
    and if job.is_measured { identical(@outcome(round, job.rung)?.order, some(job.order)) }
}

// A copy that's waiting for its partner has been measured, but its meeting hasn't been counted.
pub spec fn Lockstep.has_row(self, round: Int, rung: Int, is_waiting: Bool, row: Row) -> Bool {
  identical(@series(round + Int(is_waiting), rung), some(row.series))
    and row.meetings == @meetings_before(round, rung)
    and row.swaps == @swaps_before(round, rung)
    and row.round_trips == @trips_before(round + Int(is_waiting), rung)
    and @has_lowest(round + Int(is_waiting), rung, row.lowest)
}

pub spec fn Lockstep.has_heading(
  self,
  round: Int,
  rung: Int,
  is_waiting: Bool,
  heading: Heading,
) -> Bool {
  before = @heading(round, rung)
  heading
    == if is_waiting and round >= @warm_up { before.after(rung, @copies.size) } else { before }
}

pub spec fn Lockstep.ends_with(self, rounds: Int, rung: Int, results: Results) -> Bool {
  results.rows.get(rung) is some(row)
    and @has_row(rounds, rung, false, row)
    and results.owners.get(rung) is some(owner)
    and owner == @owner(rounds, rung)
}

// Meetings only pass copies on. So each job starts with a sound copy, as `Engine.run` needs.
pub proof fn copies_stay_sound(run: Lockstep, plan: Plan, engine: Engine, round: Int, job: Job) {
  require run.kelvins.size == run.copies.size
  require run.hands_out(round, job)
    and every first in run.copies { engine.is_sound(plan.alloy, first) }
  require every rung in 0..run.copies.size {
    if run.outcome(round - 1, rung) is some(last) { engine.is_sound(plan.alloy, last.specimen) }
  }

  claim engine.is_sound(plan.alloy, job.specimen)
}
