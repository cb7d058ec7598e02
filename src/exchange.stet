// A whole run, cut into jobs. Each job is one copy's round at one temperature.
//
// Jobs may be run and handed in in any order, and the results are the same. A job depends only on
// its copy, which has its own random numbers, a meeting only on its two offers, and each
// temperature's rounds come one after another.
import ./engine { Engine, Job, Specimen }
import ./ladder { Ladder }
import ./lockstep { Lockstep }
import ./plan { Plan }
import ./results { Results, Row }
import ./trips { Heading }

pub type Exchange {
  ladder: Ladder,
  parked: List<Specimen?>,  // by copy, and none while a job has it
  headings: List<Heading>,  // by copy
  kelvins: List<F64>,
  warm_up: Size,
  rows: List<Row>,
}
  // A copy is parked unless its rung is running, so none is lost, or handed out twice.
  claim @parked.size == @ladder.rungs.size
  claim every rung in @ladder.rungs { (@parked[rung.owner] is none) == (rung.phase is :running) }

// Each rung is as it would be at the same point of its own round in lockstep.
spec fn Exchange.follows(self, run: Lockstep) -> Bool {
  run.copies.size == @ladder.rungs.size == @rows.size == @headings.size
    and run.warm_up == @warm_up
    and identical(run.kelvins, @kelvins)
    and every at, rung in @ladder.rungs {
      rung.owner == run.owner(rung.round, at)
        and run.has_row(rung.round, at, rung.phase is :offered(_), @rows[at])
        and run.has_heading(rung.round, at, rung.phase is :offered(_), @headings[rung.owner])
        and if @parked[rung.owner] is some(specimen) {
          if rung.phase is :offered(offer) {
            run.gives(rung.round, at, specimen, offer)
          } else {
            identical(run.specimen(rung.round, at), some(specimen))
          }
        }
    }
}

pub fn Exchange.new(plan: Plan, engine: Engine) -> Exchange {
  claim every run: Lockstep {
    if run.starts(plan, engine) { result.follows(run) }
  }

  claim result.ladder.rounds == plan.rounds

  count = plan.kelvins.size
  Exchange {
    ladder: Ladder.new(count, plan.rounds),
    parked: List.filled_by(count, number => some(engine.new_copy(plan, number))),
    headings: List.filled(count, :nowhere),
    kelvins: plan.kelvins,
    warm_up: plan.warm_up,
    rows: List.filled(count, Row.new(plan.measured_rounds(), plan.keeps_lowest)),
  }
}

// Returns none if every copy is running, waiting for its partner or finished.
pub fn Exchange.next_job(edit self) -> Job? {
  // A job has the copy that owns its rung, and that rung's temperature. No other copy is touched.
  claim (result is not none) == (old self).has_job()
  claim if result is some(job) {
    owner = @ladder.rungs[job.rung].owner
    (old @parked)[owner] is some(specimen)
      and identical(job.specimen, specimen)
      and identical(@parked, (old @parked).with_item_at(owner, none))
      and identical(job.offer.kelvin, @kelvins[job.rung])
  } else {
    identical(@parked, old @parked)
  }

  // The job is the one that a run in lockstep has at that rung, in that round.
  claim every run: Lockstep {
    if (old self).follows(run) {
      @follows(run) and if result is some(job) { run.hands_out(@ladder.rungs[job.rung].round, job) }
    }
  }

  rung = try @ladder.start_next()
  ladder.Rung { owner, round, .. } = @ladder.rungs[rung]
  specimen = @parked[owner].take() else panic("a ready copy isn't parked")
  Job.new(rung, @kelvins[rung], specimen, is_measured: round >= @warm_up)
}

// Takes back a job that has been run.
pub fn Exchange.hand_in(edit self, take job: Job) {
  // The copy is parked as the one that owned the rung while it ran, even if it's then traded.
  claim identical(
    @parked,
    (old @parked).with_item_at((old @ladder).rungs[job.rung].owner, some(job.specimen)),
  )

  claim every run: Lockstep {
    if (old self).follows(run) and run.has_run((old @ladder).rungs[job.rung].round, job) {
      @follows(run)
    }
  }

  ladder.Rung { owner, round, .. } = @ladder.rungs[job.rung]
  @rows[job.rung].add_round(job, round, edit @headings[owner], @ladder.rungs.size)
  @parked[owner] = take job.specimen
  if @ladder.arrive(job.rung, job.offer) is some(meeting) {
    @rows[meeting.colder].add_meeting(job.is_measured, meeting.swapped)
  }
}

pub fn Exchange.has_job(self) -> Bool { @ladder.rungs.any(rung => rung.phase is :ready) }

pub fn Exchange.is_finished(self) -> Bool { @ladder.is_finished() }

pub fn Exchange.results(self) -> Results {
  require @is_finished()
  claim every run: Lockstep {
    if @follows(run) {
      result.rows.size == run.copies.size
        and every rung in 0..run.copies.size { run.ends_with(@ladder.rounds, rung, result) }
    }
  }

  Results { rows: @rows, owners: @ladder.rungs.map(rung => rung.owner) }
}
