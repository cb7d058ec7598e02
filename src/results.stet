// What a run records, however its copies are shared among threads.
import ./engine { Job }
import ./lowest { Lowest }
import ./series { Series }
import ./trips { Heading }

// What was measured at one temperature. The meetings are those with the next hotter one, and the
// round trips are those that ended here.
pub data Row {
  series: Series,
  meetings: Size = 0,
  swaps: Size = 0,
  round_trips: Size = 0,
  lowest: Lowest,  // This alone covers the warm-up too.
}

pub fn Row.new(measured_rounds: Size, keeps_lowest: Bool = false) -> Row {
  Row { series: Series.new(measured_rounds), lowest: Lowest.new(keeps_lowest) }
}

// Records a job that has been run at this temperature. `heading` is its copy's.
pub inline fn Row.add_round(
  edit self,
  job: Job,
  round: Size,
  edit heading: Heading,
  rung_count: Size,
) {
  @lowest.add(job, round)
  if job.is_measured {
    @series.add(job.offer.energy, job.order)
    @round_trips += Int(heading.pass(job.rung, rung_count))
  }
}

// Records a meeting with the next hotter temperature.
pub inline fn Row.add_meeting(edit self, is_measured: Bool, swapped: Bool) {
  if is_measured {
    @meetings += 1
    @swaps += Int(swapped)
  }
}

pub data Results {
  rows: List<Row>,
  owners: List<Size>,  // the copy that ended at each temperature
}

pub fn Results.blank(count: Size) -> Results {
  Results { rows: List.filled(count, Row.new(0)), owners: List.filled(count, 0) }
}
