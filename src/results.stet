// What a run records, however its copies are shared among threads.
import ./engine { Job }
import ./lowest { Lowest }
import ./series { Series }
import ./trips { Heading }

// What was measured at one temperature. The meetings are those with the next hotter one, and the
// round trips are those that ended here.
pub data Row {
  series: Series,
  meetings: Size = 0,
  swaps: Size = 0,
  round_trips: Size = 0,
  lowest: Lowest,  // This alone covers the warm-up too.
}

pub fn Row.new(measured_rounds: Size, keeps_lowest: Bool = false) -> Row {
  Row { series: Series.new(measured_rounds), lowest: Lowest.new(keeps_lowest) }
}

// Adds a measured job. `heading` is its copy's.
pub inline fn Row.add(edit self, job: Job, edit heading: Heading, rung_count: Size) {
  @series.add(job.offer.energy, job.order)
  @round_trips += Int(heading.pass(job.rung, rung_count))
}

pub data Results {
  rows: List<Row>,
  owners: List<Size>,  // the copy that ended at each temperature
}

pub fn Results.blank(count: Size) -> Results {
  Results { rows: List.filled(count, Row.new(0)), owners: List.filled(count, 0) }
}
