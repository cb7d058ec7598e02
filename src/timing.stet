// How long a run took, and how busy its threads were.
import ./results { Results }

pub type Threads = Int where 1 <= it <= 256  // The runtime can't start more.

// Unlike the results, this differs from run to run. `busy` is the time spent in jobs, over all
// threads.
pub data Timing { threads: Threads, elapsed: Duration, busy: Duration }

// Everything outside a job counts as idle: making the copies, starting, taking the lock, sleeping
// and finishing early.
pub fn Timing.idle_fraction(self) -> F64? {
  available = @elapsed.float_seconds() * F64(@threads)
  if available > 0.0 { 1.0 - @busy.float_seconds() / available } else { none }
}

// What either way of sharing the copies returns.
pub data TimedResults { results: Results, timing: Timing }
