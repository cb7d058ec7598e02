// Shares a run's jobs among threads.
//
// A thread holds the lock only to hand in one job and take the next. It sleeps only if no copy
// anywhere on the ladder is ready, and never for one particular partner.
import cores
import tasks
import ./exchange { Exchange, FinishedJob, Job, Plan, Results }
import ./thermal { Metropolis }

pub type Threads = Int where 1 <= it <= 256  // The runtime can't start more.

// Unlike the results, this differs from run to run. `busy` is the time spent in jobs, over all
// threads.
pub data Timing { threads: Threads, elapsed: Duration, busy: Duration }

// Everything outside a job counts as idle: starting, taking the lock, sleeping and finishing early.
pub fn Timing.idle_fraction(self) -> F64? {
  available = @elapsed.float_seconds() * F64(@threads)
  if available > 0.0 { 1.0 - @busy.float_seconds() / available } else { none }
}

pub fn run(plan: Plan, threads: Threads) -> (Results, Timing) {
  rules = plan.kelvins.map(kelvin => Metropolis.new(kelvin))
  with Jobs = Board { exchange: Exchange.new(plan), changed: tasks.Notify.new() } {
    start = Clock.monotonic()
    cores.each(threads, _ => work(plan, rules))
    (Jobs.results(), Timing { threads, elapsed: Clock.monotonic() - start, busy: Jobs.busy_time() })
  }
}

fn work(plan: Plan, rules: [Metropolis]) {
  var next = wait_for_job()
  while next.take() is some(job) {
    start = Clock.monotonic()
    finished = job.run(plan, rules)
    next = Jobs.trade(finished, Clock.monotonic() - start) else wait_for_job()
  }
}

// Returns none when the run is over.
fn wait_for_job() -> Job? {
  var job: Job? = none
  _ = Jobs.notify().wait_until(test: () => {
    job = Jobs.next_job()
    job is not none or Jobs.is_finished()
  })

  job
}

locked port Jobs = Board { next_job, trade, is_finished, notify, results, busy_time }

type Board {
  exchange: Exchange,
  changed: tasks.Notify,
  has_sleepers: Bool = false,  // whether a thread has been turned away since the last wake
  busy: Duration = 0s,
}

fn Board.next_job(edit self) -> Job? {
  job = @exchange.next_job()
  if job is none { @has_sleepers = true }
  job
}

// Hands in a job, and takes another if one is ready.
fn Board.trade(edit self, take finished: FinishedJob, took: Duration) -> Job? {
  @exchange.hand_in(finished)
  @busy += took
  if replace(edit @has_sleepers, false) { @changed.wake_all() }
  @next_job()
}

fn Board.is_finished(self) -> Bool { @exchange.is_finished() }
fn Board.notify(self) -> tasks.Notify { @changed }
fn Board.results(self) -> Results { @exchange.results() }
fn Board.busy_time(self) -> Duration { @busy }
