// Shares a run's jobs among threads, unless it's quicker to give each a stretch (relay.stet).
//
// A thread holds the lock only to hand in one job and take the next. It sleeps only if no copy
// anywhere on the ladder is ready, and never for one particular partner.
import cores
import tasks
import ./engine { Scratch, Engine, Job, Processor }
import ./exchange { Exchange }
import ./lowest { Found }
import ./plan { Plan }
import ./relay
import ./results { Results }

pub type Threads = Int where 1 <= it <= 256  // The runtime can't start more.

// Unlike the results, this differs from run to run. `busy` is the time spent in jobs, over all
// threads.
pub data Timing { threads: Threads, elapsed: Duration, busy: Duration }

// Everything outside a job counts as idle: making the copies, starting, taking the lock, sleeping
// and finishing early.
pub fn Timing.idle_fraction(self) -> F64? {
  available = @elapsed.float_seconds() * F64(@threads)
  if available > 0.0 { 1.0 - @busy.float_seconds() / available } else { none }
}

// With fewer moves than this in a round, a thread costs more in meetings than it saves.
const moves_per_thread = 128

pub fn run(
  plan: Plan,
  threads: Threads?,
  core_count: Threads,
  processor: Processor,
) -> (Results, Timing, Found?) {
  // There's a copy and a core for each thread. One without a core could be paused while it holds a
  // lock, and hold up all the rest.
  claim result.1.threads <= plan.kelvins.size
  claim result.1.threads <= core_count

  // Within those limits, a run gets the threads that it asks for.
  spec most = min(core_count, plan.kelvins.size)
  claim if threads is some(asked) { result.1.threads == min(asked, most) }

  // If it doesn't ask, each thread has enough to do, and it gets all that would.
  spec moves = plan.kelvins.size * plan.alloy.atom_count() * plan.sweeps
  claim if threads is none {
    (result.1.threads == 1 or moves >= moves_per_thread * result.1.threads)
      and (result.1.threads == most or moves < moves_per_thread * (result.1.threads + 1))
  }

  // No work is done before the clock has started.
  claim before Engine.new(_, _) { Clock.monotonic called }
  claim before Engine.new_copy(_, _, _) { Clock.monotonic called }

  start = Clock.monotonic()
  engine = Engine.new(plan, processor)
  useful = min(threads else threads_worth_starting(plan), min(core_count, plan.kelvins.size))
  (results, timing) = if suits_stretches(plan, engine, useful) {
    relay.run(plan, engine, useful, start)
  } else {
    share_jobs(plan, engine, useful, start)
  }

  found = lowest.find(results, plan.alloy, engine)
  (results, timing, found)
}

fn threads_worth_starting(plan: Plan) -> Int {
  max(plan.kelvins.size * plan.alloy.atom_count() * plan.sweeps / moves_per_thread, 1)
}

// A round of fewer moves than this takes less time than passing it between cores does.
const short_round = 1000

// Stretches save on locks and let copies run in groups. But they share the work evenly only if each
// has enough copies, and there are enough rounds for the borders to find their places.
fn suits_stretches(plan: Plan, engine: Engine, threads: Threads) -> Bool {
  if threads == 1 or plan.alloy.atom_count() * plan.sweeps < short_round { return true }

  // These keep idle time to a few percent.
  copies_per_thread = match engine {
    :binary(_, _) => 6
    :planes(_, _) => 12
    :plain(_) => return false
  }

  copies = plan.kelvins.size
  copies >= copies_per_thread * threads and plan.rounds >= 8 * copies
}

fn share_jobs(
  plan: Plan,
  engine: Engine,
  threads: Threads,
  start: MonotonicTime,
) -> (Results, Timing) {
  claim result.1.threads == threads

  bells = List.filled_by(threads, _ => tasks.Notify.new())
  with Jobs = Board { exchange: Exchange.new(plan, engine), bells } {
    cores.each(threads, thread => work(thread, bells[thread], plan, engine))
    (Jobs.results(), Timing { threads, elapsed: Clock.monotonic() - start, busy: Jobs.busy_time() })
  }
}

fn work(thread: Int, bell: tasks.Notify, plan: Plan, engine: Engine) {
  var scratch = Scratch {}, jobs = List<Job>(), next = wait_for_job(thread, bell)
  while next.take() is some(job) {
    jobs.push(job)
    start = Clock.monotonic()
    engine.run(plan, edit scratch, edit jobs, [0])
    next = Jobs.trade(jobs.remove(0), Clock.monotonic() - start) else wait_for_job(thread, bell)
  }
}

// Returns none when the run is over.
fn wait_for_job(thread: Int, bell: tasks.Notify) -> Job? {
  var job: Job? = none
  _ = bell.wait_until(test: () => {
    job = Jobs.ask(thread)
    job is not none or Jobs.is_finished()
  })

  job
}

locked port Jobs = Board { ask, trade, is_finished, results, busy_time }

type Board {
  exchange: Exchange,
  bells: List<tasks.Notify>,  // by thread, so that one new job doesn't wake them all
  sleepers: List<Int> = [],
  busy: Duration = 0s,
}

// If no job is ready, the thread is listed to be woken.
fn Board.ask(edit self, thread: Int) -> Job? {
  @sleepers.retain(sleeper => sleeper != thread)  // It can wake without its bell.
  job = @exchange.next_job()
  if job is none { @sleepers.push(thread) }
  job
}

// Hands in a job, and takes another if one is ready.
fn Board.trade(edit self, take finished: Job, took: Duration) -> Job? {
  @exchange.hand_in(finished)
  @busy += took
  job = @exchange.next_job()
  if job is none and @exchange.is_finished() {
    for bell in @bells { bell.wake_all() }
  } else if not @sleepers.is_empty() and @exchange.has_job() {
    // A meeting frees two copies and this thread has taken one, so one helper is enough.
    @bells[@sleepers.remove(@sleepers.size - 1)].wake_all()
  }

  job
}

fn Board.is_finished(self) -> Bool { @exchange.is_finished() }
fn Board.results(self) -> Results { @exchange.results() }
fn Board.busy_time(self) -> Duration { @busy }
