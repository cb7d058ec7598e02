// Lets all the threads share one ladder, from which any of them takes any job that's ready.
//
// A thread holds the lock only to hand in one job and take the next. It sleeps only if no copy
// anywhere on the ladder is ready, and never for one particular partner.
import cores
import tasks
import ./engine { Engine, Job, Scratch }
import ./exchange { Exchange }
import ./plan { Plan }
import ./results { Results }
import ./timing { Threads, TimedResults, Timing }

pub fn run(plan: Plan, engine: Engine, threads: Threads, start: MonotonicTime) -> TimedResults {
  claim result.timing.threads == threads

  bells = List.filled_by(threads, _ => tasks.Notify.new())
  with Jobs = Board { exchange: Exchange.new(plan, engine), bells } {
    cores.each(threads, thread => work(thread, bells[thread], plan, engine))
    TimedResults {
      results: Jobs.results(),
      timing: Timing { threads, elapsed: Clock.monotonic() - start, busy: Jobs.busy_time() },
    }
  }
}

fn work(thread: Int, bell: tasks.Notify, plan: Plan, engine: Engine) {
  var scratch = Scratch {}, jobs = List<Job>(), next = wait_for_job(thread, bell)
  while next.take() is some(job) {
    jobs.push(job)
    start = Clock.monotonic()
    engine.run(plan, edit scratch, edit jobs, [0])
    next = Jobs.trade(jobs.remove(0), Clock.monotonic() - start) else wait_for_job(thread, bell)
  }
}

// Returns none when the run is over.
fn wait_for_job(thread: Int, bell: tasks.Notify) -> Job? {
  var job: Job? = none
  _ = bell.wait_until(test: () => {
    job = Jobs.ask(thread)
    job is not none or Jobs.is_finished()
  })

  job
}

locked port Jobs = Board { ask, trade, is_finished, results, busy_time }

type Board {
  exchange: Exchange,
  bells: List<tasks.Notify>,  // by thread, so that one new job doesn't wake them all
  sleepers: List<Int> = [],
  busy: Duration = 0s,
}

// If no job is ready, the thread is listed to be woken.
fn Board.ask(edit self, thread: Int) -> Job? {
  @sleepers.retain(sleeper => sleeper != thread)  // It can wake without its bell.
  job = @exchange.next_job()
  if job is none { @sleepers.push(thread) }
  job
}

// Hands in a job, and takes another if one is ready.
fn Board.trade(edit self, take finished: Job, took: Duration) -> Job? {
  @exchange.hand_in(finished)
  @busy += took
  job = @exchange.next_job()
  if job is none and @exchange.is_finished() {
    for bell in @bells { bell.wake_all() }
  } else if not @sleepers.is_empty() and @exchange.has_job() {
    // A meeting frees two copies and this thread has taken one, so one helper is enough.
    @bells[@sleepers.remove(@sleepers.size - 1)].wake_all()
  }

  job
}

fn Board.is_finished(self) -> Bool { @exchange.is_finished() }
fn Board.results(self) -> Results { @exchange.results() }
fn Board.busy_time(self) -> Duration { @busy }
