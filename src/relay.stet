// Gives each thread a stretch of the ladder. That saves passing every job between cores, which
// takes longer than a short round does, and it lets a thread run several copies together.
//
// A thread takes a lock only for a meeting across one of its borders, and waits only if none of its
// copies is ready. Borders move toward the busier thread.
import cores
import tasks
import ./engine { Engine, Scratch }
import ./plan { Plan }
import ./results { Results }
import ./stretch { Post, Side, Stretch, border_of }
import ./timing { Threads, TimedResults, Timing }

// Waking a thread takes longer than most waits do. But on a busy machine, a longer spin would keep
// the core from the very thread that's being waited for.
const polls_before_sleep = 100

// Reading the clock in every pass would add a twentieth to the shortest. It's a prime, since passes
// fall into short cycles.
const passes_per_timing = 17

pub fn run(
  plan: Plan,
  engine: Engine,
  threads: Threads,
  start: MonotonicTime,
  polls: Size = polls_before_sleep,
) -> TimedResults {
  require threads <= plan.kelvins.size
  claim result.timing.threads == threads

  bells = List.filled_by(threads, _ => tasks.Notify.new())
  var borders = List.filled_by(threads, _ => Border { post: Post.new() })
  results = Results.blank(plan.kelvins.size)
  with Borders = edit borders, Reports = Totals { results } {
    cores.each(threads, thread => {
      stretch = Stretch.of_thread(plan, engine, thread, threads)
      var worker = Worker { thread, bell: bells[thread], polls, stretch }
      busy = worker.work(plan, engine)
      Reports.add(worker.stretch, busy)
    })

    TimedResults {
      results: Reports.results(),
      timing: Timing { threads, elapsed: Clock.monotonic() - start, busy: Reports.busy_time() },
    }
  }
}

type Worker {
  thread: Int,
  bell: tasks.Notify,
  polls: Size,
  stretch: Stretch,
  waited: Duration = 0s,
}

// Runs whatever is ready, in passes, until the stretch is finished. Returns the time spent in jobs.
fn Worker.work(edit self, plan: Plan, engine: Engine) -> Duration {
  var scratch = Scratch {}, ready = List<Size>(), passes = 0, in_passes = 0s, in_jobs = 0s
  start = Clock.monotonic()
  while not @stretch.is_finished() {
    if @stretch.is_stuck() { @wait(engine) }

    is_timed = passes % passes_per_timing == 0
    passes += 1
    in_passes += time_if(is_timed, () => {
      @stretch.list_ready(edit ready)
      in_jobs += time_if(is_timed, () => @stretch.run(plan, engine, edit scratch, ready))
      @stretch.hand_in(ready)
      @visit_borders(engine, will_sleep: false)
    })
  }

  awake = Clock.monotonic() - start - @waited
  1us * (awake.micros().mul_div(in_jobs.micros(), in_passes.micros(), :half_even) else 0)
}

inline fn time_if(is_timed: Bool, work: fn()) -> Duration {
  start: MonotonicTime? = if is_timed { Clock.monotonic() } else { none }
  work()
  if start is some(then) { Clock.monotonic() - then } else { 0s }
}

fn Worker.visit_borders(edit self, engine: Engine, will_sleep: Bool) {
  for side in Side.all {
    if @stretch.is_meeting(side) {
      bell: tasks.Notify? = if will_sleep { @bell } else { none }
      Borders.visit(border_of(@thread, side), side, edit @stretch, @waited, bell)
      engine.prefetch(@stretch.jobs[@stretch.end_at(side)])
    }
  }
}

fn Worker.wait(edit self, engine: Engine) {
  start = Clock.monotonic()
  for _ in 0..@polls {
    @visit_borders(engine, will_sleep: false)
    if not @stretch.is_stuck() { break }
  }

  if @stretch.is_stuck() {
    bell = @bell
    _ = bell.wait_until(test: () => {
      @visit_borders(engine, will_sleep: true)
      not @stretch.is_stuck()
    })
  }

  @waited += Clock.monotonic() - start
}

// A border's number picks its lock.
port Borders {
  visit(border: Int, side: Side, edit stretch: Stretch, waited: Duration, bell: tasks.Notify?)
}

locked type Border { post: Post, sleeper: tasks.Notify? = none }

Border is Borders {
  // If the meeting is still to be settled, `bell` is rung when it is.
  fn visit(
    edit self,
    _border: Int,
    side: Side,
    edit stretch: Stretch,
    waited: Duration,
    bell: tasks.Notify?,
  ) {
    if stretch.visit(side, edit @post, waited) and @sleeper.take() is some(sleeper) {
      sleeper.wake_all()
    }

    if bell is not none and stretch.is_meeting(side) { @sleeper = bell }
  }
}

locked port Reports = Totals { add, results, busy_time }

type Totals { results: Results, busy: Duration = 0s }

fn Totals.add(edit self, stretch: Stretch, busy: Duration) {
  stretch.report(edit @results)
  @busy += busy
}

fn Totals.results(self) -> Results { @results }
fn Totals.busy_time(self) -> Duration { @busy }
