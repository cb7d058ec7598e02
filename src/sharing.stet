// Chooses how many threads a run gets, and how they share its copies. Either they all take jobs
// from one ladder (board.stet), or each keeps a stretch of it (relay.stet).
import ./board
import ./choice { Processor }
import ./engine { Engine }
import ./lowest { Found }
import ./plan { Plan }
import ./relay
import ./results { Results }
import ./timing { Threads, TimedResults, Timing }

pub data FinishedRun {
  results: Results,
  timing: Timing,
  lowest: Found?,  // if the plan keeps it
}

// With fewer moves than this in a round, a thread costs more in meetings than it saves.
const moves_per_thread = 128

pub fn run(
  plan: Plan,
  threads: Threads?,
  core_count: Threads,
  processor: Processor,
) -> FinishedRun {
  // There's a copy and a core for each thread. One without a core could be paused while it holds a
  // lock, and hold up all the rest.
  claim result.timing.threads <= plan.kelvins.size
  claim result.timing.threads <= core_count

  // Within those limits, a run gets the threads that it asks for.
  spec most = min(core_count, plan.kelvins.size)
  claim if threads is some(asked) { result.timing.threads == min(asked, most) }

  // If it doesn't ask, each thread has enough to do, and it gets all that would.
  spec moves = plan.kelvins.size * plan.alloy.atom_count() * plan.sweeps
  claim if threads is none {
    (result.timing.threads == 1 or moves >= moves_per_thread * result.timing.threads)
      and (result.timing.threads == most or moves < moves_per_thread * (result.timing.threads + 1))
  }

  // No work is done before the clock has started.
  claim before Engine.new(_, _) { Clock.monotonic called }
  claim before Engine.new_copy(_, _, _) { Clock.monotonic called }

  start = Clock.monotonic()
  engine = Engine.new(plan, processor)
  useful = min(threads else threads_worth_starting(plan), min(core_count, plan.kelvins.size))
  TimedResults { results, timing } = if suits_stretches(plan, engine, useful) {
    relay.run(plan, engine, useful, start)
  } else {
    board.run(plan, engine, useful, start)
  }

  found = lowest.find(results, plan.alloy, engine)
  FinishedRun { results, timing, lowest: found }
}

fn threads_worth_starting(plan: Plan) -> Int {
  max(plan.kelvins.size * plan.alloy.atom_count() * plan.sweeps / moves_per_thread, 1)
}

// A round of fewer moves than this takes less time than passing it between cores does.
const short_round = 1000

// Stretches save on locks and let copies run in groups. But they share the work evenly only if each
// has enough copies, and there are enough rounds for the borders to find their places.
fn suits_stretches(plan: Plan, engine: Engine, threads: Threads) -> Bool {
  if threads == 1 or plan.alloy.atom_count() * plan.sweeps < short_round { return true }

  // These keep idle time to a few percent.
  copies_per_thread = match engine {
    :binary(_, _) => 6
    :planes(_, _) => 12
    :one_by_one(_) => return false
  }

  copies = plan.kelvins.size
  copies >= copies_per_thread * threads and plan.rounds >= 8 * copies
}
