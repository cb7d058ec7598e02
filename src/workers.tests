import ./models { expect_textbook_lowest, pt3co, run_in_lockstep, run_job, small_plan }

// With 5 threads for 4 copies some always sleep, so a lost wake would hang this.
test "racing threads give the results of a run in lockstep" {
  plan = small_plan(copies: 4, rounds: 4, seed: 3)
  threads = each(1, 2, 3, 5)
  expected = run_in_lockstep(plan)
  simulate(only: [], () => {
    expect share_jobs(plan, Engine.new(plan, :with_avx512), threads, Clock.monotonic()).0
      == expected
  })
}

test "racing threads agree on which of many equally low arrangements came first" {
  cold = [100.0, 110.0, 120.0, 130.0]
  plan = Plan { ..small_plan(copies: 4, rounds: 6, seed: 3), kelvins: cold, keeps_lowest: true }
  (engine, start) = (Engine.new(plan, :with_avx512), Clock.monotonic())
  alone = relay.run(plan, engine, 1, start).0
  expect_textbook_lowest(plan, alone)

  has_stretches = each(false, true)
  simulate(only: [], () => {
    (results, _) = if has_stretches {
      relay.run(plan, engine, 3, start, polls: 0)
    } else {
      share_jobs(plan, engine, 3, start)
    }

    expect results == alone
  })
}

test "a run keeps no arrangement unless it's asked to" {
  plan = Plan { ..small_plan(copies: 2, rounds: 1, seed: 3), keeps_lowest: each(false, true) }
  expect (run(plan, threads: 1, core_count: 1, processor: :with_avx512).2 is not none)
    == plan.keeps_lowest
}

// The last three are README.md's study and the defaults.
test "the threads that are worth starting go by all the copies' moves in a round" {
  (cells, copies, sweeps, threads) = each(
    (2, 2, 1, 1),
    (2, 7, 1, 1),
    (2, 8, 1, 2),
    (2, 4, 3, 3),
    (3, 24, 1, 4),
    (4, 24, 1, 4),
    (4, 24, 20, 4),
  )
  plan = Plan { ..small_plan(copies, rounds: 1, seed: 3), alloy: pt3co(cells), sweeps: u32(sweeps) }
  expect run(plan, threads: none, core_count: 4, processor: :with_avx512).1.threads == threads
}

test "a run of tiny rounds still gets the threads that it asks for" {
  plan = Plan { ..small_plan(copies: 4, rounds: 1, seed: 3), sweeps: 1 }
  expect run(plan, threads: 4, core_count: 4, processor: :with_avx512).1.threads == 4
}

test "idle time is what's left of every thread's time" {
  expect Timing { threads: 4, elapsed: 2s, busy: 6s }.idle_fraction() == 0.25
  expect Timing { threads: 4, elapsed: 0s, busy: 0s }.idle_fraction() is none
}

test "a meeting wakes one sleeper, and an offer wakes none" {
  plan = small_plan(copies: 2, rounds: 2, seed: 3)
  engine = Engine.new(plan, :with_avx512)
  var board = Board {
    exchange: Exchange.new(plan, engine),
    bells: List.filled_by(4, _ => tasks.Notify.new()),
  }

  first = board.ask(0) else panic("no first job")
  second = board.ask(1) else panic("no second job")
  expect board.ask(2) is none and board.ask(3) is none and board.ask(3) is none

  expect board.trade(run_job(engine, plan, first), 1s) is none
  expect board.sleepers == [2, 3]
  expect board.trade(run_job(engine, plan, second), 2s) is not none
  expect board.sleepers == [2] and board.busy == 3s
}

// If it slept on, the results would still be right, but one thread would do all the work.
test "a sleeping thread takes the copy that a meeting frees" {
  plan = small_plan(copies: 2, rounds: 2, seed: 3)
  engine = Engine.new(plan, :with_avx512)
  bells = List.filled_by(2, _ => tasks.Notify.new())
  with Jobs = Board { exchange: Exchange.new(plan, engine), bells } {
    var jobs = List.filled_by(2, _ => Jobs.ask(0) else panic("no job"))
    start = Clock.monotonic()
    (_, has_job) = tasks.all(
      () => {
        _ = tasks.sleep(1s)
        while jobs.pop() is some(job) { _ = Jobs.trade(run_job(engine, plan, job), 0s) }
      },
      () => wait_for_job(1, bells[1]) is not none,
    )

    expect has_job and Clock.monotonic() - start == 1s
  }
}

test "long rounds get stretches only if those can be evened out" {
  (copies, rounds, suits) = each((48, 400, true), (47, 400, false), (48, 300, false))
  plan = Plan { ..small_plan(copies, u32(rounds), seed: 2), sweeps: 20 }
  expect suits_stretches(plan, Engine.new(plan, :with_avx512), threads: 4) == suits
  expect suits_stretches(Plan { ..plan, sweeps: 1 }, Engine.new(plan, :with_avx512), threads: 4)
}
