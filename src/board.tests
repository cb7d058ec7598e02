import ./models { engine_for, run_in_lockstep, run_job, small_plan }

// With 5 threads for 4 copies some always sleep, so a lost wake would hang this.
test "racing threads give the results of a run in lockstep" {
  plan = small_plan(:binary, copies: 4, rounds: 4, seed: 3)
  threads = each(1, 2, 3, 5)
  expected = run_in_lockstep(plan)
  simulate(only: [], () => {
    expect run(plan, engine_for(plan), threads, Clock.monotonic()).results == expected
  })
}

test "a meeting wakes one sleeper, and an offer wakes none" {
  plan = small_plan(:binary, copies: 2, rounds: 2, seed: 3)
  engine = engine_for(plan)
  var board = Board {
    exchange: Exchange.new(plan, engine),
    bells: List.filled_by(4, _ => tasks.Notify.new()),
  }

  first = board.ask(0) else panic("no first job")
  second = board.ask(1) else panic("no second job")
  expect board.ask(2) is none and board.ask(3) is none and board.ask(3) is none

  expect board.trade(run_job(engine, plan, first), 1s) is none
  expect board.sleepers == [2, 3]
  expect board.trade(run_job(engine, plan, second), 2s) is not none
  expect board.sleepers == [2] and board.busy == 3s
}

// If it slept on, the results would still be right, but one thread would do all the work.
test "a sleeping thread takes the copy that a meeting frees" {
  plan = small_plan(:binary, copies: 2, rounds: 2, seed: 3)
  engine = engine_for(plan)
  bells = List.filled_by(2, _ => tasks.Notify.new())
  with Jobs = Board { exchange: Exchange.new(plan, engine), bells } {
    var jobs = List.filled_by(2, _ => Jobs.ask(0) else panic("no job"))
    start = Clock.monotonic()
    (_, has_job) = tasks.all(
      () => {
        _ = tasks.sleep(1s)
        while jobs.pop() is some(job) { _ = Jobs.trade(run_job(engine, plan, job), 0s) }
      },
      () => wait_for_job(1, bells[1]) is not none,
    )

    expect has_job and Clock.monotonic() - start == 1s
  }
}
