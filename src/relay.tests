import ./models { run_in_lockstep, small_plan }

// With no polls a thread sleeps at once, so a lost wake would hang this.
test "racing stretches give the results of a run in lockstep" {
  plan = small_plan(copies: 5, rounds: 4, seed: 3)
  engine = Engine.new(plan)
  (threads, polls) = (each(1, 2, 3, 5), each(0, 2))
  expected = run_in_lockstep(plan)
  simulate(only: [], () => {
    expect run(plan, engine, threads, Clock.monotonic(), polls).0 == expected
  })
}
