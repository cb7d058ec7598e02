import ./models { run_in_lockstep, small_plan }

// With 5 threads for 4 copies some always sleep, so a lost wake would hang this.
test "racing threads give the results of a run in lockstep" {
  plan = small_plan(copies: 4, rounds: 4, seed: 3)
  threads = each(1, 2, 3, 5)
  expected = run_in_lockstep(plan)
  simulate(only: [], () => { expect run(plan, threads).0 == expected })
}

test "idle time is what's left of every thread's time" {
  expect Timing { threads: 4, elapsed: 2s, busy: 6s }.idle_fraction() == 0.25
  expect Timing { threads: 4, elapsed: 0s, busy: 0s }.idle_fraction() is none
}
