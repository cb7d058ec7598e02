import ./models { engine_for, run_in_lockstep, small_plan }

// With no polls a thread sleeps at once, so a lost wake would hang this.
test "racing stretches give the results of a run in lockstep" {
  plan = small_plan(:binary, copies: 5, rounds: 4, seed: 3)
  engine = engine_for(plan)
  (threads, polls) = (each(1, 2, 3, 5), each(0, 2))
  expected = run_in_lockstep(plan)
  simulate(only: [], () => {
    expect run(plan, engine, threads, Clock.monotonic(), polls).results == expected
  })
}

test "a thread that has waited longer than its neighbor gets one of its rungs" {
  plan = small_plan(:one_by_one, copies: 6, rounds: 2, seed: 1)
  engine = engine_for(plan)
  (waited, sizes) = each((0s, [3, 3]), (1s, [4, 2]))
  var pair = List.filled_by(2, thread => Worker {
    thread,
    bell: tasks.Notify.new(),
    polls: 0,
    stretch: Stretch.of_thread(plan, engine, thread, 2),
  })

  pair[0].waited = waited
  for edit worker in pair { worker.stretch.hand_in([0, 1, 2]) }

  var borders: List<Border> = [Border { post: Post.new() }]
  with Borders = edit borders {
    for thread in [0, 1, 0] { pair[thread].visit_borders(engine, will_sleep: false) }
  }

  expect pair.map(worker => Int(worker.stretch.jobs.size)) == sizes
}
