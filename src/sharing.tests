import ./exchange
import ./models {
  EngineKind, engine_for, expect_textbook_lowest, mixing_plan, pt3co, run_in_lockstep, small_plan,
}
import ./stretch

type Way = one_ladder | stretches
type Few = u8 where 1 <= it <= 6

fn run_shuffled(way: Way, plan: Plan, threads: Size, schedule: u64) -> Results {
  match way {
    :one_ladder => exchange.run_shuffled(plan, threads, schedule)
    :stretches => stretch.run_shuffled(plan, min(threads, plan.kelvins.size), schedule)
  }
}

test "either way of sharing, in any order, gives the results of a run in lockstep" (
  kind: EngineKind,
  pairs: Few,
  rounds: Few,
  threads: Few,
  seed: u64,
  schedule: u64,
) {
  plan = small_plan(kind, pairs + 1, rounds, seed)
  expected = run_in_lockstep(plan)
  expect run_shuffled(:one_ladder, plan, threads, schedule) == expected
  expect run_shuffled(:stretches, plan, threads, schedule) == expected
}

test "either way of sharing counts round trips as a run in lockstep does" {
  way = each(Way.all)
  (copies, threads) = each((2, 3), (3, 1), (3, 2), (3, 3), (6, 3))
  plan = mixing_plan(copies)
  expected = run_in_lockstep(plan)
  expect expected.rows[0].round_trips > 0
  for schedule in 0..5 {
    expect run_shuffled(way, plan, threads, u64(schedule)) == expected
  }
}

test "either way of sharing finds the textbook's lowest arrangement, and changes nothing else" (
  kind: EngineKind,
  pairs: Few,
  rounds: Few,
  threads: Few,
  seed: u64,
  schedule: u64,
) {
  plan = Plan { ..small_plan(kind, pairs + 1, 2 * rounds, seed), keeps_lowest: true }
  expect_textbook_lowest(plan, run_shuffled(:one_ladder, plan, threads, schedule))
  expect_textbook_lowest(plan, run_shuffled(:stretches, plan, threads, schedule))
}

test "racing threads agree on which of many equally low arrangements came first" {
  cold = [100.0, 110.0, 120.0, 130.0]
  plan = Plan {
    ..small_plan(:binary, copies: 4, rounds: 6, seed: 3),
    kelvins: cold,
    keeps_lowest: true,
  }

  (engine, start) = (engine_for(plan), Clock.monotonic())
  alone = relay.run(plan, engine, 1, start).results
  expect_textbook_lowest(plan, alone)

  way = each(Way.all)
  simulate(only: [], () => {
    raced = match way {
      :one_ladder => board.run(plan, engine, 3, start)
      :stretches => relay.run(plan, engine, 3, start, polls: 0)
    }

    expect raced.results == alone
  })
}

test "a run keeps no arrangement unless it's asked to" {
  plan = Plan {
    ..small_plan(:binary, copies: 2, rounds: 1, seed: 3),
    keeps_lowest: each(false, true),
  }

  expect (run(plan, threads: 1, core_count: 1, processor: :with_avx512).lowest is not none)
    == plan.keeps_lowest
}

// The last three are README.md's study and the defaults.
test "the threads that are worth starting go by all the copies' moves in a round" {
  (cells, copies, sweeps, threads) = each(
    (2, 2, 1, 1),
    (2, 7, 1, 1),
    (2, 8, 1, 2),
    (2, 4, 3, 3),
    (3, 24, 1, 4),
    (4, 24, 1, 4),
    (4, 24, 20, 4),
  )
  plan = Plan {
    ..small_plan(:binary, copies, rounds: 1, seed: 3),
    alloy: pt3co(cells),
    sweeps: u32(sweeps),
  }

  expect run(plan, threads: none, core_count: 4, processor: :with_avx512).timing.threads == threads
}

test "a run of tiny rounds still gets the threads that it asks for" {
  plan = Plan { ..small_plan(:binary, copies: 4, rounds: 1, seed: 3), sweeps: 1 }
  expect run(plan, threads: 4, core_count: 4, processor: :with_avx512).timing.threads == 4
}

test "long rounds get stretches only if those can be evened out" {
  (copies, rounds, suits) = each((48, 400, true), (47, 400, false), (48, 300, false))
  plan = Plan { ..small_plan(:planes, copies, u32(rounds), seed: 2), sweeps: 20 }
  expect suits_stretches(plan, engine_for(plan), threads: 4) == suits
  expect suits_stretches(Plan { ..plan, sweeps: 1 }, engine_for(plan), threads: 4)
}
