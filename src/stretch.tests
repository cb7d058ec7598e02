import random
import ./models { engine_for, small_plan }

// Acts as several threads would, with `schedule` choosing what happens next. Their idle times are
// made up, so that the borders move often.
pub fn run_shuffled(plan: Plan, threads: Size, schedule: u64) -> Results {
  engine = engine_for(plan)
  var all = Interleaving.new(plan, engine, threads)
  var scratch = Scratch {}, ready = List<Size>(), rng = random.new(schedule)
  while not all.stretches.all(stretch => stretch.is_finished()) {
    thread = rng.below(threads)
    side = Side.all[rng.below(2)]
    all.stretches[thread].list_ready(edit ready)
    if rng.chance(0.5) and all.stretches[thread].is_meeting(side) {
      all.visit(thread, side, patience * rng.below(4))
    } else if rng.choice(ready) is some(at) {
      all.run(thread, plan, engine, edit scratch, [at])
      all.hand_in(thread, [at])
    }
  }

  all.results()
}

test "the first at a border leaves its copy, and the second settles it and spares a rung" {
  plan = small_plan(:one_by_one, copies: 6, rounds: 2, seed: 1)
  engine = engine_for(plan)
  var cold = Stretch.new(plan, engine, 0, 3), hot = Stretch.new(plan, engine, 3, 6)
  var post = Post.new()
  cold.jobs[2].offer = Offer { kelvin: 1.0, energy: 5, draw: 1.0 }
  hot.jobs[0].offer = Offer { kelvin: 2.0, energy: 4, draw: 1.0 }
  (idle, cold_owners) = each((patience, [0, 1, 3][..]), (patience * 2, [0, 1, 3, 2][..]))

  cold.arrive(2)
  expect not cold.visit(:hotter, edit post, idle)
  expect not cold.visit(:hotter, edit post, idle) and cold.is_meeting(:hotter)

  hot.arrive(0)
  expect hot.visit(:colder, edit post, 0s) and not hot.is_meeting(:colder)
  expect not cold.visit(:hotter, edit post, idle) and not cold.is_meeting(:hotter)
  expect cold.seats.map(seat => Int(seat.owner)) == cold_owners
  expect (cold.seats + hot.seats).map(seat => seat.owner) == [0, 1, 3, 2, 4, 5]
}

// Two new stretches meet at the Post, with these idle times. The first to arrive is at its `side`
// end.
fn first_gets_a_rung(
  edit post: Post,
  side: Side,
  first_idle: Duration,
  second_idle: Duration,
) -> Bool {
  plan = small_plan(:one_by_one, copies: 6, rounds: 2, seed: 1)
  engine = engine_for(plan)
  (thread, other_side) = if side is :hotter { (0, Side.colder) } else { (1, Side.hotter) }
  var first = Stretch.of_thread(plan, engine, thread, 2)
  var second = Stretch.of_thread(plan, engine, 1 - thread, 2)
  first.arrive(first.end_at(side))
  second.arrive(second.end_at(other_side))
  _ = first.visit(side, edit post, first_idle)
  _ = second.visit(other_side, edit post, second_idle)
  _ = first.visit(side, edit post, first_idle)
  first.jobs.size == 4
}

test "a border moves either way, and only for idle time since it last moved" {
  side = each(Side.all)
  var post = Post.new()
  expect not first_gets_a_rung(edit post, side, patience * 2, patience)
  expect first_gets_a_rung(edit post, side, patience * 3, patience)
  expect not first_gets_a_rung(edit post, side, patience * 4, patience)
  expect not first_gets_a_rung(edit post, side, patience * 4, patience * 6)
  expect first_gets_a_rung(edit post, side, patience * 10, patience * 6)
}

test "there's no barrier: while a border's partner stalls, distant rungs run ahead" {
  plan = small_plan(:one_by_one, copies: 8, rounds: 100, seed: 1)
  var stretch = Stretch.new(plan, engine_for(plan), 1, 8), ready = List<Size>()
  while not stretch.is_stuck() {
    stretch.list_ready(edit ready)
    for at in ready { stretch.arrive(at) }
  }

  expect stretch.seats.map(seat => seat.round) == [0, 1, 2, 3, 4, 5, 6]
}

// Time is simulated here, in ticks of a microsecond. The hottest jobs take three times as long as
// the coldest, so with fixed borders the threads would be idle over a quarter of the time.
test "borders move until four threads with 48 uneven copies are idle under 5% of the time" {
  plan = small_plan(:one_by_one, copies: 48, rounds: 400, seed: 1)
  engine = engine_for(plan)
  var stretches = List.filled_by(4, n => Stretch.new(plan, engine, 12 * n, 12 * n + 12))
  var posts = List.filled_by(5, _ => Post.new()), running = List.filled(4, List<Size>())
  var free_at = [0; 4], idle = [0; 4], now = 0
  while not stretches.all(stretch => stretch.is_finished()) {
    for thread, edit stretch in stretches {
      if free_at[thread] > now { continue }

      for at in running[thread] { stretch.arrive(at) }
      for side in Side.all {
        edit post = posts[thread + Int(side is :hotter)]
        if stretch.is_meeting(side) { _ = stretch.visit(side, edit post, 1us * idle[thread]) }
      }

      stretch.list_ready(edit running[thread])
      free_at[thread] = now + running[thread].sum(at => 6 + stretch.jobs[at].rung / 4)
      idle[thread] += Int(running[thread].is_empty())
    }

    now = max(now + 1, free_at.min() else 0)
  }

  expect 100 * idle.sum() < 5 * 4 * now
}
