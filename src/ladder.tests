import random

// With this draw, a swap is accepted only if it has to be.
fn offer_at(at: Size, energy: Int) -> Offer { Offer { kelvin: F64(at + 1), energy, draw: 1.0 } }

fn all_running(rung_count: Size, rounds: Size) -> Ladder {
  var ladder = Ladder.new(rung_count, rounds)
  for at in 0..rung_count { expect ladder.start_next() == at }
  ladder
}

fn Ladder.owners(self) -> List<Size> { @rungs.map(rung => rung.owner) }

test "the first to arrive leaves its offer, and the second completes the exchange" {
  first = each(0, 1)
  (energies, swapped) = each(([5, 4], true), ([4, 4], true), ([4, 5], false))
  var ladder = all_running(2, rounds: 1)
  expect ladder.arrive(first, offer_at(first, energies[first])) is none
  expect ladder.start_next() is none and not ladder.is_finished()

  second = 1 - first
  expect ladder.arrive(second, offer_at(second, energies[second])) == Meeting { colder: 0, swapped }
  expect ladder.owners() == if swapped { [1, 0] } else { [0, 1] }
  expect ladder.is_finished()
}

test "an offer that's meant for the other neighbor is left alone" {
  var ladder = all_running(3, rounds: 2)
  expect ladder.arrive(1, offer_at(1, 0)) is none
  expect ladder.arrive(2, offer_at(2, 0)) is none
  expect ladder.start_next() == 2
  expect ladder.arrive(2, offer_at(2, 0)) is none
  expect ladder.owners() == [0, 1, 2]
}

test "there's no barrier: while one copy stalls, distant ones run ahead" {
  var ladder = Ladder.new(8, rounds: 100)
  expect ladder.start_next() == 0
  while ladder.start_next() is some(at) { _ = ladder.arrive(at, offer_at(at, 0)) }
  expect ladder.rungs.map(rung => rung.round) == [0, 0, 1, 2, 3, 4, 5, 6]
}

test "the rung that's furthest behind goes first" {
  var ladder = Ladder.new(3, rounds: 2)
  for at in 0..2 {
    expect ladder.start_next() == at
    _ = ladder.arrive(at, offer_at(at, 0))
  }

  expect ladder.start_next() == 2
}

test "in any order, each temperature has one owner and each round is run" (seed: u64) {
  var rng = random.new(seed)
  (count, rounds, threads) = (rng.between(2, 9), rng.between(1, 6), rng.between(1, 9))
  var ladder = Ladder.new(count, rounds), running = List<Size>()
  for _ in 0..count * rounds {
    while running.size < threads and ladder.start_next() is some(at) {
      expect ladder.rungs.all(
        rung => rung.phase is not :ready or rung.round >= ladder.rungs[at].round
      )
      running.push(at)
    }

    at = running.swap_remove(rng.below(running.size))
    _ = ladder.arrive(at, offer_at(at, rng.below(3)))
    expect ladder.owners().sorted() == List.filled_by(count, owner => owner)
  }

  expect ladder.is_finished()
}

// Time is simulated here, so that a busy machine can't change the answer. As in a real run, the
// hottest jobs take about three times as long as the coldest.
test "four threads that share ten uneven copies are idle under 2% of the time" {
  var ladder = Ladder.new(10, rounds: 200), rng = random.new(each(1, 2, 3))
  var running = List<(Int, Size)>(), now = 0, busy = 0
  while not ladder.is_finished() {
    while running.size < 4 and ladder.start_next() is some(at) {
      cost = 100 + 25 * at + rng.below(50)
      running.push((now + cost, at))
      busy += cost
    }

    running.sort()
    (end, done) = running.remove(0)
    now = end
    _ = ladder.arrive(done, offer_at(done, 0))
  }

  expect 100 * busy > 98 * 4 * now
}
