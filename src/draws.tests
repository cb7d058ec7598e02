import ./models { pt2coni }

fn expect_plain_draws(alloy: Alloy, take rng: random.Rng, sweeps_per_round: Size, sweeps: Size) {
  layout = Layout.new(alloy, sweeps_per_round)
  atoms = alloy.atom_count()
  var draws = Draws.new(layout, rng), spares: Spares = []
  for sweep in 1..=sweeps {
    if (sweep - 1) % sweeps_per_round == 0 { draws.start_round(layout, edit spares) }
    draws.start_sweep(layout)
    for first in 0..atoms by batch_size {
      (picks, coins) = (draws.picks(layout, first), draws.coins(layout, first))
      for k in 0..min(batch_size, atoms - first) {
        expect picks[k] == rng.below(atoms - alloy.elements[alloy.element_of[first + k]].count)
        coin = rng.float()
        expect F64(coins[k]) == (65_536.0 * coin).floor()
        if k == sweep { expect draws.exact_coin(layout, first + k) == coin }
      }
    }

    if sweep % sweeps_per_round == 0 {
      expect draws.offer(layout) == rng.float()
      draws.end_round(layout, edit spares)
    }
  }
}

type FewCells = Int where 2 <= it <= 5
type FewSweeps = Int where 1 <= it <= 11

test "the numbers are the Rng's own, however rounds and blocks line up" (
  cells: FewCells,
  sweeps_per_round: FewSweeps,
  seed: u64,
) {
  expect_plain_draws(pt2coni(cells, :all_different), random.new(seed), sweeps_per_round, sweeps: 50)
}

test "the numbers are the Rng's own where a sweep takes 8 or 16 lanes, and doesn't fill the last" {
  expect_plain_draws(
    pt2coni(each(6..=8), :all_different),
    random.new(1),
    sweeps_per_round: each(1, 2),
    sweeps: 6,
  )
}

// The generator that reaches this state after one more draw.
fn step_back(rng: random.Rng) -> random.Rng {
  (a, b, c, d) = rng.stand_in()
  b_xor_d = d.rotate_right(45)
  mixed = b ^ c
  old_b = mixed ^ (mixed <<% 17) ^ (mixed <<% 34) ^ (mixed <<% 51)
  old_a = a ^ b_xor_d
  random.Rng.from_stand_in((old_a, old_b, b ^ old_a ^ old_b, b_xor_d ^ old_b)) else panic("zero")
}

// No seed is known to get there, so this works back from a state whose next draw is 0.
test "a pick that the Rng rejects is drawn again, and all that follows moves up" {
  var rng = random.Rng.from_stand_in((0x1234_5678_9abc_def1, 0, 0xfedc_ba98_7654_3211, 77))
    else panic("zero")
  for _ in 0..each(0, 100, 700) { rng = step_back(rng) }
  expect_plain_draws(pt2coni(each(3, 5), :all_different), rng, sweeps_per_round: 5, sweeps: 36)
}
