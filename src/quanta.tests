import random
import ./models { pt2coni, pt3co }

test "round bonds have a large quantum, and uneven ones have none that's any use" {
  expect Quanta.of(pt3co(2)) == Quanta { size: 120, largest_rise: 12 }
  expect Quanta.of(pt2coni(2, :round)) == Quanta { size: 40, largest_rise: 36 }
  expect Quanta.of(Alloy.new(2, [("A", 1), ("B", 1)], [])) == Quanta { size: 1, largest_rise: 0 }
  expect Quanta.of(pt2coni(2, :all_different)) is none
}

// Trading an A for a B, two neighbors' couplings differ by up to 10 or 11 quanta.
test "a kernel takes an alloy only if twelve neighbors can't overflow a byte" {
  (bond, is_taken) = each((-4, true), (-5, false))
  shares: List<(Text, alloy.Share)> = [("A", 1), ("B", 1), ("C", 1), ("D", 1)]
  widest = Alloy.new(2, shares, [("A-B", 1), ("B-C", 5), ("A-C", i16(bond)), ("D-D", 1)])
  expect (Quanta.of(widest) is not none) == is_taken
}

// Most of the coins are at or very near a chance, so that they tie.
test "an allowance accepts the rises that Metropolis does" (seed: u64, kelvin: u16, size: u8) {
  quanta = Quanta { size: 1 + Int(size), largest_rise: 120 }
  metropolis = Metropolis.new(1.0 + F64(kelvin))
  allowances = quanta.allowances(1.0 + F64(kelvin)) else panic("the chances don't fall")
  var rng = random.new(seed)
  coins = List.filled_by(rows.batch_size, k => {
    chance = metropolis.chance(quanta.size * rng.between(1, 1 + k * 119 / 63))
    [rng.float(), chance, chance * (1.0 - 1e-9), chance * rng.float()][k % 4]
  })

  tops = rows.wide_row(k => u16((65_536.0 * coins[k]).floor().to_int_clamped(0, 65_535)))
  for k, allowed in allowances.of(tops, u64.max_value(), lane => coins[lane]) {
    expect coins[k] < metropolis.chance(quanta.size * allowed)
    expect allowed == 120 or coins[k] >= metropolis.chance(quanta.size * (Int(allowed) + 1))
  }
}
