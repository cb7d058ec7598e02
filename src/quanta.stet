// Changes in energy as small whole numbers, so that a batch of them fits in a row.
//
// Every change in an alloy's energy is a multiple of one *quantum*. With two elements no move
// changes it by more than 12 quanta, whatever the bonds are. With more, it depends on how round
// they are.
import hint
import ./alloy { Alloy, max_elements }
import ./lattice { neighbor_count }
import ./rows { Lane, Moves, Row, WideRow, moves_where, row }
import ./thermal { Metropolis }

// The most that a signed byte holds.
const max_rise = 127

pub type Quanta {
  pub readonly size: Int,  // in meV
  largest_rise: Size,      // that any move can make, in quanta
}

// Returns none if a move's change might not fit in a byte.
pub fn Quanta.of(alloy: Alloy) -> Quanta? {
  count = alloy.elements.size
  var divisor = 0, widest = 0
  for a in 0..count {
    for b in 0..count {
      couplings = List.filled_by(count, neighbor => coupling_in_mev(alloy, a, b, neighbor)).sorted()
      for coupling in couplings { divisor = divisor.gcd(coupling.abs()) }
      widest = max(widest, couplings[count - 1] - couplings[0])
    }
  }

  size = max(divisor, 1)
  largest_rise = neighbor_count * widest / size
  if largest_rise <= max_rise { Quanta { size, largest_rise } } else { none }
}

// How much more it costs to replace an atom of `a` with one of `b`, if a neighbor of element
// `neighbor` stands in place of another `a`.
pub fn Quanta.coupling(self, alloy: Alloy, a: Size, b: Size, neighbor: Size) -> Int {
  coupling_in_mev(alloy, a, b, neighbor) / @size
}

fn coupling_in_mev(alloy: Alloy, a: Size, b: Size, neighbor: Size) -> Int {
  Int(alloy.bonds[b][neighbor]) - alloy.bonds[a][neighbor] - alloy.bonds[b][a] + alloy.bonds[a][a]
}

// The Metropolis rule at one temperature, turned around: a coin's *allowance* is the largest rise
// that it accepts. That's known before the move is, and then judging the move is one comparison.
pub type Allowances {
  chances: List<F64>,  // of a rise of 1, 2 and so on

  // The top 16 bits of those chances, in two halves.
  high: [u8; max_rise + 1],
  low: [u8; max_rise + 1],
  first_step: u8,  // of a binary search among those that aren't 0
}

// Returns none if rounding has made a larger rise likelier, which takes some 10^17 kelvin.
pub fn Quanta.allowances(self, kelvin: F64) -> Allowances? {
  metropolis = Metropolis.new(kelvin)
  chances = List.filled_by(@largest_rise, below => metropolis.chance((below + 1) * @size))
  var high = [u8(0); max_rise + 1], low = [u8(0); max_rise + 1], likely: u64 = 0
  for at, chance in chances {
    if at > 0 and chance > chances[at - 1] { return none }

    top = (65_536.0 * chance).floor().to_int_clamped(0, 65_535)
    (high[at], low[at]) = (u8(top >> 8), u8(top & 255))
    if top > 0 { likely += 1 }
  }

  Allowances { chances, high, low, first_step: u8((1 << likely.bit_width()) / 2) }
}

// `coins` has the top 16 bits of each. If those tie with a chance's, the whole coin is asked for.
pub inline fn Allowances.of(self, coins: WideRow, moves: Moves, exact_coin: fn(Int) -> F64) -> Row {
  (high, low) = (row(k => u8(coins[k] >> 8)), row(k => u8.wrap(coins[k])))
  var allowed = row(_ => 0), step = @first_step
  while step > 0 {
    (edge_high, edge_low) = @tops(row(k => allowed[k] | (step - 1)))
    is_below = moves_where(k => high[k] < edge_high[k])
      | moves_where(k => (high[k] == edge_high[k]) & (low[k] < edge_low[k]))
    for k in 0..rows.batch_size {
      allowed[k] = if rows.has(is_below, k) { allowed[k] +% step } else { allowed[k] }
    }

    step /= 2
  }

  (next_high, next_low) = @tops(allowed)
  var ties = moves & moves_where(k => (high[k] == next_high[k]) & (low[k] == next_low[k]))
  while ties != 0 {
    hint.cold_path()
    exact = @exactly(exact_coin(ties.trailing_zeros()))
    tie = ties & ~(ties - 1)
    for k in 0..rows.batch_size {
      allowed[k] = if rows.has(tie, k) { exact } else { allowed[k] }
    }

    ties ^= tie
  }

  row(k => allowed[k])
}

inline fn Allowances.tops(self, at: Row) -> (Row, Row) {
  (high, low) = (@high, @low)
  (row(k => high[at[k] & max_rise]), row(k => low[at[k] & max_rise]))
}

fn Allowances.exactly(self, coin: F64) -> u8 { u8(@chances.count(chance => coin < chance)) }
