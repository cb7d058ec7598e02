// Changes in energy as small whole numbers, so that a batch of them fits in a row.
//
// Every change in an alloy's energy is a multiple of one *quantum*. With two elements no move
// changes it by more than 12 quanta, whatever the bonds are. With more, it depends on how round
// they are.
import ./alloy { Alloy, max_elements }
import ./lattice { neighbor_count }
import ./rows { Moves, Row, WideRow, batch_size, moves_where, row, translate }
import ./thermal { Metropolis }

// The most that a signed byte holds.
const max_rise = 127

pub type Quanta {
  pub readonly size: Int,  // in meV
  largest_rise: Size,      // that any move can make, in quanta
} where size >= 1

// Returns none if a move's change might not fit in a byte.
pub fn Quanta.of(alloy: Alloy) -> Quanta? {
  claim if result is some(quanta) { quanta.suit(alloy) }

  count = alloy.elements.size
  var divisor = 0, widest = 0
  for a in 0..count {
    for b in 0..count {
      couplings = List.filled_by(count, neighbor => coupling_in_mev(alloy, a, b, neighbor)).sorted()
      for coupling in couplings { divisor = divisor.gcd(coupling.abs()) }
      widest = max(widest, couplings[count - 1] - couplings[0])
    }
  }

  size = max(divisor, 1)
  largest_rise = neighbor_count * widest / size
  quanta = Quanta { size, largest_rise }
  if quanta.suit(alloy) { quanta } else { none }
}

// Whether each coupling is a whole number of quanta, and no move's change can overflow a byte.
pub fn Quanta.suit(self, alloy: Alloy) -> Bool {
  count = alloy.elements.size
  every a in 0..count {
    every b in 0..count {
      every neighbor in 0..count {
        coupling = @coupling(alloy, a, b, neighbor)
        coupling_in_mev(alloy, a, b, neighbor) % @size == 0 and every other in 0..count {
          neighbor_count * (coupling - @coupling(alloy, a, b, other)) <= max_rise
        }
      }
    }
  }
}

// How much more it costs to replace an atom of `a` with one of `b`, if a neighbor of element
// `neighbor` stands in place of another `a`.
pub fn Quanta.coupling(self, alloy: Alloy, a: Size, b: Size, neighbor: Size) -> Int {
  coupling_in_mev(alloy, a, b, neighbor) / @size
}

fn coupling_in_mev(alloy: Alloy, a: Size, b: Size, neighbor: Size) -> Int {
  Int(alloy.bonds[b][neighbor]) - alloy.bonds[a][neighbor] - alloy.bonds[b][a] + alloy.bonds[a][a]
}

// The Metropolis rule at one temperature, turned around: a coin's *allowance* is the largest rise
// that it accepts. That's known before the move is, and then judging the move is one comparison.
//
// The tables go by a coin's top two bytes.
pub type Allowances {
  by_high: [u8; 256],  // It's one more if the low byte is below the edge.
  edges: [u8; 256],    // 0 if the low byte doesn't matter
  by_low: [u8; 256],   // if the high byte is 0, where most of the chances are
  chances: List<F64>,  // of a rise of 1, 2 and so on
}

// In a table, where the byte isn't enough to tell.
const unsure: u8 = 128

// Returns none if rounding has made a larger rise likelier, as it can at absurd temperatures.
pub fn Quanta.allowances(self, kelvin: F64) -> Allowances? {
  metropolis = Metropolis.new(kelvin)
  chances = List.filled_by(@largest_rise, below => metropolis.chance((below + 1) * @size))
  var by_high = [u8(0); 256], edges = [u8(0); 256], by_low = [u8(0); 256]
  for at, chance in chances {
    if at > 0 and chance > chances[at - 1] { return none }

    top = (65_536.0 * chance).floor().to_int_clamped(0, 65_535)
    (high, low) = (top / 256, top % 256)
    by_high[..high].fill(u8(at + 1))
    by_low[..min(top, 256)].fill(u8(at + 1))
    if high == 0 {
      by_low[low] = unsure
    } else if low == 0 or edges[high] != 0 {
      by_high[high] = unsure
    } else {
      edges[high] = u8(low)
    }
  }

  Allowances { by_high, edges, by_low, chances }
}

// `coins` has the top 16 bits of each. If those tie with a chance's, the whole coin is asked for.
pub inline fn Allowances.of(self, coins: WideRow, moves: Moves, exact_coin: fn(Int) -> F64) -> Row {
  (high, low) = (row(k => u8(coins[k] >> 8)), row(k => u8.wrap(coins[k])))
  (usual, edges, small) =
    (translate(@by_high, high), translate(@edges, high), translate(@by_low, low))
  least = row(k => if high[k] == 0 { small[k] } else { usual[k] })
  var allowed = row(k => least[k] +% min(edges[k].saturating_sub(low[k]), 1))
  var doubts = moves
    & (moves_where(k => least[k] >= unsure)
      | moves_where(k => (edges[k] != 0) & (low[k] == edges[k])))
  while doubts != 0 {
    doubt = doubts & ~(doubts - 1)
    top = 256 * rows.sum(high, doubt) + rows.sum(low, doubt)
    exact = @of_top(top) else @of_coin(exact_coin(doubt.trailing_zeros()))
    for k in 0..batch_size {
      allowed[k] = if rows.has(doubt, k) { exact } else { allowed[k] }
    }

    doubts ^= doubt
  }

  allowed
}

// Returns none if the rest of the coin matters.
fn Allowances.of_top(self, top: Int) -> u8? {
  most = @of_coin(F64(top) / 65_536.0)
  if most == 0 or F64(top + 1) / 65_536.0 <= @chances[most - 1] { most } else { none }
}

fn Allowances.of_coin(self, coin: F64) -> u8 {
  u8(@chances.partition_point(chance => coin < chance))
}

// The moves whose signed changes are within their allowances.
pub inline fn accepted(changes: Row, allowed: Row) -> Moves {
  moves_where(k => i8.wrap(changes[k]) <= i8.wrap(allowed[k]))
}
