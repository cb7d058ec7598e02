// Changes in energy as small whole numbers, so that a batch of them fits in a row.
//
// Every change in an alloy's energy is a multiple of one *quantum*. With two elements no move
// changes it by more than 12 quanta, whatever the bonds are. With more, it depends on how round
// they are.
import ./alloy { Alloy, max_elements }
import ./lattice { neighbor_count }
import ./rows { Moves, Row, WideRow, batch_size, moves_where, row, wide_row }
import ./thermal { Metropolis }

// The most that a signed byte holds.
const max_rise = 127

pub type Quanta {
  pub readonly size: Int,  // in meV
  largest_rise: Size,      // that any move can make, in quanta
}

// Returns none if a move's change might not fit in a byte.
pub fn Quanta.of(alloy: Alloy) -> Quanta? {
  count = alloy.elements.size
  var divisor = 0, widest = 0
  for a in 0..count {
    for b in 0..count {
      couplings = List.filled_by(count, neighbor => coupling_in_mev(alloy, a, b, neighbor)).sorted()
      for coupling in couplings { divisor = divisor.gcd(coupling.abs()) }
      widest = max(widest, couplings[count - 1] - couplings[0])
    }
  }

  size = max(divisor, 1)
  largest_rise = neighbor_count * widest / size
  if largest_rise <= max_rise { Quanta { size, largest_rise } } else { none }
}

// How much more it costs to replace an atom of `a` with one of `b`, if a neighbor of element
// `neighbor` stands in place of another `a`.
pub fn Quanta.coupling(self, alloy: Alloy, a: Size, b: Size, neighbor: Size) -> Int {
  coupling_in_mev(alloy, a, b, neighbor) / @size
}

fn coupling_in_mev(alloy: Alloy, a: Size, b: Size, neighbor: Size) -> Int {
  Int(alloy.bonds[b][neighbor]) - alloy.bonds[a][neighbor] - alloy.bonds[b][a] + alloy.bonds[a][a]
}

// The Metropolis rule at one temperature, turned around: a coin's *allowance* is the largest rise
// that it accepts. That's known before the move is, and then judging the move is one comparison.
pub type Allowances {
  tops: [u16; 64],     // the top 16 bits of the chances
  chances: List<F64>,  // of a rise of 1, 2 and so on
  first_step: u16,     // of a binary search among the tops that aren't 0
}

// Returns none if too many rises are likely to search among, or if rounding has made a larger one
// likelier.
pub fn Quanta.allowances(self, kelvin: F64) -> Allowances? {
  metropolis = Metropolis.new(kelvin)
  chances = List.filled_by(@largest_rise, below => metropolis.chance((below + 1) * @size))
  var tops = [u16(0); 64], likely: u64 = 0
  for at, chance in chances {
    if at > 0 and chance > chances[at - 1] { return none }

    top = (65_536.0 * chance).floor().to_int_clamped(0, 65_535)
    if top == 0 { continue }
    if at >= tops.size - 1 { return none }

    tops[at] = u16(top)
    likely += 1
  }

  Allowances { tops, chances, first_step: u16((1 << likely.bit_width()) / 2) }
}

// `coins` has the top 16 bits of each. If those tie with a chance's, the whole coin is asked for.
pub inline fn Allowances.of(self, coins: WideRow, moves: Moves, exact_coin: fn(Int) -> F64) -> Row {
  tops = wide_row(k => @tops[k])
  var passed = wide_row(_ => 0), step = @first_step
  while step > 0 {
    edges = wide_row(k => tops[(passed[k] | (step - 1)) & 63])
    for k in 0..batch_size {
      passed[k] = if coins[k] < edges[k] { passed[k] +% step } else { passed[k] }
    }

    step /= 2
  }

  next = wide_row(k => tops[passed[k] & 63])
  var allowed = row(k => u8.wrap(passed[k])), ties = moves & moves_where(k => coins[k] == next[k])
  while ties != 0 {
    exact = @exactly(exact_coin(ties.trailing_zeros()))
    tie = ties & ~(ties - 1)
    for k in 0..batch_size {
      allowed[k] = if rows.has(tie, k) { exact } else { allowed[k] }
    }

    ties ^= tie
  }

  row(k => allowed[k])
}

fn Allowances.exactly(self, coin: F64) -> u8 { u8(@chances.count(chance => coin < chance)) }

// The moves whose signed changes are within their allowances.
pub inline fn accepted(changes: Row, allowed: Row) -> Moves {
  moves_where(k => i8.wrap(changes[k]) <= i8.wrap(allowed[k]))
}
