// A row has a byte for each move of a batch, and is one vector where there's AVX-512.
//
// Changes in energy are signed, and are added up modulo 256. A partial sum may wrap, but
// `Quanta.of` sees to it that a move's whole change fits.
import masks

pub const batch_size = 64

pub type Row = [u8; batch_size]
pub type WideRow = [u16; batch_size]

// A bit for each move of a batch.
pub type Moves = u64

pub type Lane = masks.Lane64

pub inline fn row(byte_at: fn(Lane) -> u8) -> Row {
  var bytes: Row = [0; batch_size]
  for k in 0..batch_size { bytes[k] = byte_at(k) }
  bytes
}

pub inline fn wide_row(number_at: fn(Lane) -> u16) -> WideRow {
  var numbers: WideRow = [0; batch_size]
  for k in 0..batch_size { numbers[k] = number_at(k) }
  numbers
}

pub inline fn row_at(bytes: [u8], at: Size) -> Row {
  window = bytes[at..at + batch_size]
  row(k => window[k])
}

pub inline fn put(edit bytes: [u8], at: Size, values: Row) {
  claim bytes.size == (old bytes).size >= at + batch_size
  claim every i, byte in bytes {
    byte == if at <= i < at + batch_size { values[i - at] } else { (old bytes)[i] }
  }

  edit window = bytes[at..at + batch_size]
  for k in 0..batch_size { window[k] = values[k] }
}

pub inline fn wide_row_at(numbers: [u16], at: Size) -> WideRow {
  window = numbers[at..at + batch_size]
  wide_row(k => window[k])
}

// Reads the table's first 256 bytes, which takes a shuffle for each half.
pub inline fn translate(table: [u8], indexes: Row) -> Row {
  require table.size >= 256
  claim every k in 0..batch_size { result[k] == table[indexes[k]] }

  var low = [u8(0); 128], high = [u8(0); 128]
  for k in 0..128 { (low[k], high[k]) = (table[k], table[128 + k]) }
  (if_low, if_high) = (row(k => low[indexes[k] & 127]), row(k => high[indexes[k] & 127]))
  row(k => if indexes[k] < 128 { if_low[k] } else { if_high[k] })
}

// Only the low six bits of each index count.
pub inline fn shuffle(table: Row, indexes: Row) -> Row { row(k => table[indexes[k] & 63]) }

// Only the low four bits of each index count. AVX-512 is quickest with a table that fills a row,
// and other processors with one that doesn't.
pub inline fn look_up(table: [u8; 16], indexes: Row) -> Row {
  claim same as look_up_in_sixteen
  claim every k in 0..batch_size { result[k] == table[indexes[k] & 15] }

  if has_avx512() {
    shuffle(row(k => table[k % 16]), indexes)
  } else {
    look_up_in_sixteen(table, indexes)
  }
}

inline fn look_up_in_sixteen(table: [u8; 16], indexes: Row) -> Row {
  row(k => table[indexes[k] & 15])
}

pub inline fn moves_where(is_chosen: fn(Lane) -> Bool) -> Moves { masks.bitmask_x64(is_chosen) }

pub inline fn first_moves(count: Size) -> Moves {
  require 1 <= count <= batch_size

  u64.max_value() >> (batch_size - count)
}

pub inline fn has(moves: Moves, lane: Lane) -> Bool { (moves >> lane) & 1 != 0 }

pub inline fn sum(bytes: Row, moves: Moves) -> Int {
  claim result == total_of(bytes, moves, batch_size)

  chosen = row(k => if has(moves, k) { bytes[k] } else { 0 })
  var total = 0
  for k in 0..batch_size {
    invariant total == total_of(bytes, moves, k)

    total += chosen[k]
  }

  total
}

// Reads the bytes as signed.
pub inline fn signed_sum(bytes: Row, moves: Moves) -> Int {
  claim result == signed_total(bytes, moves, batch_size)

  raised = row(k => bytes[k] ^ 128)
  proof raised_by_128(bytes, raised, moves, batch_size)
  sum(raised, moves) - 128 * moves.count_ones()
}

pub spec fn bit(byte: u8, at: Int) -> Int { Int(0 <= at < 8 and (byte >> at) & 1 != 0) }

pub spec fn ones(byte: u8, mask: u8) -> Int { (byte & mask).count_ones() }

pub spec fn is_byte_of(byte: u8, number: Int) -> Bool { byte == number.floor_mod(256) }

pub spec fn signed(byte: u8) -> Int {
  if byte < 128 { byte } else { Int(byte) - 256 }
}

// These are sums over the moves before `end`.
spec fn total_of(bytes: Row, moves: Moves, end: Int) -> Int {
  opaque
  if not (0 < end <= batch_size) { return 0 }
  total_of(bytes, moves, end - 1) + if has(moves, end - 1) { bytes[end - 1] } else { 0 }
}

pub spec fn signed_total(bytes: Row, moves: Moves, end: Int) -> Int {
  opaque
  if not (0 < end <= batch_size) { return 0 }
  signed_total(bytes, moves, end - 1) + if has(moves, end - 1) { signed(bytes[end - 1]) } else { 0 }
}

proof fn raised_by_128(bytes: Row, raised: Row, moves: Moves, end: Int) {
  require 0 <= end <= batch_size and every k in 0..batch_size { raised[k] == bytes[k] ^ 128 }

  later = if end == batch_size { 0 } else { (moves >> end).count_ones() }
  claim total_of(raised, moves, end)
    == signed_total(bytes, moves, end) + 128 * (moves.count_ones() - later)

  decreases end

  unfold total_of(raised, moves, end)
  unfold signed_total(bytes, moves, end)
  if end > 0 {
    raised_by_128(bytes, raised, moves, end - 1)
    prove (moves >> (end - 1)).count_ones() == later + Int(has(moves, end - 1)) by { cases end }
  }
}

// The moves that come after the first of these, and none if there are none.
pub inline fn after_first(moves: Moves) -> Moves { ~(moves ^ (moves -% 1)) }

pub proof fn first_move(moves: Moves) {
  first = moves.trailing_zeros()
  claim (first == batch_size) == (moves == 0) and (first == batch_size or has(moves, first))
  claim every k in 0..batch_size { has(after_first(moves), k) == (k > first) }
  claim every k in 0..batch_size {
    if k < first { not has(moves, k) }
  }
}

pub proof fn same_moves(a: Moves, b: Moves) {
  require every k in 0..batch_size { has(a, k) == has(b, k) }
  claim a == b
}

pub proof fn last_move(moves: Moves) {
  require moves != 0

  last = moves.bit_width() - 1
  claim has(moves, last) and every k in last + 1..batch_size { not has(moves, k) }
  claim every k in 0..batch_size { has(after_first(u64(1) <<% last), k) == (k > last) }
}

pub proof fn dropping_first(a: Moves, b: Moves, moves: Moves) {
  require moves != 0

  first = moves.trailing_zeros() % batch_size
  claim a ^ (b ^ (moves & (moves -% 1))) == (a ^ (b ^ moves)) ^ (u64(1) <<% first)
  claim every k in 0..batch_size {
    has(moves & (moves -% 1), k) == (has(moves, k) and k != first)
  }
}
