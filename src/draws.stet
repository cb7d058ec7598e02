// A copy's random numbers, drawn ahead in vectors. They're exactly those of one `random.Rng`.
//
// Each move draws a *pick*, which chooses the other atom, and then a *coin*, which decides whether
// it's accepted. Each round ends with one more draw, for the offer. None of that depends on where
// the atoms are, so each lane can draw a piece of the same sequence. Together the pieces make a
// *block*, which is from one to sixteen sweeps.
import masks
import random
import ./alloy { Alloy }
import ./generators { Generators, Jump, Lanes, lane_count }
import ./rows { WideRow, batch_size }

// Each lane's numbers are stored this many at a time, which is one vector.
const tile_size = 32

// The moves in a lane's piece. Its jump takes as many steps as these do anyway.
const longest_piece = 128

type Stride = Int where tile_size <= it <= longest_piece

// How a run's sequence of draws is cut into blocks. All the copies share one.
pub type Layout {
  choices: List<[u16; lane_count]>,  // by a move's place in its lane: the atoms that it picks among
  atoms: Size,
  sweeps_per_round: Size,
  sweeps_per_block: Size,
  rounds_are_whole_blocks: Bool,
  lanes_per_sweep: Size,
  stride: Stride,  // the room for one lane's picks
  jump: Jump,      // over a block's moves
}

pub fn Layout.new(alloy: Alloy, sweeps_per_round: Size) -> Layout {
  require alloy.atom_count() <= lane_count * longest_piece

  atoms = alloy.atom_count()
  var lanes_per_sweep = 1
  while lanes_per_sweep * longest_piece < atoms { lanes_per_sweep *= 2 }

  sweeps_per_block = lane_count / lanes_per_sweep
  stride = atoms.ceil_div(lanes_per_sweep).round_up(tile_size)
  moves = min(stride, atoms)
  choices = List.filled_by(moves, move => {
    var row = [u16(0); lane_count]
    for lane in 0..lane_count {
      atom = min(lane % lanes_per_sweep * moves + move, atoms - 1)  // The last lanes may overrun.
      row[lane] = u16(atoms - alloy.elements[alloy.element_of[atom]].count)
    }

    row
  })

  jump = generators.jump_of(2 * atoms * sweeps_per_block)
  Layout {
    choices,
    atoms,
    sweeps_per_round,
    sweeps_per_block,
    rounds_are_whole_blocks: sweeps_per_round % sweeps_per_block == 0,
    lanes_per_sweep,
    stride,
    jump,
  }
}

pub type Draws {
  numbers: List<u16>,  // the block's picks, and then the top 16 bits of its coins
  block: Box<Block>,
  lane: Size,  // the first of the current sweep's
}

type Block {
  start: Generators,
  next: Generators,  // the start of the next block

  // By lane, in this block and then the next: the draw before its start, if that's an offer's.
  offers: [Lanes; 2] = [[0; lane_count]; 2],

  sweeps_left: [Size; lane_count] = [0; lane_count],  // in the round that each lane of `next` is in
  may_reject: Bool = false,  // whether a pick in this block may have taken more than one draw
}

// Room for blocks, which a thread lends to the copies that it runs.
pub type Spares = List<List<u16>>

pub fn Draws.new(layout: Layout, rng: random.Rng) -> Draws {
  var block = Block { start: Generators.zero(), next: Generators.zero() }
  block.spread(layout, rng, layout.sweeps_per_round)
  Draws { numbers: [], block: Box.of(block), lane: lane_count }
}

pub inline fn Draws.start_round(edit self, layout: Layout, edit spares: Spares) {
  if @numbers.is_empty() {
    @numbers = spares.pop() else List.filled(2 * lane_count * layout.stride + batch_size, 0)
  }
}

// If a round is whole blocks, a copy has no numbers to keep for the next.
pub inline fn Draws.end_round(edit self, layout: Layout, edit spares: Spares) {
  if layout.rounds_are_whole_blocks { spares.push(replace(edit @numbers, [])) }
}

pub inline fn Draws.start_sweep(edit self, layout: Layout) {
  @lane += layout.lanes_per_sweep
  if @lane >= lane_count {
    @lane = 0
    @block.draw(layout, edit @numbers)
  }
}

// This is six sweeps on up to 3 cells, and three on 4. So it's about a short round, after which the
// copy may change threads again. The exact number matters little.
const lanes_to_prefetch = 6

// Starts to load the next few sweeps, which may be in another core's cache.
pub fn Draws.prefetch(self, layout: Layout) {
  @block.offers.prefetch(0)
  first = @lane + layout.lanes_per_sweep
  end = min(first + lanes_to_prefetch, lane_count)
  for at in first * layout.stride..end * layout.stride by tile_size {
    @numbers.prefetch(at)
    @numbers.prefetch(lane_count * layout.stride + at)
  }
}

// For the sweep's moves from `atom` on. Those past the last atom mean nothing.
pub inline fn Draws.picks(self, layout: Layout, atom: Size) -> WideRow {
  rows.wide_row_at(@numbers, @lane * layout.stride + atom)
}

// The top 16 bits of the same moves' coins, which nearly always decide them.
pub inline fn Draws.coins(self, layout: Layout, atom: Size) -> WideRow {
  rows.wide_row_at(@numbers, (lane_count + @lane) * layout.stride + atom)
}

// The whole of one coin, from 0 to 1. It's drawn again from the start of its lane.
pub fn Draws.exact_coin(self, layout: Layout, atom: Size) -> F64 {
  (lane, move) = (@lane + atom / layout.stride, atom % layout.stride)
  var rng = @block.start.get(lane)
  if @block.may_reject {
    for choices in layout.choices[..move] { _ = (rng.below(choices[lane]), rng.next()) }
  } else {
    for _ in 0..2 * move { _ = rng.next() }
  }

  _ = rng.below(layout.choices[move][lane])
  rng.float()
}

// The offer's draw, from 0 to 1, after a round's last sweep.
pub inline fn Draws.offer(self, layout: Layout) -> F64 {
  following = @lane + layout.lanes_per_sweep
  F64(Int(@block.offers[following / lane_count][following % lane_count] >> 11)) / F64(1 << 53)
}

simd fn Block.draw(edit self, layout: Layout, edit numbers: [u16]) {
  @start = @next
  @offers[0] = @offers[1]
  @may_reject = not @draw_in_vectors(layout, edit numbers)
  if @may_reject { return @draw_singly(layout, edit numbers) }

  // The lanes have jumped over a block's moves, and still have its offers to skip.
  var left = @sweeps_left, lanes = @next.duplicate()
  for sweep in 1..=layout.sweeps_per_block {
    if sweep == layout.sweeps_per_block { @offers[1] = lanes.peek() }
    lanes.step_where(k => left[k] == 1)
    for k in 0..lane_count { left[k] = layout.count_down(left[k]) }
  }

  (@sweeps_left, @next) = (left, lanes.duplicate())
}

// A pick is the whole part of a draw times the number of choices. This uses only the draw's top 32
// bits, so it returns false if a product is so close to a whole number that the rest could matter.
// That includes every draw that `Rng.below` would reject.
inline fn Block.draw_in_vectors(edit self, layout: Layout, edit numbers: [u16]) -> Bool {
  margin = u32(layout.atoms)
  quads = layout.choices.size / 4
  var lanes = @start.duplicate(), jumped = Generators.zero()
  var closest = [u32.max_value(); 16]
  for quad in 0..quads {
    choices = layout.choices[4 * quad..4 * quad + 4]
    terms = layout.jump[quad]

    // Four moves' picks for each half of the lanes, and then their coins.
    var packed = [[u16(0); tile_size]; 4]
    for pair in 0..2 {
      var drawn = [[[u64(0); lane_count]; 2]; 2]
      for second in 0..2 {
        move = 2 * pair + second
        if (terms >> (2 * move)) & 1 != 0 { jumped.xor(lanes) }
        drawn[0][second] = scale(lanes.next(), choices[move], margin, edit closest)
        if (terms >> (2 * move)) & 2 != 0 { jumped.xor(lanes) }
        drawn[1][second] = lanes.next()
      }

      for part in 0..4 {
        both = interleave(drawn[part / 2], half: part % 2, quarter: 2 + part / 2)
        for k in 0..tile_size {
          packed[part][k] = if k % 4 >= 2 * pair { both[k] } else { packed[part][k] }
        }
      }
    }

    tile = quad / 8 * tile_size
    for part in 0..4 {
      put_tile(edit numbers, (8 * part + quad % 8) * layout.stride + tile, packed[part])
    }
  }

  for part in 0..4 {
    for tile in 0..layout.stride by tile_size {
      transpose(edit numbers[8 * part * layout.stride + tile..], layout.stride)
    }
  }

  // A short lane has to go on, for the rest of its jump.
  for terms in layout.jump[quads..] {
    for step in 0..8 {
      if (terms >> step) & 1 != 0 { jumped.xor(lanes) }
      _ = lanes.next()
    }
  }

  @next = jumped.duplicate()
  masks.bitmask_x16(k => closest[k] <= margin) & 0x5555 == 0  // The even lanes are the fractions.
}

type Tile = [u16; tile_size]

// Returns picks with 32 bits of fraction, and notes in `closest` how near those come to wrapping.
inline fn scale(
  drawn: Lanes,
  choices: [u16; lane_count],
  margin: u32,
  edit closest: [u32; 16],
) -> Lanes {
  var products: Lanes = [0; lane_count]
  for k in 0..lane_count { products[k] = (drawn[k] >> 32) * u64(choices[k]) }
  for half in 0..2 {
    var parts = [u32(0); 16]
    for k in 0..16 {
      parts[k] = u32.wrap(products[8 * half + k / 2] >> (32 * (k % 2)))
    }

    for k in 0..16 { closest[k] = min(closest[k], parts[k] +% margin) }
  }

  products
}

// For each of eight lanes, the same 16-bit quarter of two numbers, twice over.
inline fn interleave(pair: [Lanes; 2], half: Size, quarter: Size) -> Tile {
  var a: Tile = [0; tile_size], b: Tile = [0; tile_size], both: Tile = [0; tile_size]
  for k in 0..tile_size { a[k] = u16.wrap(pair[0][8 * half + k / 4] >> (16 * (k % 4))) }
  for k in 0..tile_size { b[k] = u16.wrap(pair[1][8 * half + k / 4] >> (16 * (k % 4))) }
  for k in 0..tile_size {
    both[k] = if k % 2 == 0 { a[k / 4 * 4 + quarter] } else { b[k / 4 * 4 + quarter] }
  }

  both
}

inline fn put_tile(edit numbers: [u16], at: Size, tile: Tile) {
  edit window = numbers[at..at + tile_size]
  for k in 0..tile_size { window[k] = tile[k] }
}

// Each of eight tiles has four numbers for each lane. Three perfect shuffles give each lane a tile.
inline fn transpose(edit numbers: [u16], stride: Stride) {
  var tiles = [[u16(0); tile_size]; 8]
  for quad in 0..8 {
    window = numbers[quad * stride..quad * stride + tile_size]
    for k in 0..tile_size { tiles[quad][k] = window[k] }
  }

  sorted = shuffle(shuffle(shuffle(tiles)))
  for lane in 0..8 { put_tile(edit numbers, lane * stride, sorted[lane]) }
}

inline fn shuffle(vectors: [Tile; 8]) -> [Tile; 8] {
  var mixed = [[u16(0); tile_size]; 8]
  for row in 0..8 {
    (a, b) = (vectors[row / 2], vectors[row / 2 + 4])
    for k in 0..tile_size {
      from = 16 * (row % 2) + k / 8 * 4 + k % 4
      mixed[row][k] = if k % 8 < 4 { a[from] } else { b[from] }
    }
  }

  mixed
}

// Draws the block with the Rng itself. Only the first lane's start is trusted, since a rejected
// draw moves all that come after it.
fn Block.draw_singly(edit self, layout: Layout, edit numbers: [u16]) {
  var rng = @start.get(0), left = @sweeps_left[0]
  for first in 0..lane_count by layout.lanes_per_sweep {
    for at in first * layout.stride..first * layout.stride + layout.atoms {
      (lane, move) = (at / layout.stride, at % layout.stride)
      if move == 0 { @start.set(lane, rng) }
      numbers[at] = u16(rng.below(layout.choices[move][lane]))
      numbers[lane_count * layout.stride + at] = u16(rng.next() >> 48)
    }

    following = first + layout.lanes_per_sweep
    if left == 1 {
      @offers[following / lane_count][following % lane_count] = rng.next()
    }

    left = layout.count_down(left)
  }

  @spread(layout, rng, left)
}

// Puts each lane where it will start the next block, if that rejects no draw.
fn Block.spread(edit self, layout: Layout, start: random.Rng, sweeps_left: Size) {
  var rng = copy start, left = sweeps_left
  for lane in 0..lane_count {
    if lane > 0 and lane % layout.lanes_per_sweep == 0 {
      if left == 1 { @offers[1][lane] = rng.next() }
      left = layout.count_down(left)
    }

    @next.set(lane, rng)
    @sweeps_left[lane] = left
    moves_before = lane % layout.lanes_per_sweep * layout.stride
    for _ in 0..2 * min(layout.stride, layout.atoms - moves_before) { _ = rng.next() }
  }
}

inline fn Layout.count_down(self, sweeps_left: Size) -> Size {
  if sweeps_left > 1 { sweeps_left - 1 } else { @sweeps_per_round }
}
