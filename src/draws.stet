// A copy's random numbers, drawn ahead in vectors. They're exactly those of one `random.Rng`.
//
// Each move draws a *pick*, which chooses the other atom, and then a *coin*, which decides whether
// it's accepted. Each round ends with one more draw, for the offer. None of that depends on where
// the atoms are, so eight lanes can each draw a stretch of the same sequence. Together they make a
// *block*: eight sweeps of a small lattice, or one sweep of a larger one.
import masks
import random
import ./alloy { Alloy }
import ./generators { Generators, Jump, Lanes, lane_count }
import ./rows { WideRow, batch_size }

// Each lane's numbers are stored this many at a time, which is one vector.
const tile_size = 32

// A lane draws a whole sweep if it has no more moves than this.
const longest_lane = 256

// How a run's sequence of draws is cut into blocks. All the copies share one.
pub type Layout {
  choices: List<[u16; lane_count]>,  // by a move's place in its lane: the atoms that it picks among
  atoms: Size,
  sweeps_per_round: Size,
  sweeps_per_block: Size,
  stride: Size,  // the room for one lane's picks
  jump: Jump,    // over a block's moves
}

pub fn Layout.new(alloy: Alloy, sweeps_per_round: Size) -> Layout {
  atoms = alloy.atom_count()
  (sweeps_per_block, moves) = if atoms <= longest_lane {
    (lane_count, atoms)
  } else {
    (1, atoms.ceil_div(lane_count).round_up(tile_size))
  }

  choices = List.filled_by(moves, move => {
    var row = [u16(0); lane_count]
    for lane in 0..lane_count {
      row[lane] = u16(atoms - alloy.elements[alloy.element_of[(lane * moves + move) % atoms]].count)
    }

    row
  })

  jump = generators.jump_of(2 * atoms * sweeps_per_block)
  Layout {
    choices,
    atoms,
    sweeps_per_round,
    sweeps_per_block,
    stride: moves.round_up(tile_size),
    jump,
  }
}

pub type Draws {
  numbers: List<u16>,  // the block's picks, and then the top 16 bits of its coins
  block: Box<Block>,
  sweep: Size,  // within the block
}

type Block {
  start: Generators,
  next: Generators,                 // the start of the next block
  offers: Lanes,                    // by sweep: the draw that follows it
  sweeps_left: [Size; lane_count],  // in the round that each lane of `next` is in
}

// Call `start_sweep` before each sweep, including the first.
pub fn Draws.new(layout: Layout, rng: random.Rng) -> Draws {
  var block = Block {
    start: Generators.zero(),
    next: Generators.zero(),
    offers: [0; lane_count],
    sweeps_left: [0; lane_count],
  }

  block.spread(layout, rng, layout.sweeps_per_round)
  Draws {
    numbers: List.filled(2 * lane_count * layout.stride + batch_size, 0),
    block: Box.of(block),
    sweep: layout.sweeps_per_block - 1,
  }
}

pub inline fn Draws.start_sweep(edit self, layout: Layout) {
  @sweep += 1
  if @sweep == layout.sweeps_per_block {
    @sweep = 0
    @block.draw(layout, edit @numbers)
  }
}

// Starts to load the rest of the block, which may be in another core's cache.
pub fn Draws.prefetch(self, layout: Layout) {
  @block.offers.prefetch(0)
  @block.offers.prefetch(7)
  for at in (@sweep + 1) * layout.stride..layout.sweeps_per_block * layout.stride by tile_size {
    @numbers.prefetch(at)
    @numbers.prefetch(lane_count * layout.stride + at)
  }
}

// For the sweep's moves from `atom` on. Those past the last atom mean nothing.
pub inline fn Draws.picks(self, layout: Layout, atom: Size) -> WideRow {
  rows.wide_row_at(@numbers, @sweep * layout.stride + atom)
}

// The top 16 bits of the same moves' coins, which nearly always decide them.
pub inline fn Draws.coins(self, layout: Layout, atom: Size) -> WideRow {
  rows.wide_row_at(@numbers, (lane_count + @sweep) * layout.stride + atom)
}

// The whole of one coin, from 0 to 1. It's drawn again from the start of its lane.
pub fn Draws.exact_coin(self, layout: Layout, atom: Size) -> F64 {
  at = @sweep * layout.stride + atom
  lane = at / layout.stride
  var rng = @block.start.get(lane), coin = 0.0
  for choices in layout.choices[..at % layout.stride + 1] {
    _ = rng.below(choices[lane])
    coin = rng.float()
  }

  coin
}

// The offer's draw, from 0 to 1, after a round's last sweep.
pub inline fn Draws.offer(self) -> F64 { F64(Int(@block.offers[@sweep] >> 11)) / F64(1 << 53) }

simd fn Block.draw(edit self, layout: Layout, edit numbers: [u16]) {
  @start = @next
  if not @draw_in_vectors(layout, edit numbers) { return @draw_singly(layout, edit numbers) }

  // If the lanes share a sweep, the last may have run past its end, where the first now stands.
  if layout.sweeps_per_block == 1 { @offers = @next.peek() }

  // The lanes have jumped over a block's moves, and still have its offers to skip.
  var left = @sweeps_left, lanes = @next.duplicate()
  for _ in 0..layout.sweeps_per_block {
    lanes.step_where(k => left[k] == 1)
    for k in 0..lane_count { left[k] = layout.count_down(left[k]) }
  }

  (@sweeps_left, @next) = (left, lanes.duplicate())
}

// A pick is the whole part of a draw times the number of choices. This uses only the draw's top 32
// bits, so it returns false if a product is so close to a whole number that the rest could matter.
// That includes every draw that `Rng.below` would reject.
inline fn Block.draw_in_vectors(edit self, layout: Layout, edit numbers: [u16]) -> Bool {
  margin = u32(layout.atoms)
  quads = layout.choices.size / 4
  var lanes = @start.duplicate(), jumped = Generators.zero()
  var closest = [u32.max_value(); 2 * lane_count]
  var picks = [[u16(0); tile_size]; lane_count], coins = [[u16(0); tile_size]; lane_count]
  for quad in 0..quads {
    choices = layout.choices[4 * quad..4 * quad + 4]
    terms = layout.jump.get(quad) else 0
    var products = [[u64(0); lane_count]; 4], tosses = [[u64(0); lane_count]; 4]
    for move in 0..4 {
      if (terms >> (2 * move)) & 1 != 0 { jumped.xor(lanes) }
      drawn = lanes.next()
      if (terms >> (2 * move)) & 2 != 0 { jumped.xor(lanes) }
      tosses[move] = lanes.next()

      counts = choices[move]
      var product: Lanes = [0; lane_count], halves = [u32(0); 2 * lane_count]
      for k in 0..lane_count { product[k] = (drawn[k] >> 32) * u64(counts[k]) }
      for k in 0..2 * lane_count { halves[k] = u32.wrap(product[k / 2] >> (32 * (k % 2))) }
      for k in 0..2 * lane_count { closest[k] = min(closest[k], halves[k] +% margin) }
      products[move] = product
    }

    picks[quad % 8] = gather_quarters(products, 2)
    coins[quad % 8] = gather_quarters(tosses, 3)
    if quad % 8 == 7 or quad == quads - 1 {
      tile = quad / 8 * tile_size
      store_tile(picks, edit numbers[tile..], layout.stride)
      store_tile(coins, edit numbers[lane_count * layout.stride + tile..], layout.stride)
    }
  }

  // A short lane has to go on, for the rest of its jump.
  @offers = lanes.peek()
  for terms in layout.jump[min(quads, layout.jump.size)..] {
    for step in 0..8 {
      if (terms >> step) & 1 != 0 { jumped.xor(lanes) }
      _ = lanes.next()
    }
  }

  @next = jumped.duplicate()
  masks.bitmask_x16(k => closest[k] <= margin) & 0x5555 == 0  // The even lanes are the fractions.
}

type Tile = [u16; tile_size]

// For each lane, the same 16-bit quarter of each of four numbers.
inline fn gather_quarters(vectors: [Lanes; 4], quarter: Size) -> Tile {
  var tiles = [[u16(0); tile_size]; 4]
  for row in 0..4 {
    for k in 0..tile_size {
      tiles[row][k] = u16.wrap(vectors[row][k / 4] >> (16 * (k % 4)))
    }
  }

  (a, b, c, d) = (tiles[0], tiles[1], tiles[2], tiles[3])
  var ab: Tile = [0; tile_size], cd: Tile = [0; tile_size], all: Tile = [0; tile_size]
  for k in 0..tile_size {
    ab[k] = if k % 2 == 0 { a[k / 4 * 4 + quarter] } else { b[k / 4 * 4 + quarter] }
  }

  for k in 0..tile_size {
    cd[k] = if k % 2 == 0 { c[k / 4 * 4 + quarter] } else { d[k / 4 * 4 + quarter] }
  }

  for k in 0..tile_size {
    all[k] = if k % 4 < 2 { ab[k] } else { cd[k] }
  }

  all
}

// Each row has four numbers for each lane. Three perfect shuffles give each lane a row of its own.
inline fn store_tile(quads: [Tile; lane_count], edit numbers: [u16], stride: Size) {
  vectors = shuffle(shuffle(shuffle(quads)))
  for lane in 0..lane_count {
    edit window = numbers[lane * stride..lane * stride + tile_size]
    for k in 0..tile_size { window[k] = vectors[lane][k] }
  }
}

inline fn shuffle(vectors: [Tile; lane_count]) -> [Tile; lane_count] {
  var mixed = [[u16(0); tile_size]; lane_count]
  for row in 0..lane_count {
    (a, b) = (vectors[row / 2], vectors[row / 2 + 4])
    for k in 0..tile_size {
      from = 16 * (row % 2) + k / 8 * 4 + k % 4
      mixed[row][k] = if k % 8 < 4 { a[from] } else { b[from] }
    }
  }

  mixed
}

// Draws the block with the Rng itself. Only the first lane's start is trusted, since a rejected
// draw moves all that come after it.
fn Block.draw_singly(edit self, layout: Layout, edit numbers: [u16]) {
  var rng = @start.get(0), left = @sweeps_left[0]
  for sweep in 0..layout.sweeps_per_block {
    for at in sweep * layout.stride..sweep * layout.stride + layout.atoms {
      (lane, move) = (at / layout.stride, at % layout.stride)
      if move == 0 { @start.set(lane, rng) }
      numbers[at] = u16(rng.below(layout.choices[move][lane]))
      numbers[lane_count * layout.stride + at] = u16(rng.next() >> 48)
    }

    if left == 1 { @offers[sweep] = rng.next() }
    left = layout.count_down(left)
  }

  @spread(layout, rng, left)
}

// Puts each lane where it will start the next block, if that rejects no draw.
fn Block.spread(edit self, layout: Layout, start: random.Rng, sweeps_left: Size) {
  var rng = copy start, left = sweeps_left
  for lane in 0..lane_count {
    @next.set(lane, rng)
    @sweeps_left[lane] = left
    for _ in 0..2 * layout.choices.size { _ = rng.next() }
    if layout.sweeps_per_block > 1 {
      if left == 1 { _ = rng.next() }
      left = layout.count_down(left)
    }
  }
}

inline fn Layout.count_down(self, sweeps_left: Size) -> Size {
  if sweeps_left > 1 { sweeps_left - 1 } else { @sweeps_per_round }
}
