// Sixteen of `random.Rng`'s generators side by side. They fill two vectors, so that there's work to
// do while one waits for its last step.
//
// The algorithm is xoshiro256**. A step only shifts and xors the state's bits, so the state after
// any number of steps is the xor of some of the next 256 states. That lets a lane skip ahead.
import random

pub const lane_count = 16

pub type Lanes = [u64; lane_count]

pub type Generators { a: Lanes, b: Lanes, c: Lanes, d: Lanes }

// A bit for each of the next 256 states, starting with the current one, that's to be in the xor.
pub type Jump = [u8; 32]

// The jump of 256 steps, lowest bit first, which is the generator's characteristic polynomial.
const full_turn: [u64; 4] = [
  0x9d11_6f2b_b0f0_f001, 0x0280_002b_cefd_1a5e, 0x04b4_edcf_2625_9f85, 0x0003_c03c_3f3e_cb19,
]

pub fn jump_of(steps: Size) -> Jump {
  var terms: [u64; 4] = [1, 0, 0, 0]
  for _ in 0..steps {
    var carry: u64 = 0
    for edit word in terms { (word, carry) = ((word <<% 1) | carry, word >> 63) }
    for k in 0..4 { terms[k] ^= full_turn[k] * carry }
  }

  var jump: Jump = [0; 32]
  for k, word in terms { jump.store_le64(8 * k, word) }
  jump
}

// The empty sum, to xor states into or to `set` the lanes of.
pub inline fn Generators.zero() -> Generators {
  Generators { a: [0; lane_count], b: [0; lane_count], c: [0; lane_count], d: [0; lane_count] }
}

pub fn Generators.get(self, lane: Size) -> random.Rng {
  random.Rng.from_stand_in((@a[lane], @b[lane], @c[lane], @d[lane])) else panic("a lane isn't set")
}

pub fn Generators.set(edit self, lane: Size, rng: random.Rng) {
  (@a[lane], @b[lane], @c[lane], @d[lane]) = rng.stand_in()
}

// A variable that's copied whole is kept in memory, but one copied like this stays in registers.
pub inline fn Generators.duplicate(self) -> Generators {
  var twin = Generators.zero()
  twin.xor(self)
  twin
}

// What `Rng.next` returns in each lane.
pub inline fn Generators.next(edit self) -> Lanes {
  drawn = @peek()
  @step_where(_ => true)
  drawn
}

pub inline fn Generators.peek(self) -> Lanes {
  var drawn: Lanes = [0; lane_count]
  for k in 0..lane_count { drawn[k] = (@b[k] *% 5).rotate_left(7) *% 9 }
  drawn
}

pub inline fn Generators.step_where(edit self, steps: fn(Int) -> Bool) {
  for k in 0..lane_count {
    (a, b, c, d) = (@a[k], @b[k], @c[k], @d[k])
    @a[k] = if steps(k) { a ^ b ^ d } else { a }
    @b[k] = if steps(k) { a ^ b ^ c } else { b }
    @c[k] = if steps(k) { a ^ c ^ (b <<% 17) } else { c }
    @d[k] = if steps(k) { (b ^ d).rotate_left(45) } else { d }
  }
}

pub inline fn Generators.xor(edit self, other: Generators) {
  for k in 0..lane_count {
    @a[k] ^= other.a[k]
    @b[k] ^= other.b[k]
    @c[k] ^= other.c[k]
    @d[k] ^= other.d[k]
  }
}

test "a lane draws what its Rng does, and a jump lands where stepping does" (seed: u64, far: u8) {
  lane = far % lane_count
  steps = 17 * Int(far)
  var rng = random.new(seed), lanes = Generators.zero(), jumped = Generators.zero()
  lanes.set(lane, rng)
  jump = jump_of(steps)
  for bit in 0..256 {
    if (jump[bit / 8] >> (bit % 8)) & 1 == 1 { jumped.xor(lanes) }
    expect lanes.next()[lane] == rng.next()
  }

  rng = random.new(seed)
  for _ in 0..steps { _ = rng.next() }
  expect jumped.get(lane).stand_in() == rng.stand_in()
}
