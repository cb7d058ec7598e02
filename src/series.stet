// All that's measured at one temperature, in ten blocks of rounds, whose spread gives its errors.
import ./order { Order }
import ./tally { Averages, Tally }

pub const block_count = 10

// A block is the difference between two copies of the tally, so a sample is only added up once.
pub type Series {
  pub readonly tally: Tally = Tally.new(),
  length: Size,  // how many samples there will be
  block_ends: List<Tally> = [],
}
  // Its memory doesn't grow with the rounds.
  claim @block_ends.size <= block_count

pub Series is Equal

pub fn Series.new(length: Size) -> Series { Series { length } }

pub inline fn Series.add(edit self, energy: Int, order: Order) {
  @tally.add(energy, order)
  next_block = @block_ends.size + 1
  if @tally.samples == next_block * @length / block_count and next_block <= block_count {
    @block_ends.push(@tally)
  }
}

// The series has to be complete, with a sample or more for each block.
pub fn Series.standard_errors(self, kelvin: F64) -> Averages {
  require @block_ends.size == block_count

  blocks = List.filled_by(block_count, block => {
    start = if block == 0 { Tally.new() } else { @block_ends[block - 1] }
    @block_ends[block].averages_since(start, kelvin, mean_energy: @tally.energy)
  })

  Averages {
    energy: standard_error(blocks.map(block => block.energy)),
    heat_capacity: standard_error(blocks.map(block => block.heat_capacity)),
    short_range: standard_error(blocks.map(block => block.short_range)),
    long_range: standard_error(blocks.map(block => block.long_range)),
  }
}

fn standard_error(values: [F64]) -> F64 {
  count = F64(values.size)
  mean = values.sum() / count
  (values.sum(value => (value - mean).powi(2)) / (count - 1.0) / count).sqrt()
}
