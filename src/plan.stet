// All that a run's results depend on. It says nothing of threads or of the processor.
import ./alloy { Alloy }

pub type Count = u32 where it >= 1

pub data Plan {
  alloy: Alloy,
  kelvins: List<F64>,  // from coldest to hottest
  warm_up: Size,       // the first rounds, which aren't measured
  rounds: Count,       // including those
  sweeps: Count,       // in each round
  seed: u64,
  keeps_lowest: Bool = false,
} where kelvins.size >= 2 and warm_up < rounds

pub fn Plan.measured_rounds(self) -> Size { @rounds - @warm_up }
