// Chooses the engine that will make a run's moves. Only the speed depends on it.
import ./alloy { Alloy }
import ./binary { Binary }
import ./plan { Plan }
import ./planes
import ./quanta { Quanta }
import ./thermal

pub type Processor = with_avx512 | without_avx512

pub type Choice = one_by_one | planes(Quanta) | binary(Quanta)

pub spec fn Choice.takes(self, alloy: Alloy) -> Bool {
  match self {
    :one_by_one => true
    :planes(quanta) => quanta.suit(alloy) and alloy.lattice.cells <= planes.max_cells
    :binary(quanta) => quanta.suit(alloy) and Binary.takes(alloy, quanta)
  }
}

pub fn quickest(plan: Plan, processor: Processor) -> Choice {
  claim result.takes(plan.alloy)

  if plan.alloy.lattice.cells > planes.max_cells { return :one_by_one }
  if processor is :without_avx512 and not batches_pay_without_avx512(plan) { return :one_by_one }

  quanta = Quanta.of(plan.alloy) else return :one_by_one
  if Binary.takes(plan.alloy, quanta) { return :binary(quanta) }
  if is_crowded(plan.alloy) { :one_by_one } else { :planes(quanta) }
}

// Without AVX-512, a batch's lookups and steps cost several times as much. They then pay only for
// two elements, on a lattice that fills a kernel's rows, and if most moves are rejected. That takes
// plenty of each element, and a ladder that's cold beside the energy of mixing them.
fn batches_pay_without_avx512(plan: Plan) -> Bool {
  (alloy, hottest) = (plan.alloy, plan.kelvins[plan.kelvins.size - 1])
  mixing = 2 * Int(alloy.bonds[0][1]) - alloy.bonds[0][0] - alloy.bonds[1][1]
  alloy.elements.size == 2
    and (alloy.lattice.cells == binary.max_cells or alloy.lattice.cells == planes.max_cells)
    and alloy.elements.all(element => 4 * element.count >= alloy.atom_count())
    and thermal.boltzmann * hottest <= F64(mixing.abs())
}

// With fewer atoms than this to pick among, so many of a batch's moves pick the same one that the
// planes are slower than moves made one by one.
const fewest_to_pick_among = 48

fn is_crowded(alloy: Alloy) -> Bool {
  alloy.elements.any(element => alloy.atom_count() - element.count < fewest_to_pick_among)
}
