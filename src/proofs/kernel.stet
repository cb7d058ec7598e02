// What's true of a group of copies between the driver's stages.
part of kernel

pub spec fn Driver.suits(self, model: Bonding) -> Bool {
  @quantum == model.quanta.size and take_turns(@batches, model.alloy, 0)
}

spec fn Batch.suits(self, alloy: Alloy) -> Bool {
  element = alloy.elements.get(@element) else return false
  has(@moves, 0) and @first_atom >= element.first_atom and every k in 0..batch_size {
    if has(@moves, k) { @first_atom + k < element.first_atom + element.count }
  }
}

// Each batch is of the element whose turn it is, and after the last it's the turn of `next`.
spec fn take_turns(batches: [Batch], alloy: Alloy, next: Int) -> Bool {
  turn_at(batches, batches.size, alloy) == next and every number, batch in batches {
    batch.suits(alloy) and batch.element == turn_at(batches, number, alloy)
  }
}

spec fn turn_at(batches: [Batch], number: Int, alloy: Alloy) -> Int {
  if batches.get(number - 1) is some(last) { last.next_element(alloy) } else { 0 }
}

spec fn packed_at(jobs: [Job], at: Int) -> Packed? {
  if jobs.get(at) is some(job) and job.specimen is :packed(packed) { packed } else { none }
}

spec fn is_sound_at<K: Kernel>(kernel: K, jobs: [Job], at: Int) -> Bool {
  packed_at(jobs, at) is some(packed) and packed.is_sound(kernel)
}

spec fn has_true_energy(alloy: Alloy, jobs: [Job], at: Int) -> Bool {
  packed_at(jobs, at) is some(packed) and packed.energy == crystal.energy(alloy, packed.atoms)
}

pub spec fn has_true_offer<K: Kernel>(kernel: K, jobs: [Job], at: Int) -> Bool {
  packed_at(jobs, at) is some(packed)
    and packed.is_sound(kernel)
    and jobs[at].offer.energy == packed.energy
}

spec fn have_only_drawn(before: [Job], after: [Job], group: [Size]) -> Bool {
  engine.are_same_rounds(before, after, group) and every at in 0..before.size {
    if packed_at(before, at) is some(was) {
      packed_at(after, at) is some(now)
        and now.crystal == was.crystal
        and now.energy == was.energy
        and now.atoms == was.atoms
    }
  }
}

spec fn is_at_desk<K: Kernel>(kernel: K, desk: K.Desk, jobs: [Job], at: Int, turn: Int) -> Bool {
  has_true_energy(kernel.model().alloy, jobs, at)
    and packed_at(jobs, at) is some(packed)
    and kernel.holds(desk, packed.atoms, turn)
}

spec fn are_at_desks<K: Kernel>(
  kernel: K,
  desks: [K.Desk],
  jobs: [Job],
  group: [Size],
  turn: Int,
) -> Bool {
  desks.size == group.size
    and every at, desk in desks { is_at_desk(kernel, desk, jobs, group[at], turn) }
}

spec fn are_deals_of(deals: [Deal], jobs: [Job], group: [Size], batch: Batch) -> Bool {
  deals.size <= group.size and every at, dealt in deals {
    dealt.batch == batch
      and packed_at(jobs, group[at]) is some(packed)
      and dealt.atoms == packed.atoms
  }
}

spec fn are_under_way<K: Kernel>(kernel: K, desks: [K.Desk], deals: [Deal]) -> Bool {
  desks.size == deals.size and every at, desk in desks { kernel.is_under_way(desk, deals[at]) }
}

spec fn are_settled<K: Kernel>(kernel: K, desks: [K.Desk], deals: [Deal]) -> Bool {
  are_under_way(kernel, desks, deals) and every desk in desks { kernel.is_settled(desk) }
}
