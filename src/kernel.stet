// Makes the moves of `Replica.sweep` a batch at a time, with one move in each lane of a row.
//
// A kernel first works out each move's change in energy as if no other were made. Then it takes
// steps, which make accepted moves and correct the changes of those after them. So a rejected move
// costs almost nothing, and no branch depends on a single coin.
//
// Each step has to wait for the one before, so several copies take their steps by turns.
import ./alloy { Alloy }
import ./bonding { Bonding }
import ./crystal { Atom, is_crystal }
import ./deal { Deal }
import ./draws { Draws, Layout, Spares }
import ./engine { Job }
import ./order { Order }
import ./quanta { Allowances, Quanta }
import ./rows { Moves, Row, WideRow, batch_size }
import ./lattice
import ./replica { Replica, atoms_at }

// The moves of some consecutive atoms, which are all of one element.
pub data Batch { first_atom: u16, moves: Moves, element: u8, ends_element: Bool }

// The element whose atoms take their turns after this batch.
pub spec fn Batch.next_element(self, alloy: Alloy) -> Int {
  if not @ends_element {
    @element
  } else if @element + 1 < alloy.elements.size {
    Int(@element) + 1
  } else {
    0
  }
}

pub trait Kernel {
  // Where a copy is worked on. It has the crystal, and the batch that's under way.
  type Desk: Owned
  new_desk(self) -> Self.Desk

  // The stages that a copy goes through. At each, the kernel has a true picture of its atoms.
  spec model(self) -> Bonding
  spec is_packed(self, crystal: [u8], atoms: [Atom]) -> Bool

  spec holds(self, desk: Self.Desk, atoms: [Atom], turn: Int) -> Bool
    claim if result { is_crystal(@model().alloy, atoms) }

  spec is_dealt(self, desk: Self.Desk, deal: Deal) -> Bool
  spec is_under_way(self, desk: Self.Desk, deal: Deal) -> Bool
  spec is_settled(self, desk: Self.Desk) -> Bool
  spec made(self, desk: Self.Desk, batch: Batch) -> Moves

  // Returns a crystal, as it's kept between jobs, given each atom's site.
  pack(self, alloy: Alloy, sites: [lattice.Site]) -> List<u8>
    claim if identical(alloy, @model().alloy) and is_crystal(alloy, atoms_at(alloy, sites)) {
      @is_packed(result, atoms_at(alloy, sites))
    }

  load(self, edit desk: Self.Desk, crystal: [u8])
    claim every atoms: List<Atom> {
      if @is_packed(crystal, atoms) { @holds(desk, atoms, 0) }
    }

  store(self, desk: Self.Desk, edit crystal: [u8])
    claim every atoms: List<Atom> {
      if @holds(desk, atoms, 0) { @is_packed(crystal, atoms) }
    }

  // `others` has the atom that each of the next batch's moves would trade sites with.
  deal(self, edit desk: Self.Desk, others: WideRow, allowed: Row)
    claim every deal: Deal {
      if deal.is_fair(@model())
          and deal.others == others
          and @holds(old desk, deal.atoms, deal.batch.element) {
        @is_dealt(desk, deal)
      }
    }

  // These return the moves that aren't settled yet. A step changes nothing once there are none.
  begin(self, edit desk: Self.Desk, batch: Batch) -> Moves
    claim (result == 0) == @is_settled(desk)
    claim every deal: Deal {
      if deal.batch == batch and @is_dealt(old desk, deal) { @is_under_way(desk, deal) }
    }

  step(self, edit desk: Self.Desk, batch: Batch) -> Moves
    claim (result == 0) == @is_settled(desk)
    claim every deal: Deal {
      if deal.batch == batch and @is_under_way(old desk, deal) { @is_under_way(desk, deal) }
    }

  // Returns the batch's change in energy, in quanta.
  finish(self, edit desk: Self.Desk, batch: Batch) -> Int
    claim every deal: Deal {
      if deal.batch == batch and @is_under_way(old desk, deal) and @is_settled(old desk) {
        @holds(desk, deal.after(@made(old desk, batch)), batch.next_element(@model().alloy))
          and deal.adds_energy(@model(), @made(old desk, batch), result)
      }
    }

  measure(self, desk: Self.Desk, alloy: Alloy, energy: Int) -> Order
}

// A copy, in a kernel's form. It's unique, so only one thread at a time can hold it.
pub unique type Packed { crystal: List<u8>, energy: Int, draws: Draws }

// A thread's scratch space.
pub data Bench<D> { desks: List<D> = [], spares: Spares = [] }

// What every kernel needs to know about a run.
pub type Driver {
  batches: List<Batch>,
  sweeps: Size,
  layout: Layout,
  quantum: Int,
  allowances: List<Allowances>,  // by rung
}

pub fn Driver.new(alloy: Alloy, quanta: Quanta, kelvins: [F64], sweeps: Size) -> Driver? {
  var allowances = List<Allowances>()
  for kelvin in kelvins { allowances.push(try quanta.allowances(kelvin)) }
  layout = Layout.new(alloy, sweeps)
  Driver { batches: batches_of(alloy), sweeps, layout, quantum: quanta.size, allowances }
}

pub fn batches_of(alloy: Alloy) -> List<Batch> {
  var batches = List<Batch>()
  for number, element in alloy.elements {
    for done in 0..element.count by batch_size {
      left = element.count - done
      batches.push(Batch {
        first_atom: u16(element.first_atom + done),
        moves: rows.first_moves(min(left, batch_size)),
        element: u8(number),
        ends_element: left <= batch_size,
      })
    }
  }

  batches
}

// The copy that `Replica.new` makes.
pub fn Driver.new_copy(self, kernel: any Kernel, alloy: Alloy, seed: u64, number: Size) -> Packed {
  plain = Replica.new(alloy, seed, number)
  Packed {
    crystal: kernel.pack(alloy, plain.sites),
    energy: plain.energy,
    draws: Draws.new(@layout, plain.rng),
  }
}

pub fn Driver.prefetch(self, packed: Packed) {
  for at in 0..packed.crystal.size by batch_size { packed.crystal.prefetch(at) }
  packed.draws.prefetch(@layout)
}

// Runs the jobs that `group` lists, each at a desk of its own.
pub simd fn Driver.run<K: Kernel>(
  self,
  kernel: K,
  alloy: Alloy,
  edit bench: Bench<K.Desk>,
  edit jobs: [Job],
  group: [Size],
) {
  claim engine.are_same_rounds(old jobs, jobs, group)

  while bench.desks.size < group.size { bench.desks.push(kernel.new_desk()) }

  edit desks = bench.desks[..group.size]
  for at, edit desk in desks {
    edit packed = jobs[group[at]].packed()
    kernel.load(edit desk, packed.crystal)
    packed.draws.start_round(@layout, edit bench.spares)
  }

  for _ in 0..@sweeps {
    for member in group { jobs[member].packed().draws.start_sweep(@layout) }

    for batch in @batches {
      element = alloy.elements[batch.element]
      (first_alike, alike) = (u16(element.first_atom), u16(element.count))
      for at, edit desk in desks {
        job = jobs[group[at]]
        draws = job.packed().draws
        picks = draws.picks(@layout, batch.first_atom)
        others =
          rows.wide_row(k => if picks[k] >= first_alike { picks[k] +% alike } else { picks[k] })
        allowed = @allowances[job.rung].of(
          draws.coins(@layout, batch.first_atom),
          batch.moves,
          lane => draws.exact_coin(@layout, Int(batch.first_atom) + lane),
        )
        kernel.deal(edit desk, others, allowed)
      }

      var pending: Moves = 0
      for edit desk in desks { pending |= kernel.begin(edit desk, batch) }
      while pending != 0 {
        pending = 0
        for edit desk in desks { pending |= kernel.step(edit desk, batch) }
      }

      for at, edit desk in desks {
        jobs[group[at]].packed().energy += @quantum * kernel.finish(edit desk, batch)
      }
    }
  }

  for at, desk in desks {
    edit job = jobs[group[at]]
    edit packed = job.packed()
    kernel.store(desk, edit packed.crystal)
    (job.offer.energy, job.offer.draw) = (packed.energy, packed.draws.offer(@layout))
    packed.draws.end_round(@layout, edit bench.spares)
    if job.is_measured { job.order = kernel.measure(desk, alloy, packed.energy) }
  }
}
