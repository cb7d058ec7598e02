// Makes the moves of `Replica.sweep` a batch at a time, with one move in each lane of a row.
//
// A kernel first works out each move's change in energy as if no other were made. Then it takes
// steps, which make accepted moves and correct the changes of those after them. So a rejected move
// costs almost nothing, and no branch depends on a single coin.
//
// Each step has to wait for the one before, so several copies take their steps by turns.
import ./alloy { Alloy }
import ./bonding { Bonding }
import ./crystal { Atom, is_crystal }
import ./deal { Deal }
import ./draws { Draws, Layout, Spares }
import ./engine { Job }
import ./order { Order }
import ./quanta { Allowances, Quanta }
import ./rows { Moves, Row, WideRow, batch_size, has }
import ./lattice
import ./replica { Replica, atoms_at }

part proofs/kernel

// The moves of some consecutive atoms, which are all of one element.
pub data Batch { first_atom: u16, moves: Moves, element: u8, ends_element: Bool }

// The element whose atoms take their turns after this batch.
pub spec fn Batch.next_element(self, alloy: Alloy) -> Int {
  if not @ends_element {
    @element
  } else if @element + 1 < alloy.elements.size {
    Int(@element) + 1
  } else {
    0
  }
}

pub trait Kernel {
  // Where a copy is worked on. It has the crystal, and the batch that's under way.
  type Desk: Owned
  new_desk(self) -> Self.Desk

  // The stages that a copy goes through. At each, the kernel has a true picture of its atoms.
  spec model(self) -> Bonding
  spec is_packed(self, crystal: [u8], atoms: [Atom]) -> Bool

  spec holds(self, desk: Self.Desk, atoms: [Atom], turn: Int) -> Bool
    claim if result { is_crystal(@model().alloy, atoms) }

  spec is_dealt(self, desk: Self.Desk, deal: Deal) -> Bool
  spec is_under_way(self, desk: Self.Desk, deal: Deal) -> Bool
  spec is_settled(self, desk: Self.Desk) -> Bool
  spec made(self, desk: Self.Desk, batch: Batch) -> Moves

  // Returns a crystal, as it's kept between jobs, given each atom's site.
  pack(self, alloy: Alloy, sites: [lattice.Site]) -> List<u8>
    claim if identical(alloy, @model().alloy) and is_crystal(alloy, atoms_at(alloy, sites)) {
      @is_packed(result, atoms_at(alloy, sites))
    }

  // The reverse of `pack`.
  unpack(self, alloy: Alloy, crystal: [u8]) -> List<lattice.Site>
    claim every atoms: List<Atom> {
      if identical(alloy, @model().alloy) and @is_packed(crystal, atoms) {
        atoms_at(alloy, result) == atoms
      }
    }

  load(self, edit desk: Self.Desk, crystal: [u8])
    claim every atoms: List<Atom> {
      if @is_packed(crystal, atoms) { @holds(desk, atoms, 0) }
    }

  store(self, desk: Self.Desk, edit crystal: [u8])
    claim every atoms: List<Atom> {
      if @holds(desk, atoms, 0) { @is_packed(crystal, atoms) }
    }

  // `others` has the atom that each of the next batch's moves would trade sites with.
  deal(self, edit desk: Self.Desk, others: WideRow, allowed: Row)
    claim every deal: Deal {
      if deal.is_fair(@model())
          and deal.others == others
          and @holds(old desk, deal.atoms, deal.batch.element) {
        @is_dealt(desk, deal)
      }
    }

  // These return the moves that aren't settled yet. A step changes nothing once there are none.
  // Each kernel has its own claims for them, that the batch is then under way. With those here,
  // `look_up` would ask for the processor's kind at every call, and the planes would take 60%
  // longer.
  begin(self, edit desk: Self.Desk, batch: Batch) -> Moves
  step(self, edit desk: Self.Desk, batch: Batch) -> Moves

  // Returns the batch's change in energy, in quanta.
  finish(self, edit desk: Self.Desk, batch: Batch) -> Int
    claim every deal: Deal {
      if deal.batch == batch and @is_under_way(old desk, deal) and @is_settled(old desk) {
        @holds(desk, deal.after(@made(old desk, batch)), batch.next_element(@model().alloy))
          and deal.adds_energy(@model(), @made(old desk, batch), result)
      }
    }

  measure(self, desk: Self.Desk, alloy: Alloy, energy: Int) -> Order
}

// A copy, in a kernel's form. It's unique, so only one thread at a time can hold it.
pub unique type Packed {
  pub readonly crystal: List<u8>,
  energy: Int,
  draws: Draws,
  pub readonly atoms: ProofOnly<List<Atom>>,  // what the crystal's bytes stand for
}

// Its bytes are a crystal of the kernel's alloy, and its energy is that crystal's.
pub spec fn Packed.is_sound<K: Kernel>(self, kernel: K) -> Bool {
  kernel.is_packed(@crystal, @atoms) and crystal.has_energy(kernel.model().alloy, @atoms, @energy)
}

// A thread's scratch space.
pub data Bench<D> { desks: List<D> = [], spares: Spares = [] }

// What every kernel needs to know about a run.
pub type Driver {
  batches: List<Batch>,
  sweeps: Size,
  layout: Layout,
  quantum: Int,
  allowances: List<Allowances>,  // by rung
}

pub fn Driver.new(alloy: Alloy, quanta: Quanta, kelvins: [F64], sweeps: Size) -> Driver? {
  claim if result is some(driver) { driver.suits(Bonding { alloy, quanta }) }

  var allowances = List<Allowances>()
  for kelvin in kelvins { allowances.push(try quanta.allowances(kelvin)) }
  layout = Layout.new(alloy, sweeps)
  Driver { batches: batches_of(alloy), sweeps, layout, quantum: quanta.size, allowances }
}

pub fn batches_of(alloy: Alloy) -> List<Batch> {
  claim take_turns(result, alloy, 0)

  var batches = List<Batch>()
  for number, element in alloy.elements {
    invariant take_turns(batches, alloy, if number < alloy.elements.size { number } else { 0 })

    var done = 0
    while done < element.count {
      invariant take_turns(
        batches,
        alloy,
        if done < element.count {
          number
        } else if number + 1 < alloy.elements.size {
          number + 1
        } else {
          0
        },
      )

      left = element.count - done
      batches.push(Batch {
        first_atom: u16(element.first_atom + done),
        moves: rows.first_moves(min(left, batch_size)),
        element: u8(number),
        ends_element: left <= batch_size,
      })

      done += batch_size
    }
  }

  batches
}

// The copy that `Replica.new` makes.
pub fn Driver.new_copy(self, kernel: any Kernel, alloy: Alloy, seed: u64, number: Size) -> Packed {
  claim if identical(alloy, kernel.model().alloy) { result.is_sound(kernel) }

  unpacked = Replica.new(alloy, seed, number)
  Packed {
    crystal: kernel.pack(alloy, unpacked.sites),
    energy: unpacked.energy,
    draws: Draws.new(@layout, unpacked.rng),
    atoms: proof_only(atoms_at(alloy, unpacked.sites)),
  }
}

pub fn Driver.prefetch(self, packed: Packed) {
  for at in 0..packed.crystal.size by batch_size { packed.crystal.prefetch(at) }
  packed.draws.prefetch(@layout)
}

// Runs the jobs that `group` lists, each at a desk of its own.
pub simd fn Driver.run<K: Kernel>(
  self,
  kernel: K,
  alloy: Alloy,
  edit bench: Bench<K.Desk>,
  edit jobs: [Job],
  group: [Size],
) {
  spec was_sound = @suits(kernel.model())
    and identical(alloy, kernel.model().alloy)
    and group.all_distinct(member => member)
    and every member in group { is_sound_at(kernel, old jobs, member) }
  claim engine.are_same_rounds(old jobs, jobs, group)
  claim if was_sound {
    every member in group { has_true_offer(kernel, jobs, member) }
  }

  while bench.desks.size < group.size { bench.desks.push(kernel.new_desk()) }

  edit desks = bench.desks[..group.size]
  @load_all(kernel, edit desks, edit bench.spares, edit jobs, group)
  for _ in 0..@sweeps {
    invariant if was_sound { are_at_desks(kernel, desks, jobs, group, 0) }

    @start_sweep(edit jobs, group)
    for number, batch in @batches {
      invariant if was_sound {
        are_at_desks(kernel, desks, jobs, group, turn_at(@batches, number, alloy))
      }

      deals = @deal_all(kernel, alloy, edit desks, jobs, group, batch)
      settle_all(kernel, edit desks, batch, deals)

      @finish_all(kernel, edit desks, edit jobs, group, batch, deals)
    }
  }

  @store_all(kernel, alloy, desks, edit bench.spares, edit jobs, group)
}

inline fn Driver.load_all<K: Kernel>(
  self,
  kernel: K,
  edit desks: [K.Desk],
  edit spares: Spares,
  edit jobs: [Job],
  group: [Size],
) {
  claim have_only_drawn(old jobs, jobs, group)
  claim every at, desk in desks {
    if is_sound_at(kernel, old jobs, group.get(at) else -1) {
      is_at_desk(kernel, desk, old jobs, group[at], 0)
    }
  }

  for at, edit desk in desks {
    invariant have_only_drawn(old jobs, jobs, group)
    invariant every done in 0..at {
      if is_sound_at(kernel, old jobs, group.get(done) else -1) {
        is_at_desk(kernel, desks[done], old jobs, group[done], 0)
      }
    }

    edit packed = jobs[group[at]].packed()
    kernel.load(edit desk, packed.crystal)
    packed.draws.start_round(@layout, edit spares)
  }
}

inline fn Driver.start_sweep(self, edit jobs: [Job], group: [Size]) {
  claim have_only_drawn(old jobs, jobs, group)

  for member in group { jobs[member].packed().draws.start_sweep(@layout) }
}

inline fn Driver.deal_all<K: Kernel>(
  self,
  kernel: K,
  alloy: Alloy,
  edit desks: [K.Desk],
  jobs: [Job],
  group: [Size],
  batch: Batch,
) -> ProofOnly<List<Deal>> {
  spec was_sound = identical(alloy, kernel.model().alloy)
    and batch.suits(alloy)
    and are_at_desks(kernel, old desks, jobs, group, batch.element)
  claim result.size == desks.size
  claim if was_sound {
    are_deals_of(result, jobs, group, batch)
      and every at, desk in desks { kernel.is_dealt(desk, result[at]) }
  }

  element = alloy.elements[batch.element]
  (first_alike, alike) = (u16(element.first_atom), u16(element.count))
  unlike = u16(alloy.atom_count() - element.count)
  spec var deals: List<Deal> = []
  for at, edit desk in desks {
    invariant deals.size == at
      and every later in at..desks.size { identical(desks[later], (old desks)[later]) }
    invariant if was_sound {
      are_deals_of(deals, jobs, group, batch)
        and every done in 0..at { kernel.is_dealt(desks[done], deals[done]) }
    }

    job = jobs[group[at]]
    packed = job.packed()
    draws = packed.draws
    others =
      others_of(draws.picks(@layout, batch.first_atom), batch.moves, first_alike, alike, unlike)
    allowed = @allowances[job.rung].of(
      draws.coins(@layout, batch.first_atom),
      batch.moves,
      lane => draws.exact_coin(@layout, Int(batch.first_atom) + lane),
    )

    spec dealt = Deal { atoms: packed.atoms, batch, others }
    prove if was_sound {
      dealt.is_fair(kernel.model()) and kernel.holds(desk, dealt.atoms, dealt.batch.element)
    }

    kernel.deal(edit desk, others, allowed)
    spec deals += [dealt]
  }

  proof_only(deals)
}

// A pick counts through the `unlike` atoms, which are all but a run of `alike` ones.
inline fn others_of(
  picks: WideRow,
  moves: Moves,
  first_alike: u16,
  alike: u16,
  unlike: u16,
) -> WideRow {
  claim if alike + unlike <= u16.max_value() {
    every k in 0..batch_size {
      if has(moves, k) {
        result[k] < alike + unlike and not (first_alike <= result[k] < first_alike + alike)
      }
    }
  }

  // The draws are only tested, and a wrong pick could lose an atom.
  if moves & rows.moves_where(k => picks[k] >= unlike) != 0 { panic("a pick is out of range") }
  rows.wide_row(k => if picks[k] >= first_alike { picks[k] +% alike } else { picks[k] })
}

inline fn settle_all<K: Kernel>(
  kernel: K,
  edit desks: [K.Desk],
  batch: Batch,
  deals: ProofOnly<List<Deal>>,
) {
  spec were_dealt = deals.size == (old desks).size and every at, dealt in deals {
    dealt.batch == batch and kernel.is_dealt((old desks)[at], dealt)
  }

  claim if were_dealt { are_settled(kernel, desks, deals) }

  var pending: Moves = 0
  for at, edit desk in desks {
    invariant if were_dealt {
      every done in 0..at { kernel.is_under_way(desks[done], deals[done]) }
    }

    invariant if pending == 0 {
      every done in 0..at { kernel.is_settled(desks[done]) }
    }

    pending |= kernel.begin(edit desk, batch)
  }

  while pending != 0 {
    invariant if were_dealt { are_under_way(kernel, desks, deals) }
    invariant if pending == 0 {
      every desk in desks { kernel.is_settled(desk) }
    }

    pending = 0
    for at, edit desk in desks {
      invariant if were_dealt { are_under_way(kernel, desks, deals) }
      invariant if pending == 0 {
        every done in 0..at { kernel.is_settled(desks[done]) }
      }

      pending |= kernel.step(edit desk, batch)
    }
  }
}

inline fn Driver.finish_all<K: Kernel>(
  self,
  kernel: K,
  edit desks: [K.Desk],
  edit jobs: [Job],
  group: [Size],
  batch: Batch,
  deals: ProofOnly<List<Deal>>,
) {
  spec turn = batch.next_element(kernel.model().alloy)
  spec was_sound = @quantum == kernel.model().quanta.size
    and group.all_distinct(member => member)
    and deals.size == group.size
    and are_settled(kernel, old desks, deals)
    and are_deals_of(deals, old jobs, group, batch)
    and every member in group { has_true_energy(kernel.model().alloy, old jobs, member) }
  claim engine.are_same_rounds(old jobs, jobs, group)
  claim if was_sound { are_at_desks(kernel, desks, jobs, group, turn) }

  for at, edit desk in desks {
    invariant at <= group.size and engine.are_same_rounds(old jobs, jobs, group[..at])
    invariant if was_sound {
      every done in 0..at { is_at_desk(kernel, desks[done], jobs, group[done], turn) }
    }

    spec atoms = if deals.get(at) is some(dealt) {
      dealt.after(kernel.made(desk, batch))
    } else {
      []
    }

    edit packed = jobs[group[at]].packed()
    packed.energy += @quantum * kernel.finish(edit desk, batch)
    packed.atoms = proof_only(atoms)
  }
}

inline fn Driver.store_all<K: Kernel>(
  self,
  kernel: K,
  alloy: Alloy,
  desks: [K.Desk],
  edit spares: Spares,
  edit jobs: [Job],
  group: [Size],
) {
  spec was_sound =
    group.all_distinct(member => member) and are_at_desks(kernel, desks, old jobs, group, 0)
  claim engine.are_same_rounds(old jobs, jobs, group)
  claim if was_sound {
    every member in group { has_true_offer(kernel, jobs, member) }
  }

  for at, desk in desks {
    invariant at <= group.size and engine.are_same_rounds(old jobs, jobs, group[..at])
    invariant if was_sound {
      every done in 0..at { has_true_offer(kernel, jobs, group[done]) }
    }

    edit job = jobs[group[at]]
    edit packed = job.packed()
    kernel.store(desk, edit packed.crystal)
    (job.offer.energy, job.offer.draw) = (packed.energy, packed.draws.offer(@layout))
    packed.draws.end_round(@layout, edit spares)
    if job.is_measured { job.order = kernel.measure(desk, alloy, packed.energy) }
  }
}
