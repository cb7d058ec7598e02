// A batch of moves, as the claims of both kernels see it.
//
// Whichever of its moves a kernel has made so far, its desk has to be as if it had made them one by
// one, in order. Nothing here depends on which moves are accepted.
import ./bonding { Bonding }
import ./crystal { Atom, is_crystal, traded }
import ./kernel { Batch }
import ./lattice { Place }
import ./rows { Lane, Moves, WideRow, batch_size, has }

part proofs/deal

pub spec data Deal {
  atoms: List<Atom>,  // before any of its moves
  batch: Batch,
  others: WideRow,
}

// Each move is between an atom of the batch's element and one of another.
pub spec fn Deal.is_fair(self, bonding: Bonding) -> Bool {
  is_crystal(bonding.alloy, @atoms) and has(@batch.moves, 0) and every lane in 0..batch_size {
    if has(@batch.moves, lane) {
      @batch.first_atom + lane < @atoms.size
        and @others[lane] < @atoms.size
        and @atoms[@batch.first_atom + lane].element == @batch.element
        and @atoms[@others[lane]].element != @batch.element
    }
  }
}

// The arrangement that the move in this lane starts from.
pub spec fn Deal.before(self, made: Moves, lane: Int) -> [Atom] {
  opaque

  claim result.size == @atoms.size

  if not (0 < lane <= batch_size) { return @atoms }
  atoms = @before(made, lane - 1)
  if has(made, lane - 1) {
    traded(atoms, @batch.first_atom + lane - 1, @others[lane - 1])
  } else {
    atoms
  }
}

pub spec fn Deal.after(self, made: Moves) -> [Atom] { @before(made, batch_size) }

pub spec fn place_in(atoms: [Atom], number: Int) -> Place {
  atoms.get(number)?.place else Place { x: 0, y: 0, z: 0 }
}

// Where a move's own atom stands, where the other does, and the other's element.
pub spec fn Deal.here(self, lane: Lane) -> Place { place_in(@atoms, @batch.first_atom + lane) }

pub spec fn Deal.there(self, made: Moves, lane: Lane) -> Place {
  opaque
  place_in(@before(made, lane), @others[lane])
}

pub spec fn Deal.kind(self, lane: Lane) -> Int { @atoms.get(@others[lane])?.element else 0 }

// In quanta.
pub spec fn Deal.change(self, bonding: Bonding, made: Moves, lane: Lane) -> Int {
  opaque
  bonding.change(
    @before(made, lane),
    Atom { element: @batch.element, place: @here(lane) },
    Atom { element: @kind(lane), place: @there(made, lane) },
  )
}

pub spec fn Deal.adds_energy(self, bonding: Bonding, made: Moves, quanta: Int) -> Bool {
  crystal.energy(bonding.alloy, @after(made))
    == crystal.energy(bonding.alloy, @atoms) + bonding.quanta.size * quanta
}

pub spec fn is_within(part: Moves, whole: Moves) -> Bool {
  every lane in 0..batch_size {
    if has(part, lane) { has(whole, lane) }
  }
}

// Whether `more` is `made` and one move besides, whose other atom no later move has taken on.
pub spec fn Deal.adds(self, made: Moves, lane: Lane, more: Moves) -> Bool {
  is_within(more, @batch.moves) and not has(made, lane) and every k in 0..batch_size {
    has(more, k) == (k == lane or has(made, k))
      and not (k > lane and has(made, k) and @others[k] == @others[lane])
  }
}

pub spec fn Deal.toggles(self, made: Moves, lane: Lane, now: Moves) -> Bool {
  opaque
  if has(made, lane) { @adds(now, lane, made) } else { @adds(made, lane, now) }
}

// When an atom goes from one place to another: what `here` gains by it, less what `there` does.
pub spec fn neighbors_gained(from: Place, to: Place, here: Place, there: Place, cells: Int) -> Int {
  Int(to.touches(here, cells))
    - Int(from.touches(here, cells))
    - Int(to.touches(there, cells))
    + Int(from.touches(there, cells))
}

pub spec fn is_last(made: Moves, lane: Lane) -> Bool {
  every later in lane + 1..batch_size { not has(made, later) }
}
