// Runs copies' rounds, in the way that choice.stet picks. Every way gives the same results.
import ./alloy { Alloy }
import ./binary { Binary }
import ./choice { Choice, Processor }
import ./crystal { Atom }
import ./kernel { Bench, Driver, Packed }
import ./lattice { Site }
import ./order { Order }
import ./plan { Plan }
import ./planes { Planes }
import ./quanta { Quanta }
import ./replica { Replica }
import ./thermal { Metropolis, Offer }

pub type Engine =
  | one_by_one(rules: List<Metropolis>)  // by rung
  | planes(Driver, Planes)
  | binary(Driver, Binary)

// A copy, in its engine's form. It's away while it waits for another thread.
pub type Specimen = unpacked(Box<Replica>) | packed(Packed) | away

// Where a copy's atoms were. It stays in its engine's form, so that it's quick to take.
pub type Snapshot = unpacked(sites: List<Site>) | packed(crystal: List<u8>)

// One copy's round at one temperature. Running it fills in the offer, and the order if it's
// measured.
pub data Job {
  rung: Size,
  specimen: Specimen,
  is_measured: Bool,
  offer: Offer,
  order: Order = Order { short_range: 0.0, long_range: 0.0 },
}

// A thread's scratch space.
pub data Scratch { planes: Bench<planes.Desk> = Bench {}, binary: Bench<binary.Desk> = Bench {} }

pub fn Job.new(rung: Size, kelvin: F64, take specimen: Specimen, is_measured: Bool) -> Job {
  Job { rung, specimen, is_measured, offer: Offer { kelvin, energy: 0, draw: 0.0 } }
}

// Only the chosen jobs have been touched, and each is still for the same round at the same rung.
pub spec fn are_same_rounds(before: [Job], after: [Job], chosen: [Size]) -> Bool {
  before.size == after.size and every at, job in after {
    job.rung == before[at].rung
      and job.is_measured == before[at].is_measured
      and identical(job.offer.kelvin, before[at].offer.kelvin)
      and (identical(job, before[at]) or any member in chosen { member == at })
  }
}

pub inline fn Job.packed(self) -> edit Packed {
  match edit @specimen {
    :packed(packed) => packed
    :unpacked(_) | :away => panic("the job has no packed copy")
  }
}

pub fn Specimen.snapshot(self) -> Snapshot {
  claim result.is_of(self)

  match self {
    :unpacked(unpacked) => :unpacked(unpacked.sites)
    :packed(packed) => :packed(packed.crystal)
    :away => panic("the copy is away")
  }
}

pub spec fn Snapshot.is_of(self, specimen: Specimen) -> Bool {
  match self {
    :unpacked(sites) => specimen is :unpacked(unpacked) and unpacked.sites == sites
    :packed(crystal) => specimen is :packed(packed) and packed.crystal == crystal
  }
}

pub spec fn Specimen.atoms(self, alloy: Alloy) -> [Atom] {
  match self {
    :unpacked(unpacked) => replica.atoms_at(alloy, unpacked.sites)
    :packed(packed) => packed.atoms
    :away => []
  }
}

pub spec fn Engine.suits(self, alloy: Alloy) -> Bool {
  match self {
    :one_by_one(_) => true
    :planes(driver, kernel) =>
      driver.suits(kernel.model()) and identical(alloy, kernel.model().alloy)
    :binary(driver, kernel) =>
      driver.suits(kernel.model()) and identical(alloy, kernel.model().alloy)
  }
}

// The copy is in this engine's form, and all that it stores agrees with where its atoms are.
pub spec fn Engine.is_sound(self, alloy: Alloy, specimen: Specimen) -> Bool {
  match self {
    :one_by_one(_) => specimen is :unpacked(unpacked) and unpacked.is_sound(alloy)
    :planes(_, kernel) => specimen is :packed(packed) and packed.is_sound(kernel)
    :binary(_, kernel) => specimen is :packed(packed) and packed.is_sound(kernel)
  }
}

pub spec fn Engine.can_run(self, alloy: Alloy, jobs: [Job], chosen: [Size]) -> Bool {
  @suits(alloy)
    and chosen.all_distinct(at => at)
    and every at in chosen { at < jobs.size and @is_sound(alloy, jobs[at].specimen) }
}

// The copy still has each of its atoms, on a site of its own, and offers their true energy.
pub spec fn Engine.has_run(self, alloy: Alloy, job: Job) -> Bool {
  @is_sound(alloy, job.specimen)
    and crystal.has_energy(alloy, job.specimen.atoms(alloy), job.offer.energy)
}

pub fn Engine.new(plan: Plan, processor: Processor) -> Engine {
  claim result.suits(plan.alloy)

  Engine.of(choice.quickest(plan, processor), plan) else Engine.new_one_by_one(plan)
}

// Returns none if a kernel is chosen, but a temperature is too absurd for `Quanta.allowances`.
fn Engine.of(chosen: Choice, plan: Plan) -> Engine? {
  proved require chosen.takes(plan.alloy)
  claim if result is some(engine) { engine.suits(plan.alloy) }

  match chosen {
    :one_by_one => Engine.new_one_by_one(plan)
    :planes(quanta) => :planes(try driver_for(plan, quanta), Planes.new(plan.alloy, quanta))
    :binary(quanta) => :binary(try driver_for(plan, quanta), Binary.new(plan.alloy, quanta))
  }
}

fn Engine.new_one_by_one(plan: Plan) -> Engine {
  :one_by_one(plan.kelvins.map(kelvin => Metropolis.new(kelvin)))
}

fn driver_for(plan: Plan, quanta: Quanta) -> Driver? {
  Driver.new(plan.alloy, quanta, plan.kelvins, plan.sweeps)
}

pub fn Engine.new_copy(self, plan: Plan, number: Size) -> Specimen {
  claim if @suits(plan.alloy) { @is_sound(plan.alloy, result) }

  match self {
    :one_by_one(_) => :unpacked(Box.of(Replica.new(plan.alloy, plan.seed, number)))
    :planes(driver, kernel) => :packed(driver.new_copy(kernel, plan.alloy, plan.seed, number))
    :binary(driver, kernel) => :packed(driver.new_copy(kernel, plan.alloy, plan.seed, number))
  }
}

// Returns each atom's site.
pub fn Engine.sites_in(self, alloy: Alloy, snapshot: Snapshot) -> List<Site> {
  // Every atom is where it was in the copy.
  claim every specimen: Specimen {
    if @suits(alloy) and @is_sound(alloy, specimen) and snapshot.is_of(specimen) {
      replica.atoms_at(alloy, result) == specimen.atoms(alloy)
    }
  }

  match (self, snapshot) {
    (:one_by_one(_), :unpacked(sites)) => sites
    (:planes(_, kernel), :packed(crystal)) => kernel.unpack(alloy, crystal)
    (:binary(_, kernel), :packed(crystal)) => kernel.unpack(alloy, crystal)
    else => panic("the snapshot is of another engine's copy")
  }
}

// Starts to load a copy that has come from another thread.
pub fn Engine.prefetch(self, job: Job) {
  if self is (:planes(driver, _) | :binary(driver, _)) and job.specimen is :packed(packed) {
    driver.prefetch(packed)
  }
}

// How many jobs are best run together. More hide more of each other's waits, but all of them take
// as many steps as the hottest does.
pub fn Engine.group_size(self) -> Size {
  match self {
    :one_by_one(_) => 1
    :planes(_, _) => 2
    :binary(_, _) => 8
  }
}

// Runs the jobs that `chosen` lists, in groups of even size.
pub fn Engine.run(self, plan: Plan, edit scratch: Scratch, edit jobs: [Job], chosen: [Size]) {
  claim are_same_rounds(old jobs, jobs, chosen)
  claim if @can_run(plan.alloy, old jobs, chosen) {
    every at in chosen { @has_run(plan.alloy, jobs[at]) }
  }

  if chosen.size <= @group_size() { return @run_group(plan, edit scratch, edit jobs, chosen) }

  groups = chosen.size.ceil_div(@group_size())
  size = chosen.size.ceil_div(groups)
  var first = 0
  while first < chosen.size {
    invariant 0 <= first <= chosen.size and are_same_rounds(old jobs, jobs, chosen[..first])

    end = min(first + size, chosen.size)
    @run_group(plan, edit scratch, edit jobs, chosen[first..end])
    first = end
  }
}

fn Engine.run_group(self, plan: Plan, edit scratch: Scratch, edit jobs: [Job], group: [Size]) {
  claim are_same_rounds(old jobs, jobs, group)
  claim if @can_run(plan.alloy, old jobs, group) {
    every at in group { @has_run(plan.alloy, jobs[at]) }
  }

  match self {
    :one_by_one(rules) => for count, member in group {
      invariant are_same_rounds(old jobs, jobs, group[..count])
      invariant if @can_run(plan.alloy, old jobs, group) {
        every done in 0..count { @has_run(plan.alloy, jobs[group[done]]) }
      }

      jobs[member].run_one_by_one(plan, rules)
    }
    :planes(driver, kernel) => driver.run(kernel, plan.alloy, edit scratch.planes, edit jobs, group)
    :binary(driver, kernel) => driver.run(kernel, plan.alloy, edit scratch.binary, edit jobs, group)
  }
}

fn Job.run_one_by_one(edit self, plan: Plan, rules: [Metropolis]) {
  claim identical(@offer.kelvin, old @offer.kelvin)
  spec was_sound = (old @specimen) is :unpacked(before) and before.is_sound(plan.alloy)
  claim if was_sound {
    @specimen is :unpacked(after) and after.is_sound(plan.alloy) and @offer.energy == after.energy
  }

  :unpacked(unpacked) = edit @specimen else panic("the job has no unpacked copy")
  for _ in 0..plan.sweeps { unpacked.sweep(plan.alloy, rules[@rung]) }
  @offer = unpacked.offer(@offer.kelvin)
  if @is_measured {
    @order = order.measure(plan.alloy, replica.elements_by_site(plan.alloy, unpacked.sites))
  }
}
