// A run of neighboring rungs that one thread keeps, with their copies and their rows.
//
// The rules are the Ladder's: each rung counts its own rounds, the first to reach a meeting leaves
// its offer, and the second settles it. But most meetings are inside a stretch, and need no lock.
// Only one across its border goes through a Post, which the two threads share.
import ./engine { Engine, Job, Scratch, Specimen }
import ./ladder { next_meeting, partner_of }
import ./lockstep { Lockstep }
import ./plan { Plan }
import ./results { Results, Row }
import ./thermal { Offer, accepts_swap }
import ./trips { Heading }

part interleaving

pub type Side = colder | hotter

type Phase =
  | ready
  | offered
  | posted  // Its copy is waiting at a border's Post.
  | finished

data Seat {
  owner: Size,
  heading: Heading = :nowhere,  // the owner's
  round: Size = 0,
  phase: Phase = :ready,
  row: Row,
}

data Schedule { warm_up: Size, rounds: Size }

fn Schedule.of(plan: Plan) -> Schedule { Schedule { warm_up: plan.warm_up, rounds: plan.rounds } }

pub type Stretch {
  pub readonly jobs: List<Job>,  // by rung, from the coldest. Each is run again in every round.
  seats: List<Seat>,             // in the same order
  rung_count: Size,              // of the whole ladder
  schedule: Schedule,
}
  claim @jobs.size == @seats.size >= 1
  claim every at, job in @jobs { job.rung == @jobs[0].rung + at and job.rung < @rung_count }
  claim every at, seat in @seats { agree(@jobs[at], seat, @schedule) }
  claim every at in 1..@seats.size { are_in_step(@jobs[at - 1].rung, @seats[at - 1], @seats[at]) }

  // A copy waits only if it has a partner, and at a Post only if that's across the border.
  claim every at, seat in @seats {
    partner = partner_of(@jobs[at].rung, seat.round)
    (if seat.is_waiting() { 0 <= partner < @rung_count })
      and if seat.phase is :posted { not (0 <= partner - @jobs[0].rung < @jobs.size) }
  }

fn agree(job: Job, seat: Seat, schedule: Schedule) -> Bool {
  seat.round <= schedule.rounds
    and (seat.phase is :finished) == (seat.round == schedule.rounds)
    and job.is_measured == (seat.round >= schedule.warm_up)
}

// Two neighbors agree on the round of their next meeting, and haven't both left an offer for it.
spec fn are_in_step(rung: Int, colder: Seat, hotter: Seat) -> Bool {
  meeting = next_meeting(rung, colder.round)
  meeting == next_meeting(rung, hotter.round)
    and not (colder.round == hotter.round == meeting
      and colder.is_waiting()
      and hotter.is_waiting())
}

spec fn Seat.is_waiting(self) -> Bool { @phase is (:offered | :posted) }

// Whether the rung has this copy, both by number and in fact.
spec fn holds(job: Job, seat: Seat, owner: Int, specimen: Specimen) -> Bool {
  seat.phase is not :posted and seat.owner == owner and identical(job.specimen, specimen)
}

spec fn Stretch.holds(self, rung: Int, owner: Int, specimen: Specimen) -> Bool {
  at = rung - @jobs[0].rung
  0 <= at < @jobs.size and holds(@jobs[at], @seats[at], owner, specimen)
}

spec fn Visitor.is_copy(self, side: Side, owner: Int, specimen: Specimen) -> Bool {
  @side == side and @owner == owner and identical(@specimen, specimen)
}

spec fn Stretch.are_ready(self, places: [Size]) -> Bool {
  every at in places { at < @seats.size and @seats[at].phase is :ready }
}

spec fn Stretch.has_offer_in(self, at: Int, round: Int) -> Bool {
  0 <= at < @seats.size and @seats[at].round == round and @seats[at].is_waiting()
}

// Whether a swap would give the colder temperature the lower energy, or an equal one.
spec fn is_downhill(own: Offer, partner: Offer, partner_is: Side) -> Bool {
  if partner_is is :hotter { partner.energy <= own.energy } else { own.energy <= partner.energy }
}

// A copy at a Post. `idle` is how long its thread has had nothing to do, in the whole run.
pub type Visitor {
  side: Side,
  offer: Offer,
  owner: Size,
  heading: Heading,
  specimen: Specimen,
  idle: Duration,
}

// A rung that changes threads.
data Gift { job: Job, seat: Seat }

// How a meeting ended, for the thread that arrived first to collect.
data Settlement {
  visitor: Visitor,  // with the other rung's copy, if they swapped
  swapped: Bool,
  gift: Box<Gift>?,
}

pub type Post {
  waiting: Visitor? = none,
  settled: Settlement? = none,
  idle_at_last_move: [Duration; 2] = [0s; 2],  // each thread's, by the Side that it visits from
}

pub fn Post.new() -> Post { Post {} }

const patience = 10us

// A visitor's thread is due a rung if, since the border last moved, it has been idle for over
// `patience` longer than its neighbor. `side` and `idle` are that neighbor's.
fn Post.is_due_a_rung(self, visitor: Visitor, side: Side, idle: Duration) -> Bool {
  @idle_since_last_move(visitor.side, visitor.idle) > @idle_since_last_move(side, idle) + patience
}

fn Post.idle_since_last_move(self, side: Side, idle: Duration) -> Duration {
  idle - @idle_at_last_move[Int(side)]
}

pub fn Stretch.new(plan: Plan, engine: Engine, first: Size, end: Size) -> Stretch {
  require first < end
  claim result.jobs.size == end - first and result.jobs[0].rung == first
  claim every at, seat in result.seats {
    seat.owner == first + at and seat.round == 0 and seat.phase is :ready
  }

  claim every owner: Size { result.count_of(owner) == Int(first <= owner < end) }
  claim every run: Lockstep {
    if run.starts(plan, engine) { result.follows(run, []) }
  }

  var jobs = List<Job>(), seats = List<Seat>()
  for rung in first..end {
    jobs.push(Job.new(rung, plan.kelvins[rung], engine.new_copy(plan, rung), plan.warm_up == 0))
    seats.push(Seat { owner: rung, row: Row.new(plan.measured_rounds(), plan.keeps_lowest) })
  }

  Stretch { jobs, seats, rung_count: plan.kelvins.size, schedule: Schedule.of(plan) }
}

// The stretch that a thread starts with.
pub fn Stretch.of_thread(plan: Plan, engine: Engine, thread: Size, threads: Size) -> Stretch {
  claim result.is_new(plan, thread, threads)
  claim every run: Lockstep {
    if run.starts(plan, engine) { result.follows(run, []) }
  }

  count = plan.kelvins.size
  Stretch.new(plan, engine, count * thread / threads, count * (thread + 1) / threads)
}

// A border has the number of the thread on its colder side.
pub fn border_of(thread: Size, side: Side) -> Int { thread - Int(side is :colder) }

// Lists the jobs that can be run now, by their places in `jobs`.
pub fn Stretch.list_ready(self, edit ready: List<Size>) {
  claim @are_ready(ready)
  claim every at, seat in @seats {
    if seat.phase is :ready { ready.has(at) }
  }

  claim ready.all_distinct(at => at)

  ready.clear()
  for at, seat in @seats {
    if seat.phase is :ready { ready.push(at) }
  }
}

pub fn Stretch.run(edit self, plan: Plan, engine: Engine, edit scratch: Scratch, ready: [Size]) {
  claim if engine.can_run(plan.alloy, old @jobs, ready) {
    every at in ready { engine.has_run(plan.alloy, @jobs[at]) }
  }

  // Each job is the one that a run in lockstep has at that rung, in that round.
  claim every run: Lockstep {
    if (old self).follows(run, []) and (old self).are_ready(ready) {
      (every at in ready { run.hands_out(@seats[at].round, (old @jobs)[at]) })
        and if every at in ready { run.has_run(@seats[at].round, @jobs[at]) } {
          @follows(run, ready)
        }
    }
  }

  engine.run(plan, edit scratch, edit @jobs, ready)
}

// The jobs at these places have been run.
pub inline fn Stretch.hand_in(edit self, done: [Size]) {
  claim @rung_count == old @rung_count and @schedule == old @schedule
  claim every side: Side { @keeps_edge(old self, side) }
  claim every owner: Size { @count_of(owner) == (old self).count_of(owner) }
  claim every run: Lockstep {
    if (old self).follows(run, done)
        and (old self).are_ready(done)
        and done.all_distinct(at => at) {
      @follows(run, [])
    }
  }

  for count, at in done {
    invariant every run: Lockstep {
      if (old self).follows(run, done)
          and (old self).are_ready(done)
          and done.all_distinct(place => place) {
        @follows(run, done[count..]) and @are_ready(done[count..])
      }
    }

    @arrive(at)
  }
}

inline fn Stretch.arrive(edit self, at: Size) {
  require @seats[at].phase is :ready

  // If a neighbor in the stretch is waiting for this copy, and a swap gives the colder rung the
  // lower energy, then the two trade places, whichever of them arrived first.
  spec before = old self
  spec own = before.jobs[at]
  spec beside = at + partner_of(own.rung, before.seats[at].round) - own.rung
  claim if before.has_offer_in(beside, before.seats[at].round)
      and is_downhill(
        own.offer,
        before.jobs[beside].offer,
        if beside > at { :hotter } else { :colder },
      ) {
    @holds(own.rung, before.seats[beside].owner, before.jobs[beside].specimen)
      and @holds(before.jobs[beside].rung, before.seats[at].owner, own.specimen)
  }

  // The copy either waits or moves on, and nothing changes that another thread relies on.
  claim @seats[at].round == before.seats[at].round + Int(not @seats[at].is_waiting())
  claim @jobs.size == before.jobs.size
  claim every side: Side { @keeps_edge(before, side) }
  claim every owner: Size { @count_of(owner) == before.count_of(owner) }
  claim every place, job in @jobs { identical(job.offer, before.jobs[place].offer) }
  claim every run: Lockstep {
    every rest: List<Size> {
      if before.follows(run, [at] + rest) and before.are_ready(rest) and not rest.has(at) {
        @follows(run, rest) and @are_ready(rest)
      }
    }
  }

  (rung, round) = (@jobs[at].rung, @seats[at].round)
  edit seat = @seats[at]
  seat.row.add_round(@jobs[at], round, edit seat.heading, @rung_count)

  // A row has no say in where the copies are. Without this step, that takes a long search.
  prove every owner: Size { @count_of(owner) == before.count_of(owner) }
  prove every run: Lockstep {
    every rest: List<Size> {
      if before.follows(run, [at] + rest) { has_arrived(run, @jobs[at], @seats[at]) }
    }
  }

  partner = partner_of(rung, round)
  if not (0 <= partner < @rung_count) { return @seats[at].advance(edit @jobs[at], @schedule) }

  other = at + partner - rung
  if 0 <= other < @seats.size and @seats[other].round == round and @seats[other].phase is :offered {
    @meet(min(at, other))
  } else {
    @seats[at].phase = :offered
  }
}

inline fn Stretch.meet(edit self, colder: Size) {
  proved require colder + 1 < @seats.size and @seats[colder].round == @seats[colder + 1].round
  proved require @seats[colder].round < @schedule.rounds
  proved require partner_of(@jobs[colder].rung, @seats[colder].round) == @jobs[colder].rung + 1
  spec before = old self
  claim every run: Lockstep {
    if before.fits(run)
        and has_arrived(run, before.jobs[colder], before.seats[colder])
        and has_arrived(run, before.jobs[colder + 1], before.seats[colder + 1]) {
      follows(run, @jobs[colder], @seats[colder], is_done: false)
        and follows(run, @jobs[colder + 1], @seats[colder + 1], is_done: false)
    }
  }

  claim @jobs.size == before.jobs.size
  claim every at in 0..@jobs.size {
    at == colder
      or at == colder + 1
      or (identical(@jobs[at], before.jobs[at]) and identical(@seats[at], before.seats[at]))
  }

  hotter = colder + 1
  swapped = accepts_swap(@jobs[colder].offer, @jobs[hotter].offer)
  if swapped {
    @jobs.edit_two(colder, hotter, (a, b) => swap(edit a.specimen, edit b.specimen))
    (@seats[colder].owner, @seats[hotter].owner) = (@seats[hotter].owner, @seats[colder].owner)
    (@seats[colder].heading, @seats[hotter].heading) =
      (@seats[hotter].heading, @seats[colder].heading)
  }

  @seats[colder].leave_meeting(edit @jobs[colder], @schedule, :hotter, swapped)
  @seats[hotter].leave_meeting(edit @jobs[hotter], @schedule, :colder, swapped)
}

// `partner` is the side that the other rung is on.
inline fn Seat.leave_meeting(
  edit self,
  edit job: Job,
  schedule: Schedule,
  partner: Side,
  swapped: Bool,
) {
  if partner is :hotter { @row.add_meeting(job.is_measured, swapped) }
  @advance(edit job, schedule)
}

inline fn Seat.advance(edit self, edit job: Job, schedule: Schedule) {
  @round += 1
  @phase = if @round == schedule.rounds { :finished } else { :ready }
  job.is_measured = @round >= schedule.warm_up
}

pub fn Stretch.end_at(self, side: Side) -> Size {
  if side is :colder { 0 } else { @seats.size - 1 }
}

// Whether the rung at this end has reached a meeting across the border, and hasn't left it yet.
pub fn Stretch.is_meeting(self, side: Side) -> Bool {
  at = @end_at(side)
  rung = @jobs[at].rung
  @seats[at].phase is (:offered | :posted)
    and (partner_of(rung, @seats[at].round) > rung) == (side is :hotter)
}

// Takes a meeting across the border as far as it can go. Returns true if that settled it for the
// other thread.
pub fn Stretch.visit(edit self, side: Side, edit post: Post, idle: Duration) -> Bool {
  require @is_meeting(side)

  spec job = (old self).jobs[(old self).end_at(side)]
  spec seat = (old self).seats[(old self).end_at(side)]

  // No copy is lost or doubled, and the Post still joins this stretch to its neighbor.
  claim if (old post).visitors_from(side) == Int(seat.phase is :posted)
      and every from: Side { (old post).visitors_from(from) <= 1 } {
    every owner: Size {
      @count_of(owner) + post.count_of(owner)
        == (old self).count_of(owner) + (old post).count_of(owner)
    }
  }

  claim every other: Side { other == side or @edge(other) == (old self).edge(other) }
  claim every far: Edge {
    if (old self).is_joined(side, old post, far) { @is_joined(side, post, far) }
  }

  claim every run: Lockstep {
    every far: Edge {
      if (old self).is_joined(side, old post, far)
          and (old self).follows_with(run, side, old post, far) {
        @follows_with(run, side, post, far)
      }
    }
  }

  // Whenever there's something to do here, the copy is posted or its rung moves on a round.
  claim result == (seat.phase is :offered and old post.waiting is not none)
  claim if (old self).has_business(side, old post)
      and @seats.get(job.rung - @jobs[0].rung) is some(now) {
    now.round == seat.round + 1 or (seat.phase is :offered and now.phase is :posted)
  }

  // The first to arrive leaves its copy and its offer at the Post.
  claim if seat.phase is :offered and old post.waiting is none {
    post.waiting is some(left)
      and left.is_copy(side, seat.owner, job.specimen)
      and identical(left.offer, job.offer)
  }

  // If a swap gives the colder rung the lower energy, the second takes that copy and leaves its
  // own.
  claim if seat.phase is :offered
      and old post.waiting is some(first)
      and is_downhill(job.offer, first.offer, side) {
    post.settled is some(settled)
      and settled.swapped
      and settled.visitor.is_copy(first.side, seat.owner, job.specimen)
      and if settled.gift is some(gift) {
        gift.job.rung == job.rung and holds(gift.job, gift.seat, first.owner, first.specimen)
      } else {
        @holds(job.rung, first.owner, first.specimen)
      }
  }

  // The first rung then gets the copy that was left for it, and a rung that's given keeps its own.
  claim if seat.phase is :posted
      and old post.settled is some(settled)
      and settled.visitor.side == side {
    @holds(job.rung, settled.visitor.owner, settled.visitor.specimen)
      and if settled.gift is some(gift) {
        @holds(gift.job.rung, gift.seat.owner, gift.job.specimen)
      }
  }

  if @seats[@end_at(side)].phase is :posted {
    @collect(side, edit post)
    return false
  }

  var visitor = post.waiting.take() else {
    @leave_offer(side, edit post, idle)
    return false
  }

  swapped = @settle(side, edit visitor)

  var gift: Box<Gift>? = none
  if post.is_due_a_rung(visitor, side, idle) and @seats.size > 1 {
    gift = @give_up(side)
    post.idle_at_last_move[Int(side)] = idle
    post.idle_at_last_move[Int(visitor.side)] = visitor.idle

    // The next rung may have left its offer for the one that has just gone.
    if @is_meeting(side) { @leave_offer(side, edit post, idle) }
  }

  post.settled = Settlement { visitor, swapped, gift }
  true
}

// Returns whether the rung at this end has swapped copies with the visitor.
inline fn Stretch.settle(edit self, side: Side, edit visitor: Visitor) -> Bool {
  proved require @is_meeting(side) and @seats[@end_at(side)].phase is :offered
  spec end = (old self).edge(side)
  spec far = beyond(end.rung, side)
  claim every run: Lockstep {
    if (old self).follows(run, []) and (old visitor).arrives(run, end.meeting, far) {
      @follows(run, [])
        and visitor.leaves(run, end.meeting, far)
        and result == run.swaps(end.meeting, min(end.rung, far))
    }
  }

  at = @end_at(side)
  own = @jobs[at].offer
  swapped = if side is :hotter {
    accepts_swap(own, visitor.offer)
  } else {
    accepts_swap(visitor.offer, own)
  }

  if swapped {
    swap(edit @jobs[at].specimen, edit visitor.specimen)
    swap(edit @seats[at].owner, edit visitor.owner)
    swap(edit @seats[at].heading, edit visitor.heading)
  }

  @seats[at].leave_meeting(edit @jobs[at], @schedule, side, swapped)
  swapped
}

fn Stretch.give_up(edit self, side: Side) -> Box<Gift> {
  proved require @seats.size > 1
  claim every run: Lockstep {
    if (old self).follows(run, []) {
      @follows(run, []) and follows(run, result.job, result.seat, is_done: false)
    }
  }

  at = @end_at(side)
  Box.of(Gift { job: @jobs.remove(at), seat: @seats.remove(at) })
}

fn Stretch.leave_offer(edit self, side: Side, edit post: Post, idle: Duration) {
  proved require @is_meeting(side)
  proved require @seats[@end_at(side)].phase is :offered
  spec end = (old self).edge(side)
  claim every run: Lockstep {
    if (old self).follows(run, []) {
      @follows(run, []) and post.waiting is some(left) and left.arrives(run, end.meeting, end.rung)
    }
  }

  at = @end_at(side)
  specimen = replace(edit @jobs[at].specimen, :away)
  (owner, heading) = (@seats[at].owner, @seats[at].heading)
  post.waiting = Visitor { side, offer: @jobs[at].offer, owner, heading, specimen, idle }
  @seats[at].phase = :posted
}

fn Stretch.collect(edit self, side: Side, edit post: Post) {
  proved require @is_meeting(side)
  proved require @seats[@end_at(side)].phase is :posted
  claim every run: Lockstep {
    if (old self).follows(run, []) and (old post).follows(run, side, (old self).edge(side)) {
      @follows(run, [])
    }
  }

  // What's settled may still be the meeting before, which the other thread has yet to collect.
  if post.settled?.visitor.side != side { return }

  Settlement { visitor, swapped, gift } = post.settled.take() else return
  at = @end_at(side)
  @seats[at].owner = visitor.owner
  @seats[at].heading = visitor.heading
  @jobs[at].specimen = take visitor.specimen
  @seats[at].leave_meeting(edit @jobs[at], @schedule, side, swapped)
  if take gift is some(given) {
    Gift { job, seat } = take given.value
    @adopt(side, job, seat)
  }
}

// Adds the rung that this end has just met.
fn Stretch.adopt(edit self, side: Side, take job: Job, take seat: Seat) {
  require job.rung == beyond(@jobs[@end_at(side)].rung, side) and job.rung < @rung_count
  require seat.round == @seats[@end_at(side)].round and seat.phase is (:ready | :finished)
  require agree(job, seat, @schedule)
  proved require not @seats[@end_at(side)].is_waiting()
  claim every run: Lockstep {
    if (old self).follows(run, []) and follows(run, job, seat, is_done: false) { @follows(run, []) }
  }

  place = if side is :colder { 0 } else { @seats.size }
  @jobs.insert(place, job)
  @seats.insert(place, seat)
}

fn beyond(rung: Size, side: Side) -> Int {
  if side is :colder { rung - 1 } else { rung + 1 }
}

// Whether nothing more can happen here until another thread settles a meeting.
pub fn Stretch.is_stuck(self) -> Bool {
  not @seats.any(seat => seat.phase is :ready) and not @is_finished()
}

pub fn Stretch.is_finished(self) -> Bool { @seats.all(seat => seat.phase is :finished) }

// Writes this stretch's part of a run's results.
pub fn Stretch.report(self, edit results: Results) {
  require @is_finished()
  claim every run: Lockstep {
    every rung in 0..@rung_count {
      is_own = 0 <= rung - @jobs[0].rung < @jobs.size
      if (if is_own {
        @follows(run, [])
      } else {
        run.ends_with(@schedule.rounds, rung, old results)
      }) {
        run.ends_with(@schedule.rounds, rung, results)
      }
    }
  }

  for at, job in @jobs {
    results.rows[job.rung] = @seats[at].row
    results.owners[job.rung] = @seats[at].owner
  }
}
