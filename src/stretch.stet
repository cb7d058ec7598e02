// A run of neighboring rungs that one thread keeps, with their copies and their rows.
//
// The rules are the Ladder's: each rung counts its own rounds, the first to reach a meeting leaves
// its offer, and the second settles it. But most meetings are inside a stretch, and need no lock.
// Only one across its border goes through a Post, which the two threads share.
import ./engine { Engine, Job, Specimen }
import ./exchange { Plan, Results, Row }
import ./ladder { partner_of }
import ./thermal { Offer, accepts_swap }

pub type Side = colder | hotter

type Phase =
  | ready
  | offered
  | posted  // Its copy is waiting at a border's Post.
  | finished

data Seat { owner: Size, round: Size = 0, phase: Phase = :ready, row: Row = Row {} }

pub type Stretch {
  pub jobs: List<Job>,  // by rung, from the coldest. Each is run again in every round.
  seats: List<Seat>,    // in the same order
  rung_count: Size,     // of the whole ladder
  warm_up: Size,
  rounds: Size,
}

// A copy at a Post. `idle` is how long its thread has had nothing to do, in the whole run.
pub type Visitor { side: Side, offer: Offer, owner: Size, specimen: Specimen, idle: Duration }

// A rung that changes threads.
type Gift = Box<(Job, Seat)>

pub type Post {
  waiting: Visitor? = none,
  settled: (Visitor, Bool, Gift?)? = none,  // whether it swapped, and a rung to take home
  balance: Duration = 0s,  // how much more idle the colder thread was, when the border last moved
}

// A thread that has been idle this much longer than its neighbor is given one of its rungs.
const patience = 10us

pub fn Stretch.new(plan: Plan, engine: Engine, first: Size, end: Size) -> Stretch {
  require first < end

  var jobs = List<Job>(), seats = List<Seat>()
  for rung in first..end {
    jobs.push(Job.new(rung, plan.kelvins[rung], engine.new_copy(plan, rung), plan.warm_up == 0))
    seats.push(Seat { owner: rung })
  }

  Stretch { jobs, seats, rung_count: plan.kelvins.size, warm_up: plan.warm_up, rounds: plan.rounds }
}

pub fn Post.new() -> Post { Post {} }

// Lists the jobs that can be run now, by their places in `jobs`.
pub fn Stretch.list_ready(self, edit ready: List<Size>) {
  ready.clear()
  for at, seat in @seats {
    if seat.phase is :ready { ready.push(at) }
  }
}

// The job at this place has been run.
pub inline fn Stretch.arrive(edit self, at: Size) {
  require @seats[at].phase is :ready

  (rung, round) = (@jobs[at].rung, @seats[at].round)
  if @jobs[at].is_measured {
    @seats[at].row.tally.add(@jobs[at].offer.energy, @jobs[at].order)
  }

  partner = partner_of(rung, round)
  if not (0 <= partner < @rung_count) { return @advance(at) }

  other = at + partner - rung
  if 0 <= other < @seats.size and @seats[other].round == round and @seats[other].phase is :offered {
    @meet(min(at, other))
  } else {
    @seats[at].phase = :offered
  }
}

inline fn Stretch.meet(edit self, colder: Size) {
  hotter = colder + 1
  swapped = accepts_swap(@jobs[colder].offer, @jobs[hotter].offer)
  if swapped {
    @jobs.edit_two(colder, hotter, (a, b) => swap(edit a.specimen, edit b.specimen))
    (@seats[colder].owner, @seats[hotter].owner) = (@seats[hotter].owner, @seats[colder].owner)
  }

  @leave_meeting(colder, :hotter, swapped)
  @leave_meeting(hotter, :colder, swapped)
}

// `partner` is the side that the other rung is on.
inline fn Stretch.leave_meeting(edit self, at: Size, partner: Side, swapped: Bool) {
  if partner is :hotter and @jobs[at].is_measured {
    @seats[at].row.meetings += 1
    @seats[at].row.swaps += Int(swapped)
  }

  @advance(at)
}

inline fn Stretch.advance(edit self, at: Size) {
  edit seat = @seats[at]
  seat.round += 1
  seat.phase = if seat.round == @rounds { :finished } else { :ready }
  @jobs[at].is_measured = seat.round >= @warm_up
}

pub fn Stretch.end_at(self, side: Side) -> Size {
  if side is :colder { 0 } else { @seats.size - 1 }
}

// Whether the rung at this end has reached a meeting across the border, and hasn't left it yet.
pub fn Stretch.is_meeting(self, side: Side) -> Bool {
  at = @end_at(side)
  rung = @jobs[at].rung
  @seats[at].phase is (:offered | :posted)
    and (partner_of(rung, @seats[at].round) > rung) == (side is :hotter)
}

// Takes a meeting across the border as far as it can go. Returns true if that settled it for the
// other thread.
pub fn Stretch.visit(edit self, side: Side, edit post: Post, idle: Duration) -> Bool {
  require @is_meeting(side)

  at = @end_at(side)
  if @seats[at].phase is :posted {
    @collect(side, edit post)
    return false
  }

  var visitor = post.waiting.take() else {
    @leave_offer(side, edit post, idle)
    return false
  }

  own = @jobs[at].offer
  swapped = if side is :hotter {
    accepts_swap(own, visitor.offer)
  } else {
    accepts_swap(visitor.offer, own)
  }

  if swapped {
    swap(edit @jobs[at].specimen, edit visitor.specimen)
    swap(edit @seats[at].owner, edit visitor.owner)
  }

  @leave_meeting(at, side, swapped)

  var gift: Gift? = none
  balance = if side is :hotter { idle - visitor.idle } else { visitor.idle - idle }
  hunger = if side is :hotter { post.balance - balance } else { balance - post.balance }
  if hunger > patience and @seats.size > 1 {
    gift = Box.of((@jobs.remove(at), @seats.remove(at)))
    post.balance = balance

    // The next rung may have left its offer for the one that has just gone.
    if @is_meeting(side) { @leave_offer(side, edit post, idle) }
  }

  post.settled = (visitor, swapped, gift)
  true
}

fn Stretch.leave_offer(edit self, side: Side, edit post: Post, idle: Duration) {
  at = @end_at(side)
  specimen = replace(edit @jobs[at].specimen, :away)
  post.waiting = Visitor { side, offer: @jobs[at].offer, owner: @seats[at].owner, specimen, idle }
  @seats[at].phase = :posted
}

fn Stretch.collect(edit self, side: Side, edit post: Post) {
  // What's settled may still be the meeting before, which the other thread has yet to collect.
  if post.settled?.0.side != side { return }

  (visitor, swapped, gift) = post.settled.take() else return
  at = @end_at(side)
  @seats[at].owner = visitor.owner
  @jobs[at].specimen = take visitor.specimen
  @leave_meeting(at, side, swapped)
  if take gift is some(rung) {
    (job, seat) = take rung.value
    beyond = at + Int(side is :hotter)
    @jobs.insert(beyond, job)
    @seats.insert(beyond, seat)
  }
}

// Whether nothing more can happen here until another thread settles a meeting.
pub fn Stretch.is_stuck(self) -> Bool {
  not @seats.any(seat => seat.phase is :ready) and not @is_finished()
}

pub fn Stretch.is_finished(self) -> Bool { @seats.all(seat => seat.phase is :finished) }

// Writes this stretch's part of a run's results.
pub fn Stretch.report(self, edit results: Results) {
  require @is_finished()

  for at, job in @jobs {
    results.rows[job.rung] = @seats[at].row
    results.owners[job.rung] = @seats[at].owner
  }
}

pub fn Stretch.would_stagger(self, mode: Int) -> Bool {
  ready = @seats.count(seat => seat.phase is :ready)
  @seats.any(seat => seat.phase is :posted) and ready * 100 < mode * @seats.size
}
