// All the threads' stretches and posts as one value, so that rules can be proved of the whole
// ladder.
//
// A thread only touches its own stretch, and a post under its lock. So whatever the threads do at
// once, it's as if they had called these methods in some order. Only proofs and tests use this.
part of stretch

pub type Interleaving {
  stretches: List<Stretch>,  // by thread
  posts: List<Post>,         // by border
  rung_count: Size,
  schedule: Schedule,
}
  claim @stretches.size == @posts.size + 1
  claim every stretch in @stretches {
    stretch.rung_count == @rung_count and stretch.schedule == @schedule
  }

  // The stretches cover the ladder with no gap and no overlap, apart from rungs changing threads.
  claim @stretches[0].edge(:colder).rung == 0
  claim @stretches[@posts.size].edge(:hotter).rung == @rung_count - 1
  claim every border, post in @posts {
    post.joins(@stretches[border].edge(:hotter), @stretches[border + 1].edge(:colder), @schedule)
  }

  // Each copy is in exactly one place: at a rung, or at a Post in the place of one.
  claim every owner: Size {
    @stretches.sum(stretch => stretch.count_of(owner)) + @posts.sum(post => post.count_of(owner))
      == Int(owner < @rung_count)
  }

// What a Post needs to know of the rung at one end of a stretch.
spec data Edge {
  rung: Int,
  meeting: Int,  // the round of its next meeting across the border
  is_posted: Bool,
}

spec fn Stretch.edge(self, side: Side) -> Edge {
  (rung, seat) = (@jobs[@end_at(side)].rung, @seats[@end_at(side)])
  meeting = next_meeting(if side is :colder { rung + 1 } else { rung }, seat.round)
  Edge { rung, meeting, is_posted: seat.phase is :posted and seat.round == meeting }
}

// A rung has one copy at the Post if it's posted, and otherwise none. Once each side has collected
// what's settled for it, the two ends are neighbors, and agree on their next meeting.
spec fn Post.joins(self, colder: Edge, hotter: Edge, schedule: Schedule) -> Bool {
  (below, above) = (@collected(:hotter, colder), @collected(:colder, hotter))
  @visitors_from(:hotter) == Int(colder.is_posted)
    and @visitors_from(:colder) == Int(hotter.is_posted)
    and below.rung + 1 == above.rung
    and below.meeting == above.meeting
    and if @settled is some(settled) and settled.gift is some(gift) {
      end = if settled.visitor.side is :hotter { colder } else { hotter }
      gift.job.rung == @collected(settled.visitor.side, end).rung
        and gift.seat.round == end.meeting + 1
        and not gift.seat.is_waiting()
        and agree(gift.job, gift.seat, schedule)
    }
}

spec fn Stretch.is_joined(self, side: Side, post: Post, far: Edge) -> Bool {
  match side {
    :colder => post.joins(far, @edge(side), @schedule)
    :hotter => post.joins(@edge(side), far, @schedule)
  }
}

// The ends of the whole ladder have no Post, so only their rungs matter.
spec fn Stretch.keeps_edge(self, before: Stretch, side: Side) -> Bool {
  last = if side is :colder { 0 } else { @rung_count - 1 }
  @edge(side) == before.edge(side) or @edge(side).rung == before.edge(side).rung == last
}

spec fn Post.visitors_from(self, side: Side) -> Int {
  Int(@waiting?.side == side) + Int(@settled?.visitor.side == side)
}

spec fn Post.collected(self, side: Side, end: Edge) -> Edge {
  settled = @settled else return end
  if settled.visitor.side != side { return end }
  if settled.gift is none {
    return Edge { rung: end.rung, meeting: end.meeting + 2, is_posted: false }
  }

  rung = if side is :colder { end.rung - 1 } else { end.rung + 1 }
  Edge { rung, meeting: end.meeting + 1, is_posted: false }
}

// How many times a copy is here.
spec fn Stretch.count_of(self, owner: Int) -> Int {
  @seats.count(seat => seat.phase is not :posted and seat.owner == owner)
}

spec fn Post.count_of(self, owner: Int) -> Int {
  Int(@waiting is some(visitor) and visitor.owner == owner)
    + Int(@settled is some(settled) and settled.visitor.owner == owner)
    + Int(@settled is some(settled) and settled.gift is some(gift) and gift.seat.owner == owner)
}

// Each rung is as it would be at the same point of its own round in lockstep. `done` lists the jobs
// that have been run, and are still to be handed in.
spec fn Stretch.follows(self, run: Lockstep, done: [Size]) -> Bool {
  @fits(run) and every at, job in @jobs { follows(run, job, @seats[at], is_done: done.has(at)) }
}

spec fn Stretch.fits(self, run: Lockstep) -> Bool {
  run.copies.size == @rung_count and run.warm_up == @schedule.warm_up
}

spec fn follows(run: Lockstep, job: Job, seat: Seat, is_done: Bool) -> Bool {
  run.has_kelvin(job)
    and run.has_row(seat.round, job.rung, seat.is_waiting(), seat.row)
    and if seat.phase is not :posted {
      seat.owner == run.owner(seat.round, job.rung)
        and run.has_heading(seat.round, job.rung, seat.is_waiting(), seat.heading)
        and if is_done or seat.phase is :offered {
          run.has_run(seat.round, job)
        } else {
          run.hands_out(seat.round, job)
        }
    }
}

spec fn has_arrived(run: Lockstep, job: Job, seat: Seat) -> Bool {
  follows(run, job, Seat { ..seat, phase: :offered }, is_done: true)
}

// The same, for what a Post has from the rung on one side.
spec fn Post.follows(self, run: Lockstep, side: Side, end: Edge) -> Bool {
  (if @waiting is some(visitor) and visitor.side == side {
    visitor.arrives(run, end.meeting, end.rung)
  })
    and if @settled is some(settled) and settled.visitor.side == side {
      settled.visitor.leaves(run, end.meeting, end.rung)
        and (side is :colder or settled.swapped == run.swaps(end.meeting, end.rung))
        and if settled.gift is some(gift) { follows(run, gift.job, gift.seat, is_done: false) }
    }
}

spec fn Visitor.arrives(self, run: Lockstep, round: Int, rung: Int) -> Bool {
  @owner == run.owner(round, rung)
    and run.has_heading(round, rung, true, @heading)
    and run.gives(round, rung, @specimen, @offer)
}

spec fn Visitor.leaves(self, run: Lockstep, round: Int, rung: Int) -> Bool {
  @owner == run.owner(round + 1, rung)
    and @heading == run.heading(round + 1, rung)
    and identical(run.specimen(round + 1, rung), some(@specimen))
}

spec fn Stretch.follows_with(self, run: Lockstep, side: Side, post: Post, far: Edge) -> Bool {
  @follows(run, [])
    and post.follows(run, side, @edge(side))
    and post.follows(run, if side is :colder { :hotter } else { :colder }, far)
}

spec fn Interleaving.follows(self, run: Lockstep) -> Bool { @follows_in_pass(run, 0, []) }

// `done` is for one thread's jobs. No other thread can tell while those are run or handed in.
spec fn Interleaving.follows_in_pass(self, run: Lockstep, thread: Int, done: [Size]) -> Bool {
  (every number, stretch in @stretches {
    stretch.follows(run, if number == thread { done } else { [] })
  })
    and every border, post in @posts {
      post.follows(run, :hotter, @stretches[border].edge(:hotter))
        and post.follows(run, :colder, @stretches[border + 1].edge(:colder))
    }
}

pub fn Interleaving.new(plan: Plan, engine: Engine, threads: Size) -> Interleaving {
  require 1 <= threads <= plan.kelvins.size
  claim every run: Lockstep {
    if run.starts(plan, engine) { result.follows(run) }
  }

  var stretches = List<Stretch>()
  for thread in 0..threads {
    invariant stretches.size == thread
    invariant every done, stretch in stretches { stretch.is_new(plan, done, threads) }
    invariant every owner: Size {
      stretches.sum(stretch => stretch.count_of(owner))
        == Int(owner < first_rung(plan, thread, threads))
    }

    stretches.push(Stretch.of_thread(plan, engine, thread, threads))
  }

  Interleaving {
    stretches,
    posts: List.filled_by(threads - 1, _ => Post.new()),
    rung_count: plan.kelvins.size,
    schedule: Schedule.of(plan),
  }
}

spec fn first_rung(plan: Plan, thread: Int, threads: Int) -> Int {
  plan.kelvins.size * thread / max(threads, 1)
}

spec fn Stretch.is_new(self, plan: Plan, thread: Int, threads: Int) -> Bool {
  (first, end) = (first_rung(plan, thread, threads), first_rung(plan, thread + 1, threads))
  @rung_count == plan.kelvins.size
    and @schedule == Schedule.of(plan)
    and @edge(:colder) == Edge { rung: first, meeting: (first + 1) % 2, is_posted: false }
    and @edge(:hotter) == Edge { rung: end - 1, meeting: (end + 1) % 2, is_posted: false }
}

pub fn Interleaving.run(
  edit self,
  thread: Size,
  plan: Plan,
  engine: Engine,
  edit scratch: Scratch,
  ready: [Size],
) {
  claim every run: Lockstep {
    stretch = @stretches[thread]
    if (old self).follows(run)
        and stretch.are_ready(ready)
        and every at in ready { run.has_run(stretch.seats[at].round, stretch.jobs[at]) } {
      @follows_in_pass(run, thread, ready)
    }
  }

  @stretches[thread].run(plan, engine, edit scratch, ready)
}

pub fn Interleaving.hand_in(edit self, thread: Size, done: [Size]) {
  claim every run: Lockstep {
    if (old self).follows_in_pass(run, thread, done)
        and (old @stretches)[thread].are_ready(done)
        and done.all_distinct(at => at) {
      @follows(run)
    }
  }

  @stretches[thread].hand_in(done)
}

pub fn Interleaving.visit(edit self, thread: Size, side: Side, idle: Duration) {
  claim every run: Lockstep {
    if (old self).follows(run) { @follows(run) }
  }

  spec border = border_of(thread, side)
  prove every run: Lockstep {
    if @follows(run) and 0 <= border < @posts.size {
      far = if side is :colder {
        @stretches[border].edge(:hotter)
      } else {
        @stretches[border + 1].edge(:colder)
      }

      @stretches[thread].is_joined(side, @posts[border], far)
        and @stretches[thread].follows_with(run, side, @posts[border], far)
    }
  }

  _ = @stretches[thread].visit(side, edit @posts[border_of(thread, side)], idle)
}

pub fn Interleaving.results(self) -> Results {
  claim every run: Lockstep {
    if @follows(run) {
      result.rows.size == run.copies.size
        and every rung in 0..@rung_count { run.ends_with(@schedule.rounds, rung, result) }
    }
  }

  var results = Results.blank(@rung_count)
  for thread, stretch in @stretches {
    invariant thread == 0 or @stretches[thread - 1].is_finished()
    invariant every run: Lockstep {
      if @follows(run) and thread > 0 {
        every rung in 0..@stretches[thread - 1].edge(:hotter).rung + 1 {
          run.ends_with(@schedule.rounds, rung, results)
        }
      }
    }

    stretch.report(edit results)
  }

  results
}

// Whether a thread has a job to run, a copy to take to a Post, or one to collect from it.
spec fn Interleaving.can_go_on(self, thread: Int) -> Bool {
  stretch = @stretches.get(thread) else return false
  (any seat in stretch.seats { seat.phase is :ready })
    or (@posts.get(thread - 1) is some(post) and stretch.has_business(:colder, post))
    or (@posts.get(thread) is some(post) and stretch.has_business(:hotter, post))
}

spec fn Stretch.has_business(self, side: Side, post: Post) -> Bool {
  @is_meeting(side)
    and (@seats[@end_at(side)].phase is :offered or post.settled?.visitor.side == side)
}

// Stretches can't deadlock: while any rung is unfinished, some thread can go on.
pub proof fn never_deadlocks(all: Interleaving, thread: Int, at: Int) {
  require 0 <= thread < all.stretches.size and 0 <= at < all.stretches[thread].seats.size
  require all.stretches[thread].seats[at].phase is not :finished
  claim any able in 0..all.stretches.size { all.can_go_on(able) }
  decreases (
    all.stretches[thread].seats[at].round,
    Int(all.stretches[thread].seats[at].is_waiting()),
  )

  // A waiting copy's partner is further behind, or else isn't waiting, so the chain has an end.
  stretch = all.stretches[thread]
  rung = stretch.jobs[at].rung
  partner = at + partner_of(rung, stretch.seats[at].round) - rung
  if all.can_go_on(thread) { return }
  if partner < 0 {
    if not all.can_go_on(thread - 1) {
      never_deadlocks(all, thread - 1, all.stretches[thread - 1].seats.size - 1)
    }
  } else if partner == stretch.seats.size {
    if not all.can_go_on(thread + 1) { never_deadlocks(all, thread + 1, 0) }
  } else {
    never_deadlocks(all, thread, partner)
  }
}
