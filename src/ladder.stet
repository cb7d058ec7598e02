// Who owns each temperature, and how neighbors meet to trade.
//
// The ladder has a rung for each temperature, from the coldest up. Each rung counts its own rounds,
// so there's no barrier. In a round its owner runs, and then meets the owner of the rung above or
// below, by turns. Whichever of the two arrives first leaves an offer, and the second settles it.
import ./thermal { Offer, accepts_swap }

pub type Phase = ready | running | offered(Offer) | finished

pub data Rung {
  owner: Size,  // a copy's number
  round: Size = 0,
  phase: Phase = :ready,
}

pub type Ladder {
  pub readonly rungs: List<Rung>,
  pub readonly rounds: Size,

  // These save a search of a long ladder. No ready rung is behind `earliest`.
  after_last_start: Size = 0,
  earliest: Size = 0,
}
  // Every temperature has exactly one owner: each rung has a copy, and no copy has two rungs.
  claim every rung in @rungs { rung.owner < @rungs.size }
  claim every i in 0..@rungs.size {
    every j in 0..i { @rungs[i].owner != @rungs[j].owner }
  }

  // These are what `never_deadlocks` rests on.
  claim every rung in @rungs {
    rung.round <= @rounds and (rung.phase is :finished) == (rung.round == @rounds)
  }
  claim every at in 1..@rungs.size { are_in_step(at - 1, @rungs[at - 1], @rungs[at]) }
  claim every at, rung in @rungs {
    if rung.phase is :offered(_) { meets(@rungs, at, at - 1) or meets(@rungs, at, at + 1) }
  }

// Two neighbors agree on the round of their next meeting, and haven't both left an offer for it.
spec fn are_in_step(at: Int, colder: Rung, hotter: Rung) -> Bool {
  meeting = next_meeting(at, colder.round)
  meeting == next_meeting(at, hotter.round)
    and not (waits_in(colder, meeting) and waits_in(hotter, meeting))
}

// The first round, from this one on, in which this rung meets the next hotter.
pub spec fn next_meeting(colder: Int, round: Int) -> Int {
  if colder % 2 == round % 2 { round } else { round + 1 }
}

spec fn waits_in(rung: Rung, round: Int) -> Bool {
  rung.round == round and rung.phase is :offered(_)
}

// The outcome of a meeting between the rungs `colder` and `colder + 1`.
pub data Meeting { colder: Size, swapped: Bool }

pub fn Ladder.new(rung_count: Size, rounds: Size) -> Ladder {
  require rounds >= 1

  Ladder { rungs: List.filled_by(rung_count, owner => Rung { owner }), rounds }
}

// Starts the ready rung that's furthest behind, since that's the one that others will wait for.
pub fn Ladder.start_next(edit self) -> Size? {
  // A thread is turned away only if no copy is ready, and only a ready copy is started.
  claim (result is none) == every rung in old @rungs { rung.phase is not :ready }
  claim if result is some(at) {
    at < @rungs.size and (old @rungs)[at].phase is :ready and @rungs[at].phase is :running
  }

  claim @rungs.size == (old @rungs).size
  claim every at, rung in @rungs { rung.owner == (old @rungs)[at].owner }
  claim every at, rung in @rungs { result == at or identical(rung, (old @rungs)[at]) }

  guess = @after_last_start
  if guess < @rungs.size and @rungs[guess].phase is :ready and @rungs[guess].round <= @earliest {
    @rungs[guess].phase = :running
    @after_last_start += 1
    return guess
  }

  var next: Size? = none, earliest = @rounds
  for at, rung in @rungs {
    invariant if next is none {
      earliest == @rounds and every i in 0..at { @rungs[i].phase is not :ready }
    }

    if rung.phase is :ready and rung.round < earliest { (next, earliest) = (at, rung.round) }
  }

  chosen = try next
  @rungs[chosen].phase = :running
  (@after_last_start, @earliest) = (chosen + 1, earliest)
  next
}

// The owner of rung `at` has finished running. Returns none if it has left its offer for its
// partner, or has no partner in this round.
pub fn Ladder.arrive(edit self, at: Size, offer: Offer) -> Meeting? {
  require at < @rungs.size and @rungs[at].phase is :running

  // If a neighbor is waiting for this copy, and a swap gives the colder rung the lower energy, then
  // the two trade places, whichever of them arrived first.
  spec before = old @rungs
  claim @rungs.size == before.size
  claim if offer_for(before, at, at + 1) is some(hotter) and hotter.energy <= offer.energy {
    have_traded(before, @rungs, at)
  }

  claim if offer_for(before, at, at - 1) is some(colder) and offer.energy <= colder.energy {
    have_traded(before, @rungs, at - 1)
  }

  // If the partner has arrived, neither waits any longer. No other rung is touched.
  claim if @rungs[at].phase is :offered(left) { identical(left, offer) }
  claim every other in 0..@rungs.size {
    if offer_for(before, at, other) is not none {
      @rungs[at].phase is (:ready | :finished) and @rungs[other].phase is (:ready | :finished)
    } else {
      other == at or identical(@rungs[other], before[other])
    }
  }

  @earliest = min(@earliest, @rungs[at].round + 1)
  partner = partner_of(at, @rungs[at].round)
  if not (0 <= partner < @rungs.size) {
    @rungs[at].advance(@rounds)
    return none
  }

  // A partner that's a round behind may have an offer out too, but that's for its other neighbor.
  if @rungs[partner].round == @rungs[at].round and @rungs[partner].phase is :offered(waiting) {
    swapped = if at < partner { accepts_swap(offer, waiting) } else { accepts_swap(waiting, offer) }
    if swapped {
      (@rungs[at].owner, @rungs[partner].owner) = (@rungs[partner].owner, @rungs[at].owner)
    }

    @rungs[at].advance(@rounds)
    @rungs[partner].advance(@rounds)
    return Meeting { colder: min(at, partner), swapped }
  }

  @rungs[at].phase = :offered(offer)
  none
}

pub fn Ladder.is_finished(self) -> Bool { @rungs.all(rung => rung.phase is :finished) }

// Even rounds pair 0 with 1, 2 with 3 and so on, and odd rounds pair 1 with 2. At either end, the
// result may be off the ladder.
pub fn partner_of(at: Size, round: Size) -> Int {
  if at % 2 == round % 2 { at + 1 } else { at - 1 }
}

fn Rung.advance(edit self, rounds: Size) {
  @round += 1
  @phase = if @round == rounds { :finished } else { :ready }
}

// Whether rung `at` ends its current round by meeting rung `other`.
spec fn meets(rungs: [Rung], at: Int, other: Int) -> Bool {
  0 <= at < rungs.size
    and 0 <= other < rungs.size
    and (other == at + 1 or other == at - 1)
    and next_meeting(min(at, other), rungs[at].round) == rungs[at].round
}

// The offer that rung `other` has left for rung `at`.
spec fn offer_for(rungs: [Rung], at: Int, other: Int) -> Offer? {
  if not meets(rungs, at, other) or rungs[other].round != rungs[at].round { return none }
  if rungs[other].phase is :offered(offer) { offer } else { none }
}

spec fn have_traded(before: [Rung], after: [Rung], colder: Int) -> Bool {
  0 <= colder
    and colder + 1 < before.size
    and before.size == after.size
    and after[colder].owner == before[colder + 1].owner
    and after[colder + 1].owner == before[colder].owner
}

// The ladder can't deadlock: while any rung is unfinished, some copy is ready or running.
pub proof fn never_deadlocks(ladder: Ladder, at: Int) {
  require 0 <= at < ladder.rungs.size and ladder.rungs[at].phase is not :finished
  claim any rung in ladder.rungs { rung.phase is (:ready | :running) }
  decreases (ladder.rungs[at].round, Int(ladder.rungs[at].phase is :offered(_)))

  // A waiting copy's partner is further behind, or else isn't waiting, so the chain has an end.
  if ladder.rungs[at].phase is :offered(_) {
    never_deadlocks(ladder, if meets(ladder.rungs, at, at + 1) { at + 1 } else { at - 1 })
  }
}
