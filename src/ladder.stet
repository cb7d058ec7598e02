// Who owns each temperature, and how neighbors meet to trade.
//
// The ladder has a rung for each temperature, from the coldest up. Each rung counts its own rounds,
// so there's no barrier. In a round its owner runs, and then meets the owner of the rung above or
// below, by turns. Whichever of the two arrives first leaves an offer, and the second settles it.
import ./thermal { Offer, accepts_swap }

pub type Phase = ready | running | offered(Offer) | finished

pub data Rung {
  owner: Size,  // a copy's number
  round: Size = 0,
  phase: Phase = :ready,
}

pub type Ladder { pub readonly rungs: List<Rung>, pub readonly rounds: Size }

// The outcome of a meeting between the rungs `colder` and `colder + 1`.
pub data Meeting { colder: Size, swapped: Bool }

pub fn Ladder.new(rung_count: Size, rounds: Size) -> Ladder {
  require rounds >= 1

  Ladder { rungs: List.filled_by(rung_count, owner => Rung { owner }), rounds }
}

// Starts the ready rung that's furthest behind, since that's the one that others will wait for.
pub fn Ladder.start_next(edit self) -> Size? {
  var next: Size? = none, earliest = @rounds
  for at, rung in @rungs {
    if rung.phase is :ready and rung.round < earliest { (next, earliest) = (at, rung.round) }
  }

  @rungs[try next].phase = :running
  next
}

// The owner of rung `at` has finished running. Returns none if it has left its offer for its
// partner, or has no partner in this round.
pub fn Ladder.arrive(edit self, at: Size, offer: Offer) -> Meeting? {
  require at < @rungs.size and @rungs[at].phase is :running

  partner = partner_of(at, @rungs[at].round)
  if not (0 <= partner < @rungs.size) {
    @rungs[at].advance(@rounds)
    return none
  }

  // A partner that's a round behind may have an offer out too, but that's for its other neighbor.
  if @rungs[partner].round == @rungs[at].round and @rungs[partner].phase is :offered(waiting) {
    swapped = if at < partner { accepts_swap(offer, waiting) } else { accepts_swap(waiting, offer) }
    if swapped {
      (@rungs[at].owner, @rungs[partner].owner) = (@rungs[partner].owner, @rungs[at].owner)
    }

    @rungs[at].advance(@rounds)
    @rungs[partner].advance(@rounds)
    return Meeting { colder: min(at, partner), swapped }
  }

  @rungs[at].phase = :offered(offer)
  none
}

pub fn Ladder.is_finished(self) -> Bool { @rungs.all(rung => rung.phase is :finished) }

// Even rounds pair 0 with 1, 2 with 3 and so on, and odd rounds pair 1 with 2. At either end, the
// result may be off the ladder.
fn partner_of(at: Size, round: Size) -> Int {
  if at % 2 == round % 2 { at + 1 } else { at - 1 }
}

fn Rung.advance(edit self, rounds: Size) {
  @round += 1
  @phase = if @round == rounds { :finished } else { :ready }
}
