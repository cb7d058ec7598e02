// Round trips, from the coldest temperature to the hottest and back.

// Where a copy is bound. This goes with the copy when it swaps, so the two ends of the ladder share
// nothing, and neither waits for the other.
pub type Heading =
  | nowhere  // It hasn't run at the coldest temperature yet.
  | hottest
  | coldest

// The copy has run a measured round at this rung. Returns true if that ends a round trip.
pub inline fn Heading.pass(edit self, rung: Size, rung_count: Size) -> Bool {
  if rung == 0 { return replace(edit self, :hottest) is :coldest }
  if rung == rung_count - 1 and self is :hottest { self = :coldest }
  false
}
