// A suggested ladder rises, and a printed one reads back.
part of temperatures

// The points so far start at the coldest, never fall, and don't pass `limit`.
spec fn are_placed(points: [Kelvin], coldest: Kelvin, limit: Kelvin, along: Int) -> Bool {
  (if points.size == 0 { along == 0 and limit == coldest } else { points[0] == coldest })
    and (every at in 1..points.size { points[at - 1] <= points[at] })
    and every point in points { point <= limit }
}

spec fn spells(items: [[u8]], kelvins: [Kelvin]) -> Bool {
  items.size == kelvins.size
    and every at, kelvin in kelvins { items[at] == fixed_point_text(kelvin.units, 1) }
}

spec fn length_of(swap_rates: [Percent]) -> Int { swap_rates.sum(rate => gap_length(rate)) }

proof fn is_short(kelvin: Kelvin) { claim kelvin.text().size <= 9 }

proof fn joined_is_short(items: [Text]) {
  require every item in items { item.size <= 9 }
  claim items.join(",").size <= 10 * items.size
  decreases items.size

  if items.size > 0 { joined_is_short(items[..items.size - 1]) }
}
