// A suggested ladder rises, and a printed one reads back.
part of temperatures

// The points so far start at the coldest, never fall, and don't pass `limit`.
spec fn are_placed(points: [Kelvin], coldest: Kelvin, limit: Kelvin, along: Int) -> Bool {
  (if points.size == 0 { along == 0 and limit == coldest } else { points[0] == coldest })
    and (every at in 1..points.size { points[at - 1] <= points[at] })
    and every point in points { point <= limit }
}

spec fn spells(items: [[u8]], kelvins: [Kelvin]) -> Bool {
  items.size == kelvins.size
    and every at, kelvin in kelvins { items[at] == fixed_point_text(kelvin.units, 1) }
}
