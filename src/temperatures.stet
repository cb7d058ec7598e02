// A ladder's temperatures as a person writes them, such as 400,612.5,900.
part proofs/temperatures

pub const max_kelvin = 1_000_000
pub const max_count = 10_000  // of a run's temperatures

pub type Tenths = Decimal(1)
pub type Kelvin = Tenths where 1 <= it <= max_kelvin
pub type Percent = Tenths where 0 <= it <= 100

// Just the ladders that --ladder takes.
pub type Temperatures { pub readonly kelvins: List<Kelvin> }
  claim 2 <= @kelvins.size <= max_count
  claim every at in 1..@kelvins.size { @kelvins[at - 1] < @kelvins[at] }

pub Temperatures is Shown, FromText {
  misfit = "must be 2 to 10000 rising kelvins, from 1 to 1000000 with at most one decimal place, such as 400,612.5,900"

  fn text(self) -> Text { @kelvins.map(kelvin => kelvin.text()).join(",") }

  fn read(text: Str) -> Temperatures? {
    claim every ladder: Temperatures {
      if spells(text.parts(','), ladder.kelvins) { result?.kelvins == ladder.kelvins }
    }

    var kelvins = List<Kelvin>()
    for at, item in text.split(',').list() {
      invariant every ladder: Temperatures {
        if spells(text.parts(','), ladder.kelvins) { kelvins == ladder.kelvins[..at] }
      }

      kelvin = try read_kelvin(item)
      if kelvins.last() is some(colder) and colder >= kelvin { return none }
      kelvins.push(kelvin)
    }

    if 2 <= kelvins.size <= max_count { Temperatures { kelvins } } else { none }
  }
}

// --ladder takes any ladder that's printed, and gets the same temperatures from it.
pub proof fn reads_back(ladder: Temperatures) {
  claim Temperatures.read(ladder.text())?.kelvins == ladder.kelvins
}

// Linux takes an argument of under 128 KB.
pub proof fn can_be_pasted(ladder: Temperatures) {
  claim ladder.text().size < 128 * 1024

  items = ladder.kelvins.map(kelvin => kelvin.text())
  prove every at in 0..items.size { items[at].size <= 9 } by { is_short(ladder.kelvins[at]) }
  joined_is_short(items)
}

// `Tenths.read` would also take +400, 4e2, 400. and 400.50.
fn read_kelvin(text: Str) -> Kelvin? {
  claim every kelvin: Kelvin {
    if text == fixed_point_text(kelvin.units, 1) { result == kelvin }
  }

  (before, after) = text.cut('.')
  place = after else "0"
  whole = try before.parse_digits(10)
  if place.size != 1 or whole > max_kelvin { return none }
  Kelvin.of(Tenths.units(10 * whole + try place.parse_digits(10)))
}

// The ladder to try after a run, which crowds the temperatures where swaps were rare. `swap_rates`
// has one for each gap. Close neighbors can print alike, so `kelvins` may have repeats.
pub fn suggest(kelvins: [Kelvin], swap_rates: [Percent]) -> Temperatures {
  require kelvins.size == swap_rates.size + 1 <= max_count
  require kelvins.is_sorted() and kelvins[0] < kelvins[swap_rates.size]
  claim result.kelvins.first() == kelvins.first() and result.kelvins.last() == kelvins.last()

  // Lengths are multiplied by the number of gaps, to make the step between points a whole number.
  gaps = swap_rates.size
  step = swap_rates.sum(rate => gap_length(rate))
  var points = List<Kelvin>(), along = 0
  for at, rate in swap_rates {
    invariant along >= 0 and are_placed(points, kelvins[0], kelvins[at], along)
    invariant along < step and points.size * step == length_of(swap_rates[..at]) * gaps + along

    length = gap_length(rate) * gaps
    while along < length {
      invariant along >= 0
        and are_placed(
          points,
          kelvins[0],
          between(kelvins[at], kelvins[at + 1], min(along, length), length),
          along,
        )
      invariant along < length + step
        and points.size * step == length_of(swap_rates[..at]) * gaps + along

      points.push(between(kelvins[at], kelvins[at + 1], along, length))
      along += step
    }

    along -= length
  }

  prove points.size <= gaps
  points.push(kelvins[gaps])
  points.dedup()
  Temperatures { kelvins: points }
}

fn gap_length(swap_rate: Percent) -> Int { (101 - swap_rate).units }

fn between(colder: Kelvin, hotter: Kelvin, along: Int, length: Int) -> Kelvin {
  rise = (hotter - colder).mul_div(along, length, :half_up) else panic("a point is within its gap")
  colder + rise
}
