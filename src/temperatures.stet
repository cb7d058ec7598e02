// A ladder's temperatures as a person writes them, such as 400,612.5,900.

pub const max_kelvin = 1_000_000

pub type Tenths = Decimal(1)
pub type Kelvin = Tenths where 1 <= it <= max_kelvin
pub type Percent = Tenths where 0 <= it <= 100

// Just the ladders that --ladder takes.
pub type Temperatures { pub readonly kelvins: List<Kelvin> }
  claim @kelvins.size >= 2
  claim every at in 1..@kelvins.size { @kelvins[at - 1] < @kelvins[at] }

pub Temperatures is Shown, FromText {
  misfit = "must be two or more rising kelvins, from 1 to 1000000 with at most one decimal place, such as 400,612.5,900"

  fn text(self) -> Text { @kelvins.map(kelvin => kelvin.text()).join(",") }

  fn read(text: Str) -> Temperatures? {
    var kelvins = List<Kelvin>()
    for item in text.split(',') {
      kelvin = try read_kelvin(item)
      if kelvins.last() is some(colder) and colder >= kelvin { return none }
      kelvins.push(kelvin)
    }

    if kelvins.size >= 2 { Temperatures { kelvins } } else { none }
  }
}

// `Tenths.read` would also take +400, 4e2, 400. and 400.50.
fn read_kelvin(text: Str) -> Kelvin? {
  (before, after) = text.cut('.')
  place = after else "0"
  whole = try before.parse_digits(10)
  if place.size != 1 or whole > max_kelvin { return none }
  Kelvin.of(Tenths.units(10 * whole + try place.parse_digits(10)))
}
