expect Temperatures.read("400,612.5,900")?.text() == "400.0,612.5,900.0"
expect Temperatures.read("1,1.1,999999.9,1000000.0")?.text() == "1.0,1.1,999999.9,1000000.0"
expect Temperatures.read("007,0000000000000000000000008.5")?.text() == "7.0,8.5"

test "a ladder has two or more temperatures, which strictly rise" {
  text = each("", ",", "400", "400,", ",400,500", "400,,500", "500,400", "400,400.0", "1,3,2")
  expect Temperatures.read(text) is none
}

test "a kelvin is from 1 to 1,000,000" {
  text = each("0", "0.9", "1000000.1", "1000001", "9223372036854775807", "18446744073709552016")
  expect read_kelvin(text) is none
}

test "a kelvin is in digits, with at most one decimal place" {
  for text in ["400.", ".5", "400.50", "400.05", "4.0.0", "400.x", "+400", "-400", "4e2", "4_00"] {
    expect read_kelvin(text) is none
  }

  expect read_kelvin(each(" 400", "400 ", "400K", "0x10", "NaN", "４００")) is none
}

test "even swap rates leave a ladder as it is" {
  rate: Percent = each(0, 37.5, 100)
  expect suggest([1, 2.5, 1_000_000], [rate, rate]).text() == "1.0,2.5,1000000.0"
}

// By hand: the lengths are 88, 1 and 1, so the points are 30 apart.
test "temperatures crowd into a gap with few swaps" {
  expect suggest([100, 188, 300, 400], [13, 100, 100]).text() == "100.0,130.0,160.0,400.0"
}

// The middle point is three quarters of the way along the first gap, at 1.45.
expect suggest([1, 1.6, 2], [99, 100]).text() == "1.0,1.5,2.0"

test "a suggestion drops repeated temperatures, even at the ends" {
  expect suggest([1, 1, 1.1, 2, 2], [50, 50, 50, 50]).text() == "1.0,1.1,2.0"
}

// This places each point by itself, and works in tenths.
fn plain_suggestion(kelvins: [Int], rates: [Int]) -> List<Int> {
  gaps = rates.size
  starts = List.filled_by(gaps + 1, at => rates[..at].sum(rate => 1010 - rate))
  var points = List<Int>()
  for point in 0..=gaps {
    at = starts[..gaps].count(start => start * gaps <= point * starts[gaps]) - 1
    (part, whole) = (point * starts[gaps] - starts[at] * gaps, (starts[at + 1] - starts[at]) * gaps)
    weighted = kelvins[at] * (whole - part) + kelvins[at + 1] * part
    points.push_unique((2 * weighted + whole) / (2 * whole))
  }

  points
}

test "a suggestion matches a plain version's, and --ladder takes it" (
  first_rate: Percent,
  more: List<(Kelvin, Percent)>,
) {
  var kelvins: List<Kelvin> = [500, 500.3], rates: List<Percent> = [first_rate]
  for (kelvin, rate) in more {
    kelvins.push(kelvin)
    rates.push(rate)
  }

  kelvins.sort()
  next = suggest(kelvins, rates)
  expect next.kelvins.map(kelvin => kelvin.units)
    == plain_suggestion(kelvins.map(kelvin => kelvin.units), rates.map(rate => rate.units))
  expect Temperatures.read(next.text()) == next
}
