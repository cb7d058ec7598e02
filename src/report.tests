import ./models { pt3co }
import ./order { Order }

// By hand: the variance is 160^2, and 25,600 / (0.0861733 * 500)^2 / 32 is 0.43.
test "the table is per atom, and the hottest row has no swap rate" {
  plan = Plan {
    alloy: pt3co(2),
    kelvins: [500.0, 1000.0],
    warm_up: 1,
    rounds: 3,
    sweeps: 1,
    seed: 9,
  }

  var cold = Row { ..Row.new(2), meetings: 8, swaps: 1 }, hot = Row.new(2)
  cold.series.add(-3200, Order { short_range: -0.3, long_range: 1.0 })
  cold.series.add(-3520, Order { short_range: -0.2, long_range: 0.5 })
  hot.series.add(-1600, Order { short_range: 0.01, long_range: 0.1 })
  expect results_text(plan, Results { rows: [cold, hot], owners: [1, 0] }) == """
    24 Pt, 8 Co on an fcc lattice, seed 9
    3 rounds of 1 sweep, with 1 of them to warm up

    kelvin  meV/atom  Cv/k  swaps   short   long  ordering
     500.0   -105.00  0.43  12.5%  -0.250  0.750  ###############
    1000.0    -50.00  0.00      -   0.010  0.100  ##

    """
}

expect timing_text(Timing { threads: 4, elapsed: 2s, busy: 6s }) == "4 threads, 2.00 s, idle 25.0%"

// Three copies, whose pairs each met 10,000 times.
fn check_lines(round_trips: Size, swaps: [Size; 2]) -> List<Text> {
  kelvins = [500.0, 707.25, 1000.0]
  plan = Plan { alloy: pt3co(2), kelvins, warm_up: 0, rounds: 10, sweeps: 1, seed: 1 }
  var rows = List.filled(3, Row.new(10))
  for edit row in rows {
    for _ in 0..10 {
      row.series.add(0, Order { short_range: 0.0, long_range: 0.0 })
    }
  }

  rows[0].round_trips = round_trips
  for at, count in swaps { (rows[at].meetings, rows[at].swaps) = (10_000, count) }
  check_text(plan, Results { rows, owners: [0, 1, 2] }).lines().map(line => "{line}")
}

fn warnings(round_trips: Size, swaps: [Size; 2]) -> List<Text> {
  check_lines(round_trips, swaps).filter(line => line.contains("warning"))
}

test "there's no warning with a trip for each copy, and swap rates that print as 20.0%" {
  expect warnings(round_trips: 3, swaps: [2000, 1996]) == ["no warnings"]
}

test "the warning on round trips comes first, and then those on swaps, from the coldest" {
  expect warnings(round_trips: 2, swaps: [1994, 0]) == [
    "warning: fewer round trips than copies",
    "warning: few swaps between 500.0 and 707.3",
    "warning: few swaps between 707.3 and 1000.0",
  ]
}

// By hand: the lengths are 88.6 and 51, and 69.8 / 88.6 of the way from 500 to 707.3 is 663.31.
// With 707.25 and 12.36%, it would be 663.247. As a float, 12.35 is just short, and prints as 12.3.
test "the next ladder comes from the numbers as they're printed" {
  (swaps, middle) = each((1236, "663.3"), (1235, "663.2"))
  expect check_lines(round_trips: 3, [swaps, 5000]).last() == "next: --ladder 500.0,{middle},1000.0"
}
