import ./models { pt3co }
import ./order { Order }

// By hand: the variance is 160^2, and 25,600 / (0.0861733 * 500)^2 / 32 is 0.43.
test "the table is per atom, and the hottest row has no swap rate" {
  plan = Plan {
    alloy: pt3co(2),
    kelvins: [500.0, 1000.0],
    warm_up: 1,
    rounds: 3,
    sweeps: 1,
    seed: 9,
  }

  var cold = Row { ..Row.new(2), meetings: 8, swaps: 1 }, hot = Row.new(2)
  cold.series.add(-3200, Order { short_range: -0.3, long_range: 1.0 })
  cold.series.add(-3520, Order { short_range: -0.2, long_range: 0.5 })
  hot.series.add(-1600, Order { short_range: 0.01, long_range: 0.1 })
  expect results_text(plan, Results { rows: [cold, hot], owners: [1, 0] }) == """
    24 Pt, 8 Co on an fcc lattice, seed 9
    3 rounds of 1 sweep, with 1 of them to warm up

    kelvin  meV/atom  Cv/k  swaps   short   long  ordering
     500.0   -105.00  0.43  12.5%  -0.250  0.750  ###############
    1000.0    -50.00  0.00      -   0.010  0.100  ##

    """
}

expect timing_text(Timing { threads: 4, elapsed: 2s, busy: 6s }) == "4 threads, 2.00 s, idle 25.0%"
