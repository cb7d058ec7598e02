// What --save prints and writes.
import server/scenarios { read_file, run_command, write_file }
import /src/alloy { Alloy }
import /src/main { expect_output, run_on_each_processor, with_tool }
import /src/models { energy_of_file, pt2coni, pt3co }

fn saved_file() -> Text { read_file("low.xyz") else panic("nothing was saved") }

test "--save only adds a line, which --check follows, and saves the same on any threads"
    with scenarios {
  with_tool(() => {
    // With 32 sweeps, three threads share one ladder.
    options = "--cells 2 --copies 4 --rounds 14 --sweeps {each(1, 32)}"
    table_text = run_command(options).stdout
    checks = run_command("{options} --check").stdout[table_text.size..]
    saving = run_on_each_processor("{options} --save low.xyz --threads 1").stdout
    expect saving.starts_with("{table_text}\nlowest: ")

    expect run_command("{options} --save other.xyz --check --threads 3").stdout == saving + checks
    expect read_file("other.xyz") == saved_file()
  })
}

test "--save /dev/stdout prints the arrangement after all the results" with scenarios {
  with_tool(() => {
    options = "--cells 2 --copies 3 --rounds 17 --sweeps 1 --check --seed 1"
    results = """
      24 Pt, 8 Co on an fcc lattice, seed 1
      17 rounds of 1 sweep, with 4 of them to warm up

      kelvin  meV/atom  Cv/k  swaps   short   long  ordering
       500.0   -177.40  0.39  28.6%  -0.314  0.573  ###########
       707.1   -169.90  0.31  50.0%  -0.259  0.627  #############
      1000.0   -160.38  0.13      -  -0.188  0.486  ##########

      lowest: -5,760 meV (-180.00 meV/atom), at 500.0 kelvin in round 8

      standard errors
      kelvin  meV/atom   Cv/k   short    long
       500.0     1.718  0.179  0.0127  0.0137
       707.1     1.972  0.113  0.0146  0.0462
      1000.0     1.659  0.026  0.0123  0.0480

      round trips: 0
      warning: fewer round trips than copies
      next: --ladder 500.0,676.5,1000.0

      """
    expect run_command("{options} --save low.xyz").stdout == results
    expect energy_of_file(pt3co(2), saved_file()) == -5760

    result = run_command("{options} --save /dev/stdout")
    expect result.exit_code == 0 and result.stdout == results + saved_file()
  })
}

test "if the file can't be written, it's named, and all the results are printed" with scenarios {
  with_tool(() => {
    result =
      run_command("--cells 3 --copies 3 --rounds 6 --sweeps 1 --seed 2 --save missing/low.xyz")
    expect result.exit_code == 1 and result.stderr.contains("missing/low.xyz")
    expect result.stdout == """
      81 Pt, 27 Co on an fcc lattice, seed 2
      6 rounds of 1 sweep, with 1 of them to warm up

      kelvin  meV/atom  Cv/k  swaps   short   long  ordering
       500.0   -166.00  0.07   0.0%  -0.230  0.291  ######
       707.1   -157.78  0.27  33.3%  -0.169  0.338  #######
      1000.0   -156.22  0.23      -  -0.157  0.280  ######

      lowest: -18,120 meV (-167.78 meV/atom), at 500.0 kelvin in round 3

      """
  })
}

// The file replaces an older one, and its bonds have to add up to `energy`.
fn expect_saving(arguments: Str, alloy: Alloy, energy: Int, output: Str) {
  with_tool(() => {
    write_file("low.xyz", "an older file\n".repeat(1000))
    result = run_on_each_processor("{arguments} --save low.xyz")
    expect result.exit_code == 0 and result.stdout == output
    expect energy_of_file(alloy, saved_file()) == energy
  })
}

const uneven_options =
  "--atoms Pt=2 --atoms Co=1 --atoms Ni=1 --bond Pt-Co=-61 --bond Pt-Ni=-43 --bond Co-Ni=-17"

test "the lowest is found in the last round" with scenarios {
  expect_saving("--copies 4 --rounds 12 --sweeps 2", pt3co(4), -44_280, """
    192 Pt, 64 Co on an fcc lattice, seed 1
    12 rounds of 2 sweeps, with 3 of them to warm up

    kelvin  meV/atom  Cv/k  swaps   short   long  ordering
     500.0   -169.90  0.80   0.0%  -0.258  0.121  ##
     630.0   -166.41  1.01  20.0%  -0.233  0.323  ######
     793.7   -160.26  0.67  25.0%  -0.187  0.336  #######
    1000.0   -154.11  0.07      -  -0.142  0.148  ###

    lowest: -44,280 meV (-172.97 meV/atom), at 500.0 kelvin in round 12

    """)
}

test "the lowest is found at a middle temperature" with scenarios {
  expect_saving(
    "--cells 5 --atoms Pt=2 --atoms Co=1 --atoms Ni=1 --bond Pt-Co=-60 --bond Pt-Ni=-40"
      + " --bond Co-Ni=-20 --ladder 600,612.5,625 --rounds 10 --sweeps 2 --seed 3",
    pt2coni(5, :round),
    -98_080,
    """
      250 Pt, 125 Co, 125 Ni on an fcc lattice, seed 3
      10 rounds of 2 sweeps, with 2 of them to warm up

      kelvin  meV/atom  Cv/k   swaps   short   long  ordering
       600.0   -193.20  0.16   75.0%  -0.139  0.126  ###
       612.5   -193.35  0.53  100.0%  -0.141  0.116  ##
       625.0   -193.10  0.30       -  -0.136  0.112  ##

      lowest: -98,080 meV (-196.16 meV/atom), at 612.5 kelvin in round 5

      """,
  )
}

test "the lowest is found in the warm-up, at the hottest" with scenarios {
  expect_saving(
    "--cells 2 {uneven_options} --ladder 3000,3500,4000 --rounds 40 --warm-up 30"
      + " --sweeps 1 --seed 18",
    pt2coni(2, :uneven),
    -6405,
    """
      16 Pt, 8 Co, 8 Ni on an fcc lattice, seed 18
      40 rounds of 1 sweep, with 30 of them to warm up

      kelvin  meV/atom  Cv/k   swaps   short   long  ordering
      3000.0   -183.68  0.01  100.0%  -0.086  0.392  ########
      3500.0   -177.26  0.01  100.0%  -0.048  0.303  ######
      4000.0   -184.37  0.02       -  -0.074  0.394  ########

      lowest: -6,405 meV (-200.16 meV/atom), at 4000.0 kelvin in round 15

      """,
  )
}

test "the lowest is found after a thousand rounds" with scenarios {
  expect_saving(
    "--cells 2 {uneven_options} --ladder 5000,9000 --rounds 1500 --sweeps 1 --seed 2",
    pt2coni(2, :uneven),
    -6616,
    """
      16 Pt, 8 Co, 8 Ni on an fcc lattice, seed 2
      1,500 rounds of 1 sweep, with 375 of them to warm up

      kelvin  meV/atom  Cv/k  swaps   short   long  ordering
      5000.0   -179.61  0.01  85.9%  -0.056  0.317  ######
      9000.0   -176.81  0.00      -  -0.042  0.311  ######

      lowest: -6,616 meV (-206.75 meV/atom), at 5000.0 kelvin in round 1,015

      """,
  )
}

test "the lowest is found again and again, and the first is kept" with scenarios {
  expect_saving("--cells 2 --ladder 300,20000 --rounds 20 --sweeps 1", pt3co(2), -5760, """
    24 Pt, 8 Co on an fcc lattice, seed 1
    20 rounds of 1 sweep, with 5 of them to warm up

     kelvin  meV/atom  Cv/k  swaps   short   long  ordering
      300.0   -178.50  0.70   0.0%  -0.322  0.572  ###########
    20000.0   -137.50  0.00      -  -0.019  0.293  ######

    lowest: -5,760 meV (-180.00 meV/atom), at 300.0 kelvin in round 8

    """)
}

test "the lowest of a single round is above zero" with scenarios {
  expect_saving(
    "--cells 3 --bond Pt-Co=25 --copies 2 --rounds 1 --sweeps 1",
    Alloy.new(3, [("Pt", 3), ("Co", 1)], [("Pt-Co", 25)]),
    4350,
    """
      81 Pt, 27 Co on an fcc lattice, seed 1
      1 round of 1 sweep, with 0 of them to warm up

      kelvin  meV/atom  Cv/k  swaps  short   long  ordering
       500.0     40.28  0.00   0.0%  0.284  0.127  ###
      1000.0     52.78  0.00      -  0.062  0.221  ####

      lowest: 4,350 meV (40.28 meV/atom), at 500.0 kelvin in round 1

      """,
  )
}

test "if every arrangement ties, the first round's coldest is saved" with scenarios {
  expect_output(
    "--cells 2 --bond Pt-Pt=-5 --bond Pt-Co=-5 --bond Co-Co=-5 --copies 4 --rounds 9"
      + " --sweeps 1 --threads 4 --seed 1 --save /dev/stdout",
    """
      24 Pt, 8 Co on an fcc lattice, seed 1
      9 rounds of 1 sweep, with 2 of them to warm up

      kelvin  meV/atom  Cv/k   swaps   short   long  ordering
       500.0    -30.00  0.00  100.0%  -0.016  0.315  ######
       630.0    -30.00  0.00  100.0%  -0.063  0.328  #######
       793.7    -30.00  0.00  100.0%  -0.036  0.307  ######
      1000.0    -30.00  0.00       -   0.004  0.262  #####

      lowest: -960 meV (-30.00 meV/atom), at 500.0 kelvin in round 1
      32
      Lattice="7.84 0 0 0 7.84 0 0 0 7.84"
      Co 0.00 0.00 0.00
      Pt 0.00 0.00 3.92
      Co 0.00 1.96 1.96
      Co 0.00 1.96 5.88
      Pt 0.00 3.92 0.00
      Co 0.00 3.92 3.92
      Co 0.00 5.88 1.96
      Co 0.00 5.88 5.88
      Pt 1.96 0.00 1.96
      Pt 1.96 0.00 5.88
      Pt 1.96 1.96 0.00
      Pt 1.96 1.96 3.92
      Pt 1.96 3.92 1.96
      Co 1.96 3.92 5.88
      Pt 1.96 5.88 0.00
      Pt 1.96 5.88 3.92
      Pt 3.92 0.00 0.00
      Pt 3.92 0.00 3.92
      Pt 3.92 1.96 1.96
      Pt 3.92 1.96 5.88
      Pt 3.92 3.92 0.00
      Pt 3.92 3.92 3.92
      Pt 3.92 5.88 1.96
      Pt 3.92 5.88 5.88
      Pt 5.88 0.00 1.96
      Pt 5.88 0.00 5.88
      Pt 5.88 1.96 0.00
      Pt 5.88 1.96 3.92
      Pt 5.88 3.92 1.96
      Co 5.88 3.92 5.88
      Pt 5.88 5.88 0.00
      Pt 5.88 5.88 3.92

      """,
  )
}
