// These tests run the real main on a simulated machine.
import server/scenarios { CommandResult, read_file, run_command, write_file }
import ./models { energy_of_file, pt2coni, pt3co }

const short_run = "--cells 2 --copies 5 --rounds 12 --sweeps 2"

fn with_tool(scene: fn()) { scenarios.run(main, autostart: false, scene) }

test "the output depends on the seed, and not on the threads" with scenarios {
  with_tool(() => {
    one = run_command("{short_run} --threads 1")
    expect one.exit_code == 0 and one.stderr.starts_with("1 thread, ")
    expect one.stdout.starts_with(
      "24 Pt, 8 Co on an fcc lattice, seed 1\n12 rounds of 2 sweeps, with 3 "
    )
    three = run_command("{short_run} --threads 3")
    expect three.stdout == one.stdout and three.stderr.starts_with("3 threads, ")
    expect run_command("{short_run} --seed 2").stdout.lines()[1..] != one.stdout.lines()[1..]
  })
}

// Its rounds are long enough for three threads to share one ladder, where one keeps a stretch.
test "the output doesn't depend on how the copies are shared" with scenarios {
  with_tool(() => {
    long_rounds = "--cells 2 --copies 5 --rounds 6 --warm-up 4 --sweeps 32"
    one = run_command("{long_rounds} --threads 1")
    expect one.stdout.contains("6 rounds of 32 sweeps, with 4 of them to warm up")
    expect run_command("{long_rounds} --threads 3").stdout == one.stdout
  })
}

test "a shared ladder starts no more threads than there are copies" with scenarios {
  with_tool(() => {
    result = run_command("--cells 2 --copies 2 --rounds 2 --sweeps 32 --threads 256")
    expect result.stderr.starts_with("2 threads, ")
  })
}

// If all bonds are alike, each atom has six bonds' worth of energy however they're arranged.
test "a run simulates the alloy that it's given, and equal energies always swap" with scenarios {
  with_tool(() => {
    bonds = "--bond Pt-Pt=-5 --bond Rh-Pt=-5 --bond Rh-Rh=-5"
    result =
      run_command("{short_run} --atoms Pt=1 --atoms Rh=1 {bonds} --coldest 100 --hottest 1600")
    lines = result.stdout.lines()
    expect lines[0].starts_with("16 Pt, 16 Rh ")
    expect lines[4..9].map(line => line.words().list()[..4].join(" ")) == [
      "100.0 -30.00 0.00 100.0%",
      "200.0 -30.00 0.00 100.0%",
      "400.0 -30.00 0.00 100.0%",
      "800.0 -30.00 0.00 100.0%",
      "1600.0 -30.00 0.00 -",
    ]
  })
}

fn expect_refusal(arguments: Str, message: Str) {
  result = run_command(arguments)
  expect result.exit_code == 2 and result.stdout == ""
  expect result.stderr.contains(message)
}

test "bad options are refused, with the reason" with scenarios {
  with_tool(() => {
    expect_refusal("--coldest 1000", "--coldest has to be below --hottest")
    expect_refusal("--rounds 5 --warm-up 5", "--warm-up has to be less than --rounds")
    expect_refusal("--atoms Pt=1 --atoms Co=1", "--atoms needs at least one --bond")
    expect_refusal("--atoms Pt=2 --atoms Co=1 --bond Pt-Co=1", "don't divide the 256 sites")
    expect_refusal("--bond Pt-Ni=1", "isn't two of the alloy's elements")
    expect_refusal("--bond Pt-Co=1001", "--bond")
    expect_refusal("--cells 26", "--cells")
    expect_refusal("--copies 1", "--copies")
    for option in ["--coldest", "--rounds", "--sweeps", "--threads"] {
      expect_refusal("{option} 0", option)
    }
  })
}

// The test is tried with AVX-512 and without, which often choose different engines.
fn run_on_each_processor(arguments: Str) -> CommandResult {
  Chip.vector_width.answer_next(each(:bytes64, :bytes32))
  run_command(arguments)
}

fn expect_output(arguments: Str, output: Str) {
  with_tool(() => {
    result = run_on_each_processor(arguments)
    expect result.exit_code == 0 and result.stdout == output
  })
}

test "--ladder gives the temperatures" with scenarios {
  expect_output(
    "--cells 2 --ladder 400,612.5,900 --rounds 197 --sweeps 2",
    """
      24 Pt, 8 Co on an fcc lattice, seed 1
      197 rounds of 2 sweeps, with 49 of them to warm up

      kelvin  meV/atom  Cv/k  swaps   short   long  ordering
       400.0   -180.00  0.00  87.8%  -0.333  0.657  #############
       612.5   -178.35  0.24  36.5%  -0.321  0.652  #############
       900.0   -166.19  0.50      -  -0.231  0.528  ###########

      """,
  )
}

test "--ladder is refused if it's bad, or beside an option that it replaces" with scenarios {
  with_tool(() => {
    for bad in ["500", "600,500", "500,600.25", "0.9,2", "-1,2"] {
      expect_refusal("--ladder {bad}", "--ladder must be 2 to 10000 rising kelvins")
    }

    for other in ["--copies 24", "--coldest 500", "--hottest 1000", "--coldest 2000"] {
      expect_refusal("--ladder 500,600,700 {other}", "--ladder can't be used with")
    }
  })
}

test "--check only adds to the output, and adds the same on any threads" with scenarios {
  with_tool(() => {
    // With 32 sweeps, three threads share one ladder.
    options = "--cells 2 --copies 4 --rounds 30 --sweeps {each(1, 32)}"
    plain = run_command(options)
    checked = run_command("{options} --check --threads 1")
    expect checked.exit_code == 0
    expect checked.stdout.starts_with("{plain.stdout}\nstandard errors\n")
    expect run_command("{options} --check --threads 3").stdout == checked.stdout
  })
}

test "--check needs ten measured rounds, and a million kelvin at most" with scenarios {
  with_tool(() => {
    small = "--cells 2 --copies 2 --sweeps 1 --check"
    for few in ["--rounds 12", "--rounds 100 --warm-up 91", "--rounds 20 --warm-up 30"] {
      expect_refusal("--cells 2 {few} --check", "--check needs at least 10")
    }

    expect_refusal("{small} --hottest 1000001", "--check can't be used with --hottest")
    for enough in ["--rounds 13", "--rounds 10 --warm-up 0 --coldest 1 --hottest 1000000"] {
      expect run_command("{small} {enough}").exit_code == 0
    }
  })
}

// Two copies swap after every even round. Both have been at the coldest by round 1, and from round
// 3 on, one comes back there in every odd round.
test "round trips are totaled over the copies, up to the last round" with scenarios {
  with_tool(() => {
    options = "--cells 2 --bond Pt-Co=0 --copies 2 --sweeps 1 --warm-up 0 --check"
    (rounds, trips) = each((2001, "999"), (2002, "1,000"))
    expect run_command("{options} --rounds {rounds}").stdout.contains("\nround trips: {trips}\n")
  })
}

test "a check of an alloy with no energy, whose copies always swap" with scenarios {
  expect_output(
    "--cells 2 --bond Pt-Co=0 --copies 3 --rounds 23 --warm-up 3 --sweeps 1 --check",
    """
      24 Pt, 8 Co on an fcc lattice, seed 1
      23 rounds of 1 sweep, with 3 of them to warm up

      kelvin  meV/atom  Cv/k   swaps   short   long  ordering
       500.0      0.00  0.00  100.0%  -0.017  0.286  ######
       707.1      0.00  0.00  100.0%  -0.018  0.311  ######
      1000.0      0.00  0.00       -  -0.019  0.294  ######

      standard errors
      kelvin  meV/atom   Cv/k   short    long
       500.0     0.000  0.000  0.0127  0.0181
       707.1     0.000  0.000  0.0131  0.0256
      1000.0     0.000  0.000  0.0098  0.0235

      round trips: 7
      no warnings
      next: --ladder 500.0,707.1,1000.0

      """,
  )
}

test "a check of a run that mixes well, with blocks of uneven size" with scenarios {
  expect_output(
    "--cells 3 --copies 6 --rounds 2004 --sweeps 2 --check --threads 3",
    """
      81 Pt, 27 Co on an fcc lattice, seed 1
      2,004 rounds of 2 sweeps, with 501 of them to warm up

      kelvin  meV/atom  Cv/k  swaps   short   long  ordering
       500.0   -179.46  0.12  71.9%  -0.329  0.634  #############
       574.3   -177.94  0.39  38.2%  -0.318  0.620  ############
       659.8   -171.98  1.10  28.8%  -0.274  0.551  ###########
       757.9   -162.78  0.71  49.9%  -0.206  0.374  #######
       870.6   -158.29  0.30  61.0%  -0.173  0.296  ######
      1000.0   -155.58  0.20      -  -0.152  0.261  #####

      standard errors
      kelvin  meV/atom   Cv/k   short    long
       500.0     0.136  0.028  0.0010  0.0014
       574.3     0.299  0.053  0.0022  0.0045
       659.8     0.509  0.082  0.0038  0.0103
       757.9     0.183  0.041  0.0014  0.0064
       870.6     0.195  0.015  0.0014  0.0057
      1000.0     0.148  0.011  0.0011  0.0030

      round trips: 20
      no warnings
      next: --ladder 500.0,604.2,673.6,743.0,846.3,1000.0

      """,
  )
}

test "a check of a ladder whose gaps are too wide" with scenarios {
  expect_output(
    "--cells 4 --ladder 300,320,640.5,1200 --rounds 150 --sweeps 5 --seed 2 --check",
    """
      192 Pt, 64 Co on an fcc lattice, seed 2
      150 rounds of 5 sweeps, with 37 of them to warm up

      kelvin  meV/atom  Cv/k   swaps   short   long  ordering
       300.0   -180.00  0.00  100.0%  -0.333  0.643  #############
       320.0   -180.00  0.00    0.0%  -0.333  0.642  #############
       640.5   -172.74  1.79    0.0%  -0.280  0.547  ###########
      1200.0   -152.12  0.13       -  -0.127  0.147  ###

      standard errors
      kelvin  meV/atom   Cv/k   short    long
       300.0     0.000  0.000  0.0000  0.0016
       320.0     0.000  0.000  0.0000  0.0016
       640.5     1.170  0.449  0.0087  0.0248
      1200.0     0.303  0.019  0.0022  0.0041

      round trips: 0
      warning: fewer round trips than copies
      warning: few swaps between 320.0 and 640.5
      warning: few swaps between 640.5 and 1200.0
      next: --ladder 300.0,531.6,825.2,1200.0

      """,
  )
}

test "a check of three elements, with one round in each block" with scenarios {
  expect_output(
    "--cells 2 --atoms Pt=2 --atoms Co=1 --atoms Ni=1 --bond Pt-Co=-61"
      + " --bond Pt-Ni=-43 --bond Co-Ni=-17 --ladder 700,900"
      + " --rounds 13 --sweeps 3 --seed 9 --check",
    """
      16 Pt, 8 Co, 8 Ni on an fcc lattice, seed 9
      13 rounds of 3 sweeps, with 3 of them to warm up

      kelvin  meV/atom  Cv/k  swaps   short   long  ordering
       700.0   -204.59  0.56  60.0%  -0.172  0.464  #########
       900.0   -196.18  0.34      -  -0.122  0.430  #########

      standard errors
      kelvin  meV/atom   Cv/k   short    long
       700.0     2.650  0.236  0.0130  0.0610
       900.0     2.647  0.133  0.0104  0.0372

      round trips: 2
      no warnings
      next: --ladder 700.0,900.0

      """,
  )
}

test "a check of temperatures so close that two print alike" with scenarios {
  expect_output(
    "--cells 2 --coldest 900 --hottest 901 --copies 12 --rounds 44 --sweeps 1 --check",
    """
      24 Pt, 8 Co on an fcc lattice, seed 1
      44 rounds of 1 sweep, with 11 of them to warm up

      kelvin  meV/atom  Cv/k   swaps   short   long  ordering
       900.0   -163.98  0.40  100.0%  -0.215  0.503  ##########
       900.1   -161.82  0.43  100.0%  -0.199  0.461  #########
       900.2   -163.75  0.55  100.0%  -0.213  0.457  #########
       900.3   -162.84  0.41  100.0%  -0.206  0.487  ##########
       900.4   -164.89  0.40  100.0%  -0.221  0.474  #########
       900.5   -163.86  0.35  100.0%  -0.214  0.473  #########
       900.5   -164.20  0.27  100.0%  -0.216  0.443  #########
       900.6   -164.20  0.36  100.0%  -0.216  0.462  #########
       900.7   -165.34  0.36  100.0%  -0.225  0.494  ##########
       900.8   -166.14  0.63  100.0%  -0.231  0.573  ###########
       900.9   -165.00  0.43  100.0%  -0.222  0.572  ###########
       901.0   -163.86  0.38       -  -0.214  0.520  ##########

      standard errors
      kelvin  meV/atom   Cv/k   short    long
       900.0     2.089  0.120  0.0155  0.0282
       900.1     1.800  0.122  0.0133  0.0410
       900.2     2.661  0.128  0.0197  0.0394
       900.3     1.567  0.072  0.0116  0.0355
       900.4     1.587  0.083  0.0118  0.0342
       900.5     1.471  0.091  0.0109  0.0347
       900.5     1.640  0.089  0.0122  0.0297
       900.6     1.502  0.123  0.0111  0.0285
       900.7     1.003  0.095  0.0074  0.0235
       900.8     1.110  0.165  0.0082  0.0244
       900.9     1.079  0.082  0.0080  0.0388
       901.0     1.579  0.130  0.0117  0.0341

      round trips: 5
      warning: fewer round trips than copies
      next: --ladder 900.0,900.1,900.2,900.3,900.4,900.5,900.6,900.7,900.8,900.9,901.0

      """,
  )
}

test "--help lists --ladder, --check and --save" with scenarios {
  with_tool(() => {
    help = run_command("--help").stdout
    expect help.contains("\n  --ladder KELVINS ") and help.contains("\n  --check ")
    expect help.contains("\n  --save FILE ")
  })
}

test "--help gives the limit on temperatures" with scenarios {
  with_tool(() => {
    lines = run_command("--help").stdout.lines()
    for option in ["  --copies N ", "  --ladder KELVINS "] {
      expect lines.any(line => line.starts_with(option) and line.contains("2 to {max_count}"))
    }
  })
}

fn saved_file() -> Text { read_file("low.xyz") else panic("nothing was saved") }

// The file replaces an older one, and its bonds have to add up to `energy`.
fn expect_saving(arguments: Str, alloy: Alloy, energy: Int, output: Str) {
  with_tool(() => {
    write_file("low.xyz", "an older file\n".repeat(1000))
    result = run_on_each_processor("{arguments} --save low.xyz")
    expect result.exit_code == 0 and result.stdout == output
    expect energy_of_file(alloy, saved_file()) == energy
  })
}

const uneven_options =
  "--atoms Pt=2 --atoms Co=1 --atoms Ni=1 --bond Pt-Co=-61 --bond Pt-Ni=-43 --bond Co-Ni=-17"

test "the lowest is found in the last round" with scenarios {
  expect_saving("--copies 4 --rounds 12 --sweeps 2", pt3co(4), -44_280, """
    192 Pt, 64 Co on an fcc lattice, seed 1
    12 rounds of 2 sweeps, with 3 of them to warm up

    kelvin  meV/atom  Cv/k  swaps   short   long  ordering
     500.0   -169.90  0.80   0.0%  -0.258  0.121  ##
     630.0   -166.41  1.01  20.0%  -0.233  0.323  ######
     793.7   -160.26  0.67  25.0%  -0.187  0.336  #######
    1000.0   -154.11  0.07      -  -0.142  0.148  ###

    lowest: -44,280 meV (-172.97 meV/atom), at 500.0 kelvin in round 12

    """)
}

test "the lowest is found at a middle temperature" with scenarios {
  expect_saving(
    "--cells 5 --atoms Pt=2 --atoms Co=1 --atoms Ni=1 --bond Pt-Co=-60 --bond Pt-Ni=-40"
      + " --bond Co-Ni=-20 --ladder 600,612.5,625 --rounds 10 --sweeps 2 --seed 3",
    pt2coni(5, :round),
    -98_080,
    """
      250 Pt, 125 Co, 125 Ni on an fcc lattice, seed 3
      10 rounds of 2 sweeps, with 2 of them to warm up

      kelvin  meV/atom  Cv/k   swaps   short   long  ordering
       600.0   -193.20  0.16   75.0%  -0.139  0.126  ###
       612.5   -193.35  0.53  100.0%  -0.141  0.116  ##
       625.0   -193.10  0.30       -  -0.136  0.112  ##

      lowest: -98,080 meV (-196.16 meV/atom), at 612.5 kelvin in round 5

      """,
  )
}

test "the lowest is found in the warm-up, at the hottest" with scenarios {
  expect_saving(
    "--cells 2 {uneven_options} --ladder 3000,3500,4000 --rounds 40 --warm-up 30"
      + " --sweeps 1 --seed 18",
    pt2coni(2, :uneven),
    -6405,
    """
      16 Pt, 8 Co, 8 Ni on an fcc lattice, seed 18
      40 rounds of 1 sweep, with 30 of them to warm up

      kelvin  meV/atom  Cv/k   swaps   short   long  ordering
      3000.0   -183.68  0.01  100.0%  -0.086  0.392  ########
      3500.0   -177.26  0.01  100.0%  -0.048  0.303  ######
      4000.0   -184.37  0.02       -  -0.074  0.394  ########

      lowest: -6,405 meV (-200.16 meV/atom), at 4000.0 kelvin in round 15

      """,
  )
}

test "the lowest is found after a thousand rounds" with scenarios {
  expect_saving(
    "--cells 2 {uneven_options} --ladder 5000,9000 --rounds 1500 --sweeps 1 --seed 2",
    pt2coni(2, :uneven),
    -6616,
    """
      16 Pt, 8 Co, 8 Ni on an fcc lattice, seed 2
      1,500 rounds of 1 sweep, with 375 of them to warm up

      kelvin  meV/atom  Cv/k  swaps   short   long  ordering
      5000.0   -179.61  0.01  85.9%  -0.056  0.317  ######
      9000.0   -176.81  0.00      -  -0.042  0.311  ######

      lowest: -6,616 meV (-206.75 meV/atom), at 5000.0 kelvin in round 1,015

      """,
  )
}

test "the lowest is found again and again, and the first is kept" with scenarios {
  expect_saving("--cells 2 --ladder 300,20000 --rounds 20 --sweeps 1", pt3co(2), -5760, """
    24 Pt, 8 Co on an fcc lattice, seed 1
    20 rounds of 1 sweep, with 5 of them to warm up

     kelvin  meV/atom  Cv/k  swaps   short   long  ordering
      300.0   -178.50  0.70   0.0%  -0.322  0.572  ###########
    20000.0   -137.50  0.00      -  -0.019  0.293  ######

    lowest: -5,760 meV (-180.00 meV/atom), at 300.0 kelvin in round 8

    """)
}

test "the lowest of a single round is above zero" with scenarios {
  expect_saving(
    "--cells 3 --bond Pt-Co=25 --copies 2 --rounds 1 --sweeps 1",
    Alloy.new(3, default_atoms, [("Pt-Co", 25)]),
    4350,
    """
      81 Pt, 27 Co on an fcc lattice, seed 1
      1 round of 1 sweep, with 0 of them to warm up

      kelvin  meV/atom  Cv/k  swaps  short   long  ordering
       500.0     40.28  0.00   0.0%  0.284  0.127  ###
      1000.0     52.78  0.00      -  0.062  0.221  ####

      lowest: 4,350 meV (40.28 meV/atom), at 500.0 kelvin in round 1

      """,
  )
}

test "if the file can't be written, it's named, and all the results are printed" with scenarios {
  with_tool(() => {
    result =
      run_command("--cells 3 --copies 3 --rounds 6 --sweeps 1 --seed 2 --save missing/low.xyz")
    expect result.exit_code == 1 and result.stderr.contains("missing/low.xyz")
    expect result.stdout == """
      81 Pt, 27 Co on an fcc lattice, seed 2
      6 rounds of 1 sweep, with 1 of them to warm up

      kelvin  meV/atom  Cv/k  swaps   short   long  ordering
       500.0   -166.00  0.07   0.0%  -0.230  0.291  ######
       707.1   -157.78  0.27  33.3%  -0.169  0.338  #######
      1000.0   -156.22  0.23      -  -0.157  0.280  ######

      lowest: -18,120 meV (-167.78 meV/atom), at 500.0 kelvin in round 3

      """
  })
}

test "a refused command leaves the file alone" with scenarios {
  with_tool(() => {
    expect_refusal("--cells 2 --save", "--save")
    write_file("low.xyz", "an older file\n")
    expect_refusal("--save low.xyz --cells 26", "--cells")
    expect_refusal("--save low.xyz --bond Pt-Ni=1", "isn't two of the alloy's elements")
    expect_refusal("--save new.xyz --rounds 5 --check", "--check needs")
    expect saved_file() == "an older file\n" and read_file("new.xyz") is none
  })
}

test "--save only adds a line, which --check follows, and saves the same on any threads"
    with scenarios {
  with_tool(() => {
    // With 32 sweeps, three threads share one ladder.
    options = "--cells 2 --copies 4 --rounds 14 --sweeps {each(1, 32)}"
    table_text = run_command(options).stdout
    checks = run_command("{options} --check").stdout[table_text.size..]
    saving = run_on_each_processor("{options} --save low.xyz --threads 1").stdout
    expect saving.starts_with("{table_text}\nlowest: ")

    expect run_command("{options} --save other.xyz --check --threads 3").stdout == saving + checks
    expect read_file("other.xyz") == saved_file()
  })
}

test "--save /dev/stdout prints the arrangement after all the results" with scenarios {
  with_tool(() => {
    options = "--cells 2 --copies 3 --rounds 17 --sweeps 1 --check --seed 1"
    results = """
      24 Pt, 8 Co on an fcc lattice, seed 1
      17 rounds of 1 sweep, with 4 of them to warm up

      kelvin  meV/atom  Cv/k  swaps   short   long  ordering
       500.0   -177.40  0.39  28.6%  -0.314  0.573  ###########
       707.1   -169.90  0.31  50.0%  -0.259  0.627  #############
      1000.0   -160.38  0.13      -  -0.188  0.486  ##########

      lowest: -5,760 meV (-180.00 meV/atom), at 500.0 kelvin in round 8

      standard errors
      kelvin  meV/atom   Cv/k   short    long
       500.0     1.718  0.179  0.0127  0.0137
       707.1     1.972  0.113  0.0146  0.0462
      1000.0     1.659  0.026  0.0123  0.0480

      round trips: 0
      warning: fewer round trips than copies
      next: --ladder 500.0,676.5,1000.0

      """
    expect run_command("{options} --save low.xyz").stdout == results
    expect energy_of_file(pt3co(2), saved_file()) == -5760

    result = run_command("{options} --save /dev/stdout")
    expect result.exit_code == 0 and result.stdout == results + saved_file()
  })
}

test "more than 10,000 temperatures are refused, with the option and the limit" with scenarios {
  with_tool(() => {
    small = "--cells 2 --rounds 1 --sweeps 1"
    for copies in ["5000000000", "99999999999999999999", "4000000000", "10001"] {
      expect_refusal("{small} --copies {copies}", "--copies must be 2 to 10000 ")
    }

    expect_refusal(
      "--cells 2 --copies 20000 --coldest 100000 --hottest 1000000 --rounds 20 --sweeps 1 --check",
      "--copies must be 2 to 10000 ",
    )

    ladder = List.filled_by(10_001, below => "{below + 1}").join(",")
    expect_refusal("{small} --ladder {ladder}", "--ladder must be 2 to 10000 ")
  })
}

test "without --threads, a run of tiny rounds gets one thread" with scenarios {
  with_tool(() => {
    result = run_command("--cells 2 --copies 4 --rounds 3001 --sweeps 1 --seed 1")
    expect result.exit_code == 0 and result.stderr.starts_with("1 thread, ")
    expect result.stdout == """
      24 Pt, 8 Co on an fcc lattice, seed 1
      3,001 rounds of 1 sweep, with 750 of them to warm up

      kelvin  meV/atom  Cv/k  swaps   short   long  ordering
       500.0   -179.60  0.08  82.1%  -0.330  0.691  ##############
       630.0   -177.11  0.38  56.4%  -0.312  0.657  #############
       793.7   -169.60  0.60  52.2%  -0.256  0.564  ###########
      1000.0   -161.14  0.33      -  -0.194  0.466  #########

      """
  })
}

test "six elements with round bonds give the same results with AVX-512 and without" with scenarios {
  expect_output(
    "--cells 3 --threads 1 --copies 5 --rounds 31 --sweeps 3 --atoms Pt=1 --atoms Pd=1"
      + " --atoms Co=1 --atoms Ni=1 --atoms Fe=1 --atoms Cu=1 --bond Pt-Co=-60 --bond Pt-Ni=-40"
      + " --bond Co-Ni=-20 --seed 1",
    """
      18 Pt, 18 Pd, 18 Co, 18 Ni, 18 Fe, 18 Cu on an fcc lattice, seed 1
      31 rounds of 3 sweeps, with 7 of them to warm up

      kelvin  meV/atom  Cv/k  swaps   short   long  ordering
       500.0    -64.95  0.34  25.0%   0.007  0.199  ####
       594.6    -60.09  0.26   8.3%   0.011  0.167  ###
       707.1    -55.78  0.17  50.0%  -0.004  0.182  ####
       840.9    -53.53  0.19  75.0%  -0.004  0.159  ###
      1000.0    -51.20  0.12      -  -0.011  0.172  ###

      """,
  )
}
