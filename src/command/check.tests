// What --check adds to the output.
import server/scenarios { run_command }
import /src/main { expect_output, with_tool }

test "--check only adds to the output, and adds the same on any threads" with scenarios {
  with_tool(() => {
    // With 32 sweeps, three threads share one ladder.
    options = "--cells 2 --copies 4 --rounds 30 --sweeps {each(1, 32)}"
    plain = run_command(options)
    checked = run_command("{options} --check --threads 1")
    expect checked.exit_code == 0
    expect checked.stdout.starts_with("{plain.stdout}\nstandard errors\n")
    expect run_command("{options} --check --threads 3").stdout == checked.stdout
  })
}

test "--check takes just ten measured rounds, and up to a million kelvin" with scenarios {
  with_tool(() => {
    for enough in ["--rounds 13", "--rounds 10 --warm-up 0 --coldest 1 --hottest 1000000"] {
      expect run_command("--cells 2 --copies 2 --sweeps 1 --check {enough}").exit_code == 0
    }
  })
}

// Two copies swap after every even round. Both have been at the coldest by round 1, and from round
// 3 on, one comes back there in every odd round.
test "round trips are totaled over the copies, up to the last round" with scenarios {
  with_tool(() => {
    options = "--cells 2 --bond Pt-Co=0 --copies 2 --sweeps 1 --warm-up 0 --check"
    (rounds, trips) = each((2001, "999"), (2002, "1,000"))
    expect run_command("{options} --rounds {rounds}").stdout.contains("\nround trips: {trips}\n")
  })
}

test "a check of an alloy with no energy, whose copies always swap" with scenarios {
  expect_output(
    "--cells 2 --bond Pt-Co=0 --copies 3 --rounds 23 --warm-up 3 --sweeps 1 --check",
    """
      24 Pt, 8 Co on an fcc lattice, seed 1
      23 rounds of 1 sweep, with 3 of them to warm up

      kelvin  meV/atom  Cv/k   swaps   short   long  ordering
       500.0      0.00  0.00  100.0%  -0.017  0.286  ######
       707.1      0.00  0.00  100.0%  -0.018  0.311  ######
      1000.0      0.00  0.00       -  -0.019  0.294  ######

      standard errors
      kelvin  meV/atom   Cv/k   short    long
       500.0     0.000  0.000  0.0127  0.0181
       707.1     0.000  0.000  0.0131  0.0256
      1000.0     0.000  0.000  0.0098  0.0235

      round trips: 7
      no warnings
      next: --ladder 500.0,707.1,1000.0

      """,
  )
}

test "a check of a run that mixes well, with blocks of uneven size" with scenarios {
  expect_output(
    "--cells 3 --copies 6 --rounds 2004 --sweeps 2 --check --threads 3",
    """
      81 Pt, 27 Co on an fcc lattice, seed 1
      2,004 rounds of 2 sweeps, with 501 of them to warm up

      kelvin  meV/atom  Cv/k  swaps   short   long  ordering
       500.0   -179.46  0.12  71.9%  -0.329  0.634  #############
       574.3   -177.94  0.39  38.2%  -0.318  0.620  ############
       659.8   -171.98  1.10  28.8%  -0.274  0.551  ###########
       757.9   -162.78  0.71  49.9%  -0.206  0.374  #######
       870.6   -158.29  0.30  61.0%  -0.173  0.296  ######
      1000.0   -155.58  0.20      -  -0.152  0.261  #####

      standard errors
      kelvin  meV/atom   Cv/k   short    long
       500.0     0.136  0.028  0.0010  0.0014
       574.3     0.299  0.053  0.0022  0.0045
       659.8     0.509  0.082  0.0038  0.0103
       757.9     0.183  0.041  0.0014  0.0064
       870.6     0.195  0.015  0.0014  0.0057
      1000.0     0.148  0.011  0.0011  0.0030

      round trips: 20
      no warnings
      next: --ladder 500.0,604.2,673.6,743.0,846.3,1000.0

      """,
  )
}

test "a check of a ladder whose gaps are too wide" with scenarios {
  expect_output(
    "--cells 4 --ladder 300,320,640.5,1200 --rounds 150 --sweeps 5 --seed 2 --check",
    """
      192 Pt, 64 Co on an fcc lattice, seed 2
      150 rounds of 5 sweeps, with 37 of them to warm up

      kelvin  meV/atom  Cv/k   swaps   short   long  ordering
       300.0   -180.00  0.00  100.0%  -0.333  0.643  #############
       320.0   -180.00  0.00    0.0%  -0.333  0.642  #############
       640.5   -172.74  1.79    0.0%  -0.280  0.547  ###########
      1200.0   -152.12  0.13       -  -0.127  0.147  ###

      standard errors
      kelvin  meV/atom   Cv/k   short    long
       300.0     0.000  0.000  0.0000  0.0016
       320.0     0.000  0.000  0.0000  0.0016
       640.5     1.170  0.449  0.0087  0.0248
      1200.0     0.303  0.019  0.0022  0.0041

      round trips: 0
      warning: fewer round trips than copies
      warning: few swaps between 320.0 and 640.5
      warning: few swaps between 640.5 and 1200.0
      next: --ladder 300.0,531.6,825.2,1200.0

      """,
  )
}

test "a check of three elements, with one round in each block" with scenarios {
  expect_output(
    "--cells 2 --atoms Pt=2 --atoms Co=1 --atoms Ni=1 --bond Pt-Co=-61"
      + " --bond Pt-Ni=-43 --bond Co-Ni=-17 --ladder 700,900"
      + " --rounds 13 --sweeps 3 --seed 9 --check",
    """
      16 Pt, 8 Co, 8 Ni on an fcc lattice, seed 9
      13 rounds of 3 sweeps, with 3 of them to warm up

      kelvin  meV/atom  Cv/k  swaps   short   long  ordering
       700.0   -204.59  0.56  60.0%  -0.172  0.464  #########
       900.0   -196.18  0.34      -  -0.122  0.430  #########

      standard errors
      kelvin  meV/atom   Cv/k   short    long
       700.0     2.650  0.236  0.0130  0.0610
       900.0     2.647  0.133  0.0104  0.0372

      round trips: 2
      no warnings
      next: --ladder 700.0,900.0

      """,
  )
}

test "a check of temperatures so close that two print alike" with scenarios {
  expect_output(
    "--cells 2 --coldest 900 --hottest 901 --copies 12 --rounds 44 --sweeps 1 --check",
    """
      24 Pt, 8 Co on an fcc lattice, seed 1
      44 rounds of 1 sweep, with 11 of them to warm up

      kelvin  meV/atom  Cv/k   swaps   short   long  ordering
       900.0   -163.98  0.40  100.0%  -0.215  0.503  ##########
       900.1   -161.82  0.43  100.0%  -0.199  0.461  #########
       900.2   -163.75  0.55  100.0%  -0.213  0.457  #########
       900.3   -162.84  0.41  100.0%  -0.206  0.487  ##########
       900.4   -164.89  0.40  100.0%  -0.221  0.474  #########
       900.5   -163.86  0.35  100.0%  -0.214  0.473  #########
       900.5   -164.20  0.27  100.0%  -0.216  0.443  #########
       900.6   -164.20  0.36  100.0%  -0.216  0.462  #########
       900.7   -165.34  0.36  100.0%  -0.225  0.494  ##########
       900.8   -166.14  0.63  100.0%  -0.231  0.573  ###########
       900.9   -165.00  0.43  100.0%  -0.222  0.572  ###########
       901.0   -163.86  0.38       -  -0.214  0.520  ##########

      standard errors
      kelvin  meV/atom   Cv/k   short    long
       900.0     2.089  0.120  0.0155  0.0282
       900.1     1.800  0.122  0.0133  0.0410
       900.2     2.661  0.128  0.0197  0.0394
       900.3     1.567  0.072  0.0116  0.0355
       900.4     1.587  0.083  0.0118  0.0342
       900.5     1.471  0.091  0.0109  0.0347
       900.5     1.640  0.089  0.0122  0.0297
       900.6     1.502  0.123  0.0111  0.0285
       900.7     1.003  0.095  0.0074  0.0235
       900.8     1.110  0.165  0.0082  0.0244
       900.9     1.079  0.082  0.0080  0.0388
       901.0     1.579  0.130  0.0117  0.0341

      round trips: 5
      warning: fewer round trips than copies
      next: --ladder 900.0,900.1,900.2,900.3,900.4,900.5,900.6,900.7,900.8,900.9,901.0

      """,
  )
}
