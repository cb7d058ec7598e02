// These tests run the real main on a simulated machine, and so do those in command/, which cover
// refusals, threads, --check and --save.
import server/scenarios { CommandResult, run_command }

pub const short_run = "--cells 2 --copies 5 --rounds 12 --sweeps 2"

pub fn with_tool(scene: fn()) { scenarios.run(main, autostart: false, scene) }

// The test is tried with AVX-512 and without, which often choose different engines.
pub fn run_on_each_processor(arguments: Str) -> CommandResult {
  Chip.vector_width.answer_next(each(:bytes64, :bytes32))
  run_command(arguments)
}

pub fn expect_output(arguments: Str, output: Str) {
  with_tool(() => {
    result = run_on_each_processor(arguments)
    expect result.exit_code == 0 and result.stdout == output
  })
}

test "--help lists --ladder, --check and --save, and gives the limit on temperatures"
    with scenarios {
  with_tool(() => {
    lines = run_command("--help").stdout.lines()
    for option in ["  --ladder KELVINS ", "  --check ", "  --save FILE "] {
      expect lines.any(line => line.starts_with(option))
    }

    for option in ["  --copies N ", "  --ladder KELVINS "] {
      expect lines.any(line => line.starts_with(option) and line.contains("2 to {max_count}"))
    }
  })
}

// If all bonds are alike, each atom has six bonds' worth of energy however they're arranged.
test "a run simulates the alloy that it's given, and equal energies always swap" with scenarios {
  with_tool(() => {
    bonds = "--bond Pt-Pt=-5 --bond Rh-Pt=-5 --bond Rh-Rh=-5"
    result =
      run_command("{short_run} --atoms Pt=1 --atoms Rh=1 {bonds} --coldest 100 --hottest 1600")
    lines = result.stdout.lines()
    expect lines[0].starts_with("16 Pt, 16 Rh ")
    expect lines[4..9].map(line => line.words().list()[..4].join(" ")) == [
      "100.0 -30.00 0.00 100.0%",
      "200.0 -30.00 0.00 100.0%",
      "400.0 -30.00 0.00 100.0%",
      "800.0 -30.00 0.00 100.0%",
      "1600.0 -30.00 0.00 -",
    ]
  })
}

test "--ladder gives the temperatures" with scenarios {
  expect_output(
    "--cells 2 --ladder 400,612.5,900 --rounds 197 --sweeps 2",
    """
      24 Pt, 8 Co on an fcc lattice, seed 1
      197 rounds of 2 sweeps, with 49 of them to warm up

      kelvin  meV/atom  Cv/k  swaps   short   long  ordering
       400.0   -180.00  0.00  87.8%  -0.333  0.657  #############
       612.5   -178.35  0.24  36.5%  -0.321  0.652  #############
       900.0   -166.19  0.50      -  -0.231  0.528  ###########

      """,
  )
}

test "the last --ladder counts, and may have leading zeros" with scenarios {
  expect_output(
    "--cells 2 --ladder 100,200 --ladder 0450,0700.5,01000 --rounds 19 --sweeps 2 --seed 1",
    """
      24 Pt, 8 Co on an fcc lattice, seed 1
      19 rounds of 2 sweeps, with 4 of them to warm up

      kelvin  meV/atom  Cv/k  swaps   short   long  ordering
       450.0   -178.50  0.31  62.5%  -0.322  0.871  #################
       700.5   -171.00  0.94  28.6%  -0.267  0.604  ############
      1000.0   -162.75  0.10      -  -0.206  0.487  ##########

      """,
  )
}

test "six elements with round bonds give the same results with AVX-512 and without" with scenarios {
  expect_output(
    "--cells 3 --threads 1 --copies 5 --rounds 31 --sweeps 3 --atoms Pt=1 --atoms Pd=1"
      + " --atoms Co=1 --atoms Ni=1 --atoms Fe=1 --atoms Cu=1 --bond Pt-Co=-60 --bond Pt-Ni=-40"
      + " --bond Co-Ni=-20 --seed 1",
    """
      18 Pt, 18 Pd, 18 Co, 18 Ni, 18 Fe, 18 Cu on an fcc lattice, seed 1
      31 rounds of 3 sweeps, with 7 of them to warm up

      kelvin  meV/atom  Cv/k  swaps   short   long  ordering
       500.0    -64.95  0.34  25.0%   0.007  0.199  ####
       594.6    -60.09  0.26   8.3%   0.011  0.167  ###
       707.1    -55.78  0.17  50.0%  -0.004  0.182  ####
       840.9    -53.53  0.19  75.0%  -0.004  0.159  ###
      1000.0    -51.20  0.12      -  -0.011  0.172  ###

      """,
  )
}

test "a run takes eight elements, the strongest bonds and the widest ladder" with scenarios {
  expect_output(
    "--cells 2 --atoms Pt=1 --atoms Pd=1 --atoms Rh=1 --atoms Ir=1 --atoms Ru=1 --atoms Co=1"
      + " --atoms Ni=1 --atoms Cu=1 --bond Pt-Pt=-1000 --bond Pd-Pt=1000 --bond Cu-Ni=-333"
      + " --ladder 1,5000,1000000 --rounds 15 --sweeps 2 --seed 1",
    """
      4 Pt, 4 Pd, 4 Rh, 4 Ir, 4 Ru, 4 Co, 4 Ni, 4 Cu on an fcc lattice, seed 1
      15 rounds of 2 sweeps, with 3 of them to warm up

         kelvin  meV/atom        Cv/k  swaps   short   long  ordering
            1.0   -305.42  5475644.59   0.0%   0.003  0.287  ######
         5000.0   -207.38        0.13   0.0%   0.002  0.292  ######
      1000000.0     74.72        0.00      -  -0.030  0.313  ######

      """,
  )
}

test "a very dilute alloy's energy prints as -0.00" with scenarios {
  expect_output(
    "--cells 9 --atoms Pt=2915 --atoms Co=1 --bond Pt-Co=-1 --copies 2 --rounds 4 --sweeps 1"
      + " --seed 1",
    """
      2915 Pt, 1 Co on an fcc lattice, seed 1
      4 rounds of 1 sweep, with 1 of them to warm up

      kelvin  meV/atom  Cv/k   swaps   short   long  ordering
       500.0     -0.00  0.00  100.0%  -0.000  0.032  #
      1000.0     -0.00  0.00       -  -0.000  0.032  #

      """,
  )
}

test "a pair that never meets in a measured round has no swap rate" with scenarios {
  expect_output(
    "--cells 2 --copies 5 --rounds 4 --warm-up 3 --sweeps 1 --seed 1",
    """
      24 Pt, 8 Co on an fcc lattice, seed 1
      4 rounds of 1 sweep, with 3 of them to warm up

      kelvin  meV/atom  Cv/k   swaps   short   long  ordering
       500.0   -180.00  0.00       -  -0.333  0.577  ############
       594.6   -180.00  0.00    0.0%  -0.333  0.577  ############
       707.1   -161.25  0.00       -  -0.194  0.354  #######
       840.9   -168.75  0.00  100.0%  -0.250  0.612  ############
      1000.0   -168.75  0.00       -  -0.250  0.456  #########

      """,
  )
}
