// These tests run the real main on a simulated machine.
import server/scenarios { CommandResult, run_command }

const short_run = "--cells 2 --copies 5 --rounds 12 --sweeps 2"

fn with_tool(scene: fn()) { scenarios.run(main, autostart: false, scene) }

test "the output depends on the seed, and not on the threads" with scenarios {
  with_tool(() => {
    one = run_command("{short_run} --threads 1")
    expect one.exit_code == 0 and one.stderr.starts_with("1 thread, ")
    expect one.stdout.starts_with(
      "24 Pt, 8 Co on an fcc lattice, seed 1\n12 rounds of 2 sweeps, with 3 "
    )
    three = run_command("{short_run} --threads 3")
    expect three.stdout == one.stdout and three.stderr.starts_with("3 threads, ")
    expect run_command("{short_run} --seed 2").stdout.lines()[1..] != one.stdout.lines()[1..]
  })
}

// Its rounds are long enough for three threads to share one ladder, where one keeps a stretch.
test "nor does it depend on how the copies are shared" with scenarios {
  with_tool(() => {
    long_rounds = "--cells 2 --copies 5 --rounds 6 --warm-up 4 --sweeps 32"
    one = run_command("{long_rounds} --threads 1")
    expect one.stdout.contains("6 rounds of 32 sweeps, with 4 of them to warm up")
    expect run_command("{long_rounds} --threads 3").stdout == one.stdout
  })
}

test "a shared ladder starts no more threads than there are copies" with scenarios {
  with_tool(() => {
    result = run_command("--cells 2 --copies 2 --rounds 2 --sweeps 32 --threads 256")
    expect result.stderr.starts_with("2 threads, ")
  })
}

// If all bonds are alike, each atom has six bonds' worth of energy however they're arranged.
test "it simulates the alloy that it's given, and equal energies always swap" with scenarios {
  with_tool(() => {
    bonds = "--bond Pt-Pt=-5 --bond Rh-Pt=-5 --bond Rh-Rh=-5"
    result =
      run_command("{short_run} --atoms Pt=1 --atoms Rh=1 {bonds} --coldest 100 --hottest 1600")
    lines = result.stdout.lines()
    expect lines[0].starts_with("16 Pt, 16 Rh ")
    expect lines[4..9].map(line => line.words().list()[..4].join(" ")) == [
      "100.0 -30.00 0.00 100.0%",
      "200.0 -30.00 0.00 100.0%",
      "400.0 -30.00 0.00 100.0%",
      "800.0 -30.00 0.00 100.0%",
      "1600.0 -30.00 0.00 -",
    ]
  })
}

fn expect_refusal(arguments: Str, message: Str) {
  result = run_command(arguments)
  expect result.exit_code == 2 and result.stdout == ""
  expect result.stderr.contains(message)
}

test "bad options are refused, with the reason" with scenarios {
  with_tool(() => {
    expect_refusal("--coldest 1000", "--coldest has to be below --hottest")
    expect_refusal("--rounds 5 --warm-up 5", "--warm-up has to be less than --rounds")
    expect_refusal("--atoms Pt=1 --atoms Co=1", "--atoms needs at least one --bond")
    expect_refusal("--atoms Pt=2 --atoms Co=1 --bond Pt-Co=1", "don't divide the 256 sites")
    expect_refusal("--bond Pt-Ni=1", "isn't two of the alloy's elements")
    expect_refusal("--bond Pt-Co=1001", "--bond")
    expect_refusal("--cells 26", "--cells")
    expect_refusal("--copies 1", "--copies")
    for option in ["--coldest", "--rounds", "--sweeps", "--threads"] {
      expect_refusal("{option} 0", option)
    }
  })
}

fn expect_output(arguments: Str, output: Str) {
  result = run_command(arguments)
  expect result.exit_code == 0 and result.stdout == output
}

test "--ladder gives the temperatures" with scenarios {
  with_tool(
    () => expect_output(
      "--cells 2 --ladder 400,612.5,900 --rounds 197 --sweeps 2",
      """
        24 Pt, 8 Co on an fcc lattice, seed 1
        197 rounds of 2 sweeps, with 49 of them to warm up

        kelvin  meV/atom  Cv/k  swaps   short   long  ordering
         400.0   -180.00  0.00  87.8%  -0.333  0.657  #############
         612.5   -178.35  0.24  36.5%  -0.321  0.652  #############
         900.0   -166.19  0.50      -  -0.231  0.528  ###########

        """,
    )
  )
}

test "--ladder is refused if it's bad, or beside an option that it replaces" with scenarios {
  with_tool(() => {
    for bad in ["500", "600,500", "500,600.25", "0.9,2", "-1,2"] {
      expect_refusal("--ladder {bad}", "--ladder must be two or more rising kelvins")
    }

    for other in ["--copies 24", "--coldest 500", "--hottest 1000", "--coldest 2000"] {
      expect_refusal("--ladder 500,600,700 {other}", "--ladder can't be used with")
    }
  })
}

test "--check only adds to the output, and adds the same on any threads" with scenarios {
  with_tool(() => {
    // With 32 sweeps, three threads share one ladder.
    options = "--cells 2 --copies 4 --rounds 30 --sweeps {each(1, 32)}"
    plain = run_command(options)
    checked = run_command("{options} --check --threads 1")
    expect checked.exit_code == 0
    expect checked.stdout.starts_with("{plain.stdout}\nstandard errors\n")
    expect run_command("{options} --check --threads 3").stdout == checked.stdout
  })
}

test "--check needs ten measured rounds, and a million kelvin at most" with scenarios {
  with_tool(() => {
    small = "--cells 2 --copies 2 --sweeps 1 --check"
    for few in ["--rounds 12", "--rounds 100 --warm-up 91", "--rounds 20 --warm-up 30"] {
      expect_refusal("--cells 2 {few} --check", "--check needs at least 10")
    }

    expect_refusal("{small} --hottest 1000001", "--check can't be used with --hottest")
    for enough in ["--rounds 13", "--rounds 10 --warm-up 0 --coldest 1 --hottest 1000000"] {
      expect run_command("{small} {enough}").exit_code == 0
    }
  })
}

// Two copies swap after every even round. Both have been at the coldest by round 1, and from round
// 3 on, one comes back there in every odd round.
test "round trips are totaled over the copies, up to the last round" with scenarios {
  with_tool(() => {
    options = "--cells 2 --bond Pt-Co=0 --copies 2 --sweeps 1 --warm-up 0 --check"
    (rounds, trips) = each((2001, "999"), (2002, "1,000"))
    expect run_command("{options} --rounds {rounds}").stdout.contains("\nround trips: {trips}\n")
  })
}
