// How many threads a command gets, and that its output doesn't depend on them.
import server/scenarios { run_command }
import /src/main { expect_output, short_run, with_tool }

test "the output depends on the seed, and not on the threads" with scenarios {
  with_tool(() => {
    one = run_command("{short_run} --threads 1")
    expect one.exit_code == 0 and one.stderr.starts_with("1 thread, ")
    expect one.stdout.starts_with(
      "24 Pt, 8 Co on an fcc lattice, seed 1\n12 rounds of 2 sweeps, with 3 "
    )
    three = run_command("{short_run} --threads 3")
    expect three.stdout == one.stdout and three.stderr.starts_with("3 threads, ")
    expect run_command("{short_run} --seed 2").stdout.lines()[1..] != one.stdout.lines()[1..]
  })
}

// Its rounds are long enough for three threads to share one ladder, where one keeps a stretch.
test "the output doesn't depend on how the copies are shared" with scenarios {
  with_tool(() => {
    long_rounds = "--cells 2 --copies 5 --rounds 6 --warm-up 4 --sweeps 32"
    one = run_command("{long_rounds} --threads 1")
    expect one.stdout.contains("6 rounds of 32 sweeps, with 4 of them to warm up")
    expect run_command("{long_rounds} --threads 3").stdout == one.stdout
  })
}

test "a shared ladder starts no more threads than there are copies" with scenarios {
  with_tool(() => {
    result = run_command("--cells 2 --copies 2 --rounds 2 --sweeps 32 --threads 256")
    expect result.stderr.starts_with("2 threads, ")
  })
}

test "without --threads, a run of tiny rounds gets one thread" with scenarios {
  with_tool(() => {
    result = run_command("--cells 2 --copies 4 --rounds 3001 --sweeps 1 --seed 1")
    expect result.exit_code == 0 and result.stderr.starts_with("1 thread, ")
    expect result.stdout == """
      24 Pt, 8 Co on an fcc lattice, seed 1
      3,001 rounds of 1 sweep, with 750 of them to warm up

      kelvin  meV/atom  Cv/k  swaps   short   long  ordering
       500.0   -179.60  0.08  82.1%  -0.330  0.691  ##############
       630.0   -177.11  0.38  56.4%  -0.312  0.657  #############
       793.7   -169.60  0.60  52.2%  -0.256  0.564  ###########
      1000.0   -161.14  0.33      -  -0.194  0.466  #########

      """
  })
}

test "three threads with a copy each give the known results on 8 cells" with scenarios {
  expect_output(
    "--cells 8 --copies 3 --rounds 9 --sweeps 2 --threads 3 --seed 1",
    """
      1536 Pt, 512 Co on an fcc lattice, seed 1
      9 rounds of 2 sweeps, with 2 of them to warm up

      kelvin  meV/atom  Cv/k  swaps   short   long  ordering
       500.0   -165.03  1.03   0.0%  -0.222  0.196  ####
       707.1   -158.72  0.40   0.0%  -0.176  0.072  #
      1000.0   -154.43  0.06      -  -0.144  0.076  ##

      """,
  )
}
