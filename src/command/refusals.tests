// Commands that are refused, with the reason and exit code 2.
import server/scenarios { read_file, run_command, write_file }
import /src/main { with_tool }

fn expect_refusal(arguments: Str, message: Str) {
  result = run_command(arguments)
  expect result.exit_code == 2 and result.stdout == ""
  expect result.stderr.contains(message)
}

test "a bad alloy is refused" with scenarios {
  with_tool(() => {
    expect_refusal("--cells 26", "--cells")
    expect_refusal("--atoms Pt=1 --atoms Co=1", "--atoms needs at least one --bond")
    expect_refusal("--atoms Pt=2 --atoms Co=1 --bond Pt-Co=1", "don't divide the 256 sites")
    expect_refusal("--cells 2 --atoms Pt=2 --atoms Co=1 --bond Pt-Co=-60", "shares")
    expect_refusal("--cells 2 --bond Pt-Co=-60 --bond Co-Pt=-60", "twice")
    expect_refusal("--bond Pt-Ni=1", "isn't two of the alloy's elements")
    expect_refusal("--bond Pt-Co=1001", "--bond")
  })
}

test "bad temperatures are refused, and so is --ladder beside an option that it replaces"
    with scenarios {
  with_tool(() => {
    expect_refusal("--coldest 0", "--coldest")
    expect_refusal("--coldest 1000", "--coldest has to be below --hottest")
    for bad in ["500", "600,500", "500,600.25", "0.9,2", "-1,2"] {
      expect_refusal("--ladder {bad}", "--ladder must be 2 to 10000 rising kelvins")
    }

    for other in ["--copies 24", "--coldest 500", "--hottest 1000", "--coldest 2000"] {
      expect_refusal("--ladder 500,600,700 {other}", "--ladder can't be used with")
    }
  })
}

test "a count of rounds, sweeps, threads or temperatures is refused if it's out of range"
    with scenarios {
  with_tool(() => {
    for option in ["--rounds", "--sweeps", "--threads"] { expect_refusal("{option} 0", option) }
    expect_refusal("--rounds 5 --warm-up 5", "--warm-up has to be less than --rounds")
    expect_refusal("--copies 1", "--copies")

    small = "--cells 2 --rounds 1 --sweeps 1"
    for copies in ["5000000000", "99999999999999999999", "4000000000", "10001"] {
      expect_refusal("{small} --copies {copies}", "--copies must be 2 to 10000 ")
    }

    expect_refusal(
      "--cells 2 --copies 20000 --coldest 100000 --hottest 1000000 --rounds 20 --sweeps 1 --check",
      "--copies must be 2 to 10000 ",
    )

    ladder = List.filled_by(10_001, below => "{below + 1}").join(",")
    expect_refusal("{small} --ladder {ladder}", "--ladder must be 2 to 10000 ")
  })
}

test "--check is refused with under ten measured rounds, or over a million kelvin" with scenarios {
  with_tool(() => {
    for few in ["--rounds 12", "--rounds 100 --warm-up 91", "--rounds 20 --warm-up 30"] {
      expect_refusal("--cells 2 {few} --check", "--check needs at least 10")
    }

    small = "--cells 2 --copies 2 --sweeps 1 --check"
    expect_refusal("{small} --hottest 1000001", "--check can't be used with --hottest")
  })
}

test "a refused command leaves the file alone" with scenarios {
  with_tool(() => {
    expect_refusal("--cells 2 --save", "--save")
    write_file("low.xyz", "an older file\n")
    expect_refusal("--save low.xyz --cells 26", "--cells")
    expect_refusal("--save low.xyz --bond Pt-Ni=1", "isn't two of the alloy's elements")
    expect_refusal("--save new.xyz --rounds 5 --check", "--check needs")
    expect read_file("low.xyz") == "an older file\n" and read_file("new.xyz") is none
  })
}
