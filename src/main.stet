// The command. Results go to standard output, which depends only on the options and never on
// --threads. The timing goes to standard error.
import cli
import cores
import io
import ./alloy { Alloy, BondEnergy, Share }
import ./choice { Processor }
import ./lattice { Cells }
import ./plan { Count, Plan }
import ./report
import ./series { block_count }
import ./sharing
import ./temperatures { Temperatures, max_count, max_kelvin }
import ./thermal
import ./timing { Threads, Timing }
import ./xyz

type WholeKelvin = Int where it >= 1

// It reads itself, since std/cli wouldn't give the limit for a number that's beyond an Int.
type Copies { count: Int } where 2 <= count <= max_count

Copies is Shown, FromText {
  misfit = "must be 2 to 10000"

  fn text(self) -> Text { "{@count}" }

  fn read(text: Str) -> Copies? {
    count = try text.to_int()
    if 2 <= count <= max_count { Copies { count } } else { none }
  }
}

// Simulates an alloy at many temperatures at once, by replica exchange.
data Options {
  cells: Cells = 4,  // cubic cells along each edge, of 4 atoms each
  atoms: List<(Text, Share)>,  // an element and its share (default: Pt=3 and Co=1)
  bonds: List<(Text, BondEnergy)>,  // a bond's energy (default: Pt-Co=-60)
  coldest: WholeKelvin?,  // the lowest temperature, in kelvin (default: 500)
  hottest: WholeKelvin?,  // the highest (default: 1000)
  copies: Copies?,  // how many temperatures, with a copy for each (2 to 10000) (default: 24)
  ladder: Temperatures?,  // 2 to 10000 temperatures, in place of those three, as in 400,612.5,900
  rounds: Count = 4000,  // how many times each copy runs and then meets a neighbor
  warm_up: Size?,  // how many of the rounds aren't measured (default: a quarter)
  sweeps: Count = 20,  // moves that each atom tries in a round
  seed: u64 = 1,  // the same seed gives the same results
  // the most threads to use, up to the cores or copies (default: one per 128 moves in a round)
  threads: Threads?,
  check: Bool,      // add standard errors, round trips, warnings and a ladder for the next run
  save: cli.File?,  // write the arrangement with the lowest energy to FILE, as extended XYZ
}
  where ladder is none or (coldest is none and hottest is none and copies is none),
    "--ladder can't be used with --coldest, --hottest or --copies",
    not check or rounds - warm_up_rounds(warm_up, rounds) >= block_count,
    "--check needs at least 10 --rounds after the --warm-up",
    not check or (hottest else default_hottest) <= max_kelvin,
    "--check can't be used with --hottest above 1000000",
    (coldest else default_coldest) < (hottest else default_hottest),
    "--coldest has to be below --hottest",
    (warm_up else 0) < rounds, "--warm-up has to be less than --rounds",
    atoms.is_empty() or not bonds.is_empty(), "--atoms needs at least one --bond"

Options is cli.Cli {
  atoms as "--atoms NAME=SHARE",
  bonds as "--bond PAIR=MEV",
  copies as "--copies N",
  ladder as "--ladder KELVINS",
  save as "--save FILE"
}

const default_atoms: List<(Text, Share)> = [("Pt", 3), ("Co", 1)]
const default_bonds: List<(Text, BondEnergy)> = [("Pt-Co", -60)]
const default_coldest = 500
const default_hottest = 1000
const default_copies = 24

fn warm_up_rounds(given: Size?, rounds: Count) -> Size { given else (rounds / 4) }

fn Options.kelvins(self) -> List<F64> {
  claim 2 <= result.size <= max_count

  if @ladder is some(given) { return given.kelvins.map(kelvin => F64(kelvin)) }

  (coldest, hottest) = (@coldest else default_coldest, @hottest else default_hottest)
  thermal.geometric(F64(coldest), F64(hottest), @copies?.count else default_copies)
}

// A plan has nothing of --check, so a run is the same with it or without.
fn Options.plan(self) -> Plan {
  atoms = if @atoms.is_empty() { default_atoms } else { @atoms }
  bonds = if @bonds.is_empty() { default_bonds } else { @bonds }
  Plan {
    alloy: Alloy.new(@cells, atoms, bonds),
    kelvins: @kelvins(),
    warm_up: warm_up_rounds(@warm_up, @rounds),
    rounds: @rounds,
    sweeps: @sweeps,
    seed: @seed,
    keeps_lowest: @save is not none,
  }
}

fn stdout_path() -> Path { "/dev/stdout" }

// The printed results are never replaced: a file is saved only if it isn't where they went.
claim before io.save_or_print(out, _) {
  if out is some(path) { io.is_same_file(path, stdout_path()) returned false }
}

fn main() -> u8 {
  // A refused command leaves the file alone.
  claim if result == 2 { io.save_or_print never called }
  claim never uses files except [io.is_same_file, io.save_or_print]

  options = cli.read<Options>("tempering") catch e { return cli.report(e) }
  plan = options.plan() catch problem {
    return cli.report(cli.invalid("tempering", problem.message()))
  }

  processor: Processor = if Chip.vector_width() is :bytes64 {
    :with_avx512
  } else {
    :without_avx512
  }

  run = sharing.run(plan, options.threads, cores.count(), processor)
  var output = report.results_text(plan, run.results)
  if run.lowest is some(found) { output += report.lowest_text(plan, found) }

  // This comes last, so that the output without --check is the start of the output with it.
  if options.check { output += report.check_text(plan, run.results) }

  // If either the results or the file can't be written, the other still is.
  var exit_code = print_results(output, run.timing)
  if options.save is some(file) {
    found = run.lowest else panic("a run that saves keeps its lowest")
    save_arrangement(file.path(), xyz.text(plan.alloy, found.sites)) catch e {
      exit_code = io.report(1, "tempering: the arrangement wasn't saved: {e}")
    }
  }

  exit_code
}

fn print_results(output: Str, timing: Timing) -> u8 {
  io.write_stdout(output) catch e { return io.report(1, "tempering: the results were lost: {e}") }

  io.print_error(report.timing_text(timing))
  0
}

fn save_arrangement(file: Path, text: Str) {
  out: Path? = if io.is_same_file(file, stdout_path()) { none } else { file }
  io.save_or_print(out, add => add(text))
}
