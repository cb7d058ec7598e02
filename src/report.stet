// The text that a run prints.
import unicode
import ./lowest { Found }
import ./plan { Plan }
import ./results { Results, Row }
import ./temperatures { Kelvin, Percent, Tenths }
import ./timing { Timing }

const bar_width = 20
const enough_swaps: Percent = 20

pub fn results_text(plan: Plan, results: Results) -> Text {
  atoms = plan.alloy.elements.map(element => "{element.count} {element.name}").join(", ")
  rounds = Int(plan.rounds).with_noun("round", "rounds")
  sweeps = Int(plan.sweeps).with_noun("sweep", "sweeps")
  var cells: List<List<Text>> = [
    ["kelvin", "meV/atom", "Cv/k", "swaps", "short", "long", "ordering"],
  ]
  for at, row in results.rows {
    cells.push(row_cells(row, plan.kelvins[at], plan.alloy.atom_count()))
  }

  "{atoms} on an fcc lattice, seed {plan.seed}\n"
    + "{rounds} of {sweeps}, with {plan.warm_up.with_commas()} of them to warm up\n\n"
    + unicode.format_table(cells, [:right; 6])
}

// What --save adds after the results.
pub fn lowest_text(plan: Plan, found: Found) -> Text {
  per_atom = F64(found.energy) / F64(plan.alloy.atom_count())
  "\nlowest: {found.energy.with_commas()} meV ({per_atom.to_fixed(2)} meV/atom), "
    + "at {plan.kelvins[found.rung].to_fixed(1)} kelvin in round {(found.round + 1).with_commas()}\n"
}

// What --check adds after the results.
pub fn check_text(plan: Plan, results: Results) -> Text {
  kelvins = plan.kelvins.map(kelvin => Kelvin(as_printed(kelvin)))
  swap_rates = results.rows[..results.rows.size - 1].map(
    row => Percent(as_printed(100.0 * swap_fraction(row)))
  )
  round_trips = results.rows[0].round_trips
  "\nstandard errors\n{errors_table(plan, results)}\n"
    + "round trips: {round_trips.with_commas()}\n"
    + warnings_text(round_trips, kelvins, swap_rates)
    + "next: --ladder {temperatures.suggest(kelvins, swap_rates).text()}\n"
}

fn warnings_text(round_trips: Size, kelvins: [Kelvin], swap_rates: [Percent]) -> Text {
  var text = ""
  if round_trips < kelvins.size { text += "warning: fewer round trips than copies\n" }
  for at, rate in swap_rates {
    if rate < enough_swaps {
      text += "warning: few swaps between {kelvins[at]} and {kelvins[at + 1]}\n"
    }
  }

  if text.is_empty() { "no warnings\n" } else { text }
}

fn errors_table(plan: Plan, results: Results) -> Text {
  atoms = F64(plan.alloy.atom_count())
  var cells: List<List<Text>> = [["kelvin", "meV/atom", "Cv/k", "short", "long"]]
  for at, row in results.rows {
    errors = row.series.standard_errors(plan.kelvins[at])
    cells.push([
      plan.kelvins[at].to_fixed(1),
      (errors.energy / atoms).to_fixed(3),
      (errors.heat_capacity / atoms).to_fixed(3),
      errors.short_range.to_fixed(4),
      errors.long_range.to_fixed(4),
    ])
  }

  unicode.format_table(cells, [:right; 5])
}

pub fn timing_text(timing: Timing) -> Text {
  idle = timing.idle_fraction().map(fraction => percent(fraction)) else "-"
  seconds = timing.elapsed.float_seconds().to_fixed(2)
  "{timing.threads.with_noun("thread", "threads")}, {seconds} s, idle {idle}"
}

fn row_cells(row: Row, kelvin: F64, atoms: Size) -> List<Text> {
  tally = row.series.tally
  [
    kelvin.to_fixed(1),
    (tally.energy / F64(atoms)).to_fixed(2),
    (tally.heat_capacity(kelvin) / F64(atoms)).to_fixed(2),
    if row.meetings == 0 { "-" } else { percent(swap_fraction(row)) },
    tally.short_range.to_fixed(3),
    tally.long_range.to_fixed(3),
    "#".repeat((tally.long_range * F64(bar_width)).round().to_int_clamped(0, bar_width)),
  ]
}

fn swap_fraction(row: Row) -> F64 { F64(row.swaps) / F64(row.meetings) }

// This goes through the text, so that it can't round a near tie differently from the table.
fn as_printed(number: F64) -> Tenths {
  Tenths.read(number.to_fixed(1))
    else panic("a checked run's kelvins and swap rates are small numbers")
}

fn percent(fraction: F64) -> Text { "{(100.0 * fraction).to_fixed(1)}%" }
