import cli
import ./lattice { Cells }

// Simulates an alloy at many temperatures at once, by replica exchange.
data Options {
  cells: Cells = 4,  // cubic cells along each edge, of 4 atoms each
}

Options is cli.Cli

fn main() -> u8 {
  options = cli.read<Options>("tempering") catch e { return cli.report(e) }
  Console.print("{lattice.site_count(options.cells)} sites")
  0
}
