import cli
import io
import ./keepers { Keeper }
import ./report
import ./tournament

// Keepers comb their halves of a hairy planet. Plays every pairing, and prints the standings.
data Options {
  seed: Int = 1,          // sets the morning's cowlick and the keepers' whims
  keepers: List<Keeper>,  // who enters (default: everyone)
}
  where keepers.is_empty() or keepers.any(keeper => keeper != keepers[0]),
    "name at least two different keepers"

Options is cli.Cli { keepers as "KEEPER" }

fn main() -> u8 {
  options = cli.read<Options>("cowlick") catch e { return cli.report(e) }
  entrants = Keeper.all.filter(keeper => options.keepers.is_empty() or options.keepers.has(keeper))
  outcomes = tournament.play_all(entrants, options.seed)
  io.write_stdout(report.tournament_report(outcomes)) catch e {
    return io.report(1, "cowlick: the standings were lost: {e}")
  }

  0
}
