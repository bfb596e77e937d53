import cli
import io
import ./keepers { Keeper, Resident }
import ./matches
import ./replay
import ./report
import ./scoring
import ./tournament

// Keepers comb their halves of a hairy planet. Plays every pairing, prints the standings, and
// saves the closest match as an animated SVG.
data Options {
  seed: Int = 1,            // sets the morning's cowlick and the keepers' whims
  out: cli.File?,           // where to save the replay (default: cowlick.svg)
  keepers: List<Resident>,  // who enters (default: everyone)
}
  where keepers.is_empty() or keepers.any(keeper => keeper != keepers[0]),
    "name at least two different keepers"

Options is cli.Cli { keepers as "KEEPER", out as "-o --out FILE" }

// All luck comes from the seed, so the same command gives the same tournament.
claim never uses Clock
claim never uses Random

fn main() -> u8 {
  // One tournament is played. The report is of that one, and what's saved is its closest match.
  claim tournament.play_all.calls.size <= 1
  claim before replay.draw(played) {
    any tournament.play_all(_, _) returned all { scoring.judge(played) == tournament.closest(all) }
  }

  claim before report.tournament_report(reported) {
    any tournament.play_all(_, _) returned all { reported == all }
  }

  claim before io.save(_, bytes) {
    any replay.draw(_) returned svg { bytes == svg.bytes }
  }

  options = cli.read<Options>("cowlick") catch e { return cli.report(e) }
  named = Resident.all.filter(keeper => options.keepers.is_empty() or options.keepers.has(keeper))
  entrants = named.map(resident => Keeper.resident(resident))
  outcomes = tournament.play_all(entrants, options.seed)

  // A match is settled by its sides and the seed, so playing it again gives the same strokes.
  closest = matches.play(tournament.closest(outcomes).sides, options.seed)
  out: Path = options.out?.path() else "cowlick.svg"
  io.save(out, replay.draw(closest)) catch e { return io.report(1, "cowlick: {e}") }

  io.write_stdout("{report.tournament_report(outcomes)}Its replay is in {out}.\n") catch e {
    return io.report(1, "cowlick: the standings were lost: {e}")
  }

  0
}
