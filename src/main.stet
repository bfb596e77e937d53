import cli
import io
import system
import ./guest_file
import ./guests { Guest }
import ./matches
import ./replay
import ./report
import ./scoring
import ./tournament

// Keepers comb their halves of a hairy planet. Plays every pairing, prints the standings, and
// saves the closest match as an animated SVG.
data Options {
  seed: Int = 1,        // sets the morning's cowlick and the keepers' whims
  out: cli.File?,       // where to save the replay (default: cowlick.svg)
  guests: cli.File?,    // a file of one to eight keepers of your own (see README.md)
  keepers: List<Text>,  // who enters, in any case (default: everyone)
}

Options is cli.Cli {
  keepers as "KEEPER", out as "-o --out FILE", guests as "--guests FILE"
}

// All luck comes from the seed, so the same command gives the same tournament.
claim never uses Clock
claim never uses Random

// One save is all that can change a file.
claim never uses files except [files.read, io.save]
claim before io.save(_, _) { not io.save called }

// It destroys nothing but a replay. Either no ordinary file was found at its path, or whatever that
// file holds, given what was read of it, is nothing or a replay.
claim before io.save(saved, _) {
  (any io.stat(path) returned found { path == saved and found?.kind != :file })
    or (every contents: List<u8> {
      if io.holds(saved.display(), contents) { contents.is_empty() or replay.is_replay(contents) }
    })
}

fn main() -> u8 {
  // One tournament is played. The report is of that one, and what's saved is its closest match.
  claim tournament.play_all.calls.size <= 1
  claim before replay.draw(played) {
    any tournament.play_all(_, _) returned all { scoring.judge(played) == tournament.closest(all) }
  }

  claim before report.tournament_report(reported) {
    any tournament.play_all(_, _) returned all { reported == all }
  }

  claim before io.save(_, bytes) {
    any replay.draw(_) returned svg { bytes == svg.bytes }
  }

  // Nobody plays, and so nothing is reported or saved, once the guests' file has been refused.
  claim before tournament.play_all(_, _) { not guest_file.parse failed _ }

  // Where guests were read, nothing is saved until its path has been found not to be their file.
  claim before io.save(saved, _) {
    every io.read_text(read_from) returned _ { io.is_same_file(read_from, saved) returned false }
  }

  options = cli.read<Options>("cowlick", reject_repeats: true) catch e { return cli.report(e) }
  var guests = List<Guest>()
  if options.guests is some(file) {
    text = io.read_text(file.path()) catch e { return io.report(1, "cowlick: {e}") }
    guests = guest_file.parse(text) catch e {
      return io.report(2, system.unquoted_line("cowlick: {file.text()}:{e.line}: {e.problem}"))
    }
  }

  entrants = tournament.enter(guests, options.keepers) catch e {
    return cli.report(cli.invalid("cowlick", system.unquoted_line(e.problem)))
  }

  out: Path = options.out?.path() else "cowlick.svg"
  if options.guests is some(file) {
    is_guests_file = io.is_same_file(file.path(), out) catch e {
      return io.report(1, "cowlick: {e}")
    }

    if is_guests_file {
      problem = "the replay would be saved over the guests' file, so choose another --out"
      return io.report(2, system.unquoted_line("cowlick: {file.text()}: {problem}"))
    }
  }

  outcomes = tournament.play_all(entrants, options.seed)

  // A match is settled by its sides and the seed, so playing it again gives the same strokes.
  closest = matches.play(tournament.closest(outcomes).sides, options.seed)
  svg = replay.draw(closest)

  // This comes just before the save, so that it sees a file that was written during the tournament.
  may_save = may_save_over(out) catch e { return io.report(1, "cowlick: {e}") }
  if not may_save {
    problem = "it isn't a replay, so it won't be replaced: choose another --out"
    return io.report(2, system.unquoted_line("cowlick: {out}: {problem}"))
  }

  io.save(out, svg) catch e { return io.report(1, "cowlick: {e}") }

  io.write_stdout("{report.tournament_report(outcomes)}Its replay is in {out}.\n") catch e {
    return io.report(1, "cowlick: the standings were lost: {e}")
  }

  0
}

// An ordinary file has to be empty or a replay. Anything else, such as a device or a pipe, isn't
// opened, and is left for the save to accept or refuse.
fn may_save_over(path: Path) -> Bool {
  if io.stat(path)?.kind != :file { return true }
  var head: [u8; replay.head_size] = [0; replay.head_size]
  size = io.open(path).read_at(0, edit head)
  size == 0 or replay.is_replay(head[..size])
}
