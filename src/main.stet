import cli
import io
import system
import ./guest_file
import ./guests { Guest }
import ./keepers { Keeper }
import ./matches
import ./replay
import ./report
import ./scoring
import ./tournament

// Keepers comb their halves of a hairy planet. Plays every pairing, prints the standings, and
// saves the closest match as an animated SVG.
data Options {
  seed: Int = 1,        // sets the morning's cowlick and the keepers' whims
  out: cli.File?,       // where to save the replay (default: cowlick.svg)
  guests: cli.File?,    // a file of one to eight keepers of your own (see README.md)
  keepers: List<Text>,  // who enters, in any case (default: everyone)
}

Options is cli.Cli {
  keepers as "KEEPER", out as "-o --out FILE", guests as "--guests FILE"
}

// Why a file that the command names won't do. The place is its path, with a line if there is one.
data Refusal { place: Text, problem: Text }

data LostStandings { cause: io.Error }

// All luck comes from the seed, so the same command gives the same tournament.
claim never uses Clock
claim never uses Random

// One save is all that can change a file.
claim never uses files except [files.read, io.save]
claim before io.save(_, _) { not io.save called }

// What's saved is a replay that was drawn.
claim before io.save(_, bytes) {
  any replay.draw(_) returned svg { bytes == svg.bytes }
}

// Where guests were read, nothing is saved until its path has been found not to be their file.
claim before io.save(saved, _) {
  every io.read_text(read_from) returned _ { io.is_same_file(read_from, saved) returned false }
}

// The save destroys nothing but a replay. Either no ordinary file was found at its path, or
// whatever that file holds, given what was read of it, is nothing or a replay.
claim before io.save(saved, _) {
  (any io.stat(path) returned found { path == saved and found?.kind != :file })
    or (every contents: List<u8> {
      if io.holds(saved.display(), contents) { contents.is_empty() or replay.is_replay(contents) }
    })
}

fn main() -> u8 {
  // One tournament is played. The report is of that one, and the replay is of its closest match.
  claim tournament.play_all.calls.size <= 1
  claim before replay.draw(played) {
    any tournament.play_all(_, _) returned all { scoring.judge(played) == tournament.closest(all) }
  }

  claim before report.tournament_report(reported) {
    any tournament.play_all(_, _) returned all { reported == all }
  }

  // Nobody plays, and so nothing is reported or saved, once the guests' file has been refused.
  claim before tournament.play_all(_, _) { not guest_file.parse failed _ }

  run() catch e {
    return match e {
      cli.Error(error) => cli.report(error)
      tournament.BadNames(names) =>
        cli.report(cli.invalid("cowlick", system.unquoted_line(names.problem)))
      Refusal(refusal) =>
        io.report(2, system.unquoted_line("cowlick: {refusal.place}: {refusal.problem}"))
      io.Error(error) => io.report(1, "cowlick: {error}")
      LostStandings(lost) => io.report(1, "cowlick: the standings were lost: {lost.cause}")
    }
  }

  0
}

fn run() {
  options = cli.read<Options>("cowlick", reject_repeats: true)
  out: Path = options.out?.path() else "cowlick.svg"
  entrants = admit_entrants(options, out)
  outcomes = tournament.play_all(entrants, options.seed)

  // A match is settled by its sides and the seed, so playing it again gives the same strokes.
  svg = replay.draw(matches.play(tournament.closest(outcomes).sides, options.seed))

  // This comes just before the save, so that it sees a file that was written during the tournament.
  protect_old_file(out)
  io.save(out, svg)

  io.write_stdout("{report.tournament_report(outcomes)}Its replay is in {out}.\n") catch cause {
    fail LostStandings { cause }
  }
}

// A mistake in the guests' file is reported first, then one in the names, and then one in --out.
fn admit_entrants(options: Options, out: Path) -> List<Keeper> {
  file = options.guests else return tournament.enter([], options.keepers)
  guests = read_guests(file)
  entrants = tournament.enter(guests, options.keepers)
  protect_guests_file(file, out)
  entrants
}

fn read_guests(file: cli.File) -> List<Guest> {
  text = io.read_text(file.path())
  guest_file.parse(text) catch mistake {
    fail Refusal { place: "{file.text()}:{mistake.line}", problem: mistake.problem }
  }
}

fn protect_guests_file(file: cli.File, out: Path) {
  if io.is_same_file(file.path(), out) {
    problem = "the replay would be saved over the guests' file, so choose another --out"
    fail Refusal { place: file.text(), problem }
  }
}

// An ordinary file has to be empty or a replay. Anything else, such as a device or a pipe, isn't
// opened, and is left for the save to accept or refuse.
fn protect_old_file(out: Path) {
  if io.stat(out)?.kind != :file { return }
  var head: [u8; replay.head_size] = [0; replay.head_size]
  size = io.open(out).read_at(0, edit head)
  if size > 0 and not replay.is_replay(head[..size]) {
    problem = "it isn't a replay, so it won't be replaced: choose another --out"
    fail Refusal { place: "{out}", problem }
  }
}
