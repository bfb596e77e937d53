// The results of a tournament, in words.
import unicode
import ./keepers { Keeper }
import ./scoring { Outcome, hours }
import ./tournament { Standing }

pub fn tournament_report(outcomes: [Outcome]) -> Text {
  rows = tournament.standings(outcomes)
  closest = tournament.closest(outcomes)
  (west, east) = (closest.sides.west.title(), closest.sides.east.title())
  """
    Minutes smooth, west-east. A star marks the winner.
    {results_grid(rows.map(row => row.keeper), outcomes)}
    Standings after {outcomes.size} matches
    {standings_table(rows)}
    The closest match was {west} (west) against {east} (east).
    {verdict(closest)}

    """
}

// Each keeper has a row for their matches in the west, and a column for those in the east.
fn results_grid(keepers: [Keeper], outcomes: [Outcome]) -> Text {
  var rows: List<List<Text>> = [["West \\ East"]]
  for keeper in keepers { rows[0].push(keeper.title()) }
  for west in keepers {
    var row: List<Text> = [west.title()]
    for east in keepers {
      played =
        outcomes.first_where(outcome => outcome.sides.west == west and outcome.sides.east == east)
      row.push(if played is some(outcome) { score_line(outcome) } else { "-" })
    }

    rows.push(row)
  }

  unicode.format_table(rows, [])
}

fn score_line(outcome: Outcome) -> Text {
  match outcome.winner {
    :west => "*{outcome.west}-{outcome.east}"
    :east => "{outcome.west}-{outcome.east}*"
  }
}

fn standings_table(standings: [Standing]) -> Text {
  var rows: List<List<Text>> = [["", "Keeper", "Smooth", "Won", "Lost"]]
  for place, row in standings {
    name = row.keeper.title()
    rows.push(["{place + 1}", name, hours(row.minutes), "{row.wins}", "{row.losses}"])
  }

  // The habits are added afterward, since format_table would take out marks of text direction.
  lined_up = unicode.format_table(rows, [:right, :left, :right, :right, :right])
  var text = ""
  for i, line in lined_up.lines() {
    text.add("{line}  {if i == 0 { "Habit" } else { standings[i - 1].keeper.habit() }}\n")
  }

  text
}

pub fn verdict(outcome: Outcome) -> Text {
  winner = outcome.sides.on(outcome.winner).title()
  how = if outcome.margin() == 0 {
    "They tied on {hours(outcome.west)}, and {winner} won for being smooth last"
  } else {
    "{winner} won by {outcome.margin()} minutes"
  }

  "{how}, after {outcome.passes.with_noun("pass", "passes")} of the cowlick."
}
