// The terminal's tables about a followed lizard.
import unicode
import ./conduct { Obeyed, Tally }
import ./toes { degrees }
import ./tournament { Result, Tournament, View }

fn match_row(played: Tournament, view: View, result: Result) -> List<Text> {
  side = view.side_in(result)
  rival = result.showing(side.other())
  [
    played.name(rival.entrant),
    side.name,
    if result.winner is none { "drew" } else if result.winner == side { "won" } else { "lost" },
    degrees(result.margin),
    "{result.minutes}",
    "{result.showing(side).falls}",
    "{rival.betrayals}",
  ]
}

fn matches(played: Tournament, view: View) -> Text {
  in_order = view.matches(played.results).sorted_by(result => {
    side = view.side_in(result)
    rival = result.showing(side.other()).entrant
    place = played.standings.find_where(row => row.entrant == rival) else panic("it's in the field")
    (place, Int(side))
  })

  var rows: List<List<Text>> = [
    ["Rival", "Side", "Result", "Margin", "Minutes", "Falls", "Betrayed"],
  ]
  for result in in_order { rows.push(match_row(played, view, result)) }
  unicode.format_table(rows, [:left, :left, :left, :right, :right, :right, :right])
}

fn clause_row(number: Str, wording: Str, tally: Tally) -> List<Text> {
  [number, wording, "{tally.obeyed}", "{tally.overruled}", "{tally.falls}"]
}

fn clauses(played: Tournament, view: View) -> Text {
  account = conduct.account(played, view)
  var rows: List<List<Text>> = [["", "Clause", "Obeyed", "Overruled", "Falls"]]
  for index, wording in played.field[view.entrant].clause_wordings() {
    rows.push(clause_row(clause_number(:clause(index)), wording, account.clauses[index]))
  }

  rows.push(clause_row("", "no motion", account.no_motion))
  rows.push(clause_row("", "no footwork", account.no_footwork))
  rows.push(clause_row("", "down", account.down))
  unicode.format_table(rows, [:right, :left, :right, :right, :right])
}

fn clause_number(obeyed: Obeyed) -> Text {
  match obeyed {
    :clause(index) => "{index + 1}"
    :no_clause => "-"
    :down => "down"
  }
}

fn replay(played: Tournament, view: View) -> Text {
  side = view.side_in(played.replayed)
  var rows: List<List<Text>> = [
    ["Minute", "Motion", "Footwork", "Gap", "Toe", "State", "Rival toe", "Rival state"],
  ]
  for done, turn in conduct.replayed_turns(played, view) {
    frame = played.replay[done + 1]
    rows.push([
      "{frame.minute}",
      clause_number(turn.motion),
      clause_number(turn.footwork),
      "{frame.gap()}",
      degrees(frame.lizard(side).hottest_toe()),
      frame.state(side),
      degrees(frame.lizard(side.other()).hottest_toe()),
      frame.state(side.other()),
    ])
  }

  title = "Replay: {played.replayed_name(side)} on the {side.name} side, against {played.replayed_name(side.other())}"
  "{title}\n{unicode.format_table(rows, [:right, :right, :right, :right, :right, :left, :right, :left])}"
}

// Returns each table after a blank line, or nothing if no lizard is followed.
pub fn as_text(played: Tournament) -> Text {
  view = played.view else return ""
  "\n{matches(played, view)}\n{clauses(played, view)}\n{replay(played, view)}"
}
