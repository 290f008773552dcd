// The terminal's tables about a followed lizard.
import unicode
import ./conduct { Followed, Obeyed, Tally }
import ./toes { degrees }
import ./tournament { Result, Tournament }

fn match_row(followed: Followed, result: Result) -> List<Text> {
  side = followed.view.side_in(result)
  rival = result.showing(side.other())
  [
    followed.played.name(rival.entrant),
    side.name,
    if result.winner is none { "drew" } else if result.winner == side { "won" } else { "lost" },
    degrees(result.margin),
    "{result.minutes}",
    "{result.showing(side).falls}",
    "{rival.betrayals}",
  ]
}

fn matches(followed: Followed) -> Text {
  played = followed.played
  view = followed.view
  in_order = view.matches(played.results).sorted_by(result => {
    side = view.side_in(result)
    rival = result.showing(side.other()).entrant
    place = played.standings.find_where(row => row.entrant == rival) else panic("it's in the field")
    (place, Int(side))
  })

  var rows: List<List<Text>> = [
    ["Rival", "Side", "Result", "Margin", "Minutes", "Falls", "Betrayed"],
  ]
  for result in in_order { rows.push(match_row(followed, result)) }
  unicode.format_table(rows, [:left, :left, :left, :right, :right, :right, :right])
}

fn clause_row(number: Str, wording: Str, tally: Tally) -> List<Text> {
  [number, wording, "{tally.obeyed}", "{tally.overruled}", "{tally.falls}"]
}

fn clauses(followed: Followed) -> Text {
  account = followed.account()
  var rows: List<List<Text>> = [["", "Clause", "Obeyed", "Overruled", "Falls"]]
  for index, wording in followed.entrant().clause_wordings() {
    rows.push(clause_row(clause_number(:clause(index)), wording, account.clauses[index]))
  }

  rows.push(clause_row("", "no motion", account.no_motion))
  rows.push(clause_row("", "no footwork", account.no_footwork))
  rows.push(clause_row("", "down", account.down))
  unicode.format_table(rows, [:right, :left, :right, :right, :right])
}

fn clause_number(obeyed: Obeyed) -> Text {
  match obeyed {
    :clause(index) => "{index + 1}"
    :no_clause => "-"
    :down => "down"
  }
}

fn replay(followed: Followed) -> Text {
  played = followed.played
  side = followed.side
  var rows: List<List<Text>> = [
    ["Minute", "Motion", "Footwork", "Gap", "Toe", "State", "Rival toe", "Rival state"],
  ]
  for done, turn in followed.turns {
    frame = played.replay[done + 1]
    rows.push([
      "{frame.minute}",
      clause_number(turn.motion),
      clause_number(turn.footwork),
      "{frame.gap()}",
      degrees(frame.lizard(side).hottest_toe()),
      frame.state(side),
      degrees(frame.lizard(side.other()).hottest_toe()),
      frame.state(side.other()),
    ])
  }

  title = "Replay: {played.replayed_name(side)} on the {side.name} side, against {played.replayed_name(side.other())}"
  "{title}\n{unicode.format_table(rows, [:right, :right, :right, :right, :right, :left, :right, :left])}"
}

// Returns each table after a blank line, or nothing if no lizard is followed.
pub fn as_text(played: Tournament) -> Text {
  followed = conduct.followed_in(played) else return ""
  "\n{matches(followed)}\n{clauses(followed)}\n{replay(followed)}"
}
