// The terminal's tables about a followed lizard.
import unicode
import ./toes { degrees }
import ./tournament { Result, Tournament, View }

fn match_row(played: Tournament, view: View, result: Result) -> List<Text> {
  side = view.side_in(result)
  rival = result.showing(side.other())
  [
    played.name(rival.entrant),
    side.name,
    if result.winner is none { "drew" } else if result.winner == side { "won" } else { "lost" },
    degrees(result.margin),
    "{result.minutes}",
    "{result.showing(side).falls}",
    "{rival.betrayals}",
  ]
}

fn matches(played: Tournament, view: View) -> Text {
  in_order = view.matches(played.results).sorted_by(result => {
    side = view.side_in(result)
    rival = result.showing(side.other()).entrant
    place = played.standings.find_where(row => row.entrant == rival) else panic("it's in the field")
    (place, Int(side))
  })

  var rows: List<List<Text>> = [
    ["Rival", "Side", "Result", "Margin", "Minutes", "Falls", "Betrayed"],
  ]
  for result in in_order { rows.push(match_row(played, view, result)) }
  unicode.format_table(rows, [:left, :left, :left, :right, :right, :right, :right])
}

// Returns each table after a blank line, or nothing if no lizard is followed.
pub fn as_text(played: Tournament) -> Text {
  view = played.view else return ""
  "\n{matches(played, view)}"
}
