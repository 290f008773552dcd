// The league table, as the terminal and the page both print it.
import unicode
import ./toes
import ./tournament { Standing, Tournament }

pub const headings: List<Text> = ["P", "W", "D", "L", "Pts", "Heat diff", "Falls", "Betrayals"]

pub fn signed_degrees(heat: Int) -> Text {
  sign = if heat > 0 { "+" } else if heat < 0 { "-" } else { "" }
  "{sign}{toes.degrees(heat.abs())}"
}

// Returns a figure for each of the headings.
pub fn figures(row: Standing) -> List<Text> {
  [
    "{row.won + row.drawn + row.lost}",
    "{row.won}",
    "{row.drawn}",
    "{row.lost}",
    "{row.points()}",
    signed_degrees(row.heat_difference),
    "{row.falls}",
    "{row.betrayals}",
  ]
}

pub fn as_text(tournament: Tournament) -> Text {
  var rows: List<List<Text>> = [["", "Lizard"]]
  rows[0].extend(headings)
  for row in tournament.standings {
    var cells: List<Text> = ["{row.rank}", tournament.name(row.entrant)]
    cells.append(figures(row))
    rows.push(cells)
  }

  alignments: List<unicode.Align> =
    List.filled_by(rows[0].size, column => if column == 1 { :left } else { :right })
  unicode.format_table(rows, alignments)
}

expect figures(Standing {
  entrant: 0,
  won: 7,
  drawn: 1,
  lost: 2,
  heat_difference: -5,
  falls: 3,
  betrayals: 4,
}) == ["10", "7", "1", "2", "15", "-0.05°", "3", "4"]

expect signed_degrees(0) == "0.00°" and signed_degrees(1230) == "+12.30°"
