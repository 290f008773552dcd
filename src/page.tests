import html
import ./entries
import ./standings
import ./toes

// Returns the page's pieces of text in order, each between bars.
fn printed(svg: Str) -> Text {
  var text = "|"
  for token in html.tokens(svg) {
    if token is :text(words) and not words.is_blank() { text.add(words) }
    if token is :end(tag) and tag == "text" { text.add("|") }
  }

  text
}

const form = """
  Rock: plant all
  Leaner & <Son>: lean if touching; step closer; lift the hottest
  Cheat: step aside if leaned on; step closer; swap diagonals
  """

test "each row of the standings has its lizard's name, rule and figures" {
  played = tournament.play(entries.parse(form))
  text = printed(render(played))
  for row in played.standings {
    entrant = played.field[row.entrant]
    figures = standings.figures(row).join("|")
    expect text.contains("|{row.rank}|{entrant.name}|{entrant.wording}|{figures}|")
  }
}

test "the grid has every result, in its west lizard's row and its east lizard's column" {
  played = tournament.play(entries.parse(form))
  order = played.standings.map(row => row.entrant)
  var grid = "|{order.map(east => played.name(east)).join("|")}|"
  for west in order {
    grid.add("{played.name(west)}|")
    for east in order.filter(east => east != west) {
      result = played.results.first_where(r => r.west.entrant == west and r.east.entrant == east)
        else panic("unplayed")
      letter = if result.winner is some(:west) { "W" } else { "L" }
      grid.add("{letter} {toes.degrees(result.margin)} {result.minutes}′|")
    }
  }

  expect printed(render(played)).contains(grid)
}

test "the entry that readers are shown is a legal one" {
  expect entries.parse(sample_entry).size == 1
}

test "a dead heat is reported as one, and both lizards dive" {
  played = tournament.play(entries.parse("""
    A: hold if sun above 67; swap diagonals if held above 1
    B: hold if sun above 67; swap diagonals if held above 0
    """))
  minutes = played.closest.minutes
  text = printed(render(played))
  expect text.contains("|Dead heat on the dune!|A and B dive as one; ")
  expect text.contains("|{minutes}′ A dead heat! Both dive together, ")
  expect text.contains("|D {minutes}′|") and text.count("DIVE!") == 2
}
