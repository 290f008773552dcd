import html
import ./entries
import ./samples { brutus, cheat, dancer, dead_heat, in_degrees, leaner, play_form, rock }
import ./sand
import ./standings
import ./toes
import ./viewer { Mark, Viewer }

// Returns the page's pieces of text in order, each between bars.
fn printed(svg: Str) -> Text {
  var text = "|"
  for token in html.tokens(svg) {
    if token is :text(words) and not words.is_blank() { text.add(words) }
    if token is :end(tag) and tag == "text" { text.add("|") }
  }

  text
}

const form = """
  Rock: plant all
  Leaner & <Son>: {leaner}
  Cheat: {cheat}
  """

test "each row of the standings has its lizard's name, rule and figures" {
  played = play_form(form)
  text = printed(render(played))
  for row in played.standings {
    entrant = played.field[row.entrant]
    figures = standings.figures(row).join("|")
    expect text.contains("|{row.rank}|{entrant.name}|{entrant.wording}|{figures}|")
  }
}

test "the grid has every result, in its west lizard's row and its east lizard's column" {
  played = play_form(form)
  order = played.standings.map(row => row.entrant)
  var grid = "|{order.map(east => played.name(east)).join("|")}|"
  for west in order {
    grid.add("{played.name(west)}|")
    for east in order.filter(east => east != west) {
      result = played.results.first_where(r => r.west.entrant == west and r.east.entrant == east)
        else panic("unplayed")
      letter = if result.winner is some(:west) { "W" } else { "L" }
      grid.add("{letter} {toes.degrees(result.margin)} {result.minutes}′|")
    }
  }

  expect printed(render(played)).contains(grid)
}

test "the entry that readers are shown is a legal one" {
  expect entries.parse(sample_entry).size == 1
}

test "a dead heat is reported as one, and both lizards dive" {
  played = samples.duel(dead_heat.0, dead_heat.1)
  minutes = played.replayed.minutes
  text = printed(render(played))
  expect text.contains("|Dead heat on the dune!|Ann and Bob dive as one; ")
  expect text.contains("|{minutes}′ A dead heat! Both dive together, ")
  expect text.contains("|D {minutes}′|") and text.count("DIVE!") == 2
}

// Returns the text below the first mark with one heading, and above the next with another.
fn section(marks: [Mark], heading: Str, next_heading: Str = "") -> List<Mark> {
  start = marks.find_where(mark => mark.words() == heading) else panic("there's no {heading}")
  texts = marks[start + 1..].filter(mark => mark.is_a("text"))
  copy texts[..texts.find_where(mark => mark.words() == next_heading) else texts.size]
}

// Returns what's printed level with a row's name and in line with a column's heading.
fn cell(marks: [Mark], row: Mark, column: Mark) -> Mark? {
  marks.first_where(mark => mark.anchor().is_at(column.anchor().x, row.anchor().y))
}

const grid_title = "Every match, from both sides of the crest"

test "each figure in the standings is under its own heading, on the page and in the terminal" {
  played = samples.whole_cast()
  shown = Viewer(render(played))
  league = section(shown.seen_at(none), "Final standings", grid_title)
  lines = standings.as_text(played).lines().map(line => line.words().list().join(" "))
  expect lines.size == played.field.size + 1
    and lines[0] == "Lizard P W D L Pts Heat diff Falls Betrayals"
  for place, row in played.standings {
    sign = if row.heat_difference > 0 { "+" } else if row.heat_difference < 0 { "-" } else { "" }
    figures: List<(Text, Text)> = [
      ("P", "{2 * (played.field.size - 1)}"),
      ("W", "{row.won}"),
      ("D", "{row.drawn}"),
      ("L", "{row.lost}"),
      ("Pts", "{2 * row.won + row.drawn}"),
      ("Heat diff", "{sign}{in_degrees(row.heat_difference.abs())}"),
      ("Falls", "{row.falls}"),
      ("Betrayals", "{row.betrayals}"),
    ]
    expect lines[place + 1] == "{row.rank} L{row.entrant} {figures.map(pair => pair.1).join(" ")}"

    name = viewer.the_one(league, mark => mark.words() == "L{row.entrant}")
    for (heading, figure) in figures {
      column = viewer.the_one(league, mark => mark.words() == heading)
      expect cell(league, name, column) is some(found) and found.words() == figure
    }
  }
}

test "lizards that are level are printed with the same rank" {
  played = samples.field_of([rock, dancer, dancer])
  text = printed(render(played))
  expect text.contains("|1|L1|") and text.contains("|1|L2|") and text.contains("|3|L0|")
  expect standings.as_text(played).lines()[1..].map(line => line[..1]) == ["1", "1", "3"]
}

test "a grid that's cut into strips has each result under and beside the right names" {
  played = samples.whole_cast()
  shown = Viewer(render(played))
  grid = section(shown.seen_at(none), grid_title)
  strips = grid.split_where(mark => mark.words() == "West, against east:")[1..]
  expect strips.size == 2
  for result in played.results {
    figures = "{in_degrees(result.margin)} {result.minutes}′"
    expected = match result.winner {
      some(:west) => "W {figures}"
      some(:east) => "L {figures}"
      none => "D {result.minutes}′"
    }

    var found = List<(Text, Bool)>()
    for strip in strips {
      named = strip.filter(mark => mark.get("font-size") == "13")
      row = viewer.the_one(named, mark => {
        mark.words() == "L{result.west.entrant}" and mark.get("text-anchor") == "start"
      })

      column = named.first_where(mark => {
        mark.words() == "L{result.east.entrant}" and mark.get("text-anchor") == "middle"
      }) else continue

      if cell(strip, row, column) is some(mark) {
        found.push((mark.words(), mark.get("fill") == typeset.red))
      }
    }

    expect found == [(expected, result == played.replayed)]
  }
}

test "the page has the totals, the whole report, and the laws as they're played" {
  played = samples.field_of([dancer, leaner, brutus])
  shown = Viewer(render(played))
  text = shown.seen_at(none).filter(mark => mark.is_a("text")).map(mark => mark.words()).join(" ")
  expect text.contains(" 3 LIZARDS · 6 MATCHES ")
  expect text.contains(" {report.headline(played)} {report.subhead(played)} ")
  expect text.contains(" {report.paragraphs(played).join(" ")} ")
  expect text.contains(" a toe reaches 45°, ") and text.contains(" A fall means 3 minutes ")
}

// A browser moves a piece of text by `dx` to the right, and so onto the word before it if that was
// written from the right.
test "the words of a Hebrew or Arabic name aren't moved onto each other in the story" {
  (first, second) = each(("אבי כהן הגדול", "محمد بن علي"), ("אבי 2", "Brutus"))
  played = play_form("""
    {first}: {leaner}
    {second}: step aside if leaned on and heat above 43; {leaner}
    """)
  lines = story(played, 300).parts.map(part => part.text())
  expect lines.any(line => line.contains("אבי")) and lines.any(line => line.contains(" dx="))
  for line in lines.filter(line => line.contains(" dx=")) {
    expect not "אבי כהן הגדול محمد بن علي".words().any(word => line.contains(word))
  }
}

test "the result in red is the replayed one, when that isn't the day's closest" {
  whole = samples.field_of([dancer, leaner, brutus])
  played = samples.following(whole, tournament.View { entrant: 0, rival: 1, side: sand.Side.east })
  result = played.replayed
  expect result != whole.replayed and result.winner is some(:west)
  shown = Viewer(render(played))
  grid = section(shown.seen_at(none), grid_title)
  expect viewer.the_one(grid, mark => mark.get("fill") == typeset.red).words()
    == "W {in_degrees(result.margin)} {result.minutes}′"
}
