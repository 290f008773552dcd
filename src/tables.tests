import markup
import ./page
import ./samples {
  brutus, cheat, dancer, dead_heat, form_of, in_degrees, leaner, measured, play_form, rock,
}
import ./sand { Side }
import ./tournament { View }
import ./viewer { Mark, Viewer }

// Returns the page's text below one title, and above the next.
fn section(shown: Viewer, title: Str, next_title: Str = "") -> List<Mark> {
  var texts = List<Mark>(), has_begun = false
  for mark in take shown.seen_at(none) {
    if not mark.is_a("text") { continue }
    if has_begun and mark.words() == next_title { break }
    if has_begun { texts.push(mark) } else { has_begun = mark.words() == title }
  }

  expect has_begun
  texts
}

const grid_title = "Every match, from both sides of the crest"

fn league_in(shown: Viewer) -> List<Mark> { section(shown, "Final standings", grid_title) }
fn grid_in(shown: Viewer) -> List<Mark> { section(shown, grid_title) }

// Returns pieces of text in order, each between bars.
fn reading(marks: [Mark]) -> Text { "|{marks.map(mark => mark.words()).join("|")}|" }

// Returns what's printed level with a row's name and in line with a column's heading.
fn cell(marks: [Mark], row: Mark, column: Mark) -> Mark? {
  marks.first_where(mark => mark.anchor().is_at(column.anchor().x, row.anchor().y))
}

const form = """
  Rock: plant all
  Leaner & <Son>: {leaner}
  Cheat: {cheat}
  """

test "each row of the standings reads across as rank, name, rule and figures" {
  played = play_form(form)
  shown = Viewer(page.render(played))
  text = reading(league_in(shown))
  for row in played.standings {
    entrant = played.field[row.entrant]
    figures = standings.figures(row).join("|")
    expect text.contains("|{row.rank}|{entrant.name}|{entrant.wording}|{figures}|")
  }
}

test "each figure in the standings is under its own heading, on the page and in the terminal" {
  played = samples.whole_cast()
  shown = Viewer(page.render(played))
  league = league_in(shown)
  lines = standings.as_text(played).lines().map(line => line.words().list().join(" "))
  expect lines.size == played.field.size + 1
    and lines[0] == "Lizard P W D L Pts Heat diff Falls Betrayals"
  for place, row in played.standings {
    sign = if row.heat_difference > 0 { "+" } else if row.heat_difference < 0 { "-" } else { "" }
    figures: List<(Text, Text)> = [
      ("P", "{2 * (played.field.size - 1)}"),
      ("W", "{row.won}"),
      ("D", "{row.drawn}"),
      ("L", "{row.lost}"),
      ("Pts", "{2 * row.won + row.drawn}"),
      ("Heat diff", "{sign}{in_degrees(row.heat_difference.abs())}"),
      ("Falls", "{row.falls}"),
      ("Betrayals", "{row.betrayals}"),
    ]
    expect lines[place + 1] == "{row.rank} L{row.entrant} {figures.map(pair => pair.1).join(" ")}"

    name = viewer.the_one(league, mark => mark.words() == "L{row.entrant}")
    for (label, figure) in figures {
      column = viewer.the_one(league, mark => mark.words() == label)
      expect cell(league, name, column) is some(found) and found.words() == figure
    }
  }
}

test "lizards that are level are printed with the same rank" {
  played = samples.field_of([rock, dancer, dancer])
  shown = Viewer(page.render(played))
  text = reading(league_in(shown))
  expect text.contains("|1|L1|") and text.contains("|1|L2|") and text.contains("|3|L0|")
  expect standings.as_text(played).lines()[1..].map(line => line[..1]) == ["1", "1", "3"]
}

test "the grid has its rows and columns in standings order, and nothing but their results" {
  played = play_form(form)
  order = played.standings.map(row => row.entrant)
  var grid = "|{order.map(east => played.name(east)).join("|")}|"
  for west in order {
    grid.add("{played.name(west)}|")
    for east in order.filter(east => east != west) {
      result = played.results.first_where(r => r.west.entrant == west and r.east.entrant == east)
        else panic("unplayed")
      letter = if result.winner is some(:west) { "W" } else { "L" }
      grid.add("{letter} {toes.degrees(result.margin)} {result.minutes}′|")
    }
  }

  shown = Viewer(page.render(played))
  expect reading(grid_in(shown)).ends_with(grid)
}

test "a grid that's cut into strips has each result under and beside the right names" {
  played = samples.whole_cast()
  shown = Viewer(page.render(played))
  grid = grid_in(shown)
  strips = grid.split_where(mark => mark.words() == "West, against east:")[1..]
  expect strips.size == 2
  for result in played.results {
    figures = "{in_degrees(result.margin)} {result.minutes}′"
    expected = match result.winner {
      some(:west) => "W {figures}"
      some(:east) => "L {figures}"
      none => "D {result.minutes}′"
    }

    var found = List<(Text, Bool)>()
    for strip in strips {
      named = strip.filter(mark => mark.get("font-size") == "13")
      row = viewer.the_one(named, mark => {
        mark.words() == "L{result.west.entrant}" and mark.get("text-anchor") == "start"
      })

      column = named.first_where(mark => {
        mark.words() == "L{result.east.entrant}" and mark.get("text-anchor") == "middle"
      }) else continue

      if cell(strip, row, column) is some(mark) {
        found.push((mark.words(), mark.get("fill") == typeset.red))
      }
    }

    expect found == [(expected, result == played.replayed)]
  }
}

test "a dead heat has its length in the grid, and no margin" {
  played = samples.duel(dead_heat.0, dead_heat.1)
  shown = Viewer(page.render(played))
  expect reading(grid_in(shown)).contains("|Ann|D {played.replayed.minutes}′|")
}

test "the result in red is the replayed one, when that isn't the day's closest" {
  whole = samples.field_of([dancer, leaner, brutus])
  played = samples.following(whole, View { entrant: 0, rival: 1, side: Side.east })
  result = played.replayed
  expect result != whole.replayed and result.winner is some(:west)
  shown = Viewer(page.render(played))
  grid = grid_in(shown)
  expect viewer.the_one(grid, mark => mark.get("fill") == typeset.red).words()
    == "W {in_degrees(result.margin)} {result.minutes}′"
}

const table_width = 1120

fn viewer_of(table: Column) -> Viewer { Viewer("<svg>{Html.join(table.parts).text()}</svg>") }

test "a long name runs on to further lines above its column" {
  names = List.filled_by(8, index => "L{index}") + ["Sir Reginald Featherstonehaugh the Third"]
  shown = viewer_of(results(play_form(form_of(names, "hold")), table_width))
  headings = shown.seen_at(none)
    .filter(mark => mark.is_a("text", [("font-size", "13"), ("text-anchor", "middle")]))
  expect headings[8..].map(mark => mark.words())
    == ["Sir Reginald", "Featherstonehaugh", "the Third"]
}

// How wide Chromium sets some of the measured letters in bold, at the size of this line.
fn natural_width(text: Str, line: Mark) -> F64 {
  thousandths = text.char_list().sum(c => {
    (measured.first_where(letter => letter.0 == "{c}") else panic("{c} wasn't measured")).1
  })

  F64(thousandths) * viewer.numbers(line.get("font-size"))[0] / 1000.0
}

// It can't be seen, and may be on either side of a break in a right-to-left name.
const direction_mark = "\u{200f}"

// Checks that these lines spell out these names, legibly and within `room`.
fn check_names(lines: [Mark], names: [Text], room: Int) {
  var at = 0
  for name in names {
    var unprinted = copy name
    while not unprinted.is_empty() {
      line = lines[at]
      words = line.words().trim_prefix(direction_mark).trim_suffix(direction_mark)
      natural = natural_width(words, line)
      drawn = line.get("textlength").to_float() else natural
      expect drawn <= F64(room) and drawn >= natural * 2.0 / 3.0

      rest = unprinted.strip_prefix(words) else panic("{words} isn't next in {name}")
      unprinted = Text(rest.trim_start())
      at += 1
    }
  }

  expect at == lines.size
}

// Checks that each line at the left of a table is clear of all the names that were set before it,
// that the headings are clear of those lines, and that the table has room for them all.
fn check_rows(lines: [Mark], table: Column) {
  var lowest = 0.0, lowest_at_left = 0.0
  for line in lines {
    top = line.anchor().y - viewer.numbers(line.get("font-size"))[0]
    is_at_left = line.get("text-anchor") == "start"
    expect top >= if is_at_left { lowest } else { lowest_at_left }
    lowest = max(lowest, line.anchor().y)
    if is_at_left { lowest_at_left = lowest }
  }

  expect lowest + 4.0 <= F64(table.height)
}

// Checks both tables for a field of short names, and long ones that repeat these letters.
fn check_tables(letters: Str, repeats: Int, count: Size) {
  entered =
    List.filled_by(count, index => "J{"1".repeat(index)} {letters.repeat(index % 3 * repeats)}")
  played = play_form(form_of(entered, "hold"))
  names = played.standings.map(row => Text(played.name(row.entrant)))

  table = league(played, table_width)
  shown = viewer_of(table)
  lines = shown.seen_at(none)
    .filter(mark => mark.is_a("text", [("font-size", "16"), ("text-anchor", "start")]))
  check_names(lines, names, 170)
  check_rows(lines, table)

  grid = results(played, table_width)
  grid_shown = viewer_of(grid)
  grid_lines = grid_shown.seen_at(none).filter(mark => mark.is_a("text", [("font-size", "13")]))
  headings = grid_lines.filter(mark => mark.get("text-anchor") == "middle")
  check_names(headings, names, 950 / min(count, 10) - 8)
  row_names = grid_lines.filter(mark => mark.get("text-anchor") == "start")
  check_names(row_names, if count > 10 { names + names } else { names }, 158)
  check_rows(grid_lines, grid)
}

type FieldSize = Int where 2 <= it <= 12
type Repeats = Int where 1 <= it <= 12

test "every name in the tables is whole, in its own room and at two thirds of its width or more" (
  picks: List<u8>,
  repeats: Repeats,
  count: FieldSize,
) {
  letters = picks.first_items(20).map(pick => measured[Int(pick) % measured.size].0).join("")
  check_tables(letters, repeats, count)
}

test "a Hebrew name that's broken beside a dash is whole" { check_tables("ש—", 4, 3) }

test "the widest Cyrillic letters keep two thirds of their width" {
  check_tables(each("шЮ", "ш", "Ю"), 10, 8)
}
