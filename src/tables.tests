import markup
import ./samples { form_of, measured, play_form }
import ./viewer { Mark, Viewer }

const table_width = 1120

fn viewer_of(table: Column) -> Viewer { Viewer("<svg>{Html.join(table.parts).text()}</svg>") }

test "a long name runs on to further lines above its column" {
  names = List.filled_by(8, index => "L{index}") + ["Sir Reginald Featherstonehaugh the Third"]
  shown = viewer_of(results(play_form(form_of(names, "hold")), table_width))
  headings = shown.seen_at(none)
    .filter(mark => mark.is_a("text", [("font-size", "13"), ("text-anchor", "middle")]))
  expect headings[8..].map(mark => mark.words())
    == ["Sir Reginald", "Featherstonehaugh", "the Third"]
}

// How wide Chromium sets some of the measured letters in bold, at the size of this line.
fn natural_width(text: Str, line: Mark) -> F64 {
  thousandths = text.char_list().sum(c => {
    (measured.first_where(letter => letter.0 == "{c}") else panic("{c} wasn't measured")).1
  })

  F64(thousandths) * viewer.numbers(line.get("font-size"))[0] / 1000.0
}

// It can't be seen, and may be on either side of a break in a right-to-left name.
const direction_mark = "\u{200f}"

// Checks that these lines spell out these names, legibly and within `room`.
fn check_names(lines: [Mark], names: [Text], room: Int) {
  var at = 0
  for name in names {
    var unprinted = copy name
    while not unprinted.is_empty() {
      line = lines[at]
      words = line.words().trim_prefix(direction_mark).trim_suffix(direction_mark)
      natural = natural_width(words, line)
      drawn = line.get("textlength").to_float() else natural
      expect drawn <= F64(room) and drawn >= natural * 2.0 / 3.0

      rest = unprinted.strip_prefix(words) else panic("{words} isn't next in {name}")
      unprinted = Text(rest.trim_start())
      at += 1
    }
  }

  expect at == lines.size
}

// Checks that each line at the left of a table is clear of all the names that were set before it,
// that the headings are clear of those lines, and that the table has room for them all.
fn check_rows(lines: [Mark], table: Column) {
  var lowest = 0.0, lowest_at_left = 0.0
  for line in lines {
    top = line.anchor().y - viewer.numbers(line.get("font-size"))[0]
    is_at_left = line.get("text-anchor") == "start"
    expect top >= if is_at_left { lowest } else { lowest_at_left }
    lowest = max(lowest, line.anchor().y)
    if is_at_left { lowest_at_left = lowest }
  }

  expect lowest + 4.0 <= F64(table.height)
}

// Checks both tables for a field of short names, and long ones that repeat these letters.
fn check_tables(letters: Str, repeats: Int, count: Size) {
  entered =
    List.filled_by(count, index => "J{"1".repeat(index)} {letters.repeat(index % 3 * repeats)}")
  played = play_form(form_of(entered, "hold"))
  names = played.standings.map(row => Text(played.name(row.entrant)))

  table = league(played, table_width)
  shown = viewer_of(table)
  lines = shown.seen_at(none)
    .filter(mark => mark.is_a("text", [("font-size", "16"), ("text-anchor", "start")]))
  check_names(lines, names, 170)
  check_rows(lines, table)

  grid = results(played, table_width)
  grid_shown = viewer_of(grid)
  grid_lines = grid_shown.seen_at(none).filter(mark => mark.is_a("text", [("font-size", "13")]))
  headings = grid_lines.filter(mark => mark.get("text-anchor") == "middle")
  check_names(headings, names, 950 / min(count, 10) - 8)
  row_names = grid_lines.filter(mark => mark.get("text-anchor") == "start")
  check_names(row_names, if count > 10 { names + names } else { names }, 158)
  check_rows(grid_lines, grid)
}

type FieldSize = Int where 2 <= it <= 12
type Repeats = Int where 1 <= it <= 12

test "every name in the tables is whole, in its own room and at two thirds of its width or more" (
  picks: List<u8>,
  repeats: Repeats,
  count: FieldSize,
) {
  letters = picks.first_items(20).map(pick => measured[Int(pick) % measured.size].0).join("")
  check_tables(letters, repeats, count)
}

test "a Hebrew name that's broken beside a dash is whole" { check_tables("ש—", 4, 3) }

test "the widest Cyrillic letters keep two thirds of their width" {
  check_tables(each("шЮ", "ш", "Ю"), 10, 8)
}
