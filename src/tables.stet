// The two tables at the foot of the page.
import ./layout { Column }
import ./names
import ./standings
import ./toes
import ./tournament { Result, Tournament }
import ./typeset { Anchor, Font }

const heading = Font { size: 13, face: :bold }
const small_print = Font { size: 14, face: :italic }
const name_width = 170

fn titled(width: Int, title: Str, explanation: Str) -> Column {
  var column = Column { width }
  column.add_rule(4)
  column.skip(4)
  column.add_paragraph(Font { size: 26, face: :bold }, title)
  column.add_paragraph(small_print, explanation)
  column.skip(8)
  column
}

fn add_stripe(edit column: Column, index: Int, height: Int) {
  if index % 2 == 1 { return }
  column.draw(
    "<rect y='{column.height}' width='{column.width}' height='{height}' opacity='.06'/>\n"
  )
}

// A name in a table, on as many lines as it needs.
type Name { font: Font, room: Int, lines: List<Text> }

fn Name.new(font: Font, name: Str, room: Int) -> Name {
  Name { font, room, lines: names.wrap(font, name, room) }
}

// How much taller it makes its row.
fn Name.overrun(self) -> Int { (@lines.size - 1) * @font.leading() }

// `y` is the first line's baseline.
fn add_name(edit column: Column, name: Name, x: Int, y: Int, anchor: Anchor = :start) {
  for index, line in name.lines {
    column.draw(name.font.line(line, x, y + index * name.font.leading(), name.room, anchor))
  }
}

// How wide each of the standings' figures is.
const figure_widths = [38, 38, 38, 38, 44, 84, 52, 76]

fn add_figures(edit column: Column, font: Font, figures: [Text]) {
  var right = column.width - 8 - figure_widths.sum()
  for index, figure in figures {
    right += figure_widths[index]
    column.draw(font.line(figure, right, column.height + 18, figure_widths[index] - 4, :end))
  }
}

pub fn league(played: Tournament, width: Int) -> Column {
  var column = titled(
    width,
    "Final standings",
    "Two points for a win and one for a dead heat. Heat difference, the margins of victory less those of defeat, settles ties.",
  )
  rule_x = 46 + name_width
  rule_width = width - rule_x - 20 - figure_widths.sum()
  column.draw(heading.line("Lizard", 38, column.height + 18, name_width))
  column.draw(heading.line("Rule", rule_x, column.height + 18, rule_width))
  add_figures(edit column, heading, standings.headings)
  column.skip(25)
  column.add_rule(1)

  for index, row in played.standings {
    var wording = Column { width: rule_width, height: 4 }
    wording.add_paragraph(small_print, played.field[row.entrant].wording)
    font = Font { size: 16, face: if row.rank == 1 { :bold } else { :roman } }
    name = Name(font, played.name(row.entrant), name_width)
    height = max(wording.height + 5, 26 + name.overrun())
    add_stripe(edit column, index, height)
    column.draw(font.line("{row.rank}", 28, column.height + 18, 28, :end))
    add_name(edit column, name, 38, column.height + 18)
    column.place(wording, rule_x)
    add_figures(edit column, font, standings.figures(row))
    column.skip(height)
  }

  column
}

// Says how a match went for the lizard on the west side.
fn scoreline(result: Result) -> Text {
  match result.winner {
    some(:west) => "W {toes.degrees(result.margin)} {result.minutes}′"
    some(:east) => "L {toes.degrees(result.margin)} {result.minutes}′"
    none => "D {result.minutes}′"
  }
}

// A larger field's grid is cut into strips, so that its type stays readable.
const max_grid_columns = 10

pub fn results(played: Tournament, width: Int) -> Column {
  var column = titled(
    width,
    "Every match, from both sides of the crest",
    "Read across for a lizard’s matches on the west side: won, lost or drawn, the margin, and the minute of the dive. The match in the photograph is in red.",
  )
  by_pair = Map.of(played.results, result => ((result.west.entrant, result.east.entrant), result))
  order = played.standings.map(row => row.entrant)
  cell_width = (width - name_width) / min(order.size, max_grid_columns)
  for strip in order.chunks(max_grid_columns) {
    middles = List.filled_by(strip.size, index => name_width + cell_width * index + cell_width / 2)
    y = column.height + 18
    column.draw(small_print.line("West, against east:", 8, y, name_width))
    var overrun = 0
    for index, east in strip {
      name = Name(heading, played.name(east), cell_width - 8)
      add_name(edit column, name, middles[index], y, :middle)
      overrun = max(overrun, name.overrun())
    }

    column.skip(25 + overrun)
    column.add_rule(1)
    for row, west in order {
      name = Name(heading, played.name(west), name_width - 12)
      height = 24 + name.overrun()
      add_stripe(edit column, row, height)
      baseline = column.height + 17
      add_name(edit column, name, 8, baseline)
      for index, east in strip {
        if west == east { continue }
        result = by_pair.get((west, east)) else panic("every pairing was played")
        font = Font {
          size: 14,
          face: if result.winner is some(:west) { :bold } else { :roman },
          color: if result == played.replayed { typeset.red } else { typeset.ink },
        }

        column.draw(font.line(scoreline(result), middles[index], baseline, cell_width - 4, :middle))
      }

      column.skip(height)
    }

    column.skip(10)
  }

  column
}
