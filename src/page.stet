// Lays out the sports page, as one SVG picture.
import markup
import ./bout
import ./layout { Column }
import ./photograph
import ./report
import ./tables
import ./toes
import ./tournament { Tournament }
import ./typeset { Font, ink, paper }

const margin = 40
const text_width = 1120
const gutter = 24

fn masthead(played: Tournament) -> Column {
  var column = Column { width: text_width }
  ear = Font { size: 15, face: :italic }
  column.draw(ear.line("“All the news that’s", 0, 36, 200))
  column.draw(ear.line("too hot to stand on”", 0, 54, 200))
  column.draw(ear.line("Weather: yes.", text_width, 36, 200, :end))
  column.draw(ear.line("Price: one beetle.", text_width, 54, 200, :end))
  column.add_paragraph(Font { size: 62, face: :bold }, "The Daily Sandpaper", :centered)
  column.skip(4)
  column.add_rule(3)

  y = column.height + 19
  label = Font { size: 14, face: :bold }
  totals = "{played.field.size.with_commas()} LIZARDS · {played.results.size.with_commas()} MATCHES"
  column.draw(Font { ..label, color: typeset.red }.line("SPORT", 0, y, 300))
  column.draw(label.line("THE NOON DUNE CHAMPIONSHIP", text_width / 2, y, 400, :middle))
  column.draw(label.line(totals, text_width, y, 300, :end))
  column.skip(28)
  column.add_rule(1)
  column
}

fn story(played: Tournament, width: Int) -> Column {
  var column = Column { width }
  column.add_paragraph(Font { size: 15, face: :bold }, report.byline)
  column.skip(5)
  column.add_rule(1)
  for paragraph in report.paragraphs(played) {
    column.skip(10)
    column.add_paragraph(Font { size: 17 }, paragraph, :justified)
  }

  column
}

const laws: List<Text> = [
  "Planted feet heat up and lifted feet cool. A lizard dives when a toe reaches {toes.unbearable / 100}°, or at noon. The hotter one goes first, and loses.",
  "Alone, a lizard can lift two feet. Leaning on its rival it can lift three, until the rival steps aside. A fall means {bout.fall_minutes} minutes flat on the sand.",
  "Readers may enter a lizard. One line will do:",
]

const sample_entry = "Gus: lean if leaned on; step closer; swap diagonals"

fn laws_box(width: Int) -> Column {
  var text = Column { width: width - 24, height: 10 }
  text.add_paragraph(Font { size: 18, face: :bold, color: paper }, "The laws of the dune")
  for law in laws {
    text.skip(6)
    text.add_paragraph(Font { size: 15, color: paper }, law)
  }

  text.add_paragraph(Font { size: 15, face: :italic, color: paper }, sample_entry)
  var box = Column { width }
  box.draw("<rect width='{width}' height='{text.height + 12}' fill='{ink}'/>")
  box.place(text, 12)
  box.skip(text.height + 12)
  box
}

pub fn render(played: Tournament) -> Text {
  var body = Column { width: text_width }
  body.add(masthead(played))
  body.skip(4)
  body.add_paragraph(Font { size: 88, face: :bold }, report.headline(played), :centered)
  body.add_paragraph(Font { size: 23, face: :italic }, report.subhead(played), :centered)
  body.skip(18)
  picture = photograph.render(played)
  var article = story(played, text_width - picture.width - gutter)
  box = laws_box(article.width)

  // The box sits at the foot of the column, unless the story runs long.
  article.skip(max(16, picture.height - article.height - box.height))
  article.add(box)
  body.place(picture, 0)
  body.place(article, picture.width + gutter)
  body.skip(max(picture.height, article.height) + 22)
  body.add(tables.league(played, text_width))
  body.skip(22)
  body.add(tables.results(played, text_width))

  width = text_width + 2 * margin
  height = body.height + margin
  document: Html = """
    <svg xmlns='http://www.w3.org/2000/svg' viewBox='0 0 {width} {height}' style='margin:auto;max-width:100%;height:auto' width='{width}' height='{height}' font-family='Times New Roman, Times, Liberation Serif, serif'>
    <title>The Noon Dune Championship</title>
    <rect width='{width}' height='{height}' fill='{typeset.paper}'/>
    <g transform='translate({margin} {margin / 2})'>
    {body.parts}</g>
    </svg>

    """
  document.xml()
}
