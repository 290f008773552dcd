// Stacks the parts of the page in columns. Lengths are in pixels.
import markup
import ./typeset { Font, ink }

pub type Alignment = left | centered | justified

// Something `width` wide that's filled from the top down.
pub data Column { width: Int, height: Int = 0, parts: List<Html> = [] }

pub fn Column.skip(edit self, pixels: Int) { @height += pixels }

pub fn Column.draw(edit self, take part: Html) { @parts.push(part) }

// Draws another column at the current height, without moving down.
pub fn Column.place(edit self, other: Column, x: Int) {
  @draw("<g transform='translate({x} {@height})'>\n{other.parts}</g>\n")
}

pub fn Column.add(edit self, other: Column) {
  @place(other, 0)
  @skip(other.height)
}

pub fn Column.add_rule(edit self, thickness: Int) {
  @draw("<rect y='{@height}' width='{@width}' height='{thickness}' fill='{ink}'/>\n")
  @skip(thickness)
}

pub fn Column.add_paragraph(edit self, font: Font, text: Str, alignment: Alignment = :left) {
  rows = font.wrap(text, @width)
  for index, row in rows {
    y = @height + font.size
    @draw(match alignment {
      :centered => font.line(row, @width / 2, y, @width, :middle)
      :justified if index < rows.size - 1 => font.justified(row, y, @width)
      :justified | :left => font.line(row, 0, y, @width)
    })

    @skip(font.leading())
  }
}

test "a paragraph wraps, and only its last line is left ragged" {
  var column = Column { width: 200 }
  column.add_paragraph(Font { size: 16 }, "The sand was hot. ".repeat(4), :justified)
  expect column.height == 60
  expect column.parts.map(part => part.text().contains("textLength='200'")) == [true, true, false]
}
