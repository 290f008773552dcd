// Plots both lizards' hottest toes through the match, with a cursor that follows the replay.
import markup
import ./bout { Frame }
import ./film { Film, through_dive }
import ./incidents
import ./layout { Column }
import ./sand { Side }
import ./toes
import ./tournament { Tournament }
import ./typeset { Font, ink, red }

const left = 34
const plot_top = 24
const plot_height = 130
const label = Font { size: 13 }

data Axes { minutes: Int, width: Int, max_heat: Int }

fn Axes.x(self, minute: Int) -> Int { left + minute * (@width - left - 8) / @minutes }

fn Axes.y(self, heat: Int) -> Int {
  plot_top + (@max_heat - heat) * plot_height / (@max_heat - toes.breeze)
}

fn Axes.curve(self, frames: [Frame], side: Side) -> Text {
  frames.map(frame => "{@x(frame.minute)},{@y(frame.lizard(side).hottest_toe())}").join(" ")
}

pub fn render(played: Tournament, film: Film, width: Int) -> Column {
  frames = played.replay
  last = frames[frames.size - 1]
  max_heat = max(toes.unbearable, max(last.west.hottest_toe(), last.east.hottest_toe()))
  axes = Axes { minutes: last.minute, width, max_heat }
  base = axes.y(toes.breeze)

  var column = Column { width, height: base + 20 }
  title = "Hottest toe, minute by minute: {played.replayed_name(:west)} in red, {played.replayed_name(:east)} in black"
  column.draw(Font { size: 14, face: :bold }.line(title, 0, 14, width))
  for heat in toes.breeze..=toes.unbearable by 500 {
    column.draw("<path d='M{left} {axes.y(heat)}H{width}' stroke='{ink}' opacity='.25'/>")
    column.draw(label.line("{heat / 100}°", left - 6, axes.y(heat) + 4, left, :end))
  }

  for minute in 0..=last.minute {
    if last.minute >= 10 and minute % 10 != 0 { continue }
    column.draw(label.line("{minute}′", axes.x(minute), base + 16, 40, :middle))
  }

  column.draw("""
    <polyline points='{axes.curve(frames, :east)}' fill='none' stroke='{ink}' stroke-width='1.5'/>
    <polyline points='{axes.curve(frames, :west)}' fill='none' stroke='{red}' stroke-width='1.5'/>
    """)
  if incidents.fatal_betrayal(frames) is some(minute) {
    x = axes.x(minute)
    column.draw("<path d='M{x} {plot_top}V{base}' stroke='{red}' stroke-dasharray='3 3'/>")
    column.draw(
      Font { size: 14, face: :italic, color: red }.line("the betrayal", x - 6, base - 8, 90, :end)
    )
  }

  places = through_dive(frames.map(frame => "{axes.x(frame.minute)} 0"))
  cursor: Html = "<path d='M0 {plot_top}V{base}m0 0l-5 6h10z' stroke='{ink}'/>"
  column.draw(film.transformed(:translate, places, cursor))
  column
}

test "the axes run from the breeze to the hottest toe, and from the start to the dive" {
  axes = Axes { minutes: 80, width: 442, max_heat: 4600 }
  expect [0, 40, 80].map(minute => axes.x(minute)) == [34, 234, 434]
  expect [4600, 3800, 3000].map(heat => axes.y(heat)) == [24, 89, 154]
}
