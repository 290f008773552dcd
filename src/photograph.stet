// The moving photograph of the closest match.
import ./film { Film }
import ./halftone { zoom }
import ./portrait
import ./tournament { Tournament }
import ./typeset { Column, ink }

pub const width = 2 * halftone.half_width * zoom
const height = (halftone.top - halftone.bottom) * zoom

pub fn render(played: Tournament) -> Column {
  film = Film(played.replay)
  west = portrait.draw(film, played.replay, :west)
  east = portrait.draw(film, played.replay, :east)
  var column = Column { width }
  column.draw("""
    <clipPath id='frame'><rect width='{width}' height='{height}'/></clipPath>
    <g clip-path='url(#frame)'><g transform='translate({width / 2} {halftone.top * zoom})'>
    {halftone.ground(film, played.replay)}
    {west.0}{east.0}{west.1}{east.1}
    </g></g>
    <rect width='{width}' height='{height}' fill='none' stroke='{ink}' stroke-width='2'/>
    """)
  column.skip(height)
  column
}
