// The moving photograph of the closest match.
import ./film { Film }
import ./halftone { zoom }
import ./tournament { Tournament }
import ./typeset { Column, ink }

pub const width = 2 * halftone.half_width * zoom
const height = (halftone.top - halftone.bottom) * zoom

pub fn render(played: Tournament) -> Column {
  film = Film(played.replay)
  var column = Column { width }
  column.draw("""
    <clipPath id='frame'><rect width='{width}' height='{height}'/></clipPath>
    <g clip-path='url(#frame)'><g transform='translate({width / 2} {halftone.top * zoom})'>
    {halftone.ground(film, played.replay)}
    </g></g>
    <rect width='{width}' height='{height}' fill='none' stroke='{ink}' stroke-width='2'/>
    """)
  column.skip(height)
  column
}
