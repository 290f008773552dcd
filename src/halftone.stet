// Prints temperatures as dots: the hotter, the bigger.
import markup
import ./balance { Point }
import ./bout { Frame }
import ./film { Film, through_dive }
import ./sand { SandHeat }
import ./toes { ToeHeat }
import ./typeset

// The pixels in one of the dune's units, and the part of the dune that's in the photograph.
pub const zoom = 6
pub const half_width = 66
pub const top = 42
pub const bottom = -50

fn tenths(n: Int) -> Text { "{n / 10}.{n % 10}" }

// Returns a diameter in pixels. A dot's area follows the heat, so that prints show even early on.
pub fn sand_dot(heat: SandHeat) -> Text { tenths(2 * ((heat - sand.coolest) * 3 / 11).isqrt()) }

// Toes have their own scale, which changes most near the end, and on which the unbearable is solid.
pub fn toe_dot(heat: ToeHeat) -> Text { tenths(15 + (heat - toes.breeze).pow(2) / 32_000) }

// Returns the path for one dot, which is a line of no length with round ends.
pub fn dot_at(x: Int, y: Int) -> Text { "M{x} {y}h0" }

// Draws dots that all have the same diameter in each shot.
pub fn dots(film: Film, path: Str, diameters: [Text]) -> Html {
  "<path d='{path}' stroke='{typeset.ink}' stroke-linecap='round' stroke-width='{diameters[film.still]}'>{film.cut("stroke-width", diameters)}</path>\n"
}

// Draws the sand on a diagonal screen, around an origin on the crest. Points whose dots match all
// through the replay share a path, which keeps the number of animations down.
pub fn ground(film: Film, frames: [Frame]) -> Html {
  var paths = Map<List<Text>, Text>()
  for y in bottom..=top {
    for x in -half_width..=half_width {
      if (x + y) % 2 != 0 { continue }
      diameters = bout.sand_history(Point { x, y }, frames).map(heat => sand_dot(heat))
      paths.get_or_insert(diameters, "").add(dot_at(x * zoom, -y * zoom))
    }
  }

  "{paths.map((diameters, path) => dots(film, path, through_dive(diameters)))}"
}
