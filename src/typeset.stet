// Sets type in SVG, which has no line breaking of its own. Lengths are in pixels.
import markup
import unicode/wrapping
import ./direction
import ./widths

pub const paper: Literal = "#f4ecd8"
pub const ink: Literal = "#1c1813"
pub const red: Literal = "#b5261e"

// `percent` is how wide the face is beside the roman.
pub table Face | weight: Literal | style: Literal | percent: Int {
  roman        | "normal"        | "normal"       | 100
  italic       | "normal"        | "italic"       | 98
  bold         | "bold"          | "normal"       | 107
}

pub type Anchor = start | middle | end

pub data Font { size: Int, face: Face = :roman, color: Literal = ink }

pub fn Font.width(self, text: Str) -> F64 {
  F64(widths.estimate(text) * @size * @face.percent) / 100_000.0
}

pub fn Font.leading(self) -> Int { @size * 5 / 4 }

// In another alphabet or font, a line can be up to this many times as wide as its estimate.
const max_stretch = 2.0

// Sets one line, and squeezes it if it's wider than `room`. `y` is its baseline. Only the browser
// knows how wide the letters are, so a line that might not fit is given an exact length.
pub fn Font.line(self, text: Str, x: Int, y: Int, room: Int, anchor: Anchor = :start) -> Html {
  estimate = @width(text)
  is_sure_to_fit = estimate * max_stretch <= F64(room)
  length: Int? = if is_sure_to_fit { none } else { estimate.round().to_int_clamped(1, room) }
  @text_element("{text}", x, y, anchor, length)
}

fn Font.text_element(self, content: Html, x: Int, y: Int, anchor: Anchor, length: Int?) -> Html {
  fit: Literal? = if length is none { none } else { "spacingAndGlyphs" }
  "<text x='{x}' y='{y}' font-size='{@size}' font-weight='{@face.weight}' font-style='{@face.style}' fill='{@color}' text-anchor='{anchor.name}' textLength='{length}' lengthAdjust='{fit}'>{content}</text>\n"
}

// The spaces take up the slack, and `textLength` corrects whatever the estimate got wrong.
pub fn Font.justified(self, text: Str, y: Int, room: Int) -> Html {
  // `dx` moves a word to the right, and so onto its neighbor if they're written from the right.
  if text.chars.any(c => direction.is_right_to_left(c)) { return @line(text, 0, y, room) }

  gaps = text.count(" ")
  slack = F64(room) - @width(text)
  if gaps == 0 or slack < 0.0 or slack > F64(2 * gaps * @size) { return @line(text, 0, y, room) }

  extra = (slack / F64(gaps)).to_fixed(1)
  var words = List<Html>()
  for word in text.split(' ') {
    words.push(if words.is_empty() { "{word}" } else { " <tspan dx='{extra}'>{word}</tspan>" })
  }

  @text_element("{words}", 0, y, :start, room)
}

// Breaks text into rows at spaces, and always at a newline. A word that's wider than `room` is left
// whole, in a row of its own.
pub fn Font.wrap(self, text: Str, room: Int) -> List<Text> {
  direction.keep_across_breaks(wrapping.at_spaces(text, F64(room), words => @width(words)))
}
