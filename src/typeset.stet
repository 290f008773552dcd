// Sets type in SVG, which has no line breaking of its own. Lengths are in pixels.
import markup
import unicode
import unicode/wrapping
import ./direction
import ./widths

pub const paper: Literal = "#f4ecd8"
pub const ink: Literal = "#1c1813"
pub const red: Literal = "#b5261e"

// `percent` is how wide the face is beside the roman.
pub table Face | weight: Literal | style: Literal | percent: Int {
  roman        | "normal"        | "normal"       | 100
  italic       | "normal"        | "italic"       | 98
  bold         | "bold"          | "normal"       | 107
}

pub type Anchor = start | middle | end

pub data Font { size: Int, face: Face = :roman, color: Literal = ink }

pub fn Font.width(self, text: Str) -> F64 {
  F64(widths.estimate(text) * @size * @face.percent) / 100_000.0
}

pub fn Font.leading(self) -> Int { @size * 5 / 4 }

// In another alphabet or font, a line can be up to this many times as wide as its estimate.
const max_stretch = 2.0

// Sets one line, and squeezes it if it's wider than `room`. `y` is its baseline. Only the browser
// knows how wide the letters are, so a line that might not fit is given an exact length.
pub fn Font.line(self, text: Str, x: Int, y: Int, room: Int, anchor: Anchor = :start) -> Html {
  estimate = @width(text)
  is_sure_to_fit = estimate * max_stretch <= F64(room)
  length: Int? = if is_sure_to_fit { none } else { estimate.round().to_int_clamped(1, room) }
  @text_element("{text}", x, y, anchor, length)
}

fn Font.text_element(self, content: Html, x: Int, y: Int, anchor: Anchor, length: Int?) -> Html {
  fit: Literal? = if length is none { none } else { "spacingAndGlyphs" }
  "<text x='{x}' y='{y}' font-size='{@size}' font-weight='{@face.weight}' font-style='{@face.style}' fill='{@color}' text-anchor='{anchor.name}' textLength='{length}' lengthAdjust='{fit}'>{content}</text>\n"
}

// The spaces take up the slack, and `textLength` corrects whatever the estimate got wrong.
pub fn Font.justified(self, text: Str, y: Int, room: Int) -> Html {
  // `dx` moves a word to the right, and so onto its neighbor if they're written from the right.
  if text.chars.any(c => direction.is_right_to_left(c)) { return @line(text, 0, y, room) }

  gaps = text.count(" ")
  slack = F64(room) - @width(text)
  if gaps == 0 or slack < 0.0 or slack > F64(2 * gaps * @size) { return @line(text, 0, y, room) }

  extra = (slack / F64(gaps)).to_fixed(1)
  var words = List<Html>()
  for word in text.split(' ') {
    words.push(if words.is_empty() { "{word}" } else { " <tspan dx='{extra}'>{word}</tspan>" })
  }

  @text_element("{words}", 0, y, :start, room)
}

pub fn Font.wrap(self, text: Str, room: Int) -> List<Text> {
  direction.keep_across_breaks(wrapping.at_spaces(text, F64(room), words => @width(words)))
}

// Whether some text can still be read when it's squeezed into `room`.
fn Font.fits_legibly(self, text: Str, room: Int) -> Bool {
  // Both are in thousandths of a pixel.
  widths.is_legible(natural: widths.widest(text) * @size, squeezed: room * 1000)
}

// Cuts a word into pieces that fit, keeping each letter with its accents if there's room for them.
fn Font.break_word(self, word: Str, room: Int) -> List<Text> {
  var pieces = List<Text>(), filled = 0.0
  for cluster in unicode.graphemes(word) {
    is_whole = @fits_legibly(cluster, room)
    letters: List<Text> = if is_whole { [Text(cluster)] } else { cluster.chars.map(c => "{c}") }
    for letter in letters {
      filled += @width(letter)
      if edit pieces.last() is some(piece) and filled <= F64(room) {
        piece.add(letter)
      } else {
        filled = @width(letter)
        pieces.push(letter)
      }
    }
  }

  pieces
}

// Returns the lines of a name, none of which `line` squeezes to less than two thirds of its width.
pub fn Font.wrap_name(self, name: Str, room: Int) -> List<Text> {
  if @fits_legibly(name, room) { return [Text(name)] }
  words = name.split(' ').map(word => {
    if @fits_legibly(word, room) { Text(word) } else { @break_word(word, room).join("\n") }
  })

  @wrap(words.join(" "), room)
}
