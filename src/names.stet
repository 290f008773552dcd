// Breaks a name into lines for a table, where squeezing it all onto one would leave it unreadable.
import unicode
import ./typeset { Font }
import ./widths

// Whether some text can still be read when it's squeezed into `room`.
fn fits_legibly(font: Font, text: Str, room: Int) -> Bool {
  // Both are in thousandths of a pixel.
  widths.is_legible(natural: widths.widest(text) * font.size, squeezed: room * 1000)
}

// Cuts a word into pieces that fit, keeping each letter with its accents if there's room for them.
fn break_word(font: Font, word: Str, room: Int) -> List<Text> {
  var pieces = List<Text>(), filled = 0.0
  for cluster in unicode.graphemes(word) {
    is_whole = fits_legibly(font, cluster, room)
    letters: List<Text> = if is_whole { [Text(cluster)] } else { cluster.chars.map(c => "{c}") }
    for letter in letters {
      filled += font.width(letter)
      if edit pieces.last() is some(piece) and filled <= F64(room) {
        piece.add(letter)
      } else {
        filled = font.width(letter)
        pieces.push(letter)
      }
    }
  }

  pieces
}

// Returns the lines of a name, each of which keeps two thirds of its width in `Font.line`.
pub fn wrap(font: Font, name: Str, room: Int) -> List<Text> {
  if fits_legibly(font, name, room) { return [Text(name)] }
  words = name.split(' ').map(word => {
    if fits_legibly(font, word, room) { return Text(word) }

    // `Font.wrap` always breaks at a newline, so the pieces can't be put back on one line.
    break_word(font, word, room).join("\n")
  })

  font.wrap(words.join(" "), room)
}
