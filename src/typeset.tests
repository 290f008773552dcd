import html
import ./samples { measured }

// Returns how wide a browser draws a line, given how wide its letters are when left alone.
fn drawn_width(line: Html, natural: F64) -> F64 {
  [:start(tag), ..] = html.tokens(line.text()) else panic("it isn't an element")
  length = tag.get("textlength") else return natural
  length.to_float() else panic("it isn't a length")
}

// The headline's own width was measured in Chromium.
test "a Greek headline stays on the page" {
  line = Font { size: 88, face: :bold }.line("Et tu, ΜΕΓΑΣ ΑΛΕΞΑΝΔΡΟΣ?", 560, 0, 1120, :middle)
  expect drawn_width(line, 1212.4) <= 1120.0
}

// Some machines have no Times, and set the page in something as much as a third wider.
type FontPercent = Int where 100 <= it <= 133

test "no line is wider than its room, in any alphabet" (
  picks: List<u8>,
  font_percent: FontPercent,
  room_percent: u8,
) {
  letters = picks.map(pick => measured[Int(pick) % measured.size])
  natural = F64(letters.sum(letter => letter.1) * 20 * font_percent) / 100_000.0
  room = 1 + (natural * F64(room_percent) / 100.0).to_int_clamped(0, 1_000_000)
  line = Font { size: 20, face: :bold }.line(letters.map(letter => letter.0).join(""), 0, 0, room)
  expect drawn_width(line, natural) <= F64(room)
}

test "a word that's too wide is squeezed, and markup in it is escaped" {
  line = Font { size: 16 }.line("<script>Maximilian", 0, 0, 50)
  expect line.text().contains("textLength='50'") and line.text().contains("&lt;script")
}

test "a line with room to spare isn't stretched to fill it" {
  font = Font { size: 20 }
  expect drawn_width(font.line("1234", 0, 0, 200), 41.0) == 41.0
  expect drawn_width(font.line("1234", 0, 0, 60), 41.0) == 40.0
}
