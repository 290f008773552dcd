import html

// Returns how wide a browser draws a line, given how wide its letters are when left alone.
fn drawn_width(line: Html, natural: F64) -> F64 {
  [:start(tag), ..] = html.tokens(line.text()) else panic("it isn't an element")
  length = tag.get("textlength") else return natural
  length.to_float() else panic("it isn't a length")
}

// The headline's own width was measured in Chromium.
test "a Greek headline stays on the page" {
  line = Font { size: 88, face: :bold }.line("Et tu, ΜΕΓΑΣ ΑΛΕΞΑΝΔΡΟΣ?", 560, 0, 1120, :middle)
  expect drawn_width(line, 1212.4) <= 1120.0
}
