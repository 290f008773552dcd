test "a name stays on one line if it can, and a word is broken only if it alone won't fit" {
  (name, lines) = each(
    ("Fair Play Freda II", "Fair Play Freda II"),
    ("Sir Featherstonehaugh II", "Sir|Featherstonehaugh|II"),
    ("Sir WWWWWWWWWWWWWW II", "Sir|WWWWWW|WWWWWW|WW II"),
    ("Александрович АЛЕКСАНДР", "Александрович|АЛЕКСАНДР"),
    ("W\u{301}".repeat(12), "{"W\u{301}".repeat(6)}|{"W\u{301}".repeat(6)}"),
    ("🦎\u{200d}".repeat(10), "{"🦎\u{200d}".repeat(5)}|{"🦎\u{200d}".repeat(5)}"),
  )
  expect wrap(Font { size: 13, face: :bold }, name, 87).join("|") == lines
}

// Chromium sets both of these in less than their room.
test "a word isn't broken just because its letters are accented or joined up" {
  word = each("łsłtrneßéeñłéłßñséaßaøéøe", "وتسلصشيينيسيحدييضق")
  expect wrap(Font { size: 16, face: :bold }, word, 170) == [word]
}
