test "a number or a dash stays in its place when a right-to-left name is broken beside it" {
  (rows, marked) = each(
    ("אבי|2 הגדול", "אבי|\u{200f}2 הגדול"),
    ("אבי -|כהן", "אבי -\u{200f}|כהן"),
    ("אבי|2 3|4 כהן", "אבי|\u{200f}2 3\u{200f}|\u{200f}4 כהן"),
    ("אבי|כהן,|pictured", "אבי|כהן,|pictured"),
    ("in minute|84, אבי", "in minute|84, אבי"),
  )
  expect keep_across_breaks(rows.split('|').map(row => Text(row))).join("|") == marked
}
