import ./entries
import ./samples { brutus, dancer, dead_heat, leaner, play_form }
import ./viewer { Viewer }

test "the entry that readers are shown is a legal one" {
  expect entries.parse(sample_entry).size == 1
}

test "the page has the totals, the whole report, and the laws as they're played" {
  (played, totals) = each(
    (samples.field_of([dancer, leaner, brutus]), " 3 LIZARDS · 6 MATCHES "),
    (samples.duel(dead_heat.0, dead_heat.1), " 2 LIZARDS · 2 MATCHES "),
  )
  shown = Viewer(render(played))
  text = shown.seen_at(none).filter(mark => mark.is_a("text")).map(mark => mark.words()).join(" ")
  expect text.contains(totals)
  expect text.contains(" {report.headline(played)} {report.subhead(played)} ")
  expect text.contains(" {report.paragraphs(played).join(" ")} ")
  expect text.contains(" a toe reaches 45°, ") and text.contains(" A fall means 3 minutes ")
}

// A browser moves a piece of text by `dx` to the right, and so onto the word before it if that was
// written from the right.
test "the words of a Hebrew or Arabic name aren't moved onto each other in the story" {
  (first, second) = each(("אבי כהן הגדול", "محمد بن علي"), ("אבי 2", "Brutus"))
  played = play_form("""
    {first}: {leaner}
    {second}: step aside if leaned on and heat above 43; {leaner}
    """)
  lines = story(played, 300).parts.map(part => part.text())
  expect lines.any(line => line.contains("אבי")) and lines.any(line => line.contains(" dx="))
  for line in lines.filter(line => line.contains(" dx=")) {
    expect not "אבי כהן הגדול محمد بن علي".words().any(word => line.contains(word))
  }
}
