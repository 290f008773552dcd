import ./entries

fn play_form(form: Str) -> Tournament { tournament.play(entries.parse(form)) }

test "a report of treachery gives the figures of the matches" {
  played = play_form("""
    Tom: lean if touching; step closer; lift the hottest
    Brutus: step aside if leaned on and heat above 44; lean if touching; step closer; lift the hottest
    """)
  fall = played.replay.find_where(frame => frame.west.is_down()) else panic("nobody fell")
  margin = degrees(played.closest.margin)
  longest = max(played.results[0].minutes, played.results[1].minutes)
  expect headline(played) == "Et tu, Brutus?"
  expect subhead(played)
    == "Tom loses the day’s closest match by {margin}; Brutus takes the title with 4 points"

  text = paragraphs(played).join("\n")
  expect text.contains("winning 2 of 2 matches to finish 4 points clear of Tom.")
  expect text.contains("The campaign included 1 betrayal,")

  // They meet in minute 2, and both lean from minute 3.
  expect text.contains("propped each other up for {fall - 3} minutes")
  expect text.contains("Then, in minute {fall}, Brutus ")
  expect fall == played.closest.minutes
  expect text.contains("under it within the minute, beaten by {margin}.")
  expect text.contains("The day saw 1 fall, 1 of them by Tom. Brutus, with 1 betrayal,")
  expect text.contains("won 1 of the 2 matches") and text.contains("at {longest} minutes.")
  expect text.contains("Tom, at the bottom on 0 points,")
}

test "a quiet day isn't given a villain, a sole champion or a last place" {
  played = play_form("A: swap diagonals\nB: swap diagonals")
  expect headline(played) == "A by a toe!"
  expect subhead(played).ends_with("2 lizards share the title")
  text = paragraphs(played).join("\n")
  expect text.contains("each on 2 points") and text.contains("Nobody fell over")
  expect not text.contains("betray") and not text.contains("bottom")
}

test "a title that's won on heat difference says so" {
  played = play_form("A: swap diagonals\nB: step closer; swap diagonals")
  difference = degrees(played.standings[0].heat_difference)
  expect paragraphs(played)[0].contains("only on heat difference, +{difference} to -{difference}.")
}
