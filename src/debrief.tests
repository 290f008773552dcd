import ./bout
import ./samples {
  brutus, dancer, followed_in, hottest_of, in_degrees, leaner, play_form, rock, slow_cheat,
}
import ./sand { Side }
import ./tournament { View }

// Returns a table's rows after its headings, with one space between cells.
fn rows_of(table_text: Str) -> List<Text> {
  table_text.lines()[1..].map(line => line.words().list().join(" "))
}

test "each match in view has a row, with rivals in standings order and west before east" {
  whole = samples.field_of([rock, leaner, slow_cheat, dancer, brutus, dancer])
  for view in samples.every_view(whole.field.size) {
    var expected = List<Text>()
    for row in whole.standings {
      if row.entrant == view.entrant or view.rival is some(only) and only != row.entrant {
        continue
      }

      rules = [whole.field[view.entrant].rule, whole.field[row.entrant].rule]
      for side in [Side.west, :east] {
        if view.side == side.other() { continue }
        frames = bout.play(rules[Int(side)], rules[1 - Int(side)])
        minutes = frames.size - 1
        own = frames[minutes].lizard(side)
        lead = hottest_of(frames[minutes].lizard(side.other())) - hottest_of(own)
        outcome = ["lost", "drew", "won"][lead.sign() + 1]
        betrayed = frames[1..].count(
          frame => bout.is_betrayal(frames[frame.minute - 1], frame, side.other())
        )
        expected.push(
          "L{row.entrant} {side.name} {outcome} {in_degrees(lead.abs())} {minutes} {own.falls} {betrayed}"
        )
      }
    }

    played = samples.following(whole, view)
    expect rows_of(matches(followed_in(played))) == expected
  }
}

test "each clause has a row, in the page's words, however many there are" {
  var played = samples.duel("{" HOLD  if sun above 80;;".repeat(9)} Swap diagonals", "plant all")
  played.follow(View { entrant: 0 })
  minutes = played.results.sum(result => result.minutes)
  lines = clauses(followed_in(played)).lines()
  expect lines[9].starts_with(" 9  hold if sun above 80  ") and lines[10].starts_with("10  swap ")
  expect rows_of(clauses(followed_in(played)))[8..] == [
    "9 hold if sun above 80 0 0 0",
    "10 swap diagonals {minutes} 0 0",
    "no motion {minutes} 0 0",
    "no footwork 0 0 0",
    "down 0 0 0",
  ]
}

test "the replay's table has the followed lizard first, on either side" {
  var played = play_form("""
    Ida: {leaner}
    Sly: step aside if leaned on; step closer; swap diagonals if heat above 31
    """)
  side = each(Side.all)
  played.follow(View { entrant: 1, side })
  (title, some(rest)) = replay(followed_in(played)).cut('\n') else panic("it has no rows")
  expect title == "Replay: Sly on the {side.name} side, against Ida"
  expect rows_of(rest).size == played.replayed.minutes
  for done, (numbers, own, rival) in [
    ("2 - 2", "standing", "standing"),
    ("2 3 0", "standing", "standing"),
    ("2 3 0", "leaned on", "leaning"),
    ("1 3 1", "standing", "toppled"),
  ] {
    frame = played.replay[done + 1]
    heats = [side, side.other()].map(whose => in_degrees(hottest_of(frame.lizard(whose))))
    expect rows_of(rest)[done] == "{done + 1} {numbers} {heats[0]} {own} {heats[1]} {rival}"
  }
}

expect as_text(samples.field_of([dancer, rock])) == ""
