import ./samples {
  brutus, cast, cheat, dancer, flopper, form_of, hottest_of, in_degrees, leaner, name_on, play_form,
  rock, slow_cheat,
}
import ./sand { Side }
import ./tournament { View }

test "a report of treachery gives the figures of the matches" {
  played = play_form("""
    Tom: {leaner}
    Brutus: {brutus}
    """)
  fall = played.replay.find_where(frame => frame.west.is_down()) else panic("nobody fell")
  margin = degrees(played.replayed.margin)
  longest = max(played.results[0].minutes, played.results[1].minutes)
  expect headline(played) == "Et tu, Brutus?"
  expect subhead(played)
    == "Tom loses the day’s closest match by {margin}; Brutus takes the title with 4 points"

  text = paragraphs(played).join("\n")
  expect text.contains("winning 2 of 2 matches to finish 4 points clear of Tom.")
  expect text.contains("The campaign included 1 betrayal,")

  // They meet in minute 2, and both lean from minute 3.
  expect text.contains("propped each other up for {fall - 3} minutes")
  expect text.contains("Then, in minute {fall}, Brutus ")
  expect fall == played.replayed.minutes
  expect text.contains("under it within the minute, beaten by {margin}.")
  expect text.contains("The day saw 1 fall, by Tom. Afterward Brutus, with 1 betrayal,")
  expect text.contains("won 1 of the 2 matches") and text.contains("at {longest} minutes.")
  expect text.contains("Tom, at the bottom on 0 points,")
}

test "a quiet day isn't given a villain, a sole champion or a last place" {
  played = play_form("A: swap diagonals\nB: swap diagonals")
  expect headline(played) == "A by a toe!"
  expect subhead(played).ends_with("; A shares the title with B")
  text = paragraphs(played).join("\n")
  expect text.contains("each on 2 points") and text.contains("Nobody fell over")
  expect not text.contains("betray") and not text.contains("bottom")
}

test "a shared title names its lizards, or three of them and how many more" {
  (level, others) =
    each((2, "L2"), (3, "L2 and L3"), (4, "L2 and L3 and 1 more"), (6, "L2 and L3 and 3 more"))

  // L0 stands still, and comes last.
  played =
    samples.field_of(List.filled_by(level + 1, index => if index == 0 { rock } else { dancer }))
  expect subhead(played).ends_with("; L1 shares the title with {others}")
  expect paragraphs(played)[0].contains(" L1 will share the trophy with {others}, ")
}

test "a shared last place names its lizards, or three of them and how many more" {
  (rivals, names) = each(
    ("B: plant all", "A and B"),
    ("B: plant all\nC: stay", "A and B and C"),
    ("B: plant all\nC: stay\nD: hold\nE: hold", "A and B and C and 2 more"),
  )
  played = play_form("A: hold\nDancer: swap diagonals\n{rivals}")
  expect paragraphs(played)[4].starts_with("{names} share last place on ")
}

test "a title that's won on heat difference says so" {
  played = play_form("A: swap diagonals\nB: step closer; swap diagonals")
  difference = degrees(played.standings[0].heat_difference)
  expect paragraphs(played)[0].contains("only on heat difference, +{difference} to -{difference}.")
}

test "one lizard that had every fall isn't given a share of them" {
  (ann, bob, tally) = each(
    ("lean if falls below 1", "plant all", "2 falls, both by Ann"),
    ("lean if falls below 2", "plant all", "4 falls, all by Ann"),
    ("lean if falls below 2", "lean if falls below 1", "6 falls, 4 of them by Ann"),
  )
  expect paragraphs(samples.duel(ann, bob))[2].starts_with("The day saw {tally}. ")
}

fn counted(count: Int, noun: Str) -> Text { "{count} {noun}{if count == 1 { "" } else { "s" }}" }

fn score(row: Standing) -> Int { 2 * row.won + row.drawn }

fn check_the_title(played: Tournament, words: Str) {
  [first, second, ..] = played.standings else panic("there's a field")
  if second.rank == 1 {
    level = played.standings.count(row => row.rank == 1)
    names = played.standings.map(row => played.field[row.entrant].name)
    others = match level {
      2 => "{names[1]}"
      3 => "{names[1]} and {names[2]}"
      else => "{names[1]} and {names[2]} and {level - 3} more"
    }

    expect subhead(played).ends_with("; {names[0]} shares the title with {others}")
    expect words.contains(". {names[0]} will share the trophy with {others}, ")
    expect words.starts_with("Nothing could separate {level} lizards ")
    expect words.contains(" each on {counted(score(first), "point")}.")
    return
  }

  champion = played.field[first.entrant].name
  runner_up = played.field[second.entrant].name
  expect subhead(played)
    .ends_with("; {champion} takes the title with {counted(score(first), "point")}")
  expect words.starts_with(
    "{champion} is the Noon Dune champion, winning {first.won} of {2 * (played.field.size - 1)} matches "
  )
  expect words.contains(
    if score(first) == score(second) {
      " ahead of {runner_up} only on heat difference, {signed_degrees(first.heat_difference)} to {signed_degrees(second.heat_difference)}."
    } else {
      " {counted(score(first) - score(second), "point")} clear of {runner_up}."
    }
  )
  expect words.contains(
    if first.betrayals == 0 {
      " betrayed nobody,"
    } else {
      " included {counted(first.betrayals, "betrayal")},"
    }
  )
}

fn check_the_replay(played: Tournament, words: Str, is_days_closest: Bool = true) {
  west = name_on(played, :west)
  east = name_on(played, :east)
  leaners =
    played.replay.map(frame => [frame.west, frame.east].count(lizard => lizard.is_leaning()))
  expect words.starts_with("The crowd will remember {west} and {east}, pictured, ")
  expect words.contains(
    if leaners.has(2) {
      " propped each other up for {counted(leaners.count(count => count == 2), "minute")},"
    } else if leaners.has(1) {
      " the other the work for {counted(leaners.sum(), "minute")}."
    } else {
      " got no support "
    }
  )

  end = played.replay.size - 1
  lead = hottest_of(played.replay[end].east) - hottest_of(played.replay[end].west)
  if lead == 0 {
    expect headline(played) == "Dead heat on the dune!"
    expect subhead(played).starts_with("{west} and {east} dive as one;")
    expect words.contains(" In minute {end} they dived together,")
    return
  }

  (winner, loser) = if lead > 0 { (west, east) } else { (east, west) }
  margin = in_degrees(lead.abs())
  expect subhead(played).starts_with(
    if is_days_closest {
      "{loser} loses the day’s closest match by {margin};"
    } else {
      "{loser} loses to {winner} by {margin};"
    }
  )
  if incidents.fatal_betrayal(played.replay) is some(minute) {
    soon = if minute == end { "within the minute" } else { "by minute {end}" }
    expect headline(played) == "Et tu, {winner}?"
    expect words.contains(" Then, in minute {minute}, {winner} remembered ")
    expect words.ends_with(" {loser} hit the sand, and was under it {soon}, beaten by {margin}.")
  } else {
    expect headline(played)
      == if lead.abs() < 100 { "{winner} by a toe!" } else { "{winner} keeps cool" }
    expect words.ends_with(" It was {loser} who dived, in minute {end}, beaten by {margin}.")
  }
}

fn check_the_falls(played: Tournament, words: Str) {
  falls = played.results.sum(result => result.west.falls + result.east.falls)
  expect words.starts_with("Nobody fell over") == (falls == 0)
  if falls == 0 { return }

  rows = played.standings
  expect rows.any(row => {
    name = played.field[row.entrant].name
    tally = match (row.falls, falls - row.falls) {
      (1, 0) => "1 fall, by"
      (2, 0) => "2 falls, both by"
      (_, 0) => "{falls} falls, all by"
      else => "{falls} falls, {row.falls} of them by"
    }

    rows.all(other => other.falls <= row.falls) and words.starts_with("The day saw {tally} {name}.")
  })

  expect rows.any(row => {
    name = played.field[row.entrant].name
    rows.all(other => other.betrayals <= row.betrayals)
      and words.contains(
        if row.betrayals == 0 {
          ". There was not one betrayal "
        } else {
          ". Afterward {name}, with {counted(row.betrayals, "betrayal")},"
        }
      )
  })
}

fn check_the_pitch(played: Tournament, words: Str) {
  count = played.field.size
  west_wins = played.results.count(result => result.winner == Side.west)
  expect words.contains(" won {west_wins} of the {count * (count - 1)} matches;")
  expect played.results.any(result => {
    pair = "{played.field[result.west.entrant].name} and {played.field[result.east.entrant].name}"
    played.results.all(other => other.minutes <= result.minutes)
      and words.ends_with(" longer than {pair}, at {result.minutes} minutes.")
  })
}

// A lizard is last if it finished ahead of nobody. That's no disgrace if it's true of them all.
fn check_last_place(played: Tournament, story: [Text]) {
  last = played.standings.filter(row => played.standings.all(other => {
    (score(row), row.heat_difference) <= (score(other), other.heat_difference)
  }))

  expect story.size == if last.size == played.field.size { 0 } else { 1 }
  [words] = story else return

  names = last.map(row => played.field[row.entrant].name)
  total = counted(score(last[0]), "point")
  expect words.starts_with(match names {
    [name] => "{name}, at the bottom on {total},"
    [_, _] | [_, _, _] => "{names.join(" and ")} share last place on {total},"
    else => "{names[..3].join(" and ")} and {names.size - 3} more share last place on {total},"
  })
}

fn check_report(played: Tournament) {
  story = paragraphs(played)
  check_the_title(played, story[0])
  check_the_replay(played, story[1])
  check_the_falls(played, story[2])
  check_the_pitch(played, story[3])
  check_last_place(played, story[4..])
}

test "every name and figure in the report is the matches', for each sample" {
  for played in samples.every_duel() { check_report(played) }
  for (ann, bob) in samples.pictured { check_report(samples.duel(ann, bob)) }
  check_report(samples.whole_cast())
}

type Picks = List<u8> where 2 <= it.size <= 5

test "every name and figure in the report is the matches', for a larger field" (picks: Picks) {
  check_report(samples.field_of(picks.map(pick => cast[Int(pick) % cast.size])))
}

type TiedPicks = List<u8> where 2 <= it.size <= 7

test "the report is right about a field with many ties" (picks: TiedPicks) {
  rules = [dancer, rock, flopper]
  check_report(samples.field_of(picks.map(pick => rules[Int(pick) % rules.size])))
}

test "the story says whom it follows" {
  (view, words) = each(
    (View { entrant: 1 }, "L1 for 4 matches, and we print the tightest of them"),
    (
      View { entrant: 0, side: Side.west },
      "L0 on the west side for 2 matches, and we print the tightest of them",
    ),
    (
      View { entrant: 2, rival: 0 },
      "L2 against L0 for 2 matches, and we print the tightest of them",
    ),
    (
      View { entrant: 2, rival: 1, side: Side.east },
      "L2 on the east side against L1 for one match",
    ),
  )
  played = samples.following(samples.field_of([dancer, leaner, brutus]), view)
  expect paragraphs(played)[1] == "Our photographer followed {words}."
}

test "the report goes with the match in view, which is the day's closest only if it is" {
  // With twins, two matches have the smallest margin.
  whole =
    samples.field_of(each([dancer, leaner, brutus, slow_cheat], [dancer, dancer, rock, leaner]))
  for view in samples.every_view(whole.field.size) {
    played = samples.following(whole, view)
    is_days_closest = played.replayed == whole.replayed
    story = paragraphs(played)
    check_the_title(played, story[0])
    check_the_replay(played, story[2], is_days_closest)
    expect story[3..] == paragraphs(whole)[2..]
    expect "{subhead(played)} {story.join(" ")}".contains("closest") == is_days_closest
  }
}

// Returns the headlines, the story and each minute's caption, however they're broken into lines.
fn prose(played: Tournament) -> List<Text> {
  var all: List<Text> = [headline(played), subhead(played)]
  all.append(paragraphs(played))
  all.push(incidents.dive_caption(played, played.replay[played.replayed.minutes]))
  for minute, news in incidents.by_minute(played.replay) {
    all.push(news.map(incident => incidents.caption(played, minute, incident)).join(" "))
  }

  all
}

// A browser prints a name or a figure to the left of a right-to-left name that it follows, unless
// there's an English word between them.
fn is_reordered(words: Str) -> Bool {
  var is_after_name = false
  for c in words.chars {
    is_name = c is 'א'..='ה'
    if is_after_name and (is_name or c.is_digit()) { return true }
    if is_name { is_after_name = true }
    if c.lower_ascii() is 'a'..='z' { is_after_name = false }
  }

  false
}

test "names that are written from the right never change places with a name or a figure" {
  clumsy = "step aside if leaned on; lift the hottest 3 if leaned on; step closer; swap diagonals"
  rules = samples.cast + [clumsy]
  for index, first in rules {
    for second in rules[index..] {
      played = play_form("א: {first}\nב: {second}")
      expect prose(played).filter(words => is_reordered(words)) == []
    }
  }
}

const hebrew_names: List<Text> = ["א", "ב", "ג", "ד", "ה"]

test "nor do the names that share a title" {
  played = play_form(form_of(hebrew_names[..each(3, 5)], dancer))
  expect played.standings.all(row => row.rank == 1)
  expect prose(played).filter(words => is_reordered(words)) == []
}

test "nor do the names that share last place" {
  last = form_of(hebrew_names[..each(2, 3, 5)], "hold")
  played = play_form("Dancer: {dancer}\n{last}")
  expect prose(played).filter(words => is_reordered(words)) == []
}

test "nor do those of a followed lizard and its rival" {
  whole = play_form("א: plant all\nב: swap diagonals\nג: lean")
  for view in samples.every_view(3) {
    expect prose(samples.following(whole, view)).filter(words => is_reordered(words)) == []
  }
}

// A browser reads "אב. גד" as one phrase from the right, and so prints the second name first.
test "the faller and the traitor don't change places when their names are in Hebrew" {
  played = play_form("""
    אב: {leaner}
    גד: {cheat}
    """)
  words = paragraphs(played)[2]
  expect words.contains("all by אב.") and not words.contains("אב. גד")
}
