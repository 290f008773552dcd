import ./rule { Rule }
import ./samples { brutus, cheat, dancer, leaner, play_form, rock }

const form = """
  Rock: plant all
  Dancer: swap diagonals
  Leaner: {leaner}
  Cheat: {cheat}
  """

test "every lizard meets every other once from each side" {
  results = play_form(form).results
  expect results.map(result => "{result.west.entrant}{result.east.entrant}").join(" ")
    == "01 02 03 10 12 13 20 21 23 30 31 32"
}

test "a betrayal is counted for the one that steps aside, and the fall for the other" {
  results = play_form(form).results
  result = results.first_where(r => r.west.entrant == 2 and r.east.entrant == 3) else panic("none")
  expect result.winner == Side.east
  expect result.east.betrayals > 0 and result.east.betrayals == result.west.falls
  expect result.west.betrayals == 0 and result.east.falls == 0
}

test "twins split their matches, and share first place" {
  standings = samples.duel(dancer, dancer).standings
  expect standings == [
    Standing { entrant: 0, rank: 1, won: 1, lost: 1 },
    Standing { entrant: 1, rank: 1, won: 1, lost: 1 },
  ]
}

test "a dead heat is a point each, and is closer than any win" {
  level = Result {
    west: Showing { entrant: 0, falls: 0, betrayals: 0 },
    east: Showing { entrant: 1, falls: 0, betrayals: 0 },
    winner: none,
    minutes: 50,
    margin: 0,
  }

  win = Result { ..level, winner: Side.east, minutes: 90, margin: 1 }
  expect standings_of(2, [level, win]).map(row => (row.entrant, row.points())) == [(1, 3), (0, 1)]
  expect closest_of([win, level]) == level
  expect closest_of([level, Result { ..level, minutes: 51 }]).minutes == 51
}

test "the standings match a count made from the matches' last frames" (a: Rule, b: Rule, c: Rule) {
  rules = [a, b, c]
  tournament = play(rules.map(rule => Entrant { name: "", wording: "", rule }))
  expect tournament.standings.map(row => row.entrant).sorted() == [0, 1, 2]
  for row in tournament.standings {
    var leads = List<Int>(), falls = 0
    for rival in 0..3 {
      if rival == row.entrant { continue }
      home = bout.play(rules[row.entrant], rules[rival]).last() else panic("no frames")
      away = bout.play(rules[rival], rules[row.entrant]).last() else panic("no frames")
      leads.push(home.east.hottest_toe() - home.west.hottest_toe())
      leads.push(away.west.hottest_toe() - away.east.hottest_toe())
      falls += home.west.falls + away.east.falls
    }

    expect row.won == leads.count(lead => lead > 0) and row.lost == leads.count(lead => lead < 0)
    expect row.drawn == leads.count(lead => lead == 0)
    expect row.heat_difference == leads.sum() and row.falls == falls
    expect row.rank == 1 + tournament.standings.count(other => other.merit() > row.merit())
  }
}

test "a view has its lizard's matches, against its rival and on its side" {
  (view, pairings) = each(
    (View { entrant: 1 }, "01 10 12 13 21 31"),
    (View { entrant: 1, side: Side.west }, "10 12 13"),
    (View { entrant: 1, side: Side.east }, "01 21 31"),
    (View { entrant: 1, rival: 3 }, "13 31"),
    (View { entrant: 1, rival: 3, side: Side.east }, "31"),
  )
  matches = view.matches(play_form(form).results)
  expect matches.map(result => "{result.west.entrant}{result.east.entrant}").join(" ") == pairings
}

test "following replays the closest match in view, and changes no result or standing" {
  // The twins make ties.
  whole = samples.field_of([dancer, leaner, dancer, brutus, rock, dancer])
  for view in samples.every_view(whole.field.size) {
    played = samples.following(whole, view)
    expect played.results == whole.results and played.standings == whole.standings
    best = view.matches(whole.results).sorted_by(result => (result.margin, -result.minutes))[0]
    expect played.replayed == best
    expect played.replay
      == bout.play(whole.field[best.west.entrant].rule, whole.field[best.east.entrant].rule)
  }
}
