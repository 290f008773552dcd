// What the correspondent makes of it all.
import ./incidents
import ./standings { signed_degrees }
import ./toes { degrees }
import ./tournament { Standing, Tournament }

pub const byline = "By Marjorie Skink, under a rock"

fn champions(played: Tournament) -> List<Standing> { played.standings.filter(row => row.rank == 1) }

fn points(row: Standing) -> Text { row.points().with_noun("point", "points") }

const max_named = 3

// Returns the names of the first few lizards that share a place, and how many more there are. Join
// them with "and", since a browser would swap two right-to-left names that had just a comma
// between.
fn roll_call(played: Tournament, level: [Standing]) -> List<Text> {
  var names = level.first_items(max_named).map(row => Text(played.name(row.entrant)))
  if level.size > max_named { names.push("{level.size - max_named} more") }
  names
}

// Names the lizards that the first champion shares the title with.
fn fellow_champions(played: Tournament) -> Text {
  roll_call(played, champions(played))[1..].join(" and ")
}

pub fn headline(played: Tournament) -> Text {
  winner = played.replayed.winner else return "Dead heat on the dune!"
  name = played.replayed_name(winner)
  if incidents.fatal_betrayal(played.replay) is not none { return "Et tu, {name}?" }
  if played.replayed.margin < 100 { "{name} by a toe!" } else { "{name} keeps cool" }
}

pub fn subhead(played: Tournament) -> Text {
  top = champions(played)
  title = if top is [champion] {
    "{played.name(champion.entrant)} takes the title with {points(champion)}"
  } else {
    "{played.name(top[0].entrant)} shares the title with {fellow_champions(played)}"
  }

  winner = played.replayed.winner
    else return "{played.replayed_name(:west)} and {played.replayed_name(:east)} dive as one; {title}"

  defeat = if played.replays_the_days_closest() {
    "the day’s closest match"
  } else {
    "to {played.replayed_name(winner)}"
  }

  "{played.replayed_name(winner.other())} loses {defeat} by {degrees(played.replayed.margin)}; {title}"
}

fn on_the_title(played: Tournament) -> Text {
  top = champions(played)
  [champion] = top
    else return "Nothing could separate {top.size} lizards at the top of the Noon Dune Championship, each on {points(top[0])}. {played.name(top[0].entrant)} will share the trophy with {fellow_champions(played)}, though it is too hot to hold in any case."

  second = played.standings[1]
  lead = if champion.points() > second.points() {
    "{(champion.points() - second.points()).with_noun("point", "points")} clear of {played.name(second.entrant)}"
  } else {
    "ahead of {played.name(second.entrant)} only on heat difference, {signed_degrees(champion.heat_difference)} to {signed_degrees(second.heat_difference)}"
  }

  character = if champion.betrayals > 0 {
    "The campaign included {champion.betrayals.with_noun("betrayal", "betrayals")}, which the champion prefers to call footwork."
  } else {
    "The champion betrayed nobody, and the stewards are looking into it."
  }

  "{played.name(champion.entrant)} is the Noon Dune champion, winning {champion.won} of {champion.won + champion.drawn + champion.lost} matches to finish {lead}. {character}"
}

fn on_the_view(played: Tournament) -> Text? {
  view = try played.view
  var subject = Text(played.name(view.entrant))
  if view.side is some(side) { subject.add(" on the {side.name} side") }
  if view.rival is some(rival) { subject.add(" against {played.name(rival)}") }
  count = view.matches(played.results).size
  stint = if count == 1 {
    "one match"
  } else {
    "{count} matches, and we print the tightest of them"
  }

  "Our photographer followed {subject} for {stint}."
}

fn on_the_replay(played: Tournament) -> Text {
  replayed = played.replayed
  together = played.replay.count(frame => frame.west.is_leaning() and frame.east.is_leaning())
  one_way = played.replay.count(frame => frame.west.is_leaning() != frame.east.is_leaning())
  relations = if together > 0 {
    "propped each other up for {together.with_noun("minute", "minutes")}, like old friends leaving a wedding"
  } else if one_way > 0 {
    "had one doing the leaning and the other the work for {one_way.with_noun("minute", "minutes")}"
  } else {
    "got no support from each other whatever"
  }

  opening = "The crowd will remember {played.replayed_name(:west)} and {played.replayed_name(:east)}, pictured, who {relations}."
  winner = replayed.winner
    else return "{opening} In minute {replayed.minutes} they dived together, and both claim to have gone second."

  loser = played.replayed_name(winner.other())
  turn = if incidents.fatal_betrayal(played.replay) is some(minute) {
    soon = if minute == replayed.minutes {
      "within the minute"
    } else {
      "by minute {replayed.minutes}"
    }

    "Then, in minute {minute}, {played.replayed_name(winner)} remembered an appointment elsewhere. {loser} hit the sand, and was under it {soon}"
  } else {
    "It was {loser} who dived, in minute {replayed.minutes}"
  }

  "{opening} {turn}, beaten by {degrees(replayed.margin)}."
}

fn on_the_falls(played: Tournament) -> Text {
  falls = played.standings.sum(row => row.falls)
  if falls == 0 {
    return "Nobody fell over all day. Several spectators asked for their beetle back."
  }

  faller = played.standings.max_by(row => row.falls) else panic("there's a field")
  traitor = played.standings.max_by(row => row.betrayals) else panic("there's a field")
  villainy = if traitor.betrayals > 0 {
    "Afterward {played.name(traitor.entrant)}, with {traitor.betrayals.with_noun("betrayal", "betrayals")}, left by a side burrow."
  } else {
    "There was not one betrayal to blame."
  }

  share = if faller.falls < falls {
    "{faller.falls} of them by"
  } else if falls == 1 {
    "by"
  } else if falls == 2 {
    "both by"
  } else {
    "all by"
  }

  "The day saw {falls.with_noun("fall", "falls")}, {share} {played.name(faller.entrant)}. {villainy}"
}

fn on_the_pitch(played: Tournament) -> Text {
  west_wins = played.results.count(result => result.winner is some(:west))
  longest = played.results.max_by(result => result.minutes) else panic("there were matches")
  "The west side, which gets the shade, won {west_wins} of the {played.results.size} matches; this is why we change ends. Nobody stayed out longer than {played.name(longest.west.entrant)} and {played.name(longest.east.entrant)}, at {longest.minutes} minutes."
}

fn on_last_place(played: Tournament) -> Text? {
  last = played.standings[played.standings.size - 1]
  if last.rank == 1 { return none }
  bottom = played.standings.filter(row => row.rank == last.rank)
  if bottom.size > 1 {
    return "{roll_call(played, bottom).join(" and ")} share last place on {points(last)}, and were not available for comment, or visible."
  }

  "{played.name(last.entrant)}, at the bottom on {points(last)}, was not available for comment, or visible."
}

pub fn paragraphs(played: Tournament) -> List<Text> {
  var all: List<Text> = [
    on_the_title(played),
    on_the_replay(played),
    on_the_falls(played),
    on_the_pitch(played),
  ]
  if on_the_view(played) is some(paragraph) { all.insert(1, paragraph) }
  if on_last_place(played) is some(paragraph) { all.push(paragraph) }
  all
}
