import ./debrief
import ./page
import ./samples { brutus, hottest_of, in_degrees, leaner }
import ./tournament { View }
import ./viewer { Mark, Viewer }

test "the scoreboard says what each lizard is doing" {
  frames = samples.duel(leaner, brutus).replay
  expect status(frames[0], :west) == "30.00° · standing · 0 feet up"
  bearer = Frame { ..frames[3], west: frames[2].west }
  expect status(bearer, :west).ends_with(" · leaned on · 2 feet up")
  expect status(frames[3], :east).ends_with(" · leaning · 3 feet up")
  expect status(frames[frames.size - 1], :west).ends_with(" · toppled · 0 feet up")
  expect status(frames[frames.size - 1], :west, is_dive: true).ends_with(" · under the sand")
  expect status(frames[frames.size - 1], :east, is_dive: true).ends_with(" · the winner")
  expect [0, 65, 120].map(minute => clock(minute)) == ["10:00", "11:05", "12:00"]
}

// Returns what the scoreboard should say under a lizard's name.
fn reading(own: bout.Lizard, rival: bout.Lizard, is_dive: Bool) -> Text {
  heat = in_degrees(hottest_of(own))
  if is_dive {
    return "{heat} · {if hottest_of(own) < hottest_of(rival) { "the winner" } else { "under the sand" }}"
  }

  if own.minutes_down > 0 { return "{heat} · toppled · 0 feet up" }
  feet = ["4 feet", "3 feet", "2 feet", "1 foot", "0 feet"][own.stance.planted.count(foot => foot)]
  if own.stance.posture != :upright { return "{heat} · leaning · {feet} up" }
  "{heat} · {if rival.is_leaning() { "leaned on" } else { "standing" }} · {feet} up"
}

// Returns the text over the picture's width and between two heights, which are from its top edge.
// It's in columns from the left, and each of those is read downward.
fn text_between(marks: [Mark], from: Int, to: Int) -> List<Mark> {
  corner = viewer.picture_edge(marks).spot()
  marks
    .filter(mark => {
      mark.is_a("text")
        and F64(from) < mark.anchor().y - corner.y < F64(to)
        and mark.anchor().x - corner.x <= F64(width)
    })
    .sorted_by(mark => (mark.anchor().x, mark.anchor().y))
}

fn check_scoreboard(played: Tournament, shot: Size, marks: [Mark]) {
  frame = samples.frame_in(played, shot)
  is_dive = shot == played.replay.size
  expect text_between(marks, -board_height, 0).map(mark => Text(mark.words())) == [
    "West: {samples.name_on(played, :west)}",
    reading(frame.west, frame.east, is_dive),
    "{(600 + frame.minute) / 60}:{(frame.minute % 60).zero_pad(2)}",
    "minute {frame.minute}",
    "East: {samples.name_on(played, :east)}",
    reading(frame.east, frame.west, is_dive),
  ]
}

fn check_exclamations(played: Tournament, shot: Size, marks: [Mark]) {
  frame = samples.frame_in(played, shot)
  crest = viewer.crest(marks).x
  var expected = List<(Side, Text)>()
  for side in Side.all {
    own = frame.lizard(side)
    if shot < played.replay.size {
      if own.minutes_down > 0 { expected.push((side, "FLOP!")) }
    } else if hottest_of(own) >= hottest_of(frame.lizard(side.other())) {
      expected.push((side, "DIVE!"))
    }
  }

  expect expected == text_between(marks, 0, height).map(mark => {
    (if mark.anchor().x < crest { Side.west } else { Side.east }, Text(mark.words()))
  })
}

// The caption is the latest news, and it's red just when that's a betrayal.
fn check_caption(played: Tournament, shot: Size, marks: [Mark]) {
  lines = text_between(marks, height, height + 200).filter(mark => mark.get("font-size") == "20")
  words = lines.map(line => line.words()).join(" ")
  if shot == played.replay.size {
    expect words == "{shot - 1}′ {incidents.dive_caption(played, played.replay[shot - 1])}"
    return
  }

  news = incidents.by_minute(played.replay)
  minute = news[..=shot].find_last_where(now => not now.is_empty()) else panic("it has a start")
  told = news[minute].map(incident => incidents.caption(played, minute, incident))
  expect words == "{minute}′ {told.join(" ")}"
  expect lines.all(line => (line.get("fill") == red) == words.contains(" steps aside"))
}

test "the saved page has each minute's scoreboard, exclamations and caption, in turn" {
  // The last of these is the house roster's own replay.
  (ann, bob) = each(samples.pictured + [(leaner, brutus)])
  played = samples.duel(ann, bob)
  shown = Viewer(page.render(played))
  expect shown.shots().size == played.replayed.minutes + 2
  for shot, time in shown.shots() {
    marks = shown.seen_at(time)
    check_scoreboard(played, shot, marks)
    check_exclamations(played, shot, marks)
    check_caption(played, shot, marks)
  }
}

test "an exclamation's box is inside the photograph, wherever its lizard stands" {
  side = each(Side.all)
  lizard = bout.Lizard { side, steps_back: each(0..=sand.max_steps_back) }
  word = exclamation("FLOP!", Frame { minute: 1, west: lizard, east: lizard }, side)
  shown = Viewer("<svg>{word.text()}</svg>")
  box = viewer.the_one(shown.seen_at(none), mark => mark.is_a("rect"))
  [x, y, across, down, border] = ["x", "y", "width", "height", "stroke-width"].map(
    name => viewer.numbers(box.get(name))[0]
  ) else panic("there are five")
  corner = box.spot(
    each(x - border / 2.0, x + across + border / 2.0),
    each(y - border / 2.0, y + down + border / 2.0),
  )

  // The origin is on the crest, and the frame's own line takes a pixel.
  expect corner.x.abs() < F64(width / 2 - 1) and corner.y > F64(1 - halftone.top * zoom)
}

test "the pictured samples have all that they say they have" {
  duels = samples.pictured.map(((ann, bob)) => samples.duel(ann, bob))
  fatal = duels.filter(played => incidents.fatal_betrayal(played.replay) is not none)
  expect Side.all.all(side => fatal.any(played => played.replayed.winner == side))
  expect duels.any(played => played.replayed.winner is none)
  lizards = duels.flat_map(played => played.replay).flat_map(frame => [frame.west, frame.east])
  expect lizards.any(lizard => lizard.stance.planted == [false; 4])
  expect lizards.any(lizard => lizard.steps_back == 3)
}

fn appearance(marks: [Mark]) -> List<(Text, viewer.Spot)> {
  marks.map(
    mark => ("{mark.words()} {mark.get("d")} {mark.get("stroke-width")}", mark.spot(1.0, 1.0))
  )
}

test "where nothing moves, the page is as at the fatal betrayal, or else the last minute" {
  (ann, bob) = each(samples.pictured)
  played = samples.duel(ann, bob)
  shown = Viewer(page.render(played))
  minute = incidents.fatal_betrayal(played.replay) else played.replayed.minutes
  expect appearance(shown.seen_at(none)) == appearance(shown.seen_at(shown.shots()[minute]))
}

test "the key shows the dots that the picture uses for each temperature" {
  shown = Viewer(page.render(samples.duel(leaner, brutus)))
  marks = shown.seen_at(none)
  start = marks.find_where(mark => mark.words() == "Sand") else panic("no key")
  entries = marks[start..start + 14].map(mark => {
    Text(if mark.is_a("text") { mark.words() } else { mark.get("stroke-width") })
  })

  var expected: List<Text> = ["Sand"]
  for heat in [50, 65, 80] { expected.append([halftone.sand_dot(heat * 100), "{heat}°"]) }
  expected.push("Toes")
  for heat in [30, 38, 45] { expected.append([halftone.toe_dot(heat * 100), "{heat}°"]) }
  expect entries == expected
}

const wordy = "lean if {"not rival down and falls below 9 and ".repeat(4)}touching"

// Between them these have a fall, minutes with no clause of each kind, and a clause that wraps.
const followed_rules: List<List<Text>> = [
  [wordy, "step closer if gap above 0", "lift the hottest if heat above 31"],
  ["step aside if leaned on", "swap diagonals if held above 1", "step closer if gap above 0"],
]

fn followed_duel(view: View) -> Tournament {
  samples.following(samples.duel(followed_rules[0].join(";"), followed_rules[1].join(";")), view)
}

test "the followed samples have all that they say they have" {
  side = each(Side.all)
  turns = [View { entrant: 0, side }, View { entrant: 1, side }].flat_map(view => {
    played = followed_duel(view)
    samples.followed_in(played).turns
  })

  expect turns.any(turn => turn.motion == :clause(0)) and turns.any(turn => turn.motion is :down)
  expect Kind.all.all(kind => turns.any(turn => turn.obeyed(kind) is :no_clause))
}

// Returns the lines of text in the band that begins where the picture ends.
fn band_lines(marks: [Mark]) -> List<Mark> {
  foot = viewer.picture_edge(marks).spot(0.0, F64(height))
  band = viewer.the_one(marks, mark => mark.is_a("rect") and mark.spot() == foot)
  depth = band.get("height").to_int() else panic("it has no height")

  // A line's letters reach 5 pixels below its baseline, and 15 above.
  text_between(marks, height + 15, height + depth - 5).sorted_by(line => line.anchor().y)
}

test "in each shot, the band under the picture words the clauses that the terminal numbers" {
  view = View { entrant: each(0, 1), side: each(Side.west, Side.east) }
  played = followed_duel(view)
  rows = debrief.as_text(played).lines().last_items(played.replayed.minutes).map(line => Text(line))
  shown = Viewer(page.render(played))
  expect shown.shots().size == played.replayed.minutes + 2
  for shot, time in shown.shots() {
    minute = samples.frame_in(played, shot).minute
    var expected = "Following {["Ann", "Bob"][view.entrant]} on the {view.side?.name else ""} side. This minute it obeys:"
    for column, kind in ["Motion", "Footwork"] {
      words: Text = if minute == 0 {
        "yet to start"
      } else {
        cell = rows[minute - 1].words().list()[column + 1]
        match cell.to_int() {
          some(number) => followed_rules[view.entrant][number - 1]
          none => if cell == "-" { "no {kind.lower_ascii()}" } else { Text(cell) }
        }
      }

      expected.add(" {kind} {words}")
    }

    marks = shown.seen_at(time)
    lines = band_lines(marks)
    expect lines.map(line => line.words()).join(" ") == expected
    expect lines.all(line => line.get("fill") == paper)
    check_scoreboard(played, shot, marks)
    check_exclamations(played, shot, marks)
  }
}

test "the band words the brief's phrases as they were entered" {
  clause = each(
    "stand in the other's shade",
    "stand in the other’s shade only if gap above 0",
    "lean back only if not leaned on",
  )
  played = samples.following(samples.duel(clause.upper_ascii(), "hold"), View { entrant: 0 })
  shown = Viewer(page.render(played))
  expect band_lines(shown.seen_at(shown.shots()[1])).any(line => line.words() == clause)
}

test "a long clause is wrapped, and not squeezed" {
  shown = Viewer(page.render(followed_duel(View { entrant: 0 })))
  lines = band_lines(shown.seen_at(shown.shots()[3])).filter(line => line.get("font-size") == "18")
  expect lines.size == 3 and "{lines[0].words()} {lines[1].words()}" == wordy
  for line in lines {
    expect Font { size: 18, face: :bold }.width(line.words()) <= F64(width - 108)
  }
}

test "a clause stays up long enough to read when it's first shown, and only then" {
  whole = samples.duel("swap diagonals if held above 2; hold", "swap diagonals")
  played = samples.following(whole, View { entrant: 0 })
  expect conduct.followed_in(whole) is none and new_clause_minutes([]) == []
  expect new_clause_minutes(samples.followed_in(played).turns) == [1, 4]

  svg = page.render(played)
  (_, some(rest)) = svg.cut_text(" dur='") else panic("nothing moves")
  milliseconds = rest.cut('m').0.to_float() else panic("it has no length")
  ends = Viewer(svg).shots()
  for minute in [1, 4] {
    expect ((ends[minute] - ends[minute - 1]) * milliseconds).round() >= 2800.0
  }
}
