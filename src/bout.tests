import ./samples { bearer, cheat, dancer, frames_of, leaner, rock, rule_of, tumbler }

fn ending(west: Str, east: Str) -> Frame { frames_of(west, east).last() else panic("no frames") }

test "footwork outlasts standing still, from either side" {
  expect ending(dancer, rock).winner() == Side.west
  expect ending(rock, dancer).winner() == Side.east
}

test "two lizards that lean together stand on one foot each, and outlast two that don't" {
  frames = frames_of(leaner, leaner)
  side = each(Side.all)
  for frame in frames[3..] {
    lizard = frame.lizard(side)
    expect lizard.is_leaning() and lizard.falls == 0
    expect balance.lifted_count(lizard.on_sand()) == 3
  }

  expect frames.size > frames_of(dancer, dancer).size + 15
}

test "a leaner topples in the minute that its rival steps aside, and is up three minutes later" {
  frames = frames_of(leaner, cheat)
  expect frames[3].west.is_leaning() and frames[3].east.steps_back == 0
  expect frames[4].east.steps_back == 1 and frames[4].west.stance.posture == :leaning_on_air
  expect frames[3..8].map(frame => frame.west.minutes_down) == [0, 1, 2, 3, 0]
  expect frames[7].west.falls == 1 and frames[7].east.falls == 0
}

test "a lizard that topples by itself brings down the one that leans on it" {
  frames = frames_of(leaner, tumbler)
  expect frames[4].west.just_toppled() and frames[4].east.just_toppled()
}

test "carrying a leaner is hot work" {
  expect frames_of(leaner, bearer)[30].east.hottest_toe()
    > frames_of(bearer, bearer)[30].east.hottest_toe() + 50
}

test "the rival's shade helps, and only the west side can have it" {
  frames = frames_of(bearer, bearer)
  expect frames[40].senses(:west).is_shaded and not frames[40].senses(:east).is_shaded
  expect frames[50].west.hottest_toe() + 30
    < frames_of(bearer, "step aside; swap diagonals")[50].west.hottest_toe()
}

test "what each side senses as a leaner is dropped" {
  frames = frames_of(leaner, "step aside if leaned on; step closer; lift near front and far back")
  leaning = frames[3].senses(:west)
  bearing = frames[3].senses(:east)
  expect leaning.is_leaning and not leaning.is_leaned_on and leaning.rival_lifts == 2
  expect bearing.is_leaned_on and not bearing.is_leaning and bearing.rival_lifts == 3
  expect frames[4].senses(:east) == Senses {
    toes: frames[4].east.toes,
    planted: [true, false, true, false],
    minutes_held: 4,
    is_leaning: false,
    is_leaned_on: false,
    is_shaded: false,
    coming_shade: :nowhere,
    gap: 1,
    sun_degrees: 61,
    falls: 0,
    rival_falls: 1,
    rival_lifts: 0,
    is_rival_down: true,
  }
}

test "any two rules play to a finish, and each fall is counted" (west: Rule, east: Rule) {
  frames = play(west, east)
  last = frames[frames.size - 1]
  expect last.west.falls == frames.count(frame => frame.west.just_toppled())
  expect last.east.falls == frames.count(frame => frame.east.just_toppled())
}

test "a lizard senses its own toes, the gap, the sun and what its rival is doing" (
  west: Rule,
  east: Rule,
) {
  frames = play(west, east)
  for minute, frame in frames {
    for (side, own, rival) in [
      (Side.west, frame.west, frame.east),
      (Side.east, frame.east, frame.west),
    ] {
      senses = frame.senses(side)
      expect senses.toes == own.toes and senses.minutes_held == own.minutes_held
      expect senses.planted == if own.minutes_down > 0 { [true; 4] } else { own.stance.planted }
      expect senses.is_leaning == (own.minutes_down == 0 and own.stance.posture != :upright)
      expect senses.is_leaned_on == (rival.minutes_down == 0 and rival.stance.posture != :upright)
      expect senses.is_rival_down == (rival.minutes_down > 0)
      expect senses.rival_lifts
        == if rival.minutes_down > 0 { 0 } else { 4 - rival.stance.planted.count(foot => foot) }
      expect senses.gap == own.steps_back + rival.steps_back
      expect senses.sun_degrees == 60 + 30 * minute / 120
      expect (senses.falls, senses.rival_falls) == (own.falls, rival.falls)

      // The shadow has to cover both near feet, wherever the two lizards are.
      for foot in [Foot.near_front, :near_back] {
        point = own.figure().on_dune(foot.point())
        expect senses.is_shaded == rival.figure().shades(point, minute)
      }
    }
  }
}

test "held counts the minutes on the same feet, and a fall is spent on all four" {
  frames = frames_of(
    "lean if touching; step closer; lift near front and far back",
    "step aside if sun above 60; step closer; swap diagonals",
  )
  expect frames[3..9].map(frame => frame.west.minutes_down) == [0, 0, 1, 2, 3, 0]
  expect frames[3..9].map(frame => frame.senses(:west).minutes_held) == [3, 4, 1, 2, 3, 1]
}

// `play` claims this too, but a test can show the minute that went wrong.
test "each lizard does what its own rule chose, before it could know its rival's move" {
  dodger = "step aside if leaned on and sun above {each(60, 68, 78)}; {leaner}"
  rules = each([rule_of(leaner), rule_of(dodger)], [rule_of(dodger), rule_of(leaner)])
  frames = play(rules[0], rules[1])
  for minute in 1..frames.size {
    for side in Side.all {
      lizard = frames[minute].lizard(side)
      if lizard.minutes_down > 1 { continue }
      move = rules[Int(side)].decide(frames[minute - 1].senses(side))
      expect (minute, lizard.stance.planted) == (minute, move.planted)
      expect (lizard.stance.posture != :upright) == (move.motion == :lean)
    }
  }
}

const shady = "stand in the other's shade; swap diagonals"

// Returns the minutes in which the lizard on this side changed its place.
fn steps_in(frames: [Frame], side: Side) -> List<Int> {
  frames[1..]
    .filter(
      frame => frame.lizard(side).steps_back != frames[frame.minute - 1].lizard(side).steps_back
    )
    .map(frame => frame.minute)
}

test "a lizard in the other's shade keeps up with it, where one that waits to lose it is late" {
  // Both let the rival get to the crest first.
  frames = frames_of("stay unless sun above 60; {shady}", bearer)
  expect steps_in(frames, :west) == [19, 45]
  expect frames[2..].all(frame => frame.is_in_rivals_shade(:west))

  late = frames_of("step closer if sun above 60 and not shaded; swap diagonals", bearer)
  expect steps_in(late, :west) == [20, 46]
}

test "with no shade to be had, a lizard doesn't go looking for it" {
  expect steps_in(frames_of(each(dancer, leaner, shady), shady), :east) == []
  expect steps_in(frames_of(shady, "step aside; swap diagonals"), :west) == [1]
  expect steps_in(frames_of("stay unless sun above 64; {shady}", dancer), :west) == []
}

test "a lizard after shade can't know of a step that its rival is about to take" {
  // In minute 45 only the crest is shaded, and not even that if the rival steps aside just then.
  (motion, is_shaded) = each(("stay", true), ("step aside", false))
  frames = frames_of(shady, "{motion} if sun above 70; step closer; swap diagonals")
  expect frames[44..46].map(frame => frame.west.steps_back) == [1, 0]
  expect frames[45].is_in_rivals_shade(:west) == is_shaded
}

// Walks a lizard to each place in turn, a minute later, and asks whether it's `shaded` there.
fn shaded_places(frame: Frame, side: Side) -> List<Int> {
  List.filled_by(4, place => place).filter(place => {
    var later = Frame { ..frame, minute: frame.minute + 1 }
    if side is :west { later.west.steps_back = place } else { later.east.steps_back = place }
    later.senses(side).is_shaded
  })
}

test "the coming shade is where a lizard would be `shaded`, at every time and from every place" {
  side = each(Side.all)
  west = Lizard { side: :west, steps_back: each(0..4) }
  east = Lizard { side: :east, steps_back: each(0..4) }
  for minute in 0..sand.noon {
    frame = Frame { minute, west, east }
    own = frame.lizard(side).steps_back
    places = shaded_places(frame, side)
    coming = frame.senses(side).coming_shade
    expect (minute, coming is :here) == (minute, places.has(own))
    expect (minute, coming is :nearer)
      == (minute, not places.has(own) and places.any(at => at < own))
    if side is :east or minute >= 72 { expect coming == :nowhere }
  }

  expect Frame { minute: sand.noon, west, east }.senses(side).coming_shade == :nowhere
}
