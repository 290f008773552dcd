import ./entries
import ./rule { Rule }

const leaner = "lean if touching; step closer; lift the hottest"
const brutus = "step aside if leaned on and heat above 44; {leaner}"

fn frames_of(west: Str, east: Str) -> List<Frame> {
  field = entries.parse("West: {west}\nEast: {east}")
  bout.play(field[0].rule, field[1].rule)
}

test "a late betrayal is fatal, and is placed in the minute of the step" {
  frames = frames_of(leaner, brutus)
  minute = frames.find_where(frame => frame.west.is_down()) else panic("nobody fell")
  expect fatal_betrayal(frames) == minute
  expect by_minute(frames)[minute][0] == :betrays_fatally(:east)
  expect (frames[minute - 1].east.steps_back, frames[minute].east.steps_back) == (0, 1)
}

test "an early betrayal isn't blamed for a defeat an hour later" {
  frames = frames_of(
    "step aside if leaned on; step closer; swap diagonals",
    "lean if touching and falls below 1; step closer; lift the hottest",
  )
  expect frames[frames.size - 1].winner() == Side.west
  expect by_minute(frames)[4] == [:betrays(:west)]
  expect fatal_betrayal(frames) is none
}

test "a fall that's nobody else's doing isn't a betrayal" {
  all = by_minute(frames_of("lean", "lift near front and near back"))
  expect all[1] == [:leans_on_air(:west), :overbalances(:east)]
}

test "every fall has its incident, after the start" (west: Rule, east: Rule) {
  frames = bout.play(west, east)
  all = by_minute(frames)
  last = frames[frames.size - 1]
  falls = all.sum(now => now.count(incident => {
    incident is :betrays(_) | :betrays_fatally(_) | :leans_on_air(_) | :overbalances(_)
  }))

  expect falls == last.west.falls + last.east.falls
  expect all.size == frames.size and all[0] == [:start]
}

test "the last caption names the diver, the winner and their figures" {
  played = tournament.play(entries.parse("Rock: plant all\nDancer: swap diagonals"))
  last = played.replay[played.closest.minutes]
  rock = last.lizard(if played.replayed(:west) == "Rock" { :west } else { :east })
  words = dive_caption(played, last)
  expect words.starts_with("Rock dives, the ")
  expect words.ends_with(
    " foot at {degrees(rock.hottest_toe())}. Dancer wins by {degrees(played.closest.margin)}."
  )
  expect dive_caption(played, Frame { ..last, west: rock, east: rock })
    == "A dead heat! Both dive together, each with a foot at {degrees(rock.hottest_toe())}."
}

test "at eleven, a caption compares the open sand with a footprint" {
  played = tournament.play(entries.parse("A: {leaner}\nB: {leaner}"))
  expect by_minute(played.replay)[60] == [:eleven_oclock]

  var open = sand.at_start(open_crest)
  for minute in 1..=60 { open = sand.after_minute(open, open_crest, minute, []) }
  words = caption(played, 60, :eleven_oclock)
  expect words.starts_with("Eleven o’clock. The open crest is at {degrees(open)}, but ")
  (_, some(rest)) = words.cut_text("footprint at ") else panic("no footprint")
  expect rest[..5].to_float() is some(print) and 46.0 < print < F64(open) / 100.0 - 5.0
}

test "a betrayal isn't fatal if the loser is ever as cool again" {
  var frames = frames_of(leaner, brutus)
  minute = frames.size - 1
  ending = frames[minute]
  coolest = frames[minute - 1].west.hottest_toe()

  // This gives the loser one more minute between the fall and the dive.
  frames.push(Frame { ..ending, west: Lizard { ..ending.west, minutes_down: 2 } })
  frames[minute].west.toes = [coolest + 1; 4]
  expect fatal_betrayal(frames) == minute
  frames[minute].west.toes = [coolest; 4]
  expect fatal_betrayal(frames) is none
  expect by_minute(frames)[minute] == [:betrays(:east)]
}
