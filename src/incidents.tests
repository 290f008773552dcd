import ./rule { Rule }
import ./samples {
  bearer, brutus, cheat, flopper, frames_of, hottest_of, in_degrees, leaner, play_form, wary_leaner,
}

test "a late betrayal is fatal, and is placed in the minute of the step" {
  frames = frames_of(leaner, brutus)
  minute = frames.find_where(frame => frame.west.is_down()) else panic("nobody fell")
  expect fatal_betrayal(frames) == minute
  expect by_minute(frames)[minute][0] == :betrays_fatally(:east)
  expect (frames[minute - 1].east.steps_back, frames[minute].east.steps_back) == (0, 1)
}

test "an early betrayal isn't blamed for a defeat an hour later" {
  frames = frames_of(cheat, wary_leaner)
  expect frames[frames.size - 1].winner() == Side.west
  expect by_minute(frames)[4] == [:betrays(:west)]
  expect fatal_betrayal(frames) is none
}

test "a fall that's nobody else's doing isn't a betrayal" {
  all = by_minute(frames_of(flopper, "lift near front and near back"))
  expect all[1] == [:leans_on_air(:west), :overbalances(:east)]
}

test "every fall has its incident, after the start" (west: Rule, east: Rule) {
  frames = bout.play(west, east)
  all = by_minute(frames)
  last = frames[frames.size - 1]
  falls = all.sum(now => now.count(incident => {
    incident is :betrays(_) | :betrays_fatally(_) | :leans_on_air(_) | :overbalances(_)
  }))

  expect falls == last.west.falls + last.east.falls
  expect all.size == frames.size and all[0] == [:start]
}

test "the last caption names the diver, the winner and their figures" {
  played = play_form("Rock: plant all\nDancer: swap diagonals")
  last = played.replay[played.replayed.minutes]
  rock = last.lizard(if played.replayed_name(:west) == "Rock" { :west } else { :east })
  words = dive_caption(played, last)
  expect words.starts_with("Rock dives, the ")
  expect words.ends_with(
    " foot at {degrees(rock.hottest_toe())}. Dancer wins by {degrees(played.replayed.margin)}."
  )
  expect dive_caption(played, Frame { ..last, west: rock, east: rock })
    == "A dead heat! Both dive together, each with a foot at {degrees(rock.hottest_toe())}."
}

test "at eleven, a caption compares the open sand with a footprint" {
  played = samples.duel(leaner, leaner)
  expect by_minute(played.replay)[60] == [:eleven_oclock]

  var open = sand.at_start(open_crest)
  for minute in 1..=60 { open = sand.after_minute(open, open_crest, minute, []) }
  words = caption(played, 60, :eleven_oclock)
  expect words.starts_with("Eleven o’clock. The open crest is at {degrees(open)}, but ")
  (_, some(rest)) = words.cut_text("footprint at ") else panic("no footprint")
  expect rest[..5].to_float() is some(print) and 46.0 < print < F64(open) / 100.0 - 5.0
}

test "a betrayal isn't fatal if the loser is ever as cool again" {
  var frames = frames_of(leaner, brutus)
  minute = frames.size - 1
  ending = frames[minute]
  coolest = frames[minute - 1].west.hottest_toe()

  // This gives the loser one more minute between the fall and the dive.
  frames.push(Frame { ..ending, west: Lizard { ..ending.west, minutes_down: 2 } })
  frames[minute].west.toes = [coolest + 1; 4]
  expect fatal_betrayal(frames) == minute
  frames[minute].west.toes = [coolest; 4]
  expect fatal_betrayal(frames) is none
  expect by_minute(frames)[minute] == [:betrays(:east)]
}

// Whether the words end by naming one of the lizard's hottest feet, and its temperature.
fn names_hottest_foot(words: Str, lizard: Lizard) -> Bool {
  labels = ["far front", "near front", "near back", "far back"]
  [0, 1, 2, 3].any(foot => {
    lizard.toes[foot] == hottest_of(lizard)
      and words.ends_with(", the {labels[foot]} foot at {in_degrees(lizard.toes[foot])}.")
  })
}

// Checks a caption's names and figures against the frames themselves.
fn check_caption(played: Tournament, minute: Size, incident: Incident) {
  frames = played.replay
  frame = frames[minute]
  names = Side.all.map(side => samples.name_on(played, side))
  words = caption(played, minute, incident)
  match incident {
    :start => expect words.contains(" {names[0]} takes the west side and {names[1]} the east,")
    :finds_shade => expect words.starts_with("{names[0]} has a foot in the shade of {names[1]}.")
    :loses_shade => {
      expect words == "The shadow of {names[1]} slips off {names[0]}. No more free shade."
      expect not frames[minute..].any(later => later.is_in_rivals_shade(:west))
    }
    :leans(_) => {
      side = if frame.west.is_leaning() { 0 } else { 1 }
      expect words == "{names[side]} leans on {names[1 - side]}, who takes the weight."
    }
    :both_lean => expect words.starts_with("Now each leans on the other.")
    :eleven_oclock => expect Foot.all.any(foot => {
      spot = frame.west.figure().on_dune(foot.point())
      was_trodden = frames[1..=60].any(earlier => {
        earlier.west.steps_back == frame.west.steps_back and earlier.west.on_sand()[Int(foot)]
      })

      heat = bout.sand_history(spot, frames)[60]
      is_coolest = Foot.all.all(other => {
        heat <= bout.sand_history(frame.west.figure().on_dune(other.point()), frames)[60]
      })

      was_trodden
        and is_coolest
        and words.contains(" but {names[0]} has a footprint at {in_degrees(heat)}.")
    })
    :feels_heat(mark) => expect Side.all.any(side => {
      remark = match mark {
        3600 => "is warming up"
        4000 => "is pretending not to notice"
        else => "has started looking at the sand"
      }

      hottest_of(frame.lizard(side)) >= hottest_of(frame.lizard(side.other()))
        and words.starts_with("{names[Int(side)]} {remark},")
        and names_hottest_foot(words, frame.lizard(side))
    })
    :betrays(_) | :betrays_fatally(_) => {
      victim: Side = if frame.west.steps_back == 0 { :west } else { :east }
      traitor = names[1 - Int(victim)]
      before = in_degrees(hottest_of(frames[minute - 1].lizard(victim)))
      expect words
        == if incident is :betrays(_) {
          "Betrayal! {traitor} steps aside, and down goes {names[Int(victim)]} in a heap."
        } else {
          "THE FATAL BETRAYAL. {traitor} steps aside. {names[Int(victim)]}, already at {before}, is left leaning on air and never recovers."
        }
    }
    :leans_on_air(side) =>
      expect words == "{names[Int(side)]} leans, finds no support, and topples."
    :overbalances(side) => {
      lifted = 4 - frame.lizard(side).stance.planted.count(is_planted => is_planted)
      expect words.starts_with("{names[Int(side)]} lifts {lifted} feet that can’t be spared,")
    }
  }
}

// Checks all of a replay's captions, and returns their incidents.
fn check_captions(played: Tournament) -> List<Incident> {
  var incidents = List<Incident>()
  for minute, news in by_minute(played.replay) {
    for incident in news { check_caption(played, minute, incident) }
    incidents.extend(news)
  }

  last = played.replay[played.replay.size - 1]
  lead = hottest_of(last.east) - hottest_of(last.west)
  if lead != 0 {
    loser: Side = if lead > 0 { :east } else { :west }
    names = Side.all.map(side => samples.name_on(played, side))
    ending = " {names[1 - Int(loser)]} wins by {in_degrees(lead.abs())}."
    dive =
      dive_caption(played, last).strip_suffix(ending) else panic("it doesn't end with {ending}")
    expect dive.starts_with("{names[Int(loser)]} dives,")
    expect names_hottest_foot(dive, last.lizard(loser))
  }

  incidents
}

test "every kind of caption has the right names and figures, from either side" {
  seen = samples.every_duel().flat_map(played => check_captions(played))
  var kinds: List<Incident> = [:start, :finds_shade, :loses_shade, :both_lean, :eleven_oclock]
  kinds.append([3600, 4000, 4300].map(mark => Incident.feels_heat(mark)))
  for side in Side.all {
    kinds.append([:leans(side), :betrays(side), :betrays_fatally(side)])
    kinds.append([:leans_on_air(side), :overbalances(side)])
  }

  expect kinds.filter(kind => not seen.has(kind)) == []
}

test "the captions are right for any two rules" (ann: Rule, bob: Rule) {
  _ = check_captions(samples.duel_of(ann, bob))
}

test "the shade isn't called lost while the lizard can still step back into it" {
  frames = frames_of("step closer unless shaded; swap diagonals", bearer)
  expect frames[44..47].map(frame => frame.is_in_rivals_shade(:west)) == [true, false, true]
  expect not by_minute(frames).any(news => news.has(:loses_shade))
}

test "lesser news is told once, in the first minute that it's true, unless that has other news" {
  for played in samples.every_duel() {
    frames = played.replay
    news = by_minute(frames)
    var firsts: List<(Incident, Size?)> = [
      (:both_lean, frames.find_where(frame => frame.west.is_leaning() and frame.east.is_leaning())),
      (
        :leans(:west),
        frames.find_where(frame => frame.west.is_leaning() and not frame.east.is_leaning()),
      ),
      (
        :leans(:east),
        frames.find_where(frame => frame.east.is_leaning() and not frame.west.is_leaning()),
      ),
      (:finds_shade, frames.find_where(frame => frame.is_in_rivals_shade(:west))),
      (:eleven_oclock, frames.find_where(frame => frame.minute == 60)),
    ]
    for mark in [3600, 4000, 4300] {
      first =
        frames.find_where(frame => max(hottest_of(frame.west), hottest_of(frame.east)) >= mark)
      firsts.push((:feels_heat(mark), first))
    }

    for (incident, first) in firsts {
      if first is some(minute) { expect not news[minute].is_empty() }
      for minute, now in news {
        if now.has(incident) { expect first == minute and now.size == 1 }
      }
    }
  }
}
