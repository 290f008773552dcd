import ./rule { Rule }
import ./samples { brutus, frames_of, leaner }

const three_shots = Film {
  shots: [
    Shot { start: 0, movement: 100 },
    Shot { start: 200, movement: 100 },
    Shot { start: 500, movement: 250 },
  ],
  length: 1000,
  still: 2,
}

test "only changes are written, at the times of their shots" {
  expect three_shots.cut("r", ["1", "1", "2"]).text().ends_with("keyTimes='0;0.5' values='1;2'/>")
  expect three_shots.glide("r", ["1", "1", "2"])
    .text()
    .ends_with("keyTimes='0;0.5;0.75;1' values='1;1;2;2'/>")
}

test "an animation lasts as long as the film, and then starts again" {
  expect three_shots.cut("r", ["1", "1", "2"])
    .text()
    .contains(" dur='1000ms' repeatCount='indefinite' ")
}

test "where nothing moves, the still is shown" {
  expect three_shots.shown(shot => shot == 2, "").text().starts_with("<g display='inline'>")
  expect three_shots.shown(shot => shot == 0, "").text().starts_with("<g display='none'>")
  expect three_shots.transformed(:scale, ["1", "2", "3"], "").text().contains("'scale(3)'")
}

test "a value can't break out of its attribute" {
  expect not three_shots.cut("r", ["'/><script>", "1", "2"]).text().contains("<script")
}

test "shots don't overlap, and each caption stays long enough to read" (west: Rule, east: Rule) {
  frames = bout.play(west, east)
  film = Film(frames)
  expect film.shot_count() == frames.size + 1
  var ends = film.length, caption_ends = film.shots[frames.size].start
  news = incidents.by_minute(frames)
  for index, shot in reverse film.shots {
    expect shot.start + shot.movement < ends
    ends = shot.start
    if index < news.size and not news[index].is_empty() {
      expect caption_ends - shot.start >= time_to_read
      caption_ends = shot.start
    }
  }
}

test "the film lingers on a fatal betrayal and on the dive, for a twentieth of its length or more" {
  frames = frames_of(leaner, brutus)
  film = Film(frames)
  fall = frames.find_where(frame => frame.west.is_down()) else panic("nobody fell")
  expect film.shots[fall + 1].start - film.shots[fall].start > film.length / 20
  expect film.length - film.shots[frames.size].start > film.length / 20
}
