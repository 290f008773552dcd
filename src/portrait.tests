import ./entries

fn betrayal() -> List<Frame> {
  field = entries.parse("""
    A: lean if touching; step closer; lift the hottest
    B: step aside if leaned on; step closer; swap diagonals
    """)
  bout.play(field[0].rule, field[1].rule)
}

test "a foot is drawn on its spot just when it's on the sand" {
  side = each(Side.all)
  for frame in betrayal() {
    for foot in Foot.all {
      ankle = pose_in(frame, side).ankle(foot)
      is_on_spot = ankle == Point { x: foot.x * zoom, y: -foot.y * zoom }
      expect is_on_spot == frame.lizard(side).on_sand()[Int(foot)]
    }
  }
}

test "each foot's dots follow its own temperature" {
  frames = betrayal()
  film = Film(frames)
  side = each(Side.all)
  foot = each(Foot.all)
  diameters = frames.map(frame => halftone.toe_dot(frame.lizard(side).toes[Int(foot)]))
  animation = film.cut("stroke-width", through_dive(diameters))
  expect draw(film, frames, side).0.text().contains(animation.text())
}

test "only the loser goes under" {
  frames = betrayal()
  expect frames[frames.size - 1].winner() == Side.east
  expect draw(Film(frames), frames, :west).0.text().contains("values='1 1;1 1;0 0;0 0'")
  expect draw(Film(frames), frames, :east).0.text().contains("values='-1 1;-1 1'")
}
