import ./page
import ./samples { cheat, frames_of, leaner }
import ./viewer { Mark, Spot, Viewer, numbers }

test "a foot is drawn on its spot just when it's on the sand" {
  side = each(Side.all)
  for frame in frames_of(leaner, cheat) {
    for foot in Foot.all {
      ankle = pose_in(frame, side).ankle(foot)
      is_on_spot = ankle == Point { x: foot.x * zoom, y: -foot.y * zoom }
      expect is_on_spot == frame.lizard(side).on_sand()[Int(foot)]
    }
  }
}

test "each foot's dots follow its own temperature" {
  frames = frames_of(leaner, cheat)
  film = Film(frames)
  side = each(Side.all)
  foot = each(Foot.all)
  diameters = frames.map(frame => halftone.toe_dot(frame.lizard(side).toes[Int(foot)]))
  animation = film.cut("stroke-width", through_dive(diameters))
  expect draw(film, frames, side).0.text().contains(animation.text())
}

test "only the loser goes under" {
  frames = frames_of(leaner, cheat)
  expect frames[frames.size - 1].winner() == Side.east
  expect draw(Film(frames), frames, :west).0.text().contains("values='1 1;1 1;0 0;0 0'")
  expect draw(Film(frames), frames, :east).0.text().contains("values='-1 1;-1 1'")
}

// Each foot's distance toward the rival and toward the snout, in the order of Foot.all.
const feet = [(-8, 14), (8, 14), (8, -14), (-8, -14)]

// Returns the point on the dune that's this far from a lizard's middle, toward its rival and snout.
fn beside(lizard: Lizard, inward: Int, forward: Int) -> (F64, F64) {
  from_crest = 14 + 10 * lizard.steps_back - inward
  (F64(if lizard.side is :west { -from_crest } else { from_crest }), F64(forward))
}

// What's seen on one lizard's side of the crest.
data Half { marks: List<Mark>, crest: Spot }

fn Half.new(marks: [Mark], side: Side) -> Half {
  crest = viewer.crest(marks)
  Half {
    marks: marks.filter(mark => {
      (x, y) = mark.spot().on_dune(crest)
      0.0 < x * F64(side.sign) < 66.0 and -50.0 < y < 42.0
    }),
    crest,
  }
}

fn Half.having(self, name: Str, attributes: [(Str, Str)]) -> List<Mark> {
  @marks.filter(mark => mark.is_a(name, attributes))
}

fn Half.starting(self, path: Str) -> List<Mark> {
  @marks.filter(mark => mark.get("d").starts_with(path))
}

fn Half.origins(self, marks: [Mark]) -> List<(F64, F64)> {
  marks.map(mark => mark.spot().on_dune(@crest))
}

fn Half.check_body(self, lizard: Lizard) {
  bodies = @having("path", [("fill", paper), ("stroke-width", "3")])
  expect @origins(bodies) == [beside(lizard, 0, 0)]

  // The flank is 14 units out, and a belly comes near it only in a lean or a sprawl.
  bulge = bodies[0].spots("d").map(
    spot => 14.0 + 10.0 * F64(lizard.steps_back) - spot.on_dune(@crest).0 * F64(lizard.side.sign)
  )
  expect bulge.any(reach => reach > 11.5) == (lizard.is_down() or lizard.stance.posture != :upright)

  dazed_eyes = @starting("M-22-4")
  sidelong_eyes = @starting("M-14-1")
  expect (dazed_eyes.size, sidelong_eyes.size) == if lizard.is_down() { (1, 0) } else { (0, 1) }
}

fn Half.check_feet(self, lizard: Lizard) {
  paws = @starting("M0 0h0")
  expect paws.size == 4

  // Each leg is a curve through three points, and ends at its paw.
  ankles = @having("path", [("stroke-width", "15")])[0].spots("d").chunks(3).map(leg => leg[2])
  expect ankles == paws.map(paw => paw.spot())
  for index, (inward, forward) in feet {
    (x, y) = paws[index].spot().on_dune(@crest)
    is_on_spot = (x, y) == beside(lizard, inward, forward)
    expect is_on_spot == (lizard.is_down() or lizard.stance.planted[index])
    expect (y > 0.0) == (forward > 0)
    expect ((x - beside(lizard, 0, 0).0) * F64(lizard.side.sign) < 0.0) == (inward > 0)
    expect paws[index].get("stroke-width") == halftone.toe_dot(lizard.toes[index])
  }
}

// The pencil shows a stance that stands or has just failed, and is lifted while a lizard lies flat.
fn Half.check_pencil(self, lizard: Lizard) {
  weights = @having("circle", [("fill", red)])
  supports = @having("path", [("fill", red)])
  rings = @having("path", [("stroke", red), ("stroke-width", "2")])
  if lizard.minutes_down > 1 {
    expect weights.size + supports.size + rings.size == 0
    return
  }

  expect @origins(weights)
    == [beside(lizard, if lizard.stance.posture is :upright { 0 } else { 12 }, 0)]

  var corners = List<(F64, F64)>()
  for index, (inward, forward) in feet {
    if lizard.stance.planted[index] { corners.push(beside(lizard, inward, forward)) }
  }

  // After "M0 0", each ring is nine numbers, which begin with its top and its radius.
  centers =
    numbers(rings[0].get("d"))[2..].chunks(9).map(ring => rings[0].spot(ring[0], ring[1] + ring[2]))
  expect centers.map(spot => spot.on_dune(@crest)) == corners

  if lizard.stance.posture is :leaning_on_rival {
    corners.append([beside(lizard, 14, 8), beside(lizard, 14, -8)])
  }

  drawn = if supports[0].get("d") == "M0 0" { [] } else { supports[0].spots("d") }
  expect drawn.size == corners.size
  expect corners.all(corner => drawn.any(spot => spot.on_dune(@crest) == corner))
}

test "in every shot of the saved page, each lizard is where the match has it, and as it stood" {
  (ann, bob) = each(samples.pictured)
  played = samples.duel(ann, bob)
  shown = Viewer(page.render(played))
  for shot, time in shown.shots() {
    marks = shown.seen_at(time)
    frame = samples.frame_in(played, shot)
    for side in Side.all {
      lizard = frame.lizard(side)
      half = Half(marks, side)
      burrows = half.having("circle", [("r", "46")])
      if shot == played.replay.size and played.replayed.winner != side {
        expect half.origins(burrows).map(spot => spot.0) == [beside(lizard, 0, 0).0]
        expect half.starting("M0 0h0").is_empty()
          and half.having("circle", [("fill", red)]).is_empty()
      } else {
        expect burrows.is_empty()
        half.check_body(lizard)
        half.check_feet(lizard)
        half.check_pencil(lizard)
      }
    }
  }
}
