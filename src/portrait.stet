// Draws a lizard from above. Until the last step, points are pixels in the lizard's own terms, with
// x toward the rival and y toward the tail.
import markup
import math { pi }
import ./balance { Foot, Point }
import ./bout { Frame, Lizard }
import ./film { Film, through_dive }
import ./halftone { zoom }
import ./sand { Side }
import ./typeset { ink, paper, red }

// `arch` pushes the belly toward the rival, and `wiggle` bends the body in an S. `girth` is a
// percentage.
data Pose { lizard: Lizard, arch: Int, wiggle: Int, girth: Int }

fn pose_in(frame: Frame, side: Side) -> Pose {
  lizard = frame.lizard(side)
  rival = frame.lizard(side.other())
  feet = lizard.on_sand()
  wiggle = if feet[0] == feet[1] { 0 } else if feet[0] { 1 } else { -1 }
  if lizard.is_down() {
    Pose { lizard, arch: 36, wiggle: 4 - 2 * lizard.minutes_down, girth: 145 }
  } else if lizard.is_leaning() {
    Pose { lizard, arch: if rival.is_leaning() { 58 } else { 78 }, wiggle, girth: 82 }
  } else {
    Pose { lizard, arch: if rival.is_leaning() { 34 } else { 0 }, wiggle, girth: 100 }
  }
}

// A slice across the body. `arch` is a percentage of the pose's, and `wiggle` and `curl` are
// pixels.
table Rib   | y: Int | half_width: Int | arch: Int | wiggle: Int | curl: Int {
  snout     | -204   | 5               | 42        | 5           | 0
  muzzle    | -188   | 17              | 38        | 4           | 0
  eyes      | -166   | 25              | 32        | 2           | 0
  jaw       | -140   | 29              | 20        | 0           | 0
  neck      | -112   | 14              | 5         | -2          | 0
  shoulders | -66    | 22              | 35        | -5          | 0
  chest     | -24    | 29              | 100       | -3          | 0
  belly     | 20     | 30              | 100       | 2           | 0
  hips      | 66     | 20              | 35        | 5           | 0
  tail_root | 115    | 13              | 0         | 3           | 0
  tail      | 170    | 11              | 0         | -4          | 0
  tail_bend | 225    | 9               | 0         | -8          | -18
  tail_end  | 268    | 6               | 0         | -4          | -62
  tail_tip  | 272    | 0               | 0         | 9           | -125
}

fn Pose.spine(self, rib: Rib) -> Point {
  Point { x: @arch * rib.arch / 100 + @wiggle * rib.wiggle + rib.curl, y: rib.y }
}

fn Pose.edge(self, rib: Rib, sign: Int) -> Point {
  is_trunk = Int(Rib.shoulders) <= Int(rib) <= Int(Rib.hips)
  reach = sign * if is_trunk { rib.half_width * @girth / 100 } else { rib.half_width }
  middle = @spine(rib)

  // Where the tail turns sideways, its width turns with it.
  Point { x: middle.x + reach, y: middle.y + if rib.curl < 0 { reach } else { 0 } }
}

fn pair(point: Point) -> Text { "{point.x} {point.y}" }

fn between(a: Point, b: Point) -> Point { Point { x: (a.x + b.x) / 2, y: (a.y + b.y) / 2 } }

fn Pose.outline(self) -> Text {
  ring = Rib.all.map(rib => @edge(rib, 1)) + Rib.all.reversed().map(rib => @edge(rib, -1))
  var path = "M{pair(between(ring[ring.size - 1], ring[0]))}"
  for index, point in ring {
    path.add("Q{pair(point)} {pair(between(point, ring[(index + 1) % ring.size]))}")
  }

  path
}

// The west lizard wears chevrons and the east one a stripe. Dots are kept for temperatures.
fn Pose.markings(self) -> Text {
  var path = ""
  for index in Int(Rib.neck)..Int(Rib.tail_bend) {
    from = @spine(Rib.all[index])
    to = @spine(Rib.all[index + 1])
    size = Rib.all[index].half_width * 2 / 5
    if @lizard.side is :east {
      path.add("M{pair(from)}L{pair(to)}")
    } else {
      for point in [from, between(from, to)] {
        path.add("M{point.x - size} {point.y}l{size} {size} {size} {-size}")
      }
    }
  }

  path
}

// When bellies touch, there's no room at the waist for a near foot.
fn Pose.is_crowded(self, foot: Foot) -> Bool { foot.x > 0 and @arch > 0 }

// A planted foot is exactly where the match has it. A lifted one is held clear of its print.
fn Pose.ankle(self, foot: Foot) -> Point {
  if @lizard.on_sand()[Int(foot)] { return Point { x: foot.x * zoom, y: -foot.y * zoom } }

  if @is_crowded(foot) { return Point { x: 58, y: -foot.y.sign() * 124 } }
  Point { x: if foot.x < 0 { @arch / 2 - 82 } else { 56 }, y: -foot.y.sign() * 32 }
}

// Returns the way that the toes point, in degrees clockwise from the snout.
fn Pose.heading(self, foot: Foot) -> Int {
  from_sideways = if @lizard.on_sand()[Int(foot)] { 50 } else if @is_crowded(foot) { 90 } else { 0 }
  foot.x.sign() * (90 - foot.y.sign() * from_sideways)
}

fn Pose.leg(self, foot: Foot) -> Text {
  root = @spine(if foot.y > 0 { :shoulders } else { :hips })
  ankle = @ankle(foot)
  middle = between(root, ankle)
  joint = Point { x: middle.x + foot.x.sign() * 12, y: middle.y + foot.y.sign() * 18 }
  "M{pair(root)}Q{pair(joint)} {pair(ankle)}"
}

fn along_toe(toe: Int, distance: Int) -> Point {
  angle = F64(toe) * pi / 4.0
  Point {
    x: (angle.sin() * F64(distance)).round().to_int_clamped(-distance, distance),
    y: (-angle.cos() * F64(distance)).round().to_int_clamped(-distance, distance),
  }
}

// Draws five toes around the origin, filled with dots for the foot's temperature.
fn paw(film: Film, poses: [Pose], foot: Foot) -> Html {
  var bones = "", dots = halftone.dot_at(0, 0)
  for toe in -2..=2 {
    bones.add("M0 0L{pair(along_toe(toe, 25))}")
    for distance in [7, 13, 19, 25] {
      point = along_toe(toe, distance)
      dots.add(halftone.dot_at(point.x, point.y))
    }
  }

  diameters = poses.map(pose => halftone.toe_dot(pose.lizard.toes[Int(foot)]))
  """
    <path d='{bones}' stroke='{paper}' stroke-width='19'/><path d='{bones}' stroke='{ink}' stroke-width='11.5'/>
    <path d='{bones}' stroke='{paper}' stroke-width='9'/>{halftone.dots(film, dots, diameters)}
    """
}

fn stroke(film: Film, paths: [Text], color: Literal, width: Int, fill: Literal = "none") -> Html {
  "<path d='{paths[film.still]}' fill='{fill}' stroke='{color}' stroke-width='{width}'>{film.glide("d", paths)}</path>\n"
}

fn face(film: Film, poses: [Pose]) -> Html {
  eyeballs: Html = "<path d='M-18 0h0M18 0h0' stroke='{ink}' stroke-width='22'/><path d='M-18 0h0M18 0h0' stroke='{paper}' stroke-width='17'/><path d='M-4-23h0M6-23h0' stroke='{ink}' stroke-width='3'/>"
  sidelong: Html = "<path d='M-14-1h0M22-1h0' stroke='{ink}' stroke-width='9'/>"
  dazed: Html = "<path d='M-22-4l8 8m0-8l-8 8M14-4l8 8m0-8l-8 8' stroke='{ink}' stroke-width='2.5'/><path d='M0-38q0-12 12-16m0 0l8 3m-8-3l4-7' stroke='{red}' stroke-width='3'/>"
  open_eyes = film.shown(shot => not poses[shot].lizard.is_down(), sidelong)
  crossed_eyes = film.shown(shot => poses[shot].lizard.is_down(), dazed)
  places = poses.map(pose => pair(pose.spine(:eyes)))
  film.transformed(:translate, places, "{eyeballs}{open_eyes}{crossed_eyes}")
}

fn whole_lizard(film: Film, poses: [Pose]) -> Html {
  legs = poses.map(pose => Foot.all.map(foot => pose.leg(foot)).join(""))
  outlines = poses.map(pose => pose.outline())
  var parts: List<Html> = [
    stroke(film, legs, ink, 15),
    stroke(film, legs, paper, 10),
    stroke(film, outlines, ink, 3, fill: paper),
    stroke(film, poses.map(pose => pose.markings()), ink, 4),
    face(film, poses),
  ]
  for foot in Foot.all {
    headings = poses.map(pose => "{pose.heading(foot)}")
    turned = film.transformed(:rotate, headings, paw(film, poses, foot))
    parts.push(film.transformed(:translate, poses.map(pose => pair(pose.ankle(foot))), turned))
  }

  "{parts}"
}

// The picture editor's red pencil, which rings the planted feet, joins up the support and marks the
// weight.
fn pencil(film: Film, poses: [Pose]) -> Html {
  supports = poses.map(pose => {
    corners = pose.lizard.stance.support().map(corner => "{corner.x * zoom} {-corner.y * zoom}")
    if corners.is_empty() { "M0 0" } else { "M{corners.join("L")}Z" }
  })

  support: Html = "<path d='{supports[film.still]}' fill='{red}' fill-opacity='.13' stroke='{red}' stroke-width='2.5'>{film.cut("d", supports)}</path>"
  rings = poses.map(pose => {
    feet = Foot.all.filter(foot => pose.lizard.stance.planted[Int(foot)])
    "M0 0" + feet.map(foot => "M{foot.x * zoom} {-foot.y * zoom - 34}a34 34 0 1 0 .1 0").join("")
  })

  ringed: Html =
    "<path d='{rings[film.still]}' stroke='{red}' stroke-width='2'>{film.cut("d", rings)}</path>"
  weights = poses.map(pose => "{pose.lizard.stance.weight().x * zoom} 0")
  weight = film.transformed(
    :translate,
    weights,
    "<circle r='8' fill='{red}' stroke='{paper}' stroke-width='2'/>",
  )
  film.shown(shot => poses[shot].lizard.minutes_down <= 1, "{support}{ringed}{weight}")
}

// Draws the lizard, and its pencil marks, around an origin on the crest. The marks are separate so
// that they can go on top of both lizards.
pub fn draw(film: Film, frames: [Frame], side: Side) -> (Html, Html) {
  poses = through_dive(frames.map(frame => pose_in(frame, side)))
  dives = frames[frames.size - 1].winner() != side
  is_under = List.filled_by(poses.size, shot => dives and shot == frames.size)
  sizes = is_under.map(under => if under { "0 0" } else { "{-side.sign} 1" })
  places = List.filled_by(poses.size, shot => {
    "{poses[shot].lizard.figure().middle_x() * zoom} {if is_under[shot] { Rib.jaw.y } else { 0 }}"
  })

  placed = [whole_lizard(film, poses), pencil(film, poses)].map(part => {
    styled: Html = "<g fill='none' stroke-linecap='round' stroke-linejoin='round'>{part}</g>"
    film.transformed(:translate, places, film.transformed(:scale, sizes, styled))
  })

  hole = film.shown(shot => is_under[shot], burrow(places[frames.size]))
  ("{hole}{placed[0]}", placed[1])
}

fn burrow(place: Str) -> Html {
  at = "translate({place})"
  """
    <g transform='{at}' fill='none' stroke='{ink}' stroke-width='3' stroke-linecap='round'>
    <circle r='46' fill='{paper}' stroke-dasharray='16 9'/><circle r='31' stroke-dasharray='20 8'/>
    <circle r='16' fill='{ink}'/><path d='M0 0q22 26 2 44t6 34' stroke-width='9'/>
    <path d='M0 0q22 26 2 44t6 34' stroke='{paper}' stroke-width='4'/></g>
    """
}
