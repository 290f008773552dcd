// Whether a lizard stays up. Points are seen from above and measured from the middle of its four
// feet, with x toward the rival and y toward the snout.

pub data Point { x: Int, y: Int }

// The near feet are the ones on the rival's side.
pub table Foot | x: Int | y: Int | label: Str {
  far_front    | -8     | 14     | "far front"
  near_front   | 8      | 14     | "near front"
  near_back    | 8      | -14    | "near back"
  far_back     | -8     | -14    | "far back"
}

// For each foot, in the order of Foot.all, whether it's on the sand.
pub type Planted = [Bool; 4]

pub const all_planted: Planted = [true; 4]

// A lean throws the weight out past the near feet, whether or not anyone is there to catch it.
pub type Posture = upright | leaning_on_rival | leaning_on_air

pub data Stance { planted: Planted, posture: Posture }

// Two lizards that touch do so along this line, from the shoulder to the hip.
pub const flank_x = 14
const flank_y = 8
const leaning_weight_x = 12

pub fn Stance.weight(self) -> Point {
  Point { x: if @posture is :upright { 0 } else { leaning_weight_x }, y: 0 }
}

// Returns the corners of the support, clockwise. All six possible ones lie on one convex hexagon,
// so whichever of them are in use form a convex polygon too.
pub fn Stance.support(self) -> List<Point> {
  var corners = List<Point>()
  if @planted[0] { corners.push(Foot.far_front.point()) }
  if @planted[1] { corners.push(Foot.near_front.point()) }
  if @posture is :leaning_on_rival {
    corners.push(Point { x: flank_x, y: flank_y })
    corners.push(Point { x: flank_x, y: -flank_y })
  }

  if @planted[2] { corners.push(Foot.near_back.point()) }
  if @planted[3] { corners.push(Foot.far_back.point()) }
  corners
}

pub fn Foot.point(self) -> Point { Point { x: @x, y: @y } }

// Whether a point is at least as far out as the weight in a direction.
spec fn reaches(stance: Stance, x: Int, y: Int, dx: Int, dy: Int) -> Bool {
  (x - stance.weight().x) * dx + (y - stance.weight().y) * dy >= 0
}

// Whether the weight lies beyond every planted foot, and the rival's flank, in this direction.
spec fn overhangs(stance: Stance, dx: Int, dy: Int) -> Bool {
  (every foot in Foot.all {
    not (stance.planted[Int(foot)] and reaches(stance, foot.x, foot.y, dx, dy))
  })
    and not (stance.posture is :leaning_on_rival
      and (reaches(stance, flank_x, flank_y, dx, dy) or reaches(stance, flank_x, -flank_y, dx, dy)))
}

// A weight that's exactly on the edge of the support is held, which is how a diagonal works.
pub fn Stance.topples(self) -> Bool {
  claim result == any dx: Int, dy: Int { overhangs(self, dx, dy) }

  // Alone it needs a diagonal, against its rival any one foot will do, and nothing saves a lean on
  // a rival who isn't there.
  claim result == match @posture {
    :upright => not (@planted[0] and @planted[2] or @planted[1] and @planted[3])
    :leaning_on_rival => not (@planted[0] or @planted[1] or @planted[2] or @planted[3])
    :leaning_on_air => true
  }

  corners = @support()
  if corners.size < 2 {
    prove overhangs(self, 0, 1) or overhangs(self, 0, -1)
    return true
  }

  weight = @weight()
  for index, from in corners {
    to = corners[(index + 1) % corners.size]
    is_outside = (to.x - from.x) * (weight.y - from.y) > (to.y - from.y) * (weight.x - from.x)
    if is_outside {
      // It falls straight across this edge.
      prove overhangs(self, from.y - to.y, to.x - from.x)
      return true
    }
  }

  false
}

pub fn lifted_count(planted: Planted) -> Int { planted.count(is_down => not is_down) }

test "the most feet that can be lifted: two alone, three leaning" {
  var most_alone = 0, most_leaning = 0
  for bits in 0..16 {
    planted = [(bits & 1) != 0, (bits & 2) != 0, (bits & 4) != 0, (bits & 8) != 0]
    lifted = lifted_count(planted)
    if not Stance { planted, posture: :upright }.topples() { most_alone = max(most_alone, lifted) }
    if not Stance { planted, posture: :leaning_on_rival }.topples() {
      most_leaning = max(most_leaning, lifted)
    }

    expect Stance { planted, posture: :leaning_on_air }.topples()
  }

  expect (most_alone, most_leaning) == (2, 3)
}

test "two feet on one side, or at one end, aren't enough" {
  planted = each([true, true, false, false], [false, true, true, false])
  expect Stance { planted, posture: :upright }.topples()
}
