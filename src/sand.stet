// The dune, the sun and the temperature of the sand. Points are seen from above, with x running
// east from the crest and y along it. Temperatures are in hundredths of a degree Celsius.
import ./balance { Foot, Planted, Point }

// Play starts at ten o'clock, and the sun is overhead two hours later.
pub const noon = 120
pub type Minute = Int where 0 <= it <= noon

pub const coolest = 4600
pub const hottest = 9100
pub type SandHeat = Int where coolest <= it <= hottest

pub table Side | sign: Int {
  west         | -1
  east         | 1
}

pub fn Side.other(self) -> Side {
  if self is :west { :east } else { :west }
}

// Each lizard keeps to its own side, and they touch when both are no steps back from the crest.
pub const max_steps_back = 3
pub type StepsBack = Int where 0 <= it <= max_steps_back
const stride = 10
const footprint_radius = 5

// All that the sand feels of a lizard.
pub data Figure { side: Side, steps_back: StepsBack, planted: Planted }

pub fn Figure.middle_x(self) -> Int { @side.sign * (balance.flank_x + stride * @steps_back) }

// Converts a point in the lizard's own terms, where x is toward its rival, to one on the dune.
pub fn Figure.on_dune(self, point: Point) -> Point {
  Point { x: @middle_x() - @side.sign * point.x, y: point.y }
}

fn Figure.treads_on(self, point: Point) -> Bool {
  Foot.all.any(foot => {
    center = @on_dune(foot.point())
    dx = point.x - center.x
    dy = point.y - center.y
    @planted[Int(foot)] and dx * dx + dy * dy <= footprint_radius * footprint_radius
  })
}

const shadow_half_length = 28

// The sun is in the east, so a shadow falls to the west, and it shrinks as the sun climbs.
pub fn Figure.shades(self, point: Point, minute: Minute) -> Bool {
  longest = 4 + (noon - minute) / 2
  span = shadow_half_length * shadow_half_length
  reach = longest * (span - point.y * point.y) / span
  0 <= @middle_x() - point.x < reach
}

pub fn sun_degrees(minute: Minute) -> Int { 60 + minute / 4 }

// Rises from 0 to half of `period`, and falls again.
fn zigzag(n: Int, period: Int) -> Int { (n.floor_mod(period) - period / 2).abs() }

// The percentage of the sun's heat that open sand takes. The ripples are the same on both sides,
// but the east face is tilted toward the sun.
fn openness(point: Point) -> Int {
  ripple = zigzag(point.y + zigzag(point.x.abs() + 6, 56) / 3, 16)
  88 + 5 * ripple / 2 + if point.x > 0 { 16 } else { 0 }
}

fn heat_at(percent: Int, minute: Minute) -> SandHeat {
  coolest + (600 + 25 * minute) * percent / 100
}

pub fn at_start(point: Point) -> SandHeat { heat_at(openness(point), 0) }

// A foot quickly draws the heat out of the sand under it. The sun is slower to put it back, which
// is why a footprint lingers and then fades.
pub fn after_minute(heat: SandHeat, point: Point, minute: Minute, figures: [Figure]) -> SandHeat {
  var percent = openness(point)
  if figures.any(figure => figure.shades(point, minute)) { percent = percent * 2 / 3 }
  if figures.any(figure => figure.treads_on(point)) {
    return heat + (heat_at(percent / 5, minute) - heat) / 2
  }

  heat + (heat_at(percent, minute) - heat) / 7
}

// Feet and shadows only ever leave the sand cooler than it would have been, and a foot always does.
pub proof fn lizards_cool_the_sand(
  heat: SandHeat,
  point: Point,
  minute: Minute,
  figures: [Figure],
) {
  // This takes in far more of the dune than is played on or photographed.
  require -1000 <= point.x <= 1000 and -1000 <= point.y <= 1000

  spec open = after_minute(heat, point, minute, [])
  claim after_minute(heat, point, minute, figures) <= open
  claim if figures.any(figure => figure.treads_on(point)) {
    after_minute(heat, point, minute, figures) < open
  }
}

// A lizard treads on the spot under a foot just when that foot is planted.
pub proof fn only_planted_feet_tread(figure: Figure, foot: Foot) {
  claim figure.treads_on(figure.on_dune(foot.point())) == figure.planted[Int(foot)]
}
