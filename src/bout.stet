// One match, a minute at a time. Both lizards choose at once, from how the last minute left them.
import ./balance { Foot, Planted, Posture, Stance }
import ./rule { Move, Rule, Senses, Shade }
import ./sand { Figure, Minute, SandHeat, Side, StepsBack }
import ./toes { Load, ToeHeat }

// This includes the minute of the fall.
pub const fall_minutes = 3

const starting_steps_back = 2

pub data Lizard {
  side: Side,
  steps_back: StepsBack = starting_steps_back,
  // In the minute of a fall, this is the stance that failed.
  stance: Stance = Stance { planted: balance.all_planted, posture: :upright },
  // This is 0 while it's on its feet, and 1 in the minute of a fall.
  minutes_down: Int = 0,
  minutes_held: Int = 0,
  falls: Int = 0,
  toes: [ToeHeat; 4] = [toes.breeze; 4],
}

pub fn Lizard.is_down(self) -> Bool { @minutes_down > 0 }
pub fn Lizard.just_toppled(self) -> Bool { @minutes_down == 1 }
pub fn Lizard.stays_down(self) -> Bool { 0 < @minutes_down < fall_minutes }
pub fn Lizard.is_leaning(self) -> Bool { @stance.posture is :leaning_on_rival and not @is_down() }

pub fn Lizard.hottest_toe(self) -> ToeHeat {
  claim @toes.has(result) and every toe in @toes { toe <= result }

  toes.hottest(@toes)
}

// A fallen lizard scrabbles at the sand with all four feet.
pub fn Lizard.on_sand(self) -> Planted {
  if @is_down() { balance.all_planted } else { @stance.planted }
}

pub fn Lizard.figure(self) -> Figure {
  Figure { side: @side, steps_back: @steps_back, planted: @on_sand() }
}

// How things stand at the end of a minute.
pub data Frame { minute: Minute, west: Lizard, east: Lizard }

pub fn Frame.lizard(self, side: Side) -> Lizard {
  if side is :west { @west } else { @east }
}

pub fn Frame.figures(self) -> [Figure; 2] { [@west.figure(), @east.figure()] }

pub fn Frame.gap(self) -> Int { @west.steps_back + @east.steps_back }

// What a lizard is doing, in the scoreboard's words.
pub fn Frame.state(self, side: Side) -> Text {
  if @lizard(side).is_down() { return "toppled" }
  if @lizard(side).is_leaning() { return "leaning" }
  if @lizard(side.other()).is_leaning() { "leaned on" } else { "standing" }
}

// Whether the rival, from where it is now, would shade a lizard at this place and time.
fn Frame.would_shade(self, side: Side, steps_back: StepsBack, minute: Minute) -> Bool {
  near_foot = spot(@lizard(side).side, steps_back, :near_front)
  @lizard(side.other()).figure().shades(near_foot, minute)
}

pub fn Frame.is_in_rivals_shade(self, side: Side) -> Bool {
  @would_shade(side, @lizard(side).steps_back, @minute)
}

// A lizard can tell where the sun will be in a minute, but not whether its rival will have moved.
fn Frame.coming_shade(self, side: Side) -> Shade {
  // No minute follows noon.
  if @minute == sand.noon { return :nowhere }

  place = @lizard(side).steps_back
  if @would_shade(side, place, @minute + 1) { return :here }
  for nearer in 0..place {
    if @would_shade(side, nearer, @minute + 1) { return :nearer }
  }

  :nowhere
}

pub fn Frame.senses(self, side: Side) -> Senses {
  own = @lizard(side)
  rival = @lizard(side.other())
  Senses {
    toes: own.toes,
    planted: own.on_sand(),
    minutes_held: own.minutes_held,
    is_leaning: own.is_leaning(),
    is_leaned_on: rival.is_leaning(),
    is_shaded: @is_in_rivals_shade(side),
    coming_shade: @coming_shade(side),
    gap: @gap(),
    sun_degrees: sand.sun_degrees(@minute),
    falls: own.falls,
    rival_falls: rival.falls,
    rival_lifts: balance.lifted_count(rival.on_sand()),
    is_rival_down: rival.is_down(),
  }
}

fn Frame.choice(self, side: Side, rule: Rule) -> Move { rule.decide(@senses(side)) }

// Whether two lizards look and feel the same to a rival, who also remembers their falls.
spec fn seems_the_same(a: Lizard, b: Lizard) -> Bool {
  (a.side, a.steps_back, a.falls) == (b.side, b.steps_back, b.falls)
    and a.on_sand() == b.on_sand()
    and a.is_leaning() == b.is_leaning()
    and a.is_down() == b.is_down()
}

// A lizard senses its own body, the time of day and how its rival seems, and nothing else. `play`
// claims that each move comes from these senses, so the rival's toes can't affect it.
pub proof fn only_what_shows_is_sensed(a: Frame, b: Frame, side: Side) {
  require a.minute == b.minute and a.lizard(side) == b.lizard(side)
  require seems_the_same(a.lizard(side.other()), b.lizard(side.other()))
  claim a.senses(side) == b.senses(side)
}

// Makes a move, on the hope that the rival will be there for a lean.
fn Lizard.after_move(self, move: Move) -> Lizard {
  if @stays_down() {
    sprawl = Stance { planted: balance.all_planted, posture: :upright }
    return Lizard { ..self, stance: sprawl, minutes_down: @minutes_down + 1 }
  }

  // A step past the crest, or off the foot of the dune, goes nowhere.
  steps_back = match move.motion {
    :step_closer => max(@steps_back - 1, 0)
    :step_aside => min(@steps_back + 1, sand.max_steps_back)
    :lean | :stay => @steps_back
  }

  posture: Posture = if move.motion is :lean { :leaning_on_rival } else { :upright }
  Lizard { ..self, steps_back, stance: Stance { planted: move.planted, posture }, minutes_down: 0 }
}

// Both lizards have made their moves, and this finds out whether this one's comes off.
fn Lizard.after_balancing(self, rival: Lizard) -> Lizard {
  if @is_down() { return self }

  is_touching = @steps_back == 0 and rival.steps_back == 0
  is_rival_there = is_touching and not rival.is_down() and not rival.stance.topples()
  var stance = @stance
  if stance.posture is :leaning_on_rival and not is_rival_there { stance.posture = :leaning_on_air }
  if not stance.topples() { return self }

  Lizard { ..self, stance, minutes_down: 1, falls: @falls + 1 }
}

// This has to come after balancing, since a fall changes which feet are on the sand.
fn Lizard.after_counting(self, before: Lizard) -> Lizard {
  is_same_feet = @on_sand() == before.on_sand()
  Lizard { ..self, minutes_held: if is_same_feet { before.minutes_held + 1 } else { 1 } }
}

fn Lizard.load(self, rival: Lizard) -> Load {
  if @is_down() { return :sprawling }
  if balance.lifted_count(@stance.planted) == 3 { return :one_foot }
  if rival.is_leaning() and not @is_leaning() { :carrying } else { :own_weight }
}

fn Lizard.can_bear_it(self) -> Bool { @hottest_toe() < toes.unbearable }

fn Lizard.after_heating(self, ground: [SandHeat; 4], load: Load) -> Lizard {
  require @can_bear_it()

  var heats = @toes
  for foot, is_planted in @on_sand() {
    heats[foot] = if is_planted {
      toes.planted(@toes[foot], ground[foot], load)
    } else {
      toes.lifted(@toes[foot])
    }
  }

  Lizard { ..self, toes: heats }
}

// The sand under each foot, at each place where a lizard can stand. No other sand affects a match.
type Footing { side: Side, heats: [[SandHeat; 4]; sand.max_steps_back + 1] }

fn spot(side: Side, steps_back: StepsBack, foot: Foot) -> balance.Point {
  Figure { side, steps_back, planted: balance.all_planted }.on_dune(foot.point())
}

// The sand's temperature at a point, once these frames have been played.
spec fn sand_after(point: balance.Point, frames: [Frame]) -> SandHeat {
  if frames.size <= 1 { return sand.at_start(point) }
  last = frames[frames.size - 1]
  sand.after_minute(
    sand_after(point, frames[..frames.size - 1]),
    point,
    last.minute,
    last.figures(),
  )
}

spec fn Footing.is_after(self, side: Side, frames: [Frame]) -> Bool {
  @side == side and every steps_back in 0..4 {
    every foot in Foot.all {
      @heats[steps_back][Int(foot)] == sand_after(spot(side, steps_back, foot), frames)
    }
  }
}

fn Footing.new(side: Side) -> Footing {
  claim result.side == side
  claim every steps_back in 0..4 {
    every foot in Foot.all {
      result.heats[steps_back][Int(foot)] == sand.at_start(spot(side, steps_back, foot))
    }
  }

  var footing = Footing { side, heats: [[sand.coolest; 4]; sand.max_steps_back + 1] }
  for steps_back, edit heats in footing.heats {
    for foot in Foot.all {
      heats[Int(foot)] = sand.at_start(spot(side, steps_back, foot))
    }
  }

  footing
}

spec fn Footing.follows(self, before: Footing, minute: Minute, figures: [Figure]) -> Bool {
  @side == before.side and every steps_back in 0..4 {
    every foot in Foot.all {
      heat = before.heats[steps_back][Int(foot)]
      @heats[steps_back][Int(foot)]
        == sand.after_minute(heat, spot(@side, steps_back, foot), minute, figures)
    }
  }
}

proof fn sand_keeps_up(
  side: Side,
  before: Footing,
  after: Footing,
  earlier: [Frame],
  frames: [Frame],
) {
  require earlier.size >= 1
    and frames.size == earlier.size + 1
    and frames[..earlier.size] == earlier
  require before.is_after(side, earlier)
  require after.follows(before, frames[earlier.size].minute, frames[earlier.size].figures())
  claim after.is_after(side, frames)
}

fn Footing.pass_minute(edit self, minute: Minute, figures: [Figure]) {
  claim @follows(old self, minute, figures)

  for steps_back in 0..=sand.max_steps_back {
    for foot in Foot.all {
      edit heat = @heats[steps_back][Int(foot)]
      heat = sand.after_minute(heat, spot(@side, steps_back, foot), minute, figures)
    }
  }
}

pub fn Frame.is_over(self) -> Bool {
  claim result
    == (@minute == 120 or any foot in 0..4 { @west.toes[foot] >= 4500 or @east.toes[foot] >= 4500 })

  @minute == sand.noon or not @west.can_bear_it() or not @east.can_bear_it()
}

// Whether a lizard did just what it chose, or else lay where it had fallen, and its counts kept up.
pub spec fn is_true_to_move(before: Lizard, move: Move, after: Lizard) -> Bool {
  if after.side != before.side { return false }
  if after.falls != before.falls + if after.just_toppled() { 1 } else { 0 } { return false }
  held = if after.on_sand() == before.on_sand() { before.minutes_held + 1 } else { 1 }
  if after.minutes_held != held { return false }
  if before.minutes_down is 1 | 2 {
    return after.minutes_down == before.minutes_down + 1 and after.steps_back == before.steps_back
  }

  step = match move.motion {
    :step_closer if before.steps_back > 0 => -1
    :step_aside if before.steps_back < 3 => 1
    else => 0
  }

  after.steps_back == before.steps_back + step
    and after.stance.planted == move.planted
    and (after.stance.posture is :upright) == (move.motion is not :lean)
    and after.minutes_down is 0 | 1
}

// Whether a lizard's minute followed the laws of balance, given where both lizards ended up.
spec fn is_true_to_balance(before: Lizard, move: Move, after: Lizard, rival: Lizard) -> Bool {
  if 0 < before.minutes_down < fall_minutes { return after.is_down() and not after.just_toppled() }

  has_prop = after.steps_back == 0 and rival.steps_back == 0 and not rival.is_down()
  posture: Posture = if move.motion is not :lean {
    :upright
  } else if has_prop {
    :leaning_on_rival
  } else {
    :leaning_on_air
  }

  // With no foot down it falls whatever it leans on, and may take its prop with it.
  fells_its_prop = move.planted == [false; 4] and rival.steps_back == 0 and rival.just_toppled()
  after.is_down() == Stance { planted: move.planted, posture }.topples()
    and (after.stance.posture == posture or fells_its_prop)
}

// Whether a lizard is free to move, and leans from the crest with a foot on the sand.
spec fn offers_a_lean(before: Lizard, move: Move) -> Bool {
  before.minutes_down is not 1 | 2
    and before.steps_back == 0
    and move.motion is :lean
    and move.planted != [false; 4]
}

spec fn is_true_to_heat(before: Lizard, after: Lizard) -> Bool {
  every foot in 0..4 {
    if after.is_down() or after.stance.planted[foot] {
      after.toes[foot] > before.toes[foot]
    } else {
      after.toes[foot] < before.toes[foot] or after.toes[foot] == toes.breeze
    }
  }
}

// Whether each planted toe was heated by this sand, under the load that the lizard bore.
spec fn is_heated_by(ground: [SandHeat; 4], before: Lizard, after: Lizard, rival: Lizard) -> Bool {
  load: Load = if after.is_down() {
    :sprawling
  } else if after.stance.planted.count(is_planted => is_planted) == 1 {
    :one_foot
  } else if rival.is_leaning() and after.stance.posture is :upright {
    :carrying
  } else {
    :own_weight
  }

  before.can_bear_it() and every foot in 0..4 {
    after.toes[foot]
      == if after.on_sand()[foot] {
        toes.planted(before.toes[foot], ground[foot], load)
      } else {
        toes.lifted(before.toes[foot])
      }
  }
}

// The sand under a lizard's feet, once these frames have been played.
spec fn sand_under(lizard: Lizard, frames: [Frame]) -> [SandHeat; 4] {
  figure = lizard.figure()
  [
    sand_after(figure.on_dune(Foot.far_front.point()), frames),
    sand_after(figure.on_dune(Foot.near_front.point()), frames),
    sand_after(figure.on_dune(Foot.near_back.point()), frames),
    sand_after(figure.on_dune(Foot.far_back.point()), frames),
  ]
}

spec fn is_heated_by_the_dune(frames: [Frame]) -> Bool {
  [.., before, after] = frames else return true
  is_heated_by(sand_under(after.west, frames), before.west, after.west, after.east)
    and is_heated_by(sand_under(after.east, frames), before.east, after.east, after.west)
}

spec fn is_lawful_minute(before: Frame, west: Move, east: Move, after: Frame) -> Bool {
  // Balance alone would let two leaners both fall, each because the other did.
  if offers_a_lean(before.west, west) and offers_a_lean(before.east, east) {
    if after.west.is_down() or after.east.is_down() { return false }
  }

  is_true_to_move(before.west, west, after.west)
    and is_true_to_move(before.east, east, after.east)
    and is_true_to_balance(before.west, west, after.west, after.east)
    and is_true_to_balance(before.east, east, after.east, after.west)
    and is_true_to_heat(before.west, after.west)
    and is_true_to_heat(before.east, after.east)
}

fn Frame.next(
  self,
  moves: (Move, Move),
  edit west_sand: Footing,
  edit east_sand: Footing,
) -> Frame {
  require not @is_over()
  claim result.minute == @minute + 1
  claim is_lawful_minute(self, moves.0, moves.1, result)
  claim west_sand.follows(old west_sand, result.minute, result.figures())
  claim east_sand.follows(old east_sand, result.minute, result.figures())
  claim is_heated_by(west_sand.heats[result.west.steps_back], @west, result.west, result.east)
  claim is_heated_by(east_sand.heats[result.east.steps_back], @east, result.east, result.west)

  moved = (@west.after_move(moves.0), @east.after_move(moves.1))
  west = moved.0.after_balancing(moved.1).after_counting(@west)
  east = moved.1.after_balancing(moved.0).after_counting(@east)

  minute = @minute + 1
  figures = [west.figure(), east.figure()]
  west_sand.pass_minute(minute, figures)
  east_sand.pass_minute(minute, figures)
  Frame {
    minute,
    west: west.after_heating(west_sand.heats[west.steps_back], west.load(east)),
    east: east.after_heating(east_sand.heats[east.steps_back], east.load(west)),
  }
}

// Whether a lizard is fresh, and two steps back on its own side.
spec fn is_at_start(lizard: Lizard, side: Side) -> Bool {
  lizard.side == side
    and lizard.steps_back == 2
    and lizard.stance == Stance { planted: [true; 4], posture: :upright }
    and (lizard.minutes_down, lizard.minutes_held, lizard.falls) == (0, 0, 0)
    and lizard.toes == [3000; 4]
}

// Whether a lizard is down, or on a diagonal, or on some foot and against a rival who is up.
spec fn is_supported(lizard: Lizard, rival: Lizard) -> Bool {
  feet = lizard.stance.planted
  is_propped =
    lizard.is_leaning() and lizard.steps_back + rival.steps_back == 0 and not rival.is_down()
  lizard.is_down()
    or lizard.stance.posture is :upright and (feet[0] and feet[2] or feet[1] and feet[3])
    or is_propped and feet != [false; 4]
}

// Returns a frame for the start and one for each minute. Somebody dives at the end of the last.
pub fn play(west: Rule, east: Rule) -> List<Frame> {
  claim result.size >= 2
  claim every minute, frame in result {
    frame.minute == minute and frame.is_over() == (minute == result.size - 1)
  }

  claim is_at_start(result[0].west, :west) and is_at_start(result[0].east, :east)

  // Each side's move is its own rule's answer to what it sensed before either of them moved.
  claim every minute in 1..result.size {
    before = result[minute - 1]
    is_lawful_minute(
      before,
      west.decide(before.senses(:west)),
      east.decide(before.senses(:east)),
      result[minute],
    )
  }

  // The toes are heated by the same sand that `sand_history` gives the photograph.
  claim every minute in 0..result.size { is_heated_by_the_dune(result[..minute + 1]) }

  // Whatever the rules choose, nobody is ever left standing on nothing.
  claim every frame in result {
    is_supported(frame.west, frame.east) and is_supported(frame.east, frame.west)
  }

  var west_sand = Footing(:west), east_sand = Footing(:east)
  var frame = Frame { minute: 0, west: Lizard { side: :west }, east: Lizard { side: :east } }
  var frames: List<Frame> = [frame]
  while not frame.is_over() {
    invariant frames.size == frame.minute + 1 and frames[frame.minute] == frame
    invariant every minute in 0..frame.minute {
      frames[minute].minute == minute and not frames[minute].is_over()
    }

    invariant is_at_start(frames[0].west, :west) and is_at_start(frames[0].east, :east)
    invariant every minute in 1..frames.size {
      before = frames[minute - 1]
      is_lawful_minute(
        before,
        west.decide(before.senses(:west)),
        east.decide(before.senses(:east)),
        frames[minute],
      )
    }

    invariant frame.west.side is :west and frame.east.side is :east
    invariant west_sand.is_after(:west, frames) and east_sand.is_after(:east, frames)
    invariant every minute in 0..frames.size { is_heated_by_the_dune(frames[..minute + 1]) }
    invariant every each in frames {
      is_supported(each.west, each.east) and is_supported(each.east, each.west)
    }

    moves = (frame.choice(:west, west), frame.choice(:east, east))
    spec earlier = frames
    spec sand_before = (west_sand, east_sand)
    frame = frame.next(moves, edit west_sand, edit east_sand)
    frames.push(frame)
    proof {
      sand_keeps_up(:west, sand_before.0, west_sand, earlier, frames)
      sand_keeps_up(:east, sand_before.1, east_sand, earlier, frames)
      prove is_heated_by_the_dune(frames)
      prove every minute in 0..earlier.size { frames[..minute + 1] == earlier[..minute + 1] }
    }
  }

  frames
}

// When a match is over, the lizard with the hotter toe is the first under the sand. Returns none
// for a dead heat, in which they dive together.
pub fn Frame.winner(self) -> Side? {
  claim (result is none) == (@margin() == 0)
  claim (result is none) == (@west.hottest_toe() == @east.hottest_toe())

  // A lizard that can still bear the heat never loses to one that can't.
  claim if @west.can_bear_it() and not @east.can_bear_it() { result == Side.west }
  claim if @east.can_bear_it() and not @west.can_bear_it() { result == Side.east }
  claim if result is some(side) {
    @lizard(side).hottest_toe() < @lizard(side.other()).hottest_toe()
  }

  lead = @east.hottest_toe() - @west.hottest_toe()
  if lead > 0 { :west } else if lead < 0 { :east } else { none }
}

pub fn Frame.margin(self) -> Int {
  claim result
    == max(@west.hottest_toe(), @east.hottest_toe()) - min(@west.hottest_toe(), @east.hottest_toe())

  (@east.hottest_toe() - @west.hottest_toe()).abs()
}

// Whether the lizard on this side was being leaned on, and dropped its rival by stepping aside.
pub fn is_betrayal(before: Frame, after: Frame, side: Side) -> Bool {
  before.lizard(side.other()).is_leaning()
    and after.lizard(side).steps_back > 0
    and after.lizard(side.other()).just_toppled()
    and after.lizard(side.other()).stance.posture is :leaning_on_air
}

// In any minute that `play` can give, a lizard is called a traitor just when it chose to step aside
// from a rival who was leaning on it and went on leaning.
pub proof fn betrayal_is_a_choice(before: Frame, west: Move, east: Move, after: Frame) {
  require is_supported(before.west, before.east) and is_supported(before.east, before.west)
  require is_lawful_minute(before, west, east, after)
  claim is_betrayal(before, after, :west)
    == (before.east.is_leaning() and east.motion is :lean and west.motion is :step_aside)
  claim is_betrayal(before, after, :east)
    == (before.west.is_leaning() and west.motion is :lean and east.motion is :step_aside)
}

// Whether a lizard would be `shaded` in this frame if it were at this place.
spec fn is_shaded_at(frame: Frame, side: Side, steps_back: StepsBack) -> Bool {
  moved = Lizard { ..frame.lizard(side), steps_back }
  there = if side is :west {
    Frame { ..frame, west: moved }
  } else {
    Frame { ..frame, east: moved }
  }

  there.is_in_rivals_shade(side)
}

// What comes of obeying `stand in the other's shade`, in any minute that `play` can give.
pub proof fn standing_in_the_shade(before: Frame, own: Rule, side: Side, after: Frame) {
  require before.west.side is :west and before.east.side is :east
  require after.west.side is :west and after.east.side is :east
  require after.minute == before.minute + 1 and not before.lizard(side).stays_down()
  require is_true_to_move(before.lizard(side), own.decide(before.senses(side)), after.lizard(side))
  require own.first_to_apply(:motion, before.senses(side)) is some(at)
    and own.clauses[at].action is :motion(:stand_in_shade)

  spec from = before.lizard(side).steps_back
  spec to = after.lizard(side).steps_back
  claim after.lizard(side).stance.posture is :upright and (to == from or to == from - 1)

  // It goes by the sun as the minute ends, and by where it last saw its rival.
  spec foreseen = Frame { ..before, minute: after.minute }
  claim (to < from)
    == (not is_shaded_at(foreseen, side, from)
      and any nearer in 0..from { is_shaded_at(foreseen, side, nearer) })

  // It never goes looking for shade on the east side.
  claim if side is :east { to == from }

  // Unless its rival steps aside, it loses the shade only when there's none left anywhere.
  claim if before.is_in_rivals_shade(side) and not after.is_in_rivals_shade(side) {
    after.lizard(side.other()).steps_back > before.lizard(side.other()).steps_back
      or every place in 0..4 { not is_shaded_at(after, side, place) }
  }
}

// Returns the sand's temperature at a point in each frame, by the same steps as in `play`.
pub fn sand_history(point: balance.Point, frames: [Frame]) -> List<SandHeat> {
  claim result.size == frames.size
  claim every index, heat in result { heat == sand_after(point, frames[..index + 1]) }

  var heat = sand.at_start(point)
  var heats: List<SandHeat> = [heat]
  for done, frame in frames[1..] {
    invariant heats.size == done + 1 and heat == heats[done]
    invariant every index, each in heats { each == sand_after(point, frames[..index + 1]) }

    heat = sand.after_minute(heat, point, frame.minute, frame.figures())
    heats.push(heat)
  }

  heats
}
