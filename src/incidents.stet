// Finds the incidents in a match that deserve a caption, and words them.
import ./balance { Foot }
import ./bout { Frame, Lizard }
import ./sand { Side }
import ./toes { degrees }
import ./tournament { Tournament }

// Each Side is that of the lizard who does the thing.
pub type Incident =
  | start
  | finds_shade
  | loses_shade
  | leans(Side)
  | both_lean
  | eleven_oclock
  | feels_heat(mark: Int)
  | betrays(Side)
  | betrays_fatally(Side)
  | leans_on_air(Side)
  | overbalances(Side)

// A betrayal any longer than this before the end isn't blamed for it.
const fatal_minutes = 10

spec fn is_fatal(frames: [Frame], minute: Int) -> Bool {
  if not (0 < minute < frames.size) { return false }
  winner = frames[frames.size - 1].winner() else return false
  loser = winner.other()
  frames.size - 1 - minute <= 10 and every later in minute..frames.size {
    bout.is_betrayal(frames[later - 1], frames[later], winner) == (later == minute)
      and frames[later].lizard(loser).hottest_toe() > frames[minute - 1].lizard(loser).hottest_toe()
  }
}

// Returns the minute of the winner's last betrayal, if the loser never recovered from it.
pub fn fatal_betrayal(frames: [Frame]) -> Size? {
  require not frames.is_empty()
  claim if result is some(minute) {
    0 < minute < frames.size
      and frames[frames.size - 1].winner() is some(winner)
      and bout.is_betrayal(frames[minute - 1], frames[minute], winner)
  }

  claim every minute in 0..frames.size { (result == minute) == is_fatal(frames, minute) }

  end = frames.size - 1
  winner = try frames[end].winner()
  for minute in reverse max(end - fatal_minutes, 1)..frames.size {
    if not bout.is_betrayal(frames[minute - 1], frames[minute], winner) { continue }
    before = frames[minute - 1].lizard(winner.other()).hottest_toe()
    recovers = frames[minute..].any(frame => frame.lizard(winner.other()).hottest_toe() <= before)
    return if recovers { none } else { minute }
  }

  none
}

// Whether an incident is true of a minute after the start.
spec fn happened(frames: [Frame], minute: Int, incident: Incident) -> Bool {
  if not (0 < minute < frames.size) { return false }
  before = frames[minute - 1]
  frame = frames[minute]
  match incident {
    :start => false
    :finds_shade => frame.is_in_rivals_shade(:west)
    :loses_shade => before.is_in_rivals_shade(:west)
      and every later in frames[minute..] { not later.is_in_rivals_shade(:west) }
    :leans(side) => frame.lizard(side).is_leaning() and not frame.lizard(side.other()).is_leaning()
    :both_lean => frame.west.is_leaning() and frame.east.is_leaning()
    :eleven_oclock => frame.minute == 60
    :feels_heat(mark) => max(frame.west.hottest_toe(), frame.east.hottest_toe()) >= mark
    :betrays(side) => bout.is_betrayal(before, frame, side) and not is_fatal(frames, minute)
    :betrays_fatally(side) => bout.is_betrayal(before, frame, side) and is_fatal(frames, minute)
    :leans_on_air(side) | :overbalances(side) => {
      lizard = frame.lizard(side)
      lizard.just_toppled()
        and not bout.is_betrayal(before, frame, side.other())
        and (lizard.stance.posture is :leaning_on_air) == (incident is :leans_on_air(_))
    }
  }
}

spec fn tells_of_fall(news: [Incident], side: Side) -> Bool {
  news.has(:betrays(side.other()))
    or news.has(:betrays_fatally(side.other()))
    or news.has(:leans_on_air(side))
    or news.has(:overbalances(side))
}

spec fn is_true_news(frames: [Frame], minute: Size, news: [Incident]) -> Bool {
  minute < frames.size
    and (every incident in news { happened(frames, minute, incident) })
    and every side in Side.all {
      if frames[minute].lizard(side).just_toppled() { tells_of_fall(news, side) }
    }
}

fn falls_in(frames: [Frame], minute: Size) -> List<Incident> {
  require 0 < minute < frames.size
  claim is_true_news(frames, minute, result)

  frame = frames[minute]
  Side.all.filter(side => frame.lizard(side).just_toppled()).map(side => {
    if not bout.is_betrayal(frames[minute - 1], frame, side.other()) {
      is_on_air = frame.lizard(side).stance.posture is :leaning_on_air
      if is_on_air { Incident.leans_on_air(side) } else { Incident.overbalances(side) }
    } else if fatal_betrayal(frames) == minute {
      Incident.betrays_fatally(side.other())
    } else {
      Incident.betrays(side.other())
    }
  })
}

const heat_marks = [3600, 4000, 4300]

// These are news only the first time that they're true.
fn states_in(frames: [Frame], minute: Size) -> List<Incident> {
  require 0 < minute < frames.size
  claim every state in result { happened(frames, minute, state) }

  frame = frames[minute]
  var states = List<Incident>()
  leaners = Side.all.filter(side => frame.lizard(side).is_leaning())
  if leaners.size == 2 { states.push(:both_lean) }
  if leaners is [side] { states.push(:leans(side)) }
  if frame.is_in_rivals_shade(:west) {
    states.push(:finds_shade)
  } else if frames[minute - 1].is_in_rivals_shade(:west) {
    if not frames[minute..].any(later => later.is_in_rivals_shade(:west)) {
      states.push(:loses_shade)
    }
  }

  if frame.minute == 60 { states.push(:eleven_oclock) }
  for mark in heat_marks {
    if frame.lizard(hotter_side(frame)).hottest_toe() >= mark { states.push(:feels_heat(mark)) }
  }

  states
}

fn hotter_side(frame: Frame) -> Side {
  if frame.winner() is some(:west) { :east } else { :west }
}

// Returns a list for each frame. Every fall is in it, and lesser news only in a quiet minute.
pub fn by_minute(frames: [Frame]) -> List<List<Incident>> {
  require not frames.is_empty()
  claim result.size == frames.size and result[0] == [Incident.start]
  claim every minute in 1..frames.size { is_true_news(frames, minute, result[minute]) }

  var all: List<List<Incident>> = [[:start]], seen = List<Incident>()
  for minute in 1..frames.size {
    invariant every done in 1..minute { is_true_news(frames, done, all[done]) }

    var now = falls_in(frames, minute)
    for state in states_in(frames, minute) {
      if now.is_empty() and not seen.has(state) { now.push(state) }
      seen.push_unique(state)
    }

    all.push(now)
  }

  all
}

fn hottest_foot(lizard: Lizard) -> Text {
  foot = Foot.all.max_by(foot => lizard.toes[Int(foot)]) else panic("it has feet")
  "{foot.label} foot at {degrees(lizard.hottest_toe())}"
}

pub fn dive_caption(played: Tournament, frame: Frame) -> Text {
  winner = frame.winner()
    else return "A dead heat! Both dive together, each with a foot at {degrees(frame.west.hottest_toe())}."

  loser = frame.lizard(winner.other())
  "{played.replayed_name(loser.side)} dives, the {hottest_foot(loser)}. {played.replayed_name(winner)} wins by {degrees(frame.margin())}."
}

// No foot or shadow ever reaches this point.
const open_crest = balance.Point { x: 0, y: 40 }

pub fn caption(played: Tournament, minute: Size, incident: Incident) -> Text {
  frame = played.replay[minute]
  west = played.replayed_name(:west)
  east = played.replayed_name(:east)
  match incident {
    :start => "Ten o’clock. {west} takes the west side and {east} the east, with every toe cool."
    :finds_shade => "{west} has a foot in the shade of {east}. Cooler sand prints paler."
    :loses_shade => "The shadow of {east} slips off {west}. No more free shade."
    :leans(side) => "{played.replayed_name(side)} leans on {played.replayed_name(side.other())}, who takes the weight."
    :both_lean => "Now each leans on the other. Either could end this with a single step."
    :eleven_oclock => {
      so_far = played.replay[..minute + 1]
      open = bout.sand_history(open_crest, so_far)[minute]
      prints = Foot.all.map(foot => {
        bout.sand_history(frame.west.figure().on_dune(foot.point()), so_far)[minute]
      })

      coolest = prints.min() else panic("it has feet")
      "Eleven o’clock. The open crest is at {degrees(open)}, but {west} has a footprint at {degrees(coolest)}. Watch the pale patches fade."
    }
    :feels_heat(mark) => {
      side = hotter_side(frame)
      remark = match heat_marks.find(mark) {
        some(0) => "is warming up"
        some(1) => "is pretending not to notice"
        else => "has started looking at the sand"
      }

      "{played.replayed_name(side)} {remark}, the {hottest_foot(frame.lizard(side))}."
    }
    :betrays(side) => "Betrayal! {played.replayed_name(side)} steps aside, and down goes {played.replayed_name(side.other())} in a heap."
    :betrays_fatally(side) => {
      victim = played.replay[minute - 1].lizard(side.other())
      "THE FATAL BETRAYAL. {played.replayed_name(side)} steps aside. {played.replayed_name(victim.side)}, already at {degrees(victim.hottest_toe())}, is left leaning on air and never recovers."
    }
    :leans_on_air(side) => "{played.replayed_name(side)} leans, finds no support, and topples."
    :overbalances(side) => {
      lifted = balance.lifted_count(frame.lizard(side).stance.planted)
      "{played.replayed_name(side)} lifts {lifted} feet that can’t be spared, and topples unaided."
    }
  }
}
