// Matches for the tests of what's printed and drawn. Generated rules mostly fall over at once, so
// these are written by hand, to have every kind of incident from both sides of the crest.
import ./bout { Frame, Lizard }
import ./conduct { Followed }
import ./entries { Entrant }
import ./rule { Rule }
import ./sand { Side }
import ./tournament { Tournament, View }

// These take no notice of a lean.
pub const dancer: Text = "swap diagonals"
pub const rock: Text = "plant all"
pub const bearer: Text = "step closer; swap diagonals"
pub const shade_seeker: Text = "step closer if not shaded and sun above 68; swap diagonals"

// These fall over by themselves.
pub const flopper: Text = "lean"
pub const acrobat: Text = "lift the hottest 3 if sun above 62; step aside; swap diagonals"
pub const tumbler: Text = "lift the hottest 4 if leaned on; {bearer}"

// These trust their rivals, the second only until it falls.
pub const leaner: Text = "lean if touching; step closer; lift the hottest"
pub const wary_leaner: Text = "lean if touching and falls below 1; step closer; lift the hottest"

// These step aside from a leaner, the first two at once and the rest after leaning back.
pub const cheat: Text = "step aside if leaned on; {bearer}"
pub const slow_cheat: Text = "step aside if leaned on; step closer; swap diagonals if held above 1"
pub const brutus: Text = "step aside if leaned on and heat above 44; {leaner}"
pub const hasty_brutus: Text = "step aside if leaned on and heat above 42; {leaner}"

pub const one_time_traitor: Text =
  "step aside if leaned on and not shaded and rival falls below 1; {leaner}"

pub const cast: List<Text> = [
  dancer,
  rock,
  flopper,
  acrobat,
  bearer,
  shade_seeker,
  leaner,
  wary_leaner,
  slow_cheat,
  brutus,
  hasty_brutus,
  tumbler,
  one_time_traitor,
]

// These two draw when the first has the west side.
pub const dead_heat: (Text, Text) = (
  "hold if sun above 67; swap diagonals if held above 1",
  "hold if sun above 67; swap diagonals if held above 0",
)

pub fn rule_of(wording: Str) -> Rule { entries.parse("Ann: {wording}")[0].rule }

// Plays one match.
pub fn frames_of(west: Str, east: Str) -> List<Frame> { bout.play(rule_of(west), rule_of(east)) }

// Plays the championship of the lizards that a form enters.
pub fn play_form(form: Str) -> Tournament { tournament.play(entries.parse(form)) }

// Returns a form that enters each of these names with the same rule.
pub fn form_of(names: [Text], wording: Str) -> Text {
  names.map(name => "{name}: {wording}").join("\n")
}

pub fn duel(ann: Str, bob: Str) -> Tournament { play_form("Ann: {ann}\nBob: {bob}") }

pub fn duel_of(ann: Rule, bob: Rule) -> Tournament {
  tournament.play([
    Entrant { name: "Ann", wording: "", rule: ann },
    Entrant { name: "Bob", wording: "", rule: bob },
  ])
}

// Plays a field with these rules, whose lizards are named L0, L1 and so on.
pub fn field_of(rules: [Text]) -> Tournament {
  lines = List.filled_by(rules.size, index => "L{index}: {rules[index]}")
  play_form(lines.join("\n"))
}

// This is more lizards than fit across the grid of results.
pub fn whole_cast() -> Tournament { field_of(cast) }

pub fn every_duel() -> List<Tournament> {
  var duels = List<Tournament>()
  for index, ann in cast {
    for bob in cast[index..] { duels.push(duel(ann, bob)) }
  }

  duels
}

// Returns every way to follow a lizard in a field of this size.
pub fn every_view(count: Size) -> List<View> {
  var views = List<View>()
  sides: List<Side?> = [none, Side.west, Side.east]
  for entrant in 0..count {
    for side in sides {
      views.push(View { entrant, side })
      for rival in 0..count {
        if rival != entrant { views.push(View { entrant, rival, side }) }
      }
    }
  }

  views
}

pub fn following(take played: Tournament, view: View) -> Tournament {
  played.follow(view)
  played
}

pub fn followed_in(played: Tournament) -> Followed {
  conduct.followed_in(played) else panic("nobody is followed")
}

// Drawing a page takes a while, so these few have all that a picture can show between them: a fatal
// betrayal from each side, a fall with no foot down, a walk to the foot of the dune and a dead
// heat.
pub const pictured: List<(Text, Text)> = [
  (leaner, hasty_brutus),
  (leaner, slow_cheat),
  (leaner, tumbler),
  (acrobat, bearer),
  dead_heat,
]

// Returns the frame for a shot of the replay. The last is seen again, for the dive.
pub fn frame_in(played: Tournament, shot: Size) -> Frame {
  played.replay[min(shot, played.replay.size - 1)]
}

// Returns the name of the lizard on one side of the replay, without the page's own helper.
pub fn name_on(played: Tournament, side: Side) -> Str {
  showing = if side is :west { played.replayed.west } else { played.replayed.east }
  played.field[showing.entrant].name
}

pub fn hottest_of(lizard: Lizard) -> Int { lizard.toes.max() else panic("it has feet") }

// Writes hundredths of a degree as the page should, without the page's own helper.
pub fn in_degrees(heat: Int) -> Text { "{(F64(heat) / 100.0).to_fixed(2)}°" }

// Chromium's widths for Liberation Serif Bold, in thousandths of the font's size. It takes the
// Hebrew letter and the emoji from other fonts.
pub const measured: List<(Text, Int)> = [
  (" ", 250),
  ("i", 278),
  ("ł", 278),
  ("′", 281),
  ("t", 333),
  ("s", 389),
  ("r", 444),
  ("a", 500),
  ("J", 500),
  ("1", 500),
  ("\"", 555),
  ("ñ", 556),
  ("α", 558),
  ("É", 667),
  ("ש", 708),
  ("æ", 722),
  ("H", 778),
  ("Ω", 801),
  ("m", 833),
  ("ш", 844),
  ("M", 944),
  ("Ж", 989),
  ("W", 1000),
  ("—", 1000),
  ("Ю", 1126),
  ("🦎", 1248),
]
