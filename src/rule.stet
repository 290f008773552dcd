// A lizard's rule, and what it decides. A rule is given nothing but Senses.
import ./balance { Foot, Planted }
import ./toes { ToeHeat }

// Where a lizard could be shaded: where it stands, or else nearer the crest, or neither.
pub type Shade = here | nearer | nowhere

// What a lizard feels and sees as a minute begins, and the falls that it remembers.
pub data Senses {
  toes: [ToeHeat; 4],
  planted: Planted,
  minutes_held: Int,
  is_leaning: Bool,
  is_leaned_on: Bool,
  is_shaded: Bool,
  // This is for the end of the minute, if the rival stays where it is.
  coming_shade: Shade,
  gap: Int,
  sun_degrees: Int,
  falls: Int,
  rival_falls: Int,
  rival_lifts: Int,
  is_rival_down: Bool,
}

pub table Flag | words: Str {
  touching     | "touching"
  leaning      | "leaning"
  leaned_on    | "leaned on"
  shaded       | "shaded"
  rival_down   | "rival down"
}

pub table Measure | words: Str {
  heat            | "heat"
  held            | "held"
  gap             | "gap"
  sun             | "sun"
  falls           | "falls"
  rival_falls     | "rival falls"
  rival_lifts     | "rival lifts"
}

pub type Question = flag(Flag) | above(Measure, F64) | below(Measure, F64)
pub data Condition { question: Question, is_negated: Bool = false }

pub table Motion | words: Str {
  lean           | "lean"
  step_closer    | "step closer"
  step_aside     | "step aside"
  stay           | "stay"
  stand_in_shade | "stand in the other's shade"
}

// What a motion comes to in a given minute.
pub type Movement = lean | step_closer | step_aside | stay

pub type FootCount = Int where 1 <= it <= 4

// With no count, `lift_hottest` lifts as many as the lizard can spare.
pub type Footwork = swap_diagonals | lift_hottest(FootCount?) | stand_on(Planted) | hold

pub type Action = motion(Motion) | footwork(Footwork)
pub type Kind = motion | footwork

// An `unless` clause applies just when the same clause with `if` wouldn't.
pub data Clause { action: Action, conditions: List<Condition> = [], is_unless: Bool = false }

pub data Rule { clauses: List<Clause> }
pub data Move { motion: Movement, planted: Planted }

fn Senses.flag(self, flag: Flag) -> Bool {
  match flag {
    :touching => @gap == 0 and not @is_rival_down
    :leaning => @is_leaning
    :leaned_on => @is_leaned_on
    :shaded => @is_shaded
    :rival_down => @is_rival_down
  }
}

fn Senses.measure(self, measure: Measure) -> F64 {
  match measure {
    :heat => F64(toes.hottest(@toes)) / 100.0
    :held => F64(@minutes_held)
    :gap => F64(@gap)
    :sun => F64(@sun_degrees)
    :falls => F64(@falls)
    :rival_falls => F64(@rival_falls)
    :rival_lifts => F64(@rival_lifts)
  }
}

fn Condition.holds(self, senses: Senses) -> Bool {
  answer = match @question {
    :flag(flag) => senses.flag(flag)
    :above(measure, limit) => senses.measure(measure) > limit
    :below(measure, limit) => senses.measure(measure) < limit
  }

  answer != @is_negated
}

pub fn Clause.kind(self) -> Kind {
  if @action is :motion(_) { :motion } else { :footwork }
}

pub fn Clause.applies(self, senses: Senses) -> Bool {
  @conditions.all(condition => condition.holds(senses)) != @is_unless
}

table Motion.movement(self, coming_shade: Shade) -> Movement {
  :lean           | _       => :lean
  :step_closer    | _       => :step_closer
  :step_aside     | _       => :step_aside
  :stay           | _       => :stay
  :stand_in_shade | :nearer => :step_closer
  :stand_in_shade | _       => :stay
}

// Standing in the shade never leans or steps aside, and every other motion does just what it says.
claim every motion: Motion, shade: Shade {
  if motion is :stand_in_shade {
    motion.movement(shade) is :stay | :step_closer
  } else {
    motion.movement(shade).name == motion.name
  }
}

const first_diagonal: Planted = [true, false, true, false]
const second_diagonal: Planted = [false, true, false, true]

// Of two feet that are equally hot, the earlier in Foot.all counts as the hotter.
spec fn lifts_hottest(planted: Planted, heats: [ToeHeat; 4], count: Int) -> Bool {
  planted.count(is_down => not is_down) == count and every up in 0..4 {
    every down in 0..4 {
      if planted[down] and not planted[up] {
        heats[up] > heats[down] or heats[up] == heats[down] and up < down
      }
    }
  }
}

fn without_hottest(heats: [ToeHeat; 4], count: FootCount) -> Planted {
  claim lifts_hottest(result, heats, count)

  var planted = balance.all_planted
  for foot in 0..4 {
    var hotter_feet = 0
    for other in 0..4 {
      if heats[other] > heats[foot] or heats[other] == heats[foot] and other < foot {
        hotter_feet += 1
      }
    }

    planted[foot] = hotter_feet >= count
  }

  planted
}

spec fn is_diagonal(planted: Planted) -> Bool {
  planted[0] == planted[2] and planted[1] == planted[3] and planted[0] != planted[1]
}

spec fn lifts_first_hottest(planted: Planted, heats: [ToeHeat; 4]) -> Bool {
  heats.find(toes.hottest(heats)) is some(foot) and not planted[foot]
}

fn Footwork.planted(self, motion: Movement, senses: Senses) -> Planted {
  claim match self {
    :swap_diagonals => is_diagonal(result) and result != senses.planted
    :lift_hottest(some(count)) => lifts_hottest(result, senses.toes, count)
    :lift_hottest(none) if motion is :lean => lifts_hottest(result, senses.toes, 3)
    :lift_hottest(none) => is_diagonal(result) and lifts_first_hottest(result, senses.toes)
    :stand_on(planted) => result == planted
    :hold => result == senses.planted
  }

  match self {
    :swap_diagonals => if senses.planted == first_diagonal {
      second_diagonal
    } else {
      first_diagonal
    }
    :lift_hottest(some(count)) => without_hottest(senses.toes, count)
    :lift_hottest(none) if motion is :lean => without_hottest(senses.toes, 3)
    :lift_hottest(none) => {
      rest = without_hottest(senses.toes, 1)
      if rest[0] and rest[2] { first_diagonal } else { second_diagonal }
    }
    :stand_on(planted) => planted
    :hold => senses.planted
  }
}

spec fn first_motion(clauses: [Clause], senses: Senses) -> Motion {
  clause = clauses.first() else return :stay
  if clause.action is :motion(motion) and clause.applies(senses) { return motion }
  first_motion(clauses[1..], senses)
}

spec fn first_footwork(clauses: [Clause], senses: Senses) -> Footwork {
  clause = clauses.first() else return :hold
  if clause.action is :footwork(footwork) and clause.applies(senses) { return footwork }
  first_footwork(clauses[1..], senses)
}

// The body obeys the first motion that applies, and the feet obey the first footwork that does.
pub fn Rule.decide(self, senses: Senses) -> Move uses nothing {
  claim result.motion == first_motion(@clauses, senses).movement(senses.coming_shade)
  claim result.planted == first_footwork(@clauses, senses).planted(result.motion, senses)

  var motion = Motion.stay, footwork = Footwork.hold
  for index, clause in reverse @clauses {
    // Going backward, each holds the first choice among the clauses that have been seen.
    invariant motion == first_motion(@clauses[index..], senses)
    invariant footwork == first_footwork(@clauses[index..], senses)

    if not clause.applies(senses) { continue }
    match clause.action {
      :motion(chosen) => motion = chosen
      :footwork(chosen) => footwork = chosen
    }
  }

  movement = motion.movement(senses.coming_shade)
  Move { motion: movement, planted: footwork.planted(movement, senses) }
}

// The coming shade makes no difference to a rule that doesn't ask to stand in it.
pub proof fn other_rules_ignore_the_coming_shade(rule: Rule, senses: Senses, coming_shade: Shade) {
  require every clause in rule.clauses { clause.action is not :motion(:stand_in_shade) }
  claim rule.decide(Senses { ..senses, coming_shade }) == rule.decide(senses)
}

// Whether the first clause of this kind to apply is at this position, or else there's none.
pub spec fn is_first_to_apply(clauses: [Clause], kind: Kind, senses: Senses, at: Size?) -> Bool {
  (at is none or at is some(first) and first < clauses.size) and every index, clause in clauses {
    is_candidate = (clause.action is :motion(_)) == (kind is :motion) and clause.applies(senses)
    if at is none or at is some(first) and index <= first { is_candidate == (at == index) }
  }
}

// Whether a move does what the clause at this position says, or else stays or holds.
pub spec fn is_obeyed(
  move: Move,
  clauses: [Clause],
  kind: Kind,
  senses: Senses,
  at: Size?,
) -> Bool {
  index = at
    else return if kind is :motion { move.motion is :stay } else { move.planted == senses.planted }

  index < clauses.size and match clauses[index].action {
    :motion(motion) => kind is :motion and move.motion == motion.movement(senses.coming_shade)
    :footwork(footwork) =>
      kind is :footwork and move.planted == footwork.planted(move.motion, senses)
  }
}

// Returns the position of the clause of this kind that `decide` obeys.
pub fn Rule.first_to_apply(self, kind: Kind, senses: Senses) -> Size? {
  claim is_first_to_apply(@clauses, kind, senses, result)
  claim is_obeyed(@decide(senses), @clauses, kind, senses, result)

  @clauses.find_where(clause => clause.kind() == kind and clause.applies(senses))
}
