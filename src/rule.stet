// A lizard's rule, and what it decides. A rule is given nothing but Senses.
import ./balance { Foot, Planted }
import ./toes { ToeHeat }

// What a lizard feels and sees as a minute begins, and the falls that it remembers.
pub data Senses {
  toes: [ToeHeat; 4],
  planted: Planted,
  minutes_held: Int,
  is_leaning: Bool,
  is_leaned_on: Bool,
  is_shaded: Bool,
  gap: Int,
  sun_degrees: Int,
  falls: Int,
  rival_falls: Int,
  rival_lifts: Int,
  is_rival_down: Bool,
}

pub table Flag | words: Str {
  touching     | "touching"
  leaning      | "leaning"
  leaned_on    | "leaned on"
  shaded       | "shaded"
  rival_down   | "rival down"
}

pub table Measure | words: Str {
  heat            | "heat"
  held            | "held"
  gap             | "gap"
  sun             | "sun"
  falls           | "falls"
  rival_falls     | "rival falls"
  rival_lifts     | "rival lifts"
}

pub type Question = flag(Flag) | above(Measure, F64) | below(Measure, F64)
pub data Condition { question: Question, is_negated: Bool = false }

pub table Motion | words: Str {
  lean           | "lean"
  step_closer    | "step closer"
  step_aside     | "step aside"
  stay           | "stay"
}

pub type FootCount = Int where 1 <= it <= 4

// With no count, `lift_hottest` lifts as many as the lizard can spare.
pub type Footwork = swap_diagonals | lift_hottest(FootCount?) | stand_on(Planted) | hold

pub type Action = motion(Motion) | footwork(Footwork)

// An `unless` clause applies just when the same clause with `if` wouldn't.
pub data Clause { action: Action, conditions: List<Condition> = [], is_unless: Bool = false }

pub data Rule { clauses: List<Clause> }
pub data Move { motion: Motion, planted: Planted }

fn Senses.flag(self, flag: Flag) -> Bool {
  match flag {
    :touching => @gap == 0 and not @is_rival_down
    :leaning => @is_leaning
    :leaned_on => @is_leaned_on
    :shaded => @is_shaded
    :rival_down => @is_rival_down
  }
}

fn Senses.measure(self, measure: Measure) -> F64 {
  match measure {
    :heat => F64(toes.hottest(@toes)) / 100.0
    :held => F64(@minutes_held)
    :gap => F64(@gap)
    :sun => F64(@sun_degrees)
    :falls => F64(@falls)
    :rival_falls => F64(@rival_falls)
    :rival_lifts => F64(@rival_lifts)
  }
}

fn Condition.holds(self, senses: Senses) -> Bool {
  answer = match @question {
    :flag(flag) => senses.flag(flag)
    :above(measure, limit) => senses.measure(measure) > limit
    :below(measure, limit) => senses.measure(measure) < limit
  }

  answer != @is_negated
}

fn Clause.applies(self, senses: Senses) -> Bool {
  @conditions.all(condition => condition.holds(senses)) != @is_unless
}

const first_diagonal: Planted = [true, false, true, false]
const second_diagonal: Planted = [false, true, false, true]

// Of two feet that are equally hot, the earlier in Foot.all counts as the hotter.
fn without_hottest(heats: [ToeHeat; 4], count: FootCount) -> Planted {
  var planted = balance.all_planted
  for foot in 0..4 {
    var hotter_feet = 0
    for other in 0..4 {
      if heats[other] > heats[foot] or heats[other] == heats[foot] and other < foot {
        hotter_feet += 1
      }
    }

    planted[foot] = hotter_feet >= count
  }

  planted
}

fn Footwork.planted(self, motion: Motion, senses: Senses) -> Planted {
  match self {
    :swap_diagonals => if senses.planted == first_diagonal {
      second_diagonal
    } else {
      first_diagonal
    }
    :lift_hottest(some(count)) => without_hottest(senses.toes, count)
    :lift_hottest(none) if motion is :lean => without_hottest(senses.toes, 3)
    :lift_hottest(none) => {
      rest = without_hottest(senses.toes, 1)
      if rest[0] and rest[2] { first_diagonal } else { second_diagonal }
    }
    :stand_on(planted) => planted
    :hold => senses.planted
  }
}

// The body obeys the first motion that applies, and the feet obey the first footwork that does.
pub fn Rule.decide(self, senses: Senses) -> Move uses nothing {
  var motion = Motion.stay, footwork = Footwork.hold
  for clause in reverse @clauses {
    if not clause.applies(senses) { continue }
    match clause.action {
      :motion(chosen) => motion = chosen
      :footwork(chosen) => footwork = chosen
    }
  }

  Move { motion, planted: footwork.planted(motion, senses) }
}
