import ./entries
import ./rule { Clause }

fn obeyed_in(turns: [Turn]) -> List<(Obeyed, Obeyed)> {
  turns.map(turn => (turn.motion, turn.footwork))
}

test "a lizard obeys its rule in the minute that it falls, and is down for two more" {
  field =
    entries.parse("A: hold if falls above 0; lean if falls below 1; lean if falls below 1\nB: hold")
  side = each(Side.all)
  turns = turns_in(field[0].rule, side, bout.play(field[Int(side)].rule, field[1 - Int(side)].rule))
  expect obeyed_in(turns[..4])
    == [(:clause(1), :no_clause), (:down, :down), (:down, :down), (:no_clause, :clause(0))]
  expect turns[..4].map(turn => turn.fell) == [true, false, false, false]
}

// Strips the conditions from the clauses that are reported, and sees whether that's what was done.
test "the clauses reported for a minute are enough to give its move" (west: Rule, east: Rule) {
  frames = bout.play(west, east)
  for (side, own) in [(Side.west, west), (Side.east, east)] {
    for done, turn in turns_in(own, side, frames) {
      before = frames[done].lizard(side)
      after = frames[done + 1].lizard(side)
      expect Kind.all.all(kind => (turn.obeyed(kind) is :down) == (after.minutes_down > 1))
      if after.minutes_down > 1 { continue }

      var clauses = List<Clause>()
      for kind in Kind.all {
        if turn.obeyed(kind) is :clause(at) {
          clauses.push(Clause { action: own.clauses[at].action })
        }
      }

      move = Rule { clauses }.decide(frames[done].senses(side))
      step = match move.motion {
        :step_closer => -1
        :step_aside => 1
        :lean | :stay => 0
      }

      expect after.steps_back == (before.steps_back + step).clamp(0, 3)
      expect after.stance.planted == move.planted
      expect (after.stance.posture != :upright) == (move.motion == :lean)
    }
  }
}
