import ./samples { frames_of, rule_of }

fn choices_in(turns: [Turn]) -> List<(Obeyed, Obeyed)> {
  turns.map(turn => (turn.motion, turn.footwork))
}

test "a lizard obeys its rule in the minute that it falls, and is down for two more" {
  faller = "hold if falls above 0; lean if falls below 1; lean if falls below 1"
  side = each(Side.all)
  frames = if side is :west { frames_of(faller, "hold") } else { frames_of("hold", faller) }
  turns = turns_in(rule_of(faller), side, frames)
  expect choices_in(turns[..4])
    == [(:clause(1), :no_clause), (:down, :down), (:down, :down), (:no_clause, :clause(0))]
  expect turns[..4].map(turn => turn.fell) == [true, false, false, false]
}

// Strips the conditions from the clauses that are reported, and sees whether that's what was done.
test "the clauses reported for a minute are enough to give its move" (west: Rule, east: Rule) {
  frames = bout.play(west, east)
  for (side, own) in [(Side.west, west), (Side.east, east)] {
    for done, turn in turns_in(own, side, frames) {
      before = frames[done].lizard(side)
      after = frames[done + 1].lizard(side)
      expect Kind.all.all(kind => (turn.obeyed(kind) is :down) == (after.minutes_down > 1))
      if after.minutes_down > 1 { continue }

      var clauses = List<Clause>()
      for kind in Kind.all {
        if turn.obeyed(kind) is :clause(at) {
          clauses.push(Clause { action: own.clauses[at].action })
        }
      }

      move = Rule { clauses }.decide(frames[done].senses(side))
      step = match move.motion {
        :step_closer => -1
        :step_aside => 1
        :lean | :stay => 0
      }

      expect after.steps_back == (before.steps_back + step).clamp(0, 3)
      expect after.stance.planted == move.planted
      expect (after.stance.posture != :upright) == (move.motion == :lean)
    }
  }
}

// Counts Obeyed, Overruled and Falls a minute at a time, as "Following a lizard" in README.md
// defines them. The rows are the clauses, then no motion, no footwork and down.
fn add_match(edit rows: List<Tally>, own: Rule, side: Side, frames: [Frame]) {
  for minute in 1..frames.size {
    after = frames[minute].lizard(side)
    if after.minutes_down > 1 {
      rows[own.clauses.size + 2].obeyed += 1
      continue
    }

    for spare, is_motion in [true, false] {
      applying = List.filled_by(own.clauses.size, at => at).filter(at => {
        (own.clauses[at].action is :motion(_)) == is_motion
          and own.clauses[at].applies(frames[minute - 1].senses(side))
      })

      first = applying.first() else own.clauses.size + spare
      rows[first].obeyed += 1
      rows[first].falls += after.falls - frames[minute - 1].lizard(side).falls
      for later in applying.filter(at => at != first) { rows[later].overruled += 1 }
    }
  }
}

fn check_accounts(played: Tournament) {
  for view in samples.every_view(played.field.size) {
    own = played.field[view.entrant].rule
    var rows = List.filled(own.clauses.size + 3, Tally { obeyed: 0, falls: 0 })
    for index, rival in played.field {
      if index == view.entrant or view.rival is some(only) and only != index { continue }
      if view.side != Side.east { add_match(edit rows, own, :west, bout.play(own, rival.rule)) }
      if view.side != Side.west { add_match(edit rows, own, :east, bout.play(rival.rule, own)) }
    }

    following = samples.following(played, view)
    found = samples.followed_in(following).account()
    expect found.clauses + [found.no_motion, found.no_footwork, found.down] == rows
  }
}

test "the account matches a plain count, for the samples" {
  rules: List<Text> = each(
    [samples.flopper, samples.acrobat, samples.leaner, samples.slow_cheat],
    [samples.shade_seeker, samples.wary_leaner, samples.brutus, samples.tumbler],
    [samples.rock, samples.hasty_brutus, samples.one_time_traitor],
  )
  check_accounts(samples.field_of(rules))
}

test "the account matches a plain count, for any rules" (ann: Rule, bob: Rule) {
  check_accounts(samples.duel_of(ann, bob))
}
