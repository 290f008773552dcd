// Which clauses a followed lizard obeyed.
import ./bout { Frame }
import ./rule { Clause, Kind, Rule, Senses, is_first_to_apply, is_obeyed }
import ./sand { Side }
import ./tournament { Result, Tournament, View }

// What the body or the feet did in a minute. A clause is given by its position in the rule.
pub type Obeyed = clause(Size) | no_clause | down

// One minute of a lizard's match, with what it sensed as the minute began.
pub data Turn { senses: Senses, motion: Obeyed, footwork: Obeyed, fell: Bool }

pub fn Turn.obeyed(self, kind: Kind) -> Obeyed {
  if kind is :motion { @motion } else { @footwork }
}

spec fn moves_by_rule(rule: Rule, side: Side, before: Frame, after: Frame) -> Bool {
  bout.is_true_to_move(before.lizard(side), rule.decide(before.senses(side)), after.lizard(side))
}

// Whether a turn names the clauses behind the move that took a lizard from one frame to the next.
spec fn Turn.is_true_of(self, rule: Rule, side: Side, before: Frame, after: Frame) -> Bool {
  move = rule.decide(@senses)
  @senses == before.senses(side)
    and bout.is_true_to_move(before.lizard(side), move, after.lizard(side))
    and @fell == (after.lizard(side).falls > before.lizard(side).falls)
    and every (kind, obeyed) in [(Kind.motion, @motion), (Kind.footwork, @footwork)] {
      at: Size? = if obeyed is :clause(index) { index } else { none }
      if after.lizard(side).minutes_down > 1 {
        obeyed is :down
      } else {
        obeyed is not :down
          and is_first_to_apply(rule.clauses, kind, @senses, at)
          and is_obeyed(move, rule.clauses, kind, @senses, at)
      }
    }
}

fn Turn.new(rule: Rule, side: Side, before: Frame, after: Frame) -> Turn {
  claim if moves_by_rule(rule, side, before, after) { result.is_true_of(rule, side, before, after) }

  senses = before.senses(side)
  if before.lizard(side).stays_down() {
    return Turn { senses, motion: :down, footwork: :down, fell: false }
  }

  Turn {
    senses,
    motion: if rule.first_to_apply(:motion, senses) is some(at) { :clause(at) } else { :no_clause },
    footwork: if rule.first_to_apply(:footwork, senses) is some(at) {
      :clause(at)
    } else {
      :no_clause
    },
    fell: after.lizard(side).just_toppled(),
  }
}

// Returns a turn for each minute from 1.
fn turns_in(rule: Rule, side: Side, frames: [Frame]) -> List<Turn> {
  claim result.size == frames.size - 1
  claim every done, turn in result {
    if moves_by_rule(rule, side, frames[done], frames[done + 1]) {
      turn.is_true_of(rule, side, frames[done], frames[done + 1])
    }
  }

  List.filled_by(frames.size - 1, done => Turn(rule, side, frames[done], frames[done + 1]))
}

// Nothing in a match is left to chance, so it's played again for its frames.
fn turns_of(played: Tournament, view: View, game: Result) -> List<Turn> {
  spec own = played.field[view.entrant].rule
  spec side = view.side_in(game)
  spec match_frames =
    bout.play(played.field[game.west.entrant].rule, played.field[game.east.entrant].rule)
  claim result.size == match_frames.size - 1
  claim if game.showing(side).entrant == view.entrant {
    every done, turn in result {
      turn.is_true_of(own, side, match_frames[done], match_frames[done + 1])
    }
  }

  frames = bout.play(played.field[game.west.entrant].rule, played.field[game.east.entrant].rule)
  turns_in(played.field[view.entrant].rule, view.side_in(game), frames)
}

pub fn replayed_turns(played: Tournament, view: View) -> List<Turn> {
  turns_of(played, view, played.closest)
}

// Each figure is a number of minutes.
pub data Tally { obeyed: Int, overruled: Int = 0, falls: Int }

pub data Account { clauses: List<Tally>, no_motion: Tally, no_footwork: Tally, down: Tally }

fn tally(turns: [Turn], kind: Kind, obeyed: Obeyed) -> Tally {
  Tally {
    obeyed: turns.count(turn => turn.obeyed(kind) == obeyed),
    falls: turns.count(turn => turn.obeyed(kind) == obeyed and turn.fell),
  }
}

fn Turn.overrules(self, clause: Clause, index: Size) -> Bool {
  @obeyed(clause.kind()) is :clause(at) and at < index and clause.applies(@senses)
}

fn account_of(rule: Rule, turns: [Turn]) -> Account {
  var clauses = List<Tally>()
  for index, clause in rule.clauses {
    overruled = turns.count(turn => turn.overrules(clause, index))
    clauses.push(Tally { ..tally(turns, clause.kind(), :clause(index)), overruled })
  }

  Account {
    clauses,
    no_motion: tally(turns, :motion, :no_clause),
    no_footwork: tally(turns, :footwork, :no_clause),
    down: tally(turns, :motion, :down),
  }
}

// Totals what each clause did over the matches in view.
pub fn account(played: Tournament, view: View) -> Account {
  var turns = List<Turn>()
  for result in view.matches(played.results) { turns.append(turns_of(played, view, result)) }
  account_of(played.field[view.entrant].rule, turns)
}
