// Which clauses a followed lizard obeyed.
import ./bout { Frame }
import ./rule { Clause, Kind, Rule, Senses }
import ./sand { Side }
import ./tournament { Result, Tournament, View }

// What the body or the feet did in a minute. A clause is given by its position in the rule.
pub type Obeyed = clause(Size) | no_clause | down

// One minute of a lizard's match, with what it sensed as the minute began.
pub data Turn { senses: Senses, motion: Obeyed, footwork: Obeyed, fell: Bool }

pub fn Turn.obeyed(self, kind: Kind) -> Obeyed {
  if kind is :motion { @motion } else { @footwork }
}

fn Turn.new(rule: Rule, side: Side, before: Frame, after: Frame) -> Turn {
  senses = before.senses(side)
  if before.lizard(side).stays_down() {
    return Turn { senses, motion: :down, footwork: :down, fell: false }
  }

  Turn {
    senses,
    motion: if rule.first_to_apply(:motion, senses) is some(at) { :clause(at) } else { :no_clause },
    footwork: if rule.first_to_apply(:footwork, senses) is some(at) {
      :clause(at)
    } else {
      :no_clause
    },
    fell: after.lizard(side).just_toppled(),
  }
}

// Returns a turn for each minute from 1.
fn turns_in(rule: Rule, side: Side, frames: [Frame]) -> List<Turn> {
  List.filled_by(frames.size - 1, done => Turn(rule, side, frames[done], frames[done + 1]))
}

pub fn replayed_turns(played: Tournament, view: View) -> List<Turn> {
  turns_in(played.field[view.entrant].rule, view.side_in(played.closest), played.replay)
}

fn turns_of(played: Tournament, view: View, result: Result) -> List<Turn> {
  frames = bout.play(played.field[result.west.entrant].rule, played.field[result.east.entrant].rule)
  turns_in(played.field[view.entrant].rule, view.side_in(result), frames)
}

// Each figure is a number of minutes.
pub data Tally { obeyed: Int, overruled: Int = 0, falls: Int }

pub data Account { clauses: List<Tally>, no_motion: Tally, no_footwork: Tally, down: Tally }

fn tally(turns: [Turn], kind: Kind, obeyed: Obeyed) -> Tally {
  Tally {
    obeyed: turns.count(turn => turn.obeyed(kind) == obeyed),
    falls: turns.count(turn => turn.obeyed(kind) == obeyed and turn.fell),
  }
}

fn Turn.overrules(self, clause: Clause, index: Size) -> Bool {
  @obeyed(clause.kind()) is :clause(at) and at < index and clause.applies(@senses)
}

fn account_of(rule: Rule, turns: [Turn]) -> Account {
  var clauses = List<Tally>()
  for index, clause in rule.clauses {
    overruled = turns.count(turn => turn.overrules(clause, index))
    clauses.push(Tally { ..tally(turns, clause.kind(), :clause(index)), overruled })
  }

  Account {
    clauses,
    no_motion: tally(turns, :motion, :no_clause),
    no_footwork: tally(turns, :footwork, :no_clause),
    down: tally(turns, :motion, :down),
  }
}

// Totals what each clause did over the matches in view, which are played again for their frames.
pub fn account(played: Tournament, view: View) -> Account {
  var turns = List<Turn>()
  for result in view.matches(played.results) { turns.append(turns_of(played, view, result)) }
  account_of(played.field[view.entrant].rule, turns)
}
