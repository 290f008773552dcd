// Which clauses a followed lizard obeyed.
import ./bout { Frame }
import ./rule { Kind, Rule, Senses }
import ./sand { Side }
import ./tournament { Tournament, View }

// What the body or the feet did in a minute. A clause is given by its position in the rule.
pub type Obeyed = clause(Size) | no_clause | down

// One minute of a lizard's match, with what it sensed as the minute began.
pub data Turn { senses: Senses, motion: Obeyed, footwork: Obeyed, fell: Bool }

pub fn Turn.obeyed(self, kind: Kind) -> Obeyed {
  if kind is :motion { @motion } else { @footwork }
}

fn Turn.new(rule: Rule, side: Side, before: Frame, after: Frame) -> Turn {
  senses = before.senses(side)
  if before.lizard(side).stays_down() {
    return Turn { senses, motion: :down, footwork: :down, fell: false }
  }

  Turn {
    senses,
    motion: if rule.first_to_apply(:motion, senses) is some(at) { :clause(at) } else { :no_clause },
    footwork: if rule.first_to_apply(:footwork, senses) is some(at) {
      :clause(at)
    } else {
      :no_clause
    },
    fell: after.lizard(side).just_toppled(),
  }
}

// Returns a turn for each minute from 1.
fn turns_in(rule: Rule, side: Side, frames: [Frame]) -> List<Turn> {
  List.filled_by(frames.size - 1, done => Turn(rule, side, frames[done], frames[done + 1]))
}

pub fn replayed_turns(played: Tournament, view: View) -> List<Turn> {
  turns_in(played.field[view.entrant].rule, view.side_in(played.closest), played.replay)
}
