// Which clauses a followed lizard obeyed.
import ./bout { Frame }
import ./entries { Entrant }
import ./rule { Clause, Kind, Rule, Senses, is_first_to_apply, is_obeyed }
import ./sand { Side }
import ./tournament { Result, Tournament, View }

// What the body or the feet did in a minute. A clause is given by its position in the rule.
pub type Obeyed = clause(Size) | no_clause | down

// One minute of a lizard's match, with what it sensed as the minute began.
pub data Turn { senses: Senses, motion: Obeyed, footwork: Obeyed, fell: Bool }

pub fn Turn.obeyed(self, kind: Kind) -> Obeyed {
  if kind is :motion { @motion } else { @footwork }
}

spec fn moves_by_rule(rule: Rule, side: Side, before: Frame, after: Frame) -> Bool {
  bout.is_true_to_move(before.lizard(side), rule.decide(before.senses(side)), after.lizard(side))
}

// Whether a turn names the clauses behind the move that took a lizard from one frame to the next.
spec fn Turn.is_true_of(self, rule: Rule, side: Side, before: Frame, after: Frame) -> Bool {
  move = rule.decide(@senses)
  @senses == before.senses(side)
    and bout.is_true_to_move(before.lizard(side), move, after.lizard(side))
    and @fell == (after.lizard(side).falls > before.lizard(side).falls)
    and every (kind, obeyed) in [(Kind.motion, @motion), (Kind.footwork, @footwork)] {
      at: Size? = if obeyed is :clause(index) { index } else { none }
      if after.lizard(side).minutes_down > 1 {
        obeyed is :down
      } else {
        obeyed is not :down
          and is_first_to_apply(rule.clauses, kind, @senses, at)
          and is_obeyed(move, rule.clauses, kind, @senses, at)
      }
    }
}

fn Turn.new(rule: Rule, side: Side, before: Frame, after: Frame) -> Turn {
  claim result.fits(rule)
  claim if moves_by_rule(rule, side, before, after) { result.is_true_of(rule, side, before, after) }

  senses = before.senses(side)
  if before.lizard(side).stays_down() {
    return Turn { senses, motion: :down, footwork: :down, fell: false }
  }

  Turn {
    senses,
    motion: if rule.first_to_apply(:motion, senses) is some(at) { :clause(at) } else { :no_clause },
    footwork: if rule.first_to_apply(:footwork, senses) is some(at) {
      :clause(at)
    } else {
      :no_clause
    },
    fell: after.lizard(side).just_toppled(),
  }
}

// Returns a turn for each minute from 1.
fn turns_in(rule: Rule, side: Side, frames: [Frame]) -> List<Turn> {
  claim result.size == frames.size - 1 and every turn in result { turn.fits(rule) }
  claim every done, turn in result {
    if moves_by_rule(rule, side, frames[done], frames[done + 1]) {
      turn.is_true_of(rule, side, frames[done], frames[done + 1])
    }
  }

  List.filled_by(frames.size - 1, done => Turn(rule, side, frames[done], frames[done + 1]))
}

// The lizard that a tournament follows. Only `followed_in` makes one, so the view is always the
// tournament's own.
pub type Followed {
  pub readonly played: read Tournament,
  pub readonly view: View,
  // Its side in the replay, and its turn in each of the replay's minutes.
  pub readonly side: Side,
  pub readonly turns: List<Turn>,
}

pub fn followed_in(played: Tournament) -> Followed? {
  claim (result is none) == (played.view is none)
  claim if result is some(followed) {
    identical(followed.played, played)
      and played.view == followed.view
      and followed.side == followed.view.side_in(played.replayed)
      and followed.turns.size == played.replay.size - 1
  }

  // `Tournament.follow` claims that the replay is this match, and that the lizard is in it.
  spec game = played.replayed
  spec is_replayed = game.west.entrant < played.field.size
    and game.east.entrant < played.field.size
    and played.replay
      == bout.play(played.field[game.west.entrant].rule, played.field[game.east.entrant].rule)
  claim if is_replayed
      and result is some(followed)
      and game.showing(followed.side).entrant == followed.view.entrant {
    own = played.field[followed.view.entrant].rule
    every done, turn in followed.turns {
      turn.is_true_of(own, followed.side, played.replay[done], played.replay[done + 1])
    }
  }

  view = try played.view
  side = view.side_in(played.replayed)
  Followed {
    played,
    view,
    side,
    turns: turns_in(played.field[view.entrant].rule, side, played.replay),
  }
}

pub fn Followed.entrant(self) -> read Entrant { @played.field[@view.entrant] }

// Only the replay's frames are kept. Nothing in a match is left to chance, so it's played again.
fn Followed.turns_of(self, game: Result) -> List<Turn> {
  spec own = @played.field[@view.entrant].rule
  spec side = @view.side_in(game)
  spec match_frames =
    bout.play(@played.field[game.west.entrant].rule, @played.field[game.east.entrant].rule)
  claim result.size == match_frames.size - 1 and every turn in result { turn.fits(own) }
  claim if game.reports(match_frames) { result.size == game.minutes }
  claim if game.showing(side).entrant == @view.entrant {
    every done, turn in result {
      turn.is_true_of(own, side, match_frames[done], match_frames[done + 1])
    }
  }

  frames = bout.play(@played.field[game.west.entrant].rule, @played.field[game.east.entrant].rule)
  turns_in(@played.field[@view.entrant].rule, @view.side_in(game), frames)
}

// Each figure is a number of minutes.
pub data Tally { obeyed: Int, overruled: Int = 0, falls: Int }

pub data Account { clauses: List<Tally>, no_motion: Tally, no_footwork: Tally, down: Tally }

fn tally(turns: [Turn], kind: Kind, obeyed: Obeyed) -> Tally {
  Tally {
    obeyed: turns.count(turn => turn.obeyed(kind) == obeyed),
    falls: turns.count(turn => turn.obeyed(kind) == obeyed and turn.fell),
  }
}

fn Turn.overrules(self, clause: Clause, index: Size) -> Bool {
  @obeyed(clause.kind()) is :clause(at) and at < index and clause.applies(@senses)
}

// The sum of Obeyed over the clauses of one kind.
spec fn obeyed_in(tallies: [Tally], clauses: [Clause], kind: Kind) -> Int {
  if tallies.size == 0 or tallies.size > clauses.size { return 0 }
  last = tallies.size - 1
  obeyed_in(tallies[..last], clauses, kind)
    + if clauses[last].kind() == kind { tallies[last].obeyed } else { 0 }
}

// Whether Obeyed adds up to this many minutes for the body, and again for the feet.
spec fn Account.adds_up_to(self, minutes: Int, rule: Rule) -> Bool {
  @clauses.size == rule.clauses.size
    and obeyed_in(@clauses, rule.clauses, :motion) + @no_motion.obeyed + @down.obeyed == minutes
    and obeyed_in(@clauses, rule.clauses, :footwork) + @no_footwork.obeyed + @down.obeyed == minutes
}

// Whether a turn has a row to be counted in for the body, and one for the feet.
spec fn Turn.fits(self, rule: Rule) -> Bool {
  (@motion is :down) == (@footwork is :down) and every kind in Kind.all {
    if @obeyed(kind) is :clause(at) { at < rule.clauses.size and rule.clauses[at].kind() == kind }
  }
}

spec fn obeyed_before(turns: [Turn], kind: Kind, end: Int) -> Int {
  turns.count(turn => turn.obeyed(kind) is :clause(at) and at < end)
}

proof fn count_one_clause(rule: Rule, turns: [Turn], kind: Kind, index: Size) {
  require index < rule.clauses.size and every turn in turns { turn.fits(rule) }
  claim obeyed_before(turns, kind, index + 1)
    == obeyed_before(turns, kind, index)
      + if rule.clauses[index].kind() == kind {
        turns.count(turn => turn.obeyed(kind) == :clause(index))
      } else {
        0
      }
}

proof fn count_every_row(rule: Rule, turns: [Turn], kind: Kind) {
  require every turn in turns { turn.fits(rule) }
  claim turns.size
    == obeyed_before(turns, kind, rule.clauses.size)
      + turns.count(turn => turn.obeyed(kind) == :no_clause)
      + turns.count(turn => turn.obeyed(:motion) == :down)
}

fn account_of(rule: Rule, turns: [Turn]) -> Account {
  proved require every turn in turns { turn.fits(rule) }
  claim result.adds_up_to(turns.size, rule) by {
    count_every_row(rule, turns, :motion)
    count_every_row(rule, turns, :footwork)
  }

  var clauses = List<Tally>()
  for index, clause in rule.clauses {
    invariant clauses.size == index
    invariant obeyed_in(clauses, rule.clauses, :motion) == obeyed_before(turns, :motion, index)
    invariant obeyed_in(clauses, rule.clauses, :footwork) == obeyed_before(turns, :footwork, index)

    proof {
      count_one_clause(rule, turns, :motion, index)
      count_one_clause(rule, turns, :footwork, index)
    }

    overruled = turns.count(turn => turn.overrules(clause, index))
    clauses.push(Tally { ..tally(turns, clause.kind(), :clause(index)), overruled })
  }

  Account {
    clauses,
    no_motion: tally(turns, :motion, :no_clause),
    no_footwork: tally(turns, :footwork, :no_clause),
    down: tally(turns, :motion, :down),
  }
}

// Totals what each clause did over the matches in view.
pub fn Followed.account(self) -> Account {
  // `tournament.play` claims this of its results, and following leaves them alone.
  spec is_reported = every game in @played.results {
    game.west.entrant < @played.field.size
      and game.east.entrant < @played.field.size
      and game.reports(
        bout.play(@played.field[game.west.entrant].rule, @played.field[game.east.entrant].rule)
      )
  }

  claim if is_reported {
    result.adds_up_to(
      @view.matches(@played.results).sum(game => game.minutes),
      @played.field[@view.entrant].rule,
    )
  }

  games = @view.matches(@played.results)
  var turns = List<Turn>()
  for done, game in games {
    invariant if is_reported { turns.size == games[..done].sum(each => each.minutes) }

    turns.append(@turns_of(game))
  }

  account_of(@played.field[@view.entrant].rule, turns)
}
