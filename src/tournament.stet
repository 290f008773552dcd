// Plays every pairing from both sides, and works out the standings.
import ./bout { Frame }
import ./entries { Entrant }
import ./sand { Minute, Side }

pub type Field = List<Entrant> where it.size >= 2

// One lizard's part in a match. `entrant` is its position in the field.
pub data Showing { entrant: Size, falls: Int, betrayals: Int }

pub data Result { west: Showing, east: Showing, winner: Side?, minutes: Minute, margin: Int }

pub fn Result.showing(self, side: Side) -> Showing {
  if side is :west { @west } else { @east }
}

// The betrayals by one side before the minute `end`.
spec fn betrayals_in(frames: [Frame], end: Int, side: Side) -> Int {
  if end <= 1 or end > frames.size { return 0 }
  betrayals_in(frames, end - 1, side)
    + if bout.is_betrayal(frames[end - 2], frames[end - 1], side) { 1 } else { 0 }
}

// Whether a result has the figures of the match with these frames.
pub spec fn Result.reports(self, frames: [Frame]) -> Bool {
  last = frames.last() else return false
  (@winner, @minutes, @margin) == (last.winner(), last.minute, last.margin())
    and (@west.falls, @east.falls) == (last.west.falls, last.east.falls)
    and @west.betrayals == betrayals_in(frames, frames.size, :west)
    and @east.betrayals == betrayals_in(frames, frames.size, :east)
}

fn showing(entrant: Size, side: Side, frames: [Frame]) -> Showing {
  var betrayals = 0
  for minute in 1..frames.size {
    if bout.is_betrayal(frames[minute - 1], frames[minute], side) { betrayals += 1 }
  }

  Showing { entrant, falls: frames[frames.size - 1].lizard(side).falls, betrayals }
}

fn result_of(west: Size, east: Size, frames: [Frame]) -> Result {
  claim result.reports(frames)

  last = frames[frames.size - 1]
  Result {
    west: showing(west, :west, frames),
    east: showing(east, :east, frames),
    winner: last.winner(),
    minutes: last.minute,
    margin: last.margin(),
  }
}

fn play_match(field: [Entrant], west: Size, east: Size) -> Result {
  claim result.west.entrant == west and result.east.entrant == east
  claim result.reports(bout.play(field[west].rule, field[east].rule))
  claim result == result_of(west, east, bout.play(field[west].rule, field[east].rule))

  result_of(west, east, bout.play(field[west].rule, field[east].rule))
}

// Returns who takes the west side, and who the east, in each match.
fn fixtures(count: Size) -> List<(Size, Size)> {
  claim every west: Size, east: Size {
    result.count(pair => pair == (west, east))
      == if west < count and east < count and west != east { 1 } else { 0 }
  }

  var pairs = List<(Size, Size)>()
  for west in 0..count {
    for east in 0..count {
      invariant every w: Size, e: Size {
        pairs.count(pair => pair == (w, e))
          == if (w < west and e < count or w == west and e < east) and w != e { 1 } else { 0 }
      }

      if west != east { pairs.push((west, east)) }
    }
  }

  pairs
}

// Of two matches that are equally close, the longer is chosen, and then the earlier.
spec fn is_first_of_the_longest(closest: Result, results: [Result]) -> Bool {
  results.find_where(each => each.margin == closest.margin and each.minutes == closest.minutes)
      is some(first)
    and results[first] == closest
    and every other in results {
      if other.margin == closest.margin { other.minutes <= closest.minutes }
    }
}

fn closest_of(results: [Result]) -> Result {
  require not results.is_empty()
  claim results.has(result) and every other in results { result.margin <= other.margin }
  claim is_first_of_the_longest(result, results)

  results.min_by(each => (each.margin, -each.minutes)) else panic("there's a result")
}

pub data Standing {
  entrant: Size,
  rank: Int = 1,
  won: Int = 0,
  drawn: Int = 0,
  lost: Int = 0,
  // The margins of its wins, less those of its losses.
  heat_difference: Int = 0,
  falls: Int = 0,
  betrayals: Int = 0,
}

pub fn Standing.points(self) -> Int { 2 * @won + @drawn }
fn Standing.merit(self) -> (Int, Int) { (@points(), @heat_difference) }

fn Standing.record(edit self, result: Result, side: Side) {
  if result.winner is none {
    @drawn += 1
  } else if result.winner == side {
    @won += 1
    @heat_difference += result.margin
  } else {
    @lost += 1
    @heat_difference -= result.margin
  }

  @falls += result.showing(side).falls
  @betrayals += result.showing(side).betrayals
}

// A lizard's figures, as counted from the results without any of the code's help.
spec data Tally {
  won: Int = 0,
  drawn: Int = 0,
  lost: Int = 0,
  heat: Int = 0,
  falls: Int = 0,
  betrayals: Int = 0,
}

spec fn Tally.with_side(self, played: Result, side: Side, entrant: Size) -> Tally {
  own = played.showing(side)
  if own.entrant != entrant { return self }
  tally = Tally { ..self, falls: @falls + own.falls, betrayals: @betrayals + own.betrayals }
  match played.winner {
    none => Tally { ..tally, drawn: @drawn + 1 }
    some(winner) if winner == side => Tally { ..tally, won: @won + 1, heat: @heat + played.margin }
    some(_) => Tally { ..tally, lost: @lost + 1, heat: @heat - played.margin }
  }
}

spec fn tally_of(entrant: Size, results: [Result]) -> Tally {
  last = results.last() else return Tally {}
  tally_of(entrant, results[..results.size - 1])
    .with_side(last, :west, entrant)
    .with_side(last, :east, entrant)
}

spec fn Standing.adds_up(self, results: [Result]) -> Bool {
  tally_of(@entrant, results) == Tally {
    won: @won,
    drawn: @drawn,
    lost: @lost,
    heat: @heat_difference,
    falls: @falls,
    betrayals: @betrayals,
  }
}

spec fn Standing.is_ahead_of(self, other: Standing) -> Bool {
  lead = 2 * (@won - other.won) + @drawn - other.drawn
  lead > 0 or lead == 0 and @heat_difference > other.heat_difference
}

// Whether the best come first, and each lizard's rank is one more than the number ahead of it.
spec fn is_ranked(rows: [Standing]) -> Bool {
  every place, row in rows {
    1 <= row.rank <= place + 1 and every other_place, other in rows {
      other.is_ahead_of(row) == (other_place < row.rank - 1)
    }
  }
}

// Lizards that are level on points and heat difference share a rank.
fn standings_of(count: Size, results: [Result]) -> List<Standing> {
  claim result.size == count
  claim every entrant in 0..count {
    any row in result { row.entrant == entrant }
  }

  claim every row in result { row.adds_up(results) }
  claim is_ranked(result)

  var rows = List.filled_by(count, entrant => Standing { entrant })
  for done, result in results {
    invariant every entrant, row in rows {
      row.entrant == entrant and row.rank == 1 and row.adds_up(results[..done])
    }

    for side in Side.all { rows[result.showing(side).entrant].record(result, side) }
  }

  rows.sort_by(row => (-row.points(), -row.heat_difference))
  spec sorted = rows
  for place in 1..rows.size {
    invariant every at in 0..min(place, count) {
      1 <= rows[at].rank <= at + 1 and every other_place, other in sorted {
        other.is_ahead_of(sorted[at]) == (other_place < rows[at].rank - 1)
      }
    }

    is_level = rows[place].merit() == rows[place - 1].merit()
    rows[place].rank = if is_level { rows[place - 1].rank } else { place + 1 }
  }

  rows
}

// The matches of one lizard, or just those against one rival or on one side of the crest.
pub data View { entrant: Size, rival: Size? = none, side: Side? = none }

// Returns the followed lizard's side in one of its matches.
pub fn View.side_in(self, result: Result) -> Side {
  if result.west.entrant == @entrant { :west } else { :east }
}

spec fn is_in_view(played: Result, view: View) -> Bool {
  (west, east) = (played.west.entrant, played.east.entrant)
  if west == view.entrant {
    return view.side != Side.east and (view.rival else east) == east
  }

  east == view.entrant and view.side != Side.west and (view.rival else west) == west
}

fn View.has(self, result: Result) -> Bool {
  side = @side_in(result)
  result.showing(side).entrant == @entrant
    and (@rival is none or @rival == result.showing(side.other()).entrant)
    and (@side is none or @side == side)
}

pub fn View.matches(self, results: [Result]) -> List<Result> {
  claim result == results.filter(each => is_in_view(each, self))

  results.filter(each => @has(each))
}

pub type Tournament {
  pub readonly field: List<Entrant>,
  pub readonly results: List<Result>,
  pub readonly standings: List<Standing>,
  // With no view, every match is in view.
  pub readonly view: View? = none,
  // The match on the page, and its frames. It's the closest in view, which may not be the day's.
  pub readonly replayed: Result,
  pub readonly replay: List<Frame>,
}

proof fn count_pairings(pairs: [(Size, Size)], results: [Result]) {
  require results.size == pairs.size
  require every index, each in results { pairs[index] == (each.west.entrant, each.east.entrant) }
  claim every west: Size, east: Size {
    results.count(each => each.west.entrant == west and each.east.entrant == east)
      == pairs.count(pair => pair == (west, east))
  }
}

pub fn play(field: Field) -> Tournament {
  claim every west: Size, east: Size {
    result.results.count(each => each.west.entrant == west and each.east.entrant == east)
      == if west < field.size and east < field.size and west != east { 1 } else { 0 }
  }

  // Each result is that of its own two lizards' match, with each on the side that it names.
  claim identical(result.field, field)
  claim every each in result.results {
    each.west.entrant < field.size
      and each.east.entrant < field.size
      and each.reports(bout.play(field[each.west.entrant].rule, field[each.east.entrant].rule))
  }

  claim result.standings.size == field.size and is_ranked(result.standings)
  claim every entrant in 0..field.size {
    any row in result.standings { row.entrant == entrant }
  }

  claim every row in result.standings { row.adds_up(result.results) }

  claim every other in result.results { result.replayed.margin <= other.margin }
  claim is_first_of_the_longest(result.replayed, result.results)
  claim result.results.has(result.replayed)
  claim result.replay
    == bout.play(field[result.replayed.west.entrant].rule, field[result.replayed.east.entrant].rule)
  claim result.replayed
    == result_of(result.replayed.west.entrant, result.replayed.east.entrant, result.replay)

  pairs = fixtures(field.size)
  results = pairs.map(((west, east)) => play_match(field, west, east))

  // Without this step, the search for the first claim gets lost among the others.
  proof count_pairings(pairs, results)
  replayed = closest_of(results)

  // Nothing in a match is left to chance, so its frames needn't be kept until they're wanted.
  replay = bout.play(field[replayed.west.entrant].rule, field[replayed.east.entrant].rule)
  Tournament { field, standings: standings_of(field.size, results), results, replayed, replay }
}

// The view has to have a match in it, as it does for any lizard and any other as its rival.
pub fn Tournament.follow(edit self, view: View) {
  claim identical(@field, old @field) and @results == old @results and @standings == old @standings
  claim @view == view and @results.has(@replayed) and is_in_view(@replayed, view)
  claim every other in @results {
    if is_in_view(other, view) { @replayed.margin <= other.margin }
  }

  claim is_first_of_the_longest(@replayed, view.matches(@results))
  claim @replay
    == bout.play(@field[@replayed.west.entrant].rule, @field[@replayed.east.entrant].rule)

  @view = view
  @replayed = closest_of(view.matches(@results))
  @replay = bout.play(@field[@replayed.west.entrant].rule, @field[@replayed.east.entrant].rule)
}

pub fn Tournament.replays_the_days_closest(self) -> Bool {
  claim if result {
    every other in @results { @replayed.margin <= other.margin }
  }

  @replayed == closest_of(@results)
}

pub fn Tournament.name(self, entrant: Size) -> Str { @field[entrant].name }

// Returns the name of the lizard on one side of the replay.
pub fn Tournament.replayed_name(self, side: Side) -> Str { @name(@replayed.showing(side).entrant) }
