// The moving photograph of the closest match in view, with its scoreboard, captions and key.
import markup
import ./balance
import ./bout { Frame }
import ./chart
import ./conduct { Followed, Obeyed, Turn }
import ./film { Film, through_dive }
import ./halftone { zoom }
import ./incidents
import ./layout { Column }
import ./portrait
import ./rule { Kind }
import ./sand { Side }
import ./toes
import ./tournament { Tournament }
import ./typeset { Face, Font, ink, paper, red }

pub const width = 2 * halftone.half_width * zoom
const height = (halftone.top - halftone.bottom) * zoom
const board_height = 50

fn status(frame: Frame, side: Side, is_dive: Bool = false) -> Text {
  lizard = frame.lizard(side)
  heat = toes.degrees(lizard.hottest_toe())
  if is_dive {
    return "{heat} · {if frame.winner() == side { "the winner" } else { "under the sand" }}"
  }

  lifted = balance.lifted_count(lizard.on_sand())
  "{heat} · {frame.state(side)} · {lifted.with_noun("foot", "feet")} up"
}

fn clock(minute: Int) -> Text { "{10 + minute / 60}:{(minute % 60).zero_pad(2)}" }

fn scoreboard(played: Tournament, film: Film) -> Column {
  var board = Column { width, height: board_height }
  name = Font { size: 20, face: :bold, color: paper }
  small = Font { size: 15, color: paper }
  board.draw("<rect x='-1' width='{width + 2}' height='{board_height}' fill='{ink}'/>")
  board.draw(name.line("West: {played.replayed_name(:west)}", 12, 22, 320))
  board.draw(name.line("East: {played.replayed_name(:east)}", width - 12, 22, 320, :end))
  for shot, frame in through_dive(played.replay) {
    is_dive = shot == played.replay.size
    readings = [
      small.line(status(frame, :west, is_dive), 12, 41, 320),
      small.line(status(frame, :east, is_dive), width - 12, 41, 320, :end),
      name.line(clock(frame.minute), width / 2, 22, 100, :middle),
      small.line("minute {frame.minute}", width / 2, 41, 100, :middle),
    ]
    board.draw(film.shown(each => each == shot, Html.join(readings)))
  }

  board
}

// An exclamation's tilted box reaches 53 pixels from its middle, and has to clear the frame.
const farthest_exclamation = width / 2 - 56

// A word that pops up over a lizard, on the side away from its rival.
fn exclamation(word: Str, frame: Frame, side: Side) -> Html {
  from_crest = frame.lizard(side).figure().middle_x().abs() * zoom + 92
  x = side.sign * min(from_crest, farthest_exclamation)
  label = Font { size: 26, face: :bold, color: paper }.line(word, 0, 9, 84, :middle)
  at = "translate({x} -200) rotate({side.sign * 10})"
  "<g transform='{at}'><rect x='-48' y='-19' width='96' height='38' fill='{red}' stroke='{paper}' stroke-width='3'/>{label}</g>"
}

fn exclamations(film: Film, frames: [Frame]) -> List<Html> {
  var all = List<Html>()
  last = frames[frames.size - 1]
  for side in Side.all {
    for frame in frames.filter(frame => frame.lizard(side).just_toppled()) {
      up_again = min(frame.minute + bout.fall_minutes, frames.size)
      word = exclamation("FLOP!", frame, side)
      all.push(film.shown(shot => frame.minute <= shot < up_again, word))
    }

    if last.winner() != side {
      all.push(film.shown(shot => shot == frames.size, exclamation("DIVE!", last, side)))
    }
  }

  all
}

fn picture(film: Film, frames: [Frame]) -> Column {
  west = portrait.draw(film, frames, :west)
  east = portrait.draw(film, frames, :east)
  var column = Column { width, height }
  column.draw("""
    <clipPath id='frame'><rect width='{width}' height='{height}'/></clipPath>
    <g clip-path='url(#frame)'><g transform='translate({width / 2} {halftone.top * zoom})'>
    {halftone.ground(film, frames)}
    {west.0}{east.0}{west.1}{east.1}{exclamations(film, frames)}
    </g></g>
    <rect width='{width}' height='{height}' fill='none' stroke='{ink}' stroke-width='2'/>
    """)
  column
}

const band_padding = 12
const band_label_width = 84

// Shows each shot's wording in turn, with room for the longest. Nothing is obeyed at the start.
fn obeyed_wording(film: Film, wordings: [Text], kind: Kind, by_shot: [Obeyed?]) -> Column {
  var column = Column { width: width - band_label_width - 2 * band_padding }
  var distinct = List<Obeyed?>()
  for obeyed in by_shot { distinct.push_unique(obeyed) }
  for obeyed in distinct {
    words: Text = match obeyed {
      none => "yet to start"
      some(:clause(index)) => wordings[index]
      some(:no_clause) => "no {kind.name}"
      some(:down) => "down"
    }

    face: Face = if obeyed is some(:clause(_)) { :bold } else { :italic }
    var lines = Column { width: column.width }
    lines.add_paragraph(Font { size: 18, face, color: paper }, words)
    column.draw(film.shown(shot => by_shot[shot] == obeyed, Html.join(lines.parts)))
    column.height = max(column.height, lines.height)
  }

  column
}

// The clauses go in a band of their own, where no length of wording can cover a lizard.
fn clause_band(followed: Followed, film: Film) -> Column {
  entrant = followed.entrant()
  turns = through_dive(followed.turns)
  label = Font { size: 15, color: paper }
  title = "Following {entrant.name} on the {followed.side.name} side. This minute it obeys:"
  var text = Column { width: width - 2 * band_padding, height: 6 }
  text.add_paragraph(label, title)
  for (kind, heading) in [(Kind.motion, "Motion"), (Kind.footwork, "Footwork")] {
    var by_shot: List<Obeyed?> = [none]
    for turn in turns { by_shot.push(turn.obeyed(kind)) }
    wording = obeyed_wording(film, entrant.clause_wordings(), kind, by_shot)
    text.draw(label.line(heading, 0, text.height + 18, band_label_width))
    text.place(wording, band_label_width)
    text.skip(wording.height)
  }

  var band = Column { width }
  band.draw("<rect x='-1' width='{width + 2}' height='{text.height + 8}' fill='{ink}'/>")
  band.place(text, band_padding)
  band.skip(text.height + 8)
  band
}

// Returns the minutes in which a clause is first shown. A quick minute is too short to read it in.
fn new_clause_minutes(turns: [Turn]) -> List<Int> {
  var minutes = List<Int>(), seen = Set<Size>()
  for done, turn in turns {
    for kind in Kind.all {
      if turn.obeyed(kind) is :clause(index) and seen.add(index) { minutes.push(done + 1) }
    }
  }

  minutes
}

fn add_caption(edit column: Column, film: Film, words: Str, color: Literal, from: Int, until: Int) {
  var caption = Column { width }
  caption.add_paragraph(Font { size: 20, face: :bold, color }, words)
  column.draw(film.shown(shot => from <= shot < until, Html.join(caption.parts)))
  column.height = max(column.height, caption.height)
}

// Each caption stays until the next, and there's room for the longest.
fn captions(played: Tournament, film: Film) -> Column {
  var column = Column { width }
  var until = played.replay.size
  last = played.replay[until - 1]
  ending = "{last.minute}′ {incidents.dive_caption(played, last)}"
  add_caption(edit column, film, ending, ink, until, film.shot_count())
  for minute, news in reverse incidents.by_minute(played.replay) {
    if news.is_empty() { continue }
    is_treachery = news.any(incident => incident is :betrays(_) | :betrays_fatally(_))
    color = if is_treachery { red } else { ink }
    words = news.map(incident => incidents.caption(played, minute, incident)).join(" ")
    add_caption(edit column, film, "{minute}′ {words}", color, minute, until)
    until = minute
  }

  column
}

fn key() -> Column {
  var column = Column { width }
  font = Font { size: 14, face: :italic }
  var x = 0
  for (title, heats) in [("Sand", [5000, 6500, 8000]), ("Toes", [3000, 3800, 4500])] {
    column.draw(Font { size: 14, face: :bold }.line(title, x, 16, 40))
    x += 42
    for heat in heats {
      diameter = if title == "Sand" { halftone.sand_dot(heat) } else { halftone.toe_dot(heat) }
      patch = [(0, 5), (12, 5), (6, 11), (0, 17), (12, 17)]
      path = patch.map(((dx, y)) => halftone.dot_at(x + dx, y)).join("")
      column.draw(
        "<path d='{path}' stroke='{ink}' stroke-linecap='round' stroke-width='{diameter}'/>"
      )
      column.draw(font.line("{heat / 100}°", x + 20, 16, 30))
      x += 54
    }
  }

  legend = "In red: planted feet, the support, and a dot for the weight."
  column.draw(font.line(legend, width, 16, width - x, :end))
  column.skip(24)
  column
}

pub fn render(played: Tournament) -> Column {
  followed = conduct.followed_in(played)
  film = Film(played.replay, new_clause_minutes(followed?.turns else []))
  var column = Column { width }
  column.add(scoreboard(played, film))
  column.add(picture(film, played.replay))
  if followed is some(lizard) { column.add(clause_band(lizard, film)) }
  column.skip(8)
  column.add(captions(played, film))
  column.skip(8)
  column.add_rule(1)
  column.skip(6)
  column.add(key())
  column.add_rule(1)
  column.skip(6)
  column.add(chart.render(played, film, width))
  column
}
