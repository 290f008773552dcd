import html
import ./entries

fn treachery() -> Tournament {
  tournament.play(entries.parse("""
    Tom: lean if touching; step closer; lift the hottest
    Brutus: step aside if leaned on and heat above 44; lean if touching; step closer; lift the hottest
    """))
}

// Plays the SVG's `display` animations as a browser would, and returns the text that's seen at a
// fraction of the way through.
fn seen_at(column: Column, time: F64) -> List<Text> {
  var texts = List<Text>(), is_visible = true
  for token in html.tokens(Html.join(column.parts).text()) {
    if token is :start(tag) and tag.name == "animate" {
      times = (tag.get("keytimes") else panic("no times")).split(';').list()
      values = (tag.get("values") else panic("no values")).split(';').list()
      key = times.find_last_where(each => each.to_float() is some(at) and at <= time)
      is_visible = values[key else panic("no key")] == "inline"
    }

    if token is :text(words) and is_visible and not words.is_blank() { texts.push(words) }
  }

  texts
}

test "at any time there's one reading for each lizard, and it's that minute's" {
  played = treachery()
  board = scoreboard(played, Film(played.replay))
  var minute = 0
  for step in 0..=20 {
    [_, _, west, east, time, label] = seen_at(board, F64(step) / 20.0) else panic("not one reading")
    now = label.trim_prefix("minute ").to_int() else panic("no minute")
    expect now >= minute and time == clock(now)
    minute = now
    expect west.starts_with(toes.degrees(played.replay[now].west.hottest_toe()))
    expect east.starts_with(toes.degrees(played.replay[now].east.hottest_toe()))
  }

  expect minute == played.closest.minutes
}

test "the betrayal's caption is up in the minute of the betrayal, and not before" {
  played = treachery()
  film = Film(played.replay)
  fall = played.replay.find_where(frame => frame.west.is_down()) else panic("nobody fell")
  board = scoreboard(played, film)
  column = captions(played, film)
  var sightings = 0
  for step in 0..20 {
    time = F64(step) / 20.0
    minute = seen_at(board, time)[5].trim_prefix("minute ").to_int() else panic("no minute")
    is_up = seen_at(column, time)[0].starts_with("{fall}′ THE FATAL BETRAYAL. Brutus steps aside.")
    if minute < fall { expect not is_up }
    if is_up and minute == fall { sightings += 1 }
  }

  expect sightings > 0
  expect seen_at(column, 0.99)[0].starts_with("{played.closest.minutes}′ Tom dives, ")
}

test "the scoreboard says what each lizard is doing" {
  frames = treachery().replay
  expect status(frames[0], :west) == "30.00° · standing · 0 feet up"
  bearer = Frame { ..frames[3], west: frames[2].west }
  expect status(bearer, :west).ends_with(" · leaned on · 2 feet up")
  expect status(frames[3], :east).ends_with(" · leaning · 3 feet up")
  expect status(frames[frames.size - 1], :west).ends_with(" · toppled · 0 feet up")
  expect status(frames[frames.size - 1], :west, is_dive: true).ends_with(" · under the sand")
  expect status(frames[frames.size - 1], :east, is_dive: true).ends_with(" · the winner")
  expect [0, 65, 120].map(minute => clock(minute)) == ["10:00", "11:05", "12:00"]
}
