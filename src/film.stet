// Times the replay, and writes its animations. The replay has a shot for each frame of the match,
// and then one of the dive. It uses SVG's own animation, so the page needs no script.
import markup
import ./bout { Frame }
import ./incidents

// Times are in milliseconds. A shot begins with a movement, and then holds.
data Shot { start: Int, movement: Int }

pub type Film {
  shots: List<Shot>,
  length: Int,
  // The shot that's seen where nothing can move, as on paper.
  pub readonly still: Size,
}

const quick_minute = 240
const slow_minute = 700
const slow_minutes = 6
const time_to_read = 2800
const time_to_gloat = 4500

// The last minutes run slowly, and a shot is held if its caption would otherwise go unread. So is
// each of `held_minutes`.
pub fn Film.new(frames: [Frame], held_minutes: [Int] = []) -> Film {
  news = incidents.by_minute(frames)
  fatal = incidents.fatal_betrayal(frames)
  var shots = List<Shot>(), start = 0
  for minute, now in news {
    is_slow = minute >= frames.size - slow_minutes
    var length = if is_slow { slow_minute } else { quick_minute }
    shots.push(Shot { start, movement: length * 2 / 3 })
    if not now.is_empty() {
      later = news[minute + 1..]
      quiet_minutes = later.find_where(next => not next.is_empty()) else later.size
      length = max(length, time_to_read - quiet_minutes * quick_minute)
    }

    if held_minutes.has(minute) { length = max(length, time_to_read) }
    if fatal == minute { length = time_to_gloat }
    start += length
  }

  shots.push(Shot { start, movement: slow_minute })
  Film { shots, length: start + time_to_gloat, still: fatal else frames.size - 1 }
}

pub fn Film.shot_count(self) -> Size { @shots.size }

// Adds a value for the dive to one for each frame, for something that the dive doesn't change.
pub fn through_dive<T: Copy>(values: [T]) -> List<T> {
  var all = copy values
  all.push(values[values.size - 1])
  all
}

data Key { time: Int, value: Str }

// Html refuses data in `values`, since an animation could set a link. The attributes here are all
// literals of ours, none of them a link, and the values are escaped.
fn Film.element(self, head: Str, keys: [Key]) -> Html {
  var source = "<{head} dur='{@length}ms' repeatCount='indefinite' keyTimes='"
  times = keys.map(key => (F64(key.time) / F64(@length)).to_fixed(5).without_trailing_zeros())
  source.add("{times.join(";")}' values='")
  source.add_html_escaped(keys.map(key => key.value).join(";"))
  source.add("'/>")
  markup.any_html(source)
}

// Switches an attribute to its value for each shot, as that shot begins.
pub fn Film.cut(self, attribute: Literal, values: [Text]) -> Html {
  require values.size == @shots.size

  var keys = List<Key>()
  for index, value in values {
    if index == 0 or value != values[index - 1] {
      keys.push(Key { time: @shots[index].start, value })
    }
  }

  @element("animate attributeName='{attribute}' calcMode='discrete'", keys)
}

fn Film.gliding(self, head: Str, values: [Text]) -> Html {
  require values.size == @shots.size

  var keys: List<Key> = [Key { time: 0, value: values[0] }]
  for index in 1..values.size {
    if values[index] == values[index - 1] { continue }
    shot = @shots[index]
    keys.push(Key { time: shot.start, value: values[index - 1] })
    keys.push(Key { time: shot.start + shot.movement, value: values[index] })
  }

  keys.push(Key { time: @length, value: values[values.size - 1] })
  @element(head, keys)
}

// Like `cut`, but moves smoothly to each value.
pub fn Film.glide(self, attribute: Literal, values: [Text]) -> Html {
  @gliding("animate attributeName='{attribute}'", values)
}

pub type Transform = translate | rotate | scale

pub fn Film.transformed(self, transform: Transform, values: [Text], content: Html) -> Html {
  motion = @gliding("animateTransform attributeName='transform' type='{transform.name}'", values)
  at_rest = "{transform.name}({values[@still]})"
  "<g transform='{at_rest}'>{motion}{content}</g>\n"
}

pub fn Film.shown(self, is_shown: fn(Size) -> Bool, content: Html) -> Html {
  values = List.filled_by(@shots.size, shot => Text(if is_shown(shot) { "inline" } else { "none" }))
  at_rest: Literal = if is_shown(@still) { "inline" } else { "none" }
  "<g display='{at_rest}'>{@cut("display", values)}{content}</g>\n"
}
