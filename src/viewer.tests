// Plays a saved page as a browser would, so that a test can ask what a reader sees, and where. It
// knows only the parts of SVG that the page uses, and nothing about the code that wrote it.
import html

// Pixels, from the top left of the page.
pub data Spot { x: F64, y: F64 }

pub fn Spot.is_at(self, x: F64, y: F64) -> Bool { (@x - x).abs() < 0.01 and (@y - y).abs() < 0.01 }

// Where an element's own origin and axes end up.
data Placing { origin: Spot, across: Spot, down: Spot }

const unmoved = Placing {
  origin: Spot { x: 0.0, y: 0.0 },
  across: Spot { x: 1.0, y: 0.0 },
  down: Spot { x: 0.0, y: 1.0 },
}

fn Placing.direction(self, x: F64, y: F64) -> Spot {
  Spot { x: x * @across.x + y * @down.x, y: x * @across.y + y * @down.y }
}

fn Placing.spot(self, x: F64, y: F64) -> Spot {
  offset = @direction(x, y)
  Spot { x: @origin.x + offset.x, y: @origin.y + offset.y }
}

const separators = ascii_set(" ,()MLQHVZahlmz")

// Returns the numbers in a path, a list of points or a transform's brackets.
pub fn numbers(text: Str) -> List<F64> {
  text.split_in(separators)
    .filter(word => not word.is_empty())
    .map(word => word.to_float() else panic("{word} isn't a number"))
}

fn Placing.transformed(self, transform: Str) -> Placing {
  var placing = self
  for step in transform.split(')') {
    (name, some(arguments)) = step.trim().cut('(') else continue
    match (name, numbers(arguments)) {
      ("translate", [x, y]) => placing.origin = placing.spot(x, y)
      ("scale", [x, y]) => placing = Placing {
        ..placing,
        across: placing.direction(x, 0.0),
        down: placing.direction(0.0, y),
      }
      ("rotate", [degrees]) => {
        (sin, cos) = (degrees.to_radians().sin(), degrees.to_radians().cos())
        placing = Placing {
          ..placing,
          across: placing.direction(cos, sin),
          down: placing.direction(-sin, cos),
        }
      }
      else => panic("can't apply {step}")
    }
  }

  placing
}

data Animation { attribute: Text, is_discrete: Bool, times: List<F64>, values: List<Text> }

fn Animation.new(tag: html.Tag) -> Animation {
  [attribute, times, values] = ["attributename", "keytimes", "values"].filter_map(
    name => tag.get(name)
  ) else panic("an animation is incomplete")
  Animation {
    attribute,
    is_discrete: tag.get("calcmode") == "discrete",
    times: numbers(times.replace(";", " ")),
    values: values.split(';').map(value => {
      if tag.get("type") is some(transform) { "{transform}({value})" } else { Text(value) }
    }),
  }
}

fn Animation.value_at(self, time: F64) -> Str {
  key = @times.partition_point(each => each <= time) - 1
  expect @is_discrete or @values[key] == @values[key + 1]  // All movement ends within its shot.
  @values[key]
}

data Element { tag: html.Tag, parent: Size, words: Text = "", animation: Animation? = none }

// With no time, this gives what's seen where nothing can move.
fn Element.get(self, name: Str, time: F64?) -> Str? {
  if time is some(now) and @animation is some(animation) and animation.attribute == name {
    return animation.value_at(now)
  }

  @tag.get(name)
}

// A piece of text or a shape that can be seen.
pub type Mark { element: read Element, time: F64?, placing: Placing }

pub fn Mark.get(self, name: Str) -> Str { @element.get(name, @time) else "" }
pub fn Mark.words(self) -> Str { @element.words }

// Whether it's this kind of element, with these attributes.
pub fn Mark.is_a(self, name: Str, attributes: [(Str, Str)] = []) -> Bool {
  @element.tag.name == name and attributes.all(((attribute, value)) => @get(attribute) == value)
}

// Where a point in the mark's own terms is on the page.
pub fn Mark.spot(self, x: F64 = 0.0, y: F64 = 0.0) -> Spot { @placing.spot(x, y) }

// Where a piece of text is anchored.
pub fn Mark.anchor(self) -> Spot { @spot(numbers(@get("x"))[0], numbers(@get("y"))[0]) }

// Where an attribute's pairs of numbers are on the page. They have to be absolute.
pub fn Mark.spots(self, attribute: Str) -> List<Spot> {
  numbers(@get(attribute)).chunks(2).map(pair => @spot(pair[0], pair[1]))
}

pub type Viewer { elements: List<Element> }

pub fn Viewer.new(svg: Str) -> Viewer {
  var elements = List<Element>(), open = 0
  for token in take html.tokens(svg) {
    match take token {
      :start(tag) if tag.name.starts_with("animate") => elements[open].animation = Animation(tag)
      :start(tag) if tag.name == "tspan" => {}
      :start(tag) => {
        is_open = not tag.is_self_closing
        elements.push(Element { tag, parent: open })
        if is_open { open = elements.size - 1 }
      }
      :end(name) => if name != "tspan" { open = elements[open].parent }
      :text(words) => if elements[open].tag.name == "text" { elements[open].words.add(words) }
      :comment(_) => {}
    }
  }

  Viewer { elements }
}

// Returns a time at the very end of each shot, as a fraction of the replay. A shot begins whenever
// anything is switched.
pub fn Viewer.shots(self) -> List<F64> {
  var cuts: List<F64> = [1.0]
  for element in @elements {
    if element.animation is some(animation) and animation.is_discrete {
      for time in animation.times[1..] { cuts.push_unique(time) }
    }
  }

  cuts.sorted_by(time => time).map(time => time - 0.000001)
}

// Returns all that's seen at a time, from the back to the front.
pub fn Viewer.seen_at(self, time: F64?) -> List<Mark> {
  var marks = List<Mark>(), placings: List<Placing?> = [unmoved]
  for element in @elements[1..] {
    placing = placings[element.parent].map(
      outer => outer.transformed(element.get("transform", time) else "")
    )
    if placing is some(shown)
        and element.get("display", time) != "none"
        and not shown.across.is_at(0.0, 0.0) {
      placings.push(shown)
      if element.tag.name != "g" { marks.push(Mark { element, time, placing: shown }) }
    } else {
      placings.push(none)
    }
  }

  marks
}

// Returns the only one of these marks that passes a test.
pub fn the_one(marks: [Mark], is_wanted: fn(Mark) -> Bool) -> Mark {
  found = marks.filter(is_wanted)
  expect found.size == 1
  found[0]
}

// Returns the rectangle around the photograph.
pub fn picture_edge(marks: [Mark]) -> Mark {
  the_one(marks, mark => mark.is_a("rect", [("fill", "none")]))
}

// Returns the middle of the crest, which is halfway across the photograph and 42 units down.
pub fn crest(marks: [Mark]) -> Spot {
  edge = picture_edge(marks)
  edge.spot(numbers(edge.get("width"))[0] / 2.0, 42.0 * 6.0)
}

// Returns where a spot is on the dune, in its own units east and north of the crest's middle.
pub fn Spot.on_dune(self, crest: Spot) -> (F64, F64) {
  ((@x - crest.x) / 6.0, (crest.y - @y) / 6.0)
}
