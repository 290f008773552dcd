// Reads entry forms, which have a line such as "Gus: step closer unless shaded; swap diagonals" for
// each lizard. README.md describes the language.
import unicode
import ./balance { Foot }
import ./rule {
  Action, Clause, Condition, Flag, FootCount, Footwork, Measure, Motion, Question, Rule,
}

// `wording` is the rule as it was entered, in lower case and with its spacing tidied.
pub data Entrant { name: Text, wording: Text, rule: Rule }

// Returns the wording of each clause of the rule, in order. No clause can have a semicolon in it.
pub fn Entrant.clause_wordings(self) -> List<Text> {
  @wording.split_text("; ").map(words => Text(words))
}

pub data BadEntry { line_number: Int, message: Text }

type Mistake { message: Text }

fn parse_number(text: Str) -> F64 {
  is_plain = text.bytes.all(byte => byte.is_digit() or byte == '.')
  if is_plain and text.to_float() is some(number) { return number }
  fail Mistake { message: "expected a number such as 41.5, but found '{text}'" }
}

fn parse_question(text: Str) -> Question {
  if Flag.all.first_where(flag => flag.words == text) is some(flag) { return :flag(flag) }
  for measure in Measure.all {
    if text.strip_prefix("{measure.words} above ") is some(limit) {
      return :above(measure, parse_number(limit))
    }

    if text.strip_prefix("{measure.words} below ") is some(limit) {
      return :below(measure, parse_number(limit))
    }
  }

  flags = Flag.all.map(flag => flag.words).join(", ")
  measures = Measure.all.map(measure => measure.words).join(", ")
  fail Mistake {
    message: "a lizard can't sense '{text}'. Try {flags}, or one of these with 'above N' or 'below N': {measures}",
  }
}

fn parse_condition(text: Str) -> Condition {
  Condition {
    question: parse_question(text.trim_prefix("not ")),
    is_negated: text.starts_with("not "),
  }
}

fn parse_lift(feet: Str) -> Footwork {
  if feet == "the hottest" { return :lift_hottest(none) }
  if feet.strip_prefix("the hottest ") is some(digits) {
    if digits.to_int() is some(number) and FootCount.of(number) is some(count) {
      return :lift_hottest(count)
    }

    fail Mistake { message: "expected from 1 to 4 feet, but found '{digits}'" }
  }

  var planted = balance.all_planted
  for label in feet.split_text(" and ") {
    foot = Foot.all.first_where(foot => foot.label == label) else {
      labels = Foot.all.map(foot => foot.label).join(", ")
      fail Mistake { message: "a lizard can't lift '{label}'. Try the hottest, {labels}" }
    }

    planted[Int(foot)] = false
  }

  :stand_on(planted)
}

fn parse_action(text: Str) -> Action {
  straightened = text.replace("’", "'")
  if Motion.all.first_where(motion => motion.words == straightened) is some(motion) {
    return :motion(motion)
  }

  if text.strip_prefix("lift ") is some(feet) { return :footwork(parse_lift(feet)) }
  match text {
    "lean back" => :motion(:lean)
    "swap diagonals" => :footwork(:swap_diagonals)
    "plant all" => :footwork(:stand_on(balance.all_planted))
    "hold" => :footwork(:hold)
    else => {
      motions = Motion.all.map(motion => motion.words).join(", ")
      fail Mistake {
        message: "a lizard can't '{text}'. Try {motions}, swap diagonals, lift the hottest, plant all or hold",
      }
    }
  }
}

fn parse_clause(text: Str) -> Clause {
  for keyword in ["if", "unless"] {
    (before, some(conditions)) = text.cut_text(" {keyword} ") else continue
    action = if keyword == "if" { before.trim_suffix(" only") } else { before }
    return Clause {
      action: parse_action(action),
      conditions: conditions.split_text(" and ").map(condition => parse_condition(condition)),
      is_unless: keyword == "unless",
    }
  }

  Clause { action: parse_action(text) }
}

fn tidy(text: Str) -> Text { unicode.words(text).join(" ") }

fn parse_entrant(line: Str) -> Entrant {
  (before, some(after)) = line.cut(':')
    else fail Mistake { message: "expected a name, a colon and a rule" }

  name = tidy(before)
  if unicode.display_width(name) == 0 { fail Mistake { message: "the lizard has no name" } }
  if name.char_list().any(c => c.is_unsafe_to_print()) {
    fail Mistake { message: "the name has a character that can't be printed" }
  }

  clauses = after.split(';').map(clause => tidy(clause.lower_ascii())).filter(c => not c.is_empty())
  if clauses.is_empty() { fail Mistake { message: "{name} has no rule" } }
  Entrant {
    name,
    wording: clauses.join("; "),
    rule: Rule { clauses: clauses.map(clause => parse_clause(clause)) },
  }
}

fn is_line_end(c: Char) -> Bool { c is '\n'..='\r' | '\u{85}' | '\u{2028}' | '\u{2029}' }

// Returns each line with its number, leaving out blank lines and those that begin with #.
fn entry_lines(form: Str) -> List<(Int, Text)> {
  var lines = List<(Int, Text)>()
  text = form.replace("\r\n", "\n")
  for index, raw_line in unicode.split_where(text, c => is_line_end(c)) {
    // Where forms were joined, any line may begin with a byte-order mark.
    line = unicode.trim_where(raw_line, c => c.is_space() or c == '\u{feff}')
    if not line.is_empty() and not line.starts_with("#") { lines.push((index + 1, line)) }
  }

  lines
}

// Whether any line enters a lizard, whatever is wrong with the others.
pub fn has_entry(text: Str) -> Bool {
  entry_lines(text).any(((_, line)) => {
    _ = parse_entrant(line) catch _ { return false }
    true
  })
}

// Adds the form's lizards to the field.
pub fn enter(edit field: List<Entrant>, form: Str) {
  var taken = Set.of(field.map(entrant => unicode.name_key(entrant.name)))
  for (line_number, line) in entry_lines(form) {
    entrant = parse_entrant(line) catch e { fail BadEntry { line_number, message: e.message } }
    key = unicode.name_key(entrant.name)
    if taken.has(key) {
      fail BadEntry { line_number, message: "{entrant.name} is already entered" }
    }

    taken.add(key)
    field.push(entrant)
  }
}

// Returns the position of the lizard that an entry with this name would clash with.
pub fn find(field: [Entrant], name: Str) -> Size? {
  key = unicode.name_key(tidy(name))
  field.find_where(entrant => unicode.name_key(entrant.name) == key)
}

pub fn parse(form: Str) -> List<Entrant> {
  var field = List<Entrant>()
  enter(edit field, form)
  field
}
