fn complaint(form: Str) -> Text {
  _ = parse(form) catch e { return "{e.line_number}: {e.message}" }
  "accepted"
}

test "a form with comments, odd spacing and capitals" {
  field = parse(
    "\u{feff}# Mine\r\n\r\n  Señor   Toes :LEAN  unless not Shaded and heat above 41.5;hold;\r\n"
  )
  conditions: List<Condition> = [
    Condition { question: :flag(:shaded), is_negated: true },
    Condition { question: :above(:heat, 41.5) },
  ]
  expect field == [
    Entrant {
      name: "Señor Toes",
      wording: "lean unless not shaded and heat above 41.5; hold",
      rule: Rule {
        clauses: [
          Clause { action: :motion(:lean), conditions, is_unless: true },
          Clause { action: :footwork(:hold) },
        ],
      },
    },
  ]
}

test "a comment ends with its line, even at a lone carriage return" {
  expect parse("# Mine\rGus: hold\r").map(entrant => entrant.name) == ["Gus"]
}

test "a comment is still one after a byte-order mark, where two forms were joined" {
  expect parse("\u{feff}Gus: hold\n\u{feff}# Ida: lean\n").map(entrant => entrant.name) == ["Gus"]
}

// Unicode has these seven line ends, and CR LF.
table LineEnd         | text: Str {
  line_feed           | "\n"
  carriage_return     | "\r"
  both                | "\r\n"
  vertical_tab        | "\u{b}"
  form_feed           | "\u{c}"
  next_line           | "\u{85}"
  line_separator      | "\u{2028}"
  paragraph_separator | "\u{2029}"
}

type LineKind = lizard | comment | blank

// Any line can be the first of a file that was joined on, and so begin with a byte-order mark.
data SavedLine { kind: LineKind, has_mark: Bool, end: LineEnd }

test "however a form was saved or joined up, it enters its own lizards, and its lines keep count" (
  lines: List<SavedLine>,
) {
  var form = "", names = List<Text>()
  for index, line in lines {
    words = match line.kind {
      :lizard => "L{index}: hold"
      :comment => "# L{index}: hold"
      :blank => " "
    }

    form.add("{if line.has_mark { "\u{feff}" } else { "" }}{words}{line.end.text}")
    if line.kind is :lizard { names.push("L{index}") }
  }

  expect parse(form).map(entrant => entrant.name) == names
  expect has_entry(form) == not names.is_empty()
  expect complaint("{form}oops") == "{lines.size + 1}: expected a name, a colon and a rule"
}

test "every action" {
  motion = each(Motion.all)
  expect parse_action(motion.words) == :motion(motion)
  expect parse_action("swap diagonals") == :footwork(:swap_diagonals)
  expect parse_action("lift the hottest") == :footwork(:lift_hottest(none))
  expect parse_action("lift the hottest 4") == :footwork(:lift_hottest(4))
  expect parse_action("plant all") == :footwork(:stand_on([true, true, true, true]))
  expect parse_action("lift far back and near front")
    == :footwork(:stand_on([true, false, true, false]))
}

test "every question" {
  flag = each(Flag.all)
  expect parse_question(flag.words) == :flag(flag)
  measure = each(Measure.all)
  expect parse_question("{measure.words} above 2") == :above(measure, 2.0)
  expect parse_question("{measure.words} below 0.5") == :below(measure, 0.5)
}

// The two tests above take their words from the tables, so they'd pass if two were swapped.
test "each word means what README.md says" {
  motions = ["lean", "step closer", "step aside", "stay"].map(words => parse_action(words))
  expect motions == [:motion(:lean), :motion(:step_closer), :motion(:step_aside), :motion(:stay)]
  expect parse_action("hold") == :footwork(:hold)

  feet = ["far front", "near front", "near back", "far back"]
  for index, foot in [Foot.far_front, :near_front, :near_back, :far_back] {
    var planted = balance.all_planted
    planted[Int(foot)] = false
    expect parse_action("lift {feet[index]}") == :footwork(:stand_on(planted))
  }

  flags = ["touching", "leaning", "leaned on", "shaded", "rival down"]
  for index, flag in [Flag.touching, :leaning, :leaned_on, :shaded, :rival_down] {
    expect parse_question(flags[index]) == :flag(flag)
  }

  measures = ["heat", "held", "gap", "sun", "falls", "rival falls", "rival lifts"]
  for index, measure in [Measure.heat, :held, :gap, :sun, :falls, :rival_falls, :rival_lifts] {
    expect parse_question("{measures[index]} above 1") == :above(measure, 1.0)
  }
}

test "the other's shade has a straight or a curly apostrophe, and keeps it" {
  words = each("stand in the other's shade", "stand in the other’s shade")
  entrant = parse("A: {words}")[0]
  expect entrant.rule.clauses == [Clause { action: :motion(:stand_in_shade) }]
  expect entrant.wording == words
}

test "an unknown action is quoted as it was entered, with a list of those that are known" {
  words = each("stand in the others shade", "stand in the rival’s shade")
  expect complaint("A: {words}")
    == "1: a lizard can't '{words}'. Try lean, step closer, step aside, stay, stand in the other's shade, swap diagonals, lift the hottest, plant all or hold"
}

test "`lean back` is `lean`, with or without conditions" {
  conditions = each("", " if leaned on", " unless shaded and gap above 0")
  expect parse_clause("lean back{conditions}") == parse_clause("lean{conditions}")
}

const footwork_words: List<Text> = [
  "swap diagonals",
  "lift the hottest",
  "lift the hottest 2",
  "lift near front and far back",
  "plant all",
  "hold",
]

test "`only if` is `if` after any action, and `only unless` is refused" {
  actions = Motion.all.map(motion => Text(motion.words)) + ["lean back"] + footwork_words
  action = actions[each(0..actions.size)]
  conditions = each("leaned on", "not shaded and heat above 41.5")
  expect parse_clause("{action} only if {conditions}") == parse_clause("{action} if {conditions}")
  expect complaint("A: {action} only unless {conditions}").starts_with("1: ")
}

test "`only` and `back` mean nothing anywhere else" {
  (clause, words) = each(
    ("lean only unless shaded", "'lean only'"),
    ("lean only", "'lean only'"),
    ("lean only if", "'lean only if'"),
    ("only if shaded", "'only'"),
    ("lean only only if shaded", "'lean only'"),
    ("leanonly if shaded", "'leanonly'"),
    ("lean if shaded only if touching", "sense 'shaded only if touching'"),
    ("lean back back", "'lean back back'"),
    ("stay back", "'stay back'"),
  )
  expect complaint("A: {clause}").starts_with("1: a lizard can't {words}.")
}

test "the brief's phrases keep their wording" {
  expect parse("A: Lean  Back ONLY\tif leaned on;hold")[0].clause_wordings()
    == ["lean back only if leaned on", "hold"]
}

test "a rule can't ask about the rival's toes" {
  expect complaint("A: lean if rival heat above 40")
    .starts_with("1: a lizard can't sense 'rival heat above 40'. Try touching, ")
}

test "each mistake is named, with its line" {
  expect complaint("\n# x\nswap diagonals") == "3: expected a name, a colon and a rule"
  expect complaint(each(": hold", "\u{200b}: hold")) == "1: the lizard has no name"
  expect complaint("A\u{1b}: hold") == "1: the name has a character that can't be printed"
  expect complaint("A: ;") == "1: A has no rule"
  expect complaint("Ann: hold\nANN: lean") == "2: ANN is already entered"
  expect complaint("A: fly").starts_with("1: a lizard can't 'fly'. Try lean, ")
  expect complaint("A: lean if").starts_with("1: a lizard can't 'lean if'.")
  expect complaint("A: lift tail").starts_with("1: a lizard can't lift 'tail'.")
  count = each("0", "5", "99999999999999999999")
  expect complaint("A: lift the hottest {count}")
    == "1: expected from 1 to 4 feet, but found '{count}'"
  number = each("nan", "-1", "1.2.3", ".")
  expect complaint("A: hold if heat above {number}")
    == "1: expected a number such as 41.5, but found '{number}'"
}

test "a damaged form is accepted or refused, and what's accepted reads back" (
  at: u8,
  with_text: Text,
) {
  form =
    "A: lean if not leaned on and sun below 80; lift the hottest 2; lift far back unless shaded"
  cut = Int(at) % form.size
  field = parse("{form[..cut]}{with_text}{form[cut + 1..]}") catch _ { return }
  for entrant in field {
    expect parse("{entrant.name}: {entrant.wording}") == [entrant]
    expect entrant.clause_wordings().map(words => parse_clause(words)) == entrant.rule.clauses
  }
}
