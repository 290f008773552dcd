// These tests run the real main on a simulated machine.
import server/scenarios { CommandResult, read_file, read_file_bytes, run_command, write_file }
import ./cases
import ./samples { leaner, play_form }

const duel = "Rock: plant all\nDancer: swap diagonals\n"

fn with_tool(scene: fn()) {
  scenarios.run(main, autostart: false, files: [("duel", duel)], scene)
}

fn refusal(exit_code: Int, message: Str) -> CommandResult {
  CommandResult { exit_code, stderr: "noon-dune: {message}\n" }
}

fn warning(form: Str) -> Text {
  "noon-dune: {form} enters no lizard; lines that begin with # are skipped\n"
}

test "each of the owner's examples prints just what it gives, and changes no file but the page"
    with scenarios {
  example = cases.all[each(0..cases.all.size)]
  files = example.other_files + [("mine.txt", example.form)]
  with_tool(() => {
    for (name, contents) in files { write_file(name, contents) }
    expect run_command(example.arguments) == CommandResult {
      exit_code: example.exit_code,
      stdout: example.stdout,
      stderr: example.stderr,
    }

    is_saved = example.exit_code == 0
    expect (read_file(example.page) is some(svg) and svg.ends_with("</svg>\n")) == is_saved
    for (name, contents) in files {
      if not (is_saved and name == example.page) { expect read_file(name) == contents }
    }
  })
}

// Entering lizards

test "the house roster plays, with any lizards that are entered" with scenarios {
  with_tool(() => {
    house = run_command("")
    expect house.exit_code == 0 and house.stdout.contains("Brutus")
    open = run_command("duel").stdout
    expect open.contains("Brutus") and open.contains("Dancer")
    expect open.lines().size == house.stdout.lines().size + 2
  })
}

// The roster is chosen for a good replay, which a change to the sand or the toes could spoil.
test "the house roster's closest match is won by a betrayal" {
  played = play_form(roster)
  expect played.replayed_name(:west) == "Trusting Tom" and played.replayed_name(:east) == "Brutus"
  expect played.replayed.winner is some(:east) and played.replayed.east.betrayals == 1
}

test "a field of one's own" with scenarios {
  with_tool(() => {
    rows = run_command("--no-roster duel").stdout.lines().map(line => line.words().list().join(" "))
    expect rows[3..] == ["", "Open sports-page.svg in a browser for the replay."]
    expect rows[1].starts_with("1 Dancer 2 2 0 0 4 +") and rows[2].starts_with("2 Rock 2 0 0 2 0 -")
  })
}

test "a form whose only lizard is taken for a comment is warned of" with scenarios {
  with_tool(() => {
    write_file("fan.txt", "#1 Fan: swap diagonals\n")
    expect run_command("fan.txt") == CommandResult { ..run_command(""), stderr: warning("fan.txt") }
  })
}

type FormLine = blank | spaces | comment | indented_comment | entry
type Form = List<FormLine> where it.size <= 3
type Forms = List<Form> where it.size <= 3

test "each form either enters a lizard or is warned of, and a warning changes nothing else" (
  forms: Forms,
) with scenarios {
  with_tool(() => {
    var all = "", entering = "", warnings = ""
    for index, form in forms {
      name = "form{index}"
      lines = List.filled_by(form.size, at => match form[at] {
        :blank => Text("")
        :spaces => Text("\u{feff} \t\r")
        :comment => "#{at} Fan: hold"
        :indented_comment => "  # Fan {at}: hold"
        :entry => "Fan #{index}.{at}: hold"
      })

      write_file(name, lines.join("\n"))
      all.add(" {name}")
      if form.has(:entry) { entering.add(" {name}") } else { warnings.add(warning(name)) }
    }

    without = run_command("--no-roster{entering}")
    page_without = read_file("sports-page.svg")
    expect not without.stderr.contains("enters no lizard")
    expect run_command("--no-roster{all}")
      == CommandResult { ..without, stderr: "{warnings}{without.stderr}" }
    expect read_file("sports-page.svg") == page_without
  })
}

test "a field that can't play is refused" with scenarios {
  with_tool(() => {
    expect run_command("--no-roster") == refusal(1, "it takes at least two lizards")
    expect run_command("duel duel") == refusal(1, "duel:1: Rock is already entered")
    expect run_command("x") == refusal(2, "\"x\": no such file or folder")
    write_file("bad", "# mine\nGus swaps diagonals")
    expect run_command("bad") == refusal(1, "bad:2: expected a name, a colon and a rule")
  })
}

test "`only unless` is refused, with its line" with scenarios {
  with_tool(() => {
    write_file("mine.txt", "Gus: lean only unless shaded; swap diagonals\n")
    refused = run_command("mine.txt")
    expect refused.exit_code == 1 and refused.stdout == "" and refused.stderr.contains("mine.txt:1")
  })
}

test "the complaint about an unknown action offers the other's shade" with scenarios {
  with_tool(() => {
    write_file("mine.txt", "Gus: find some shade; swap diagonals\n")
    refused = run_command("mine.txt")
    expect refused.exit_code == 1 and refused.stdout == ""
    expect refused.stderr.contains("stand in the other's shade")
  })
}

// Saving the page. test/outputs.py tries real links, pipes and standard streams.

test "the page is saved where it's asked for, but never over a form" with scenarios {
  with_tool(() => {
    saved = run_command("--no-roster duel -o mine.svg")
    expect saved.exit_code == 0 and saved.stdout.contains("Open mine.svg in a browser")
    expect read_file("sports-page.svg") is none
    expect run_command("--no-roster duel").exit_code == 0
    expect read_file("sports-page.svg") is some(svg) and svg.starts_with("<svg")
    expect read_file("sports-page.svg") == read_file("mine.svg")
    expect run_command("--no-roster duel -o ./duel") == refusal(2, "the page would overwrite duel")
    expect read_file("duel") == duel
    expect run_command("--no-roster duel -o nowhere/page.svg").exit_code == 3
  })
}

test "what's saved and printed is the championship of every form, in place of any old page"
    with scenarios {
  with_tool(() => {
    late = "Leaner: {leaner}"
    write_file("late", late)
    played = play_form("{duel}{late}")

    // A page prints rules and a sample entry, but that doesn't make it a form.
    old_page = each("", "<svg>yesterday's news", page.render(play_form(duel)))
    write_file("sports-page.svg", old_page)
    expect run_command("--no-roster duel late").stdout.starts_with(standings.as_text(played))
    expect read_file("sports-page.svg") == page.render(played)
  })
}

test "no form is overwritten, even one that has the page's usual name" with scenarios {
  with_tool(() => {
    (form, warned) = each(("Gus: hold", Text("")), ("# Nobody yet", warning("sports-page.svg")))
    write_file("sports-page.svg", form)
    forms = each("duel sports-page.svg", "sports-page.svg duel")
    refused = refusal(2, "the page would overwrite sports-page.svg")
    expect run_command("--no-roster {forms}")
      == CommandResult { ..refused, stderr: "{warned}{refused.stderr}" }
    expect read_file("sports-page.svg") == form
  })
}

test "a form that's mistaken for the page's name isn't overwritten" with scenarios {
  with_tool(() => {
    expect run_command("-o duel") == refusal(2, "the page would overwrite duel")
    expect read_file("duel") == duel
  })
}

test "nor is one that has a mistake in it, or is in UTF-16" with scenarios {
  form = each(
    concat(["Gus: stand in the others shade\n"]),
    concat(["# Gus: swap diagonals\n"]),
    concat([[0xff, 0xfe], "Gus: hold\n".bytes.flat_map(byte => concat([[byte, 0]]))]),
  )
  (arguments, name) = each(("-o mine.txt", "mine.txt"), ("", "sports-page.svg"))
  with_tool(() => {
    write_file(name, form)
    expect run_command(arguments) == refusal(2, "the page would overwrite {name}")
    expect read_file_bytes(name) == form
  })
}

test "however the command is run, a file that has a lizard in it is left as it was" with scenarios {
  name = each("mine", "sports-page.svg")
  form = each(
    "Gus: hold".bytes,
    "\u{feff}# Mine\r\n\r\nGus: lean if touching; swap diagonals\r\n".bytes,
    "Ida: fly\nGus: hold\n".bytes,
    concat(["# Se", [0xf1], "or's, in Latin-1\nGus: hold\n"]),
  )
  arguments = each("", "{name}", "-o {name}", "--no-roster -o {name} duel", "{name} -o ./{name}")
  with_tool(() => {
    write_file(name, form)
    _ = run_command(arguments)
    expect read_file_bytes(name) == form
  })
}

type Opening = nothing | page | near_miss(u8)

const near_misses: List<Text> = [
  "<sv",
  " <svg",
  "\n<svg",
  "\u{feff}<svg",
  "<SVG",
  "<?xml?><svg",
  "\n",
]

test "whatever a file holds, it's replaced only if it's empty or a page" (
  opening: Opening,
  rest: List<u8>,
  has_lizard: Bool,
  has_usual_name: Bool,
) with scenarios {
  start = match opening {
    :nothing => ""
    :page => "<svg"
    :near_miss(pick) => near_misses[Int(pick) % near_misses.size]
  }

  contents = concat([start, rest, if has_lizard { "\nGus: hold" } else { "" }])
  (option, name) = if has_usual_name { ("", "sports-page.svg") } else { ("-o mine", "mine") }
  with_tool(() => {
    write_file(name, contents)
    outcome = run_command("--no-roster duel {option}")
    if contents.is_empty() or contents.starts_with("<svg") and not has_lizard {
      expect outcome.exit_code == 0
      expect read_file(name) is some(svg) and svg.contains("Dancer")
    } else {
      expect outcome == refusal(2, "the page would overwrite {name}")
      expect read_file_bytes(name) == contents
    }
  })
}

test "a run that's refused leaves the old page" with scenarios {
  with_tool(() => {
    write_file("sports-page.svg", "<svg>yesterday's news")
    write_file("impostor", "BRUTUS: hold")
    write_file("hermit", "Gus: hold")
    expect run_command("impostor") == refusal(1, "impostor:1: BRUTUS is already entered")
    expect run_command("--no-roster hermit") == refusal(1, "it takes at least two lizards")
    expect run_command("--no-such-option").exit_code == 2
    expect read_file("sports-page.svg") == "<svg>yesterday's news"
  })
}

// Following a lizard

test "the page follows the lizard that's named, whatever the case and spacing" with scenarios {
  (arguments, view) = each(
    ("--follow 'trusting  TOM'", View { entrant: 4 }),
    ("--follow ' rock\u{a0}' --side west", View { entrant: 8, side: Side.west }),
    (
      "--against DANCER --side east --follow brutus",
      View { entrant: 7, rival: 9, side: Side.east },
    ),
  )
  with_tool(() => {
    whole = play_form("{roster}{duel}")
    expect run_command("duel {arguments}").stdout.starts_with(standings.as_text(whole))
    expect read_file("sports-page.svg") == page.render(samples.following(whole, view))
  })
}

test "a view with no match in it is refused, and nothing is saved" with scenarios {
  (arguments, complaint) = each(
    ("--follow Gus", "no lizard named \"Gus\" is in the field"),
    ("--follow ''", "no lizard named \"\" is in the field"),
    (
      "--follow Brutus --against 'trusting  tim'",
      "no lizard named \"trusting  tim\" is in the field",
    ),
    ("--no-roster duel --follow Brutus", "no lizard named \"Brutus\" is in the field"),
    ("--follow Brutus --against BRUTUS", "Brutus has no match against itself"),
    ("--follow Brutus --side north", "--side"),
    ("--side west", "--against and --side need --follow"),
    ("--against Brutus", "--against and --side need --follow"),
  )
  with_tool(() => {
    refused = run_command(arguments)
    expect refused.exit_code == 2 and refused.stdout == "" and refused.stderr.contains(complaint)
    expect read_file("sports-page.svg") is none
  })
}
