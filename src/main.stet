import cli
import io
import system
import ./entries { Entrant }
import ./standings
import ./tournament { Field }

const roster: Str = embed "roster.txt"

// Plays the Noon Dune Championship. Each FORM enters more lizards, one on a line, as in
// "Gus: lean if leaned on; step closer; lift the hottest".
data Options {
  forms: List<cli.File>,
  no_roster: Bool,  // leave out the house lizards
}

Options is cli.Cli { forms as "FORM" }

type Failure { exit_code: u8, message: Text }

fn read_field(options: Options) -> Field {
  var field = List<Entrant>()
  if not options.no_roster {
    field = entries.parse(roster) catch e { panic("the house roster is wrong: {e.message}") }
  }

  for form in options.forms {
    text = io.read_text(form.path()) catch e { fail Failure { exit_code: 2, message: "{e}" } }
    entries.enter(edit field, text) catch e {
      fail Failure { exit_code: 1, message: "{form.text()}:{e.line_number}: {e.message}" }
    }
  }

  Field.of(field) else fail Failure { exit_code: 1, message: "it takes at least two lizards" }
}

fn run(options: Options) {
  played = tournament.play(read_field(options))
  io.with_stdout(add => add(standings.as_text(played))) catch e {
    fail Failure { exit_code: 3, message: "the standings weren't printed: {e}" }
  }
}

fn main() -> u8 {
  options = cli.read<Options>("noon-dune") catch e { return cli.report(e) }
  run(options) catch failure {
    return io.report(failure.exit_code, "noon-dune: {system.unquoted_line(failure.message)}")
  }

  0
}
