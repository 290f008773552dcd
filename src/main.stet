import cli
import io
import system
import ./debrief
import ./entries { Entrant }
import ./page
import ./sand { Side }
import ./standings
import ./tournament { Field, View }

const roster: Str = embed "roster.txt"
const default_page: Literal = "sports-page.svg"

// Plays the Noon Dune Championship, prints the standings and saves the sports page.
// Each FORM enters more lizards, one on a line, as in
// "Gus: lean if leaned on; step closer; lift the hottest".
data Options {
  forms: List<cli.File>,
  out: cli.File?,   // where to save the page (default: sports-page.svg)
  no_roster: Bool,  // leave out the house lizards
  follow: Text?,    // replay this lizard's closest match, and say what each of its clauses did
  against: Text?,   // follow it only against this rival
  side: Side?,      // follow it only on this side of the crest
} where follow is not none or against is none and side is none, "--against and --side need --follow"

Options is cli.Cli {
  forms as "FORM",
  out as "-o --out",
  follow as "--follow NAME",
  against as "--against NAME",
  side as "--side SIDE"
}

type Failure { exit_code: u8, message: Text }

fn read_field(options: Options) -> Field {
  var field = List<Entrant>()
  if not options.no_roster {
    field = entries.parse(roster) catch e { panic("the house roster is wrong: {e.message}") }
  }

  for form in options.forms {
    text = io.read_text(form.path()) catch e { fail Failure { exit_code: 2, message: "{e}" } }
    size_before = field.size
    entries.enter(edit field, text) catch e {
      fail Failure { exit_code: 1, message: "{form.text()}:{e.line_number}: {e.message}" }
    }

    if field.size == size_before {
      name = system.unquoted_line(form.text())
      Log.line("noon-dune: {name} enters no lizard; lines that begin with # are skipped")
    }
  }

  Field.of(field) else fail Failure { exit_code: 1, message: "it takes at least two lizards" }
}

fn find_lizard(field: [Entrant], name: Str) -> Size {
  entries.find(field, name)
    else fail Failure { exit_code: 2, message: "no lizard named \"{name}\" is in the field" }
}

fn read_view(options: Options, field: [Entrant]) -> View? {
  entrant = find_lizard(field, try options.follow)
  rival = options.against.map(name => find_lizard(field, name))
  if rival == entrant {
    fail Failure { exit_code: 2, message: "{field[entrant].name} has no match against itself" }
  }

  View { entrant, rival, side: options.side }
}

fn Options.page_name(self) -> Str { @out?.text() else default_page }

// Whether `io.save_or_print` would replace the file at a path. It adds to the file instead if the
// path names a standard stream. Comparing files can't tell, since `-o log >> log` replaces the log
// and `-o /dev/stdout >> log` doesn't.
fn would_replace(path: Path) -> Bool {
  is_stream = path.display() is "/dev/stdout" | "/dev/fd/1"
    or Disk.open(:path(path), :to_stream, :default) is :ok(_)
  not is_stream
}

const page_opening = "<svg"

fn is_empty_or_a_page(path: Path) -> Bool {
  opening = io.open(path).reader(max_bytes: page_opening.size).read_all()
  opening.is_empty() or opening == page_opening.bytes
}

// The whole rule for where the page may be written. Returns the name of the file that it would
// spoil, or none if it can go ahead.
fn protected_file(options: Options, path: Path) -> Str? {
  // A form that's given is protected under any of its names, whatever is in it.
  for form in options.forms {
    if io.is_same_file(form.path(), path) { return form.text() }
  }

  // A new file, a pipe or a device has nothing to lose, and reading a pipe would wait for a writer.
  stat = io.stat(path) else return none
  if stat.kind is not :file { return none }

  // Only an empty file or an old page may be replaced.
  if not is_empty_or_a_page(path) and would_replace(path) { return options.page_name() }

  // A file with a lizard in it is a form too, even if it begins as a page or would be added to.
  if entries.has_entry(io.read(path).utf8_lossy()) { return options.page_name() }
  none
}

// Once the page has gone to standard output, under any name, nothing else can be printed there.
type Destination = standard_output | elsewhere

fn save_page(options: Options, svg: Str) -> Destination {
  path: Path = options.out?.path() else "{default_page}"
  if protected_file(options, path) is some(name) {
    fail Failure { exit_code: 2, message: "the page would overwrite {name}" }
  }

  // This has to be asked first, since saving puts a new file under the name.
  destination: Destination = if io.is_same_file(path, "/dev/stdout") {
    :standard_output
  } else {
    :elsewhere
  }

  io.save_or_print(path, add => add(svg))
  destination
}

fn run(options: Options) {
  field = read_field(options)
  view = read_view(options, field)
  var played = tournament.play(field)
  if view is some(chosen) { played.follow(chosen) }

  destination = save_page(options, page.render(played)) catch io.Error(e) {
    fail Failure { exit_code: 3, message: "the page wasn't saved: {e}" }
  }

  tables = standings.as_text(played) + debrief.as_text(played)
  if destination is :standard_output {
    io.print_error(tables.trim_end())
    return
  }

  summary = "{tables}\nOpen {options.page_name()} in a browser for the replay.\n"
  io.with_stdout(add => add(summary)) catch e {
    fail Failure { exit_code: 3, message: "the standings weren't printed: {e}" }
  }
}

fn main() -> u8 {
  options = cli.read<Options>("noon-dune") catch e { return cli.report(e) }
  run(options) catch failure {
    return io.report(failure.exit_code, "noon-dune: {system.unquoted_line(failure.message)}")
  }

  0
}
