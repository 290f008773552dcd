import markup
import ./entries
import ./viewer { Mark, Viewer }

const table_width = 1120

fn field_named(names: [Text]) -> Tournament {
  tournament.play(entries.parse(names.map(name => "{name}: hold").join("\n")))
}

fn viewer_of(table: Column) -> Viewer { Viewer("<svg>{Html.join(table.parts).text()}</svg>") }

test "a long name runs on to further lines above its column" {
  names = List.filled_by(8, index => "L{index}") + ["Sir Reginald Featherstonehaugh the Third"]
  shown = viewer_of(results(field_named(names), table_width))
  headings = shown.seen_at(none)
    .filter(mark => mark.is_a("text", [("font-size", "13"), ("text-anchor", "middle")]))
  expect headings[8..].map(mark => mark.words())
    == ["Sir Reginald", "Featherstonehaugh", "the Third"]
}
