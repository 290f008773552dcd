import ./page
import ./samples { hottest_of }
import ./viewer { Mark, Viewer, numbers, the_one }

// Reads the chart as a reader would, by its own grid and labels.
data Scale { left: F64, right: F64, minutes: Int, bottom: F64, top: F64 }

fn Scale.x(self, minute: Int) -> F64 { @left + (@right - @left) * F64(minute) / F64(@minutes) }
fn Scale.y(self, heat: Int) -> F64 { @bottom + (@top - @bottom) * F64(heat - 3000) / 1500.0 }

// The chart is drawn to whole pixels, and so are the lines that the scale is read from.
fn is_near(a: F64, b: F64) -> Bool { (a - b).abs() < 1.5 }

fn labeled(marks: [Mark], words: Str) -> Mark {
  the_one(marks, mark => mark.is_a("text", [("font-size", "13")]) and mark.words() == words)
}

fn curve(marks: [Mark], color: Str) -> List<viewer.Spot> {
  the_one(marks, mark => mark.is_a("polyline", [("stroke", color)])).spots("points")
}

fn Scale.new(marks: [Mark], minutes: Int) -> Scale {
  grid = marks.filter(mark => mark.is_a("path", [("opacity", ".25")]))
  heights = grid.map(line => line.spot(0.0, numbers(line.get("d"))[1]).y)
  scale = Scale {
    left: labeled(marks, "0′").anchor().x,
    right: curve(marks, red)[minutes].x,
    minutes,
    bottom: heights[0],
    top: heights[3],
  }

  for line, degrees in [30, 35, 40, 45] {
    expect is_near(heights[line], scale.y(degrees * 100))
    expect labeled(marks, "{degrees}°").anchor().y == heights[line] + 4.0
  }

  for minute in 0..=minutes by 10 {
    expect is_near(labeled(marks, "{minute}′").anchor().x, scale.x(minute))
  }

  scale
}

test "each curve is the hottest toe of the lizard that the title gives its color" {
  (ann, bob) = each(samples.pictured)
  played = samples.duel(ann, bob)
  shown = Viewer(page.render(played))
  marks = shown.seen_at(none)
  scale = Scale(marks, played.replayed.minutes)
  legend = ": {samples.name_on(played, :west)} in red, {samples.name_on(played, :east)} in black"
  expect marks.any(mark => mark.words().ends_with(legend))
  for side in Side.all {
    spots = curve(marks, if side is :west { red } else { ink })
    expect spots.size == played.replay.size
    for minute, spot in spots {
      expect is_near(spot.x, scale.x(minute))
      expect is_near(spot.y, scale.y(hottest_of(played.replay[minute].lizard(side))))
    }
  }
}

test "the cursor follows the replay, and a dashed line marks a fatal betrayal" {
  (ann, bob) = each(samples.pictured)
  played = samples.duel(ann, bob)
  shown = Viewer(page.render(played))
  for shot, time in shown.shots() {
    marks = shown.seen_at(time)
    columns = curve(marks, red).map(spot => spot.x)
    cursor = the_one(marks, mark => mark.get("d").ends_with("h10z"))
    expect cursor.spot().x == columns[samples.frame_in(played, shot).minute]

    dashed = marks.filter(mark => mark.is_a("path", [("stroke-dasharray", "3 3")]))
    places = dashed.map(line => line.spot(numbers(line.get("d"))[0]).x)
    expect places
      == if incidents.fatal_betrayal(played.replay) is some(minute) {
        [columns[minute]]
      } else {
        []
      }
  }
}

test "a match shorter than ten minutes has every minute labeled, and others every tenth" {
  (rule, minutes, labels): (Str, Int, List<Int>) = each(
    ("lean", 8, [0, 1, 2, 3, 4, 5, 6, 7, 8]),
    ("lean if heat above 33; swap diagonals", 9, [0, 1, 2, 3, 4, 5, 6, 7, 8, 9]),
    ("lean if falls below 1", 10, [0, 10]),
    ("plant all", 12, [0, 10]),
  )
  played = samples.duel(rule, rule)
  expect played.replayed.minutes == minutes
  shown = Viewer(page.render(played))
  marks = shown.seen_at(none)
  scale = Scale(marks, minutes)
  axis = marks.filter(mark => mark.get("font-size") == "13" and mark.words().ends_with("′"))
  expect axis.map(mark => Text(mark.words())) == labels.map(minute => "{minute}′")
  for index, minute in labels { expect is_near(axis[index].anchor().x, scale.x(minute)) }
}
