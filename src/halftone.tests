import ./balance { Foot }
import ./page
import ./rule { Rule }
import ./samples
import ./sand { Side }
import ./toes { Load }
import ./viewer { Mark, Viewer, numbers }

expect sand_dot(sand.coolest) == "0.0" and sand_dot(sand.hottest) == "7.0"
expect toe_dot(toes.breeze) == "1.5" and toe_dot(toes.unbearable) == "8.5"

test "the sand in the photograph is the sand that heated the toes" (west: Rule, east: Rule) {
  frames = bout.play(west, east)
  for side in Side.all {
    for foot in Foot.all {
      for minute in 1..frames.size {
        lizard = frames[minute].lizard(side)
        if not lizard.on_sand()[Int(foot)] { continue }
        ground =
          bout.sand_history(lizard.figure().on_dune(foot.point()), frames[..minute + 1])[minute]
        before = frames[minute - 1].lizard(side).toes[Int(foot)]
        expect Load.all.any(load => toes.planted(before, ground, load) == lizard.toes[Int(foot)])
      }
    }
  }
}

test "a hotter dot is never smaller, on either scale" {
  sand_sizes =
    List.filled_by(sand.hottest - sand.coolest + 1, up => numbers(sand_dot(sand.coolest + up))[0])
  toe_sizes =
    List.filled_by(sand.hottest - toes.breeze + 1, up => numbers(toe_dot(toes.breeze + up))[0])
  for sizes in [sand_sizes, toe_sizes] {
    for index in 1..sizes.size { expect sizes[index - 1] <= sizes[index] }
  }
}

test "three degrees always show on the sand, two on a toe, and near the dive a quarter of one" {
  for heat in sand.coolest..=sand.hottest - 300 { expect sand_dot(heat + 300) != sand_dot(heat) }
  for heat in toes.breeze..toes.unbearable { expect toe_dot(heat + 200) != toe_dot(heat) }
  for heat in 4000..toes.unbearable { expect toe_dot(heat + 25) != toe_dot(heat) }
}

// The sand's dots are the only ones that are drawn around the crest itself.
fn ground_in(marks: [Mark]) -> List<Mark> {
  crest = viewer.crest(marks)
  marks.filter(mark => mark.get("d").ends_with("h0") and mark.spot() == crest)
}

test "in every shot of the saved page, each dot of sand is the size for its own temperature" {
  (ann, bob) = each(samples.pictured)
  played = samples.duel(ann, bob)
  shown = Viewer(page.render(played))
  shots = shown.shots().map(time => {
    marks = shown.seen_at(time)
    ground_in(marks).map(path => Text(path.get("stroke-width")))
  })

  still = shown.seen_at(none)
  crest = viewer.crest(still)
  var printed = Set<(Int, Int)>()
  for index, path in ground_in(still) {
    diameters = shots.map(ground => ground[index])

    // The dive takes no time.
    expect diameters[diameters.size - 1] == diameters[diameters.size - 2]
    for dot in numbers(path.get("d")).chunks(3) {
      (x, y) = path.spot(dot[0], dot[1]).on_dune(crest)
      point = Point { x: x.to_int() else panic("no x"), y: y.to_int() else panic("no y") }
      history = bout.sand_history(point, played.replay)
      expect diameters[..played.replay.size] == history.map(heat => sand_dot(heat))
      expect not printed.has((point.x, point.y))
      printed.add((point.x, point.y))
    }
  }

  // Every other point has a dot, and that takes in each place where a foot can go.
  expect printed.size == (133 * 93).ceil_div(2)
  for x in [6, 16, 22, 26, 32, 36, 42, 52] {
    expect [(x, 14), (x, -14), (-x, 14), (-x, -14)].all(point => printed.has(point))
  }
}
