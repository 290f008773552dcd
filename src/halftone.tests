import ./balance { Foot }
import ./rule { Rule }
import ./sand { Side }
import ./toes { Load }

expect sand_dot(sand.coolest) == "0.0" and sand_dot(sand.hottest) == "7.0"
expect toe_dot(toes.breeze) == "1.5" and toe_dot(toes.unbearable) == "8.5"

test "the sand in the photograph is the sand that heated the toes" (west: Rule, east: Rule) {
  frames = bout.play(west, east)
  for side in Side.all {
    for foot in Foot.all {
      for minute in 1..frames.size {
        lizard = frames[minute].lizard(side)
        if not lizard.on_sand()[Int(foot)] { continue }
        ground =
          bout.sand_history(lizard.figure().on_dune(foot.point()), frames[..minute + 1])[minute]
        before = frames[minute - 1].lizard(side).toes[Int(foot)]
        expect Load.all.any(load => toes.planted(before, ground, load) == lizard.toes[Int(foot)])
      }
    }
  }
}
