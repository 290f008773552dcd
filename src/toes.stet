// How a foot heats and cools, in hundredths of a degree Celsius.
import ./sand { SandHeat }

// Toes start at the temperature of the breeze, and cool toward it.
pub const breeze = 3000

// No lizard can bear this. It's below the coolest sand, so there's nowhere safe to stand.
pub const unbearable = 4500

pub type ToeHeat = Int where breeze <= it <= sand.hottest

// A foot that's pressed harder into the sand heats faster.
pub table Load | pressure: Int {
  own_weight   | 4
  carrying     | 5
  one_foot     | 5
  sprawling    | 6
}

pub fn planted(toe: ToeHeat, ground: SandHeat, load: Load) -> ToeHeat {
  require toe < unbearable
  claim toe < result < ground

  toe + (ground - toe) * load.pressure / 27
}

pub fn lifted(toe: ToeHeat) -> ToeHeat {
  claim if toe > breeze { result < toe } else { result == breeze }

  toe - (toe - breeze).ceil_div(11)
}

pub fn hottest(heats: [ToeHeat; 4]) -> ToeHeat {
  claim heats.has(result) and every heat in heats { heat <= result }

  max(max(heats[0], heats[1]), max(heats[2], heats[3]))
}

// Writes a temperature, or a difference between two, exactly.
pub fn degrees(heat: Int) -> Text {
  require heat >= 0

  "{heat / 100}.{(heat % 100).zero_pad(2)}°"
}

expect planted(4000, 6700, :own_weight) == 4400
expect planted(4000, 6700, each(:carrying, :one_foot)) == 4500
expect planted(4000, 6700, :sprawling) == 4600
expect lifted(4100) == 4000
expect degrees(4507) == "45.07°" and degrees(3) == "0.03°"
