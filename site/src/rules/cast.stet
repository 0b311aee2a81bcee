// A bus's rattles, from the front to the last seat, and the creature that moves in after each.
import ./buses { Bus }
import ./rhythm { Rhythm }

pub table Creature | title: Str      | job: Str {
  bullfrog         | "Bullfrog"      | "bass"
  katydid          | "Katydid"       | "washboard"
  field_cricket    | "Field cricket" | "hi-hat"
  green_frog       | "Green frog"    | "banjo"
  cricket_frog     | "Cricket frog"  | "claves"
  barking_frog     | "Barking frog"  | "horns"
  tree_cricket     | "Tree cricket"  | "fiddle"
  spring_peeper    | "Spring peeper" | "lead vocals"
}

// Loudness is a percentage. So is dulling, which is how much quieter it sounds when it's fully
// muffled, at the same volume. That depends on its voice, and sound/desk.tests measures it.
pub table Rattle | title: Str                | loudness: Int | dulling: Int | creature: Creature {
  mirror         | "loose mirror"            | 100           | 25           | :bullfrog
  stop_arm       | "creaking stop arm"       | 95            | 36           | :katydid
  drip           | "drip on the bonnet"      | 90            | 33           | :field_cricket
  fan            | "driver's fan"            | 86            | 34           | :green_frog
  lunchbox       | "lost lunchbox"           | 82            | 14           | :cricket_frog
  bottle         | "rolling bottle"          | 78            | 34           | :barking_frog
  buckle         | "swinging buckle"         | 74            | 45           | :tree_cricket
  spring         | "spring in the last seat" | 70            | 12           | :spring_peeper
}

pub const rattle_count = Rattle.all.size

table grid_of(bus: Bus, rattle: Rattle) -> Str {
  :school | :mirror   => "x...x...x...x..."
  :school | :stop_arm => "....x.x.....x..."
  :school | :drip     => "..x...x...x...x."
  :school | :fan      => "x..x..x.....x.x."
  :school | :lunchbox => "x..x..x...x..x.."
  :school | :bottle   => "..x..x..x..x.x.."
  :school | :buckle   => "x..xx..x.x.x...."
  :school | :spring   => "x.xx.x...x.x..x."
  :church | :mirror   => "x.....x..x.....x.."
  :church | :stop_arm => "...x..x.....x..x.."
  :church | :drip     => "x..x.x...x..x....."
  :church | :fan      => "x.x...x..x....x..."
  :church | :lunchbox => "x....x..x...x.x..."
  :church | :bottle   => "..x..x.....x..x..x"
  :church | :buckle   => "x.xx....x..x..x..."
  :church | :spring   => "x.x..xx....x..x..x"
  :tour   | :mirror   => "x...x...x....."
  :tour   | :stop_arm => "....x.....x.x."
  :tour   | :drip     => "..x...x...x.x."
  :tour   | :fan      => "x..x..x.x....."
  :tour   | :lunchbox => "x.x..x.x....x."
  :tour   | :bottle   => ".x..x.x....x.x"
  :tour   | :buckle   => "x..xx....xx.x."
  :tour   | :spring   => "x.xx.x...xx..x"
}

const rhythms: List<List<Rhythm>> =
  Bus.all.map(bus => Rattle.all.map(rattle => Rhythm.from_grid(bus, grid_of(bus, rattle))))

pub fn Rattle.rhythm(self, bus: Bus) -> Rhythm { rhythms[Int(bus)][Int(self)] }
