// The bus's rattles, from the front to the last seat, and the creature that moves in after each.
import ./rhythm { Rhythm }

pub table Creature | title: Str      | job: Str {
  bullfrog         | "Bullfrog"      | "bass"
  katydid          | "Katydid"       | "washboard"
  field_cricket    | "Field cricket" | "hi-hat"
  green_frog       | "Green frog"    | "banjo"
  cricket_frog     | "Cricket frog"  | "claves"
  barking_frog     | "Barking frog"  | "horns"
  tree_cricket     | "Tree cricket"  | "fiddle"
  spring_peeper    | "Spring peeper" | "lead vocals"
}

// Loudness is a percentage.
pub table Rattle | title: Str                | grid: Str          | loudness: Int | creature: Creature {
  mirror         | "loose mirror"            | "x...x...x...x..." | 100           | :bullfrog
  stop_arm       | "creaking stop arm"       | "....x.x.....x..." | 95            | :katydid
  drip           | "drip on the bonnet"      | "..x...x...x...x." | 90            | :field_cricket
  fan            | "driver's fan"            | "x..x..x.....x.x." | 86            | :green_frog
  lunchbox       | "lost lunchbox"           | "x..x..x...x..x.." | 82            | :cricket_frog
  bottle         | "rolling bottle"          | "..x..x..x..x.x.." | 78            | :barking_frog
  buckle         | "swinging buckle"         | "x..xx..x.x.x...." | 74            | :tree_cricket
  spring         | "spring in the last seat" | "x.xx.x...x.x..x." | 70            | :spring_peeper
}

pub const rattle_count = Rattle.all.size

const rhythms: List<Rhythm> = Rattle.all.map(rattle => Rhythm.from_grid(rattle.grid))

pub fn Rattle.rhythm(self) -> Rhythm { rhythms[Int(self)] }
