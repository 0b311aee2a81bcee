import ../rules/cast { Rattle }

pub data Point { x: F64, y: F64 }

// Where each rattle is in the picture.
pub table place_of(rattle: Rattle) -> Point {
  :mirror   => Point { x: 246.0, y: 226.0 }
  :stop_arm => Point { x: 450.0, y: 372.0 }
  :drip     => Point { x: 156.0, y: 318.0 }
  :fan      => Point { x: 396.0, y: 256.0 }
  :lunchbox => Point { x: 538.0, y: 272.0 }
  :bottle   => Point { x: 686.0, y: 268.0 }
  :buckle   => Point { x: 834.0, y: 266.0 }
  :spring   => Point { x: 982.0, y: 264.0 }
}
