import ../rules/cast { Rattle }

pub data Point { x: F64, y: F64 }

// Where each rattle is in the picture.
pub table place_of(rattle: Rattle) -> Point {
  :mirror   => Point { x: 246.0, y: 226.0 }
  :stop_arm => Point { x: 450.0, y: 372.0 }
  :drip     => Point { x: 156.0, y: 318.0 }
  :fan      => Point { x: 396.0, y: 256.0 }
  :lunchbox => Point { x: 538.0, y: 272.0 }
  :bottle   => Point { x: 686.0, y: 268.0 }
  :buckle   => Point { x: 834.0, y: 266.0 }
  :spring   => Point { x: 982.0, y: 264.0 }
}

// Where the creature that replaces it puts its feet, and how large it's drawn.
pub table perch_of(rattle: Rattle) -> (Point, F64) {
  :mirror   => (Point { x: 256.0, y: 248.0 }, 1.35)
  :stop_arm => (Point { x: 440.0, y: 430.0 }, 1.2)
  :drip     => (Point { x: 144.0, y: 320.0 }, 1.05)
  :fan      => (Point { x: 396.0, y: 308.0 }, 0.98)
  :lunchbox => (Point { x: 544.0, y: 308.0 }, 0.88)
  :bottle   => (Point { x: 692.0, y: 308.0 }, 1.0)
  :buckle   => (Point { x: 842.0, y: 306.0 }, 0.95)
  :spring   => (Point { x: 988.0, y: 308.0 }, 0.92)
}
