// A tendril, which climbs from the grass to a rattle and coils in on it.
import math { tau }
import ../rules/cast { Rattle }
import ./foliage { Leaf, Sprig }
import ./places { Point, place_of }

const widest_coil = 58.0
const ground = 545.0
const path_steps = 150

// The grip is a percentage.
pub view Vine(rattle: Rattle, grip: Int) {
  live stem = path_of(along => on_stem(place_of(rattle), along))
  live coil = path_of(along => on_coil(place_of(rattle), along))

  for index in 0..4 { <Sprig leaf={stem_leaf(place_of(rattle), index)}/> }
  <g class="vine" class.tight={grip == 100}>
    <path class="stem edge" d={@stem} pathLength="100"/>
    <path class="coil edge" d={@coil} pathLength="100" stroke-dashoffset={100 - grip}/>
    <path class="stem" d={@stem} pathLength="100"/>
    <path class="coil" d={@coil} pathLength="100" stroke-dashoffset={100 - grip}/>
  </g>
}

// A point on the stem, from 0 at the ground to 1 at the top. It arrives under the rattle heading
// left, which is how the coil sets off.
fn on_stem(place: Point, along: F64) -> Point {
  top = place.y + widest_coil
  Point {
    x: place.x + 30.0 * (1.0 - along) - 26.0 * (tau * along).sin(),
    y: top + (ground - top) * (1.0 - along).pow(1.6),
  }
}

fn on_coil(place: Point, along: F64) -> Point {
  (angle, radius) = (3.6 * tau * along, widest_coil * (1.0 - 0.88 * along))
  Point { x: place.x - radius * angle.sin(), y: place.y + radius * angle.cos() }
}

fn path_of(curve: fn(F64) -> Point) -> Text {
  points = List.filled_by(path_steps + 1, step => curve(F64(step) / F64(path_steps)))
  "M" + points.map(point => "{point.x.to_fixed(1)} {point.y.to_fixed(1)}").join("L")
}

// The stem's leaves go on alternate sides, and get smaller toward its tip.
fn stem_leaf(place: Point, index: Int) -> Leaf {
  joint = on_stem(place, 0.14 + 0.17 * F64(index))
  side = if index % 2 == 0 { 1 } else { -1 }
  Leaf {
    x: joint.x.to_int_clamped() + 7 * side,
    y: joint.y.to_int_clamped(),
    turn: -115 * side,
    size: 1.1 - 0.15 * F64(index),
    shade: 70 + 10 * index,
    sprouts_at: 200 + 130 * index,
  }
}
