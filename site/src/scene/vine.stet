// A tendril, which climbs from the grass to a rattle and coils in on it.
import math { tau }
import ../rules/cast { Rattle }
import ./places { Point, place_of }

const widest_coil = 58.0
const coil_steps = 150

// The grip is a percentage.
pub view Vine(rattle: Rattle, grip: Int) {
  live stem = stem_to(place_of(rattle))
  live coil = coil_round(place_of(rattle))

  <g class="vine" class.tight={grip == 100}>
    <path class="stem edge" d={@stem} pathLength="100"/>
    <path class="coil edge" d={@coil} pathLength="100" stroke-dashoffset={100 - grip}/>
    <path class="stem" d={@stem} pathLength="100"/>
    <path class="coil" d={@coil} pathLength="100" stroke-dashoffset={100 - grip}/>
  </g>
}

// The stem arrives under the rattle heading left, which is how the coil sets off.
fn stem_to(place: Point) -> Text {
  (x, top) = (place.x, place.y + widest_coil)
  "M{x + 40.0} 545C{x - 50.0} {(top + 545.0) / 2.0} {x + 120.0} {top} {x} {top}"
}

fn coil_round(place: Point) -> Text {
  points = List.filled_by(coil_steps + 1, step => {
    along = F64(step) / F64(coil_steps)
    (angle, radius) = (3.6 * tau * along, widest_coil * (1.0 - 0.88 * along))
    "{(place.x - radius * angle.sin()).to_fixed(1)} {(place.y + radius * angle.cos()).to_fixed(1)}"
  })

  "M" + points.join("L")
}
