// The tests' own geometry. It's kept apart from the code that it checks, however alike they look.
import ./outline
import ./pole { Pole }
import ./pose { Figure }
import ./staging { Tableau }
import ./vector { Vector }

pub fn parts_of(figure: Figure) -> List<Vector> {
  limbs = [figure.arms[0], figure.arms[1], figure.legs[0], figure.legs[1]]
  [figure.head] + limbs.flat_map(limb => [limb.root, limb.joint, limb.end])
}

// How far a point is from the nearest point of a line segment.
pub fn distance_to_line(point: Vector, from: Vector, to: Vector) -> F64 {
  along = to - from
  share = ((point - from).dot(along) / max(along.dot(along), 1e-12)).clamp(0.0, 1.0)
  (point - from.toward(to, share)).length()
}

expect distance_to_line(Vector { x: 1.0, y: 2.0 }, Vector {}, Vector { x: 4.0 }) == 2.0
expect distance_to_line(Vector { x: 7.0, y: 4.0 }, Vector {}, Vector { x: 4.0 }) == 5.0

// The judge rounds both coordinates and the reach to a millimeter.
pub const rounding = 0.0013

// The room between the bar's edge and the nearest edge of her, and of the pole, in a picture. This
// is measured in floats, with none of the judge's code.
pub fn gaps_as_drawn(shown: Tableau, built: Pole, bar: Vector) -> (F64, F64) {
  var to_her = 99.0, to_pole = 99.0
  for stroke in outline.strokes(shown.figure) {
    to_her = min(to_her, distance_to_line(bar, stroke.from, stroke.to) - stroke.width / 2.0)
  }

  for strand in shown.pole {
    for i in 1..strand.points.size {
      distance = distance_to_line(bar, strand.points[i - 1], strand.points[i])
      to_pole = min(to_pole, distance - strand.width(built) / 2.0)
    }
  }

  (to_her - 0.025, to_pole - 0.025)
}

// How far the verdict reaches into a picture of this size, from its left. It's below a small one.
pub fn verdict_width(size: Vector) -> F64 {
  if size.x >= 758.0 and size.y >= 320.0 { 12.8 + min(328.0, 0.36 * size.x) } else { 0.0 }
}
