// Whether a line comes within reach of a point. It's worked out in whole millimeters, so that the
// answer can be proved against what that means, and not against a second copy of the formula.
import ./vector { Vector }

part proofs/contact

// Anything further off than 30 m counts as that far, which keeps the products below within an Int.
pub type Millimeters = Int where -30_000 <= it <= 30_000

pub fn millimeters(meters: F64) -> Millimeters {
  claim if meters.abs() <= 29.0 { (F64(result) - meters * 1000.0).abs() <= 0.501 }

  // The judge's shortcut relies on these.
  claim if 0.0 <= meters <= 0.2 { 0 <= result <= 250 }
  claim if meters > 0.25 { result >= 250 }
  claim if meters < -0.25 { result <= -250 }

  (meters * 1000.0).round().to_int_clamped(-30_000, 30_000)
}

// Where something is, from the point that it may touch.
pub data Offset { x: Millimeters, y: Millimeters }

pub fn Offset.new(at: Vector, origin: Vector) -> Offset {
  Offset { x: millimeters(at.x - origin.x), y: millimeters(at.y - origin.y) }
}

// The point that divides the line in the ratio of `done` to `left` is nearer than `reach`. Both
// sides are scaled by their sum, to keep to whole numbers.
pub spec fn is_near_at(from: Offset, to: Offset, done: Int, left: Int, reach: Int) -> Bool {
  (x, y) = (from.x * left + to.x * done, from.y * left + to.y * done)
  done >= 0 and left >= 0 and x * x + y * y < reach * reach * (done + left) * (done + left)
}

pub spec fn has_point_within(from: Offset, to: Offset, reach: Int) -> Bool {
  any done: Int {
    any left: Int { is_near_at(from, to, done, left, reach) }
  }
}

pub fn comes_within(from: Offset, to: Offset, reach: Millimeters) -> Bool {
  claim result == has_point_within(from, to, reach)

  proof decided_by_dots(from, to, reach)
  limit = reach * reach
  (start, both, end) = (dot(from, from) - limit, dot(from, to) - limit, dot(to, to) - limit)

  // Along the line, the square of the distance less the limit is a parabola with these three
  // control points. It's below zero at an end, or dips below between them.
  start < 0 or end < 0 or (both < 0 and both * both > start * end)
}

fn dot(a: Offset, b: Offset) -> Int { a.x * b.x + a.y * b.y }
