// What a touch and a clean clearance are. The judge is proved to follow this, so nothing here may
// call the judge's code: a slip there would then change the rule too.
import ./contact { Offset, has_point_within, millimeters }
import ./flex { Flex }
import ./frame { Frame }
import ./outline { Strand }
import ./pole { Pole }
import ./pose { Figure }
import ./vector { Vector }

// The uprights stand 60 cm past the box.
pub spec fn bar_at(centimeters: Int) -> Vector { Vector { x: 0.6, y: F64(centimeters) / 100.0 } }

spec fn seen_from(bar: Vector, at: Vector) -> Offset {
  Offset { x: millimeters(at.x - bar.x), y: millimeters(at.y - bar.y) }
}

// A line this wide overlaps the bar, which is 5 cm thick.
pub spec fn overlaps(from: Vector, to: Vector, width: F64, bar: Vector) -> Bool {
  has_point_within(seen_from(bar, from), seen_from(bar, to), millimeters((width + 0.05) / 2.0))
}

pub spec fn she_touches(figure: Figure, bar: Vector) -> Bool {
  any stroke in outline.strokes(figure) { overlaps(stroke.from, stroke.to, stroke.width, bar) }
}

pub spec fn path_touches(points: [Vector], width: F64, bar: Vector) -> Bool {
  any i in 1..points.size { overlaps(points[i - 1], points[i], width, bar) }
}

pub spec fn pole_touches(strands: [Strand], built: Pole, bar: Vector) -> Bool {
  any strand in strands { path_touches(strand.points, strand.width(built), bar) }
}

// The pole counts whether or not she's holding it. Once it has snapped, the jump is lost anyway.
pub spec fn is_touched(frame: Frame, flex: Flex, bar: Vector) -> Bool {
  she_touches(frame.figure(flex), bar)
    or (frame.hold is not :snapped(_) and pole_touches(frame.strands(flex), flex.pole, bar))
}

// A line this wide is less than `gap` centimeters from the bar, from edge to edge.
pub spec fn is_within(gap: Int, from: Vector, to: Vector, width: F64, bar: Vector) -> Bool {
  reach = millimeters((width + 0.05) / 2.0) + 10 * gap
  has_point_within(seen_from(bar, from), seen_from(bar, to), reach)
}

pub spec fn she_is_within(gap: Int, figure: Figure, bar: Vector) -> Bool {
  any stroke in outline.strokes(figure) {
    is_within(gap, stroke.from, stroke.to, stroke.width, bar)
  }
}

pub spec fn path_is_within(gap: Int, points: [Vector], width: F64, bar: Vector) -> Bool {
  any i in 1..points.size { is_within(gap, points[i - 1], points[i], width, bar) }
}

// She or the pole is less than `gap` centimeters from the bar.
pub spec fn is_near(gap: Int, frame: Frame, flex: Flex, bar: Vector) -> Bool {
  she_is_within(gap, frame.figure(flex), bar) or any strand in frame.strands(flex) {
    path_is_within(gap, strand.points, strand.width(flex.pole), bar)
  }
}

// If nothing touches the bar, all of her passes it on the same side as her hips. Her center of mass
// may not, since it's outside her when she's folded.
spec fn hips(frame: Frame) -> Vector { frame.body.figure().hips() }

pub spec fn is_beyond(frame: Frame, bar: Vector) -> Bool { hips(frame).x > bar.x }

// Each time that her hips get past the uprights, they're above the bar.
pub spec fn only_crosses_above(frames: [Frame], bar: Vector) -> Bool {
  every i in 0..frames.size {
    if is_beyond(frames[i], bar) and (i == 0 or not is_beyond(frames[i - 1], bar)) {
      hips(frames[i]).y > bar.y
    }
  }
}

// She has fallen to about the height at which she stands, far below any bar.
pub spec fn is_down(frame: Frame) -> Bool {
  frame.body.center.y < 1.1 and frame.body.velocity.y < 0.0
}

// She goes over the bar with a whole pole, nothing ever touches it, and she lands beyond it.
pub spec fn is_clean(frames: [Frame], flex: Flex, bar: Vector) -> Bool {
  last = frames.last() else return false
  last.hold is not :snapped(_)
    and only_crosses_above(frames, bar)
    and is_beyond(last, bar)
    and every frame in frames { not is_touched(frame, flex, bar) }
}
