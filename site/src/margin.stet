// How near a clearance came to being a miss. It's measured on the outlines that the judge tests,
// and rounded to a millimeter as they are.
import ./contact { Offset, comes_within, millimeters }
import ./flex { Flex }
import ./frame { Frame }
import ./judge { bar_position }
import ./jump { Jump }
import ./outline { bar_width }
import ./vector { Vector }

// Her hips pass over the bar in a clearance, so she's never this many centimeters from it.
const widest = 1000

type Gap = Int where 0 <= it <= widest

// The nearest that she or the pole came to the bar, in whole centimeters, rounded down.
pub fn of(jump: Jump) -> Gap {
  var gap: Gap = widest
  for frame in jump.frames {
    gap = left_by_frame(gap, frame, jump.flex, bar_position(jump.bar))
  }

  gap
}

fn left_by_frame(so_far: Gap, frame: Frame, flex: Flex, bar: Vector) -> Gap {
  var gap = so_far
  for stroke in outline.strokes(frame.figure(flex)) {
    gap = left_by_line(gap, stroke.from, stroke.to, stroke.width, bar)
  }

  for strand in frame.strands(flex) {
    for i in 1..strand.points.size {
      gap = left_by_line(gap, strand.points[i - 1], strand.points[i], strand.width(flex.pole), bar)
    }
  }

  gap
}

fn left_by_line(so_far: Gap, from: Vector, to: Vector, width: F64, bar: Vector) -> Gap {
  (start, end) = (Offset(from, bar), Offset(to, bar))
  reach = millimeters((width + bar_width) / 2.0)
  var gap = so_far
  while gap > 0 and comes_within(start, end, reach + 10 * gap) { gap -= 1 }
  gap
}
