// How near a clearance came to being a miss. It's measured on the outlines that the judge tests,
// and rounded to a millimeter as they are.
import ./contact { Offset, comes_within, millimeters }
import ./flex { Flex }
import ./frame { Frame }
import ./judge { bar_position }
import ./jump { Jump }
import ./outline { bar_width }
import ./pose { Figure }
import ./rulebook { bar_at, is_near, is_within, path_is_within, she_is_within }
import ./vector { Vector }

// Her hips pass over the bar in a clearance, so she's never this many centimeters from it.
const widest = 1000

type Gap = Int where 0 <= it <= widest

// The nearest that she or the pole came to the bar, in whole centimeters, rounded down.
pub fn of(jump: Jump) -> Gap {
  claim every less in 1..=result {
    every frame in jump.frames { not is_near(less, frame, jump.flex, bar_at(jump.bar)) }
  }

  claim result == widest
    or any frame in jump.frames { is_near(result + 1, frame, jump.flex, bar_at(jump.bar)) }

  var gap: Gap = widest
  for frame in jump.frames {
    gap = left_by_frame(gap, frame, jump.flex, bar_position(jump.bar))
  }

  gap
}

// Each of these narrows the gap so far to what one more thing leaves of it.
fn left_by_frame(so_far: Gap, frame: Frame, flex: Flex, bar: Vector) -> Gap {
  claim every less in 1..=result { not is_near(less, frame, flex, bar) }
  claim result == so_far or (result < so_far and is_near(result + 1, frame, flex, bar))

  var gap = left_by_her(so_far, frame.figure(flex), bar)
  for strand in frame.strands(flex) {
    gap = left_by_path(gap, strand.points, strand.width(flex.pole), bar)
  }

  gap
}

fn left_by_her(so_far: Gap, figure: Figure, bar: Vector) -> Gap {
  claim every less in 1..=result { not she_is_within(less, figure, bar) }
  claim result == so_far or (result < so_far and she_is_within(result + 1, figure, bar))

  var gap = so_far
  for stroke in outline.strokes(figure) {
    gap = left_by_line(gap, stroke.from, stroke.to, stroke.width, bar)
  }

  gap
}

fn left_by_path(so_far: Gap, points: [Vector], width: F64, bar: Vector) -> Gap {
  claim every less in 1..=result { not path_is_within(less, points, width, bar) }
  claim result == so_far or (result < so_far and path_is_within(result + 1, points, width, bar))

  var gap = so_far
  for i in 1..points.size {
    gap = left_by_line(gap, points[i - 1], points[i], width, bar)
  }

  gap
}

fn left_by_line(so_far: Gap, from: Vector, to: Vector, width: F64, bar: Vector) -> Gap {
  claim every less in 1..=result { not is_within(less, from, to, width, bar) }
  claim result == so_far or (result < so_far and is_within(result + 1, from, to, width, bar))

  (start, end) = (Offset(from, bar), Offset(to, bar))
  reach = Size(millimeters((width + bar_width) / 2.0))
  var gap = so_far
  while gap > 0 and comes_within(start, end, reach + 10 * gap) { gap -= 1 }
  prove every less in 1..=gap { not contact.has_point_within(start, end, reach + 10 * less) } by {
    contact.nor_within_less(start, end, reach + 10 * less, reach + 10 * gap)
  }

  gap
}
