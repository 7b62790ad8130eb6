// The judge watches every frame of a jump, and says how it ended.
import ./contact { Offset, comes_within, millimeters }
import ./flex { Flex }
import ./frame { Frame }
import ./outline { bar_width }
import ./pit { bar_x, runway_end }
import ./pole { Section }
import ./pose { Figure }
import ./rulebook { is_touched, she_touches }
import ./vector { Vector }

pub type Toucher = body | pole
pub data Touch { time: Int, by: Toucher }

pub type Outcome = cleared | snapped(Section) | knocked(Toucher) | under | short | thrown_back

pub fn bar_position(centimeters: Int) -> Vector {
  claim identical(result, rulebook.bar_at(centimeters))

  Vector { x: bar_x, y: F64(centimeters) / 100.0 }
}

fn meets(from: Vector, to: Vector, width: F64, bar: Vector) -> Bool {
  claim result == rulebook.overlaps(from, to, width, bar)

  // Most lines are well to one side of the uprights, and are quicker to rule out before rounding.
  (start, end, reach) = (from.x - bar.x, to.x - bar.x, (width + bar_width) / 2.0)
  if 0.0 <= reach <= 0.2 and ((start > 0.25 and end > 0.25) or (start < -0.25 and end < -0.25)) {
    prove 0 <= millimeters(reach) <= 250
    prove Offset(from, bar).x == millimeters(start) and Offset(to, bar).x == millimeters(end)
    proof contact.to_one_side(Offset(from, bar), Offset(to, bar), millimeters(reach))
    return false
  }

  comes_within(Offset(from, bar), Offset(to, bar), millimeters(reach))
}

fn body_meets(figure: Figure, bar: Vector) -> Bool {
  claim result == she_touches(figure, bar)

  outline.strokes(figure).any(stroke => meets(stroke.from, stroke.to, stroke.width, bar))
}

fn path_meets(points: [Vector], width: F64, bar: Vector) -> Bool {
  claim result == rulebook.path_touches(points, width, bar)

  for i in 1..points.size {
    if meets(points[i - 1], points[i], width, bar) { return true }
  }

  false
}

fn toucher(frame: Frame, flex: Flex, bar: Vector) -> Toucher? {
  claim (result is not none) == is_touched(frame, flex, bar)
  claim (result == Toucher.body) == she_touches(frame.figure(flex), bar)

  if body_meets(frame.figure(flex), bar) { return :body }
  if frame.hold is :snapped(_) { return none }
  if frame.strands(flex).any(strand => path_meets(strand.points, strand.width(flex.pole), bar)) {
    return :pole
  }

  none
}

pub spec fn is_first_touch(touch: Touch?, frames: [Frame], flex: Flex, bar: Vector) -> Bool {
  found = touch else return every frame in frames { not is_touched(frame, flex, bar) }
  any i in 0..frames.size {
    frames[i].time == found.time
      and is_touched(frames[i], flex, bar)
      and (found.by == :body) == she_touches(frames[i].figure(flex), bar)
      and every earlier in 0..i { not is_touched(frames[earlier], flex, bar) }
  }
}

pub fn first_touch(frames: [Frame], flex: Flex, bar: Vector) -> Touch? {
  claim is_first_touch(result, frames, flex, bar)

  for frame in frames {
    if toucher(frame, flex, bar) is some(by) { return Touch { time: frame.time, by } }
  }

  none
}

fn passes_under(frames: [Frame], bar: Vector) -> Bool {
  claim result == not rulebook.only_crosses_above(frames, bar)

  var was_beyond = false
  for frame in frames {
    hips = frame.body.figure().hips()
    is_beyond = hips.x > bar.x
    if is_beyond and not was_beyond and not (hips.y > bar.y) { return true }
    was_beyond = is_beyond
  }

  false
}

// How the jump ended, and the first touch of the bar, which there may be even if the pole snapped.
pub fn decide(frames: [Frame], flex: Flex, bar: Vector) -> (Outcome, Touch?) {
  require not frames.is_empty()
  claim (result.0 == :cleared) == rulebook.is_clean(frames, flex, bar)
  claim every section: Section {
    (result.0 == :snapped(section)) == (frames[frames.size - 1].hold == :snapped(section))
  }

  claim is_first_touch(result.1, frames, flex, bar)
  claim blames_the_toucher(result.0, result.1)

  touch = first_touch(frames, flex, bar)
  (outcome(frames, touch, bar), touch)
}

// Unless the pole snapped, the bar is said to be knocked just when it's touched, and by the same
// thing.
pub spec fn blames_the_toucher(ended: Outcome, touch: Touch?) -> Bool {
  match ended {
    :snapped(_) => true
    :knocked(by) => touch?.by == by
    else => touch is none
  }
}

fn outcome(frames: [Frame], touch: Touch?, bar: Vector) -> Outcome {
  last = frames[frames.size - 1]
  if last.hold is :snapped(section) { return :snapped(section) }
  if touch is some(first) { return :knocked(first.by) }
  if last.body.figure().hips().x > bar.x {
    return if passes_under(frames, bar) { :under } else { :cleared }
  }

  if last.body.velocity.x < 0.0 and last.body.center.x < runway_end { :thrown_back } else { :short }
}
