// The judge watches every frame of a jump, and says how it ended.
import ./contact { Offset, comes_within, millimeters }
import ./flex { Flex }
import ./frame { Frame }
import ./outline { bar_width }
import ./pit { bar_x, mat_front }
import ./pole { Section }
import ./pose { Figure }
import ./vector { Vector }

pub type Toucher = body | pole
pub data Touch { time: Int, by: Toucher }

pub type Outcome = cleared | snapped(Section) | knocked(Toucher) | under | short | thrown_back

pub fn bar_position(centimeters: Int) -> Vector { Vector { x: bar_x, y: F64(centimeters) / 100.0 } }

fn meets(from: Vector, to: Vector, width: F64, bar: Vector) -> Bool {
  comes_within(Offset(from, bar), Offset(to, bar), millimeters((width + bar_width) / 2.0))
}

fn body_meets(figure: Figure, bar: Vector) -> Bool {
  outline.strokes(figure).any(stroke => meets(stroke.from, stroke.to, stroke.width, bar))
}

// She pushes the pole away as she lets go, so it only counts while she holds it.
fn toucher(frame: Frame, flex: Flex, bar: Vector) -> Toucher? {
  if body_meets(frame.figure(flex), bar) { return :body }
  if frame.hold != :holding { return none }
  for strand in frame.strands(flex) {
    for i in 1..strand.points.size {
      if meets(strand.points[i - 1], strand.points[i], strand.width(flex.pole), bar) {
        return :pole
      }
    }
  }

  none
}

pub fn first_touch(frames: [Frame], flex: Flex, bar: Vector) -> Touch? {
  claim (result is none) == every frame in frames { toucher(frame, flex, bar) is none }

  for frame in frames {
    if toucher(frame, flex, bar) is some(by) { return Touch { time: frame.time, by } }
  }

  none
}

// The first frame in which her center is past the uprights.
pub fn crossing(frames: [Frame]) -> read Frame? {
  frames.first_where(frame => frame.body.center.x > bar_x)
}

// She goes over the bar with a whole pole, nothing ever touches it, and she lands beyond it.
pub spec fn is_clean(frames: [Frame], flex: Flex, bar: Vector) -> Bool {
  last = frames.last() else return false
  over = crossing(frames) else return false
  last.hold is not :snapped(_)
    and over.body.center.y > bar.y
    and last.body.center.x > bar_x
    and every frame in frames { toucher(frame, flex, bar) is none }
}

pub fn outcome(frames: [Frame], flex: Flex, bar: Vector) -> Outcome {
  require not frames.is_empty()
  claim (result == :cleared) == is_clean(frames, flex, bar)
  claim every section: Section {
    (result == :snapped(section)) == (frames[frames.size - 1].hold == :snapped(section))
  }

  last = frames[frames.size - 1]
  if last.hold is :snapped(section) { return :snapped(section) }
  if first_touch(frames, flex, bar) is some(touch) { return :knocked(touch.by) }
  if last.body.velocity.x < 0.0 and last.body.center.x < mat_front { return :thrown_back }
  is_beyond = last.body.center.x > bar_x
  if not is_beyond { return :short }
  over = crossing(frames) else return :short
  if over.body.center.y > bar.y { :cleared } else { :under }
}
