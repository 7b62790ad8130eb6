// How a pole bends when its ends are pressed together. This is Euler's elastica: the curvature at
// each point is the force times that point's distance from the chord, over the rigidity there.
// It's solved once for each pole and grip, and a jump looks the answers up.
import ./pole { Bends, Pole, pole_meters, rigidity, section_count, section_meters }
import ./vector { Vector, blend, heading }

pub const links_per_section = 4

// The shapes that are solved for differ by this much in the angle at which they leave the box.
const lean_step = 2.0.to_radians()
const most_shapes = 80

// An ideal pole would push back with its whole force at the first touch. A real one is a little
// curved already, and takes up the load over this many meters.
const take_up = 0.1

// Its joints run from the tip to her hands, with x along the chord and y away from it.
data Shape {
  joints: List<Vector>,
  turns: [F64; section_count],
  squeeze: F64 = 0.0,
  force: F64 = 0.0,
  energy: F64 = 0.0,
}

// A squeeze is how much shorter than the grip the chord is, in meters.
pub type Flex { pub readonly pole: Pole, pub readonly grip: F64, shapes: List<Shape> }
  // A straight pole holds no energy, and each shape holds the work of pressing it that far.
  claim @shapes.size >= 2 and @shapes[0].squeeze == 0.0 and @shapes[0].energy == 0.0
  claim every i in 1..@shapes.size { holds_the_work(@shapes[i - 1], @shapes[i], @grip) }

// A shape's squeeze is measured from its own joints, and work is the mean force times the distance.
spec fn holds_the_work(from: Shape, to: Shape, grip: F64) -> Bool {
  hands = to.joints.last() else return false
  identical(to.squeeze, grip - hands.x)
    and identical(
      to.energy,
      from.energy + (from.force + to.force) / 2.0 * (to.squeeze - from.squeeze),
    )
}

pub fn Flex.new(pole: Pole, grip: F64) -> Flex {
  claim result.pole == pole and identical(result.grip, grip)

  var shapes: List<Shape> = [trace_shape(pole, grip, 0.0, 0.0)]
  for step in 1..most_shapes {
    before = shapes[step - 1]
    var shape = balanced_shape(pole, grip, F64(step) * lean_step)
    shape.squeeze = grip - shape.joints[shape.joints.size - 1].x
    shape.force *= min(shape.squeeze / take_up, 1.0)
    shape.energy = before.energy + work_between(before, shape.squeeze, shape.force)
    is_broken = pole.breaking_section(in_tenths(shape.turns)) is not none
    shapes.push(shape)
    if is_broken { break }
  }

  Flex { pole, grip, shapes }
}

// How much of a section is below her hands. The rest carries no load.
pub fn loaded_length(grip: F64, section: Int) -> F64 {
  (grip - F64(section) * section_meters).clamp(0.0, section_meters)
}

// Follows the pole from its tip, which leans away from the chord, under the given force.
fn trace_shape(pole: Pole, grip: F64, lean: F64, force: F64) -> Shape {
  var shape = Shape { joints: [Vector {}], turns: [0.0; section_count], force }
  var at = Vector {}, angle = lean
  for section, stiffness in pole.sections {
    link = loaded_length(grip, section) / F64(links_per_section)
    for _ in 0..links_per_section {
      at += heading(angle) * (link / 2.0)
      turn = force * at.y * link / rigidity(stiffness)
      angle -= turn
      at += heading(angle) * (link / 2.0)
      shape.turns[section] += turn
      shape.joints.push(at)
    }
  }

  shape
}

// Searches for the force that brings the pole back to the chord just at her hands.
fn balanced_shape(pole: Pole, grip: F64, lean: F64) -> Shape {
  var low = 0.0, high = 8000.0
  for _ in 0..24 {
    force = (low + high) / 2.0
    overshoots = trace_shape(pole, grip, lean, force).joints.any(joint => joint.y < 0.0)
    if overshoots { high = force } else { low = force }
  }

  trace_shape(pole, grip, lean, low)
}

fn work_between(from: Shape, squeeze: F64, force: F64) -> F64 {
  (from.force + force) / 2.0 * (squeeze - from.squeeze)
}

fn in_tenths(turns: [F64; section_count]) -> Bends {
  var bends = [0; section_count]
  for i, turn in turns {
    bends[i] = (turn.to_degrees() * 10.0).round().to_int_clamped(0, 3600)
  }

  bends
}

// The position of the solved shape just below a squeeze, and the share of the way to the next.
fn Flex.locate(self, squeeze: F64) -> (Int, F64) {
  above = @shapes.partition_point(shape => shape.squeeze < squeeze).clamp(1, @shapes.size - 1)
  (from, to) = (@shapes[above - 1].squeeze, @shapes[above].squeeze)
  (above - 1, max((squeeze - from) / (to - from), 0.0))
}

// How hard the pole pushes its ends apart, in newtons.
pub fn Flex.force(self, squeeze: F64) -> F64 {
  (at, share) = @locate(squeeze)
  blend(@shapes[at].force, @shapes[at + 1].force, share)
}

// The energy in the bend, in joules.
pub fn Flex.energy(self, squeeze: F64) -> F64 {
  (at, _) = @locate(squeeze)
  @shapes[at].energy + work_between(@shapes[at], max(squeeze, 0.0), @force(squeeze))
}

pub fn Flex.bends(self, squeeze: F64) -> Bends {
  (at, share) = @locate(squeeze)
  var turns = @shapes[at].turns
  for i, next in @shapes[at + 1].turns { turns[i] = blend(turns[i], next, share) }
  in_tenths(turns)
}

// Where the pole is, with the box at the origin. It bows toward the pit as far as her hands, and
// the last joint is its top. If her hands are further from the box than the grip, the tip has
// lifted out.
pub fn Flex.joints(self, hands: Vector) -> List<Vector> {
  squeeze = @grip - hands.length()
  (at, share) = @locate(squeeze)
  along = hands.unit()
  tip = along * max(-squeeze, 0.0)
  var joints = List.filled_by(@shapes[at].joints.size, i => {
    joint = @shapes[at].joints[i].toward(@shapes[at + 1].joints[i], share)
    tip + along * joint.x - along.left() * joint.y
  })

  (below, held) = (joints[joints.size - 2], joints[joints.size - 1])
  joints.push(held + (held - below).unit() * (pole_meters - @grip))
  joints
}
