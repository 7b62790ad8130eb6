// The shapes that her body takes. In a pose, her hips are at the origin and her head is along y.
import ./vector { Vector, blend, heading }

pub const body_mass = 60.0

const shoulder = Vector { y: 0.5 }
const head = Vector { x: 0.02, y: 0.71 }
const arm_bone = 0.32
const leg_bone = 0.44

// Each angle is in degrees forward of straight down.
pub data Leg { thigh: F64, shin: F64 }

pub data Pose {
  top_hand: Vector,
  low_hand: Vector,
  lead: Leg,
  trail: Leg,

  // This goes from 1 to -1 as she twists to face the other way.
  facing: F64 = 1.0,
}

pub fn pose(top: (F64, F64), low: (F64, F64), lead: (F64, F64), trail: (F64, F64)) -> Pose {
  Pose {
    top_hand: Vector { x: top.0, y: top.1 },
    low_hand: Vector { x: low.0, y: low.1 },
    lead: Leg { thigh: lead.0, shin: lead.1 },
    trail: Leg { thigh: trail.0, shin: trail.1 },
  }
}

pub fn Pose.facing_back(self) -> Pose { Pose { ..self, facing: -1.0 } }

fn Leg.toward(self, other: Leg, share: F64) -> Leg {
  Leg { thigh: blend(@thigh, other.thigh, share), shin: blend(@shin, other.shin, share) }
}

pub fn Pose.toward(self, other: Pose, share: F64) -> Pose {
  Pose {
    top_hand: @top_hand.toward(other.top_hand, share),
    low_hand: @low_hand.toward(other.low_hand, share),
    lead: @lead.toward(other.lead, share),
    trail: @trail.toward(other.trail, share),
    facing: blend(@facing, other.facing, share),
  }
}

pub data Limb { root: Vector, joint: Vector, end: Vector }

// Where each part of her is. The top hand's arm and the lead leg come first.
pub data Figure { head: Vector, arms: [Limb; 2], legs: [Limb; 2], facing: F64 }

pub fn Figure.hand(self) -> Vector { @arms[0].end }
pub fn Figure.shoulder(self) -> Vector { @arms[0].root }
pub fn Figure.hips(self) -> Vector { @legs[0].root }

fn Figure.joints(self) -> List<Vector> {
  limbs = [@arms[0], @arms[1], @legs[0], @legs[1]]
  [@head] + limbs.flat_map(limb => [limb.root, limb.joint, limb.end])
}

// How far left and right she reaches, with this much to spare around her head and each joint.
pub fn Figure.span(self, spare: F64) -> (F64, F64) {
  across = @joints().map(at => at.x).sorted()
  (across[0] - spare, across[across.size - 1] + spare)
}

pub fn Figure.lowest(self) -> F64 { @joints().map(at => at.y).sorted()[0] }

// The elbow goes wherever it must for the hand to get there.
pub fn reach(from: Vector, target: Vector, facing: F64 = 1.0) -> Limb {
  span = min((target - from).length(), 2.0 * arm_bone)
  along = (target - from).unit()
  outward = (arm_bone * arm_bone - span * span / 4.0).sqrt() * facing
  Limb {
    root: from,
    joint: from + along * (span / 2.0) - along.left() * outward,
    end: from + along * span,
  }
}

// Her low hand takes the pole, which runs from her top hand toward this point.
pub fn Figure.with_low_hand_on(self, pole_below: Vector) -> Figure {
  target = @hand() + (pole_below - @hand()).unit() * 0.45
  Figure { ..self, arms: [@arms[0], reach(@shoulder(), target)] }
}

fn Leg.limb(self) -> Limb {
  knee = heading((@thigh - 90.0).to_radians()) * leg_bone
  Limb { root: Vector {}, joint: knee, end: knee + heading((@shin - 90.0).to_radians()) * leg_bone }
}

fn Limb.moved(self, move: fn(Vector) -> Vector) -> Limb {
  Limb { root: move(@root), joint: move(@joint), end: move(@end) }
}

fn Figure.moved(self, move: fn(Vector) -> Vector) -> Figure {
  Figure {
    head: move(@head),
    arms: [@arms[0].moved(move), @arms[1].moved(move)],
    legs: [@legs[0].moved(move), @legs[1].moved(move)],
    facing: @facing,
  }
}

// The middle of each part, with its share of her mass.
fn Figure.masses(self) -> List<(Vector, F64)> {
  var parts: List<(Vector, F64)> = [(@head, 0.08), (@shoulder().toward(@hips(), 0.5), 0.46)]
  for arm in @arms { parts.push((arm.joint, 0.05)) }
  for leg in @legs {
    parts.push((leg.root.toward(leg.joint, 0.5), 0.12))
    parts.push((leg.joint.toward(leg.end, 0.5), 0.06))
  }

  parts
}

// Her figure with its center of mass at `center`, and her trunk turned counterclockwise by `tilt`.
pub fn Pose.figure(self, center: Vector, tilt: F64) -> Figure {
  upright = Figure {
    head,
    arms: [reach(shoulder, @top_hand), reach(shoulder, @low_hand)],
    legs: [@lead.limb(), @trail.limb()],
    facing: @facing,
  }

  var middle = Vector {}
  for (at, share) in upright.masses() { middle += at * share }
  forward = heading(tilt)
  upright.moved(
    at => center + forward * ((at.x - middle.x) * @facing) + forward.left() * (at.y - middle.y)
  )
}

// Her moment of inertia. The parts count as points, and the constant stands for their own bulk.
pub fn Pose.inertia(self) -> F64 {
  4.0 + @figure(Vector {}, 0.0).masses().sum(((at, share)) => body_mass * share * at.dot(at))
}
