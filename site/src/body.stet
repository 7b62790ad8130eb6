// The vaulter as a rigid body that hangs by her hands from the top of the pole.
// Units are SI, and angles are in radians.
import ./flex { Flex }
import ./pit { box }
import ./pose { Figure, Pose, body_mass }
import ./vector { Vector }

pub const gravity = 9.81

// Her center of mass is this high when she takes off, and again when she lands.
pub const standing_height = 1.05

// The pole pushes this much harder as it bends, and this much less as it recoils.
const pole_friction = 0.035

pub data Body {
  center: Vector,
  velocity: Vector = Vector {},
  tilt: F64 = 0.0,
  angular_momentum: F64 = 0.0,
  pose: Pose,

  // These follow from the pose. The arm runs from her center to her top hand, before any tilt.
  arm: Vector = Vector {},
  inertia: F64 = 1.0,
}

pub fn Body.posed(self, pose: Pose) -> Body {
  Body { ..self, pose, arm: pose.figure(Vector {}, 0.0).hand(), inertia: pose.inertia() }
}

pub fn Body.figure(self) -> Figure { @pose.figure(@center, @tilt) }
pub fn Body.spin(self) -> F64 { @angular_momentum / @inertia }

// The line from the box to her top hand.
pub fn Body.chord(self) -> Vector { @center + @arm.rotated(@tilt) - box }

pub fn Body.squeeze(self, flex: Flex) -> F64 { flex.grip - @chord().length() }

// How long a thing that's rising at this speed takes to come down by `drop`.
pub fn fall_seconds(rise: F64, drop: F64) -> F64 {
  (rise + (rise * rise + 2.0 * gravity * max(drop, 0.0)).sqrt()) / gravity
}

pub fn millijoules(joules: F64) -> Size {
  (joules * 1000.0).round().to_int_clamped(0, 1_000_000_000_000)
}

pub fn Body.speed_energy(self) -> Size {
  millijoules((body_mass * @velocity.dot(@velocity) + @angular_momentum * @spin()) / 2.0)
}

pub fn Body.height_energy(self) -> Size {
  millijoules(body_mass * gravity * (@center.y - standing_height))
}

// Scales all her motion, both travel and spin.
pub fn Body.slowed(self, factor: F64) -> Body {
  Body { ..self, velocity: @velocity * factor, angular_momentum: @angular_momentum * factor }
}

fn Body.push_hands(edit self, impulse: Vector) {
  @velocity += impulse * (1.0 / body_mass)
  @angular_momentum += @arm.rotated(@tilt).cross(impulse)
}

// She turns herself by prying against the pole, which pushes her hands the other way.
pub fn Body.pried(self, angular_impulse: F64) -> Body {
  var body = self
  chord = @chord()
  body.angular_momentum += angular_impulse
  body.push_hands(chord.left() * (-angular_impulse / chord.dot(chord)))
  body
}

fn Body.feel_forces(edit self, flex: Flex, seconds: F64) {
  along = @chord().unit()
  hand_velocity = @velocity + @arm.rotated(@tilt).left() * @spin()
  recoil = (hand_velocity.dot(along) * 4.0).clamp(-1.0, 1.0)
  @push_hands(along * (flex.force(@squeeze(flex)) * (1.0 - pole_friction * recoil) * seconds))
  @velocity.y -= gravity * seconds
}

// One step on the pole, by Verlet's method, which keeps energy far better than Euler's does.
pub fn Body.carried(self, flex: Flex, seconds: F64) -> Body {
  var body = self
  body.feel_forces(flex, seconds / 2.0)
  body.center += body.velocity * seconds
  body.tilt += body.spin() * seconds
  body.feel_forces(flex, seconds / 2.0)
  body
}

pub fn Body.fallen(self, seconds: F64) -> Body {
  velocity = @velocity - Vector { y: gravity * seconds }
  Body { ..self, center: @center + @velocity.toward(velocity, 0.5) * seconds, velocity }
}
