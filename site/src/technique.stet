// What she tries to do with her body, on the pole and then in the air.
import ./body { Body, fall_seconds, standing_height }
import ./pit { bar_x, runway_end }
import ./plan { Timing }
import ./pose { Pose, pose }
import ./vector { blend }

// The tilt is in degrees, and the seconds are the least that it takes to reach the position.
pub data Position { pose: Pose, tilt: F64, seconds: F64 = 0.0 }

pub const hanging = pose((0.02, 1.13), (0.42, 0.9), (80.0, 0.0), (-20.0, -35.0))
const whipping = pose((0.25, 1.07), (0.5, 0.75), (60.0, 5.0), (15.0, 15.0))
const tucked = pose((0.58, 0.5), (0.45, 0.45), (115.0, 60.0), (105.0, 85.0))
const inverted = pose((0.2, -0.05), (0.2, 0.35), (12.0, 8.0), (8.0, 5.0))
const pulling = Pose { ..pose((0.18, 0.5), (0.2, 0.75), (12.0, 5.0), (2.0, 0.0)), facing: -0.5 }
const pushing = pose((0.1, 1.12), (0.3, 0.7), (22.0, 15.0), (15.0, 10.0)).facing_back()

const swing_positions = [
  Position { pose: whipping, tilt: 60.0, seconds: 0.2 },
  Position { pose: tucked, tilt: 130.0, seconds: 0.2 },
]

const turn_positions = [
  Position { pose: inverted, tilt: 178.0, seconds: 0.22 },
  Position { pose: pulling, tilt: 172.0, seconds: 0.13 },
  Position { pose: pushing, tilt: 155.0, seconds: 0.13 },
]

// The most torque that she can put on the pole, in newton meters.
const strongest_pry = 900.0

// How many seconds' worth of each move she has made. She falls behind when she's short of power.
pub data Progress { swing: F64 = 0.0, turn: F64 = 0.0 }

// The turn takes over from wherever the swing has got to, and is slow without a full swing behind
// it.
pub fn Progress.advanced(self, timing: Timing, time: Int, seconds: F64) -> Progress {
  if time >= timing.turn {
    return Progress { ..self, turn: @turn + seconds * blend(0.3, 1.0, @swing_share()) }
  }

  if time >= timing.swing { return Progress { ..self, swing: @swing + seconds } }
  self
}

pub fn Progress.swing_share(self) -> F64 {
  min(@swing / swing_positions.sum(next => next.seconds), 1.0)
}

pub fn Progress.is_upside_down(self) -> Bool { @position().tilt >= 150.0 }

fn follow(start: Position, positions: [Position], seconds: F64) -> Position {
  var at = start, left = seconds
  for next in positions {
    share = (left / next.seconds).clamp(0.0, 1.0)
    at.pose = at.pose.toward(next.pose, share)
    at.tilt = blend(at.tilt, next.tilt, share)
    left -= next.seconds
  }

  at
}

pub fn Progress.position(self) -> Position {
  swung = follow(Position { pose: hanging, tilt: 0.0 }, swing_positions, @swing)
  follow(swung, turn_positions, @turn)
}

// The torque with which she steers her trunk along with a move that takes this many seconds.
pub fn pry(body: Body, from: Position, to: Position, seconds: F64) -> F64 {
  spin = (to.tilt - from.tilt).to_radians() / seconds
  torque = 4000.0 * (from.tilt.to_radians() - body.tilt) + 200.0 * (spin - body.spin())
  torque.clamp(-strongest_pry, strongest_pry)
}

const piked = pose((0.5, 0.85), (0.45, 0.9), (62.0, 55.0), (56.0, 50.0)).facing_back()
const peeling = pose((-0.1, 1.08), (0.05, 1.05), (30.0, -10.0), (20.0, -25.0)).facing_back()
const sprawled = pose((0.45, 0.9), (0.55, 0.5), (55.0, 15.0), (30.0, -10.0))

fn is_over_mat_at_landing(body: Body) -> Bool {
  seconds = fall_seconds(body.velocity.y, body.center.y - standing_height)
  body.center.x + body.velocity.x * seconds > runway_end
}

// If she got upside down, she folds over the top of her flight and peels away from the bar.
// She lands on her back if there's a mat to land on, and otherwise on her feet.
fn aim_in_air(body: Body, progress: Progress) -> Position {
  lean = if is_over_mat_at_landing(body) { 80.0 } else { 0.0 }
  if not progress.is_upside_down() { return Position { pose: sprawled, tilt: lean } }
  rise = body.velocity.y
  past_bar = body.center.x - bar_x
  tilt = min(95.0 - 150.0 * past_bar, 170.0 + 34.0 * rise).clamp(-lean, 160.0)
  if rise < -4.0 { return Position { pose: sprawled.facing_back(), tilt } }
  shape = if past_bar < -0.4 { pushing } else if past_bar < -0.02 { piked } else { peeling }
  Position { pose: shape, tilt }
}

// In the air her shape is scripted. It changes neither her path nor her energy.
pub fn shaped_in_air(body: Body, progress: Progress, seconds: F64) -> Body {
  claim identical(result, Body { ..body, pose: result.pose, tilt: result.tilt })
  claim result.speed_energy() == body.speed_energy()
    and result.height_energy() == body.height_energy()

  aim = aim_in_air(body, progress)
  turn = ((aim.tilt.to_radians() - body.tilt) * 16.0).clamp(-7.0, 7.0)
  Body {
    ..body,
    pose: body.pose.toward(aim.pose, seconds * 13.0),
    tilt: body.tilt + turn * seconds,
  }
}
