// Where she's shown at each moment, including the run-up and the landing, which aren't simulated.
import math { tau }
import ./flex { Flex }
import ./frame { takeoff }
import ./judge { bar_position }
import ./jump { Jump }
import ./outline { Strand }
import ./pit { mat_across, mat_end, mat_start, mat_top, runway_end }
import ./plan { Plan }
import ./pose { Figure, Leg, Pose, pose }
import ./props
import ./rulebook { bar_at, pole_touches, she_touches }
import ./vector { Vector, blend, ease, heading }

pub const run_up_ms = 1700.0

// That's long enough for a pole that she holds until she lands to fall flat.
const settling_ms = 1300.0

// `pan` is how far the camera has to look down the runway to keep her in view.
pub data Tableau { figure: Figure, pole: List<Strand>, bar: Vector, pan: F64 = 0.0 }

pub fn end_time(jump: Jump) -> F64 { F64(jump.landing().time) + settling_ms }

// Before any jump, she's shown at the moment of takeoff with the pole that's being built.
pub fn preview(plan: Plan, bar: Int) -> Tableau {
  flex = Flex(plan.pole, plan.grip_meters())
  Tableau { ..running(flex, 0.0), bar: bar_position(bar) }
}

pub fn tableau(jump: Jump, time: F64) -> Tableau {
  // From her takeoff to her landing, the picture has her and a whole pole just as the judge
  // sees them.
  spec frame = jump.at(time)
  spec is_aloft = 0.0 <= time <= F64(jump.landing().time)
  claim if is_aloft { identical(result.figure, frame.figure(jump.flex)) }
  claim if is_aloft and frame.hold is not :snapped(_) {
    identical(result.pole, frame.strands(jump.flex))
  }

  // So in a clearance, the bar stays up and neither she nor the pole is shown touching it.
  claim if jump.outcome == :cleared { identical(result.bar, bar_at(jump.bar)) }
  claim if is_aloft and jump.outcome == :cleared {
    not she_touches(result.figure, result.bar)
      and not pole_touches(result.pole, jump.plan.pole, result.bar)
  }

  // And whatever is blamed for a knock is shown touching the bar's place at that moment.
  claim if is_aloft and jump.outcome is :knocked(by) and jump.touch?.time == frame.time {
    match by {
      :body => she_touches(result.figure, bar_at(jump.bar))
      :pole => pole_touches(result.pole, jump.plan.pole, bar_at(jump.bar))
    }
  }

  bar = props.falling_bar(jump, time)
  if time < 0.0 { return Tableau { ..running(jump.flex, time), bar } }
  pole = props.pole_at(jump, time)
  landed = F64(jump.landing().time)
  if time > landed {
    return Tableau { figure: settling(jump, time - landed), pole, bar }
  }

  Tableau { figure: jump.at(time).figure(jump.flex), pole, bar }
}

fn striding_leg(phase: F64) -> Leg {
  thigh = 22.0 + 48.0 * phase.cos()
  Leg { thigh, shin: thigh - 62.0 + 50.0 * (phase - 2.0).cos() }
}

// She lowers the tip through the run, and raises her hands in the last stride.
fn running(flex: Flex, time: F64) -> Tableau {
  leaving = takeoff(flex)
  meters = F64(flex.pole.run_speed()) * time / 1_000_000.0
  phase = meters / 4.0 * tau
  stride = Pose {
    top_hand: Vector { x: -0.18, y: 0.12 },
    low_hand: Vector {},
    lead: striding_leg(phase),
    trail: striding_leg(phase + tau / 2.0),
  }

  carry = ease(-time / 320.0)
  center = leaving.center + Vector { x: meters, y: carry * (-0.06 - 0.03 * (2.0 * phase).sin()) }
  figure = leaving.pose.toward(stride, carry).figure(center, -0.12 * carry)
  angle = leaving.chord().angle() + 1.3 * min(-time / 1150.0, 1.0)
  tip = figure.hand() - heading(angle) * flex.grip
  Tableau {
    figure: figure.with_low_hand_on(tip),
    pole: props.straight_pole(tip, angle),
    bar: Vector {},
    pan: meters * ease(-time / 700.0),
  }
}

const cheering = pose((0.6, 0.72), (0.55, 0.25), (48.0, -35.0), (20.0, -12.0))
const flat_out = pose((0.16, 0.72), (0.05, -0.1), (22.0, -18.0), (4.0, 0.0))
const sitting = pose((-0.3, -0.05), (0.35, 0.15), (100.0, 25.0), (72.0, 68.0))

// The ground is seen from a little above, so a hand that's on it may be drawn this low.
const lowest_reach = -0.12

type Berth = runway | mat | past_mat

// She skids off the mat if she comes down at the very end of it.
fn berth_at(x: F64) -> Berth {
  if x <= runway_end { :runway } else if x < mat_end - 0.4 { :mat } else { :past_mat }
}

// The mat is drawn askew, so its corners stick out this far past the ends of its middle line.
const mat_skew = mat_across.x / 2.0

// How far she has to move from x, in this shape, to be wholly on the mat or wholly clear of it.
fn shift_into(berth: Berth, shape: Figure, x: F64) -> F64 {
  span = shape.span(0.15)
  (left, right) = (x + span.0, x + span.1)
  match berth {
    :runway => min(mat_start - mat_skew - right, 0.0)

    // She lies a little above the middle line, where the mat's top is drawn further along.
    :mat => max(mat_start + 0.2 - left, 0.0) + min(mat_end - right, 0.0)
    :past_mat => max(mat_end + mat_skew - left, 0.0)
  }
}

// She sinks into the mat and comes to rest on her back, sits down hard on the runway, or skids to a
// stop on the ground past the mat.
fn settling(jump: Jump, since_landing: F64) -> Figure {
  body = jump.landing().body
  facing = if body.pose.facing < 0.0 { -1.0 } else { 1.0 }
  berth = berth_at(body.center.x)
  lying = if jump.outcome == :cleared { cheering } else { flat_out }
  (rest, tilt, height) = match berth {
    :runway => (sitting, 0.35, 0.24)
    :mat => (lying, 1.5, mat_top + 0.12)
    :past_mat => (lying, 1.5, 0.12)
  }

  resting = Pose { ..rest, facing }
  shape = resting.figure(Vector {}, tilt * facing)

  // Her speed carries her on a little, though never past her place, and she slides the rest of the
  // way there.
  carry = body.velocity.x * 0.09
  way = carry + shift_into(berth, shape, body.center.x + carry)
  carried = carry.clamp(min(way, 0.0), max(way, 0.0))
  share = 1.0 - (-since_landing / 90.0).exp()
  x = body.center.x + carried * share + (way - carried) * ease(since_landing / 500.0)

  y = if berth == :mat {
    sink = 0.45 * (since_landing / 70.0).sin() * (-since_landing / 160.0).exp()
    blend(body.center.y, height, share) - sink
  } else {
    // The mat holds her up until she's nearly clear of it.
    overlap = shift_into(berth, shape, x).abs()
    blend(body.center.y, height + mat_top * min(overlap / 0.8, 1.0), share)
  }

  // If she's tumbling, she rolls over whatever meets the ground.
  (posed, lean) = (body.pose.toward(resting, share), blend(body.tilt, tilt * facing, share))
  depth = max(lowest_reach - posed.figure(Vector { x, y }, lean).lowest(), 0.0)
  posed.figure(Vector { x, y: y + depth }, lean)
}
