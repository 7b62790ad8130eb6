// Where the pole and the bar are shown. Once she has left them, their fall is only for the eye.
import math { pi }
import ./body { fall_seconds, gravity }
import ./flex { Flex, links_per_section }
import ./judge { bar_position }
import ./jump { Jump }
import ./outline { Strand, bent_pole }
import ./pit { box, mat_front, mat_top }
import ./pole { Section, pole_meters, section_count, section_meters }
import ./vector { Vector, blend, heading }

// A pole that has its tip in the box lies on the runway at this angle, or beside the mat at that.
const runway_angle = pi - 0.06
const mat_side_angle = -0.02

// A pole that leans further over the mat than this is past the uprights, even at the lowest bar.
const tipping_angle = 80.0.to_radians()

// The part of a straight pole that's between two distances from its tip.
pub fn straight_pole(
  tip: Vector,
  angle: F64,
  from: F64 = 0.0,
  to: F64 = pole_meters,
) -> List<Strand> {
  var strands = List<Strand>()
  for section in 0..section_count {
    start = max(F64(section) * section_meters, from)
    end = min(F64(section + 1) * section_meters, to)
    if start >= end { continue }
    strands.push(Strand {
      section,
      points: [tip + heading(angle) * start, tip + heading(angle) * end],
    })
  }

  strands
}

fn toppling(seconds: F64) -> F64 { 0.35 * seconds + 0.9 * seconds * seconds }

fn toppled_back(angle: F64, seconds: F64) -> F64 {
  min(angle.floor_mod(2.0 * pi) + toppling(seconds), runway_angle)
}

// A pole that's let go springs straight. She pushes it back toward the runway, unless she has
// carried it past the uprights, and then it falls where it is.
fn dropped_pole(flex: Flex, chord: Vector, seconds: F64) -> List<Strand> {
  held = flex.grip - chord.length()
  eased = held * (-seconds / 0.06).exp()
  (angle, squeeze) = if chord.angle() < tipping_angle {
    // If its tip has lifted out of the box, it stays out.
    (max(chord.angle() - toppling(seconds), mat_side_angle), min(eased, held))
  } else {
    (toppled_back(chord.angle(), seconds), eased)
  }

  bent_pole(flex, heading(angle) * (flex.grip - squeeze), flex.bends(squeeze))
}

// The stump topples, and the top cartwheels away and lands flat.
fn broken_pole(flex: Flex, chord: Vector, section: Section, seconds: F64) -> List<Strand> {
  crack = crack_position(flex, chord, section)
  stump = (F64(section) + 0.5) * section_meters
  to_middle = (pole_meters + stump) / 2.0
  angle = (chord + box - crack).angle().floor_mod(2.0 * pi)
  start = crack + heading(angle) * (to_middle - stump)

  flight = fall_seconds(4.0, start.y)
  t = min(seconds, flight)
  middle = start + Vector { x: -2.5 * t, y: 4.0 * t - gravity * t * t / 2.0 }
  turned = blend(angle, 2.0 * pi, t / flight)
  var strands = straight_pole(box, toppled_back((crack - box).angle(), seconds * 2.0), to: stump)
  strands.append(straight_pole(middle - heading(turned) * to_middle, turned, from: stump))
  for edit strand in strands {
    if strand.section == section { strand.strain = 1.0 }
  }

  strands
}

pub fn crack_position(flex: Flex, chord: Vector, section: Section) -> Vector {
  flex.joints(chord)[section * links_per_section + links_per_section / 2] + box
}

// The pole at this many milliseconds after takeoff.
pub fn pole_at(jump: Jump, time: F64) -> List<Strand> {
  frame = jump.at(time)
  parting = jump.parting()
  seconds = (time - F64(parting.time)) / 1000.0
  if frame.hold == :holding and time <= F64(jump.landing().time) { return frame.strands(jump.flex) }
  if parting.hold is :snapped(section) {
    return broken_pole(jump.flex, parting.body.chord(), section, seconds)
  }

  dropped_pole(jump.flex, parting.body.chord(), seconds)
}

// The middle of the bar, which drops to the mat once it's been touched.
pub fn bar_at(jump: Jump, time: F64) -> Vector {
  resting = bar_position(jump.bar)
  touch = jump.touch else return resting
  flight = fall_seconds(0.6, resting.y - mat_top)
  t = ((time - F64(touch.time)) / 1000.0).clamp(0.0, flight)
  resting + Vector { x: 0.7 * t, y: 0.6 * t - gravity * t * t / 2.0 }
}
