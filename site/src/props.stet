// Where the pole and the bar are shown. The fall of a snapped pole or a knocked bar is only for the
// eye.
import math { pi }
import ./body { fall_seconds, gravity }
import ./flex { Flex, links_per_section }
import ./judge { bar_position }
import ./jump { Jump }
import ./outline { Strand, dropped_pole, toppled_back }
import ./pit { box, mat_top }
import ./pole { Section, pole_meters, section_count, section_meters }
import ./vector { Vector, blend, heading }

// The part of a straight pole that's between two distances from its tip.
pub fn straight_pole(
  tip: Vector,
  angle: F64,
  from: F64 = 0.0,
  to: F64 = pole_meters,
) -> List<Strand> {
  var strands = List<Strand>()
  for section in 0..section_count {
    start = max(F64(section) * section_meters, from)
    end = min(F64(section + 1) * section_meters, to)
    if start >= end { continue }
    strands.push(Strand {
      section,
      points: [tip + heading(angle) * start, tip + heading(angle) * end],
    })
  }

  strands
}

// The stump topples, and the top cartwheels away and lands flat.
fn broken_pole(flex: Flex, chord: Vector, section: Section, seconds: F64) -> List<Strand> {
  crack = crack_position(flex, chord, section)
  stump = (F64(section) + 0.5) * section_meters
  to_middle = (pole_meters + stump) / 2.0
  angle = (chord + box - crack).angle().floor_mod(2.0 * pi)
  start = crack + heading(angle) * (to_middle - stump)

  flight = fall_seconds(4.0, start.y)
  t = min(seconds, flight)
  middle = start + Vector { x: -2.5 * t, y: 4.0 * t - gravity * t * t / 2.0 }
  turned = blend(angle, 2.0 * pi, t / flight)
  var strands = straight_pole(box, toppled_back((crack - box).angle(), seconds * 2.0), to: stump)
  strands.append(straight_pole(middle - heading(turned) * to_middle, turned, from: stump))
  for edit strand in strands {
    if strand.section == section { strand.strain = 1.0 }
  }

  strands
}

pub fn crack_position(flex: Flex, chord: Vector, section: Section) -> Vector {
  flex.joints(chord)[section * links_per_section + links_per_section / 2] + box
}

// The pole at this many milliseconds after takeoff.
pub fn pole_at(jump: Jump, time: F64) -> List<Strand> {
  frame = jump.at(time)
  if frame.hold is :snapped(section) {
    parting = jump.parting()
    return broken_pole(jump.flex, parting.body.chord(), section, seconds_since(parting.time, time))
  }

  if time <= F64(jump.landing().time) { return frame.strands(jump.flex) }

  // If she's still holding it when she lands, she drops it then.
  :released(since, chord) = frame.hold
    else return dropped_pole(jump.flex, frame.body.chord(), seconds_since(frame.time, time))
  dropped_pole(jump.flex, chord, seconds_since(since, time))
}

fn seconds_since(start: Int, time: F64) -> F64 { (time - F64(start)) / 1000.0 }

// The middle of the bar, which drops to the mat once it's been touched.
pub fn falling_bar(jump: Jump, time: F64) -> Vector {
  resting = bar_position(jump.bar)
  touch = jump.touch else return resting
  flight = fall_seconds(0.6, resting.y - mat_top)
  t = seconds_since(touch.time, time).clamp(0.0, flight)
  resting + Vector { x: 0.7 * t, y: 0.6 * t - gravity * t * t / 2.0 }
}
