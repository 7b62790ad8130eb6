// The solid shapes of the vaulter, her pole and the bar, in meters. The picture paints these and
// the judge tests them, so neither has sizes of its own.
import math { pi }
import ./flex { Flex, links_per_section }
import ./pit { box }
import ./pole { Bends, Pole, Section, section_count }
import ./pose { Figure, Limb }
import ./vector { Vector, heading }

pub const bar_width = 0.05

pub type Coat = skin | shaded_skin | vest | shorts | shoe | hair

// A straight line with round ends. If its ends are the same, it's a disc.
pub data Stroke { from: Vector, to: Vector, width: F64, coat: Coat }

fn Stroke.new(from: Vector, to: Vector, width: F64, coat: Coat) -> Stroke {
  Stroke { from, to, width, coat }
}

// All of her but her ponytail, from her far side to her near one.
pub fn strokes(figure: Figure) -> List<Stroke> {
  var all = List<Stroke>()
  add_arm(edit all, figure.arms[1], :shaded_skin)
  add_leg(edit all, figure.legs[1], :shaded_skin, figure.facing)
  add_trunk(edit all, figure.hips(), figure.shoulder())
  add_leg(edit all, figure.legs[0], :skin, figure.facing)
  add_head(edit all, figure)
  add_arm(edit all, figure.arms[0], :skin)
  all
}

fn add_arm(edit all: List<Stroke>, arm: Limb, coat: Coat) {
  all.push(Stroke(arm.root, arm.joint, 0.09, coat))
  all.push(Stroke(arm.joint, arm.end, 0.07, coat))
}

fn add_leg(edit all: List<Stroke>, leg: Limb, coat: Coat, facing: F64) {
  all.push(Stroke(leg.root, leg.joint, 0.135, coat))
  all.push(Stroke(leg.joint, leg.end, 0.09, coat))
  all.push(Stroke(leg.root, leg.root.toward(leg.joint, 0.25), 0.17, :shorts))
  shin = (leg.end - leg.joint).unit()
  all.push(Stroke(leg.end, leg.end + shin.left() * (0.1 * facing) + shin * 0.03, 0.07, :shoe))
}

fn add_trunk(edit all: List<Stroke>, hips: Vector, shoulder: Vector) {
  all.push(Stroke(hips, shoulder.toward(hips, 0.3), 0.17, :skin))
  all.push(Stroke(shoulder.toward(hips, 0.1), shoulder.toward(hips, 0.42), 0.21, :vest))
  all.push(Stroke(hips, hips.toward(shoulder, 0.1), 0.2, :shorts))
}

fn add_head(edit all: List<Stroke>, figure: Figure) {
  (crown, face) = (by_head(figure, 0.03, 0.02), by_head(figure, -0.02, -0.015))
  all.push(Stroke(figure.shoulder(), figure.head, 0.07, :skin))
  all.push(Stroke(crown, crown, 0.216, :hair))
  all.push(Stroke(face, face, 0.176, :skin))
}

// It's only for the eye, since loose hair can't move a bar.
pub fn ponytail(figure: Figure) -> [Vector; 3] {
  tip = by_head(figure, 0.23, 0.02) - Vector { y: 0.14 }
  [by_head(figure, 0.11, 0.02), by_head(figure, 0.2, 0.0), tip]
}

fn by_head(figure: Figure, behind: F64, above: F64) -> Vector {
  up = (figure.shoulder() - figure.hips()).unit()
  figure.head + up.left() * (figure.facing * behind) + up * above
}

// A stretch of one section. Its strain is its bend as a share of its limit.
pub data Strand { section: Section, points: List<Vector>, strain: F64 = 0.0 }

// A stiffer section is thicker.
pub fn Strand.width(self, built: Pole) -> F64 { 0.035 + 0.005 * F64(built.sections[@section]) }

pub fn bent_pole(flex: Flex, chord: Vector, bends: Bends) -> List<Strand> {
  joints = flex.joints(chord).map(joint => joint + box)
  var strands = List<Strand>()
  for section in 0..section_count {
    first = section * links_per_section
    end = if section == section_count - 1 { joints.size } else { first + links_per_section + 1 }
    strain = flex.pole.strain(section, bends)
    strands.push(Strand { section, points: joints[first..end], strain })
  }

  strands
}

// A pole that has its tip in the box lies on the runway at this angle, or beside the mat at that.
const runway_angle = pi - 0.06
const mat_side_angle = -0.02

// A pole that leans further over the mat than this is past the uprights, even at the lowest bar.
const tipping_angle = 80.0.to_radians()

fn toppling(seconds: F64) -> F64 { 0.35 * seconds + 0.9 * seconds * seconds }

pub fn toppled_back(angle: F64, seconds: F64) -> F64 {
  min(angle.floor_mod(2.0 * pi) + toppling(seconds), runway_angle)
}

// A pole that's let go springs straight. She pushes it back toward the runway, unless she has
// carried it past the uprights, and then it falls where it is.
pub fn dropped_pole(flex: Flex, chord: Vector, seconds: F64) -> List<Strand> {
  held = flex.grip - chord.length()
  eased = held * (-seconds / 0.06).exp()
  (angle, squeeze) = if chord.angle() < tipping_angle {
    // If its tip has lifted out of the box, it stays out.
    (max(chord.angle() - toppling(seconds), mat_side_angle), min(eased, held))
  } else {
    (toppled_back(chord.angle(), seconds), eased)
  }

  bent_pole(flex, heading(angle) * (flex.grip - squeeze), flex.bends(squeeze))
}
