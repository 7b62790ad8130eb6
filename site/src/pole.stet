// The pole as it's built: its sections, what they weigh, and how far each one may bend.
import json { Json }

pub const section_count = 6
pub const section_meters = 0.75
pub const pole_meters = section_meters * F64(section_count)
pub const softest = 1
pub const stiffest = 12

// Sections are counted from the tip, which is the end that goes into the box.
pub type Section = Int where 0 <= it < section_count
pub type Stiffness = Int where softest <= it <= stiffest

// How far each section turns from one of its ends to the other, in tenths of a degree.
pub type Bends = [Int; section_count]

pub data Pole { sections: [Stiffness; section_count] }
pub Pole is Json

// The moment that it takes to bend a section, in newton meters for each radian in a meter.
pub fn rigidity(stiffness: Stiffness) -> F64 { 450.0 + 150.0 * F64(stiffness) }

// A stiffer section has a thicker wall, so it weighs more and can't bend as far.
fn section_grams(stiffness: Stiffness) -> Int { 110 + 50 * stiffness }

// The most that a section can bend and stay whole, in tenths of a degree.
pub fn bend_limit(stiffness: Stiffness) -> Int { 390 - 10 * stiffness }

pub fn Pole.grams(self) -> Int { @sections.sum(section_grams) }

// How fast she reaches the box with this pole, in millimeters a second.
pub fn Pole.run_speed(self) -> Int { 10_300 - @grams() * 4 / 5 }

pub proof fn a_heavier_pole_slows_the_run(light: Pole, heavy: Pole) {
  claim if light.grams() < heavy.grams() { light.run_speed() > heavy.run_speed() }
}

pub fn Pole.is_overbent(self, section: Section, bends: Bends) -> Bool {
  bends[section] > bend_limit(@sections[section])
}

// The section that these bends would snap. Of several, it's the one furthest past its limit.
pub fn Pole.breaking_section(self, bends: Bends) -> Section? {
  claim if result is some(broken) { bends[broken] > bend_limit(@sections[broken]) }
  claim (result is none) == every i in 0..section_count { bends[i] <= bend_limit(@sections[i]) }

  var worst: Section? = none
  for section in 0..section_count {
    if not @is_overbent(section, bends) { continue }
    if worst is some(other) and @strain(other, bends) >= @strain(section, bends) { continue }
    worst = section
  }

  worst
}

// A section's bend as a share of its limit, so that it snaps above 1.
pub fn Pole.strain(self, section: Section, bends: Bends) -> F64 {
  F64(bends[section]) / F64(bend_limit(@sections[section]))
}
