// Where things stand, in meters. The origin is on the ground above the box that the pole is planted
// in, x points toward the mat, and y points up.
import ./camera { depth }
import ./vector { Vector }

pub const box = Vector { y: -0.2 }
pub const bar_x = 0.6
pub const mat_top = 0.8

// For the flight and the judge, she's over the mat once she's past this.
pub const runway_end = 0.25

// The mat as it's drawn: the two ends of its middle line, and the way from its near side to its far
// one. The flight and the judge don't go by these.
pub const mat_start = runway_end + 0.4
pub const mat_end = 4.6
pub const mat_across = depth * 3.0
