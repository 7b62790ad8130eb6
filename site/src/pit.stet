// Where things stand, in meters. The origin is on the ground above the box that the pole is planted
// in, x points toward the mat, and y points up.
import ./vector { Vector }

pub const box = Vector { y: -0.2 }
pub const bar_x = 0.6
pub const mat_front = 0.25
pub const mat_top = 0.8
