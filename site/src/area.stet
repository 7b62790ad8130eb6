// Rectangles on a canvas, for keeping labels apart.
import ./vector { Vector }

// It reaches this far to each side of its center.
pub data Area { center: Vector, reach: Vector }

pub fn Area.meets(self, other: Area) -> Bool {
  (apart, needed) = (@center - other.center, @reach + other.reach)
  apart.x.abs() < needed.x and apart.y.abs() < needed.y
}

// Slides it sideways as little as will put all of it on the canvas.
pub fn Area.within(self, size: Vector) -> Area {
  Area { ..self, center: Vector { ..@center, x: max(min(@center.x, size.x - @reach.x), @reach.x) } }
}
