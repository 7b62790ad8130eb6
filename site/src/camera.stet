// Turns meters into pixels.
import ./vector { Vector, blend }

// The usual view takes in this much of the world.
const lowest = -0.75
const least_height = 7.2
const least_width = 8.6
const furthest = 4.2

// No jump peaks this high. A peak's label needs these pixels above it, however short the picture.
const highest_peak = 5.6
const headroom = 32.0

// Things that have depth are drawn askew, and this is how far their far side is from their middle.
pub const depth = Vector { x: 0.36, y: 0.2 }

pub data Camera { size: Vector, scale: F64, left: F64, pan: F64 }

pub fn Camera.new(size: Vector, pan: F64) -> Camera {
  by_height = min(size.y / least_height, (size.y - headroom) / (highest_peak - lowest))
  scale = max(min(by_height, size.x / least_width), 1.0)
  spare = size.x / scale - least_width
  Camera { size, scale, left: furthest + spare * 0.22 - size.x / scale + pan, pan }
}

pub fn Camera.project(self, at: Vector) -> Vector {
  Vector { x: (at.x - @left) * @scale, y: @size.y - (at.y - lowest) * @scale }
}

pub fn Camera.at(self, x: F64, y: F64) -> Vector { @project(Vector { x, y }) }

pub fn Camera.all(self, points: [Vector]) -> List<Vector> { points.map(at => @project(at)) }

pub fn Camera.right(self) -> F64 { @left + @size.x / @scale }

// A place along the runway to keep in view, and the pixels that it needs on each side. It also has
// to be clear of `covered` pixels at the picture's left.
pub data Sight { x: F64, room: F64 = 0.0, covered: F64 = 0.0 }

// Changes the view as little as will show all of these. It slides if that's enough, and otherwise
// draws back.
pub fn Camera.showing(self, sights: [Sight]) -> Camera {
  var scale = @scale
  for first in sights {
    for last in sights.filter(other => other.x > first.x) {
      pixels = @size.x - first.covered - first.room - last.room
      scale = min(scale, max(pixels / (last.x - first.x), 1.0))
    }
  }

  var left = @left
  for sight in sights { left = max(left, sight.x - (@size.x - sight.room) / scale) }
  for sight in sights {
    left = min(left, sight.x - (sight.covered + sight.room) / scale)
  }

  Camera { size: @size, scale, left, pan: @pan + (left - @left) }
}

pub fn Camera.toward(self, other: Camera, share: F64) -> Camera {
  Camera {
    size: @size,
    scale: blend(@scale, other.scale, share),
    left: blend(@left, other.left, share),
    pan: blend(@pan, other.pan, share),
  }
}

// What's further away slides past more slowly.
pub fn Camera.distant(self, share: F64) -> Camera {
  Camera { ..self, left: @left - @pan * (1.0 - share) }
}

test "the takeoff, the highest bar and the mat are in view on any screen" {
  size = each(Vector { x: 340.0, y: 320.0 }, Vector { x: 1400.0, y: 420.0 })
  for corner in Camera(size, 0.0).all([Vector { x: -4.3 }, Vector { x: 4.0, y: 6.3 }]) {
    expect 0.0 < corner.x < size.x and 0.0 < corner.y < size.y
  }
}
