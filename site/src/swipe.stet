// Tells a finger that's dragging along a control from one that's scrolling past it.
import ./vector { Vector }

// In pixels. A browser has decided whether to scroll by the time that a finger has gone this far.
const settling_distance = 16.0

pub type Course = unsettled | along | across

pub type Swipe { pointer: Int, start: Vector, pub readonly course: Course }

fn place(event: PointerEvent) -> Vector { Vector { x: event.client_x, y: event.client_y } }

// A pen scrolls as a finger does. A mouse can't, so it drags from the start.
pub fn Swipe.new(press: PointerEvent) -> Swipe {
  course: Course = if press.touch or press.pen { :unsettled } else { :along }
  Swipe { pointer: press.id, start: place(press), course }
}

// The browser may take one that's very near 45 degrees either way, so that's never a drag.
pub fn Swipe.follow(edit self, move: PointerEvent, is_upright: Bool = false) {
  gone = place(move) - @start
  if move.id != @pointer or @course != :unsettled or gone.length() < settling_distance { return }
  (along, across) = if is_upright { (gone.y, gone.x) } else { (gone.x, gone.y) }
  @course = if along.abs() > across.abs() + 2.0 { :along } else { :across }
}
