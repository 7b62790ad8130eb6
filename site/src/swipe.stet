// Tells a finger that's dragging along a control from one that's scrolling past it.
import ./vector { Vector }

// In pixels. A browser has decided whether to scroll by the time that a finger has gone this far.
const settling_distance = 16.0

type Course = unsettled | along | across

// A control calls `begin` at a pointerdown, `follow` at a pointermove, `lift` at a pointerup, and
// `cancel` at a pointercancel, which comes when the browser starts to scroll.
pub helper tracker(is_upright: Bool = false) {
  var press: PointerEvent? = none
  var course = Course.unsettled

  pub live is_drag = @press is not none and @course == :along

  // A pen scrolls as a finger does. A mouse can't, so it drags from the start.
  pub fn begin(event: PointerEvent) {
    @press = event
    @course = if event.touch or event.pen { :unsettled } else { :along }
  }

  // The browser may take one that's very near 45 degrees either way, so that's never a drag.
  pub fn follow(move: PointerEvent) {
    start = @press else return
    gone = Vector { x: move.client_x - start.client_x, y: move.client_y - start.client_y }
    if move.id != start.id or @course != :unsettled or gone.length() < settling_distance { return }
    (along, across) = if is_upright { (gone.y, gone.x) } else { (gone.x, gone.y) }
    @course = if along.abs() > across.abs() + 2.0 { :along } else { :across }
  }

  // Returns whether it was a tap.
  pub fn lift() -> Bool { @press.take() is not none and @course == :unsettled }

  pub fn cancel() { @press = none }
}
