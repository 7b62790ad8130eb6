// The browser's slider moves to a finger as soon as that lands, even if it's only scrolling past.
// This one waits until the finger has dragged along it, or has lifted from a tap.
import browser
import ./swipe

pub view Slider(setting: Int, is_upright: Bool = false, on.set: Int, ...input) {
  // The browser ends a swipe when it scrolls, but goes on moving the slider until the touch ends.
  var is_touched = false
  live gesture = swipe.tracker(is_upright: is_upright)

  // Where a tap would put it. A touch that stops the page from gliding on isn't one.
  var tapped: Int? = none
  var is_braking = false

  <input
    type="range"
    value={setting}
    on.touchstart={
      @is_touched = true
      @is_braking = browser.event_of(event.handle)?.cancelable == false
    }
    on.touchend={@is_touched = false}
    on.touchcancel={@is_touched = false}
    on.pointerdown={
      @gesture.begin(event)
      @tapped = none
    }
    on.pointermove={@gesture.follow(event)}
    on.pointerup={if @gesture.lift() and @tapped is some(chosen) { on.set(chosen) }}
    on.pointercancel={@gesture.cancel()}
    on.input={
      if not @is_touched or @gesture.is_drag {
        on.set(value)
      } else if not @is_braking {
        @tapped = value
      }
    }
    ...
  />
}
