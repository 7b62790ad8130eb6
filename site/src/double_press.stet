// A press may scroll the page or take its own button away, which leaves something else under the
// second half of a double click or tap. After a press of a control that says `data-moves-things`,
// this keeps that half from every other.
import browser
import ./vector { Vector }

// How soon and how near the second half comes. A mouse can be set to be slow, and a finger strays.
table Pointer | within: Duration | pixels: F64 {
  mouse       | 900ms            | 8.0
  finger      | 500ms            | 32.0
}

data Press { control: browser.Element, pointer: Pointer, place: Vector }

// The press that could still turn out to be a first half.
var recent: Press? = none

action remember(press: Press) {
  restart if running

  @recent = press
  await sleep(press.pointer.within)
  @recent = none
}

fn place(event: MouseEvent) -> Vector { Vector { x: event.client_x, y: event.client_y } }

// Returns whether it was stopped.
fn stop_if_stray(event: MouseEvent) -> ignorable Bool {
  first = @recent else return false
  is_near = (place(event) - first.place).length() <= first.pointer.pixels
  if not is_near or first.control.contains(event.target_element) { return false }
  event.stop_propagation()

  // That covers the rest of this press, and a third.
  remember(first)
  true
}

fn hear_click(event: browser.PointerEvent) {
  // A key's click has a count of 0.
  if event.detail == 0 { return }
  if stop_if_stray(event) {
    event.prevent_default()
  } else if event.target_element?.closest("[data-moves-things]") is some(control) {
    pointer: Pointer = if event.pointer_type == "mouse" { :mouse } else { :finger }
    remember(Press { control, pointer, place: place(event) })
  } else {
    @recent = none
  }
}

// These hear a press before any control does. It's at a mousedown that the browser moves a slider
// or the focus.
pub fn listen() {
  window.on_pointerdown(event => stop_if_stray(event), capture: true)
  window.on_mousedown(event => if stop_if_stray(event) { event.prevent_default() }, capture: true)
  window.on_click(event => hear_click(event), capture: true)

  // Whoever has turned the wheel is aiming afresh.
  window.on_wheel(_ => @recent = none, passive: true)
}
