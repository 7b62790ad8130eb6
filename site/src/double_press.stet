// Keeps a press from counting twice. A plain <button> will do if a second press is harmless and the
// first moves nothing. Any other should be a GuardedButton. None needs a guard for a held key,
// which Stet counts as one press.
import browser
import ./vector { Vector }

// Say `counts_once` if pressing it again at once would do something else, or start over.
//
// Say `moves_things` if a press may scroll the page or take the button away. That leaves something
// else under the second half of a double click or tap, and the rest of this file keeps that half
// from every other control. A link that moves things says `data-moves-things` itself.
pub view GuardedButton(
  counts_once: Bool = false,
  moves_things: Bool = false,
  children: view(),
  on.press,
  ...button,
) {
  <button
    data-moves-things={if moves_things { "" } else { none }}
    on.click={if event.click_count <= 1 or not counts_once { on.press() }}
    ...
  >
    children()
  </button>
}

// How soon and how near the second half comes. A mouse can be set to be slow, and a finger strays.
table Pointer | within: Duration | pixels: F64 {
  mouse       | 900ms            | 8.0
  finger      | 500ms            | 32.0
}

data Press { control: browser.Element, pointer: Pointer, place: Vector }

// The press that could still turn out to be a first half.
var recent: Press? = none

action remember(press: Press) {
  restart if running

  @recent = press
  await sleep(press.pointer.within)
  @recent = none
}

fn place(event: MouseEvent) -> Vector { Vector { x: event.client_x, y: event.client_y } }

// Returns whether it was stopped.
fn stop_if_stray(event: MouseEvent) -> ignorable Bool {
  first = @recent else return false
  is_near = (place(event) - first.place).length() <= first.pointer.pixels
  if not is_near or first.control.contains(event.target_element) { return false }
  event.stop_propagation()

  // That covers the rest of this press, and a third.
  remember(first)
  true
}

fn hear_click(event: browser.PointerEvent) {
  // A key's click has a count of 0.
  if event.detail == 0 { return }
  if stop_if_stray(event) {
    event.prevent_default()
  } else if event.target_element?.closest("[data-moves-things]") is some(control) {
    pointer: Pointer = if event.pointer_type == "mouse" { :mouse } else { :finger }
    remember(Press { control, pointer, place: place(event) })
  } else {
    @recent = none
  }
}

// These hear a press before any control does. It's at a mousedown that the browser moves a slider
// or the focus.
pub fn listen() {
  window.on_pointerdown(event => stop_if_stray(event), capture: true)
  window.on_mousedown(event => if stop_if_stray(event) { event.prevent_default() }, capture: true)
  window.on_click(event => hear_click(event), capture: true)

  // Whoever has turned the wheel is aiming afresh.
  window.on_wheel(_ => @recent = none, passive: true)
}
