// Steps and questions that page tests share.
import json
import test_tabs { BoundingBox, BrowserTab, css, open_blank_tab }
import ./career { Career }
import ./plan { Plan, first_plan }
import ./sample_plans { champion }
import ./vector { Vector }

// Opens the page with a plan already on the workbench. Few frames keep the tests quick.
pub fn open_with(chosen: Plan) -> BrowserTab {
  tab = open_blank_tab()
  tab.set_frame_rate(10)
  tab.visit("/")
  tab.store(:local, "plan", json.encode(chosen))
  tab
}

pub fn text_of(tab: BrowserTab, selector: Str) -> Text { tab.texts(css(selector)).join(" | ") }

pub fn score(tab: BrowserTab) -> Text {
  "{text_of(tab, "#bar")}, {tab.name_of(css("#attempts"))}, {text_of(tab, "#record")}"
}

// The ten sliders, each with its value in this plan.
fn settings(chosen: Plan) -> List<(Text, Int)> {
  List.filled_by(6, i => ("Stiffness of section {i + 1}", Int(chosen.pole.sections[i]))) + [
    ("Grip", chosen.grip),
    ("Swing", chosen.timing.swing),
    ("Upside down", chosen.timing.turn),
    ("Let go", chosen.timing.release),
  ]
}

pub fn set_controls(tab: BrowserTab, chosen: Plan) {
  for (name, value) in settings(chosen) { tab.type(name, "{value}") }
}

pub fn expect_controls(tab: BrowserTab, chosen: Plan) {
  for (name, value) in settings(chosen) { expect (name, tab.value(name)) == (name, "{value}") }
}

pub fn jump_and_land(tab: BrowserTab) {
  tab.click(css(".go"))
  tab.click("Skip to the landing")
}

// She has cleared 4.00 m, 4.20 m and 4.40 m with the opening plan, and missed 4.60 m once.
pub fn open_after_four_jumps() -> BrowserTab {
  tab = open_with(first_plan)
  for _ in 0..4 { jump_and_land(tab) }
  tab
}

// The first cell of each entry in the logbook.
pub fn listed(tab: BrowserTab) -> Text { text_of(tab, ".entry > :first-child") }

// Presses and lets go at a point of the window, whatever is there.
pub fn click_spot(tab: BrowserTab, spot: Vector) {
  point_at_spot(tab, spot)
  tab.pointer_down()
  tab.pointer_up()
}

pub fn point_at_spot(tab: BrowserTab, spot: Vector) {
  page = tab.bounding_box(css("html"))
  tab.point_at(css("html"), spot.x - page.x, spot.y - page.y)
}

// The point of the window that's these shares of the way across and down an area.
pub fn spot_in(area: BoundingBox, across: F64 = 0.5, down: F64 = 0.5) -> Vector {
  Vector { x: area.x + area.width * across, y: area.y + area.height * down }
}

// Opens the page without saving anything first. The window is a laptop's unless it's given.
pub fn open_window(width: Int = 1366, height: Int = 768, has_touch: Bool = false) -> BrowserTab {
  tab = open_blank_tab()
  if has_touch { tab.add_touch_screen() }
  tab.set_frame_rate(10)
  tab.resize(width, height)
  tab.visit("/")
  tab
}

pub fn open_on_a_phone() -> BrowserTab { open_window(width: 390, height: 844, has_touch: true) }

// Scrolls the page so that the target is as near the middle of a phone's window as it can be.
pub fn bring_to_middle(tab: BrowserTab, target: Str) -> BoundingBox {
  tab.scroll_by(css("html"), 0.0, tab.bounding_box(target).y - 400.0)
  tab.bounding_box(target)
}

// Puts a finger on a point of the window, and moves it by each of these steps. It returns how far
// down the page that scrolled.
pub fn swipe(tab: BrowserTab, from: Vector, steps: [Vector]) -> F64 {
  top = tab.bounding_box(css("html")).y
  tab.finger_down(css("html"), from.x, from.y - top)
  var at = from
  for step in steps {
    at = at + step
    tab.finger_move(css("html"), at.x, at.y - tab.bounding_box(css("html")).y)
  }

  tab.finger_up()
  top - tab.bounding_box(css("html")).y
}

// She has jumped four times, and the champion's plan is set aside for that of jump 1.
pub fn set_champion_aside(tab: BrowserTab) {
  for _ in 0..4 { jump_and_land(tab) }
  set_controls(tab, champion)
  tab.click("Use this plan, from jump 1")
}

pub fn shown_and_saved(tab: BrowserTab) -> List<Text> {
  [tab.screen()] + ["plan", "career"].map(key => tab.stored(:local, key) else "")
}

pub fn saved_in(tab: BrowserTab) -> Career {
  text = tab.stored(:local, "career") else return Career()
  json.try_decode<Career>(text) else panic("the career can't be read")
}
