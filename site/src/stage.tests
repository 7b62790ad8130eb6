import test_tabs { BrowserTab, css, wait }
import ./helpers { champion, jump_and_land, open_with, weak_fourth }
import ./camera { Camera }
import ./jump { Jump }
import ./plan { first_plan }
import ./props

with test_tabs

// The color of the picture at a place in the stadium, once the camera has come to rest.
fn color_at(tab: BrowserTab, place: Vector) -> Text {
  wait(200ms)
  area = tab.bounding_box(css("#stage"))
  at = Camera(Vector { x: area.width, y: area.height }, 0.0).project(place)
  pixel = tab.color_at(css("#stage"), at.x, at.y)
  "#{pixel.r.hex(2)}{pixel.g.hex(2)}{pixel.b.hex(2)}"
}

test "the bar is drawn at the height on the scoreboard" {
  tab = open_with(first_plan)
  expect color_at(tab, Vector { x: 0.6, y: 4.0 }) == paint.ink
  for _ in 0..4 { tab.click("Raise the bar") }
  expect color_at(tab, Vector { x: 0.6, y: 4.2 }) == paint.ink
  expect color_at(tab, Vector { x: 0.6, y: 4.0 }) != paint.ink
}

test "she's drawn where the judge sees her" {
  tab = open_with(champion)
  tab.click("Jump at 4.00 m")
  tab.type("Moment of the jump", "1400")
  shorts = Jump(champion, 400).at(1400.0).body.figure().hips()
  expect color_at(tab, shorts) == "#0b7f86"
  tab.type("Moment of the jump", "300")
  expect color_at(tab, shorts) != "#0b7f86"
}

test "a red spot marks where the pole snapped" {
  tab = open_with(weak_fourth)
  jump_and_land(tab)
  jump = Jump(weak_fourth, 400)
  expect color_at(tab, props.crack_position(jump.flex, jump.parting().body.chord(), 3))
    == paint.alarm
}

test "the mat is drawn where the tests of her landing take it to be" {
  tab = open_with(first_plan)
  tab.resize(1366, 660)
  expect [0.92, 4.6].all(x => color_at(tab, Vector { x, y: 0.9 }) == "#3f74ee")
  expect color_at(tab, Vector { x: 0.04, y: 0.4 }) == "#143a3f"
  expect color_at(tab, Vector { x: 5.2, y: 0.4 }) == "#143a3f"
}
