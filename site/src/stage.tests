import test_tabs { BrowserTab, css, role, wait }
import ./camera { Camera }
import ./framing
import ./jump { Jump }
import ./logbook { stand_in_entry }
import ./measuring { distance_to_line, parts_of, verdict_width }
import ./outline
import ./page_steps {
  jump_and_land, open_after_four_jumps, open_window, open_with, set_controls, text_of,
}
import ./plan { Plan, first_plan }
import ./props
import ./rival { Rival }
import ./sample_plans { champion, even_pole, thrown_far_back, weak_fourth }
import ./staging

with test_tabs

fn picture_size(tab: BrowserTab) -> Vector {
  area = tab.bounding_box(css("#stage"))
  Vector { x: area.width, y: area.height }
}

// The color of the picture at a place in the stadium, in the usual view.
fn color_at(tab: BrowserTab, place: Vector) -> Text {
  color_through(tab, Camera(picture_size(tab), 0.0), place)
}

fn color_through(tab: BrowserTab, lens: Camera, place: Vector) -> Text {
  wait(200ms)
  pixel_at(tab, lens, place)
}

fn pixel_at(tab: BrowserTab, lens: Camera, place: Vector) -> Text {
  at = lens.project(place)
  pixel = tab.color_at(css("#stage"), at.x, at.y)
  "#{pixel.r.hex(2)}{pixel.g.hex(2)}{pixel.b.hex(2)}"
}

test "the bar is drawn at the height on the scoreboard" {
  tab = open_with(first_plan)
  expect color_at(tab, Vector { x: 0.6, y: 4.0 }) == paint.ink
  for _ in 0..4 { tab.click("Raise the bar") }
  expect color_at(tab, Vector { x: 0.6, y: 4.2 }) == paint.ink
  expect color_at(tab, Vector { x: 0.6, y: 4.0 }) != paint.ink
}

test "she's drawn where the judge sees her" {
  tab = open_with(champion)
  tab.click("Jump at 4.00 m")
  tab.type("Moment of the jump", "1400")
  shorts = Jump(champion, 400).at(1400.0).body.figure().hips()
  expect color_at(tab, shorts) == "#0b7f86"
  tab.type("Moment of the jump", "300")
  expect color_at(tab, shorts) != "#0b7f86"
}

// Stops the champion's jump at a moment, in a picture whose pixels are under 4 mm wide.
fn open_close_up(time: Int) -> (BrowserTab, Camera) {
  tab = open_with(champion)
  tab.resize(1600, 1100, pixel_ratio: 3.0)
  tab.click("Jump at 4.00 m")
  tab.type("Moment of the jump", "{time}")
  wait(200ms)
  (tab, framing.of_jump(picture_size(tab), Jump(champion, 400), F64(time)))
}

test "the canvas has all of the outline that's judged, and no skin or clothes outside it" {
  set_time_limit(120s)
  (tab, lens) = open_close_up(300)
  jump = Jump(champion, 400)
  strokes = outline.strokes(jump.at(300.0).figure(jump.flex))
  coats = ["#e8a878", "#b97a55", "#19d3b5", "#0b7f86", "#ffd166", "#7a3b1c"]
  var inside = 0, outside = 0
  for stroke in strokes {
    side = if stroke.from == stroke.to {
      Vector { x: 1.0 }
    } else {
      (stroke.to - stroke.from).unit().left()
    }

    edge = stroke.width / 2.0
    for offset in [-edge - 0.008, -edge + 0.008, edge - 0.008, edge + 0.008] {
      place = stroke.from.toward(stroke.to, 0.7) + side * offset
      depths =
        strokes.map(other => other.width / 2.0 - distance_to_line(place, other.from, other.to))

      // A pixel on an edge is a blend of two colors.
      if depths.any(depth => depth.abs() < 0.007) { continue }
      color = pixel_at(tab, lens, place)
      if depths.find_last_where(depth => depth > 0.0) is some(top) {
        expect color == coats[Int(strokes[top].coat)]
        inside += 1
      } else {
        expect coats[..5].all(coat => coat != color)
        outside += 1
      }
    }
  }

  expect inside > 25 and outside > 15
}

test "the pole and the bar are painted as thick as they're judged" {
  set_time_limit(120s)
  (tab, lens) = open_close_up(0)
  third = props.pole_at(Jump(champion, 400), 0.0)[2].points
  (middle, along, edge, color) = each(
    (third[2], third[3] - third[2], 0.0375, "#d6fff8"),
    (Vector { x: 0.933, y: 4.185 }, Vector { x: 0.36, y: 0.2 }, 0.025, paint.gold),
  )

  for side in [along.unit().left(), along.unit().left() * -1.0] {
    expect pixel_at(tab, lens, middle + side * (edge - 0.007)) == color
    expect pixel_at(tab, lens, middle + side * (edge + 0.007)) != color
  }
}

test "a red spot marks where the pole snapped" {
  tab = open_with(weak_fourth)
  jump_and_land(tab)
  jump = Jump(weak_fourth, 400)
  expect color_at(tab, props.crack_position(jump.flex, jump.parting().body.chord(), 3))
    == paint.alarm
}

test "the mat is drawn where the tests of her landing take it to be" {
  tab = open_with(first_plan)
  tab.resize(1366, 660)
  expect [0.92, 4.6].all(x => color_at(tab, Vector { x, y: 0.9 }) == "#3f74ee")
  expect color_at(tab, Vector { x: 0.04, y: 0.4 }) == "#143a3f"
  expect color_at(tab, Vector { x: 5.2, y: 0.4 }) == "#143a3f"
}

// Reads her shorts or her vest back from the picture, and returns the camera that it was found
// through.
fn expect_her_drawn(tab: BrowserTab, jump: Jump, time: F64) -> Camera {
  size = picture_size(tab)
  lens = framing.of_jump(size, jump, time, covered: verdict_width(size))
  figure = staging.tableau(jump, time).figure

  // Her arm may be in front of either.
  expect color_through(tab, lens, figure.hips()) == "#0b7f86"
    or color_through(tab, lens, figure.shoulder().toward(figure.hips(), 0.35)) == "#19d3b5"
  lens
}

test "a jump that outgrows the usual view is drawn, whether it's skipped or dragged through" {
  set_time_limit(120s)
  (chosen, headline, detail) = each(
    (even_pole(5), "The pole knocked the bar off", "peaked at 4.54 m"),
    (even_pole(2), "Section 3 snapped", "bent to 37.1°"),
    (Plan { ..even_pole(3), grip: 400 }, "She went under the bar", "peaked at 3.31 m"),
    (thrown_far_back, "The pole threw her backward", "peaked at 3.01 m"),
  )

  (width, height) = each((1366, 660), (390, 800))
  tab = open_with(chosen)
  tab.resize(width, height)
  jump_and_land(tab)
  expect text_of(tab, ".verdict h2") == headline and text_of(tab, ".verdict p").contains(detail)

  jump = Jump(chosen, 400)
  lens = expect_her_drawn(tab, jump, staging.end_time(jump))
  if jump.outcome is not :snapped(_) {
    expect color_through(tab, lens, jump.highest().body.center) == paint.ink
  }

  tab.type("Moment of the jump", "1200")
  _ = expect_her_drawn(tab, jump, 1200.0)
}

test "the verdict hides neither her nor her peak's label, even at its longest" {
  set_time_limit(120s)
  tab = open_with(thrown_far_back)
  tab.resize(1160, each(660, 760))
  for _ in 0..3 { jump_and_land(tab) }
  tab.click("Ask the coach")
  wait(500ms)

  jump = Jump(thrown_far_back, 400)
  lens = expect_her_drawn(tab, jump, staging.end_time(jump))
  (area, card) = (tab.bounding_box(css("#stage")), tab.bounding_box(css(".verdict")))
  label_corner = lens.project(jump.highest().body.center) - Vector { x: 46.0, y: 30.0 }
  parts = lens.all(parts_of(staging.tableau(jump, staging.end_time(jump)).figure))
  for at in parts + [label_corner] {
    expect area.x + at.x > card.x + card.width or area.y + at.y > card.y + card.height
  }
}

// The slider is long enough to drag, and the other controls of the replay are whole and apart.
fn expect_usable_replay(tab: BrowserTab, width: Int) {
  expect (width, tab.bounding_box("Moment of the jump").width >= 200.0) == (width, true)
  expect not tab.overflows_horizontally(css("html"))
  expect not tab.overflows_horizontally(css(".transport"))
  controls = tab.bounding_boxes(css(".transport button, .transport input, #clock"))
  expect controls.size == 7

  // They take two rows at most.
  expect tab.bounding_box(css(".transport")).height < 110.0
  for i, control in controls {
    expect control.width >= 24.0 and 0.0 <= control.x <= F64(width) - control.width
    expect controls[..i].all(other => not other.overlaps(control))
  }
}

test "on a phone held upright, the replay slider is at least 200 pixels long" {
  (width, height) = each((320, 700), (360, 740), (390, 844))
  tab = open_with(first_plan)
  tab.resize(width, height)
  jump_and_land(tab)
  expect_usable_replay(tab, width)
}

// The clock is at its widest in the run-up, where it has a minus sign.
test "the replay can be used in a window of any width, with a mouse or a finger" {
  set_time_limit(120s)
  tab = open_window(has_touch: each(false, true))
  jump_and_land(tab)
  tab.type("Moment of the jump", "-1000")
  for width in List.filled_by(41, step => 320 + 7 * step) + [640, 960, 961, 1152, 1153, 1920] {
    tab.resize(width, 700)
    expect_usable_replay(tab, width)
  }
}

fn expect_picture_in_sight(tab: BrowserTab, width: Int, height: Int) {
  area = tab.bounding_box(css("#stage"))
  expect area.x >= 0.0 and area.x + area.width <= F64(width)
  expect area.y >= 0.0 and area.y + area.height <= F64(height)
  for other in tab.bounding_boxes(css(".go, .transport, [role=alert]")) {
    expect not other.overlaps(area)
  }
}

test "on a phone held sideways, the whole picture is in sight from the run-up to the landing" {
  set_time_limit(120s)
  (width, height) = each((844, 390), (667, 375))
  tab = open_with(first_plan)
  tab.resize(width, height)
  tab.click("Jump at 4.00 m")
  while not tab.is_visible("Play") {
    expect_picture_in_sight(tab, width, height)
    wait(500ms)
  }

  expect_picture_in_sight(tab, width, height)
  expect not tab.bounding_box(css(".transport")).overlaps(tab.bounding_box(css(".go")))

  // The label is 92 pixels by 20, and its top is 30 above the white spot.
  jump = Jump(first_plan, 400)
  lens = framing.of_jump(picture_size(tab), jump, staging.end_time(jump))
  spot = lens.project(jump.highest().body.center)
  expect labels.peak_label(jump) == "Peak 4.98 m"
  expect color_through(tab, lens, jump.highest().body.center) == paint.ink
  expect spot.y >= 30.0 and 46.0 <= spot.x <= lens.size.x - 46.0
}

test "in any window, from either end of the page, a jump is in sight with nothing over it" {
  set_time_limit(5m)
  tab = open_with(first_plan)
  tab.store(:local, "plan", "damaged, so that a notice is up")
  width = each(320, 568, 740, 960, 1024, 1400)
  for height in [240, 320, 360, 430, 500, 700] {
    for start in ["How it works", "Let go"] {
      tab.resize(width, height)
      tab.focus(start)
      tab.press("j")
      expect_picture_in_sight(tab, width, height)
      wait(100ms)
      expect_picture_in_sight(tab, width, height)
      tab.press("s")

      // She starts again with three attempts.
      tab.store(:local, "career", none)
    }
  }
}

test "the picture comes back into sight when a jump is carried on with, or the phone is turned" {
  tab = open_with(first_plan)
  tab.resize(390, 844)
  tab.click("Jump at 4.00 m")
  tab.resize(844, 390)
  wait(300ms)
  expect_picture_in_sight(tab, 844, 390)
  tab.click("Pause")
  tab.scroll_by(css("html"), 0.0, 600.0)
  expect tab.bounding_box(css("#stage")).y < -100.0
  tab.click("Carry on with the jump")
  expect_picture_in_sight(tab, 844, 390)
}

test "the notice that the browser can't save doesn't cover the picture" {
  tab = open_with(first_plan)
  tab.resize(667, 375)
  tab.set_storage_full(true)
  tab.click("Jump at 4.00 m")
  expect tab.has_text(role(:alert), "couldn't be saved")
  expect_picture_in_sight(tab, 667, 375)
}

test "a replay has its own bar, and the picture is captioned" {
  set_time_limit(120s)
  tab = open_after_four_jumps()
  expect tab.name_of(css("#stage")) == "Jump 4"

  // The caption is a dark pill on the grass, which is longer in a replay.
  grass = picture_size(tab).y - 5.0
  wait(200ms)
  expect [25.0, 200.0].map(x => tab.color_at(css("#stage"), x, grass).g < 0x20) == [true, false]
  tab.click("Watch jump 1")
  tab.click("Skip to the landing")
  expect tab.name_of(css("#stage")) == "Jump 1, a replay from the logbook"
  expect color_at(tab, Vector { x: 0.6, y: 4.0 }) == paint.ink
  expect color_at(tab, Vector { x: 0.6, y: 4.6 }) != paint.ink
  expect [25.0, 200.0].all(x => tab.color_at(css("#stage"), x, grass).g < 0x20)
}

test "Watch brings the whole picture into sight, even in the middle of another replay" {
  set_time_limit(120s)
  tab = open_after_four_jumps()
  tab.store(:local, "plan", "damaged, so that a notice is up")
  for (width, height) in [(320, 700), (844, 390), (667, 375), (1024, 500), (1366, 768)] {
    tab.resize(width, height)
    for _ in 0..2 {
      tab.focus("Watch jump 1")
      tab.scroll_by(css("html"), 0.0, 5000.0)
      expect tab.bounding_box(css("#stage")).y < 0.0
      tab.press("enter")
      expect_picture_in_sight(tab, width, height)
      wait(100ms)
      expect_picture_in_sight(tab, width, height)
    }
  }
}

test "the picture has the other jump's path and peak, and follows the pin" {
  set_time_limit(120s)
  tab = open_with(champion)
  jump_and_land(tab)
  (high, low) = (Jump(champion, 400), Jump(weak_fourth, 400))
  marks = [high.highest().body.center, high.at(2000.0).body.center, low.at(700.0).body.center]
  expect not marks.any(mark => has_rival_at(tab, mark))

  for chosen in [weak_fourth, first_plan] {
    set_controls(tab, chosen)
    jump_and_land(tab)
  }

  expect marks.map(mark => has_rival_at(tab, mark)) == [false, false, true]
  tab.click("Pin jump 1")
  expect marks.map(mark => has_rival_at(tab, mark)) == [true, true, false]
}

// The path is two pixels wide, so this looks at a few.
fn has_rival_at(tab: BrowserTab, place: Vector) -> Bool {
  nudges = [Vector {}, Vector { x: 0.012 }, Vector { x: -0.012 }, Vector { y: 0.012 }]
  nudges.any(nudge => color_at(tab, place + nudge) == paint.rival_ink)
}

test "at 320 by 700, the label of her 5.33 m is above that of the 4.98 m before it" {
  set_time_limit(120s)
  tab = open_with(first_plan)
  tab.resize(320, 700)
  for _ in 0..3 { jump_and_land(tab) }
  set_controls(tab, champion)
  jump_and_land(tab)
  wait(200ms)

  jump = Jump(champion, 460)
  other = Rival(stand_in_entry(3, first_plan, 440))
  lens = framing.of_jump(picture_size(tab), jump, staging.end_time(jump))
  offsets = labels.peak_offsets(lens, jump, other, 0.0)
  hers = lens.project(jump.highest().body.center) + offsets.hers
  below = lens.project(other.jump.value.highest().body.center) + offsets.other
  expect hers.y < below.y

  // Her letters are white, and the other's are pink.
  expect [hers, below].map(center => {
    row = List.filled_by(30, i => tab.color_at(css("#stage"), center.x + F64(i - 15), center.y))
    (row.any(it => it.g > 0xc0), row.any(it => it.r > 0xc0 and it.g < 0x90))
  }) == [(true, false), (false, true)]
}
