import test_tabs { BoundingBox, BrowserTab, css, wait }
import ./jump { Jump }
import ./page_steps { jump_and_land, open_window, open_with, text_of }
import ./paint { point }
import ./plan { Plan, first_plan }
import ./sample_plans {
  bends_twice, champion, peaks_on_the_pole, snaps_after_peak, thrown_far_back, weak_fourth,
}

with test_tabs

fn figures(tab: BrowserTab) -> Map<Text, Int> {
  var found = Map<Text, Int>()
  values = tab.texts(css(".figures dd"))
  for i, name in tab.texts(css(".figures dt")) {
    found[name] = values[i].replace(",", "").replace(" J", "").to_int() else panic("not a figure")
  }

  found
}

fn figure(tab: BrowserTab, name: Str) -> Int { figures(tab).get(name) else panic("no such figure") }

// Where a moment is along the chart, which runs from −0.16 s to 2.2 s. This doesn't ask its code.
fn x_of(area: BoundingBox, time: F64) -> F64 { area.width * (time + 160.0) / 2360.0 }

// The stream that's painted at a moment, this share of the way down the river. Specks of light
// drift over it, so this looks at a few pixels.
fn painted_stream(tab: BrowserTab, time: F64, share: F64) -> Stream? {
  area = tab.bounding_box(css("#river"))
  for nudge in [0.0, 3.0, -3.0] {
    x = x_of(area, time)
    pixel = tab.color_at(css("#river"), x, 24.0 + (area.height - 44.0) * share + nudge)
    color = "#{pixel.r.hex(2)}{pixel.g.hex(2)}{pixel.b.hex(2)}"
    if Stream.all.first_where(stream => stream.color == color) is some(stream) { return stream }
  }

  none
}

test "before a jump, the figures are those of the pole that's being built" {
  tab = open_with(first_plan)
  tab.type("Stiffness of section 1", "1")

  // The pole weighs 2.21 kg, and 60 kg at 8.532 m/s is 2,184 J.
  expect text_of(tab, "#supply") == "2,184 J from the run, and at most 900 J from her muscles"
  expect figures(tab).values() == [900, 2184, 0, 0, 0, 0, 0, 0, 0]
}

test "the figures always add up to her run and her muscles" {
  tab = open_with(champion)
  tab.click("Jump at 4.00 m")
  for time in ["100", "500", "900", "1300", "3000"] {
    tab.type("Moment of the jump", time)
    expect (figures(tab).values().sum() - (2143 + 900)).abs() <= 4
  }
}

test "after the landing, the figures are those at the top of the jump" {
  tab = open_with(champion)
  jump_and_land(tab)
  rise = Jump(champion, 400).frames.map(frame => frame.body.center.y - 1.05).max() else 0.0
  expect F64(figure(tab, "Height")).is_near(588.6 * rise, 0.6) and figure(tab, "Bend") == 0
  expect tab.is_visible("When the climb ended")
}

test "her climb ends at her peak, though she's still holding the pole" {
  tab = open_with(peaks_on_the_pole)
  jump_and_land(tab)
  expect text_of(tab, ".figures h3") == "When the climb ended | Wasted"
  expect ["Height", "Speed", "Muscle to spare"].map(name => figure(tab, name)) == [1375, 134, 309]
  expect text_of(tab, ".verdict p").contains("peaked at 3.39 m")
  expect text_of(tab, ".verdict p").ends_with("530 J absorbed by her body as she braced.")
}

test "the speed of her fall isn't counted as speed that never became height" {
  tab = open_with(thrown_far_back)
  jump_and_land(tab)
  expect (figure(tab, "Height"), figure(tab, "Speed")) == (1154, 588)
  expect text_of(tab, ".verdict p").ends_with("588 J of speed that never became height.")
  wait(200ms)
  expect painted_stream(tab, 1700.0, 0.5) == Stream.height
}

test "the figures and the chart run on to a snap that comes after her peak" {
  tab = open_with(snaps_after_peak)
  jump_and_land(tab)
  expect text_of(tab, ".figures h3") == "When the pole snapped | Wasted"
  expect text_of(tab, ".verdict h2") == "Section 3 snapped" and figure(tab, "Snapped pole") == 659
  expect text_of(tab, ".verdict p").ends_with("659 J lost with the broken pole.")
  wait(200ms)
  expect painted_stream(tab, 2100.0, 0.6) == Stream.snap

  // She peaks at 0.77 s, and a white ring marks the snap at 1.24 s.
  jump = Jump(snaps_after_peak, 400)
  expect [jump.highest().time, jump.reckoning().time].map(seconds) == ["0.77 s", "1.24 s"]
  area = tab.bounding_box(css("#river"))
  ring_x = x_of(area, F64(jump.reckoning().time)) - 6.0
  pixels = List.filled_by(20, row => tab.color_at(css("#river"), ring_x, 40.0 + 2.0 * F64(row)))
  expect pixels.any(pixel => pixel.r > 220 and pixel.g > 220 and pixel.b > 220)

  tab.type("Moment of the jump", "1000")
  expect text_of(tab, ".figures h3") == "At 1.00 s | Wasted"
}

test "a snap before her peak leaves the figures at the end of her climb" {
  tab = open_with(weak_fourth)
  jump_and_land(tab)
  expect text_of(tab, ".figures h3") == "When the climb ended | Wasted"
}

test "the opening plan ends with 2,313 J of height and 133 J of speed" {
  tab = open_with(first_plan)
  jump_and_land(tab)
  expect (figure(tab, "Height"), figure(tab, "Speed")) == (2313, 133)
}

test "the bend that she lets go of is shown as left in the pole" {
  tab = open_with(Plan { ..first_plan, timing: first_plan.timing.moved(:release, 600) })
  tab.click("Jump at 4.00 m")
  tab.type("Moment of the jump", "600")
  bend = figure(tab, "Bend")
  tab.click("Skip to the landing")
  expect bend > 400 and figure(tab, "Left in the pole") == bend and figure(tab, "Snapped pole") == 0
}

test "the chart paints speed, then bend, then height, and only as far as she has got" {
  tab = open_with(champion)
  tab.click("Jump at 4.00 m")
  tab.type("Moment of the jump", "800")
  wait(200ms)
  expect painted_stream(tab, -80.0, 0.4) == Stream.speed
  expect painted_stream(tab, 420.0, 0.45) == Stream.bend
  expect painted_stream(tab, 1700.0, 0.2) is none
  tab.click("Skip to the landing")
  wait(200ms)
  expect painted_stream(tab, 1700.0, 0.2) == Stream.height
}

test "a snap is painted as a stream of waste" {
  tab = open_with(weak_fourth)
  jump_and_land(tab)
  wait(200ms)
  expect painted_stream(tab, 1200.0, 0.7) == Stream.snap
}

// Places all across the height stream at a moment, as shares of the way down the river.
fn across_height(jump: Jump, time: F64) -> List<F64> {
  crossing = river.course(jump).first_where(it => it.time == time) else panic("no such crossing")
  List.filled_by(41, step => crossing.of(:height).at(0.1 + 0.02 * F64(step)))
}

test "on a phone, the label of a late snap doesn't run off the chart" {
  tab = open_with(bends_twice)
  tab.resize(390, 1000)
  jump_and_land(tab)
  wait(200ms)
  expect text_of(tab, ".verdict h2") == "Section 4 snapped"
  for share in across_height(Jump(bends_twice, 400), 2190.0) {
    expect painted_stream(tab, 2190.0, share) == Stream.height
  }
}

// She has snapped the pole late in the jump, in a window this wide.
fn open_late_snap(width: Int) -> BrowserTab {
  tab = open_with(bends_twice)
  tab.resize(width, 740)
  jump_and_land(tab)
  wait(200ms)
  tab
}

test "on a phone, the word Takeoff isn't cut by the chart's edge" {
  tab = open_late_snap(each(320, 360))
  bottom = tab.bounding_box(css("#river")).height
  inked = [0.0, 4.0, 5.0, 6.0].map(
    x => List.filled_by(16, row => tab.color_at(css("#river"), x, bottom - 1.0 - F64(row)).a).max()
  )

  expect inked[0] == 0 and inked[1..].any(opacity => opacity != 0)
}

test "on a phone, no stream's name runs under the label of a snap" {
  set_time_limit(120s)
  tab = open_late_snap(each(320, 360))
  area = tab.bounding_box(css("#river"))

  // The label is a dark pill, 132 pixels by 20, on the left of the mark. Only letters are as dark.
  jump = Jump(bends_twice, 400)
  snapped_at = F64(jump.parting().time)
  before = river.course(jump).last_where(it => it.time < snapped_at) else panic("no such crossing")
  share = before.of(:bend).at(before.sections[..3].sum() + before.sections[3] / 2.0)
  mark = chart.place(point(area.width, area.height), snapped_at, share)
  for step in 0..55 {
    x = mark.x - 127.0 + 2.0 * F64(step)
    for y in [mark.y - 11.5, mark.y + 11.5] {
      pixel = tab.color_at(css("#river"), x, y)
      expect pixel.r + pixel.g + pixel.b > 150
    }
  }
}

// Each figure is on one line, with a gap before it, and nothing in the panel runs into anything.
fn expect_figures_apart(tab: BrowserTab) {
  (names, amounts) =
    (tab.bounding_boxes(css(".figures dt")), tab.bounding_boxes(css(".figures dd")))
  expect names.size == 9
  for i, name in names {
    expect amounts[i].x - (name.x + name.width) >= 6.0 and amounts[i].height < 24.0
  }

  parts = names + amounts + tab.bounding_boxes(css(".energy :is(h2, h3, #supply, canvas)"))
  for i, part in parts { expect parts[..i].all(other => not other.overlaps(part)) }
  expect not tab.overflows_horizontally(css(".energy, .figures dt, .figures dl, .figures h3"))
}

test "on a phone, there's a gap between each figure and its name" {
  tab = open_late_snap(each(320, 360))
  expect figure(tab, "Bracing her body") == 453
  expect_figures_apart(tab)
}

test "at any width, the figures are whole and apart, and the invitation is clear of the axis" {
  set_time_limit(120s)
  tab = open_with(each(bends_twice, thrown_far_back, champion))
  widths = [320, 340, 360, 384, 385, 390, 412, 480, 640, 641, 961, 1400]
  for width in widths {
    tab.resize(width, 740)
    expect_figures_apart(tab)
    (area, words) = (tab.bounding_box(css("#river")), tab.bounding_box(css(".river p")))
    expect words.y + words.height <= area.y + area.height - 16.0
  }

  jump_and_land(tab)
  for width in widths {
    tab.resize(width, 740)
    expect_figures_apart(tab)
  }
}

test "no line cuts across her height while the pole is straight between two bends" {
  tab = open_with(bends_twice)
  jump_and_land(tab)
  wait(200ms)
  area = tab.bounding_box(css("#river"))
  size = point(area.width, area.height)
  for share in across_height(Jump(bends_twice, 400), 780.0) {
    at = chart.place(size, 780.0, share)

    // The stream and its specks are both as blue as can be, and a line is dark.
    expect tab.color_at(css("#river"), at.x, at.y).b == 255
  }
}

test "dragging along the chart scrubs the jump, and hovering doesn't" {
  tab = open_with(first_plan)
  jump_and_land(tab)
  width = tab.bounding_box(css("#river")).width
  tab.point_at(css("#river"), width * 0.25, 50.0)
  tab.pointer_down()
  tab.point_at(css("#river"), width * 0.5, 50.0)
  tab.pointer_up()
  tab.point_at(css("#river"), width * 0.9, 50.0)
  expect text_of(tab, "#clock") == "1.02 s" and tab.is_visible("At 1.02 s")
}

test "a click on the chart goes to that moment, with no drag" {
  tab = open_window()
  jump_and_land(tab)
  tab.point_at(css("#river"), 100.0, 50.0)
  tab.pointer_down()
  tab.pointer_up()
  expect text_of(tab, "#clock") == "0.17 s" and text_of(tab, ".figures h3") == "At 0.17 s | Wasted"
}

test "a move's line on the chart follows its slider" {
  tab = open_with(first_plan)
  tab.type("Let go", "1300")
  wait(200ms)
  area = tab.bounding_box(css("#river"))
  for (time, is_marked) in [(1300.0, true), (950.0, false)] {
    pixel = tab.color_at(css("#river"), x_of(area, time), area.height - 30.0)
    expect (pixel.r > 180 and pixel.a > 180) == is_marked
  }
}

test "a replay's chart marks its own moves, until a slider is moved" {
  set_time_limit(120s)
  tab = open_with(first_plan)
  jump_and_land(tab)
  tab.type("Let go", "1300")
  tab.click("Watch jump 1")
  tab.click("Pause")
  expect [950.0, 1300.0].map(time => has_move_at(tab, time)) == [true, false]
  tab.type("Let go", "1400")
  expect [950.0, 1400.0].map(time => has_move_at(tab, time)) == [false, true]
}

// A move that's named has a line that reaches above the river.
fn has_move_at(tab: BrowserTab, time: F64) -> Bool {
  wait(200ms)
  area = tab.bounding_box(css("#river"))
  tab.color_at(css("#river"), x_of(area, time), 21.0).a > 100
}
