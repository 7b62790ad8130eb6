import test_tabs { css, open_tab, wait }
import ./page_steps { jump_and_land, open_window, open_with, score, set_controls, text_of }
import ./plan { first_plan }
import ./sample_plans { champion, too_stiff }

with test_tabs

test "the page opens on the stadium, with its red runway" {
  tab = open_tab("/")
  stage = tab.bounding_box(css("#stage"))
  track = tab.color_at(css("#stage"), 20.0, stage.height * 0.895)
  expect (track.r, track.g, track.b) == (0xb8, 0x49, 0x3f)
  expect score(tab) == "4.00 m, 3 of 3 left, None yet"
}

test "a jump plays in slow motion, and isn't scored until she lands" {
  set_time_limit(120s)
  tab = open_with(first_plan)
  tab.click("Jump at 4.00 m")

  // The run-up takes about two seconds, and her two seconds in the air take far longer.
  wait(6s)
  expect score(tab) == "4.00 m, 3 of 3 left, None yet"
  expect tab.is_disabled("Raise the bar")
  wait(6s)
  expect score(tab) == "4.20 m, 3 of 3 left, 4.00 m"
  expect tab.is_visible("Play")
}

test "three misses end the meet, and a new one keeps the record" {
  set_time_limit(120s)
  tab = open_with(first_plan)
  for _ in 0..4 { jump_and_land(tab) }
  expect score(tab) == "4.60 m, 2 of 3 left, 4.40 m"
  for _ in 0..2 { jump_and_land(tab) }
  expect score(tab) == "4.60 m, 0 of 3 left, 4.40 m"
  expect text_of(tab, ".scorecard li") == "4.00 m O | 4.20 m O | 4.40 m O | 4.60 m XXX"
  tab.click("Start a new meet")
  expect score(tab) == "4.40 m, 3 of 3 left, 4.40 m"
  expect text_of(tab, ".scorecard li") == ""
}

test "the scorecard shows the misses that came before a clearance" {
  set_time_limit(120s)
  tab = open_with(first_plan)
  tab.type("Stiffness of section 3", "1")
  for _ in 0..2 { jump_and_land(tab) }
  tab.type("Stiffness of section 3", "6")
  jump_and_land(tab)
  expect text_of(tab, ".scorecard li") == "4.00 m XXO"
  expect score(tab) == "4.20 m, 3 of 3 left, 4.00 m"
}

test "a double click takes one attempt, and doesn't jump straight into a new meet" {
  tab = open_with(too_stiff)
  tab.double_click("Jump at 4.00 m")
  tab.click("Skip to the landing")
  expect score(tab) == "4.00 m, 2 of 3 left, None yet"
  for _ in 0..2 { jump_and_land(tab) }
  tab.double_click("Start a new meet")
  expect tab.is_visible("Jump at 4.00 m") and score(tab) == "4.00 m, 3 of 3 left, None yet"
}

test "the main button carries on with a jump that's paused" {
  tab = open_with(too_stiff)
  tab.click("Jump at 4.00 m")
  tab.click("Pause")
  tab.click("Carry on with the jump")
  expect tab.is_visible("Jumping…")
  tab.click("Skip to the landing")
  expect score(tab) == "4.00 m, 2 of 3 left, None yet"
}

test "a jump is still scored when the browser can't save it" {
  tab = open_with(too_stiff)
  tab.set_storage_full(true)
  for _ in 0..3 { jump_and_land(tab) }
  expect score(tab) == "4.00 m, 0 of 3 left, None yet"
}

test "the page fits a phone, and a jump brings the stadium into view" {
  tab = open_with(first_plan)
  tab.resize(360, 740)
  expect not tab.overflows_horizontally(css("html"))
  for part in ["#stage", ".segmented", ".verdict", ".go"] {
    area = tab.bounding_box(css(part))
    expect area.x + area.width <= 360.0 and area.y + area.height <= 740.0
  }

  tab.type("Let go", "1000")
  tab.click("Jump at 4.00 m")
  wait(500ms)
  expect tab.bounding_box(css("#stage")).y >= -1.0
}

test "on a touch screen, the page doesn't scroll sideways, with or without a record" {
  set_time_limit(120s)
  tab = open_window(has_touch: true)
  if each(false, true) { jump_and_land(tab) }
  for width in 320..=500 by 6 {
    tab.resize(width, 700)
    expect not tab.overflows_horizontally(css("html, .scoreboard"))
  }
}

test "the bar can be moved until she misses it" {
  tab = open_with(too_stiff)
  tab.click("Raise the bar")
  tab.click("Raise the bar")
  tab.click("Lower the bar")
  expect text_of(tab, "#bar") == "4.05 m"
  jump_and_land(tab)
  expect tab.is_disabled("Raise the bar") and tab.is_disabled("Lower the bar")
}

test "the bar goes no lower than 3.50 m, and a meet that ends there is followed by one there" {
  set_time_limit(120s)
  tab = open_window()
  for _ in 0..10 { tab.click("Lower the bar") }
  expect text_of(tab, "#bar") == "3.50 m" and tab.is_disabled("Lower the bar")
  set_controls(tab, too_stiff)
  for _ in 0..3 { jump_and_land(tab) }
  expect text_of(tab, ".scorecard li") == "3.50 m XXX"
  tab.click("Start a new meet")
  expect score(tab) == "3.50 m, 3 of 3 left, None yet"
}

test "reloading in the middle of a bad jump doesn't give the attempt back" {
  tab = open_with(too_stiff)
  tab.click("Jump at 4.00 m")
  wait(500ms)
  tab.reload()
  expect score(tab) == "4.00 m, 2 of 3 left, None yet"
}

test "two tabs that jump at the same time share three attempts" {
  set_time_limit(120s)
  (first, second) = (open_with(too_stiff), open_with(too_stiff))
  jump_and_land(first)
  first.click(css(".go"))
  second.click(css(".go"))
  first.click("Skip to the landing")
  second.click("Skip to the landing")
  expect first.is_visible("Start a new meet") and second.is_visible("Start a new meet")
}

test "the clock doesn't say minus zero just before takeoff" {
  tab = open_with(first_plan)
  tab.click("Jump at 4.00 m")
  tab.type("Moment of the jump", "-2")
  expect text_of(tab, "#clock") == "0.00 s"
  tab.type("Moment of the jump", "-6")
  expect text_of(tab, "#clock") == "-0.01 s"
}

test "pausing, scrubbing and replaying a jump don't take another attempt" {
  set_time_limit(120s)
  tab = open_with(champion)
  tab.click("Jump at 4.00 m")
  tab.click("Pause")
  tab.type("Moment of the jump", "700")
  wait(1s)
  expect text_of(tab, "#clock") == "0.70 s"

  // A tenth of the speed, for a second.
  tab.click("⅒×")
  tab.click("Play")
  wait(1s)
  expect text_of(tab, "#clock") == "0.80 s"

  tab.click("Skip to the landing")
  scored = score(tab)
  tab.click("Play")
  wait(500ms)
  expect text_of(tab, "#clock").starts_with("-") and score(tab) == scored
}

test "at 1366 by 768 the picture, the chart and the controls fit together, with both offers" {
  set_time_limit(120s)
  tab = open_with(too_stiff)
  tab.resize(1366, 768)
  jump_and_land(tab)
  set_controls(tab, champion)
  for _ in 0..6 { jump_and_land(tab) }
  tab.click("Use this plan, from jump 1")
  tab.scroll_by(css("html"), 0.0, -5000.0)
  expect tab.count(css(".offers button")) == 2 and tab.count(css(".scorecard li")) == 6
  for area in tab.bounding_boxes(css("#stage, .energy, aside")) {
    expect area.y >= 0.0 and area.y + area.height <= 768.0
  }

  tab.click("Logbook ↓")
  expect tab.bounding_box(css("#logbook h2")).y < 700.0
}
