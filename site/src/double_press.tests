import test_tabs { BrowserTab, becomes_true, css, wait }
import ./page_steps {
  click_spot, expect_controls, open_with, set_champion_aside, shown_and_saved, spot_in, swipe,
  text_of,
}
import ./plan { first_plan }
import ./sample_plans { champion }
import ./vector { Vector }

with test_tabs

test "a double click on Watch plays the jump through, and leaves the plan and its offer" {
  set_time_limit(120s)
  (width, height, number, verdict) =
    each((950, 1000, 1, "She's over 4.00 m"), (1366, 768, 2, "She's over 4.20 m"))
  tab = open_with(first_plan)
  tab.resize(width, height)
  set_champion_aside(tab)
  tab.scroll_by(css("html"), 0.0, 5000.0)
  wait(1s)
  spot = spot_in(tab.bounding_box("Watch jump {number}"))
  for _ in 0..2 {
    click_spot(tab, spot)
    wait(150ms)
  }

  expect_controls(tab, first_plan)
  expect becomes_true(15s, () => text_of(tab, ".verdict h2") == verdict)
  tab.click("Return to the plan you had")
  expect_controls(tab, champion)
}

// The second press of the two has to change nothing. A finger doesn't land in quite the same place.
fn press_twice(tab: BrowserTab, spot: Vector, is_finger: Bool) {
  wait(1s)
  if is_finger { _ = swipe(tab, spot, []) } else { click_spot(tab, spot) }
  wait(150ms)
  after_one = shown_and_saved(tab)
  if is_finger {
    _ = swipe(tab, spot + Vector { x: -12.0, y: 5.0 }, [])
  } else {
    click_spot(tab, spot)
  }

  expect (spot, shown_and_saved(tab)) == (spot, after_one)
}

test "the second of two quick presses works nothing else, wherever the first has taken the page" {
  set_time_limit(5m)
  (width, height, is_finger) = each(
    (390, 844, true),
    (820, 1180, true),
    (950, 1000, false),
    (1100, 500, false),
    (1366, 768, false),
  )
  tab = open_with(first_plan)
  tab.resize(width, height)
  set_champion_aside(tab)

  // Each Watch is at another height in the window, so something else comes to be under it.
  for number in 1..=4 {
    for up in [0.0, 60.0] {
      tab.scroll_by(css("html"), 0.0, 5000.0)
      area = tab.bounding_box("Watch jump {number}")
      tab.scroll_by(css("html"), 0.0, min(area.y - 100.0, 0.0) - up)
      if tab.bounding_box("Watch jump {number}").y > F64(height) - 110.0 { continue }
      press_twice(tab, spot_in(tab.bounding_box("Watch jump {number}")), is_finger)
      expect tab.is_focused("Watch jump {number}") and tab.is_visible("Pause")
    }
  }

  // A finger that's at the edge of the pass comes down again on the main button.
  for (button, across) in [(".pass", 0.01), (".go", 0.5)] {
    tab.focus(css(button))
    press_twice(tab, spot_in(tab.bounding_box(css(button)), across: across), is_finger)
  }

  tab.press("s")
  expect text_of(tab, ".scorecard li").ends_with("4.60 m X– | 4.80 m X")
}

test "a press elsewhere counts at once, and so does one in the same place a second later" {
  set_time_limit(120s)
  tab = open_with(first_plan)
  tab.resize(950, 1000)
  set_champion_aside(tab)
  for is_later in [false, true] {
    tab.scroll_by(css("html"), 0.0, 5000.0)
    spot = spot_in(tab.bounding_box("Watch jump 1"))
    click_spot(tab, spot)
    if is_later {
      wait(1s)
      click_spot(tab, spot)
      expect tab.value("Stiffness of section 5") != "6"
    } else {
      tab.click("Pause")
      expect tab.is_visible("Play")
    }
  }
}

test "a double click on Pause plays again, since a second press of that button is harmless" {
  tab = open_with(first_plan)
  tab.click("Jump at 4.00 m")
  tab.double_click("Pause")
  expect tab.is_visible("Jumping…")
}
