import test_tabs { BrowserTab, becomes_true, css, wait }
import ./helpers {
  champion, click_spot, expect_controls, open_with, set_champion_aside, spot_in, text_of,
}
import ./plan { first_plan }

with test_tabs

test "a double click on Watch plays the jump through, and leaves the plan and its offer" {
  set_time_limit(120s)
  (width, height, number, verdict) =
    each((950, 1000, 1, "She's over 4.00 m"), (1366, 768, 2, "She's over 4.20 m"))
  tab = open_with(first_plan)
  tab.resize(width, height)
  set_champion_aside(tab)
  tab.scroll_by(css("html"), 0.0, 5000.0)
  wait(1s)
  spot = spot_in(tab.bounding_box("Watch jump {number}"))
  for _ in 0..2 {
    click_spot(tab, spot)
    wait(150ms)
  }

  expect_controls(tab, first_plan)
  expect becomes_true(15s, () => text_of(tab, ".verdict h2") == verdict)
  tab.click("Return to the plan you had")
  expect_controls(tab, champion)
}
