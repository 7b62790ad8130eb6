import json
import test_tabs { BrowserTab, css }
import ./helpers {
  bring_to_middle, champion, expect_controls, open_on_a_phone, set_champion_aside, spot_in, swipe,
  text_of,
}
import ./plan { first_plan }
import ./vector { Vector }

with test_tabs

const up = Vector { y: -200.0 }

test "a swipe up from a slider leaves the plan and its offer, and a drag along one sets it" {
  set_time_limit(120s)
  tab = open_on_a_phone()
  set_champion_aside(tab)
  expect swipe(tab, spot_in(bring_to_middle(tab, "Swing"), across: 0.75), [up]) > 150.0
  expect_controls(tab, first_plan)
  expect tab.stored(:local, "plan") == json.encode(first_plan)
  tab.click("Return to the plan you had")
  expect_controls(tab, champion)

  grip = bring_to_middle(tab, "Grip")
  expect swipe(tab, spot_in(grip, across: 0.67), [Vector { x: grip.width * 0.33 }]) == 0.0
  third = bring_to_middle(tab, "Stiffness of section 3")
  expect swipe(tab, spot_in(third, down: 0.38), [Vector { y: third.height * -0.38 }]) == 0.0
  expect text_of(tab, "label b").starts_with("4.50 m")
  expect text_of(tab, ".section b") == "5 | 5 | 12 | 7 | 4 | 4"
}
