import test_tabs { BrowserTab, css, wait }
import ./page_steps { jump_and_land, open_with, set_controls, text_of }
import ./plan { first_plan }
import ./sample_plans { champion }

with test_tabs

// A quantity that's broken across two lines has a box that's over 30 pixels tall, even in the
// smallest type. In the largest, one line is under that.
fn expect_unbroken(tab: BrowserTab) {
  for width in [844] + List.filled_by(28, step => 320 + 33 * step) {
    tab.resize(width, 390)
    expect (width, tab.bounding_boxes(css(".quantity")).all(it => it.height < 30.0))
      == (width, true)
  }
}

test "a clearance keeps each figure with its unit, in the logbook and in the verdict" {
  set_time_limit(120s)
  tab = open_with(first_plan)
  expect text_of(tab, ".verdict .quantity") == "5.06 m"
  for _ in 0..3 { jump_and_land(tab) }
  set_controls(tab, champion)
  jump_and_land(tab)
  expect text_of(tab, ".on-show .quantity") == "4.60 m | 4.60 m | 5.33 m | 8 cm"
  expect text_of(tab, ".verdict .quantity") == "4.60 m | 8 cm | 5.33 m | 0.11 m | 237 J"
  expect_unbroken(tab)
}

test "so do the end of a meet and the coach" {
  set_time_limit(120s)
  tab = open_with(first_plan)
  for _ in 0..6 { jump_and_land(tab) }
  tab.click("Ask the coach")
  wait(200ms)
  expect text_of(tab, ".verdict .quantity") == "4.98 m | 0.29 m | 353 J | 4.40 m | 0.13 s"
  expect_unbroken(tab)
}
