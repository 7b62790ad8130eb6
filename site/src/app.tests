import test_tabs { css, open_tab }

with test_tabs

test "the page opens on the stadium, with its red runway" {
  tab = open_tab("/")
  stage = tab.bounding_box(css("#stage"))
  track = tab.color_at(css("#stage"), 20.0, stage.height * 0.895)
  expect (track.r, track.g, track.b) == (0xb8, 0x49, 0x3f)
}
