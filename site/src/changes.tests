import json
import test_tabs { BoundingBox, BrowserTab, css }
import ./page_steps {
  jump_and_land, open_after_four_jumps, open_window, open_with, set_controls, text_of,
}
import ./plan { first_plan }
import ./sample_plans { bends_twice, career_after_snapping, champion }

with test_tabs

fn heading(tab: BrowserTab) -> Text { text_of(tab, "#changes h2") }

fn changes(tab: BrowserTab) -> List<Text> {
  tab.texts(css("#changes :is(dt, dd)")).chunks(2).map(pair => pair.join(": "))
}

fn watch_and_land(tab: BrowserTab, number: Int) {
  tab.click("Watch jump {number}")
  tab.click("Skip to the landing")
}

test "her first jump is compared with nothing, and the same plan changes no figure" {
  set_time_limit(120s)
  tab = open_with(first_plan)
  jump_and_land(tab)
  expect heading(tab) == "Jump 1 is compared with nothing" and changes(tab) == []
  for _ in 0..3 { jump_and_land(tab) }
  expect heading(tab) == "Jump 4 against jump 3"
  expect text_of(tab, "#changes p") == "Same plan | No figure changed"
  expect changes(tab) == ["Peak: the same", "Energy of her run: the same"]
}

test "once she lands, the one setting that differs is listed with what it did" {
  set_time_limit(120s)
  tab = open_after_four_jumps()
  tab.type("Swing", "170")
  tab.click("Jump at 4.60 m")
  tab.type("Moment of the jump", "1500")
  expect heading(tab) == "What changed" and changes(tab) == []
  tab.click("Skip to the landing")
  expect heading(tab) == "Jump 5 against jump 4"
  expect changes(tab) == [
    "Swing: 0.25 s → 0.17 s",
    "Peak: −0.16 m",
    "Energy of her run: the same",
    "Muscle to spare: +34 J",
    "Speed: −35 J",
    "Height: −93 J",
    "Pole friction: −3 J",
    "Bracing her body: +96 J",
  ]
}

test "a pinned jump takes the place of the one before, and a snapped pole has no change of peak" {
  set_time_limit(120s)
  tab = open_after_four_jumps()
  tab.click("Pin jump 1")
  set_controls(tab, bends_twice)
  jump_and_land(tab)
  expect heading(tab) == "Jump 5 against jump 1 (pinned)"
  expect changes(tab).has("Snapped pole: +758 J")
    and not changes(tab).any(it => it.starts_with("Peak"))

  set_controls(tab, champion)
  jump_and_land(tab)
  expect heading(tab) == "Jump 6 against jump 1 (pinned)" and text_of(tab, ".margin b") == "8 cm"
  expect changes(tab)[10..] == [
    "Peak: +0.35 m",
    "Energy of her run: +60 J",
    "Speed: −61 J",
    "Height: +209 J",
    "Pole friction: +23 J",
    "Bracing her body: −116 J",
    "Jolt of the plant: +4 J",
  ]

  tab.click("Unpin jump 1")
  expect heading(tab) == "Jump 6 against jump 5"
  expect changes(tab).has("Snapped pole: −758 J")
    and not changes(tab).any(it => it.starts_with("Peak"))
}

test "a replay is compared too, and the pinned jump itself with the one before it" {
  set_time_limit(120s)
  tab = open_after_four_jumps()
  tab.click("Pin jump 2")
  tab.click("Pin jump 3")
  expect tab.is_visible("Pin jump 2") and tab.is_visible("Unpin jump 3")
  watch_and_land(tab, 1)
  expect heading(tab) == "Jump 1 against jump 3 (pinned)"
  watch_and_land(tab, 3)
  expect heading(tab) == "Jump 3 against jump 2"
}

test "a pin belongs to its tab, and ends at a reload" {
  set_time_limit(120s)
  first = open_window()
  for _ in 0..4 { jump_and_land(first) }
  first.click("Pin jump 1")
  expect heading(first) == "Jump 4 against jump 1 (pinned)"

  second = open_window()
  watch_and_land(second, 4)
  expect heading(second) == "Jump 4 against jump 3"
  expect heading(first) == "Jump 4 against jump 1 (pinned)"

  first.reload()
  watch_and_land(first, 4)
  expect heading(first) == "Jump 4 against jump 3"
}

test "a pin ends when its entry goes, which isn't until she lands" {
  set_time_limit(120s)
  tab = open_with(bends_twice)
  tab.store(:local, "career", json.encode(career_after_snapping(59)))
  tab.click("Pin jump 11")
  tab.click(css(".go"))
  expect tab.is_disabled("Unpin jump 11")
  tab.click("Skip to the landing")
  expect heading(tab) == "Jump 61 against jump 60" and tab.count(css(".pin.pinned")) == 0
  watch_and_land(tab, 12)
  expect heading(tab) == "Jump 12 is compared with nothing"
}

test "a pin doesn't come back with the same jump in a fresh logbook" {
  set_time_limit(120s)
  tab = open_with(first_plan)
  jump_and_land(tab)
  tab.click("Pin jump 1")
  tab.store(:local, "career", none)
  jump_and_land(tab)
  expect tab.is_visible("Pin jump 1")
}

// Nothing in the comparison or the logbook is cut, off the side, or on top of anything else.
fn expect_legible(tab: BrowserTab, width: Int) {
  boxes = "html, .desk :is(section, div, h2, h3, p, dt, dd, button), .entry > :not(:last-child)"
  expect (width, tab.overflows_horizontally(css(boxes))) == (width, false)
  words = ".desk :is(h2, h3, p, dt, dd, button), .entry > :not(:last-child)"
  parts = tab.bounding_boxes(css(words))
    .map(it => BoundingBox { ..it, width: it.width - 0.1, height: it.height - 0.1 })
  expect parts.size > 70
  for i, part in parts {
    expect (width, 0.0 <= part.x <= F64(width) - part.width) == (width, true)
    expect (width, parts[..i].any(other => other.overlaps(part))) == (width, false)
  }
}

test "from 320 pixels up, with a mouse or a finger, the comparison and the logbook can be read" {
  set_time_limit(5m)
  tab = open_window(width: 320, height: 700, has_touch: each(false, true))
  for _ in 0..4 { jump_and_land(tab) }
  tab.click("Pin jump 1")
  for chosen in [bends_twice, champion] {
    set_controls(tab, chosen)
    jump_and_land(tab)
    expect_legible(tab, 320)
  }

  for width in List.filled_by(36, step => 320 + 30 * step) + [844, 960, 961, 1920] {
    tab.resize(width, 390)
    expect_legible(tab, width)
  }
}
