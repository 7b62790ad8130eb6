import json
import random
import test_tabs { BrowserTab, css, wait }
import ./page_steps {
  expect_controls, jump_and_land, listed, open_after_four_jumps, open_with, score, set_controls,
  text_of,
}
import ./plan { first_plan }
import ./sample_plans { bends_twice, career_after_snapping, champion }

with test_tabs

// The six written cells of each entry.
fn written(tab: BrowserTab) -> List<Text> {
  tab.texts(css(".entry > :nth-child(-n + 6)")).chunks(6).map(cells => cells.join(", "))
}

test "the logbook lists her jumps with the newest first, and is the same after a reload" {
  set_time_limit(120s)
  tab = open_after_four_jumps()
  for _ in 0..2 {
    expect written(tab) == [
      "Jump 4, 4.60 m, First, X She hit the bar on the way up, 4.98 m, ",
      "Jump 3 Record, 4.40 m, First, O She's over 4.40 m, 4.98 m, under 1 cm",
      "Jump 2, 4.20 m, First, O She's over 4.20 m, 4.98 m, 14 cm",
      "Jump 1, 4.00 m, First, O She's over 4.00 m, 4.98 m, 17 cm",
    ]

    tab.reload()
  }
}

test "a jump isn't entered until she lands, and then takes the record's mark" {
  set_time_limit(120s)
  tab = open_after_four_jumps()
  tab.type("Swing", "170")
  tab.click("Jump at 4.60 m")
  tab.type("Moment of the jump", "1500")
  expect listed(tab) == "Jump 4 | Jump 3 Record | Jump 2 | Jump 1"
  expect tab.count(css("#logbook button:enabled")) == 0
  tab.click("Skip to the landing")
  expect tab.count(css("#logbook button:disabled")) == 0 and tab.is_enabled("Watch jump 5")
  expect listed(tab) == "Jump 5 Record | Jump 4 | Jump 3 | Jump 2 | Jump 1"
  expect written(tab)[0].starts_with("Jump 5 Record, 4.60 m, Second, O She's over 4.60 m, 4.82 m, ")
}

test "each meet has a heading, and a snapped pole has no peak" {
  set_time_limit(120s)
  tab = open_with(bends_twice)
  for _ in 0..3 { jump_and_land(tab) }
  tab.click("Start a new meet")
  jump_and_land(tab)
  expect text_of(tab, ".meet, .entry > :first-child")
    == "Meet 2 began with jump 4 | Jump 4 | Meet 1 began with jump 1 | Jump 3 | Jump 2 | Jump 1"
  expect written(tab)[1] == "Jump 3, 4.00 m, Third, X Section 4 snapped, , "
}

fn names(first: Int, last: Int) -> Text {
  List.filled_by(first - last + 1, i => "Jump {first - i}").join(" | ")
}

test "it holds the latest 50 jumps, and the record's until that's beaten" {
  set_time_limit(120s)
  tab = open_with(bends_twice)
  tab.store(:local, "career", json.encode(career_after_snapping(59)))
  jump_and_land(tab)
  expect listed(tab) == names(61, 12) + " | Jump 1 Record"
  expect text_of(tab, ".meet").ends_with("Meet 4 began before jump 12 | Meet 1 began with jump 1")
  tab.click("Watch jump 1")
  tab.click("Skip to the landing")
  expect text_of(tab, ".verdict h2") == "She's over 4.00 m"
  tab.click("Start a new meet")
  for _ in 0..4 { tab.click("Raise the bar") }
  set_controls(tab, first_plan)
  jump_and_land(tab)
  expect listed(tab) == "Jump 62 Record | " + names(61, 13)
}

test "an older save gets an empty logbook, which outlasts a reload in midair and is shared" {
  set_time_limit(120s)
  tab = open_with(first_plan)
  cleared = `[{"height":400,"misses":0},{"height":420,"misses":0}]`
  meet = `{"bar":440,"misses":0,"clearances":` + cleared + `,"record":420}`
  tab.store(:local, "career", `{"meet":` + meet + `,"record_plan":` + json.encode(first_plan) + `}`)
  tab.reload()
  expect score(tab) == "4.40 m, 3 of 3 left, 4.20 m" and tab.count(css("#unreadable")) == 0
  expect listed(tab) == "" and tab.is_visible("Each jump that she makes is entered here.")

  tab.click("Jump at 4.40 m")
  wait(3s)
  tab.reload()
  expect written(tab) == ["Jump 1 Record, 4.40 m, First, O She's over 4.40 m, 4.98 m, under 1 cm"]
  expect text_of(tab, ".meet") == "Meet 1 began before jump 1"

  second = open_with(first_plan)
  jump_and_land(second)
  expect [tab, second].all(either => listed(either) == "Jump 2 | Jump 1 Record")
}

test "a replay leaves the meet and the controls alone, and the main button jumps in the middle of it" {
  set_time_limit(120s)
  tab = open_after_four_jumps()
  set_controls(tab, champion)
  saved = tab.stored(:local, "career")
  tab.click("Watch jump 1")
  tab.click("Skip to the landing")
  expect text_of(tab, ".verdict h2") == "She's over 4.00 m" and text_of(tab, ".margin b") == "17 cm"
  expect tab.texts(css(".figures dd"))[3] == "2,313 J"
  expect score(tab) == "4.60 m, 2 of 3 left, 4.40 m" and tab.stored(:local, "career") == saved
  expect_controls(tab, champion)

  tab.click("Watch jump 1")
  wait(4s)
  expect tab.is_visible("Pause") and tab.is_enabled("Grip")
  tab.click("Jump at 4.60 m")
  expect tab.name_of(css("#stage")) == "Jump 5" and tab.is_visible("Jumping…")
  tab.click("Skip to the landing")
  expect written(tab)[0] == "Jump 5 Record, 4.60 m, Second, O She's over 4.60 m, 5.33 m, 8 cm"
  expect text_of(tab, ".verdict h2") == "4.60 m is a new record!"
}

test "each of an entry's buttons works by keyboard, and keeps the focus" {
  set_time_limit(120s)
  tab = open_with(champion)
  jump_and_land(tab)
  set_controls(tab, first_plan)
  tab.press_in("Watch jump 1", "enter")
  tab.press("p")
  expect tab.name_of(css("#stage")) == "Jump 1, a replay from the logbook"
    and tab.is_visible("Play")
  for _ in 0..2 {
    tab.press("tab")
    tab.press("space")
  }

  expect_controls(tab, champion)
  expect tab.is_focused("Unpin jump 1")
}

// The scorecard of the meet in hand, worked out from the rows under the first heading.
fn scorecard_from_logbook(tab: BrowserTab) -> Text {
  var marks = Map<Text, Text>()
  rows = written(tab)[..written(tab).size - tab.count(css(".meet ~ .meet ~ .entry"))]
  for row in reverse rows {
    cells = row.split_text(", ").list()
    edit so_far = marks.get_or_insert(cells[1], "")
    expect cells[2] == ["First", "Second", "Third"][so_far.size]
    so_far.add(cells[3].first_bytes(1))
  }

  marks.map((bar, made) => "{bar} {made}").join(" | ")
}

test "whatever is pressed in two tabs, each attempt has one entry and the logbook takes no step" {
  set_time_limit(5m)
  tabs = [open_with(bends_twice), open_with(bends_twice)]
  jump_and_land(tabs[0])
  set_controls(tabs[0], first_plan)
  jump_and_land(tabs[0])
  var dice = random.new(each(1, 2)), jumps = 2
  for _ in 0..45 {
    tab = tabs[dice.below(2)]
    if dice.below(3) > 0 {
      (saved, before) = (tab.stored(:local, "career"), score(tab))
      number = 1 + dice.below(jumps)
      tab.click(css(".entry button[aria-label$='jump {number}']:nth-child({1 + dice.below(3)})"))
      expect tab.stored(:local, "career") == saved and score(tab) == before
      continue
    }

    // Both tabs may be in midair at once.
    if tab.is_visible("Start a new meet") { tab.click("Start a new meet") }
    for either in tabs[..1 + dice.below(2)] {
      if either.is_visible("Start a new meet") { continue }
      either.click(css(".go"))
      jumps += 1
    }

    for either in tabs { either.press("s") }
    for either in tabs {
      expect listed(either).replace(" Record", "") == names(jumps, 1)
      expect scorecard_from_logbook(either) == text_of(either, ".scorecard li")
    }
  }

  expect tabs[0].count(css(".meet")) > 1
}
