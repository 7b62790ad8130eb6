import json
import test_tabs { BoundingBox, BrowserTab, becomes_true, css, wait }
import ./career { Career }
import ./page_steps {
  click_spot, jump_and_land, listed, open_after_four_jumps, open_window, open_with, score,
  set_controls, spot_in, text_of,
}
import ./plan { first_plan }
import ./sample_plans { bends_twice, champion, too_stiff }

with test_tabs

const first_three = "4.00 m O | 4.20 m O | 4.40 m O"
const four_entries = "Jump 4 | Jump 3 Record | Jump 2 | Jump 1"

fn card(tab: BrowserTab) -> Text { text_of(tab, ".scorecard li") }

fn offer(tab: BrowserTab) -> Text { text_of(tab, ".pass") }

fn open_after_a_pass() -> BrowserTab {
  tab = open_after_four_jumps()
  tab.click("Pass to 4.80 m")
  tab
}

test "she can pass once she has landed from a miss, and another tab and a reload agree" {
  set_time_limit(120s)
  tab = open_with(first_plan)
  for _ in 0..4 {
    expect offer(tab) == ""
    tab.click(css(".go"))
    expect offer(tab) == ""
    tab.click("Skip to the landing")
  }

  second = open_with(first_plan)
  tab.click("Pass to 4.80 m")
  expect text_of(tab, ".verdict h2") == "She hit the bar on the way up"
  for _ in 0..2 {
    for either in [tab, second] {
      expect score(either) == "4.80 m, 3 of 3 left, 4.40 m" and either.is_visible("Jump at 4.80 m")
      expect card(either) == "{first_three} | 4.60 m X–"
      expect listed(either) == four_entries and offer(either) == ""
    }

    tab.reload()
  }
}

test "the jump after a pass is a first attempt, and is compared with the one before" {
  set_time_limit(120s)
  tab = open_after_a_pass()
  set_controls(tab, champion)
  jump_and_land(tab)
  expect tab.texts(css(".entry > *"))[..6].join(", ")
    == "Jump 5 Record, 4.80 m, First, O She's over 4.80 m, 5.33 m, 2 cm"
  expect text_of(tab, "#changes h2") == "Jump 5 against jump 4"
  expect score(tab) == "4.85 m, 3 of 3 left, 4.80 m"
  expect card(tab) == "{first_three} | 4.60 m X– | 4.80 m O"
}

test "she can pass again but not in midair, and a passed height is never her best" {
  set_time_limit(120s)
  tab = open_after_a_pass()
  jump_and_land(tab)
  tab.click("Jump at 4.80 m")
  expect offer(tab) == ""
  tab.click("Pause")
  expect offer(tab) == ""
  tab.click("Skip to the landing")
  expect tab.is_disabled("Lower the bar") and tab.is_disabled("Raise the bar")
  tab.click("Pass to 4.85 m")
  for _ in 0..3 { jump_and_land(tab) }
  expect card(tab) == "{first_three} | 4.60 m X– | 4.80 m XX– | 4.85 m XXX" and offer(tab) == ""
  expect text_of(tab, ".ending").ends_with("Her best in it was 4.40 m.")
  tab.click("Start a new meet")
  expect score(tab) == "4.40 m, 3 of 3 left, 4.40 m" and card(tab) == ""
}

test "the bar can be moved after a pass, and she can clear it there" {
  set_time_limit(120s)
  tab = open_after_a_pass()
  for _ in 0..2 { tab.click("Raise the bar") }
  for _ in 0..3 { tab.click("Lower the bar") }
  expect text_of(tab, "#bar") == "4.75 m"
  set_controls(tab, champion)
  jump_and_land(tab)
  expect card(tab) == "{first_three} | 4.60 m X– | 4.75 m O" and text_of(tab, "#bar") == "4.95 m"
}

test "the bar can't be lowered to a height that she passed" {
  set_time_limit(120s)
  tab = open_after_a_pass()
  for _ in 0..3 { tab.click("Lower the bar") }
  expect text_of(tab, "#bar") == "4.65 m" and tab.is_disabled("Lower the bar")
}

test "she can pass to 6.00 m, and no higher" {
  set_time_limit(120s)
  tab = open_with(first_plan)
  jump_and_land(tab)
  for _ in 0..35 { tab.click("Raise the bar") }
  jump_and_land(tab)
  tab.click("Pass to 6.00 m")
  jump_and_land(tab)
  expect score(tab) == "6.00 m, 2 of 3 left, 4.00 m" and offer(tab) == ""
  expect card(tab) == "4.00 m O | 5.95 m X– | 6.00 m X"
}

test "a replay carries on through a pass, with its own bar" {
  set_time_limit(120s)
  tab = open_after_four_jumps()
  tab.click("Watch jump 1")
  wait(5s)
  tab.click("Pass to 4.80 m")
  expect score(tab) == "4.80 m, 3 of 3 left, 4.40 m"
  expect tab.is_visible("Pause") and text_of(tab, "#clock").starts_with("0.")
  wait(8s)
  expect tab.is_visible("Play") and text_of(tab, ".verdict h2") == "She's over 4.00 m"
}

test "a save from before there were passes opens with its entries, and she can pass" {
  set_time_limit(120s)
  plan =
    `{"pole":{"sections":[6,6,6,6,6,6]},"grip":410,"timing":{"swing":250,"turn":600,"release":950}}`
  entries = [
    `{"number":4,"meet":1,"opens_meet":false,"bar":460,"attempt":1,"plan":PLAN,"verdict":"She hit the bar on the way up","score":{"missed":498}}`,
    `{"number":3,"meet":1,"opens_meet":false,"bar":440,"attempt":1,"plan":PLAN,"verdict":"She's over 4.40 m","score":{"cleared":[498,0]}}`,
    `{"number":2,"meet":1,"opens_meet":false,"bar":420,"attempt":1,"plan":PLAN,"verdict":"She's over 4.20 m","score":{"cleared":[498,14]}}`,
    `{"number":1,"meet":1,"opens_meet":true,"bar":400,"attempt":1,"plan":PLAN,"verdict":"She's over 4.00 m","score":{"cleared":[498,17]}}`,
  ]

  cleared = `[{"height":400,"misses":0},{"height":420,"misses":0},{"height":440,"misses":0}]`
  meet = `{"bar":460,"misses":1,"clearances":` + cleared + `,"record":440}`
  book = `{"recent":[` + entries.join(",") + `],"record":` + entries[1] + `}`
  older = `{"meet":` + meet + `,"record_plan":PLAN,"logbook":` + book + `}`
  tab = open_with(first_plan)
  tab.store(:local, "career", older.replace("PLAN", plan))
  tab.reload()
  expect tab.count(css("#unreadable")) == 0 and listed(tab) == four_entries
  tab.click("Pass to 4.80 m")
  expect card(tab) == "{first_three} | 4.60 m X–"
}

test "a pass works by keyboard, and neither a held key nor a double click goes on to jump" {
  set_time_limit(120s)
  tab = open_with(too_stiff)
  for key in ["enter", "space"] {
    tab.press_in(css(".go"), "enter")
    tab.press("s")
    tab.press("tab")
    tab.key_down(key)
    tab.key_repeat(key)
    tab.key_up(key)
    expect tab.is_focused(css(".go")) and text_of(tab, ".go").starts_with("Jump at")
  }

  jump_and_land(tab)
  tab.double_click("Pass to 4.60 m")
  expect card(tab) == "4.00 m X– | 4.20 m X– | 4.40 m X–" and tab.is_visible("Jump at 4.60 m")
}

test "a tab that's behind doesn't pass to a height that its button didn't name" {
  set_time_limit(120s)
  tab = open_with(too_stiff)
  jump_and_land(tab)
  later = `{"bar":420,"misses":1,"clearances":[],"passes":[{"height":400,"misses":1}],"record":0}`
  tab.store(:local, "career", `{"meet":` + later + `}`, is_heard: false)
  tab.click("Pass to 4.20 m")
  expect card(tab) == "4.00 m X– | 4.20 m X" and offer(tab) == "Pass to 4.40 m"
}

test "from 320 pixels up, with a mouse or a finger, both buttons are whole and in the window" {
  set_time_limit(120s)
  tab = open_window(has_touch: each(false, true))
  for _ in 0..4 { jump_and_land(tab) }
  for (width, height) in [(320, 700), (390, 844), (844, 390), (960, 600), (961, 600), (1366, 768)] {
    tab.resize(width, height)
    (go, pass) = (tab.bounding_box(css(".go")), tab.bounding_box("Pass to 4.80 m"))
    expect 0.0 < go.x and go.x + go.width < pass.x and pass.x + pass.width < F64(width)
    expect [go, pass].all(it => it.height == 48.0 and 0.0 < it.y < F64(height) - it.height)
    expect not tab.overflows_horizontally(css("html, .go, .pass"))
  }
}

test "a click where the main button ended jumps again after a miss" {
  set_time_limit(120s)
  (width, height) = each((1366, 768), (390, 844), (320, 700))
  tab = open_with(first_plan)
  tab.resize(width, height)
  for _ in 0..3 { jump_and_land(tab) }
  button = tab.bounding_box("Jump at 4.60 m")
  for _ in 0..2 {
    wait(1s)
    click_spot(tab, spot_in(button, across: 1.0 - 10.0 / button.width))
    tab.press("s")
  }

  expect card(tab) == "{first_three} | 4.60 m XX"
}

test "another click on the pass, a second later, takes no attempt" {
  set_time_limit(120s)
  tab = open_after_four_jumps()
  spot = spot_in(tab.bounding_box("Pass to 4.80 m"))
  for _ in 0..2 {
    click_spot(tab, spot)
    wait(1s)
  }

  tab.press("s")
  expect score(tab) == "4.80 m, 3 of 3 left, 4.40 m"
  expect card(tab) == "{first_three} | 4.60 m X–" and listed(tab) == four_entries
}

test "in any window, neither button is ever where the other has been, whatever they say" {
  set_time_limit(120s)
  (width, height) = each((320, 700), (390, 844), (844, 390), (961, 600), (1366, 768), (1920, 1080))
  tab = open_window(width: width, height: height, has_touch: width < 900)
  tab.type("Stiffness of section 3", "1")
  var mains = List<BoundingBox>(), passes = List<BoundingBox>(), labels = Set<Text>()

  // She pauses a jump, misses, passes, misses three times and starts a new meet.
  for step in "j p s pass j s j s j s j j s".words() {
    if step == "pass" { tab.press_in(css(".pass"), "enter") } else { tab.press(step) }
    mains.push(tab.bounding_box(css(".go")))
    if offer(tab) != "" { passes.push(tab.bounding_box(css(".pass"))) }
    labels.add(text_of(tab, ".go"))
    expect not tab.overflows_horizontally(css(".go, .pass"))
  }

  expect labels.size == 5 and passes.size == 4

  // They're apart from left to right, so no scrolling can bring one to the other's place.
  for main in mains {
    expect main.height == 48.0 and passes.all(pass => main.x + main.width < pass.x)
  }
}

// She has cleared 3.50 m, and missed each height since twice, 5 cm at a time. Those are the widest
// marks and the most heights that there can be.
fn careers_by_height() -> List<Career> {
  var made = Career(), careers = List<Career>()
  for step in [career.Step.move_bar(350), :attempt(first_plan)] { _ = made.apply(step) }
  for bar in 355..=600 by 5 {
    _ = made.apply(:pass_to(made.meet.pass_height() else 0))
    _ = made.apply(:move_bar(bar))
    for _ in 0..2 { _ = made.apply(:attempt(bends_twice)) }
    careers.push(made)
  }

  careers
}

test "at 1366 by 768 everything fits however long the scorecard is, and its end is in sight" {
  set_time_limit(5m)
  tab = open_with(too_stiff)
  tab.resize(1366, 768)
  careers = careers_by_height()
  tab.store(:local, "career", json.encode(careers[0]))
  offers = each(1, 2)
  if offers == 2 { tab.click("Use this plan, from jump 2") }
  tab.scroll_by(css("html"), 0.0, -5000.0)
  for heights in [4, 6, 7, 15, 30, 51] {
    tab.store(:local, "career", json.encode(careers[heights - 2]))
    chips = tab.bounding_boxes(css(".scorecard li"))
    expect chips.size == heights and tab.count(css(".offers button")) == offers
    for area in tab.bounding_boxes(css("#stage, .energy, aside")) {
      expect (heights, area.y >= 0.0 and area.y + area.height <= 768.0) == (heights, true)
    }

    (above, below) = (tab.bounding_box(css(".offers")), tab.bounding_box(css(".go")))
    for chip in chips[max(heights - 15, 0)..] {
      expect above.y + above.height <= chip.y and chip.y + chip.height <= below.y
    }
  }

  // The first heights can be reached by keyboard. It scrolls by whole pixels.
  tab.focus(css(".go"))
  tab.press("shift+tab")
  tab.press("home")
  expect becomes_true(2s, () => {
    tab.bounding_box(css(".scorecard li:first-child")).y > tab.bounding_box(css(".sheet")).y - 1.0
  })
}
