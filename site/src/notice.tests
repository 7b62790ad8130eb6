import test_tabs { BrowserTab, becomes_true, css, open_tab, role }
import ./page_steps {
  expect_controls, jump_and_land, listed, open_window, open_with, saved_in, score, text_of,
}
import ./plan { first_plan }
import ./sample_plans { champion, too_stiff }

with test_tabs

const results_lost = "Your saved results couldn't be read, so they start afresh."
const plan_lost = "Your saved plan couldn't be read, so it starts afresh."
const results_kept = "Your saved results couldn't be read, so the ones on this page are kept."
const plan_kept = "Your saved plan couldn't be read, so the one on this page is kept."

fn notices(tab: BrowserTab) -> List<Text> { tab.texts(css("#unreadable p")) }

fn cut_in_half(tab: BrowserTab, key: Str) {
  text = tab.stored(:local, key) else panic("nothing is saved")
  tab.store(:local, key, text.first_bytes(text.size / 2))
}

// She has cleared this many heights with the opening plan, and then the grip was set to 4.20 m.
fn open_after_clearing(heights: Int) -> BrowserTab {
  tab = open_with(first_plan)
  for _ in 0..heights { jump_and_land(tab) }
  tab.type("Grip", "420")
  tab
}

test "results that can't be read get a notice, and the plan is kept" {
  set_time_limit(120s)
  tab = open_after_clearing(2)
  cut_in_half(tab, "career")
  tab.reload()
  expect notices(tab) == [results_lost] and tab.has_text(role(:alert), results_lost)
  expect score(tab) == "4.00 m, 3 of 3 left, None yet"
  expect text_of(tab, "label b").starts_with("4.20 m")
  jump_and_land(tab)
  tab.reload()
  expect notices(tab) == []
}

test "a plan that can't be read gets a notice, and the results are kept" {
  set_time_limit(120s)
  tab = open_after_clearing(1)
  cut_in_half(tab, "plan")
  tab.reload()
  expect notices(tab) == [plan_lost] and score(tab) == "4.20 m, 3 of 3 left, 4.00 m"
  expect_controls(tab, first_plan)
}

test "a first visit has no notice" {
  tab = open_tab("/")
  expect notices(tab) == [] and not tab.is_visible("Dismiss")
}

// The text cut short, with each of its names misspelled in turn, and replaced by other JSON.
fn damaged_copies(text: Str) -> List<Text> {
  names = Set.of(text.split('"').list().filter(part => part.bytes.all(c => c is 'a'..='z' | '_')))
  var copies: List<Text> = ["null", "[]", "\{}"]
  for size in [0, 1, text.size / 2, text.size - 1] { copies.push(text.first_bytes(size)) }
  for name in names { copies.push(text.replace("\"{name}\"", "\"x{name}\"")) }
  copies
}

// The damage is found as the page opens, as another tab saves, or only as this one saves over it.
type Finding = on_opening | on_hearing | on_saving

test "however a save is damaged, and whenever that's found, the page says which and keeps the other" {
  set_time_limit(5m)
  tab = open_after_clearing(1)
  (key, other, if_lost, if_kept) =
    each(("career", "plan", results_lost, results_kept), ("plan", "career", plan_lost, plan_kept))
  finding = each(Finding.on_opening, Finding.on_hearing, Finding.on_saving)
  whole = tab.stored(:local, key) else panic("nothing is saved")
  kept = tab.stored(:local, other)
  for damaged in damaged_copies(whole) {
    tab.store(:local, key, damaged, is_heard: finding == :on_hearing)
    match finding {
      :on_opening => tab.reload()
      :on_hearing => {}
      :on_saving => if key == "plan" {
        tab.type("Swing", "100")
      } else {
        tab.click("Raise the bar")
      }
    }

    // A page that's already open has no need to start afresh.
    is_kept = finding != :on_opening
    expect (damaged, notices(tab)) == (damaged, [if is_kept { if_kept } else { if_lost }])
    expect (text_of(tab, "#record") == "4.00 m" and tab.value("Grip") == "420") == is_kept
    expect tab.stored(:local, other) == kept
    tab.click("Dismiss")
    tab.store(:local, key, whole)
    expect notices(tab) == [] and text_of(tab, "#record") == "4.00 m" and tab.value("Grip") == "420"
  }
}

test "one notice names both saves, outlasts a jump, and stays away once it's dismissed" {
  set_time_limit(120s)
  tab = open_after_clearing(1)
  for key in ["plan", "career"] { cut_in_half(tab, key) }
  tab.reload()
  jump_and_land(tab)
  expect notices(tab) == [plan_lost, results_lost] and text_of(tab, "#record") == "4.00 m"
  tab.click("Dismiss")
  tab.type("Grip", "420")
  expect notices(tab) == []
}

test "on a phone, the notice is in view from the controls, and clear of the main button" {
  tab = open_with(first_plan)
  (width, height) = each((320, 700), (667, 375))
  tab.resize(width, height)
  tab.focus("Let go")
  cut_in_half(tab, "plan")
  (area, button) = (tab.bounding_box(css("#unreadable")), tab.bounding_box(css(".go")))
  expect tab.bounding_box(css("h1")).y < 0.0 and area.y >= 0.0 and not area.overlaps(button)
  expect not tab.overflows_horizontally(css("html"))
}

test "damage to the saved plan doesn't take away the plan that can be returned to" {
  set_time_limit(120s)
  tab = open_after_clearing(1)
  tab.click("Go back to the plan that set your record")
  cut_in_half(tab, "plan")
  tab.click("Return to the plan you had")
  expect notices(tab) == [plan_kept] and tab.value("Grip") == "420"
}

const unsaved = css("[role=alert]", showing: "couldn't be saved")

test "a record that isn't saved gets a notice after one was dismissed, and the next save keeps it" {
  set_time_limit(120s)
  tab = open_with(champion)
  tab.resize(390, 844)
  jump_and_land(tab)
  tab.set_storage_full(true)
  jump_and_land(tab)
  (notice, button) = (tab.bounding_box(unsaved), tab.bounding_box(css(".go")))
  tab.click("Dismiss")
  while text_of(tab, "#bar") != "5.25 m" { tab.click("Raise the bar") }
  jump_and_land(tab)
  expect text_of(tab, ".verdict h2") == "5.25 m beats Isinbayeva!" and tab.is_visible(unsaved)
  expect not notice.overlaps(button)

  tab.click("Dismiss")
  tab.set_storage_full(false)
  jump_and_land(tab)
  expect not tab.is_visible(unsaved)
  tab.reload()
  expect score(tab) == "5.30 m, 2 of 3 left, 5.25 m"
  expect listed(tab) == "Jump 4 | Jump 3 Record | Jump 2 | Jump 1"
}

// The notice is whole in the window just if something is unsaved, and leaves both buttons free.
fn expect_notice_if(is_unsaved: Bool, tab: BrowserTab, width: Int, height: Int) {
  expect tab.is_visible(unsaved) == is_unsaved
  if not is_unsaved { return }
  area = tab.bounding_box(unsaved)
  expect 0.0 <= area.x <= F64(width) - area.width and 0.0 <= area.y <= F64(height) - area.height
  expect tab.bounding_boxes(css(".go, .pass")).all(button => not button.overlaps(area))
}

type Midair = watch | dismiss | scroll_away

test "in any window, she lands to a notice just if the save lacks her jump, whatever was dismissed" {
  set_time_limit(5m)
  (width, height) = each((320, 700), (390, 844), (667, 375), (1024, 500), (1366, 768))
  tab = open_with(too_stiff)
  tab.resize(width, height)
  tab.click("1×")
  var jumps = 0
  for midair in Midair.all {
    for is_full in [true, true, false] {
      tab.set_storage_full(is_full)
      tab.press("j")
      jumps += 1
      picture = tab.bounding_box(css("#stage"))
      if is_full { expect not tab.bounding_box(unsaved).overlaps(picture) }
      if midair == :dismiss and is_full { tab.click("Dismiss") }
      if midair == :scroll_away { tab.scroll_by(css("html"), 0.0, 300.0) }
      expect becomes_true(10s, () => tab.is_visible(css(".verdict .missed")))
      expect_notice_if(saved_in(tab).logbook.count() < jumps, tab, width, height)
      if is_full and jumps % 3 == 1 { tab.click("Dismiss") }
    }

    // That was her third miss, so this starts a new meet.
    tab.press("j")
  }
}

test "any other change that isn't saved gets the notice too, and the notice moves nothing" {
  set_time_limit(120s)
  (width, height) = each((320, 700), (1366, 768))
  tab = open_with(too_stiff)
  tab.resize(width, height)
  jump_and_land(tab)
  tab.set_storage_full(true)
  changes = [
    ("Grip", "right"),
    ("Pass to 4.20 m", "enter"),
    ("Raise the bar", "enter"),
    ("Stiffness of section 1", "up"),
  ]

  for (control, key) in changes {
    tab.focus(control)
    before = tab.bounding_boxes(css("#stage, .energy"))
    tab.press(key)
    expect_notice_if(true, tab, width, height)
    expect tab.bounding_boxes(css("#stage, .energy")) == before
    tab.click("Dismiss")
    expect_notice_if(false, tab, width, height)
  }
}

test "saving the plan doesn't end the notice of a jump that's still unsaved" {
  tab = open_with(champion)
  tab.set_storage_full(true)
  jump_and_land(tab)
  tab.set_storage_full(false)
  tab.type("Grip", "420")
  expect tab.is_visible(unsaved) == (saved_in(tab).logbook.count() == 0)
  tab.click("Raise the bar")
  expect saved_in(tab).logbook.count() == 1 and not tab.is_visible(unsaved)
}

test "saving the results doesn't end the notice of a plan that's still unsaved" {
  set_time_limit(120s)
  tab = open_window()
  jump_and_land(tab)
  tab.set_storage_full(true)
  tab.type("Grip", "420")
  jump_and_land(tab)
  tab.set_storage_full(false)
  tab.click("Raise the bar")
  expect tab.is_visible(unsaved)
  tab.type("Grip", "421")
  expect not tab.is_visible(unsaved)
  tab.reload()
  expect score(tab) == "4.45 m, 3 of 3 left, 4.20 m" and tab.value("Grip") == "421"
}

test "a damaged save and a failed one have a notice each, and dismissing either leaves the other" {
  set_time_limit(120s)
  tab = open_window()
  jump_and_land(tab)
  tab.store(:local, "plan", "damaged", is_heard: false)
  tab.reload()
  tab.set_storage_full(true)
  jump_and_land(tab)
  not_saved = "Your changes couldn't be saved on this device."
  expect text_of(tab, "[role=alert] p") == "{plan_lost} | {not_saved}"
  (dismissed, left) = each(("#unreadable", not_saved), ("#unsaved", plan_lost))
  tab.click(css("{dismissed} button"))
  expect text_of(tab, "[role=alert] p") == left
}
