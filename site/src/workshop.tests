import json
import random
import test_tabs { BrowserTab, css }
import ./page_steps {
  expect_controls, jump_and_land, listed, open_with, score, set_controls, text_of,
}
import ./plan { Plan, first_plan }
import ./sample_plans { bends_twice, champion, weak_fourth }

with test_tabs

test "a stiffer section has a lower limit, weighs more and slows the run-up" {
  tab = open_with(first_plan)
  expect text_of(tab, ".totals dd") == "2.46 kg | 8.33 m/s"
  tab.type("Stiffness of section 2", "11")
  tab.type("Stiffness of section 6", "4")
  expect text_of(tab, ".totals dd") == "2.61 kg | 8.21 m/s"
  expect text_of(tab, ".limit") == "33° | 28° | 33° | 33° | 33° | 35°"
}

test "dragging one move past another takes it along, and the plan outlasts a reload" {
  tab = open_with(first_plan)
  tab.type("Grip", "432")
  tab.type("Swing", "700")
  expect text_of(tab, "label b") == "4.32 m | 0.70 s | 0.70 s | 0.95 s"
  tab.reload()
  expect ["Grip", "Swing", "Upside down", "Let go"].map(name => tab.value(name))
    == ["432", "700", "700", "950"]
}

test "the jump is made with the plan that's on the controls, which are locked until she lands" {
  tab = open_with(first_plan)
  tab.type("Stiffness of section 3", "1")
  tab.click("Jump at 4.00 m")
  expect tab.is_disabled("Grip") and tab.is_disabled("Stiffness of section 1")
  tab.click("Skip to the landing")
  expect tab.is_enabled("Grip") and text_of(tab, ".scorecard li") == "4.00 m X"
}

test "the section that snapped is marked, and is the only one that's shown past its limit" {
  tab = open_with(weak_fourth)
  jump_and_land(tab)
  bends = tab.texts(css(".bent")).filter_map(text => text.replace("°", "").to_float())
  expect bends.size == 6 and bends[3] > 37.0 and bends.count(bend => bend > 31.0) == 1
  expect tab.texts(css(".bent.snapped")) == ["{bends[3].to_fixed(1)}°"]
  expect tab.count(css(".outdated")) == 0
  tab.type("Stiffness of section 4", "8")
  expect tab.count(css(".snapped.outdated")) == 1
}

test "the plan that set the record can be had back, after a worse one" {
  set_time_limit(120s)
  tab = open_with(first_plan)
  tab.type("Let go", "1000")
  jump_and_land(tab)
  expect not tab.is_visible("Go back to the plan that set your record")
  tab.type("Let go", "100")
  jump_and_land(tab)
  tab.click("Go back to the plan that set your record")
  expect text_of(tab, "label b") == "4.10 m | 0.25 s | 0.60 s | 1.00 s"
}

const go_back = "Go back to the plan that set your record"
const come_back = "Return to the plan you had"

fn offers(tab: BrowserTab) -> Text { text_of(tab, "fieldset button") }

// She has cleared 4.00 m with the opening plan, and the champion's is on the controls.
fn open_experiment() -> BrowserTab {
  tab = open_with(first_plan)
  jump_and_land(tab)
  set_controls(tab, champion)
  tab
}

test "going back and returning restores all ten settings, and leaves the meet alone" {
  set_time_limit(120s)
  tab = open_experiment()
  tab.click(go_back)
  expect_controls(tab, first_plan)
  expect offers(tab) == come_back and score(tab) == "4.20 m, 3 of 3 left, 4.00 m"
  tab.click(come_back)
  expect_controls(tab, champion)
  expect offers(tab) == go_back and score(tab) == "4.20 m, 3 of 3 left, 4.00 m"
}

test "returning is still offered after a new record" {
  set_time_limit(120s)
  tab = open_experiment()
  tab.click(go_back)
  jump_and_land(tab)
  expect text_of(tab, ".verdict h2") == "4.20 m is a new record!" and offers(tab) == come_back
  tab.click(come_back)
  expect_controls(tab, champion)
}

test "changing a setting ends the offer, and the changed plan is the next to be returned to" {
  set_time_limit(120s)
  tab = open_experiment()
  tab.click(go_back)
  tab.type("Grip", "415")
  expect offers(tab) == go_back
  tab.click(go_back)
  tab.click(come_back)
  expect_controls(tab, Plan { ..first_plan, grip: 415 })
}

test "the offer lasts through a move of the bar and a new meet" {
  set_time_limit(120s)
  tab = open_experiment()
  tab.click(go_back)
  for _ in 0..8 { tab.click("Raise the bar") }
  for _ in 0..3 { jump_and_land(tab) }
  tab.click("Start a new meet")
  tab.click(come_back)
  expect_controls(tab, champion)
}

test "the plan can be returned to when the browser can't save" {
  set_time_limit(120s)
  tab = open_experiment()
  tab.set_storage_full(true)
  tab.click(go_back)
  expect_controls(tab, first_plan)
  tab.click(come_back)
  expect_controls(tab, champion)
}

test "what's set aside is the newest plan, even one from another tab that hadn't been heard of" {
  set_time_limit(120s)
  tab = open_experiment()
  tab.store(:local, "plan", json.encode(weak_fourth), is_heard: false)
  tab.click(go_back)
  tab.click(come_back)
  expect_controls(tab, weak_fourth)
}

test "a double click or a held key only goes back, and the button keeps the focus" {
  set_time_limit(120s)
  tab = open_experiment()
  if each(true, false) {
    tab.double_click(go_back)
  } else {
    tab.focus(go_back)
    tab.key_down("enter")
    tab.key_repeat("enter")
    tab.key_up("enter")
  }

  expect_controls(tab, first_plan)
  expect tab.is_focused(come_back)
}

// She has jumped with the opening plan and the snapping one, and the champion's is on the controls.
fn open_two_entries() -> BrowserTab {
  tab = open_with(first_plan)
  for next in [bends_twice, champion] {
    jump_and_land(tab)
    set_controls(tab, next)
  }

  tab
}

test "after using the plans of two entries, returning gives the plan from before the first" {
  set_time_limit(120s)
  tab = open_two_entries()
  for (button, chosen, ticks) in [
    ("Use this plan, from jump 2", bends_twice, 1),
    ("Use this plan, from jump 1", first_plan, 1),
    (come_back, champion, 0),
  ] {
    tab.click(button)
    expect_controls(tab, chosen)
    expect tab.count(css(".entry [aria-current=true]")) == ticks
    expect score(tab) == "4.20 m, 2 of 3 left, 4.00 m" and listed(tab) == "Jump 2 | Jump 1 Record"
  }
}

test "an entry's plan and the record's can be taken in either order, and both returned from" {
  set_time_limit(120s)
  tab = open_two_entries()
  tab.click(go_back)
  tab.click("Use this plan, from jump 2")
  expect offers(tab) == "{come_back} | {go_back}"
  tab.double_click(go_back)
  expect_controls(tab, first_plan)
  expect offers(tab) == come_back
  tab.click("Use this plan, from jump 2")
  tab.press_in(go_back, "enter")
  expect tab.is_focused(come_back)
  tab.press("enter")
  expect_controls(tab, champion)
}

type Control = take_offer | stiffness | grip | cue | main_button | raise | reload

// The experiment's third section is too weak, so it misses, and meets come to an end.
test "whatever is pressed in either of two tabs, the controls and the offer follow a plain model" {
  set_time_limit(5m)
  tabs = [open_with(first_plan), open_with(first_plan)]
  jump_and_land(tabs[0])
  var dice = random.new(each(1, 2)), returns = 0
  var draft = first_plan, best = first_plan, had: List<Plan?> = [none, none]
  for _ in 0..70 {
    which = dice.below(4) / 3
    (tab, before, score_before) = (tabs[which], copy draft, score(tabs[which]))
    record_before = text_of(tab, "#record")
    control = if dice.below(3) == 0 {
      :take_offer
    } else {
      Control.all[dice.below(Control.all.size)]
    }

    match control {
      :take_offer => if had[which] is some(earlier) {
        tab.click(come_back)
        draft = earlier
        returns += 1
      } else if draft != best {
        tab.click(go_back)
        draft = best
      }
      :stiffness => {
        draft.pole.sections[2] = if draft.pole.sections[2] == 6 { 1 } else { 6 }
        tab.type("Stiffness of section 3", "{draft.pole.sections[2]}")
      }
      :grip => {
        draft.grip = if draft.grip == 410 { 405 } else { 410 }
        tab.type("Grip", "{draft.grip}")
      }
      :cue => {
        draft.timing =
          draft.timing.moved(:release, if draft.timing.release == 950 { 1000 } else { 950 })
        tab.type("Let go", "{draft.timing.release}")
      }
      :main_button => {
        tab.click(css(".go"))
        tab.press("s")
        if text_of(tab, "#record") != record_before { best = draft }
      }
      :raise => if tab.is_enabled("Raise the bar") { tab.click("Raise the bar") }
      :reload => {
        tab.reload()
        had[which] = none
      }
    }

    if draft != before {
      went_back = control == :take_offer and had[which] is none
      had = [none, none]
      if went_back { had[which] = before }
      expect score(tab) == score_before
    }

    expect_controls(tab, draft)
    for i, either in tabs {
      expect offers(either)
        == if had[i] is not none { come_back } else if draft != best { go_back } else { "" }
    }
  }

  expect returns > 2
}

test "a saved plan that breaks the rules is replaced by the first one" {
  tab = open_with(first_plan)
  tab.store(
    :local,
    "plan",
    `{"pole":{"sections":[99,6,6,6,6,6]},"grip":440,"timing":{"swing":0,"turn":0,"release":0}}`,
  )
  tab.reload()
  expect tab.value("Grip") == "410"
}

test "the bends that are shown are the deepest so far, and don't give the jump away" {
  tab = open_with(weak_fourth)
  tab.click("Jump at 4.00 m")
  expect text_of(tab, ".bent") == "0.0° | 0.0° | 0.0° | 0.0° | 0.0° | 0.0°"
  tab.type("Moment of the jump", "40")
  expect tab.count(css(".bent", text: "0.0°")) == 0 and tab.count(css(".snapped")) == 0
}
