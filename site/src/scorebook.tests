import json
import random
import test_tabs { css }
import ./page_steps { jump_and_land, open_with, saved_in, text_of }
import ./plan { first_plan }
import ./sample_plans { too_stiff }
import ./wording { meters }

with test_tabs

test "a career that an earlier version saved carries on where it was" {
  tab = open_with(too_stiff)
  meet = `{"bar":420,"misses":2,"clearances":[{"height":400,"misses":1}],"record":440}`
  tab.store(:local, "career", `{"meet":` + meet + `,"record_plan":` + json.encode(first_plan) + `}`)
  tab.reload()
  jump_and_land(tab)
  expect text_of(tab, ".scorecard li") == "4.00 m XO | 4.20 m XXX"
  expect text_of(tab, "#record") == "4.40 m" and saved_in(tab).record_plan == first_plan
}

type Control = jump | jump_and_reload | pass | raise | lower | weaken_pole | mend_pole | replay

// With its third section weakened, the opening plan snaps. Each session needs Chromium, so there
// are two long ones and not hundreds of short ones.
test "whatever is pressed in either of two tabs, what's saved agrees with a plain scorecard" {
  set_time_limit(5m)
  tabs = [open_with(first_plan), open_with(first_plan)]
  var dice = random.new(each(1, 2)), meets = 1
  var bar = 400, misses = 0, best = 0, record = 0, is_weak = false

  // The marks under each height of this meet, and the last height that she cleared or passed.
  var sheet = Map<Int, Text>(), left = 0, passes = 0
  while meets < 3 {
    tab = tabs[dice.below(2)]
    control = Control.all[dice.below(Control.all.size)]
    match control {
      :jump | :jump_and_reload => {
        tab.click(css(".go"))
        if control == :jump_and_reload { tab.reload() } else { tab.press("s") }
        if misses == 3 {
          (bar, misses, best) = (if best > 0 { best } else { min(bar, 400) }, 0, 0)
          (sheet, left) = (Map(), 0)
          meets += 1
        } else if not is_weak and Jump(first_plan, bar).outcome == :cleared {
          sheet.get_or_insert(bar, "").add("O")
          left = bar
          (bar, misses, best, record) = (bar + 20, 0, bar, max(record, bar))
        } else {
          sheet.get_or_insert(bar, "").add("X")
          misses += 1
        }
      }
      :pass => {
        height = bar + if bar < 480 { 20 } else { 5 }
        may_pass = misses is 1 | 2 and height <= 600
        expect tab.count(css(".pass")) == if may_pass { 1 } else { 0 }
        if may_pass {
          tab.click("Pass to {meters(height)}")
          sheet.get_or_insert(bar, "").add("–")
          (left, bar, misses) = (bar, height, 0)
          passes += 1
        }
      }
      :raise | :lower => {
        (label, height) = if control == :raise {
          ("Raise the bar", bar + 5)
        } else {
          ("Lower the bar", bar - 5)
        }

        may_move = misses == 0 and height > left and height >= 350
        expect tab.is_disabled(label) != may_move
        if may_move {
          tab.click(label)
          bar = height
        }
      }
      :weaken_pole | :mend_pole => {
        is_weak = control == :weaken_pole
        tab.type("Stiffness of section 3", if is_weak { "1" } else { "6" })
      }
      :replay => if not tab.is_disabled("Play") {
        tab.click("Play")
        tab.click("Skip to the landing")
      }
    }

    meet = saved_in(tab).meet
    expect (meet.bar, meet.misses, meet.record) == (bar, misses, record)
    expect tabs.all(either => either.name_of(css("#attempts")) == "{3 - misses} of 3 left")
    written = sheet.map((height, marks) => "{meters(height)} {marks}")
    expect tabs.all(either => either.texts(css(".scorecard li")) == written)
  }

  expect record > 0 and passes > 0
}
