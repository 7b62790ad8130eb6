import json
import random
import test_tabs { BrowserTab, becomes_true, css, wait }
import ./page_steps {
  bring_to_middle, expect_controls, jump_and_land, open_on_a_phone, set_champion_aside,
  shown_and_saved, spot_in, swipe, text_of,
}
import ./plan { first_plan }
import ./sample_plans { champion }
import ./vector { Vector }

with test_tabs

const up = Vector { y: -200.0 }

test "a swipe up from a slider leaves the plan and its offer, and a drag along one sets it" {
  set_time_limit(120s)
  tab = open_on_a_phone()
  set_champion_aside(tab)
  expect swipe(tab, spot_in(bring_to_middle(tab, "Swing"), across: 0.75), [up]) > 150.0
  expect_controls(tab, first_plan)
  expect tab.stored(:local, "plan") == json.encode(first_plan)
  tab.click("Return to the plan you had")
  expect_controls(tab, champion)

  grip = bring_to_middle(tab, "Grip")
  expect swipe(tab, spot_in(grip, across: 0.67), [Vector { x: grip.width * 0.33 }]) == 0.0
  third = bring_to_middle(tab, "Stiffness of section 3")
  expect swipe(tab, spot_in(third, down: 0.38), [Vector { y: third.height * -0.38 }]) == 0.0
  expect text_of(tab, "label b").starts_with("4.50 m")
  expect text_of(tab, ".section b") == "5 | 5 | 12 | 7 | 4 | 4"
}

fn on_chart(tab: BrowserTab, from_left: F64) -> Vector {
  spot_in(bring_to_middle(tab, css("#river")), across: 0.0) + Vector { x: from_left }
}

fn ask_the_coach(tab: BrowserTab) {
  tab.click("Ask the coach")
  expect becomes_true(5s, () => tab.is_visible(css(".advice")))
}

test "a swipe up from the chart or the replay's slider leaves the jump, and a drag goes back over it" {
  set_time_limit(120s)
  tab = open_on_a_phone()
  for _ in 0..4 { jump_and_land(tab) }
  ask_the_coach(tab)
  for is_chart in [true, false] {
    from = if is_chart {
      on_chart(tab, 80.0)
    } else {
      spot_in(bring_to_middle(tab, "Moment of the jump"))
    }

    expect swipe(tab, from, [up]) > 150.0
    expect text_of(tab, "#clock") == "3.59 s" and tab.texts(css(".bent"))[2] == "28.3°"
    expect text_of(tab, ".verdict h2") == "She hit the bar on the way up"
    expect tab.is_visible(css(".advice")) and tab.is_visible("Jump 4 against jump 3")
  }

  expect swipe(tab, on_chart(tab, 250.0), [Vector { x: -170.0 }]) == 0.0
  expect text_of(tab, "#clock") == "0.38 s"
}

test "a swipe up from the chart doesn't stop her on the pole" {
  set_time_limit(120s)
  tab = open_on_a_phone()
  tab.click("Jump at 4.00 m")
  wait(4s)
  expect text_of(tab, "#clock").starts_with("0.")
  expect swipe(tab, on_chart(tab, 80.0), [up]) > 150.0
  expect becomes_true(10s, () => text_of(tab, ".verdict h2") == "4.00 m is a new record!")
}

// The browser may scroll by this, or may not.
const diagonal = Vector { x: -70.0, y: -70.0 }

// Straight, slanting, at 45 degrees, with a wobble at the start, and turning aside at the end.
const scrolls: List<List<Vector>> = [
  [up],
  [Vector { x: -50.0, y: 80.0 }],
  [diagonal],
  [Vector { x: -12.0 }, Vector { y: -120.0 }],
  [Vector { y: -40.0 }, Vector { x: -100.0 }],
]

const starts = [
  "Moment of the jump", css(".advice"), css("#river"), "Stiffness of section 1",
  "Stiffness of section 6", "Grip", "Swing", "Upside down", "Let go", css("#offer"), "Watch jump 4",
]

test "a swipe that scrolls the page does nothing else, wherever it starts and however it goes" {
  set_time_limit(5m)
  tab = open_on_a_phone()
  set_champion_aside(tab)
  ask_the_coach(tab)
  var dice = random.new(1)
  for start in starts {
    for steps in scrolls {
      from =
        spot_in(bring_to_middle(tab, start), 0.3 + dice.float() * 0.6, 0.2 + dice.float() * 0.6)
      inward = if from.x < 195.0 { -1.0 } else { 1.0 }
      before = shown_and_saved(tab)
      scrolled = swipe(tab, from, steps.map(step => Vector { ..step, x: step.x * inward }))
      if scrolled == 0.0 and start.starts_with("Stiffness") {
        // Up and down is along an upright slider, so this may have set it and ended the offer.
        tab.click("Use this plan, from jump 1")
      } else {
        expect scrolled != 0.0 or steps == [diagonal]
        expect (start, steps, shown_and_saved(tab)) == (start, steps, before)
      }
    }
  }
}

test "nor does one stop or move a jump that's playing, or a replay" {
  set_time_limit(120s)
  tab = open_on_a_phone()
  if each(false, true) {
    jump_and_land(tab)
    tab.click("Watch jump 1")
  } else {
    tab.click("Jump at 4.00 m")
  }

  for start in [css("#stage"), "Moment of the jump", css("#river")] {
    for steps in scrolls {
      from = spot_in(bring_to_middle(tab, start), across: 0.7)
      before = shown_and_saved(tab)
      _ = swipe(tab, from, steps)
      expect (start, steps, shown_and_saved(tab)) == (start, steps, before)

      // The slider goes on following her.
      moment = tab.value("Moment of the jump")
      wait(200ms)
      expect tab.value("Moment of the jump") != moment
    }
  }
}

test "a tap sets a slider, a drag sets it as it goes, and the keys work after a scroll" {
  tab = open_on_a_phone()
  _ = swipe(tab, spot_in(bring_to_middle(tab, "Grip"), across: 0.9), [up])
  tab.press_in("Grip", "right")
  expect text_of(tab, "label b") == "4.11 m | 0.25 s | 0.60 s | 0.95 s"
  tab.tap("Grip")
  expect text_of(tab, "label b") == "4.15 m | 0.25 s | 0.60 s | 0.95 s"

  area = tab.bounding_box("Let go")
  tab.finger_down("Let go", area.width / 2.0, 5.0)
  expect tab.value("Let go") == "950"
  tab.finger_move("Let go", area.width, 35.0)
  expect text_of(tab, "label b") == "4.15 m | 0.25 s | 0.60 s | 1.60 s"
  tab.finger_up()
  expect tab.value("Let go") == "1600"
}

test "a tap at the edge of the pass's empty place doesn't jump, and one on the chart doesn't rewind" {
  set_time_limit(120s)
  tab = open_on_a_phone()
  edge = spot_in(tab.bounding_box(css(".vacancy")), across: 0.0) + Vector { x: 3.0 }
  _ = swipe(tab, edge, [])
  expect tab.is_visible("Jump at 4.00 m") and tab.stored(:local, "career") is none

  jump_and_land(tab)
  tab.tap(css("#river"))
  expect text_of(tab, "#clock") == "3.59 s"
  expect text_of(tab, ".verdict h2") == "4.00 m is a new record!"
}
