import test_tabs { css, wait }
import ./page_steps { jump_and_land, open_window, open_with, set_controls, text_of }
import ./plan { first_plan }
import ./sample_plans { too_stiff }

with test_tabs

test "the verdict waits for the landing, and steps aside for a replay" {
  tab = open_with(first_plan)
  expect text_of(tab, ".verdict h2") == "Can you beat 5.06 m?"
  tab.click("Jump at 4.00 m")
  expect text_of(tab, ".verdict h2") == ""
  tab.click("Skip to the landing")
  expect text_of(tab, ".verdict h2") == "4.00 m is a new record!"
  tab.click("Play")
  expect text_of(tab, ".verdict h2") == ""
}

test "the end of a meet is announced, and equaling the record in the next isn't a new one" {
  set_time_limit(120s)
  tab = open_with(first_plan)
  for _ in 0..5 { jump_and_land(tab) }
  expect tab.count(css(".ending")) == 0
  jump_and_land(tab)
  expect text_of(tab, ".ending")
    == "That's three misses, so the meet is over. Her best in it was 4.40 m."
  tab.click("Start a new meet")
  expect tab.count(css(".ending")) == 0
  jump_and_land(tab)
  expect text_of(tab, ".verdict h2") == "She's over 4.40 m"
}

test "a meet that's over still says so after a reload" {
  tab = open_with(too_stiff)
  for _ in 0..3 { jump_and_land(tab) }
  tab.reload()
  expect text_of(tab, ".ending").ends_with("She cleared no height.")
}

test "the coach speaks only after a miss, and doing what she says clears the bar" {
  set_time_limit(120s)
  tab = open_with(first_plan)
  for _ in 0..3 { jump_and_land(tab) }
  expect not tab.is_visible("Ask the coach")
  jump_and_land(tab)
  tab.click("Ask the coach")
  wait(200ms)
  expect text_of(tab, ".advice") == "Coach: Swing sooner, at 0.13 s. That would have cleared it."
  expect tab.name_of(css("#attempts")) == "2 of 3 left"
  tab.type("Swing", "130")
  jump_and_land(tab)
  expect text_of(tab, ".verdict h2") == "4.60 m is a new record!" and tab.count(css(".advice")) == 0
}

test "advice that's still being thought out doesn't land on the next jump" {
  set_time_limit(120s)
  tab = open_with(too_stiff)
  jump_and_land(tab)
  tab.click("Ask the coach")
  jump_and_land(tab)
  wait(200ms)
  expect tab.is_visible("Ask the coach") and tab.count(css(".advice")) == 0
}

test "a clearance's verdict gives its margin, and a miss has none" {
  set_time_limit(120s)
  tab = open_with(first_plan)
  for margin in ["17 cm", "14 cm", "under 1 cm"] {
    jump_and_land(tab)
    expect text_of(tab, ".margin")
      == "The nearest that she or the pole came to the bar was {margin}."
  }

  jump_and_land(tab)
  expect text_of(tab, ".margin") == ""
}

test "a replay announces no record and no end of a meet, and the coach advises on its own jump" {
  set_time_limit(120s)
  tab = open_with(first_plan)
  jump_and_land(tab)
  tab.click("Watch jump 1")
  tab.click("Skip to the landing")
  expect text_of(tab, ".verdict h2") == "She's over 4.00 m"

  for _ in 0..5 { jump_and_land(tab) }
  expect tab.count(css(".ending")) == 1
  tab.click("Watch jump 6")
  tab.click("Skip to the landing")
  expect text_of(tab, ".verdict h2") == "She hit the bar on the way up"
  expect tab.count(css(".ending")) == 0

  tab.click("Start a new meet")
  set_controls(tab, too_stiff)
  tab.click("Ask the coach")
  wait(200ms)
  expect text_of(tab, ".advice") == "Coach: Swing sooner, at 0.13 s. That would have cleared it."
}

test "a first visit commends the opening plan, for as long as it and the bar are as they were" {
  tab = open_window()
  commendation = "This plan is good for the first few heights. Try it."
  expect tab.is_visible(commendation)
  tab.type("Grip", "411")
  expect not tab.is_visible(commendation)
  tab.type("Grip", "410")
  expect tab.is_visible(commendation)
  tab.click("Raise the bar")
  expect not tab.is_visible(commendation)
}

test "the coach says so when her advice is only a step" {
  set_time_limit(120s)
  tab = open_window()
  set_controls(tab, too_stiff)
  jump_and_land(tab)
  tab.click("Ask the coach")
  wait(200ms)
  expect text_of(tab, ".advice")
    == "Coach: Soften every section by one. It's a step, but not enough."
}

test "the README's first meet goes as it says" {
  set_time_limit(120s)
  tab = open_window()
  for (button, verdict) in [
    ("Jump at 4.00 m", "4.00 m is a new record!"),
    ("Jump at 4.20 m", "4.20 m is a new record!"),
    ("Jump at 4.40 m", "4.40 m is a new record!"),
    ("Jump at 4.60 m", "She hit the bar on the way up"),
  ] {
    tab.click(button)
    tab.click("Skip to the landing")
    expect text_of(tab, ".verdict h2") == verdict
  }

  tab.click("Ask the coach")
  wait(200ms)
  expect text_of(tab, ".advice") == "Coach: Swing sooner, at 0.13 s. That would have cleared it."
  tab.type("Swing", "130")
  jump_and_land(tab)
  expect text_of(tab, ".verdict h2") == "4.60 m is a new record!"
}
