import test_tabs { css, role }
import ./page_steps { open_with, text_of }
import ./sample_plans { too_stiff }

with test_tabs

test "the help opens and closes, and keys don't jump while it's open" {
  tab = open_with(too_stiff)
  tab.click("How it works")
  tab.press("j")
  expect tab.is_visible(role(:dialog)) and tab.is_visible("Jump at 4.00 m")
  tab.click("Back to the runway")
  expect not tab.is_visible(role(:dialog))
}

test "the help says that the chart leaves her fold out" {
  tab = open_with(too_stiff)
  tab.click("How it works")
  expect tab.has_text(role(:dialog), "The chart counts her as one body, and leaves the fold out.")
}

test "the help explains the logbook and each of its buttons" {
  tab = open_with(too_stiff)
  tab.click("How it works")
  for words in ["keeps her latest 50 jumps", "Watch. ", "Use this plan. ", "Pin. "] {
    expect tab.has_text(role(:dialog), words)
  }
}

test "the help explains passing" {
  tab = open_with(too_stiff)
  tab.click("How it works")
  expect tab.has_text(role(:dialog), "After one or two misses she can pass")
}

test "the keys do what the help says, even from a slider" {
  tab = open_with(too_stiff)
  tab.press_in("Grip", "j")
  expect tab.is_visible("Jumping…")
  tab.press("p")
  expect tab.is_visible("Carry on with the jump")
  tab.press("s")
  expect text_of(tab, ".scorecard li") == "4.00 m X"
  tab.press("?")
  expect tab.is_visible(role(:dialog))
}

test "holding a key down takes just one attempt" {
  tab = open_with(too_stiff)
  key = each("j", "enter")
  tab.focus("Jump at 4.00 m")
  tab.key_down(key)
  tab.press("s")
  tab.key_repeat(key)
  tab.key_up(key)
  expect tab.is_visible("Jump at 4.00 m") and tab.name_of(css("#attempts")) == "2 of 3 left"
}

test "nothing that's clicked or typed at random breaks the page" {
  set_time_limit(5m)
  open_with(too_stiff).run_random_steps(60)
}
