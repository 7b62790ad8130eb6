import test_tabs { css }
import ./helpers { jump_and_land, open_with, text_of, too_stiff }
import ./plan { first_plan }

with test_tabs

test "the verdict waits for the landing, and steps aside for a replay" {
  tab = open_with(first_plan)
  expect text_of(tab, ".verdict h2") == "Can you beat 5.06 m?"
  tab.click("Jump at 4.00 m")
  expect text_of(tab, ".verdict h2") == ""
  tab.click("Skip to the landing")
  expect text_of(tab, ".verdict h2") == "4.00 m is a new record!"
  tab.click("Play")
  expect text_of(tab, ".verdict h2") == ""
}

test "the end of a meet is announced, and equaling the record in the next isn't a new one" {
  tab = open_with(first_plan)
  for _ in 0..5 { jump_and_land(tab) }
  expect tab.count(css(".ending")) == 0
  jump_and_land(tab)
  expect text_of(tab, ".ending")
    == "That's three misses, so the meet is over. Her best in it was 4.40 m."
  tab.click("Start a new meet")
  expect tab.count(css(".ending")) == 0
  jump_and_land(tab)
  expect text_of(tab, ".verdict h2") == "She's over 4.40 m"
}

test "a meet that's over still says so after a reload" {
  tab = open_with(too_stiff)
  for _ in 0..3 { jump_and_land(tab) }
  tab.reload()
  expect text_of(tab, ".ending").ends_with("She cleared no height.")
}
