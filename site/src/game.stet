// What the page remembers: the plan that's being worked on, and the meet.
import json { Json }
import storage
import ./jump
import ./meet { Meet }
import ./plan { Plan, first_plan }
import ./playback

data Career { meet: Meet = Meet(), record_plan: Plan? = none }
Career is Json

live career = storage.slot("career", Career {})
live workbench = storage.slot("plan", first_plan)

// An attempt is saved as it begins, so a reload can't take it back. Until she lands, the page goes
// on showing the meet as it was.
var meet_before = Meet()

pub live standing = if playback.is_live { @meet_before } else { @career.value.meet }
pub live draft = @workbench.value

pub fn vault() {
  if playback.is_live { return }
  chosen = @draft
  (before, attempt) = @career.change(it => {
    before = copy it.meet
    attempt = jump.attempt(edit it.meet, chosen)
    if it.meet.record > before.record { it.record_plan = chosen }
    (before, attempt)
  })

  @meet_before = before
  if attempt is some(made) { playback.begin(made) }
}

pub fn move_bar(height: Int) { @career.change(it => it.meet.move_bar(height)) }

pub fn start_again() { @career.change(it => it.meet.start_again()) }
