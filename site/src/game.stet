// What the page remembers: the plan that's being worked on, and the meet.
import json { Json }
import storage
import ./jump
import ./meet { Meet }
import ./plan { Cue, Grip, Move, Plan, first_plan }
import ./playback
import ./pole { Section, Stiffness }

data Career { meet: Meet = Meet(), record_plan: Plan? = none }
Career is Json

live career = storage.slot("career", Career {})
live workbench = storage.slot("plan", first_plan)

// An attempt is saved as it begins, so a reload can't take it back. Until she lands, the page goes
// on showing things as they were.
var career_before = Career {}

live known = if playback.is_live { @career_before } else { @career.value }

// Whether the latest jump in this tab raised the record.
pub var is_new_record = false

pub live standing = @known.meet
pub live draft = @workbench.value
pub live record_plan = @known.record_plan

pub fn set_stiffness(section: Section, stiffness: Stiffness) {
  @workbench.change(it => it.pole.sections[section] = stiffness)
}

pub fn set_grip(grip: Grip) { @workbench.change(it => it.grip = grip) }

pub fn set_cue(move: Move, cue: Cue) {
  @workbench.change(it => it.timing = it.timing.moved(move, cue))
}

pub fn set_plan(chosen: Plan) { @workbench.set(chosen) }

pub fn vault() {
  if playback.is_live { return }
  chosen = @draft
  (before, attempt) = @career.change(it => {
    before = copy it
    attempt = jump.attempt(edit it.meet, chosen)
    if it.meet.record > before.meet.record { it.record_plan = chosen }
    (before, attempt)
  })

  @career_before = before
  made = attempt else return
  @is_new_record = @career.value.meet.record > before.meet.record
  playback.begin(made)
}

pub fn move_bar(height: Int) { @career.change(it => it.meet.move_bar(height)) }

pub fn start_again() { @career.change(it => it.meet.start_again()) }
