// What the page remembers: the plan that's being worked on, and the meet.
import storage
import ./career { Career }
import ./plan { Cue, Grip, Move, Plan, first_plan }
import ./playback
import ./pole { Section, Stiffness }
import ./scorebook

live workbench = storage.slot("plan", first_plan)

// An attempt is saved as it begins, so a reload can't take it back. Until she lands, the page goes
// on showing things as they were.
var career_before = Career()

live known = if playback.is_live { @career_before } else { scorebook.latest }

// Whether the latest jump in this tab raised the record.
pub var is_new_record = false

pub live standing = @known.meet
pub live draft = @workbench.value
pub live record_plan = @known.record_plan

fn change_plan(change: pure fn(edit Plan)) { @workbench.change(change) }

pub fn set_stiffness(section: Section, stiffness: Stiffness) {
  change_plan(it => it.pole.sections[section] = stiffness)
}

pub fn set_grip(grip: Grip) { change_plan(it => it.grip = grip) }

pub fn set_cue(move: Move, cue: Cue) { change_plan(it => it.timing = it.timing.moved(move, cue)) }

pub fn set_plan(chosen: Plan) { change_plan(it => it = chosen) }

pub fn vault() {
  if playback.is_live { return }
  (before, attempt) = scorebook.enter(:attempt(@draft))
  @career_before = before
  made = attempt else return
  @is_new_record = scorebook.latest.meet.record > before.meet.record
  playback.begin(made)
}

pub fn move_bar(height: Int) { _ = scorebook.enter(:move_bar(height)) }

pub fn start_again() { _ = scorebook.enter(:start_again) }
