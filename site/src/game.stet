// What the page remembers: the plan that's being worked on, and the meet.
import storage
import ./career { Career }
import ./notice
import ./plan { Plan, first_plan }
import ./playback
import ./revision { Revision }
import ./scorebook

// The plan that going back to an earlier one replaced, for as long as it can be returned to.
pub var set_aside: Plan? = none

// Returning would overwrite a change that was made in another tab, so that ends the offer too.
live workbench =
  storage.slot("plan", first_plan, shows_notice: false, on.outside_change: @set_aside = none)

live damage_watch = notice.damage_watch(:plan, @workbench)

// An attempt is saved as it begins, so a reload can't take it back. Until she lands, the page goes
// on showing things as they were.
var career_before = Career()

live known = if playback.is_live { @career_before } else { scorebook.latest }

// Whether the latest jump in this tab raised the record.
pub var is_new_record = false

pub live standing = @known.meet
pub live draft = @workbench.value
pub live record_plan = @known.record_plan
pub live book = @known.logbook

pub fn change_plan(change: Revision) {
  // It leaves the attempts, the bar and the record alone.
  claim never uses scorebook.enter

  notice.with_notices(
    :plan,
    @workbench,
    () => @workbench.read_again(),
    () => {
      // Reading again may have found another tab's plan, and ended the offer.
      earlier = copy @set_aside
      @set_aside = @workbench.change(it => change.apply(edit it, earlier))
    },
  )
}

pub fn vault() {
  if playback.is_live { return }
  (before, attempt) = scorebook.enter(:attempt(@draft))
  @career_before = before
  made = attempt else return
  @is_new_record = scorebook.latest.meet.record > before.meet.record
  playback.begin(made, scorebook.latest.logbook.recent[0])
}

pub fn move_bar(height: Int) { _ = scorebook.enter(:move_bar(height)) }

// In midair the page still has the meet as it was before the jump, which may have had a miss.
pub live pass_height = if playback.is_live { none } else { @standing.pass_height() }

pub fn pass_to(height: Int) { _ = scorebook.enter(:pass_to(height)) }

pub fn start_again() { _ = scorebook.enter(:start_again) }
