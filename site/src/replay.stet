// Calls a jump up from the logbook, and says whose moves the chart marks.
import ./game
import ./plan { first_plan }
import ./playback
import ./scorebook

// The plan that was on the controls when a replay was last called up.
var draft_when_watched = first_plan

// The moves to mark on the chart. A replay has its own there, until the plan is changed.
pub live marked_moves = if playback.shown is some(shown)
    and shown.is_replay
    and game.draft == @draft_when_watched {
  shown.entry.plan.timing
} else {
  game.draft.timing
}

pub fn watch(number: Int) {
  if playback.is_live { return }
  entry = scorebook.look_up(number) else return
  @draft_when_watched = game.draft
  playback.replay(entry)
}
