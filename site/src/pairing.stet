// Which jump the one on show is compared with.
import ./game
import ./logbook { Entry }
import ./playback
import ./rival { Rival }

// The entry to compare with, in place of the jump before.
pub var pinned: Entry? = none

pub fn pin_or_unpin(entry: Entry) {
  @pinned = if @pinned == entry { none } else { entry }
}

task end_pin {
  run while @pinned is some(entry) and not game.book.entries().has(entry)

  @pinned = none
}

// This is a step of its own, so that the jump is worked out again only when the entry changes.
live chosen_entry = if playback.shown is some(shown) {
  game.book.rival(shown.entry.number, @pinned)
} else {
  none
}

pub live rival = @chosen_entry.map(entry => Rival(entry))
