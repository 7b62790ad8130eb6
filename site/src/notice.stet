// The notices that a save couldn't be read, and that one couldn't be written. To get both, a slot
// needs a `damage_watch`, and each write of it has to go through `with_notices`.
import json { Json }
import storage
import ./playback

pub type Save = results | plan

// A page that was already open when the save was damaged still has what it last read.
table words(save: Save, is_remembered: Bool) -> Str {
  :results | false => "Your saved results couldn't be read, so they start afresh."
  :plan    | false => "Your saved plan couldn't be read, so it starts afresh."
  :results | true  => "Your saved results couldn't be read, so the ones on this page are kept."
  :plan    | true  => "Your saved plan couldn't be read, so the one on this page is kept."
}

// A report stays until it's dismissed, though the next save will have mended what it's about.
var reports = Map<Save, Text>()

fn report_damage<T: Json + Copy + Owned>(save: Save, slot: storage.slot<T>) {
  @reports[save] = words(save, slot.found is not none)
}

pub helper damage_watch<T: Json + Copy + Owned>(save: Save, slot: storage.slot<T>) {
  task report {
    run while slot.is_unreadable

    report_damage(save, slot)
  }
}

// The saves whose latest write failed, and whether the notice has been dismissed since.
var unwritten = Set<Save>()
var is_dismissed = false

// Only a slot's own file may use Storage, so that supplies the code that reads it and writes it.
pub fn with_notices<T: Json + Copy + Owned, R>(
  save: Save,
  slot: storage.slot<T>,
  read_again: fn(),
  write: fn() -> R,
) -> R {
  // The save may have been damaged unheard, and this is about to replace it.
  was_unreadable = slot.is_unreadable
  read_again()
  if slot.is_unreadable and not was_unreadable { report_damage(save, slot) }

  written = write()
  if slot.has_failed {
    @unwritten.add(save)
    @is_dismissed = false
  } else {
    @unwritten.swap_remove(save)
  }

  written
}

// A jump is written as it begins, so a notice that's dismissed in midair comes back.
task remind_on_landing {
  run while not playback.is_live

  if @unwritten.has(:results) { @is_dismissed = false }
}

// They follow the window down the page, except while she's jumping, when they'd be in the way.
pub view Notices() {
  <div
    class="notices"
    class.pinned={playback.has_landed or not (playback.is_live or playback.is_playing)}
  >
    if not @reports.is_empty() {
      <div id="unreadable" class="alert warning" role="alert">
        <div>
          for sentence in @reports.values().sorted() { <p>{sentence}</p> }
        </div>
        <button class="small" on.click={@reports.clear()}>"Dismiss"</button>
      </div>
    }
    if not @unwritten.is_empty() and not @is_dismissed {
      <div id="unsaved" class="alert danger" role="alert">
        <p>"Your changes couldn't be saved on this device."</p>
        <button class="small" on.click={@is_dismissed = true}>"Dismiss"</button>
      </div>
    }
  </div>
}
