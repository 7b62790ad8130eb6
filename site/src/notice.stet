// The notice that a save couldn't be read.
import ./playback

pub type Save = results | plan

// A page that was already open when the save was damaged still has what it last read.
table words(save: Save, is_remembered: Bool) -> Str {
  :results | false => "Your saved results couldn't be read, so they start afresh."
  :plan    | false => "Your saved plan couldn't be read, so it starts afresh."
  :results | true  => "Your saved results couldn't be read, so the ones on this page are kept."
  :plan    | true  => "Your saved plan couldn't be read, so the one on this page is kept."
}

// A report stays until it's dismissed, though the next save will have mended what it's about.
var reports = Map<Save, Text>()

pub fn report(save: Save, is_remembered: Bool) { @reports[save] = words(save, is_remembered) }

// It follows the window down the page, except while she's jumping, when it would be in the way.
pub view Notice() {
  if @reports.is_empty() { return }
  <div
    id="unreadable"
    class="alert warning"
    class.pinned={not playback.is_live and not playback.is_playing}
    role="alert"
  >
    <div>
      for sentence in @reports.values().sorted() { <p>{sentence}</p> }
    </div>
    <button class="small" on.click={@reports.clear()}>"Dismiss"</button>
  </div>
}
