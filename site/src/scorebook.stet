// The saved career. Its slot is private to this file, so nothing can change it but `enter`.
import storage
import ./career { Career, Step }
import ./jump { Jump }
import ./logbook { Entry }
import ./notice

live saved = storage.slot("career", Career(), from_text: career.from_text, shows_notice: false)

fn report_damage() { notice.report(:results, @saved.found is not none) }

task watch_for_damage {
  run while @saved.is_unreadable

  report_damage()
}

pub live latest = @saved.value

pub fn look_up(number: Int) -> Entry? { @latest.logbook.find(number) }

// Returns the career as it was, and the jump if there was one. The step is applied again if another
// tab saves meanwhile.
pub fn enter(step: Step) -> (Career, Jump?) {
  // The save may have been damaged unheard, and this is about to replace it.
  was_unreadable = @saved.is_unreadable
  @saved.read_again()
  if @saved.is_unreadable and not was_unreadable { report_damage() }

  entered = @saved.change(it => (copy it, it.apply(step)))
  notice.note_write(:results, @saved.has_failed)
  entered
}
