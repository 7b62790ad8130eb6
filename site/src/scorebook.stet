// The saved career. Its slot is private to this file, so nothing can change it but `enter`.
import storage
import ./career { Career, Step }
import ./jump { Jump }
import ./logbook { Entry }
import ./notice

live saved = storage.slot("career", Career(), from_text: career.from_text, shows_notice: false)
live damage_watch = notice.damage_watch(:results, @saved)

pub live latest = @saved.value

pub fn look_up(number: Int) -> Entry? { @latest.logbook.find(number) }

// Returns the career as it was, and the jump if there was one. The step is applied again if another
// tab saves meanwhile.
pub fn enter(step: Step) -> (Career, Jump?) {
  notice.with_notices(
    :results,
    @saved,
    () => @saved.read_again(),
    () => @saved.change(it => (copy it, it.apply(step))),
  )
}
