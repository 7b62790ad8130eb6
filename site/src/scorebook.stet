// The saved career. Its slot is private to this file, so nothing can change it but `enter`.
import storage
import ./career { Career, Step }
import ./jump { Jump }

live saved = storage.slot("career", Career())

pub live latest = @saved.value

// Returns the career as it was, and the jump if there was one. The step is applied again if another
// tab saves meanwhile.
pub fn enter(step: Step) -> (Career, Jump?) { @saved.change(it => (copy it, it.apply(step))) }
