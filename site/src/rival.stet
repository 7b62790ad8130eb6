// The jump that hers is compared with, and the drawing of its path and its peak. The camera pays it
// no heed, so the path may run out of the picture.
import browser
import ./camera { Camera }
import ./jump { Jump }
import ./logbook { Entry }
import ./paint { Pen, disc, line, rival_ink }
import ./report
import ./vector { Vector }

pub type Rival { pub readonly entry: Entry, pub readonly jump: Frozen<Jump> }

pub fn Rival.new(entry: Entry) -> Rival { Rival { entry, jump: Frozen.of(entry.replay()) } }

// Where its peak is in the picture.
pub fn Rival.top(self, lens: Camera) -> Vector { lens.project(@jump.value.highest().body.center) }

// Her own path is white and dashed, and shows over this where the two agree.
pub fn Rival.draw_path(self, pen: Pen, lens: Camera) {
  path = @jump.value.frames.filter(frame => frame.time % 20 == 0).map(frame => frame.body.center)
  line(pen, lens.all(path), rival_ink, 2.0)
  if report.peak(@jump.value) is not none { disc(pen, @top(lens), 6.0, rival_ink) }
}
