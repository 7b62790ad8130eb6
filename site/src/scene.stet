// Puts the picture of the stadium together.
import browser
import ./camera { Camera }
import ./cast
import ./flourish
import ./framing
import ./jump { Jump }
import ./labels
import ./paint { Pen, dashes, line }
import ./pit { box }
import ./plan { Plan }
import ./pole { Pole }
import ./rival { Rival }
import ./stadium
import ./staging { Tableau }
import ./vector { Vector, ease }

const exposure_ms = 240

pub fn draw_preview(pen: Pen, size: Vector, chosen: Plan, bar: Int) {
  shown = staging.preview(chosen, bar)
  lens = framing.of_preview(size, shown)
  stadium.draw(pen, lens, 0.0, 0.0)
  labels.draw_bar_label(pen, lens, bar)
  players(pen, lens, shown, chosen.pole, bar)
}

pub fn draw_jump(pen: Pen, size: Vector, jump: Jump, time: F64, covered: F64, rival: Rival?) {
  shown = staging.tableau(jump, time)
  lens = framing.of_jump(size, jump, time, covered: covered)
  stadium.draw(pen, lens, time, cheer(jump, time))
  labels.draw_bar_label(pen, lens, jump.bar)
  if rival is some(other) { other.draw_path(pen, lens) }
  trail(pen, lens, jump, time)
  var her_label = labels.above_peak
  if rival is some(other) {
    // The labels are placed in the view that the jump ends with, so that they don't hop about.
    ending = framing.of_jump(size, jump, staging.end_time(jump), covered: covered)
    offsets = labels.peak_offsets(ending, jump, other, covered)
    her_label = offsets.hers
    labels.draw_rival_label(pen, lens, other, offsets.other)
  }

  players(pen, lens, shown, jump.plan.pole, jump.bar)
  labels.draw_peak_label(pen, lens, jump, time, her_label)
  flourish.draw(pen, lens, jump, time)
}

// The crowd rises as she falls clear.
fn cheer(jump: Jump, time: F64) -> F64 {
  if jump.outcome != :cleared { return 0.0 }
  ease((time - F64(jump.landing().time) + 450.0) / 300.0)
}

// The path of her center, and her outline at even steps of time along the climb.
fn trail(pen: Pen, lens: Camera, jump: Jump, time: F64) {
  var path = List<Vector>()
  last_exposure = jump.free_fall().time + exposure_ms
  for frame in jump.frames {
    if F64(frame.time) > time { break }
    if frame.time % 20 == 0 { path.push(frame.body.center) }
    if frame.time % exposure_ms != 0 or frame.time > last_exposure { continue }
    cast.ghost(pen, lens, frame.figure(jump.flex))
    if frame.hold != :holding { continue }
    joints = jump.flex.joints(frame.body.chord()).map(joint => joint + box)
    line(pen, lens.all(joints), "rgb(205 215 255 / 0.2)", 1.5)
  }

  dashes(pen, lens.all(path), "rgb(255 255 255 / 0.5)", width: 1.5)
}

fn players(pen: Pen, lens: Camera, shown: Tableau, built: Pole, bar: Int) {
  height = F64(bar) / 100.0
  cast.upright(pen, lens, 1.0, height, shown.bar)
  cast.vaulting_pole(pen, lens, shown.pole, built)
  cast.vaulter(pen, lens, shown.figure)
  cast.upright(pen, lens, -1.0, height, shown.bar)
}
