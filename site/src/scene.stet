// Puts the picture of the stadium together.
import browser
import ./camera { Camera }
import ./cast
import ./flourish
import ./framing
import ./jump { Jump }
import ./paint { Pen, dashes, faint_ink, gold, label, line, point, tag, tag_radius, tag_reach }
import ./pit { bar_x, box }
import ./plan { Plan }
import ./pole { Pole }
import ./stadium
import ./staging { Tableau }
import ./vector { Vector, ease }
import ./wording { meters }

const exposure_ms = 240

pub fn draw_preview(pen: Pen, size: Vector, chosen: Plan, bar: Int) {
  shown = staging.preview(chosen, bar)
  lens = framing.of_preview(size, shown)
  stadium.draw(pen, lens, 0.0, 0.0)
  height_line(pen, lens, bar)
  players(pen, lens, shown, chosen.pole, bar)
}

pub fn draw_jump(pen: Pen, size: Vector, jump: Jump, time: F64, covered: F64) {
  shown = staging.tableau(jump, time)
  lens = framing.of_jump(size, jump, time, covered: covered)
  stadium.draw(pen, lens, time, cheer(jump, time))
  height_line(pen, lens, jump.bar)
  trail(pen, lens, jump, time)
  players(pen, lens, shown, jump.plan.pole, jump.bar)
  flourish.draw(pen, lens, jump, time)
}

// It's on the grass, where neither the verdict nor a jump comes.
pub fn draw_caption(pen: Pen, size: Vector, words: Str) {
  tag(pen, words, point(tag_reach(words) + 6.0, size.y - tag_radius - 3.0))
}

// The crowd rises as she falls clear.
fn cheer(jump: Jump, time: F64) -> F64 {
  if jump.outcome != :cleared { return 0.0 }
  ease((time - F64(jump.landing().time) + 450.0) / 300.0)
}

// The path of her center, and her outline at even steps of time along the climb.
fn trail(pen: Pen, lens: Camera, jump: Jump, time: F64) {
  var path = List<Vector>()
  last_exposure = jump.free_fall().time + exposure_ms
  for frame in jump.frames {
    if F64(frame.time) > time { break }
    if frame.time % 20 == 0 { path.push(frame.body.center) }
    if frame.time % exposure_ms != 0 or frame.time > last_exposure { continue }
    cast.ghost(pen, lens, frame.figure(jump.flex))
    if frame.hold != :holding { continue }
    joints = jump.flex.joints(frame.body.chord()).map(joint => joint + box)
    line(pen, lens.all(joints), "rgb(205 215 255 / 0.2)", 1.5)
  }

  dashes(pen, lens.all(path), "rgb(255 255 255 / 0.5)", width: 1.5)
}

fn players(pen: Pen, lens: Camera, shown: Tableau, built: Pole, bar: Int) {
  height = F64(bar) / 100.0
  cast.upright(pen, lens, 1.0, height, shown.bar)
  cast.vaulting_pole(pen, lens, shown.pole, built)
  cast.vaulter(pen, lens, shown.figure)
  cast.upright(pen, lens, -1.0, height, shown.bar)
}

fn height_line(pen: Pen, lens: Camera, bar: Int) {
  start = lens.at(bar_x, F64(bar) / 100.0)
  edge = max(lens.size.x - 12.0, start.x + 100.0)
  dashes(pen, [start, point(edge - 64.0, start.y)], faint_ink)
  label(pen, meters(bar), point(edge, start.y), gold, align: :right, size: 15.0)
}
