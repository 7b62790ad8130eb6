// Puts the picture of the stadium together.
import browser
import ./camera { Camera }
import ./cast
import ./paint { Pen, dashes, faint_ink, gold, label, point }
import ./pit { bar_x }
import ./plan { Plan }
import ./pole { Pole }
import ./stadium
import ./staging { Tableau }
import ./vector { Vector }
import ./wording { meters }

pub fn draw_preview(pen: Pen, size: Vector, chosen: Plan, bar: Int) {
  shown = staging.preview(chosen, bar)
  lens = Camera(size, shown.pan)
  stadium.draw(pen, lens, 0.0, 0.0)
  height_line(pen, lens, bar)
  players(pen, lens, shown, chosen.pole, bar)
}

fn players(pen: Pen, lens: Camera, shown: Tableau, built: Pole, bar: Int) {
  height = F64(bar) / 100.0
  cast.upright(pen, lens, 1.0, height, shown.bar)
  cast.vaulting_pole(pen, lens, shown.pole, built)
  cast.vaulter(pen, lens, shown.figure)
  cast.upright(pen, lens, -1.0, height, shown.bar)
}

fn height_line(pen: Pen, lens: Camera, bar: Int) {
  start = lens.at(bar_x, F64(bar) / 100.0)
  edge = max(lens.size.x - 12.0, start.x + 100.0)
  dashes(pen, [start, point(edge - 58.0, start.y)], faint_ink)
  label(pen, meters(bar), point(edge, start.y), gold, align: :right, size: 15.0)
}
