// Draws the vaulter, her pole and the bar.
import browser
import ./camera { Camera, depth }
import ./outline { Coat, Strand, bar_width }
import ./paint { Pen, disc, glow, gold, ink, line, point }
import ./pit { bar_x, mat_top }
import ./pole { Pole }
import ./pose { Figure }
import ./vector { Vector }

const tape = "#141a45"

// A section is pale while it's straight, and goes through yellow to red as it nears its limit.
pub fn strain_hue(strain: F64) -> F64 { (170.0 - 175.0 * strain * strain).clamp(-5.0, 170.0) }

fn strain_color(strain: F64) -> Text {
  "hsl({strain_hue(strain)} 100% {92.0 - 30.0 * min(strain * 2.0, 1.0)}%)"
}

fn bone(pen: Pen, lens: Camera, from: Vector, to: Vector, color: Str, meters: F64) {
  line(pen, lens.all([from, to]), color, meters * lens.scale)
}

table color_of(coat: Coat) -> Str {
  :skin        => "#e8a878"
  :shaded_skin => "#b97a55"
  :vest        => "#19d3b5"
  :shorts      => "#0b7f86"
  :shoe        => gold
  :hair        => "#7a3b1c"
}

pub fn vaulter(pen: Pen, lens: Camera, figure: Figure) {
  line(pen, lens.all(outline.ponytail(figure)), color_of(:hair), 0.06 * lens.scale)
  for stroke in outline.strokes(figure) {
    if stroke.from == stroke.to {
      disc(pen, lens.project(stroke.from), stroke.width / 2.0 * lens.scale, color_of(stroke.coat))
    } else {
      bone(pen, lens, stroke.from, stroke.to, color_of(stroke.coat), stroke.width)
    }
  }
}

// Her outline at an earlier moment, as in a photograph that's exposed many times.
pub fn ghost(pen: Pen, lens: Camera, figure: Figure) {
  color = "rgb(205 215 255 / 0.22)"
  pen.begin_path()
  for limb in [figure.arms[0], figure.legs[0], figure.legs[1]] {
    polyline(pen, lens.all([limb.root, limb.joint, limb.end]))
  }

  polyline(pen, lens.all([figure.hips(), figure.shoulder()]))
  pen.stroke_style = color
  pen.line_width = 0.085 * lens.scale
  pen.stroke()
  disc(pen, lens.project(figure.head), 0.1 * lens.scale, color)
}

fn polyline(pen: Pen, points: [Vector]) {
  pen.move_to(points[0].x, points[0].y)
  for at in points[1..] { pen.line_to(at.x, at.y) }
}

// There's a band of tape where one section meets the next.
pub fn vaulting_pole(pen: Pen, lens: Camera, strands: [Strand], built: Pole) {
  for strand in strands {
    points = lens.all(strand.points)
    width = strand.width(built) * lens.scale
    heat = max(strand.strain - 0.6, 0.0)
    line(pen, points, "hsl({strain_hue(strand.strain)} 100% 60% / {heat * 0.7})", width * 3.2)
    line(pen, points, strain_color(strand.strain), width)
    disc(pen, points[0], width * 0.55, tape)
  }
}

// One upright, with its half of the bar. The side is 1 for the far one and -1 for the near one.
pub fn upright(pen: Pen, lens: Camera, side: F64, height: F64, bar: Vector) {
  foot = point(bar_x, 0.0) + depth * (1.1 * side)
  color = if side > 0.0 { "#6f73a8" } else { "rgb(200 204 240 / 0.6)" }

  // The mat hides the foot of the far one.
  bottom = foot + point(0.0, if side > 0.0 { mat_top } else { 0.0 })
  bone(pen, lens, bottom, foot + point(0.0, height + 0.3), color, 0.04)
  bone(pen, lens, foot + point(-0.02, height - 0.04), foot + point(0.1, height - 0.04), color, 0.03)
  end = bar + depth * (1.1 * side)
  bone(pen, lens, bar, end, gold, bar_width)
  bone(pen, lens, bar.toward(end, 0.45), bar.toward(end, 0.65), "#3a2a20", bar_width)
  if side < 0.0 {
    glow(pen, lens.project(bar), 0.25 * lens.scale, "255 209 102", 0.6)
    disc(pen, lens.project(bar), 0.04 * lens.scale, ink)
  }
}
