// Draws the stadium at dusk, the runway and the landing mat.
import browser
import ./camera { Camera, depth }
import ./paint { Pen, disc, glow, line, point, scatter, shape }
import ./pit { box, mat_across, mat_end, mat_start, mat_top }
import ./vector { Vector }

const stand_top = 2.45
const shirts = ["#6d5a9c", "#9a5f86", "#4d6aa3", "#b08a7c", "#3f3a70"]

// The crowd is on its feet by `cheer`, from 0 to 1.
pub fn draw(pen: Pen, lens: Camera, time: F64, cheer: F64) {
  sky(pen, lens)
  floodlights(pen, lens.distant(0.25))
  stand(pen, lens.distant(0.5), time, cheer)
  runway(pen, lens)
  mat(pen, lens)
}

fn band(pen: Pen, lens: Camera, bottom: F64, top: F64, color: Str) {
  pen.fill_style = color
  pen.fill_rect(0, lens.at(0.0, top).y, lens.size.x, (top - bottom) * lens.scale + 1.0)
}

fn sky(pen: Pen, lens: Camera) {
  dusk = pen.create_linear_gradient(0, 0, 0, lens.at(0.0, stand_top).y)
  dusk.add_color_stop(0, "#10123a")
  dusk.add_color_stop(0.55, "#2c2463")
  dusk.add_color_stop(0.88, "#6b3577")
  dusk.add_color_stop(1, "#b4527a")
  pen.fill_style = dusk
  pen.fill_rect(0, 0, lens.size.x, lens.size.y)
  for star in 0..50 {
    at = point(scatter(star) * lens.size.x, scatter(star + 100) * lens.size.y * 0.36)
    disc(pen, at, 0.8, "rgb(255 255 255 / {0.15 + 0.4 * scatter(star + 200)})")
  }
}

// The numbers of the things in view, of a row that has one every so many meters.
fn in_view(lens: Camera, spacing: F64) -> (Int, Int) {
  ((lens.left / spacing - 2.0).to_int_clamped(), (lens.right() / spacing + 2.0).to_int_clamped())
}

fn floodlights(pen: Pen, lens: Camera) {
  (first, last) = in_view(lens, 7.0)
  for tower in first..=last {
    x = F64(tower) * 7.0 - 3.5
    line(pen, [lens.at(x, stand_top), lens.at(x, 3.1)], "#1d1a45", 0.06 * lens.scale)
    glow(pen, lens.at(x, 3.2), 1.9 * lens.scale, "255 236 210", 0.4)
    for lamp in 0..8 {
      at = lens.at(x + 0.13 * (F64(lamp % 4) - 1.5), 3.14 + 0.13 * F64(lamp / 4))
      disc(pen, at, 0.045 * lens.scale, "#fff6e0")
    }
  }
}

fn stand(pen: Pen, lens: Camera, time: F64, cheer: F64) {
  band(pen, lens, 0.9, stand_top, "#1b1840")
  band(pen, lens, stand_top - 0.1, stand_top, "#121030")
  (first, last) = in_view(lens, 0.17)
  for row in 0..6 {
    for seat in first..=last {
      luck = scatter(seat * 8 + row)
      if luck < 0.14 { continue }
      hop = cheer * 0.07 * (time / 70.0 + luck * 40.0).sin().abs()
      at = lens.at(0.17 * (F64(seat) + luck * 0.5), 1.33 + 0.18 * F64(row) + hop)
      pen.fill_style = shirts[(luck * 997.0).to_int_clamped(0, 997) % shirts.size]
      pen.global_alpha = 0.55 - 0.04 * F64(row) + 0.3 * cheer
      pen.fill_rect(at.x, at.y, 0.075 * lens.scale, 0.1 * lens.scale)
    }
  }

  pen.global_alpha = 1
  band(pen, lens, 0.75, 1.12, "#242a6b")
  band(pen, lens, 1.1, 1.12, "#4a56b8")
}

fn runway(pen: Pen, lens: Camera) {
  band(pen, lens, -1.0, 0.75, "#143a3f")
  band(pen, lens, 0.55, 0.75, "#5c2f44")
  band(pen, lens, -0.3, 0.24, "#b8493f")
  for edge in [-0.3, 0.24] { band(pen, lens, edge - 0.01, edge + 0.01, "#f0dcd4") }
  (first, _) = in_view(lens, 1.0)
  for meter in first..0 {
    line(pen, [lens.at(F64(meter) - 0.2, -0.3), lens.at(F64(meter) - 0.05, -0.21)], "#f0dcd4", 1.5)
  }

  slot = [point(-1.0, 0.06), point(-1.15, -0.1), box + point(0.05, -0.03), point(0.3, 0.06)]
  shape(pen, lens.all(slot), "#2a1a2b")
}

fn mat(pen: Pen, lens: Camera) {
  (front, back) = (point(mat_start, mat_top), point(mat_end, mat_top))
  (across, down) = (mat_across, point(0.0, -mat_top))
  corner = front - across * 0.5
  face(pen, lens, corner, back - front, across, "#3f74ee")
  face(pen, lens, corner, back - front, down, "#2549b8")
  face(pen, lens, back - across * 0.5, across, down, "#1b3690")
  face(pen, lens, point(1.3, mat_top) - depth, point(2.3, 0.0), depth * 2.0, "#5c8cf7")
}

// A parallelogram, from one corner and the two sides that meet there.
fn face(pen: Pen, lens: Camera, corner: Vector, side: Vector, other: Vector, color: Str) {
  shape(pen, lens.all([corner, corner + side, corner + side + other, corner + other]), color)
}
