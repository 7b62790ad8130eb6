// The touches that draw the eye to what decided a jump.
import browser
import math { tau }
import ./camera { Camera }
import ./jump { Jump }
import ./paint { Pen, alarm, disc, glow, gold, ink, line, point, scatter }
import ./props
import ./vector { Vector, heading }

const confetti_colors = [gold, "#2fd6b5", "#ff9ec7", "#5c9cff", ink]

pub fn draw(pen: Pen, lens: Camera, jump: Jump, time: F64) {
  if jump.outcome is :snapped(section) {
    crack = props.crack_position(jump.flex, jump.parting().body.chord(), section)
    burst(pen, lens, crack, time - F64(jump.parting().time))
  }

  if jump.touch is some(touch) {
    burst(pen, lens, props.falling_bar(jump, 0.0), time - F64(touch.time))
  }

  if jump.outcome == :cleared { confetti(pen, lens, time - F64(jump.landing().time) + 300.0) }
}

// Sparks fly for a moment, and a red spot stays to show where.
fn burst(pen: Pen, lens: Camera, at: Vector, age: F64) {
  if age < 0.0 { return }
  center = lens.project(at)
  glow(pen, center, 0.4 * lens.scale, "255 90 110", 0.9)
  disc(pen, center, 0.05 * lens.scale, alarm)
  spent = age / 220.0
  if spent >= 1.0 { return }
  for spark in 0..14 {
    ray = heading(F64(spark) / 14.0 * tau) * (lens.scale * (0.5 + 0.6 * scatter(spark)))
    line(
      pen,
      [center + ray * spent, center + ray * spent.sqrt()],
      "rgb(255 240 200 / {1.0 - spent})",
      2.0,
    )
  }
}

// It has all faded by the last frame, which stays on the screen.
fn confetti(pen: Pen, lens: Camera, age: F64) {
  spent = age / 1150.0
  if not (0.0 < spent < 1.0) { return }
  pen.global_alpha = min(3.0 * (1.0 - spent), 1.0)
  for piece in 0..120 {
    launch = heading(1.0 + 1.15 * scatter(piece)) * (3.0 + 4.5 * scatter(piece + 200))
    at = lens.project(point(2.2, 0.9 - 2.2 * spent * spent) + launch * (1.0 - (-4.0 * spent).exp()))
    twirl = heading(F64(piece) + 14.0 * spent) * (0.05 * lens.scale)
    line(pen, [at - twirl, at + twirl], confetti_colors[piece % confetti_colors.size], 3.0)
  }

  pen.global_alpha = 1
}
