// A few strokes that both canvases use. Points are in CSS pixels.
import browser
import math { tau }
import ./area { Area }
import ./vector { Vector }

pub type Pen = CanvasRenderingContext2D

pub const ink = "#f3f0ff"
pub const faint_ink = "#a9a6cf"
pub const gold = "#ffd166"
pub const alarm = "#ff5a6e"
pub const rival_ink = "#ff8ae2"

pub fn point(x: F64, y: F64) -> Vector { Vector { x, y } }

pub fn size_of(canvas: HTMLCanvasElement) -> Vector {
  point(F64(canvas.client_width), F64(canvas.client_height))
}

// Gives the canvas a pixel for each of the screen's, and returns a pen that draws in CSS pixels.
pub fn fresh_pen(canvas: HTMLCanvasElement) -> Pen? {
  (size, ratio) = (size_of(canvas), window.device_pixel_ratio)
  (width, height) =
    ((size.x * ratio).to_int_clamped(1, 8192), (size.y * ratio).to_int_clamped(1, 8192))
  if canvas.width != width { canvas.width = width }
  if canvas.height != height { canvas.height = height }
  pen = try canvas.get_context("2d")
  pen.set_transform(ratio, 0.0, 0.0, ratio, 0.0, 0.0)
  pen.clear_rect(0, 0, size.x, size.y)
  pen.line_cap = :round
  pen.line_join = :round
  pen
}

pub fn trace_path(pen: Pen, points: [Vector]) {
  pen.begin_path()
  for at in points { pen.line_to(at.x, at.y) }
}

pub fn line(pen: Pen, points: [Vector], color: Str, width: F64) {
  trace_path(pen, points)
  pen.stroke_style = color
  pen.line_width = width
  pen.stroke()
}

pub fn dashes(pen: Pen, points: [Vector], color: Str, width: F64 = 1.0) {
  pen.set_line_dash([3.0, 5.0])
  line(pen, points, color, width)
  pen.set_line_dash([1.0, 0.0])
}

pub fn shape(pen: Pen, points: [Vector], color: Str) {
  trace_path(pen, points)
  pen.fill_style = color
  pen.fill()
}

pub fn disc(pen: Pen, center: Vector, radius: F64, color: Str) {
  pen.begin_path()
  pen.arc(center.x, center.y, radius, 0, tau)
  pen.fill_style = color
  pen.fill()
}

// The color is its red, green and blue, as in "255 240 200".
pub fn glow(pen: Pen, center: Vector, radius: F64, color: Str, strength: F64) {
  light = pen.create_radial_gradient(center.x, center.y, 0, center.x, center.y, radius)
  light.add_color_stop(0, "rgb({color} / {strength})")
  light.add_color_stop(0.3, "rgb({color} / {strength * 0.3})")
  light.add_color_stop(1, "rgb({color} / 0)")
  pen.fill_style = light
  pen.fill_rect(center.x - radius, center.y - radius, 2.0 * radius, 2.0 * radius)
}

fn set_font(pen: Pen, size: F64) { pen.font = "600 {size}px system-ui, sans-serif" }

// How wide a label is in this device's font.
pub fn label_width(pen: Pen, text: Str, size: F64) -> F64 {
  set_font(pen, size)
  pen.measure_text(text).width
}

pub fn label(
  pen: Pen,
  text: Str,
  at: Vector,
  color: Str,
  align: CanvasTextAlign = :center,
  size: F64 = 12.0,
) {
  set_font(pen, size)
  pen.text_align = align
  pen.text_baseline = :middle
  pen.fill_style = color
  pen.fill_text(text, at.x, at.y)
}

pub const tag_radius = 10.0

// How far a tag's pill reaches to each side of its center.
pub fn tag_reach(text: Str) -> F64 { F64(text.size) * 3.3 + tag_radius }

// A tag's pill, with this much to spare at each end, and above and below.
pub fn tag_area(text: Str, center: Vector, spare: Vector) -> Area {
  Area { center, reach: point(tag_reach(text), tag_radius) + spare }
}

// A label on a dark pill, which can be read over anything.
pub fn tag(pen: Pen, text: Str, center: Vector, color: Str = ink) {
  half = point(tag_reach(text) - tag_radius, 0.0)
  line(pen, [center - half, center + half], "rgb(11 12 36 / 0.85)", 2.0 * tag_radius)
  label(pen, text, center, color)
}

// A number from 0 to 1 that looks random, and is always the same for the same seed.
pub fn scatter(seed: Int) -> F64 { ((F64(seed) * 12.9898).sin() * 43758.5453).floor_mod(1.0) }
