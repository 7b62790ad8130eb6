import ./measuring { parts_of, verdict_width }
import ./plan { Plan, Timing, first_plan }
import ./pole { Pole }
import ./pose { Figure }
import ./sample_plans { even_plans, even_pole, thrown_far_back }
import ./staging { end_time, tableau }

// The picture's size in windows of 390 by 800 and 1366 by 660.
const phone = Vector { x: 371.0, y: 328.0 }
const laptop = Vector { x: 971.0, y: 320.0 }

// This allows for her flesh and her shoes, and for her hair, which can stream out sideways.
fn shows_her(lens: Camera, figure: Figure) -> Bool {
  hair = [figure.head - Vector { x: 0.26 }, figure.head + Vector { x: 0.26 }]
  flesh = 0.12 * lens.scale
  lens.all(hair).all(at => 0.0 <= at.x <= lens.size.x)
    and lens
      .all(parts_of(figure))
      .all(at => flesh <= at.x <= lens.size.x - flesh and flesh <= at.y <= lens.size.y - flesh)
}

// The label is 92 pixels by 20, and appears above the peak a quarter of a second after it.
fn shows_label(lens: Camera, jump: Jump, time: F64) -> Bool {
  if jump.outcome is :snapped(_) or time < F64(jump.highest().time) + 250.0 { return true }
  at = lens.project(jump.highest().body.center)
  46.0 <= at.x <= lens.size.x - 46.0 and at.y >= 30.0
}

fn moments(jump: Jump) -> List<F64> {
  List.filled_by(61, step => end_time(jump) * F64(step) / 60.0)
}

fn fits(lens: Camera, jump: Jump) -> Bool {
  moments(jump)
    .all(time => shows_her(lens, tableau(jump, time).figure) and shows_label(lens, jump, time))
}

fn expect_in_view(size: Vector, jump: Jump) {
  usual = Camera(size, 0.0)
  fits_anyway = fits(usual, jump)
  for time in moments(jump) {
    lens = of_jump(size, jump, time)
    expect shows_her(lens, tableau(jump, time).figure)
    expect shows_label(lens, jump, time)
    if fits_anyway { expect lens.scale == usual.scale }
  }
}

// The picture is 120 pixels high in a window of 240.
type Width = Int where 200 <= it <= 1800
type Height = Int where 120 <= it <= 1400

test "any jump is in view at any size, and is no smaller if it fits anyway" (
  chosen: Plan,
  width: Width,
  height: Height,
) {
  set_time_limit(120s)
  expect_in_view(Vector { x: F64(width), y: F64(height) }, Jump(chosen, 450))
}

// The verdict lies over a picture that's at least this large, and reaches 280 pixels down at most.
type WideWidth = Int where 758 <= it <= 1400
type WideHeight = Int where 320 <= it <= 1400

fn ends_clear_of_verdict(lens: Camera, jump: Jump, covered: F64) -> Bool {
  parts = parts_of(tableau(jump, end_time(jump)).figure)
  var corners = lens.all(parts.map(part => part + Vector { x: -0.12, y: 0.12 }))
  if jump.outcome is not :snapped(_) {
    corners.push(lens.project(jump.highest().body.center) - Vector { x: 46.0, y: 30.0 })
  }

  corners.all(at => at.x >= covered or at.y >= 280.0)
}

fn expect_clear_of_verdict(size: Vector, jump: Jump) {
  (usual, covered) = (Camera(size, 0.0), verdict_width(size))
  fits_anyway = fits(usual, jump) and ends_clear_of_verdict(usual, jump, covered)
  for time in moments(jump) {
    lens = of_jump(size, jump, time, covered: covered)
    expect shows_her(lens, tableau(jump, time).figure) and shows_label(lens, jump, time)
    if fits_anyway { expect lens.scale == usual.scale }
  }

  expect ends_clear_of_verdict(of_jump(size, jump, end_time(jump), covered: covered), jump, covered)
}

test "any jump ends clear of the verdict, and is no smaller if it's clear anyway" (
  chosen: Plan,
  width: WideWidth,
  height: WideHeight,
) {
  set_time_limit(120s)
  expect_clear_of_verdict(Vector { x: F64(width), y: F64(height) }, Jump(chosen, 450))
}

test "she ends clear of the verdict in the narrowest picture, wherever she comes down" {
  set_time_limit(120s)
  size = Vector { x: 758.0, y: each(320.0, 500.0, 640.0) }
  for chosen in even_plans() + [thrown_far_back] {
    expect_clear_of_verdict(size, Jump(chosen, 450))
  }
}

test "she's in view wherever she comes down" {
  set_time_limit(120s)
  size = each(phone, laptop)
  for chosen in even_plans() { expect_in_view(size, Jump(chosen, 450)) }
}

// A search found no plan that takes her feet or her peak higher than these do.
test "the highest jumps fit the shortest pictures" {
  (built, timing) = each(
    (Pole { sections: [1, 5, 9, 9, 4, 1] }, Timing { swing: 130, turn: 549, release: 1278 }),
    (Pole { sections: [1, 5, 9, 9, 6, 1] }, Timing { swing: 80, turn: 517, release: 1230 }),
  )

  size = Vector { ..laptop, y: each(120.0, 200.0, 255.0, 320.0) }
  expect_in_view(size, Jump(Plan { pole: built, grip: each(449, 450), timing }, 450))
}

test "she stays in view when she flies far past the mat" {
  chosen = each(
    even_pole(5),
    Plan { ..even_pole(3), grip: 400 },
    Plan { ..first_plan, pole: Pole { sections: [4, 5, 6, 6, 5, 4] } },
  )

  expect_in_view(each(phone, laptop), Jump(chosen, 400))
}

test "she and her peak's label stay in view when she's thrown far backward" {
  expect_in_view(phone, Jump(thrown_far_back, 400))
}

test "the opening plan is shown as the stadium is before any jump" {
  (size, jump) = (each(phone, laptop), Jump(first_plan, 400))
  for time in moments(jump) { expect of_jump(size, jump, time) == Camera(size, 0.0) }
}

test "she's in view before a jump and as she runs in, even with the highest grip" {
  shown = staging.preview(thrown_far_back, 400)
  expect shows_her(of_preview(phone, shown), shown.figure)
  jump = Jump(thrown_far_back, 400)
  expect of_jump(phone, jump, 0.0).left.is_near(of_preview(phone, shown).left, 0.01)
  for step in 1..=34 {
    time = -50.0 * F64(step)
    expect shows_her(of_jump(phone, jump, time), tableau(jump, time).figure)
  }
}
