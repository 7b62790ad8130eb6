import ./measuring { parts_of }
import ./pit { box }
import ./plan { Plan, Timing, first_plan }
import ./pole { Pole }
import ./sample_plans {
  carries_it_past, champion, even_plans, even_pole, falls_short, too_stiff, weak_fourth,
}

fn pole_length(shown: Tableau) -> F64 {
  var meters = 0.0
  for strand in shown.pole {
    for i in 1..strand.points.size { meters += (strand.points[i] - strand.points[i - 1]).length() }
  }

  meters
}

test "she never jumps from one place to another, and the pole keeps its length" {
  jump = Jump(each(champion, too_stiff, weak_fourth), 400)
  var time = -run_up_ms
  while time < end_time(jump) {
    (now, next) = (tableau(jump, time), tableau(jump, time + 10.0))
    expect (next.figure.head - now.figure.head).length() < 0.2
    expect pole_length(now).is_near(4.5, 0.02)
    time += 10.0
  }
}

test "the preview has the tip in the box, and her hand at the grip" {
  shown = preview(first_plan, 420)
  expect (shown.pole[0].points[0] - box).length() < 1e-9
  expect (shown.figure.hand() - box).length().is_near(4.1, 1e-9)
  expect shown.bar.y == 4.2
}

test "the bar stays up after a clearance, and falls to the mat after a touch" {
  (clean, clipped) = (Jump(first_plan, 440), Jump(first_plan, 460))
  expect tableau(clean, end_time(clean)).bar.y == 4.4
  expect tableau(clipped, 500.0).bar.y == 4.6
  expect tableau(clipped, end_time(clipped)).bar.y.is_near(mat_top, 1e-9)
}

test "a pole comes apart in the section that snapped" {
  jump = Jump(weak_fourth, 400)
  expect tableau(jump, 1000.0).pole.map(strand => Int(strand.section)) == [0, 1, 2, 3, 3, 4, 5]
}

test "each section is drawn with its own strain" {
  jump = Jump(champion, 400)
  bends = jump.at(600.0).bends
  for i, limit in [340.0, 340.0, 310.0, 320.0, 350.0, 350.0] {
    expect tableau(jump, 600.0).pole[i].strain == F64(bends[i]) / limit
  }
}

// These figures are read off the picture, and not taken from the code. Where she lies, the mat's
// top runs from 0.87 to 4.6, and with its sides the mat covers from 0.11 to 5.14.
fn expect_at_rest(jump: Jump) {
  figure = tableau(jump, end_time(jump)).figure
  parts = parts_of(figure)
  is_on_mat = parts.all(part => 0.87 < part.x < 4.6)
  expect is_on_mat or parts.all(part => part.x < 0.11) or parts.all(part => part.x > 5.14)

  surface = if is_on_mat { 0.8 } else { 0.0 }
  expect parts.all(part => part.y > surface - 0.12) and figure.hips().y < surface + 0.15
  expect (tableau(jump, end_time(jump) - 50.0).figure.head - figure.head).length() < 0.005

  // She gets there smoothly, and doesn't reach the ground by going through the mat. Until she has
  // righted herself, only a limb or her head may sink into it, as it may when she lands on it.
  for step in 0..90 {
    time = F64(jump.landing().time + 10 * step)
    (now, next) = (tableau(jump, time).figure, tableau(jump, time + 10.0).figure)
    expect (next.hips() - now.hips()).length() < 0.25
    expect is_on_mat or parts_of(now).all(part => part.y > -0.15)
    for part in if step < 30 { [now.hips()] } else { parts_of(now) } {
      expect is_on_mat or part.y > 0.5 or not (0.65 < part.x < 4.6)
    }
  }
}

test "whatever the plan, she comes to rest on the mat or the ground" (chosen: Plan) {
  set_time_limit(120s)
  expect_at_rest(Jump(chosen, 450))
}

// Between them, these come down all the way from far behind the takeoff to far past the mat.
test "she comes to rest on the mat or the ground, wherever she comes down" {
  set_time_limit(120s)
  for chosen in even_plans() { expect_at_rest(Jump(chosen, 450)) }
}

test "past the far end of the mat, she rests on the ground" {
  jump = Jump(even_pole(5), 400)
  expect_at_rest(jump)
  expect tableau(jump, end_time(jump)).figure.hips().x > 5.14
}

test "she doesn't hang off the far end of the mat" { expect_at_rest(Jump(even_pole(2), 400)) }

test "she comes off the mat's end smoothly, though she lands spinning" {
  timing = Timing { swing: 210, turn: 1245, release: 1600 }
  expect_at_rest(Jump(Plan { pole: Pole { sections: [8, 6, 5, 5, 5, 6] }, grip: 380, timing }, 400))
}

test "her legs don't swing through the ground as she rights herself" {
  timing = Timing { swing: 405, turn: 1280, release: 1520 }
  expect_at_rest(Jump(Plan { pole: Pole { sections: [3, 3, 2, 5, 4, 1] }, grip: 380, timing }, 400))
}

test "she doesn't hang off the front of the mat" {
  expect_at_rest(Jump(Plan { ..falls_short, grip: 395 }, 400))
}

test "she doesn't sit inside the mat" {
  expect_at_rest(Jump(Plan { ..falls_short, grip: 400 }, 400))
}

fn pole_points(jump: Jump, time: F64) -> List<Vector> {
  tableau(jump, time).pole.flat_map(strand => strand.points)
}

test "a pole that she has carried past the uprights ends up lying there" {
  jump = Jump(carries_it_past, 500)
  expect pole_points(jump, end_time(jump)).all(at => at.x >= 0.0 and at.y < 0.15)
}

fn pole_height(jump: Jump, time: F64) -> F64 {
  pole_points(jump, time).map(at => at.y).max() else panic("a pole has points")
}

fn expect_pole_to_fall(jump: Jump) {
  expect pole_points(jump, end_time(jump)).all(at => -0.45 < at.y < 0.15)
  if jump.outcome is :snapped(_) { return }

  // Once it has sprung straight, it rises only as far as tipping over its own tip takes it.
  var time = F64(jump.parting().time) + 300.0
  var lowest = pole_height(jump, time)
  while time < end_time(jump) {
    expect pole_height(jump, time) < lowest + 0.1
    lowest = min(lowest, pole_height(jump, time))
    time += 50.0
  }
}

test "whatever the plan, the pole that she leaves falls, and ends on the ground" (chosen: Plan) {
  set_time_limit(120s)
  expect_pole_to_fall(Jump(chosen, 450))
}

test "the pole falls and ends on the ground, wherever she leaves it" {
  set_time_limit(120s)
  for chosen in even_plans() { expect_pole_to_fall(Jump(chosen, 450)) }
}
