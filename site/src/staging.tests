import ./helpers { champion, too_stiff, weak_fourth }
import ./plan { first_plan }

fn pole_length(shown: Tableau) -> F64 {
  var meters = 0.0
  for strand in shown.pole {
    for i in 1..strand.points.size { meters += (strand.points[i] - strand.points[i - 1]).length() }
  }

  meters
}

test "she never jumps from one place to another, and the pole keeps its length" {
  jump = Jump(each(champion, too_stiff, weak_fourth), 400)
  var time = -run_up_ms
  while time < end_time(jump) {
    (now, next) = (tableau(jump, time), tableau(jump, time + 10.0))
    expect (next.figure.head - now.figure.head).length() < 0.2
    expect pole_length(now).is_near(4.5, 0.02)
    time += 10.0
  }
}

test "the preview has the tip in the box, and her hand at the grip" {
  shown = preview(first_plan, 420)
  expect (shown.pole[0].points[0] - box).length() < 1e-9
  expect (shown.figure.hand() - box).length().is_near(4.1, 1e-9)
  expect shown.bar.y == 4.2
}

test "the bar stays up after a clearance, and falls to the mat after a touch" {
  (clean, clipped) = (Jump(first_plan, 440), Jump(first_plan, 460))
  expect tableau(clean, end_time(clean)).bar.y == 4.4
  expect tableau(clipped, 500.0).bar.y == 4.6
  expect tableau(clipped, end_time(clipped)).bar.y.is_near(mat_top, 1e-9)
}

test "a pole comes apart in the section that snapped" {
  jump = Jump(weak_fourth, 400)
  expect tableau(jump, 1000.0).pole.map(strand => Int(strand.section)) == [0, 1, 2, 3, 3, 4, 5]
}

test "each section is drawn with its own strain" {
  jump = Jump(champion, 400)
  bends = jump.at(600.0).bends
  for i, limit in [340.0, 340.0, 310.0, 320.0, 350.0, 350.0] {
    expect tableau(jump, 600.0).pole[i].strain == F64(bends[i]) / limit
  }
}
