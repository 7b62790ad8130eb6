import math { pi }

const straight = pose((0.0, 1.14), (0.0, 1.14), (0.0, 0.0), (0.0, 0.0))
const piked = pose((0.5, 0.2), (0.5, 0.2), (100.0, 100.0), (100.0, 100.0))

test "her parts balance about the center that she's placed at" {
  center = Vector { x: 3.0, y: 4.0 }
  var balance = Vector {}
  for (at, share) in each(straight, piked, piked.facing_back()).figure(center, 2.0).masses() {
    balance += at * share
  }

  expect (balance - center).length() < 1e-9
}

test "stretched out, she's just over two meters from her toes to her hands" {
  figure = straight.figure(Vector {}, 0.0)
  expect (figure.hand().y - figure.legs[0].end.y).is_near(2.02, 1e-9)
}

test "half a turn puts her feet above her head" {
  figure = straight.figure(Vector {}, pi)
  expect figure.legs[0].end.y > 0.9 and figure.head.y < -0.5
}

test "she's easier to spin when she's folded up" {
  expect piked.inertia() < 0.7 * straight.inertia()
}

test "an arm keeps its length, however near or far the target is" {
  arm = reach(Vector {}, Vector { x: each(0.1, 0.5, 3.0) })
  expect arm.joint.length().is_near(0.32, 1e-9)
    and (arm.end - arm.joint).length().is_near(0.32, 1e-9)
}
