import ./pole { Pole }
import ./pose { pose }

const stretched = pose((0.0, 1.14), (0.0, 1.14), (0.0, 0.0), (0.0, 0.0))
const even = Flex(Pole { sections: [6; 6] }, 4.3)

fn hanging() -> Body {
  body = Body {
    center: Vector { x: -3.5, y: 1.2 },
    velocity: Vector { x: 7.0, y: 2.5 },
    pose: stretched,
  }

  body.posed(stretched)
}

fn all_energy(body: Body) -> Int {
  body.speed_energy() + body.height_energy() + millijoules(even.energy(body.squeeze(even)))
}

test "her energy is half m v squared, and m g h" {
  body = Body { center: Vector { y: 3.05 }, velocity: Vector { x: 3.0, y: 4.0 }, pose: stretched }
  expect (body.speed_energy(), body.height_energy()) == (750_000, 1_177_200)
  expect Body { ..body, angular_momentum: 20.0, inertia: 10.0 }.speed_energy() == 770_000
}

test "in the air she follows a parabola" {
  var body = hanging()
  for _ in 0..100 { body = body.fallen(0.002) }
  expect (body.center - Vector { x: -2.1, y: 1.2 + 0.5 - 0.1962 }).length() < 1e-9
}

test "with no ledger to hold them, the equations lose only what the pole's friction takes" {
  var body = hanging(), travel = 0.0
  for _ in 0..400 {
    next = body.carried(even, 0.002)
    travel += (even.energy(next.squeeze(even)) - even.energy(body.squeeze(even))).abs()
    expect all_energy(next) <= all_energy(body) + 50
    body = next
  }

  lost = F64(all_energy(hanging()) - all_energy(body)) / 1000.0
  expect travel > 1000.0 and lost.is_near(travel * 0.035, 2.0)
}

fn momentum_about_box(body: Body) -> F64 {
  (body.center - box).cross(body.velocity) * body_mass + body.angular_momentum
}

test "prying spins her, but can't swing her and the pole round the box" {
  pried = hanging().pried(5.0)
  expect pried.spin() > 0.0
  expect momentum_about_box(pried).is_near(momentum_about_box(hanging()), 1e-9)
}
