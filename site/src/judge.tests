import ./helpers { champion, even_pole, low_arm_on_the_pole, parts_of }
import ./jump { Jump }
import ./plan { Plan, Timing }
import ./pole { Pole }
import ./pose { pose }
import ./props

test "the pole touches a bar that's on it as drawn, and not one that's a hand's width away" {
  jump = Jump(champion, 400)
  on_pole = props.pole_at(jump, 600.0)[1].points[2]
  expect toucher(jump.at(600.0), jump.flex, on_pole) == Toucher.pole
  expect toucher(jump.at(600.0), jump.flex, on_pole + Vector { x: 0.1 }) is none
}

test "the pole counts all the way to its top, above her hands" {
  jump = Jump(champion, 400)
  top = props.pole_at(jump, 600.0)[5].points[5]
  expect toucher(jump.at(600.0), jump.flex, top) == Toucher.pole
}

test "her low arm is judged where it's drawn, on the pole" {
  expect Jump(low_arm_on_the_pole, 365).outcome == :knocked(:pole)
}

test "every part of her can touch the bar" {
  piked = pose((0.5, 0.2), (0.1, 0.9), (100.0, 100.0), (20.0, -40.0)).figure(Vector {}, 1.0)
  for part in parts_of(piked) { expect body_meets(piked, part) }
}

test "her hips, her hands and her toes touch the bar as soon as their edges meet" {
  upright = pose((0.0, 1.14), (0.0, 1.14), (0.0, 0.0), (0.0, 0.0)).figure(Vector {}, 0.0)
  toe = upright.legs[0].end + Vector { x: 0.1, y: -0.03 }
  (part, reach) = each((upright.hips(), 0.125), (upright.hand(), 0.06), (toe, 0.06))
  expect body_meets(upright, part + Vector { x: reach - 0.001 })
  expect not body_meets(upright, part + Vector { x: reach + 0.001 })
}

// Each of these was once a clearance, with 2 to 4 cm of the bar drawn inside her or the pole.
test "her head and the pole are judged as thick as they're drawn" {
  by_a_head = Plan {
    pole: Pole { sections: [7, 6, 6, 5, 4, 4] },
    grip: 393,
    timing: Timing { swing: 200, turn: 620, release: 960 },
  }

  expect Jump(by_a_head, 360).outcome == :knocked(:body)

  by_the_pole = Plan {
    pole: Pole { sections: [5, 5, 8, 4, 7, 5] },
    grip: 417,
    timing: Timing { swing: 320, turn: 700, release: 1180 },
  }

  expect Jump(by_the_pole, 360).outcome == :knocked(:pole)
}

// No plan is known to do this, so two jumps are joined to make one.
test "going over doesn't count if she comes back and goes under" {
  (over, under) = (Jump(champion, 500), Jump(Plan { ..even_pole(3), grip: 400 }, 500))
  expect (over.outcome, under.outcome) == (Outcome.cleared, Outcome.under)
  expect outcome(over.frames + under.frames, none, bar_position(500)) == :under
}
