import random
import ./jump { Jump }
import ./measuring { gaps_as_drawn, parts_of, rounding }
import ./plan { Plan, Timing }
import ./pole { Pole }
import ./pose { pose }
import ./props
import ./sample_plans { champion, even_pole, low_arm_on_the_pole, sensible_plan }
import ./staging { tableau }

test "the pole touches a bar that's on it as drawn, and not one that's a hand's width away" {
  jump = Jump(champion, 400)
  on_pole = props.pole_at(jump, 600.0)[1].points[2]
  expect toucher(jump.at(600.0), jump.flex, on_pole) == Toucher.pole
  expect toucher(jump.at(600.0), jump.flex, on_pole + Vector { x: 0.1 }) is none
}

test "the pole counts all the way to its top, above her hands" {
  jump = Jump(champion, 400)
  top = props.pole_at(jump, 600.0)[5].points[5]
  expect toucher(jump.at(600.0), jump.flex, top) == Toucher.pole
}

test "her low arm is judged where it's drawn, on the pole" {
  jump = Jump(low_arm_on_the_pole, 365)
  expect jump.outcome == :knocked(:pole)
  expect_touch_as_drawn(jump)
}

test "every part of her can touch the bar" {
  piked = pose((0.5, 0.2), (0.1, 0.9), (100.0, 100.0), (20.0, -40.0)).figure(Vector {}, 1.0)
  for part in parts_of(piked) { expect body_meets(piked, part) }
}

test "her hips, her hands and her toes touch the bar as soon as their edges meet" {
  upright = pose((0.0, 1.14), (0.0, 1.14), (0.0, 0.0), (0.0, 0.0)).figure(Vector {}, 0.0)
  toe = upright.legs[0].end + Vector { x: 0.1, y: -0.03 }
  (part, reach) = each((upright.hips(), 0.125), (upright.hand(), 0.06), (toe, 0.06))
  expect body_meets(upright, part + Vector { x: reach - 0.001 })
  expect not body_meets(upright, part + Vector { x: reach + 0.001 })
}

// Each of these was once a clearance, with 2 to 4 cm of the bar drawn inside her or the pole.
test "her head and the pole are judged as thick as they're drawn" {
  by_a_head = Plan {
    pole: Pole { sections: [7, 6, 6, 5, 4, 4] },
    grip: 393,
    timing: Timing { swing: 200, turn: 620, release: 960 },
  }

  expect Jump(by_a_head, 360).outcome == :knocked(:body)

  by_the_pole = Plan {
    pole: Pole { sections: [5, 5, 8, 4, 7, 5] },
    grip: 417,
    timing: Timing { swing: 320, turn: 700, release: 1180 },
  }

  expect Jump(by_the_pole, 360).outcome == :knocked(:pole)
}

test "a pole that springs into the bar after she lets go knocks it off" {
  springs_up = Plan {
    pole: Pole { sections: [3, 5, 7, 7, 3, 7] },
    grip: 443,
    timing: Timing { swing: 200, turn: 650, release: 1080 },
  }

  jump = Jump(springs_up, 350)
  expect jump.outcome == :knocked(:pole)
  expect jump.touch is some(touch) and touch.time > jump.parting().time
  expect_touch_as_drawn(jump)
}

test "folding over the bar is a clearance, though her center of mass passes under it" {
  folds_around = Plan {
    pole: Pole { sections: [3, 5, 7, 6, 8, 7] },
    grip: 398,
    timing: Timing { swing: 0, turn: 500, release: 1050 },
  }

  jump = Jump(folds_around, 505)
  crossing = jump.frames.first_where(frame => frame.body.center.x > 0.6)
  expect crossing?.body.center.y is some(height) and height < 5.05
  expect_touch_as_drawn(jump)
  expect passes_over(jump).all(passes => passes == 1)
  expect jump.outcome == :cleared
}

// No plan is known to do this, so two jumps are joined to make one.
test "going over doesn't count if she comes back and goes under" {
  (over, under) = (Jump(champion, 500), Jump(Plan { ..even_pole(3), grip: 400 }, 500))
  expect (over.outcome, under.outcome) == (Outcome.cleared, Outcome.under)
  expect outcome(over.frames + under.frames, none, bar_position(500)) == :under
}

// Watches the picture as far as the first touch, which has to be the one that the judge called.
fn expect_touch_as_drawn(jump: Jump) {
  for frame in jump.frames {
    shown = tableau(jump, F64(frame.time))
    expect shown.bar == Vector { x: 0.6, y: F64(jump.bar) / 100.0 }
    (to_her, to_pole) = gaps_as_drawn(shown, jump.plan.pole, shown.bar)
    if jump.touch is some(touch) and touch.time == frame.time {
      expect if touch.by == :body {
        to_her < rounding
      } else {
        to_pole < rounding and to_her > -rounding
      }

      return
    }

    expect to_her > -rounding and (to_pole > -rounding or frame.hold is :snapped(_))
  }

  expect jump.touch is none
  if jump.outcome is :snapped(_) { return }

  // The judging ends when she lands, and the pole may still be falling.
  for since in 0..=1300 by 10 {
    shown = tableau(jump, F64(jump.landing().time + since))
    (to_her, to_pole) = gaps_as_drawn(shown, jump.plan.pole, shown.bar)
    expect to_her > -rounding and to_pole > -rounding
  }
}

// For each of her joints, how many more times it passes over the bar than it comes back over it.
fn passes_over(jump: Jump) -> List<Int> {
  poses = jump.frames.map(frame => parts_of(tableau(jump, F64(frame.time)).figure))
  var passes = List.filled(poses[0].size, 0)
  for i in 1..poses.size {
    for part, to in poses[i] {
      from = poses[i - 1][part]
      if (from.x > 0.6) == (to.x > 0.6) or to.y < F64(jump.bar) / 100.0 { continue }
      passes[part] += if to.x > from.x { 1 } else { -1 }
    }
  }

  passes
}

// With a whole pole and no touch, all of her goes over in a clearance, and none of her in a miss.
fn expect_side_as_drawn(jump: Jump) {
  if jump.outcome is :snapped(_) | :knocked(_) { return }
  wanted = if jump.outcome == :cleared { 1 } else { 0 }
  expect passes_over(jump).all(passes => passes == wanted)
}

type BarStep = Int where 0 <= it <= 20

test "whatever the plan, the judge calls what's drawn" (chosen: Plan, step: BarStep) {
  set_time_limit(120s)
  jump = Jump(chosen, 350 + 5 * step)
  expect_touch_as_drawn(jump)
  expect_side_as_drawn(jump)
}

test "near the bar, the verdict agrees with the picture" {
  set_time_limit(120s)
  var dice = random.new(1), outcomes = List<Outcome>()
  for _ in 0..300 {
    chosen = sensible_plan(edit dice, 400)
    jump = Jump(chosen, 350 + 5 * dice.below(24))
    expect_touch_as_drawn(jump)
    expect_side_as_drawn(jump)
    outcomes.push(jump.outcome)
  }

  for wanted in [Outcome.cleared, :knocked(:body), :knocked(:pole)] {
    expect outcomes.count(seen => seen == wanted) >= 10
  }
}
