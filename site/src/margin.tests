import random
import ./measuring { gaps_as_drawn, rounding }
import ./plan { first_plan }
import ./sample_plans { champion, sensible_plan }
import ./staging { tableau }

test "the opening plan passes nearer as the bar goes up, though its peak is the same" {
  expect [400, 420, 440].map(bar => of(Jump(first_plan, bar))) == [17, 14, 0]
  expect of(Jump(champion, 460)) == 8
}

test "a clearance's margin is the least gap in the picture, whether that's hers or the pole's" {
  set_time_limit(120s)
  var dice = random.new(1), by_her = 0, by_pole = 0
  for _ in 0..400 {
    chosen = sensible_plan(edit dice, 300)
    jump = Jump(chosen, 350 + 5 * dice.below(16))
    if jump.outcome != :cleared { continue }
    var to_her = 99.0, to_pole = 99.0
    for frame in jump.frames {
      shown = tableau(jump, F64(frame.time))
      gaps = gaps_as_drawn(shown, chosen.pole, shown.bar)
      (to_her, to_pole) = (min(to_her, gaps.0), min(to_pole, gaps.1))
    }

    expect -rounding < min(to_her, to_pole) - F64(of(jump)) / 100.0 < 0.01 + rounding
    if to_her < to_pole { by_her += 1 } else { by_pole += 1 }
  }

  expect by_her >= 5 and by_pole >= 5
}
