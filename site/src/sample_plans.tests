// Plans whose jumps end in each of the ways that a jump can.
import random
import ./career { Career }
import ./plan { Plan, Timing, first_plan }
import ./pole { Pole, Stiffness }

pub const champion = Plan {
  pole: Pole { sections: [5, 5, 8, 7, 4, 4] },
  grip: 428,
  timing: Timing { swing: 110, turn: 560, release: 1290 },
}

pub const too_stiff = Plan { ..first_plan, pole: Pole { sections: [9; 6] } }
pub const weak_fourth = Plan { ..first_plan, pole: Pole { sections: [8, 8, 8, 2, 8, 8] } }
pub const falls_short = Plan { ..first_plan, pole: Pole { sections: [7; 6] } }

pub const clings_on = Plan {
  ..first_plan,
  grip: 390,
  timing: Timing { swing: 150, turn: 900, release: 1300 },
}

pub const peaks_on_the_pole = Plan {
  ..first_plan,
  pole: Pole { sections: [10; 6] },
  timing: first_plan.timing.moved(:release, 1600),
}

pub const thrown_far_back = Plan {
  pole: Pole { sections: [12; 6] },
  grip: 450,
  timing: Timing { swing: 0, turn: 0, release: 1600 },
}

pub const snaps_after_peak = Plan {
  pole: Pole { sections: [9, 12, 7, 12, 2, 2] },
  grip: 380,
  timing: Timing { swing: 780, turn: 800, release: 1430 },
}

// At 3.65 m the pole meets the bar. Her low arm would meet it first, if it weren't on the pole.
pub const low_arm_on_the_pole = Plan {
  pole: Pole { sections: [1, 6, 9, 2, 7, 1] },
  grip: 385,
  timing: Timing { swing: 420, turn: 990, release: 1250 },
}

// She goes past the uprights on the pole, and lets go just before she lands on the mat.
pub const carries_it_past = Plan {
  pole: Pole { sections: [5, 7, 4, 5, 5, 5] },
  grip: 382,
  timing: Timing { swing: 800, turn: 1310, release: 1530 },
}

// The pole bends, straightens at 0.6 s, and bends again from 1.3 s until it snaps at 1.58 s.
pub const bends_twice = Plan {
  pole: Pole { sections: [4, 8, 7, 5, 7, 4] },
  grip: 410,
  timing: Timing { swing: 1240, turn: 1250, release: 1600 },
}

pub fn even_pole(stiffness: Stiffness) -> Plan {
  Plan { ..first_plan, pole: Pole { sections: [stiffness; 6] } }
}

// Every even pole, with a range of grips, and let go early, in good time and late.
pub fn even_plans() -> List<Plan> {
  var plans = List<Plan>()
  for stiffness in 1..=12 {
    for grip in 380..=450 by 14 {
      for release in [100, 950, 1600] {
        timing = first_plan.timing.moved(:release, release)
        plans.push(Plan { ..even_pole(stiffness), grip, timing })
      }
    }
  }

  plans
}

// Most generated plans come nowhere near the bar, and one of these is likely to.
pub fn sensible_plan(edit dice: random.Rng, swing_before: Int) -> Plan {
  var chosen = Plan { ..champion, grip: 385 + dice.below(45) }
  for edit stiffness in chosen.pole.sections { stiffness = 5 + dice.below(3) }
  chosen.timing = Timing {
    swing: dice.below(swing_before),
    turn: 450 + dice.below(550),
    release: 1000 + dice.below(400),
  }

  chosen
}

// She has cleared 4.00 m with the opening plan, and then snapped this many poles.
pub fn career_after_snapping(poles: Int) -> Career {
  var made = Career()
  _ = made.apply(:attempt(first_plan))
  for _ in 0..poles {
    _ = made.apply(:start_again)
    _ = made.apply(:attempt(bends_twice))
  }

  made
}
