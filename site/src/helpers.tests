// Plans whose jumps end in each of the ways that a jump can.
import ./plan { Plan, Timing, first_plan }
import ./pole { Pole }

pub const champion = Plan {
  pole: Pole { sections: [5, 5, 8, 7, 4, 4] },
  grip: 428,
  timing: Timing { swing: 110, turn: 560, release: 1290 },
}

pub const too_stiff = Plan { ..first_plan, pole: Pole { sections: [9; 6] } }
pub const weak_fourth = Plan { ..first_plan, pole: Pole { sections: [8, 8, 8, 2, 8, 8] } }
pub const falls_short = Plan { ..first_plan, pole: Pole { sections: [7; 6] } }

pub const clings_on = Plan {
  ..first_plan,
  grip: 390,
  timing: Timing { swing: 150, turn: 900, release: 1300 },
}
