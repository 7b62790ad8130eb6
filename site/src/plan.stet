// Everything that a person chooses before a jump.
import json { Json }
import ./pole { Pole }

pub const lowest_grip = 380
pub const highest_grip = 450
pub const latest_cue = 1600

// Centimeters from the tip to her top hand.
pub type Grip = Int where lowest_grip <= it <= highest_grip

// Milliseconds after takeoff.
pub type Cue = Int where 0 <= it <= latest_cue

pub table Move | label: Str    | color: Literal {
  swing        | "Swing"       | "#7ee0c3"
  turn         | "Upside down" | "#c4a7ff"
  release      | "Let go"      | "#ff9ec7"
}

pub data Timing { swing: Cue, turn: Cue, release: Cue } where swing <= turn <= release
pub Timing is Json

pub data Plan { pole: Pole, grip: Grip, timing: Timing }
pub Plan is Json

pub const first_plan = Plan {
  pole: Pole { sections: [6; 6] },
  grip: 410,
  timing: Timing { swing: 250, turn: 600, release: 950 },
}

pub fn Plan.grip_meters(self) -> F64 { F64(@grip) / 100.0 }

pub fn Timing.of(self, move: Move) -> Cue {
  match move {
    :swing => @swing
    :turn => @turn
    :release => @release
  }
}

// The moves stay in order, so one that's dragged past another pushes it along.
pub fn Timing.moved(self, move: Move, cue: Cue) -> Timing {
  claim result.of(move) == cue

  match move {
    :swing => Timing { swing: cue, turn: max(@turn, cue), release: max(@release, cue) }
    :turn => Timing { swing: min(@swing, cue), turn: cue, release: max(@release, cue) }
    :release => Timing { swing: min(@swing, cue), turn: min(@turn, cue), release: cue }
  }
}

test "a move pushes along only those that it passes" {
  timing = Timing { swing: 100, turn: 500, release: 1200 }
  expect timing.moved(:swing, 700) == Timing { swing: 700, turn: 700, release: 1200 }
  expect timing.moved(:turn, 600) == Timing { swing: 100, turn: 600, release: 1200 }
  expect timing.moved(:release, 300) == Timing { swing: 100, turn: 300, release: 300 }
}
