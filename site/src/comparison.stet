// What's different about a jump, against another.
import ./jump { Jump }
import ./plan { Move, Plan }
import ./pole { section_count }
import ./report
import ./river { Stream }
import ./wording { meters, seconds, whole_joules }

pub data Setting { key name: Text, was: Text, now: Text }

// Only the settings that differ, in the order of the controls.
pub fn settings(was: Plan, now: Plan) -> List<Setting> {
  var found = List<Setting>()
  for i in 0..section_count {
    (from, to) = (was.pole.sections[i], now.pole.sections[i])
    if from != to {
      found.push(Setting { name: "Section {i + 1}", was: "{from}", now: "{to}" })
    }
  }

  if was.grip != now.grip {
    found.push(Setting { name: "Grip", was: meters(was.grip), now: meters(now.grip) })
  }

  for move in Move.all {
    (from, to) = (was.timing.of(move), now.timing.of(move))
    if from != to {
      found.push(Setting { name: move.label, was: seconds(from), now: seconds(to) })
    }
  }

  found
}

// Each change is between two figures as they're shown, so they're rounded before the subtraction.
// This one is in centimeters, and the others are in joules.
pub fn peak_change(other: Jump, jump: Jump) -> Int? {
  (try report.peak(jump)) - (try report.peak(other))
}

pub fn run_change(other: Jump, jump: Jump) -> Int {
  whole_joules(jump.reckoning().ledger.run) - whole_joules(other.reckoning().ledger.run)
}

pub fn figure_change(other: Jump, jump: Jump, stream: Stream) -> Int {
  final_figure(jump, stream) - final_figure(other, stream)
}

fn final_figure(jump: Jump, stream: Stream) -> Int {
  whole_joules(river.amount(stream, jump.reckoning().ledger))
}
