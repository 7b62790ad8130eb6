// After a miss, the coach tries small changes to the plan in her head, and names the best. So her
// advice has been tried, and isn't a rule of thumb.
import ./jump { Jump }
import ./pit { bar_x }
import ./plan { Cue, Grip, Move, Plan }
import ./pole { Stiffness, section_count }
import ./revision { Adjustment }
import ./wording { meters, seconds }

pub type Change = adjust(Adjustment) | whole_pole(by: Int)

pub fn changes(tried: Plan) -> List<Change> {
  var found = List<Change>()
  for sign in [-1, 1] {
    for size in 1..=3 {
      for move in Move.all {
        if Cue.of(tried.timing.of(move) + sign * size * 40) is some(cue) {
          found.push(:adjust(:cue(move, cue)))
        }
      }

      if Grip.of(tried.grip + sign * size * 3) is some(grip) { found.push(:adjust(:grip(grip))) }
    }

    for section in 0..section_count {
      stiffness = Stiffness.of(tried.pole.sections[section] + sign) else continue
      found.push(:adjust(:stiffness(section, stiffness)))
    }

    if tried.pole.sections.all(it => Stiffness.of(it + sign) is not none) {
      found.push(:whole_pole(sign))
    }
  }

  found
}

pub fn changed(tried: Plan, change: Change) -> Plan {
  var next = tried
  match change {
    :adjust(adjustment) => adjustment.apply(edit next)
    :whole_pole(by) => {
      for edit stiffness in next.pole.sections { stiffness += by }
    }
  }

  next
}

// A clearance beats any miss. Otherwise she wants a whole pole, and a high peak that is just past
// the bar.
fn merit(jump: Jump) -> F64 {
  peak = jump.highest().body.center
  nearness = peak.y - 1.5 * (peak.x - bar_x - 0.1).powi(2)
  match jump.outcome {
    :cleared => 100.0 + nearness
    :snapped(_) => -100.0 + F64(jump.parting().time) / 1000.0
    else => nearness
  }
}

// The best change so far. It's kept between tries, so that the page can be drawn in between.
pub type Search {
  tried: Plan,
  bar: Int,
  to_beat: F64,
  pub readonly best: Change? = none,
  would_clear: Bool = false,
}

// Anything less isn't worth an attempt.
const least_gain = 0.005

pub fn Search.new(miss: Jump) -> Search {
  Search { tried: miss.plan, bar: miss.bar, to_beat: merit(miss) + least_gain }
}

pub fn Search.consider(edit self, change: Change) {
  trial = Jump(changed(@tried, change), @bar)
  if merit(trial) <= @to_beat { return }
  @to_beat = merit(trial)
  @best = change
  @would_clear = trial.outcome == :cleared
}

pub fn Search.advice(self) -> Text {
  change = @best else return "No one small change helps. Try a different pole, and time it afresh."
  outlook = if @would_clear {
    "That would have cleared it."
  } else {
    "It's a step, but not enough."
  }

  "{instruction(@tried, change)}. {outlook}"
}

fn instruction(tried: Plan, change: Change) -> Text {
  match change {
    :adjust(:cue(move, cue)) => "{verb(move)} {if cue < tried.timing.of(move) { "sooner" } else { "later" }}, at {seconds(cue)}"
    :adjust(:grip(grip)) =>
      "Grip {if grip < tried.grip { "lower" } else { "higher" }}, at {meters(grip)}"
    :adjust(:stiffness(section, stiffness)) =>
      "{firming(stiffness - tried.pole.sections[section])} section {section + 1} to {stiffness}"
    :whole_pole(by) => "{firming(by)} every section by one"
  }
}

fn firming(by: Int) -> Str {
  if by > 0 { "Stiffen" } else { "Soften" }
}

table verb(move: Move) -> Str {
  :swing   => "Swing"
  :turn    => "Turn upside down"
  :release => "Let go"
}
