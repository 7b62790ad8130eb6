// A whole jump. It's worked out in full before any of it is shown, and has no chance in it.
import ./flex { Flex }
import ./frame { Frame, follows, step_ms, takeoff }
import ./judge { Outcome, Touch, bar_position }
import ./ledger { muscle_limit }
import ./meet { Meet }
import ./plan { Plan }
import ./pole { Bends, bend_limit, section_count }
import ./rulebook { bar_at, is_clean }

// She lets go within 1.6 s, and hasn't the energy to stay in the air for the rest of this.
const longest_ms = 4000

pub type Jump {
  pub readonly plan: Plan,
  pub readonly bar: Int,
  pub readonly flex: Flex,
  pub readonly frames: List<Frame>,
  pub readonly touch: Touch?,
  pub readonly outcome: Outcome,
}
  claim not @frames.is_empty()
  claim @flex.pole == @plan.pole and identical(@flex.grip, @plan.grip_meters())
  // The judge misses no moment, and watches until she's down.
  claim every i, frame in @frames { frame.time == i * step_ms }
  claim rulebook.is_down(@frames[@frames.size - 1])
  claim (@outcome == :cleared) == is_clean(@frames, @flex, bar_at(@bar))
  claim judge.is_first_touch(@touch, @frames, @flex, bar_at(@bar))
  claim judge.blames_the_toucher(@outcome, @touch)
  // At no moment has she more energy than she took off with, and all that her muscles could add.
  claim every frame in @frames {
    frame.body.speed_energy() + frame.body.height_energy() + frame.ledger.stores.bend
      <= takeoff(@flex).speed_energy() + muscle_limit
  }
  // The bend in that sum is the energy of the pole's shape, so none is off the books.
  claim every frame in @frames { frame.is_true_to_shape(@flex) }
  claim every i in 1..@frames.size { follows(@frames[i - 1], @frames[i], @flex) }
  // A pole that's been bent past any section's limit never gets her a clearance.
  claim every frame in @frames {
    frame.pole == @plan.pole and (frame.hold is not :snapped(_) or @outcome is :snapped(_))
  }
  // The section that's said to have snapped was bent past the limit of the one that was chosen.
  claim if @outcome is :snapped(section) {
    @frames[@frames.size - 1].bends[section] > bend_limit(@plan.pole.sections[section])
  }

pub fn Jump.new(plan: Plan, bar: Int) -> Jump {
  claim result.plan == plan and result.bar == bar

  flex = Flex(plan.pole, plan.grip_meters())
  frames = simulate_flight(flex, plan)
  (outcome, touch) = judge.decide(frames, flex, bar_position(bar))
  Jump { plan, bar, flex, frames, touch, outcome }
}

fn simulate_flight(flex: Flex, plan: Plan) -> List<Frame> {
  claim not result.is_empty() and rulebook.is_down(result[result.size - 1])
  claim every frame in result { frame.is_true_to_shape(flex) }
  claim every i in 1..result.size { follows(result[i - 1], result[i], flex) }
  claim every i, frame in result { frame.time == i * step_ms }
  claim every frame in result {
    frame.pole == flex.pole and frame.ledger.run == takeoff(flex).speed_energy()
  }

  claim every frame in result {
    frame.hold is not :snapped(_) or result[result.size - 1].hold == frame.hold
  }

  var frame = Frame(flex)
  var frames: List<Frame> = [frame]
  while not frame.has_landed() {
    invariant not frames.is_empty() and identical(frames[frames.size - 1].hold, frame.hold)
    invariant frame.time == (frames.size - 1) * step_ms
    invariant identical(frames[frames.size - 1], frame)

    if frame.time >= longest_ms { panic("she lands within four seconds") }
    frame.advance(flex, plan.timing)
    frames.push(frame)
  }

  frames
}

// Takes one of her attempts at the meet's bar. There's no jump if she has none left.
pub fn attempt(edit meet: Meet, plan: Plan) -> Jump? {
  claim (result is none) == (old meet.misses == 3)
  claim if result is some(jump) { jump.bar == old meet.bar and jump.plan == plan }
  claim if result is some(jump) { identical(jump, Jump(plan, old meet.bar)) }
  claim if result is some(jump) and jump.outcome != :cleared { meet.misses == old meet.misses + 1 }
  claim meet.record == old meet.record
    or (result is some(jump)
      and meet.record == jump.bar
      and jump.bar > old meet.record
      and is_clean(jump.frames, jump.flex, bar_at(jump.bar)))
  claim if result is some(jump) and jump.outcome == :cleared { meet.record >= jump.bar }

  if meet.is_over() { return none }
  jump = Jump(plan, meet.bar)
  _ = meet.score(jump.outcome == :cleared)
  jump
}

pub fn Jump.landing(self) -> read Frame { @frames[@frames.size - 1] }

// The frame at this many milliseconds after takeoff, or the nearest one that there is.
pub fn Jump.at(self, time: F64) -> read Frame {
  @frames[(time / F64(step_ms)).to_int_clamped(0, @frames.size - 1)]
}

pub fn Jump.highest(self) -> read Frame {
  claim every frame in @frames { frame.body.height_energy() <= result.body.height_energy() }

  @frames.max_by(frame => frame.ledger.stores.height) else panic("a jump has a frame")
}

// The first frame in which she's off the pole, or her landing if she never is.
pub fn Jump.parting(self) -> read Frame {
  @frames.first_where(frame => frame.hold != :holding) else @landing()
}

// Where her fall to the landing begins: she's off the pole, and will go no higher.
pub fn Jump.free_fall(self) -> read Frame {
  if @highest().time > @parting().time { @highest() } else { @parting() }
}

// The frame whose energy is the final account, for the chart, the figures and the verdict alike.
pub fn Jump.reckoning(self) -> read Frame {
  // On a whole pole it's that of her peak, and denies no height that she reached.
  claim if @outcome is not :snapped(_) {
    identical(result, @highest())
      and every frame in @frames { frame.body.height_energy() <= result.ledger.stores.height }
  }

  // It runs on past her peak only to show a snap.
  if @outcome is :snapped(_) { @free_fall() } else { @highest() }
}

// The most that each section has bent so far.
pub fn Jump.deepest_bends(self, time: F64) -> Bends {
  var deepest = [0; section_count]
  for frame in @frames {
    if F64(frame.time) > time { break }
    for i, bend in frame.bends { deepest[i] = max(deepest[i], bend) }
  }

  deepest
}
