// One moment of a jump, and the step to the next. The equations of motion only propose a change to
// her body. It's made if the ledger accepts it, so no slip or rounding in them can give her energy.
import ./body { Body, millijoules, standing_height }
import ./flex { Flex }
import ./ledger { Ledger, Loss, Stores, muscle_limit }
import ./outline { Strand, bent_pole, dropped_pole }
import ./pit { box }
import ./plan { Timing }
import ./pole { Bends, Pole, Section, bend_limit, section_count }
import ./pose { Figure }
import ./technique { Progress }
import ./vector { Vector, heading }

pub const step_ms = 2
const step_seconds = F64(step_ms) / 1000.0
const takeoff_angle = 18.0.to_radians()

// The most work that she can do in one step. A millijoule in a millisecond is a watt.
const step_work = 1600 * step_ms

// A pole that she has let go of falls from where its chord was at that time.
pub type Hold = holding | released(time: Int, chord: Vector) | snapped(Section)

pub type Frame {
  pub readonly time: Int,
  pub readonly body: Body,
  pub readonly progress: Progress,
  pub readonly ledger: Ledger,
  pub readonly pole: Pole,
  pub readonly hold: Hold,

  // Once she's off the pole, these stay as they were when she left it.
  pub readonly bends: Bends,
}
  // The ledger is about the body that's drawn and judged.
  claim @ledger.stores.speed == @body.speed_energy()
    and @ledger.stores.height == @body.height_energy()
  claim @body.speed_energy() + @body.height_energy() <= @ledger.run + muscle_limit
  // A pole that she has left has nothing more to give her.
  claim @hold == :holding or @ledger.stores.bend == 0
  // A section has snapped only if it's past its own limit, and none is past it in a whole pole.
  claim if @hold is :snapped(section) {
    @bends[section] > bend_limit(@pole.sections[section])
  } else {
    every i in 0..section_count { @bends[i] <= bend_limit(@pole.sections[i]) }
  }

// How far her hands press the pole's ends together. The pole is drawn from the same chord.
pub spec fn Frame.shortening(self, flex: Flex) -> F64 { flex.grip - @body.chord().length() }

// The energy that's booked to the pole is that of its shape, for as long as she holds it.
spec fn Frame.books_its_shape(self, flex: Flex) -> Bool {
  @ledger.stores.bend
    == if @hold == :holding { millijoules(flex.energy(@shortening(flex))) } else { 0 }
}

// The same goes for the bends that are checked against the limits.
pub spec fn Frame.is_true_to_shape(self, flex: Flex) -> Bool {
  @books_its_shape(flex) and (@hold != :holding or @bends == flex.bends(@shortening(flex)))
}

// What may happen in one step. She and the pole gain no more energy than her muscles put in, which
// is at most 1,600 W. If the pole snaps, it's by the bends of its shape, and those stay on record.
pub spec fn follows(earlier: Frame, later: Frame, flex: Flex) -> Bool {
  work = later.ledger.muscle - earlier.ledger.muscle
  snapped_at = if earlier.hold == :holding {
    flex.bends(later.shortening(flex))
  } else {
    earlier.bends
  }

  later.ledger.stores.total() <= earlier.ledger.stores.total() + work
    and 0 <= work <= 1600 * (later.time - earlier.time)
    and (later.hold is not :snapped(_) or later.bends == snapped_at)
}

// Her body as the tip meets the box. The whole of her run goes into the takeoff.
pub fn takeoff(flex: Flex) -> Body {
  upright =
    Body { center: Vector { y: standing_height }, pose: technique.hanging }.posed(technique.hanging)
  hand = upright.chord()
  distance = (flex.grip * flex.grip - hand.y * hand.y).sqrt()
  Body {
    ..upright,
    center: upright.center - Vector { x: distance + hand.x },
    velocity: heading(takeoff_angle) * (F64(flex.pole.run_speed()) / 1000.0),
  }
}

pub fn Frame.new(flex: Flex) -> Frame {
  claim result.is_true_to_shape(flex) and result.hold == :holding

  body = takeoff(flex)
  squeeze = body.squeeze(flex)
  if millijoules(flex.energy(squeeze)) != 0 or flex.bends(squeeze) != [0; section_count] {
    panic("the pole is straight at takeoff")
  }

  Frame {
    time: 0,
    body,
    progress: Progress {},
    ledger: Ledger(body.speed_energy()),
    pole: flex.pole,
    hold: :holding,
    bends: [0; section_count],
  }
}

pub fn Frame.has_landed(self) -> Bool {
  @body.velocity.y < 0.0 and @body.center.y < standing_height + 0.03
}

// Where each part of her is, for the judge and the picture alike. Her low hand stays on the pole
// until she's upside down.
pub fn Frame.figure(self, flex: Flex) -> Figure {
  figure = @body.figure()
  if @hold != :holding or @progress.is_upside_down() { return figure }
  figure.with_low_hand_on(flex.joints(@body.chord())[19] + box)
}

// Where the pole is while it's whole, for the judge and the picture alike.
pub fn Frame.strands(self, flex: Flex) -> List<Strand> {
  :released(since, chord) = @hold else return bent_pole(flex, @body.chord(), @bends)
  dropped_pole(flex, chord, F64(@time - since) / 1000.0)
}

pub fn Frame.advance(edit self, flex: Flex, timing: Timing) {
  claim @ledger.run == old @ledger.run and @pole == old @pole
  claim if (old self).is_true_to_shape(flex) { @is_true_to_shape(flex) }
  claim follows(old self, self, flex)
  claim @time == old @time + step_ms
  claim if old @hold != :holding { identical(@hold, old @hold) and @bends == old @bends }

  if @time == 0 { @jolt(flex) }
  if @hold == :holding and @time >= timing.release { @leave_pole(:left_in_pole) }
  if @hold == :holding {
    @work(flex, timing)
    @drift(@body.carried(flex, step_seconds), flex, :friction)
    @bend(flex)
  } else {
    flying = technique.shaped_in_air(@body.fallen(step_seconds), @progress, step_seconds)
    @drift(flying, flex, :friction)
  }

  @time += step_ms
}

fn Frame.measure(self, body: Body, flex: Flex) -> Stores {
  bend = if @hold == :holding { millijoules(flex.energy(body.squeeze(flex))) } else { 0 }
  Stores { speed: body.speed_energy(), bend, height: body.height_energy() }
}

// The plant jars some of her speed toward the box out of her, and more with a stiffer pole.
fn Frame.jolt(edit self, flex: Flex) {
  along = @body.chord().unit()
  share = flex.force(0.15) / 9000.0
  velocity = @body.velocity - along * (@body.velocity.dot(along) * share)
  @drift(Body { ..@body, velocity }, flex, :plant)
}

// Makes a change that she does no work for. If rounding has given it a little too much energy,
// that's taken off her speed.
fn Frame.drift(edit self, proposed: Body, flex: Flex, loss: Loss) {
  claim if (old self).books_its_shape(flex) { @books_its_shape(flex) }
  claim @ledger.stores.total() <= old @ledger.stores.total()
    and @ledger.muscle == old @ledger.muscle

  stores = @measure(proposed, flex)
  excess = stores.total() - @ledger.stores.total()
  kept = max(1.0 - F64(excess + 1) / F64(stores.speed + 1), 0.0).sqrt()
  body = if excess > 0 { proposed.slowed(kept) } else { proposed }
  if @ledger.settle(@measure(body, flex), loss) { @body = body }
}

// She tries her next move at full effort, and then makes as much of it as she has the power for.
// Its cost isn't quite in proportion to her effort, so finding how much can take a few tries.
fn Frame.work(edit self, flex: Flex, timing: Timing) {
  claim if (old self).books_its_shape(flex) { @books_its_shape(flex) }
  claim 0 <= @ledger.muscle - old @ledger.muscle <= step_work
  claim @ledger.stores.total() - old @ledger.stores.total() <= @ledger.muscle - old @ledger.muscle

  allowance = min(step_work, @ledger.muscle_left())
  var effort = 1.0
  for _ in 0..4 {
    (body, progress) = @moved(flex, timing, step_seconds * effort)
    stores = @measure(body, flex)
    cost = stores.total() - @ledger.stores.total()
    if cost <= allowance and @ledger.exert(stores) {
      (@body, @progress) = (body, progress)
      return
    }

    effort *= F64(allowance) / F64(cost + 1)
  }
}

fn Frame.moved(self, flex: Flex, timing: Timing, seconds: F64) -> (Body, Progress) {
  ahead = @progress.advanced(timing, @time, step_seconds).position()
  torque = technique.pry(@body, @progress.position(), ahead, step_seconds)

  // There's nothing to pry against once the tip has lifted out of the box.
  pried = if @body.squeeze(flex) >= 0.0 { @body.pried(torque * seconds) } else { @body }
  progress = @progress.advanced(timing, @time, seconds)
  (pried.posed(progress.position().pose), progress)
}

fn Frame.bend(edit self, flex: Flex) {
  proved require @hold == :holding
  claim @bends == flex.bends(@shortening(flex))
  claim if (old self).books_its_shape(flex) { @books_its_shape(flex) }
  claim @ledger.stores.total() <= old @ledger.stores.total()
    and @ledger.muscle == old @ledger.muscle

  bends = flex.bends(@body.squeeze(flex))
  if @pole.breaking_section(bends) is some(section) {
    @leave_pole(:snap)
    @hold = :snapped(section)
  }

  @bends = bends
}

fn Frame.leave_pole(edit self, loss: Loss) {
  proved require @hold == :holding

  _ = @ledger.settle(Stores { ..@ledger.stores, bend: 0 }, loss)
  @hold = :released(@time, @body.chord())
}
