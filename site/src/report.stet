// Puts a jump into words.
import ./jump { Jump }
import ./pit { bar_x }
import ./pole { bend_limit }
import ./river { Stream }
import ./wording { degrees, in_centimeters, joules, meters }

// Yelena Isinbayeva cleared this in Zürich in 2009.
pub const mark_to_beat = 506

pub fn headline(jump: Jump, is_record: Bool) -> Text {
  match jump.outcome {
    :cleared if is_record and jump.bar > mark_to_beat => "{meters(jump.bar)} beats Isinbayeva!"
    :cleared if is_record => "{meters(jump.bar)} is a new record!"
    :cleared => "She's over {meters(jump.bar)}"
    :snapped(section) => "Section {section + 1} snapped"
    :knocked(:pole) => "The pole knocked the bar off"
    :knocked(:body) => "She hit the bar on the way {direction_at_touch(jump)}"
    :under => "She went under the bar"
    :short => "She came down short"
    :thrown_back => "The pole threw her backward"
  }
}

fn direction_at_touch(jump: Jump) -> Str {
  is_rising = jump.touch is some(touch) and jump.at(F64(touch.time)).body.velocity.y > 0.0
  if is_rising { "up" } else { "down" }
}

// How high her center of mass went, in centimeters. It's only given if the pole stayed whole.
pub fn peak(jump: Jump) -> Int? {
  if jump.outcome is :snapped(_) { none } else { in_centimeters(jump.highest().body.center.y) }
}

pub fn detail(jump: Jump) -> Text {
  if jump.outcome is :snapped(section) {
    limit = bend_limit(jump.plan.pole.sections[section])
    return "It bent to {degrees(jump.landing().bends[section])}, past its limit of {limit / 10}°."
  }

  top = jump.highest().body.center
  "Her center of mass peaked at {meters(in_centimeters(top.y))}, {depth(in_centimeters(top.x - bar_x))}."
}

fn depth(past_bar: Int) -> Text {
  if past_bar.abs() <= 5 { return "right between the uprights" }
  "{meters(past_bar.abs())} {if past_bar > 0 { "beyond" } else { "before" }} the uprights"
}

// Names the moment of the final account.
pub fn final_heading(jump: Jump) -> Str {
  if jump.reckoning().time > jump.highest().time {
    "When the pole snapped"
  } else {
    "When the climb ended"
  }
}

// Whatever isn't height in the final account has done nothing to get her over the bar.
fn wasted(jump: Jump, stream: Stream) -> Int {
  // Speed that she gained by falling had been height.
  claim if stream == :speed { result <= jump.highest().body.speed_energy() }
  claim if stream != :height and jump.outcome is not :snapped(_) {
    result == river.amount(stream, jump.highest().ledger)
  }

  amount = river.amount(stream, jump.reckoning().ledger)
  match stream {
    :height => 0
    :speed => min(amount, jump.highest().ledger.stores.speed)
    else => amount
  }
}

pub fn biggest_waste(jump: Jump) -> Text {
  var worst = Stream.plant
  for stream in Stream.all {
    if wasted(jump, stream) > wasted(jump, worst) { worst = stream }
  }

  "The biggest waste was {joules(wasted(jump, worst))} {fate(worst)}."
}

table fate(stream: Stream) -> Str {
  :muscle       => "of muscle that she never used"
  :speed        => "of speed that never became height"
  :bend         => "still in the pole at her peak"
  :left_in_pole => "still in the pole when she left it"
  :height       => "of height"
  :snap         => "lost with the broken pole"
  :friction     => "of friction in the pole"
  :braking      => "absorbed by her body as she braced"
  :plant        => "lost in the jolt of the plant"
}
