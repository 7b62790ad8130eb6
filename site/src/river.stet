// The energy chart is a river of constant size: all of her run, and all that her muscles could
// give. It's divided into streams, and this works out how much each one carries and where it lies.
import ./flex { loaded_length }
import ./frame { Frame }
import ./jump { Jump }
import ./ledger { Ledger, muscle_limit }
import ./pole { rigidity, section_count }
import ./vector { ease }

// These are in order from the top of the chart.
pub table Stream | label: Str          | color: Literal | is_waste: Bool {
  muscle         | "Muscle to spare"   | "#6b68b3"      | false
  speed          | "Speed"             | "#ffd166"      | false
  bend           | "Bend"              | "#2fd6b5"      | false
  height         | "Height"            | "#5c9cff"      | false
  snap           | "Snapped pole"      | "#ff3b55"      | true
  left_in_pole   | "Left in the pole"  | "#d77bf0"      | true
  friction       | "Pole friction"     | "#a58fa3"      | true
  braking        | "Bracing her body"  | "#f2739a"      | true
  plant          | "Jolt of the plant" | "#ff9466"      | true
}

pub fn amount(stream: Stream, account: Ledger) -> Int {
  match stream {
    :muscle => account.muscle_left()
    :speed => account.stores.speed
    :bend => account.stores.bend
    :height => account.stores.height
    :snap => account.lost(:snap)
    :left_in_pole => account.lost(:left_in_pole)
    :friction => account.lost(:friction)
    :braking => account.lost(:braking)
    :plant => account.lost(:plant)
  }
}

pub proof fn the_streams_show_every_joule(account: Ledger) {
  claim Stream.all.sum(stream => amount(stream, account)) == account.run + muscle_limit
  claim every stream: Stream { amount(stream, account) >= 0 }
}

// The chart begins a little before takeoff, and leaves room for her to climb on after the latest
// release.
pub const first_ms = -160.0
pub const last_ms = 2200.0
const sample_ms = 10

// Each stream of waste peels away from the one above it, by this share of the chart's height.
const gap = 0.028
const river_height = 1.0 - 4.0 * gap

// A stream's edges, as shares of the chart's height from its top.
pub data Banks { top: F64, bottom: F64 }

// A cut across the river at one moment. `sections` divides the bend among the pole's sections.
pub data Crossing { time: F64, banks: List<Banks>, sections: List<F64> }

pub fn Crossing.of(self, stream: Stream) -> Banks { @banks[Int(stream)] }
pub fn Banks.width(self) -> F64 { @bottom - @top }
pub fn Banks.at(self, share: F64) -> F64 { @top + @width() * share }

// `ages` says how long each stream has been flowing.
fn cut(time: F64, account: Ledger, ages: [F64], sections: List<F64>) -> Crossing {
  whole = F64(account.run + muscle_limit)
  var banks = List<Banks>(), top = 0.0
  for stream in Stream.all {
    if stream.is_waste { top += gap * ease(ages[Int(stream)] / 260.0) }
    bottom = top + river_height * F64(amount(stream, account)) / whole
    banks.push(Banks { top, bottom })
    top = bottom
  }

  Crossing { time, banks, sections }
}

// Each section's share of the energy in the bend, taking its curve as even along its length.
fn section_shares(frame: Frame, grip: F64) -> List<F64> {
  energies = List.filled_by(
    section_count,
    i => rigidity(frame.pole.sections[i]) * F64(frame.bends[i]).powi(2) / loaded_length(grip, i),
  )
  energies.map(energy => energy / max(energies.sum(), 1.0))
}

// The river before takeoff, when all of her run is still speed.
pub fn source(account: Ledger) -> List<Crossing> {
  ages = List.filled(Stream.all.size, 0.0)
  [first_ms, 0.0].map(time => cut(time, account, ages, List.filled(section_count, 0.0)))
}

// The whole river. From the final account it runs on unchanged, to show how things ended up.
pub fn course(jump: Jump) -> List<Crossing> {
  var crossings = source(jump.frames[0].ledger)
  var ages = List.filled(Stream.all.size, 0.0)
  end = F64(jump.reckoning().time)
  for sample in 1..=last_ms.to_int_clamped() / sample_ms {
    time = F64(sample * sample_ms)
    frame = jump.at(min(time, end))
    for stream in Stream.all {
      if amount(stream, frame.ledger) >= 500 { ages[Int(stream)] += F64(sample_ms) }
    }

    crossings.push(cut(time, frame.ledger, ages, section_shares(frame, jump.flex.grip)))
  }

  crossings
}
