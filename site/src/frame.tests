import ./plan { Plan }

const smooth = Plan {
  pole: Pole { sections: [6; 6] },
  grip: 400,
  timing: Timing { swing: 120, turn: 580, release: 1100 },
}

fn frame_at(chosen: Plan, time: Int) -> Frame {
  bending = Flex(chosen.pole, chosen.grip_meters())
  var frame = Frame(bending)
  while frame.time < time and not frame.has_landed() { frame.advance(bending, chosen.timing) }
  frame
}

test "she takes off with the pole just straight, and with the energy of her run" {
  frame = frame_at(smooth, 0)
  expect frame.body.chord().length().is_near(4.0, 1e-9)

  // The pole weighs 2.46 kg, so she runs at 8.332 m/s.
  expect frame.ledger.run == 2_082_667
}

test "her run becomes bend, and then height" {
  (bent, high) = (frame_at(smooth, 500).ledger, frame_at(smooth, 1400).ledger)
  expect bent.stores.bend > 500_000 and bent.stores.speed < bent.run / 2
  expect high.stores.bend == 0 and high.stores.height > high.run
}

test "she holds each move until its cue" {
  expect frame_at(smooth, 120).progress.swing == 0.0 and frame_at(smooth, 122).progress.swing > 0.0
  expect frame_at(smooth, 580).progress.turn == 0.0 and frame_at(smooth, 582).progress.turn > 0.0
  expect frame_at(smooth, 1100).hold == :holding
    and frame_at(smooth, 1102).hold is :released(1100, _)
}

test "letting go of a bent pole wastes all that's in it" {
  early = Plan { ..smooth, timing: smooth.timing.moved(:release, 600) }
  in_pole = frame_at(early, 600).ledger.stores.bend
  expect in_pole > 500_000 and frame_at(early, 700).ledger.lost(:left_in_pole) == in_pole
}

test "a weak section snaps as soon as it passes its limit, and the bend is lost" {
  frame = frame_at(Plan { ..smooth, pole: Pole { sections: [8, 8, 8, 2, 8, 8] } }, 1000)
  expect frame.hold == :snapped(3) and 370 < frame.bends[3] < 380
  expect frame.ledger.stores.bend == 0 and frame.ledger.lost(:snap) > 200_000
}

test "a stiffer pole jars more out of her at the plant" {
  stiff = Plan { ..smooth, pole: Pole { sections: [10; 6] } }
  expect frame_at(stiff, 2).ledger.lost(:plant) > frame_at(smooth, 2).ledger.lost(:plant)
}

// The ledger would hide equations that made energy, by slowing or stopping her. This looks for
// that.
fn expect_sound_steps(chosen: Plan) {
  bending = Flex(chosen.pole, chosen.grip_meters())
  var frame = Frame(bending), trimmed = 0
  while not frame.has_landed() {
    before = copy frame
    if frame.hold == :holding {
      free = frame.measure(frame.body.carried(bending, step_seconds), bending)
      trimmed += max(free.total() - frame.ledger.stores.total(), 0)
    }

    frame.advance(bending, chosen.timing)
    expect frame.body.center != before.body.center and frame.time < 4000
    expect frame.ledger.muscle - before.ledger.muscle <= step_work
  }

  expect trimmed < 5000
}

test "the ledger only trims rounding, and she keeps within her power" (chosen: Plan) {
  set_time_limit(120s)
  expect_sound_steps(chosen)
}

test "she keeps within her power when part of a move costs more than its share" {
  expect_sound_steps(Plan {
    pole: Pole { sections: [12, 9, 7, 6, 11, 5] },
    grip: 380,
    timing: Timing { swing: 3, turn: 1199, release: 1421 },
  })
}

// Her twin leaves the pole with her, and keeps quite still. Both fall freely in every step, but for
// the millijoule or two of rounding that the ledger may take off their speed.
fn expect_same_path_as_without_fold(chosen: Plan) {
  bending = Flex(chosen.pole, chosen.grip_meters())
  var frame = Frame(bending)
  while frame.hold == :holding and not frame.has_landed() { frame.advance(bending, chosen.timing) }
  var twin = copy frame
  while not frame.has_landed() {
    (was, speed) = (copy frame.body.center, copy frame.body.velocity)
    falling = Body { ..frame.body, velocity: speed - Vector { y: 9.81 * 0.002 } }
    frame.advance(bending, chosen.timing)
    twin.drift(twin.body.fallen(step_seconds), bending, :friction)
    expect (frame.body.center, frame.body.velocity) == (twin.body.center, twin.body.velocity)

    thrown = was + speed * 0.002 - Vector { y: 4.905 * 0.002 * 0.002 }
    expect (frame.body.center - thrown).length() < 1e-9
    expect 0 <= falling.speed_energy() - frame.body.speed_energy() <= 3
  }
}

test "her center of mass falls freely, on just the path that it would take with no fold" (
  chosen: Plan,
) {
  set_time_limit(120s)
  expect_same_path_as_without_fold(chosen)
}

test "her fold doesn't change a long, slow flight, in which the rounding adds up to a millimeter" {
  expect_same_path_as_without_fold(Plan {
    pole: Pole { sections: [2, 7, 7, 7, 7, 2] },
    grip: 448,
    timing: Timing { swing: 219, turn: 831, release: 1213 },
  })
}

test "the bends that are checked against the limits are those of the pole's shape" {
  frame = frame_at(smooth, 500)
  joints = Flex(smooth.pole, 4.0).joints(frame.body.chord())
  (at_tip, at_top) = (joints[1] - joints[0], joints[25] - joints[24])
  turned = at_tip.cross(at_top).atan2(at_tip.dot(at_top)).to_degrees()
  expect turned > 80.0 and (F64(frame.bends.sum()) / 10.0).is_near(turned, 1.0)
}

// A beam's energy, from nothing but the corners of the pole that's drawn and its sections'
// stiffness.
fn joules_in_curve(strands: [Strand], built: Pole) -> F64 {
  var links = List<(Vector, F64)>()
  for strand in strands {
    rigidity = 450.0 + 150.0 * F64(built.sections[strand.section])
    for i in 0..4 {
      link = strand.points[i + 1] - strand.points[i]
      links.push((link, link.length() / rigidity))
    }
  }

  var joules = 0.0
  for i in 1..links.size {
    ((below, give_below), (above, give_above)) = (links[i - 1], links[i])
    joules += below.cross(above).atan2(below.dot(above)).powi(2) / (give_below + give_above)
  }

  joules
}

test "the pole that's drawn reaches her hand, and has the energy that's booked" (chosen: Plan) {
  set_time_limit(120s)
  bending = Flex(chosen.pole, chosen.grip_meters())

  // The force builds up over the first 10 cm, so the pole holds that much less than an ideal beam.
  taken_up = bent_pole(bending, Vector { y: bending.grip - 0.1 }, [0; 6])
  buckling_load = joules_in_curve(taken_up, chosen.pole) / 0.1
  var frame = Frame(bending)
  while frame.hold == :holding and not frame.has_landed() {
    strands = frame.strands(bending)
    (tip, held) = (strands[0].points[0], strands[5].points[4])
    expect (held - frame.figure(bending).hand()).length() < 0.001

    squeeze = min(bending.grip - (held - tip).length(), 0.1)
    spared = buckling_load * (squeeze - squeeze * squeeze / 0.2)
    booked = F64(frame.ledger.stores.bend) / 1000.0
    expect booked.is_near(joules_in_curve(strands, chosen.pole) - spared, 1.0 + 0.01 * booked)
    frame.advance(bending, chosen.timing)
  }
}

test "the pole is straight at takeoff, at every grip" {
  for grip in 380..=450 {
    bending = Flex(Pole { sections: [12; 6] }, F64(grip) / 100.0)
    expect Frame(bending).body.squeeze(bending).abs() < 1e-9
  }
}
