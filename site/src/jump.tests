import ./pit { bar_x }
import ./plan { Timing, first_plan }
import ./sample_plans { champion, clings_on, falls_short, too_stiff, weak_fourth }

test "the plan that the page opens with clears three heights, and no more" {
  expect [400, 420, 440].all(bar => Jump(first_plan, bar).outcome == :cleared)
  expect Jump(first_plan, 460).outcome == :knocked(:body)
}

test "a well built pole clears 5.25" { expect Jump(champion, 525).outcome == :cleared }

test "passing under the bar without touching it isn't a clearance" {
  jump = Jump(first_plan, 600)
  expect jump.touch is none and jump.outcome == :under
}

test "a pole that's too stiff throws her back down the runway" {
  jump = Jump(too_stiff, 400)
  expect jump.outcome == :thrown_back
  expect jump.landing().body.center.x < jump.highest().body.center.x
}

test "a pole that's a little too stiff drops her short of the bar" {
  expect Jump(falls_short, 400).outcome == :short
}

test "the weak section is the one that snaps" {
  expect Jump(weak_fourth, 400).outcome == :snapped(3)
}

test "a pole that she holds too long knocks the bar, though she's above it" {
  jump = Jump(clings_on, 400)
  expect jump.outcome == :knocked(:pole) and jump.highest().body.center.y > 4.5
}

test "her center passing over the bar isn't enough, if a limb clips it" {
  jump = Jump(first_plan, 460)
  crossing = jump.frames.first_where(frame => frame.body.center.x > bar_x)
  expect crossing?.body.center.y is some(height) and height > 4.6
  expect jump.outcome == :knocked(:body)
}

test "a higher grip bends the pole further and pulls her peak back, as the help says" {
  (low, high) =
    (Jump(Plan { ..first_plan, grip: 400 }, 400), Jump(Plan { ..first_plan, grip: 420 }, 400))
  expect high.deepest_bends(9000.0).sum() > low.deepest_bends(9000.0).sum()
  expect high.highest().body.center.x < low.highest().body.center.x
}

test "only a clearance raises the record, and there's no fourth jump" {
  var meet = Meet()
  for miss in [too_stiff, weak_fourth] { _ = attempt(edit meet, miss) }
  expect meet.record == 0
  _ = attempt(edit meet, first_plan)
  expect meet.record == 400
  for _ in 0..3 { expect attempt(edit meet, too_stiff) is not none }
  expect attempt(edit meet, champion) is none and meet.record == 400
}

test "whatever the plan, she lands, and never outdoes her run and her muscles" (chosen: Plan) {
  set_time_limit(120s)
  jump = Jump(chosen, 450)
  expect jump.landing().has_landed()

  // This is worked out afresh from the pole's weight and from where she is, without the ledger.
  kilograms = F64(chosen.pole.sections.sum(stiffness => 110 + 50 * stiffness)) / 1000.0
  supply = 30.0 * (10.3 - 0.8 * kilograms).powi(2) + 900.0
  for frame in jump.frames {
    speed = frame.body.velocity.length()
    expect 30.0 * speed * speed + 588.6 * (frame.body.center.y - 1.05) <= supply + 1.0
    expect frame.body.center.y >= 1.05
  }
}

type Nudge = Int where -8 <= it <= 8

// Most plans come nowhere near the bar, so these are all close to a good one. The judge's own
// geometry isn't used.
test "in a clearance, every part of her goes over the bar" (
  grip: Nudge,
  turn: Nudge,
  release: Nudge,
) {
  set_time_limit(120s)
  timing = Timing { swing: 110, turn: 560 + 10 * turn, release: 1290 + 20 * release }
  bar = each(500, 515, 525)
  jump = Jump(Plan { ..champion, grip: 428 + grip, timing }, bar)
  if jump.outcome != :cleared { return }

  for frame in jump.frames {
    figure = frame.figure(jump.flex)
    parts = [figure.head, figure.hips(), figure.shoulder()]
      + [figure.arms[0], figure.arms[1], figure.legs[0], figure.legs[1]].flat_map(limb => [
        limb.joint,
        limb.end,
      ])
    for part in parts {
      expect (part.x - bar_x).hypot(part.y - F64(bar) / 100.0) > 0.06
    }
  }

  over = jump.frames.first_where(frame => frame.body.figure().hips().x > bar_x)
    else panic("she never crossed")
  expect over.body.figure().hips().y > F64(bar) / 100.0
}
