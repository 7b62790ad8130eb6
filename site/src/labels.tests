import ./framing
import ./logbook { stand_in_entry }
import ./measuring { verdict_width }
import ./plan { Plan, first_plan }
import ./sample_plans { bends_twice, champion, even_plans, even_pole, thrown_far_back }
import ./staging { end_time }

fn jump_12(chosen: Plan) -> Rival { Rival(stand_in_entry(12, chosen, 400)) }

test "the other jump is labeled with its number, and its peak unless the pole snapped" {
  expect [first_plan, bends_twice].map(it => rival_label(jump_12(it)))
    == ["Jump 12: 4.98 m", "Jump 12: snapped"]
}

fn are_apart(one: Vector, other: Vector, across: F64, down: F64) -> Bool {
  (one.x - other.x).abs() >= across or (one.y - other.y).abs() >= down
}

// This label is up to 126 pixels by 20, her peak's is 92 by 20, and the bar's is 60 by 16.
fn expect_legible(size: Vector, jump: Jump, other: Rival) {
  covered = verdict_width(size)
  lens = framing.of_jump(size, jump, end_time(jump), covered: covered)
  offsets = peak_offsets(lens, jump, other, covered)
  (her_top, other_top) = (lens.project(jump.highest().body.center), other.top(lens))
  at = other_top + offsets.other
  half = tag_reach(rival_label(other))
  expect half <= at.x <= size.x - half and 10.0 <= at.y <= size.y - 33.0
  expect at.x - half >= covered or at.y - 10.0 >= 280.0

  bar = lens.at(0.6, F64(jump.bar) / 100.0)
  expect are_apart(at, bar, half + 5.0, 15.0) and are_apart(at, other_top, half + 6.0, 16.0)
  expect are_apart(at, point(max(size.x - 42.0, bar.x + 70.0), bar.y), half + 30.0, 18.0)
  if jump.outcome is :snapped(_) { return }

  // Her own label stays whole, and hides neither this one nor its peak.
  hers = her_top + offsets.hers
  expect 46.0 <= hers.x <= size.x - 46.0 and hers.y >= 10.0
  expect hers.x - 46.0 >= covered or hers.y - 10.0 >= 280.0
  expect are_apart(hers, at, half + 46.0, 20.0) and are_apart(hers, other_top, 52.0, 16.0)

  // If one is over the other, the higher peak's is on top.
  (some(her_peak), some(other_peak)) =
    (report.peak(jump), report.peak(other.jump.value)) else return
  if her_peak != other_peak and (hers.x - at.x).abs() < half + 46.0 {
    expect (hers.y < at.y) == (her_peak > other_peak)
  }
}

type Width = Int where 285 <= it <= 1400
type Height = Int where 120 <= it <= 900
type Bar = Int where 350 <= it <= 600

test "for any two jumps, the label is in the picture and clear of the other words" (
  hers: Plan,
  other: Plan,
  bar: Bar,
  width: Width,
  height: Height,
) {
  set_time_limit(120s)
  expect_legible(point(F64(width), F64(height)), Jump(hers, bar), jump_12(other))
}

// Generated plans seldom peak near each other, or near the bar.
test "the label finds room when both jumps are good ones" {
  set_time_limit(120s)
  size = each(point(301.0, 320.0), point(825.0, 270.0), point(758.0, 320.0), point(971.0, 382.0))
  others = (even_plans() + [champion, thrown_far_back]).map(jump_12)
  for hers in [first_plan, champion, thrown_far_back] {
    for bar in [400, 480, 560] {
      jump = Jump(hers, bar)
      for other in others { expect_legible(size, jump, other) }
    }
  }
}

// In a short picture there's no room above her label, and in a narrow one there's none beside it.
test "the labels are in order when the peaks are close, whichever is hers" {
  set_time_limit(120s)
  size = point(each(285.0, 301.0, 371.0, 549.0), each(120.0, 200.0, 255.0, 320.0))
  plans = [champion, first_plan] + [400, 404, 414, 420].map(grip => Plan { ..first_plan, grip })
  others = plans.map(jump_12)
  for hers in plans {
    for bar in [350, 460, 520, 600] {
      jump = Jump(hers, bar)
      for other in others { expect_legible(size, jump, other) }
    }
  }
}

test "in the smallest picture, her label makes way for that of a peak that's near the ground" {
  early = first_plan.timing.moved(:release, 100)
  hers = Plan { ..even_pole(4), grip: 436, timing: early }
  other = Plan { ..even_pole(12), grip: 450, timing: early }
  expect_legible(point(285.0, 120.0), Jump(hers, each(400, 480)), jump_12(other))
}
