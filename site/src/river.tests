import ./plan { Plan }
import ./sample_plans { champion, weak_fourth }

fn crossing_at(jump: Jump, time: F64) -> Crossing {
  course(jump).first_where(crossing => crossing.time == time) else panic("no such crossing")
}

test "the river begins as her run and her muscles, in proportion" {
  start = source(Ledger(2_100_000))[0]
  expect start.of(:muscle).width().is_near(0.3 * river_height, 1e-9)
  expect start.of(:speed).width().is_near(0.7 * river_height, 1e-9)
}

test "the height stream is as wide as her weight times her rise" {
  jump = Jump(champion, 500)
  rise = jump.at(1000.0).body.center.y - 1.05

  // This pole weighs 2.31 kg, so she brings 2,143 J, and has 900 J of muscle.
  expect crossing_at(jump, 1000.0)
    .of(:height)
    .width()
    .is_near(588.6 * rise / 3043.0 * river_height, 0.001)
}

test "after a snap, the bend has become waste, and the weak section held the most of it" {
  jump = Jump(weak_fourth, 400)
  snapped_at = F64(jump.parting().time / 10 * 10)
  (before, after) = (crossing_at(jump, snapped_at - 10.0), crossing_at(jump, snapped_at + 10.0))
  expect before.sections.sum().is_near(1.0, 1e-9) and before.sections.max() == before.sections[3]
  expect after.of(:bend).width() == 0.0 and after.of(:snap).width() > before.of(:bend).width()
}

test "streams never overlap or leave the chart, and the river keeps its size" (chosen: Plan) {
  set_time_limit(120s)
  jump = Jump(chosen, 450)
  for crossing in course(jump) {
    expect crossing.banks.sum(banks => banks.width()).is_near(river_height, 1e-9)
    for i in 1..crossing.banks.size { expect crossing.banks[i].top >= crossing.banks[i - 1].bottom }
    expect crossing.of(:plant).bottom <= 1.0 + 1e-9
  }

  expect F64(jump.reckoning().time) <= last_ms
}
