import ./plan { first_plan }
import ./sample_plans { champion }

test "only the settings that differ are listed, with the old one first" {
  expect settings(first_plan, first_plan) == []
  expect settings(first_plan, champion).map(it => "{it.name}: {it.was}, {it.now}") == [
    "Section 1: 6, 5",
    "Section 2: 6, 5",
    "Section 3: 6, 8",
    "Section 4: 6, 7",
    "Section 5: 6, 4",
    "Section 6: 6, 4",
    "Grip: 4.10 m, 4.28 m",
    "Swing: 0.25 s, 0.11 s",
    "Upside down: 0.60 s, 0.56 s",
    "Let go: 0.95 s, 1.29 s",
  ]
}

test "the plan is the same only if no setting is listed" (was: Plan, now: Plan, part: u8) {
  var near = was
  match part % 10 {
    6 => near.grip = now.grip
    7..=9 => near.timing = was.timing.moved(Move.all[part % 10 - 7], now.timing.turn)
    else => near.pole.sections[part % 10] = now.pole.sections[0]
  }

  expect settings(was, near).is_empty() == (was == near)
}

// The digits of a figure that's been written out, such as 2313 from "2,313 J".
fn digits(text: Str) -> Int {
  text.replace(",", "").replace(".", "").cut(' ').0.to_int() else panic("no figure")
}

fn peak_in_verdict(jump: Jump) -> Int? { digits(try report.detail(jump).cut_text("peaked at ").1) }

fn on_chart(jump: Jump, stream: Stream) -> Int {
  digits(wording.joules(river.amount(stream, jump.at(F64(jump.reckoning().time)).ledger)))
}

test "a change is what subtracting the written figures gives" (was: Plan, now: Plan) {
  set_time_limit(120s)
  (other, jump) = (Jump(was, 400), Jump(now, 450))
  for stream in Stream.all {
    expect figure_change(other, jump, stream) == on_chart(jump, stream) - on_chart(other, stream)
  }

  runs = [other, jump].map(it => digits(wording.joules(it.frames[0].ledger.run)))
  expect run_change(other, jump) == runs[1] - runs[0]
  if peak_in_verdict(other) is some(from) and peak_in_verdict(jump) is some(to) {
    expect peak_change(other, jump) == to - from
  } else {
    expect peak_change(other, jump) is none
  }
}
