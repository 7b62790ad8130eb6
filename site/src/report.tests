import ./plan { Plan, Timing, first_plan }
import ./pole { Pole }
import ./sample_plans { champion, clings_on, falls_short, too_stiff, weak_fourth }

test "each way that a jump ends has its own headline" {
  expect headline(Jump(first_plan, 400), false) == "She's over 4.00 m"
  expect headline(Jump(champion, 505), true) == "5.05 m is a new record!"
  expect headline(Jump(champion, 510), true) == "5.10 m beats Isinbayeva!"
  expect headline(Jump(weak_fourth, 400), false) == "Section 4 snapped"
  expect headline(Jump(clings_on, 400), false) == "The pole knocked the bar off"
  expect headline(Jump(first_plan, 480), false) == "She hit the bar on the way up"
  expect headline(Jump(drops_on_it, 400), false) == "She hit the bar on the way down"
  expect headline(Jump(first_plan, 600), false) == "She went under the bar"
  expect headline(Jump(falls_short, 400), false) == "She came down short"
  expect headline(Jump(too_stiff, 400), false) == "The pole threw her backward"
}

const drops_on_it = Plan { ..falls_short, grip: 395 }

test "the peak is placed against the bar" {
  // The opening plan lifts her by 2,313 J, which is 3.93 m above her standing 1.05 m.
  expect detail(Jump(first_plan, 400)).starts_with("Her center of mass peaked at 4.98 m, ")
  expect detail(Jump(first_plan, 400)).ends_with("beyond the uprights.")
  expect detail(Jump(too_stiff, 400)).ends_with("before the uprights.")
  expect depth(-120) == "1.20 m before the uprights" and depth(5) == "right between the uprights"
}

test "a snap is explained by that section's own limit" {
  expect detail(Jump(weak_fourth, 400)).ends_with("past its limit of 37°.")
}

test "the biggest waste is named" {
  expect biggest_waste(Jump(first_plan, 400))
    == "The biggest waste was 353 J absorbed by her body as she braced."
  let_go = Plan { ..champion, timing: champion.timing.moved(:release, 650) }
  expect biggest_waste(Jump(let_go, 400)).ends_with("still in the pole when she left it.")
}

test "speed that she gains between her peak and a snap isn't blamed" {
  // She has 201 J of speed at her peak, and 1,100 J by the snap.
  falling = Plan {
    pole: Pole { sections: [11, 9, 3, 6, 3, 12] },
    grip: 380,
    timing: Timing { swing: 1213, turn: 1600, release: 1600 },
  }

  expect biggest_waste(Jump(falling, 400))
    == "The biggest waste was 520 J of muscle that she never used."

  // She has 1,726 J at her peak, and 1,825 J by the snap.
  rushing = Plan {
    pole: Pole { sections: [2, 2, 1, 1, 1, 1] },
    grip: 443,
    timing: Timing { swing: 408, turn: 911, release: 1247 },
  }

  expect biggest_waste(Jump(rushing, 400))
    == "The biggest waste was 1,726 J of speed that never became height."
}

// No plan is known in which this is the biggest waste, though some come within 25 J.
test "bend in a pole that she's holding isn't said to have been left" {
  expect fate(:bend) == "still in the pole at her peak"
}
