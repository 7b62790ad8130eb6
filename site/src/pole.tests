const tapered = Pole { sections: [1, 4, 12, 8, 6, 2] }

test "a pole's weight and run-up follow from its sections" {
  expect tapered.grams() == 160 + 310 + 710 + 510 + 410 + 210
  expect tapered.run_speed() == 8452
}

test "a section that's bent exactly to its limit holds" {
  expect tapered.breaking_section([380, 350, 270, 310, 330, 370]) is none
  expect tapered.breaking_section([380, 350, 270, 311, 330, 370]) == 3
}

test "the section that snaps is judged by its own limit, and not by which bends most" {
  expect tapered.breaking_section([370, 0, 280, 0, 0, 0]) == 2
}

test "of two sections that are past their limits, the one that's further past snaps" {
  expect tapered.breaking_section([385, 0, 290, 0, 0, 375]) == 2
}
