import math { pi }
import ./plan { Grip }

const even = Pole { sections: [6; 6] }

test "an even pole agrees with the textbook's elastica" {
  // With its ends at 60 degrees, the chord is 0.7410 of the length and the force is 1.1517 times
  // Euler's buckling load.
  flex = Flex(even, 4.4)
  squeeze = 4.4 * (1.0 - 0.7410)
  euler_load = pi * pi * 1350.0 / (4.4 * 4.4)
  expect (flex.force(squeeze) / euler_load).is_near(1.1517, 0.005)
  expect (flex.bends(squeeze).sum() - 1200).abs() <= 4
}

test "the energy that went in is the energy of the curve" {
  // For a small bend it's Euler's load times the squeeze, less what the take-up saves.
  euler_load = pi * pi * 1350.0 / (4.4 * 4.4)
  expect Flex(even, 4.4).energy(0.3).is_near(euler_load * (0.3 * 1.017 - 0.05), 2.0)
}

test "a pole that isn't squeezed has no force, energy or bend" {
  squeeze = each(0.0, -0.5)
  flex = Flex(even, 4.4)
  expect (flex.force(squeeze), flex.energy(squeeze), flex.bends(squeeze)) == (0.0, 0.0, [0; 6])
}

test "a soft section takes more of the bend than its mirror image" {
  bends = Flex(Pole { sections: [6, 2, 6, 6, 6, 6] }, 4.5).bends(0.8)
  expect bends[1] > bends[4] * 3 / 2
}

test "a section above her hands doesn't bend" { expect Flex(even, 3.7).bends(0.8)[5] == 0 }

test "the bent pole runs from the box to her hands, bows toward the pit and keeps its length" {
  hands = Vector { x: -2.4, y: 2.4 }
  joints = Flex(even, 4.4).joints(hands)
  expect joints[0] == Vector {} and (joints[24] - hands).length() < 0.001
  expect joints[12].x + joints[12].y > 1.0
  length = List.filled_by(25, i => (joints[i + 1] - joints[i]).length()).sum()
  expect length.is_near(4.5, 0.01)
}

test "any pole is solved all the way to its breaking point" (pole: Pole, grip: Grip) {
  flex = Flex(pole, F64(grip) / 100.0)
  for i in 1..flex.shapes.size { expect flex.shapes[i].squeeze > flex.shapes[i - 1].squeeze }
  expect pole.breaking_section(flex.bends(flex.shapes[flex.shapes.size - 1].squeeze)) is not none
}
