import ./helpers { champion, low_arm_on_the_pole }
import ./jump { Jump }
import ./props

test "the pole touches a bar that's on it as drawn, and not one that's a hand's width away" {
  jump = Jump(champion, 400)
  on_pole = props.pole_at(jump, 600.0)[1].points[2]
  expect toucher(jump.at(600.0), jump.flex, on_pole) == Toucher.pole
  expect toucher(jump.at(600.0), jump.flex, on_pole + Vector { x: 0.1 }) is none
}

test "the pole counts all the way to its top, above her hands" {
  jump = Jump(champion, 400)
  top = props.pole_at(jump, 600.0)[5].points[5]
  expect toucher(jump.at(600.0), jump.flex, top) == Toucher.pole
}

test "her low arm is judged where it's drawn, on the pole" {
  expect Jump(low_arm_on_the_pole, 365).outcome == :knocked(:pole)
}
