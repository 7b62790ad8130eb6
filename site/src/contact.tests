fn at(x: Millimeters, y: Millimeters) -> Offset { Offset { x, y } }

test comes_within {
  // The middle of a line may be near when neither end is.
  at(-400, 59), at(300, 59), 60                    => true
  at(-400, 60), at(300, 60), 60                    => false
  // A line that only points at it doesn't go on past its end.
  at(300, 400), at(36, 48), 60                     => false
  at(300, 400), at(36, 47), 60                     => true
  // Both ends may be the same.
  at(0, -59), at(0, -59), 60                       => true
  at(0, -60), at(0, -60), 60                       => false
  // The longest line there is doesn't overflow.
  at(-30_000, -30_000), at(30_000, 30_000), 30_000 => true
}

test "an offset is rounded to the nearest millimeter" {
  expect Offset(Vector { x: 0.5, y: 4.0126 }, Vector { x: 0.6, y: 4.0 }) == at(-100, 13)
}
