import ./plan { Cue }

// The chart is 278 pixels wide in a window of 320.
type Width = Int where 278 <= it <= 1600

// The pole can snap for as long as she can hold it. Its tag is 132 pixels wide.
test "a snap's tag is beside its mark and on the chart, at any moment and width" (
  moment: Cue,
  width: Width,
) {
  size = point(F64(width), 190.0)
  mark = place(size, F64(moment), 0.5)
  center = beside_mark(size, mark, "Section 4 snapped")
  expect 66.0 <= center.x <= size.x - 66.0
  expect (center.x - mark.x).abs().is_near(72.0, 1.0) and center.y == mark.y
}
