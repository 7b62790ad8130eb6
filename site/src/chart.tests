import ./helpers { bends_twice, even_plans }
import ./plan { Cue, Plan }

// The chart is 278 pixels wide in a window of 320.
type Width = Int where 278 <= it <= 1600

// The pole can snap for as long as she can hold it. Its tag is 132 pixels wide.
test "a snap's tag is beside its mark and on the chart, at any moment and width" (
  moment: Cue,
  width: Width,
) {
  size = point(F64(width), 190.0)
  mark = place(size, F64(moment), 0.5)
  center = beside_mark(size, mark, "Section 4 snapped")
  expect 66.0 <= center.x <= size.x - 66.0
  expect (center.x - mark.x).abs().is_near(72.0, 1.0) and center.y == mark.y
}

// Five hairlines cross the bend wherever there is one, and none goes anywhere else.
fn expect_hairlines_in_bend(chosen: Plan) {
  (size, course) = (point(600.0, 190.0), river.course(Jump(chosen, 450)))
  paths = hairlines(size, course).filter(path => not path.is_empty())
  for crossing in course {
    bend = crossing.of(:bend)
    (top, bottom) = (place(size, crossing.time, bend.top), place(size, crossing.time, bend.bottom))
    passing = paths.filter(path => path[0].x <= top.x <= path[path.size - 1].x)
    expect passing.size == if bend.width() > 0.0 { 5 } else { 0 }
    for path in passing {
      expect path.any(at => at.x == top.x and top.y - 1e-9 <= at.y <= bottom.y + 1e-9)
    }
  }
}

test "whatever the plan, the hairlines stay in the bend" (chosen: Plan) {
  set_time_limit(120s)
  expect_hairlines_in_bend(chosen)
}

test "the hairlines stay in the bend, however often the pole straightens" {
  set_time_limit(120s)
  for chosen in even_plans() + [bends_twice] { expect_hairlines_in_bend(chosen) }
}
