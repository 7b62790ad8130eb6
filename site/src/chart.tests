import ./plan { Cue, Plan, first_plan }
import ./sample_plans { bends_twice, even_plans, snaps_after_peak, weak_fourth }

// The chart is 278 pixels wide in a window of 320.
type Width = Int where 278 <= it <= 1600

// The pole can snap for as long as she can hold it. Its tag is 132 pixels wide.
test "a snap's tag is beside its mark and on the chart, at any moment and width" (
  moment: Cue,
  width: Width,
) {
  size = point(F64(width), 190.0)
  mark = place(size, F64(moment), 0.5)
  center = beside_mark(size, mark, "Section 4 snapped")
  expect 66.0 <= center.x <= size.x - 66.0
  expect (center.x - mark.x).abs().is_near(72.0, 1.0) and center.y == mark.y
}

// A scroll bar can take 15 pixels more.
type AnyWidth = Int where 263 <= it <= 1600
type Height = Int where 150 <= it <= 320

// A letter's width, in hundredths of the font's size. In DejaVu Sans Bold it's up to 68.
type Font = Int where 45 <= it <= 70

fn width_in(font: Font, text: Str, size: F64) -> F64 {
  narrow = text.bytes.count(c => c is ' ' | '.')
  (F64(text.size) - F64(narrow) / 2.0) * size * F64(font) / 100.0
}

// A part of the chart that's written on.
data Patch { name: Text, center: Vector, width: F64, height: F64 }

fn expect_legible(size: Vector, font: Font, words: Lettering) {
  expect words.times.map(it => it.text) == ["Takeoff", "0.5 s", "1.0 s", "1.5 s", "2.0 s"]
  expect words.moves.map(it => it.text) == ["Swing", "Upside down", "Let go"]
  var patches = (words.times + words.moves + words.streams).map(it => Patch {
    name: it.text,
    center: it.area.center,
    width: width_in(font, it.text, it.size) + 2.0,
    height: it.size,
  })

  if words.snap is some(snap) {
    patches.push(Patch {
      name: snap.label.text,
      center: snap.label.area.center,
      width: 132.0,
      height: 20.0,
    })

    // The mark's rim is meant to touch the end of its tag.
    patches.push(Patch {
      name: "the snap's mark",
      center: snap.mark.center,
      width: 11.0,
      height: 11.0,
    })
  }

  for i, patch in patches {
    expect patch.width / 2.0 <= patch.center.x <= size.x - patch.width / 2.0
    expect patch.height / 2.0 <= patch.center.y <= size.y - patch.height / 2.0
    touched = patches[..i].filter(
      other => (patch.center.x - other.center.x).abs() < (patch.width + other.width) / 2.0
        and (patch.center.y - other.center.y).abs() < (patch.height + other.height) / 2.0
    )

    expect touched.map(other => "{other.name} and {patch.name}") == []
  }
}

fn expect_legible_throughout(size: Vector, font: Font, chosen: Plan, marked: Timing) {
  jump = Jump(chosen, 450)
  course = river.course(jump)
  for step in 0..=11 {
    time = 200.0 * F64(step)
    words = letter_jump(
      size,
      jump,
      reached_by(course, time),
      marked,
      (text, at) => width_in(font, text, at),
    )
    expect_legible(size, font, words)
    if jump.outcome is :snapped(section) and time >= F64(jump.parting().time) {
      expect words.snap?.label.text == "Section {section + 1} snapped"
    }
  }
}

test "before a jump, no label is cut or runs into another" (
  marked: Timing,
  width: AnyWidth,
  font: Font,
) {
  size = point(F64(width), 192.0)
  expect_legible(size, font, letter_source(size, marked, (text, at) => width_in(font, text, at)))
}

test "in any jump, no label is cut or runs into another, and a snap is always named" (
  chosen: Plan,
  marked: Timing,
  width: AnyWidth,
  height: Height,
  font: Font,
) {
  set_time_limit(120s)
  expect_legible_throughout(point(F64(width), F64(height)), font, chosen, marked)
}

test "on a phone's chart, no label is cut or runs into another, wherever the pole snaps" {
  set_time_limit(120s)
  size = point(each(263.0, 278.0, 318.0), 192.0)
  for chosen in even_plans() + [bends_twice, snaps_after_peak, weak_fourth] {
    expect_legible_throughout(size, 68, chosen, chosen.timing)
  }
}

test "the streams are still named where there's room" {
  (size, jump) = (point(each(278.0, 715.0), 192.0), Jump(first_plan, 400))
  words = letter_jump(
    size,
    jump,
    river.course(jump),
    first_plan.timing,
    (text, at) => width_in(68, text, at),
  )
  names = words.streams.map(it => it.text)
  expect ["Speed", "Height", "Bracing her body"].all(name => names.has(name))
}

// Five hairlines cross the bend wherever there is one, and none goes anywhere else.
fn expect_hairlines_in_bend(chosen: Plan) {
  (size, course) = (point(600.0, 190.0), river.course(Jump(chosen, 450)))
  paths = hairlines(size, course).filter(path => not path.is_empty())
  for crossing in course {
    bend = crossing.of(:bend)
    (top, bottom) = (place(size, crossing.time, bend.top), place(size, crossing.time, bend.bottom))
    passing = paths.filter(path => path[0].x <= top.x <= path[path.size - 1].x)
    expect passing.size == if bend.width() > 0.0 { 5 } else { 0 }
    for path in passing {
      expect path.any(at => at.x == top.x and top.y - 1e-9 <= at.y <= bottom.y + 1e-9)
    }
  }
}

test "whatever the plan, the hairlines stay in the bend" (chosen: Plan) {
  set_time_limit(120s)
  expect_hairlines_in_bend(chosen)
}

test "the hairlines stay in the bend, however often the pole straightens" {
  set_time_limit(120s)
  for chosen in even_plans() + [bends_twice] { expect_hairlines_in_bend(chosen) }
}
