// Where the camera looks at each moment. It keeps the usual view unless a jump outgrows it. No jump
// is too high for that view, so only the width needs watching.
import ./camera { Camera, Sight }
import ./jump { Jump }
import ./labels { bar_label_room, is_level_with_verdict, peak_label_time, peak_sights }
import ./pit { bar_x }
import ./pose { Figure }
import ./staging { Tableau, end_time, tableau }
import ./vector { Vector, ease }

pub fn of_preview(size: Vector, shown: Tableau) -> Camera {
  Camera(size, shown.pan).showing(her(shown.figure))
}

// The view opens out as she climbs, so it doesn't give away where she'll land before she jumps.
// The verdict will lie over `covered` pixels at the picture's left.
pub fn of_jump(size: Vector, jump: Jump, time: F64, covered: F64 = 0.0) -> Camera {
  shown = tableau(jump, time)
  opened = ease(time / peak_label_time(jump))
  lens = Camera(size, shown.pan).toward(of_whole_jump(size, jump, covered), opened)
  label = if time < peak_label_time(jump) { [] } else { peak_sights(jump) }
  lens.showing(her(shown.figure) + label)
}

// This takes in her takeoff, the bar with its label, her peak and where she ends up.
fn of_whole_jump(size: Vector, jump: Jump, covered: F64) -> Camera {
  usual = Camera(size, 0.0)
  start = Sight { x: jump.frames[0].body.center.x }

  // The bar's label mustn't shrink a jump in a picture that never had room for it.
  bar = Sight { x: bar_x, room: min(bar_label_room, 3.0 * usual.scale) }
  resting = tableau(jump, end_time(jump)).figure
  ending = peak_sights(jump) + her(jump.landing().body.figure()) + her(resting)
  lens = usual.showing([start, bar] + ending)

  // Getting her and her peak out from under the verdict comes before the takeoff and the bar.
  var at_risk = List<Sight>()
  if is_level_with_verdict(lens, resting.head) { at_risk.append(her(resting)) }
  if is_level_with_verdict(lens, jump.highest().body.center) { at_risk.append(peak_sights(jump)) }
  lens.showing(ending + at_risk.map(sight => Sight { ..sight, covered }))
}

// What's spare is enough for her hair.
fn her(figure: Figure) -> List<Sight> {
  (left, right) = figure.span(0.35)
  [Sight { x: left }, Sight { x: right }]
}
