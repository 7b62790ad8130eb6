// Where the camera looks at each moment. It keeps the usual view unless a jump outgrows it. No jump
// is too high for that view, so only the width needs watching.
import ./camera { Camera, Sight }
import ./flourish { peak_label, peak_label_time }
import ./jump { Jump }
import ./paint { tag_reach }
import ./pit { bar_x }
import ./pose { Figure }
import ./staging { Tableau, end_time, tableau }
import ./vector { Vector, ease }

pub fn of_preview(size: Vector, shown: Tableau) -> Camera {
  Camera(size, shown.pan).showing(her(shown.figure))
}

// The view opens out as she climbs, so it doesn't give away where she'll land before she jumps.
// The verdict will lie over `covered` pixels at the picture's left.
pub fn of_jump(size: Vector, jump: Jump, time: F64, covered: F64 = 0.0) -> Camera {
  shown = tableau(jump, time)
  opened = ease(time / peak_label_time(jump))
  lens = Camera(size, shown.pan).toward(of_whole_jump(size, jump, covered), opened)
  lens.showing(her(shown.figure) + if time < peak_label_time(jump) { [] } else { peak(jump) })
}

// This takes in her takeoff, the bar with its label, her peak and where she ends up.
fn of_whole_jump(size: Vector, jump: Jump, covered: F64) -> Camera {
  usual = Camera(size, 0.0)
  start = Sight { x: jump.frames[0].body.center.x }

  // The bar's label mustn't shrink a jump in a picture that never had room for it.
  bar = Sight { x: bar_x, room: min(112.0, 3.0 * usual.scale) }
  resting = tableau(jump, end_time(jump)).figure
  ending = peak(jump) + her(jump.landing().body.figure()) + her(resting)
  lens = usual.showing([start, bar] + ending)

  // Getting her and her peak out from under the verdict comes before the takeoff and the bar.
  var at_risk = List<Sight>()
  if is_level_with_verdict(lens, resting.head) { at_risk.append(her(resting)) }
  if is_level_with_verdict(lens, jump.highest().body.center) { at_risk.append(peak(jump)) }
  lens.showing(ending + at_risk.map(sight => Sight { ..sight, covered }))
}

// At its longest the verdict reaches this many pixels down.
pub const verdict_depth = 280.0

// A label stands 30 pixels above its place.
fn is_level_with_verdict(lens: Camera, place: Vector) -> Bool {
  lens.project(place).y - 30.0 < verdict_depth
}

// What's spare is enough for her hair.
fn her(figure: Figure) -> List<Sight> {
  (left, right) = figure.span(0.35)
  [Sight { x: left }, Sight { x: right }]
}

fn peak(jump: Jump) -> List<Sight> {
  text = peak_label(jump) else return []
  [Sight { x: jump.highest().body.center.x, room: tag_reach(text) + 2.0 }]
}
