// The picture's words, and where they go: the bar's height, the two jumps' peaks and the caption.
// Sizes and offsets are in pixels.
import browser
import ./area { Area }
import ./camera { Camera, Sight }
import ./comparison
import ./jump { Jump }
import ./paint {
  Pen, dashes, disc, faint_ink, gold, ink, label, line, point, rival_ink, tag, tag_area, tag_radius,
  tag_reach,
}
import ./pit { bar_x }
import ./report
import ./rival { Rival }
import ./vector { Vector }
import ./wording { meters }

// At its longest the verdict reaches this far down.
const verdict_depth = 280.0

const caption_height = 2.0 * tag_radius + 3.0

// It's on the grass, where neither the verdict nor a jump comes.
pub fn draw_caption(pen: Pen, size: Vector, words: Str) {
  tag(pen, words, point(tag_reach(words) + 6.0, size.y - caption_height + tag_radius))
}

// The bar's label ends a margin short of the picture's right edge, but never nearer to the bar than
// its least run. It keeps a gap all round.
const bar_label_size = Vector { x: 60.0, y: 14.0 }
const bar_label_margin = 12.0
const bar_label_least_run = 100.0
const bar_label_gap = 2.0

// What it needs to the right of the bar.
pub const bar_label_room = bar_label_least_run + bar_label_margin

fn bar_label_end(lens: Camera, bar: Int) -> Vector {
  start = lens.at(bar_x, F64(bar) / 100.0)
  point(max(lens.size.x - bar_label_margin, start.x + bar_label_least_run), start.y)
}

fn bar_label_area(lens: Camera, bar: Int) -> Area {
  Area {
    center: bar_label_end(lens, bar) - point(bar_label_size.x / 2.0, 0.0),
    reach: bar_label_size * 0.5 + point(bar_label_gap, bar_label_gap),
  }
}

pub fn draw_bar_label(pen: Pen, lens: Camera, bar: Int) {
  end = bar_label_end(lens, bar)
  short_of_it = end - point(bar_label_size.x + 2.0 * bar_label_gap, 0.0)
  dashes(pen, [lens.at(bar_x, F64(bar) / 100.0), short_of_it], faint_ink)
  label(pen, meters(bar), end, gold, align: :right, size: 15.0)
}

// Where a peak's label usually stands, from the peak.
pub const above_peak = Vector { y: -20.0 }

pub fn peak_label(jump: Jump) -> Text? { "Peak {meters(try report.peak(jump))}" }

pub fn peak_label_time(jump: Jump) -> F64 { F64(jump.highest().time) + 250.0 }

// What the camera has to keep in view for her peak's label.
pub fn peak_sights(jump: Jump) -> List<Sight> {
  text = peak_label(jump) else return []
  [Sight { x: jump.highest().body.center.x, room: tag_reach(text) + 2.0 }]
}

// Whether the verdict could reach down to a label that stood above this place.
pub fn is_level_with_verdict(lens: Camera, place: Vector) -> Bool {
  lens.project(place).y + (above_peak.y - tag_radius) < verdict_depth
}

pub fn draw_peak_label(pen: Pen, lens: Camera, jump: Jump, time: F64, offset: Vector) {
  text = peak_label(jump) else return
  if time < peak_label_time(jump) { return }
  at = lens.project(jump.highest().body.center)
  disc(pen, at, 3.5, ink)
  tag(pen, text, at + offset)
}

fn rival_label(rival: Rival) -> Text {
  peak = report.peak(rival.jump.value) else return "Jump {rival.entry.number}: snapped"
  "Jump {rival.entry.number}: {meters(peak)}"
}

// It stays in the picture, even if its peak doesn't.
pub fn draw_rival_label(pen: Pen, lens: Camera, rival: Rival, offset: Vector) {
  center = label_area(rival_label(rival), rival.top(lens) + offset).within(lens.size).center
  line(pen, [rival.top(lens), center], rival_ink, 1.0)
  tag(pen, rival_label(rival), center, color: rival_ink)
}

// How far each jump's label is from its peak.
pub data Offsets { hers: Vector, other: Vector }

// Where one label is over the other, the higher peak's is on top. Hers keeps its usual place,
// unless it would hide the other peak or leave no room for its label. The verdict will lie over
// `covered` pixels at the picture's left.
pub fn peak_offsets(lens: Camera, jump: Jump, rival: Rival, covered: F64) -> Offsets {
  (her_top, other_top) = (lens.project(jump.highest().body.center), rival.top(lens))
  other_spot = Area { center: other_top, reach: point(7.0, 7.0) }

  // The other peak, the uprights with the bar, and the bar's label.
  var taken: List<Area> = [
    other_spot,
    Area {
      center: lens.at(bar_x, 0.0),
      reach: point(0.4, F64(jump.bar) / 100.0 + 0.5) * lens.scale,
    },
    bar_label_area(lens, jump.bar),
  ]

  if covered > 0.0 {
    taken.push(Area { center: Vector {}, reach: point(covered, verdict_depth) })
  }

  (other_text, usual) = (rival_label(rival), other_top + above_peak)
  text = peak_label(jump) else {
    other = room_for(other_text, usual, lens.size, taken)
    return Offsets { hers: above_peak, other: other - other_top }
  }

  taken.push(Area { center: her_top, reach: point(5.0, 5.0) })
  aside = point(tag_reach(text) + 14.0, 0.0)
  var hers = her_top + above_peak
  if label_area(text, hers).meets(other_spot) {
    hers = room_for(text, her_top + aside, lens.size, taken)
  }

  lead = comparison.peak_change(rival.jump.value, jump) else 0
  var next_tries: List<Vector> = [aside, aside * -1.0, above_peak * 3.0, above_peak * -3.0]
  loop {
    with_hers = copy taken + [with_wrong_side(label_area(text, hers), lead, lens.size)]
    other = room_for(other_text, usual, lens.size, with_hers)
    is_crowded = with_hers.any(it => it.meets(label_area(other_text, other)))
    if not is_crowded or next_tries.is_empty() {
      return Offsets { hers: hers - her_top, other: other - other_top }
    }

    hers = room_for(text, her_top + next_tries.remove(0), lens.size, taken)
  }
}

fn label_area(text: Str, center: Vector) -> Area { tag_area(text, center, point(1.0, 1.0)) }

// A label, with all that's over it if its peak is the higher, or under it if that's the lower. Then
// it's a little wider too, so that what's outside it is plainly to one side.
fn with_wrong_side(area: Area, lead: Int, size: Vector) -> Area {
  if lead == 0 { return area }
  Area {
    center: area.center + point(0.0, if lead > 0 { -size.y } else { size.y }),
    reach: area.reach + point(6.0, size.y),
  }
}

// The center of a label, as near to this place as there's room.
fn room_for(text: Str, place: Vector, size: Vector, taken: [Area]) -> Vector {
  wanted = label_area(text, place).within(size).center
  var places = List<Area>()
  for row in -8..=8 {
    for column in -16..=16 {
      shift = point(24.0 * F64(column), 12.0 * F64(row))
      places.push(label_area(text, wanted + shift).within(size))
    }
  }

  // The caption has the bottom of the picture.
  places.retain(it => it.reach.y <= it.center.y <= size.y - caption_height - it.reach.y)
  best = places.min_by(it => {
    (taken.count(other => other.meets(it)), (it.center - wanted).length().to_int_clamped())
  })

  best?.center else wanted
}
