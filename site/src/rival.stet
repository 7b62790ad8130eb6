// Draws the jump that hers is compared with: its path, its peak and a label. The camera pays it no
// heed, so the path may run out of the picture, though the label stays in.
import browser
import ./area { Area }
import ./camera { Camera }
import ./comparison
import ./flourish { above_peak }
import ./framing { verdict_depth }
import ./jump { Jump }
import ./logbook { Entry }
import ./paint { Pen, disc, line, point, rival_ink, tag, tag_radius, tag_reach }
import ./pit { bar_x }
import ./report
import ./scene { caption_height }
import ./vector { Vector }
import ./wording { meters }

pub type Rival { pub readonly entry: Entry, pub readonly jump: Frozen<Jump> }

pub fn Rival.new(entry: Entry) -> Rival { Rival { entry, jump: Frozen.of(entry.replay()) } }

pub fn Rival.label(self) -> Text {
  peak = report.peak(@jump.value) else return "Jump {@entry.number}: snapped"
  "Jump {@entry.number}: {meters(peak)}"
}

fn Rival.top(self, lens: Camera) -> Vector { lens.project(@jump.value.highest().body.center) }

// Her own path is white and dashed, and shows over this where the two agree.
pub fn Rival.draw_path(self, pen: Pen, lens: Camera) {
  path = @jump.value.frames.filter(frame => frame.time % 20 == 0).map(frame => frame.body.center)
  line(pen, lens.all(path), rival_ink, 2.0)
  if report.peak(@jump.value) is not none { disc(pen, @top(lens), 6.0, rival_ink) }
}

pub fn Rival.draw_label(self, pen: Pen, lens: Camera, offset: Vector) {
  center = tag_area(@label(), @top(lens) + offset).within(lens.size).center
  line(pen, [@top(lens), center], rival_ink, 1.0)
  tag(pen, @label(), center, color: rival_ink)
}

// How far each jump's label is from its peak, in pixels.
pub data Offsets { hers: Vector, other: Vector }

// Where one label is over the other, the higher peak's is on top. Hers keeps its usual place,
// unless it would hide the other peak or leave no room for its label. The verdict will lie over
// `covered` pixels at the picture's left.
pub fn Rival.label_offsets(self, lens: Camera, jump: Jump, covered: F64) -> Offsets {
  (her_top, other_top) = (lens.project(jump.highest().body.center), @top(lens))
  other_spot = Area { center: other_top, reach: point(7.0, 7.0) }

  // The other peak, the uprights with the bar, and the bar's label.
  var taken: List<Area> = [
    other_spot,
    Area {
      center: lens.at(bar_x, 0.0),
      reach: point(0.4, F64(jump.bar) / 100.0 + 0.5) * lens.scale,
    },
    Area {
      center: scene.bar_label_end(lens, jump.bar) - point(30.0, 0.0),
      reach: point(32.0, 9.0),
    },
  ]

  if covered > 0.0 {
    taken.push(Area { center: Vector {}, reach: point(covered, verdict_depth) })
  }

  usual = other_top + above_peak
  text = flourish.peak_label(jump) else {
    other = room_for(@label(), usual, lens.size, taken)
    return Offsets { hers: above_peak, other: other - other_top }
  }

  taken.push(Area { center: her_top, reach: point(5.0, 5.0) })
  aside = point(tag_reach(text) + 14.0, 0.0)
  var hers = her_top + above_peak
  if tag_area(text, hers).meets(other_spot) {
    hers = room_for(text, her_top + aside, lens.size, taken)
  }

  lead = comparison.peak_change(@jump.value, jump) else 0
  var next_tries: List<Vector> = [aside, aside * -1.0, above_peak * 3.0, above_peak * -3.0]
  loop {
    with_hers = copy taken + [with_wrong_side(tag_area(text, hers), lead, lens.size)]
    other = room_for(@label(), usual, lens.size, with_hers)
    is_crowded = with_hers.any(it => it.meets(tag_area(@label(), other)))
    if not is_crowded or next_tries.is_empty() {
      return Offsets { hers: hers - her_top, other: other - other_top }
    }

    hers = room_for(text, her_top + next_tries.remove(0), lens.size, taken)
  }
}

fn tag_area(text: Str, center: Vector) -> Area {
  Area { center, reach: point(tag_reach(text) + 1.0, tag_radius + 1.0) }
}

// A label, with all that's over it if its peak is the higher, or under it if that's the lower. Then
// it's a little wider too, so that what's outside it is plainly to one side.
fn with_wrong_side(label: Area, lead: Int, size: Vector) -> Area {
  if lead == 0 { return label }
  Area {
    center: label.center + point(0.0, if lead > 0 { -size.y } else { size.y }),
    reach: label.reach + point(6.0, size.y),
  }
}

// The center of a label, as near to this place as there's room.
fn room_for(text: Str, place: Vector, size: Vector, taken: [Area]) -> Vector {
  wanted = tag_area(text, place).within(size).center
  var places = List<Area>()
  for row in -8..=8 {
    for column in -16..=16 {
      shift = point(24.0 * F64(column), 12.0 * F64(row))
      places.push(tag_area(text, wanted + shift).within(size))
    }
  }

  // The caption has the bottom of the picture.
  places.retain(it => it.reach.y <= it.center.y <= size.y - caption_height - it.reach.y)
  best = places.min_by(it => {
    (taken.count(other => other.meets(it)), (it.center - wanted).length().to_int_clamped())
  })

  best?.center else wanted
}
