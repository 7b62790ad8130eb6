// Draws the river of energy.
import browser
import ./area { Area }
import ./jump { Jump }
import ./paint {
  Pen, alarm, dashes, disc, faint_ink, ink, label, label_width, line, point, scatter, shape, tag,
  tag_area, tag_radius, tag_reach,
}
import ./plan { Move, Timing }
import ./pole { section_count }
import ./river { Crossing, Stream, first_ms, last_ms }
import ./vector { Vector, blend }

const top_margin = 24.0
const bottom_margin = 20.0
const dark_ink = "#0b0c24"

// The moment that's this share of the way across the chart.
pub fn time_at(share: F64) -> F64 { blend(first_ms, last_ms, share) }

// Where a moment, and a share of the way down the river, are on a chart of this size.
pub fn place(size: Vector, time: F64, share: F64) -> Vector {
  point(
    size.x * (time - first_ms) / (last_ms - first_ms),
    blend(top_margin, size.y - bottom_margin, share),
  )
}

// Some words, and the area that they need to themselves. `size` is that of their font.
data Label { text: Text, area: Area, color: Text, size: F64 = 12.0 }

// Where a section snapped, and the tag that says so.
data Snap { mark: Area, label: Label }

// All of the chart's words. They're placed before any is painted.
data Lettering {
  times: List<Label>,
  moves: List<Label>,
  streams: List<Label> = [],
  snap: Snap? = none,
}

// `width_of` measures some text in a font of some size.
fn letter_source(size: Vector, marked: Timing, width_of: fn(Str, F64) -> F64) -> Lettering {
  Lettering { times: time_labels(size, width_of), moves: move_labels(size, marked, width_of) }
}

// The times and the moves have the margins. In the river a snap comes first, and the streams' names
// make do with the room that's left.
fn letter_jump(
  size: Vector,
  jump: Jump,
  reached: [Crossing],
  marked: Timing,
  width_of: fn(Str, F64) -> F64,
) -> Lettering {
  var words = letter_source(size, marked, width_of)
  words.snap = snap_of(size, jump, reached)
  var taken = List<Area>()
  if words.snap is some(snap) { taken.extend([snap.mark, snap.label.area]) }
  for stream in Stream.all {
    name = stream_label(size, reached, stream, width_of(stream.label, 12.0), taken) else continue
    taken.push(name.area)
    words.streams.push(name)
  }

  words
}

fn write(pen: Pen, words: Label) {
  label(pen, words.text, words.area.center, words.color, size: words.size)
}

// `marked` has the moves to mark, which are the next jump's or a replay's own. `drift` is a clock
// in milliseconds, which keeps the specks in the river moving.
pub fn draw_source(pen: Pen, size: Vector, source: [Crossing], marked: Timing, drift: F64) {
  words = letter_source(size, marked, (text, font) => label_width(pen, text, font))
  axis(pen, size, words.times)
  flow(pen, size, source, drift)
  cues(pen, size, marked, words.moves)
}

pub fn draw_jump(
  pen: Pen,
  size: Vector,
  jump: Jump,
  course: [Crossing],
  time: F64,
  marked: Timing,
  drift: F64,
) {
  reached = reached_by(course, time)
  words = letter_jump(size, jump, reached, marked, (text, font) => label_width(pen, text, font))
  axis(pen, size, words.times)
  flow(pen, size, reached, drift)
  end = F64(jump.reckoning().time)
  if time > end { dashes(pen, full_height(size, end), "rgb(11 12 36 / 0.6)") }

  cues(pen, size, marked, words.moves)
  for move in Move.all {
    used = jump.plan.timing.of(move)
    if used != marked.of(move) { dashes(pen, full_height(size, F64(used)), move.color) }
  }

  for name in words.streams { write(pen, name) }
  if time > 0.0 { line(pen, full_height(size, time), ink, 2.0) }
  if words.snap is some(snap) { mark_snap(pen, snap) }
}

fn reached_by(course: [Crossing], time: F64) -> [Crossing] {
  course[..max(course.partition_point(crossing => crossing.time <= time), 2)]
}

fn full_height(size: Vector, time: F64) -> List<Vector> {
  [place(size, time, 0.0), place(size, time, 1.0)]
}

const ticks = [0.0, 500.0, 1000.0, 1500.0, 2000.0]

fn axis(pen: Pen, size: Vector, times: [Label]) {
  for time in ticks {
    line(pen, full_height(size, time), "rgb(255 255 255 / 0.08)", 1.0)
  }

  for words in times { write(pen, words) }
}

fn time_labels(size: Vector, width_of: fn(Str, F64) -> F64) -> List<Label> {
  var labels = List<Label>()
  for time in ticks {
    text = if time == 0.0 { "Takeoff" } else { "{(time / 1000.0).to_fixed(1)} s" }
    center = place(size, time, 1.0) + point(0.0, 11.0)
    area = Area { center, reach: point(width_of(text, 11.0) / 2.0 + 2.0, 6.5) }
    labels.push(Label { text, area: area.within(size), color: faint_ink, size: 11.0 })
  }

  labels
}

fn flow(pen: Pen, size: Vector, reached: [Crossing], drift: F64) {
  for stream in Stream.all {
    var outline = reached.map(crossing => place(size, crossing.time, crossing.of(stream).top))
    for crossing in reverse reached {
      outline.push(place(size, crossing.time, crossing.of(stream).bottom))
    }

    shape(pen, outline, stream.color)
    specks(pen, size, reached, stream, drift)
  }

  for path in hairlines(size, reached) { line(pen, path, "rgb(11 12 36 / 0.22)", 1.0) }
}

// Streaks of light ride along each stream, wherever it's wide enough to carry them.
fn specks(pen: Pen, size: Vector, reached: [Crossing], stream: Stream, drift: F64) {
  for speck in 0..(if stream.is_waste { 6 } else { 22 }) {
    seed = Int(stream) * 100 + speck
    along = (scatter(seed) + drift / 9000.0 * (0.7 + 0.6 * scatter(seed + 30))).floor_mod(1.0)
    first = reached.partition_point(crossing => crossing.time < time_at(along))
    streak = reached[first..min(first + 5, reached.size)]
    if streak.any(crossing => crossing.of(stream).width() < 0.025) { continue }
    lane = 0.1 + 0.8 * scatter(seed + 60)
    path = streak.map(crossing => place(size, crossing.time, crossing.of(stream).at(lane)))
    line(pen, path, "rgb(255 255 255 / 0.3)", 1.3)
  }
}

// A hairline runs between each section's part of the bend and the next's, with the tip's on top.
fn hairlines(size: Vector, reached: [Crossing]) -> List<List<Vector>> {
  var paths = List<List<Vector>>()
  for bent in bent_stretches(reached) {
    for section in 1..section_count {
      paths.push(bent.map(crossing => above_section(size, crossing, section)))
    }
  }

  paths
}

// There's more than one if the pole straightens, and she comes down on it again.
fn bent_stretches(reached: [Crossing]) -> List<List<Crossing>> {
  var stretches = List<List<Crossing>>(), was_bent = false
  for crossing in reached {
    is_bent = crossing.of(:bend).width() > 0.0
    if is_bent and not was_bent { stretches.push([]) }
    if is_bent { stretches[stretches.size - 1].push(crossing) }
    was_bent = is_bent
  }

  stretches
}

fn above_section(size: Vector, crossing: Crossing, section: Int) -> Vector {
  place(size, crossing.time, crossing.of(:bend).at(crossing.sections[..section].sum()))
}

// A stream is named where it's widest, if there's room that isn't taken.
fn stream_label(
  size: Vector,
  reached: [Crossing],
  stream: Stream,
  name_width: F64,
  taken: [Area],
) -> Label? {
  half_name = point(name_width / 2.0 + 4.0, 7.0)
  reach = half_name.x / size.x * (last_ms - first_ms)
  latest = reached[reached.size - 1].time - reach
  fitting = reached.filter(crossing => {
    area = Area { center: midstream(size, crossing, stream), reach: half_name }
    first_ms + reach <= crossing.time <= latest and not taken.any(other => other.meets(area))
  })

  // Where the width is steady, the latest place wins, so that the name doesn't flicker about.
  widest = fitting.max_by(
    crossing => width_near(reached, crossing.time, reach, stream) + crossing.time * 1e-6
  ) else return none
  room = width_near(reached, widest.time, reach, stream) * (size.y - top_margin - bottom_margin)
  if room < 10.5 { return none }
  Label {
    text: stream.label,
    area: Area { center: midstream(size, widest, stream), reach: half_name },
    color: if stream == :muscle { ink } else { dark_ink },
    size: room.clamp(10.0, 12.0),
  }
}

fn midstream(size: Vector, crossing: Crossing, stream: Stream) -> Vector {
  place(size, crossing.time, crossing.of(stream).at(0.5))
}

// How much of a stream's width is clear for `reach` milliseconds on each side of a moment.
fn width_near(reached: [Crossing], time: F64, reach: F64, stream: Stream) -> F64 {
  ends = [time - reach, time, time + reach].map(
    moment => reached[
      min(reached.partition_point(crossing => crossing.time < moment), reached.size - 1)
    ].of(stream)
  )
  (ends.map(banks => banks.bottom).min() else 0.0) - (ends.map(banks => banks.top).max() else 0.0)
}

fn snap_of(size: Vector, jump: Jump, reached: [Crossing]) -> Snap? {
  :snapped(section) = jump.outcome else return none
  snapped_at = F64(jump.parting().time)
  if reached[reached.size - 1].time < snapped_at { return none }
  before = try reached.last_where(crossing => crossing.time < snapped_at)
  share = before.sections[..section].sum() + before.sections[section] / 2.0
  mark = place(size, snapped_at, before.of(:bend).at(share))
  text = "Section {section + 1} snapped"
  area = tag_area(text, beside_mark(size, mark, text), point(0.0, 2.0))
  Snap {
    mark: Area { center: mark, reach: point(mark_radius, mark_radius) },
    label: Label { text, area: area.within(size), color: ink },
  }
}

const mark_radius = 7.5

fn mark_snap(pen: Pen, snap: Snap) {
  tag(pen, snap.label.text, snap.label.area.center)
  disc(pen, snap.mark.center, mark_radius, ink)
  disc(pen, snap.mark.center, 5.0, alarm)
}

// The center of a mark's tag. It's on the right if there's room, and otherwise on the left, or else
// toward the middle of the river. It stays out of the margins, which have labels of their own.
fn beside_mark(size: Vector, mark: Vector, text: Str) -> Vector {
  offset = tag_reach(text) + 6.0
  y = max(min(mark.y, size.y - bottom_margin - 6.0), top_margin + 2.0)
  if mark.x + offset + tag_reach(text) <= size.x { return point(mark.x + offset, y) }
  if mark.x - offset - tag_reach(text) >= 0.0 { return point(mark.x - offset, y) }
  mark + point(0.0, (mark_radius + tag_radius) * if mark.y < size.y / 2.0 { 1.0 } else { -1.0 })
}

fn cues(pen: Pen, size: Vector, marked: Timing, names: [Label]) {
  for move in Move.all {
    (name, time) = (names[Int(move)], F64(marked.of(move)))
    top = place(size, time, 0.0)
    path = [name.area.center + point(0.0, 8.0), top - point(0.0, 3.0), place(size, time, 1.0)]
    line(pen, path, "rgb(11 12 36 / 0.45)", 3.5)
    line(pen, path, move.color, 1.5)
    write(pen, name)
  }
}

// A name slides right to clear the one before it, and left to leave room for those after it.
fn move_labels(size: Vector, marked: Timing, width_of: fn(Str, F64) -> F64) -> List<Label> {
  var widths = List<F64>()
  for move in Move.all { widths.push(width_of(move.label, 12.0) + 8.0) }
  var names = List<Label>(), free_from = 0.0
  for move in Move.all {
    (top, width) = (place(size, F64(marked.of(move)), 0.0), widths[Int(move)])
    start = max(min(top.x - width / 2.0, size.x - widths[Int(move)..].sum()), free_from)
    free_from = start + width
    area = Area { center: point(start + width / 2.0, 8.0), reach: point(width / 2.0, 7.0) }
    names.push(Label { text: move.label, area, color: move.color })
  }

  names
}
