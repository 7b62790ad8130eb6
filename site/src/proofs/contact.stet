// Why three dot products decide whether a line has a point within reach.
part of contact

// How much further than `reach` a point of the line is, as squares, in terms of the line's ends.
spec fn excess(start: Int, both: Int, end: Int, done: Int, left: Int) -> Int {
  start * left * left + 2 * both * done * left + end * done * done
}

proof fn near_is_no_excess(from: Offset, to: Offset, done: Int, left: Int, reach: Int) {
  spec limit = reach * reach
  claim is_near_at(from, to, done, left, reach)
    == (done >= 0
      and left >= 0
      and excess(dot(from, from) - limit, dot(from, to) - limit, dot(to, to) - limit, done, left)
        < 0)
}

proof fn never_dips(start: Int, both: Int, end: Int, done: Int, left: Int) {
  require start >= 0, end >= 0, both >= 0 or both * both <= start * end
  claim if done >= 0 and left >= 0 { excess(start, both, end, done, left) >= 0 }

  if done < 0 or left < 0 { return }
  if both < 0 {
    // Complete the square.
    root = start * left + both * done
    rest = (start * end - both * both) * (done * done)
    mul_nonnegative(start * end - both * both, done * done)
    prove start * excess(start, both, end, done, left) == root * root + rest
  }
}

proof fn dips(start: Int, both: Int, end: Int) {
  require start >= 0, end >= 0, both < 0, both * both > start * end
  claim excess(start, both, end, start - both, end - both) < 0

  // This is the nearest point of the line. Its first factor is positive, and its second negative.
  prove excess(start, both, end, start - both, end - both)
    == (start + end - 2 * both) * (start * end - both * both)
}

proof fn decided_by_dots(from: Offset, to: Offset, reach: Millimeters) {
  spec start = dot(from, from) - reach * reach
  spec both = dot(from, to) - reach * reach
  spec end = dot(to, to) - reach * reach
  claim has_point_within(from, to, reach)
    == (start < 0 or end < 0 or (both < 0 and both * both > start * end))

  if start < 0 {
    prove is_near_at(from, to, 0, 1, reach)
  } else if end < 0 {
    prove is_near_at(from, to, 1, 0, reach)
  } else if both < 0 and both * both > start * end {
    dips(start, both, end)
    near_is_no_excess(from, to, start - both, end - both, reach)
  } else {
    prove every done: Int {
      every left: Int { not is_near_at(from, to, done, left, reach) }
    } by {
      never_dips(start, both, end, done, left)
    }
  }
}

pub proof fn to_one_side(from: Offset, to: Offset, reach: Millimeters) {
  require reach >= 0, min(from.x, to.x) >= reach or max(from.x, to.x) <= -reach
  claim not has_point_within(from, to, reach)

  prove every done: Int {
    every left: Int { not is_near_at(from, to, done, left, reach) }
  } by {
    point_to_one_side(from, to, done, left, reach)
  }
}

proof fn point_to_one_side(from: Offset, to: Offset, done: Int, left: Int, reach: Int) {
  require reach >= 0, min(from.x, to.x) >= reach or max(from.x, to.x) <= -reach
  claim not is_near_at(from, to, done, left, reach)

  if done < 0 or left < 0 { return }
  mul_monotonic(reach, from.x.abs(), left)
  mul_monotonic(reach, to.x.abs(), done)
  one_side_is_enough(
    from.x * left + to.x * done,
    from.y * left + to.y * done,
    reach * (done + left),
  )
}

proof fn one_side_is_enough(x: Int, y: Int, limit: Int) {
  require 0 <= limit <= x.abs()
  claim x * x + y * y >= limit * limit
}

pub proof fn nor_within_less(from: Offset, to: Offset, less: Int, reach: Int) {
  require 0 <= less <= reach, not has_point_within(from, to, reach)
  claim not has_point_within(from, to, less)

  prove every done: Int {
    every left: Int { not is_near_at(from, to, done, left, less) }
  } by {
    near_is_within_more(from, to, done, left, less, reach)
  }
}

proof fn near_is_within_more(
  from: Offset,
  to: Offset,
  done: Int,
  left: Int,
  less: Int,
  reach: Int,
) {
  require 0 <= less <= reach
  claim if is_near_at(from, to, done, left, less) { is_near_at(from, to, done, left, reach) }

  mul_monotonic(less * less, reach * reach, (done + left) * (done + left))
}
