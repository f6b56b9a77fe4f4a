part of search

// The direction in which one of the box's sides faces, at a trial heading.
spec fn facing(side: Int, trial: Int) -> (Int, Int) {
  dy = trial - heading_scale
  match side {
    0 => (512, dy)
    1 => (-dy, 512)
    2 => (-512, -dy)
    else => (dy, -512)
  }
}

spec fn position(point: Corner, side: Int, trial: Int) -> Int {
  opaque

  toward(point, facing(side, trial).0, facing(side, trial).1)
}

spec fn extreme(points: [Corner], side: Int, trial: Int) -> Int {
  opaque

  claim if points.size > 0 and 0 <= trial < trial_count { -(1 << 25) <= result <= 1 << 25 }

  (dx, dy) = facing(side, trial)
  proof if points.size > 0 and 0 <= trial < trial_count { span_is_in_range(points, dx, dy) }
  furthest(points, dx, dy)
}

proof fn extreme_is(points: [Corner], side: Int, trial: Int) {
  require points.size > 0
  claim every point in points { position(point, side, trial) <= extreme(points, side, trial) }
  claim any point in points { position(point, side, trial) == extreme(points, side, trial) }
}

// The point, turned back by a side's quarter turns.
spec fn turned(point: Corner, side: Int) -> (Int, Int) {
  (x, y) = (Int(point.x), Int(point.y))
  match side {
    0 => (x, y)
    1 => (y, -x)
    2 => (-x, -y)
    else => (-y, x)
  }
}

proof fn position_steps(point: Corner, side: Int, trial: Int, step: Int) {
  spec aside = turned(point, side).1
  claim position(point, side, trial) == 512 * turned(point, side).0 + (trial - 512) * aside
  claim position(point, side, trial + step) == position(point, side, trial) + step * aside
  claim if 0 <= trial <= 2048 { -(1 << 27) <= position(point, side, trial) <= 1 << 27 }
}

// The outline has the points, padded to whole vectors, and the polygon has their extremes.
spec fn is_searchable(outline: [Corner], polygon: Polygon, points: [Corner]) -> Bool {
  outline.size % lanes == 0
    and (every corner in outline { points.has(corner) })
    and points.is_prefix_of(outline)
    and is_polygon_of(polygon, points)
}

spec fn is_polygon_of(polygon: Polygon, points: [Corner]) -> Bool {
  points.size > 0 and every k in 0..sector_count {
    points.has(polygon.corner(k))
      and every point in points { position_in(k, point) <= position_in(k, polygon.corner(k)) }
  }
}

spec fn has_added(
  spans: [i32; trial_count],
  before: [i32; trial_count],
  points: [Corner],
  side: Int,
  end: Int,
) -> Bool {
  every trial in 0..trial_count {
    spans[trial] == before[trial] + if trial < end { extreme(points, side, trial) } else { 0 }
  }
}

// No side has been moved further than some point.
spec fn is_short_of(extremes: Extremes, points: [Corner], side: Int, first: Int) -> Bool {
  every row in 0..sector_rows {
    every k in 0..16 {
      extremes[row][k] <= extreme(points, side, first + 16 * row + k)
    }
  }
}

spec fn has_reached(extremes: Extremes, point: Corner, side: Int, first: Int) -> Bool {
  opaque

  every row in 0..sector_rows {
    every k in 0..16 {
      extremes[row][k] >= position(point, side, first + 16 * row + k)
    }
  }
}

spec fn has_moved(
  extremes: Extremes,
  before: Extremes,
  point: Corner,
  side: Int,
  first: Int,
  end: Int,
) -> Bool {
  every row in 0..sector_rows {
    every k in 0..16 {
      extremes[row][k]
        == if 16 * row + k < end {
          max(before[row][k], position(point, side, first + 16 * row + k))
        } else {
          before[row][k]
        }
    }
  }
}

proof fn all_moved(
  extremes: Extremes,
  before: Extremes,
  point: Corner,
  side: Int,
  first: Int,
  points: [Corner],
) {
  require has_moved(extremes, before, point, side, first, trials_per_sector)
  require points.has(point), is_short_of(before, points, side, first)
  claim has_reached(extremes, point, side, first) and is_short_of(extremes, points, side, first)
  claim every other: Corner {
    if has_reached(before, other, side, first) { has_reached(extremes, other, side, first) }
  }

  prove every trial in first..first + trials_per_sector {
    position(point, side, trial) <= extreme(points, side, trial)
  } by {
    extreme_is(points, side, trial)
  }
}

// A sector begins at its first trial, and the next begins just after its last.
proof fn sector_ends(point: Corner, side: Int, eighth: Int) {
  spec sector = side * sectors_per_side + eighth

  require 0 <= side < 4, 0 <= eighth < sectors_per_side

  claim position_in(sector, point) == position(point, side, eighth * trials_per_sector)
  claim position_in((sector + 1) % sector_count, point)
    == position(point, side, (eighth + 1) * trials_per_sector)
}

// Between the directions in which two corners are furthest, one of them beats any point that isn't
// beyond their edge.
proof fn ends_are_further(
  from: Corner,
  to: Corner,
  point: Corner,
  side: Int,
  first: Int,
  trial: Int,
) {
  spec last = first + trials_per_sector

  require first <= trial <= last, not is_beyond(from, to, point)
  require position(point, side, first) <= position(from, side, first),
    position(point, side, last) <= position(to, side, last)

  claim position(point, side, trial) <= max(position(from, side, trial), position(to, side, trial))

  ((from_x, from_y), (to_x, to_y), (x, y)) =
    (turned(from, side), turned(to, side), turned(point, side))
  if y <= from_y {
    // Beyond the edge's start, that end stays further as the heading turns.
    mul_monotonic(y, from_y, trial - first)
  } else {
    if y >= to_y {
      // The same goes for its other end, turning back.
      mul_monotonic(to_y, y, first + trials_per_sector - trial)
    } else {
      prove (to_y - from_y) * (x - from_x) <= (to_x - from_x) * (y - from_y)
      behind_edge(to_x - from_x, to_y - from_y, x - from_x, y - from_y, 512, trial - 512)
    }
  }
}

proof fn sector_is_searched(
  extremes: Extremes,
  polygon: Polygon,
  points: [Corner],
  side: Int,
  eighth: Int,
) {
  spec first = eighth * trials_per_sector
  spec ends = polygon.ends(side * sectors_per_side + eighth)

  require 0 <= side < 4, 0 <= eighth < sectors_per_side
  require is_polygon_of(polygon, points), is_short_of(extremes, points, side, first)
  require has_reached(extremes, ends.0, side, first), has_reached(extremes, ends.1, side, first)
  require every point in points {
    if is_beyond(ends.0, ends.1, point) { has_reached(extremes, point, side, first) }
  }

  claim every row in 0..sector_rows {
    every k in 0..16 {
      extremes[row][k] == extreme(points, side, first + 16 * row + k)
    }
  } by {
    trial = eighth * trials_per_sector + 16 * row + k
    (from, to) = polygon.ends(side * sectors_per_side + eighth)
    extreme_is(points, side, trial)
    point = points.first_where(
      other => position(other, side, trial) == extreme(points, side, trial)
    ) else from
    if is_beyond(from, to, point) {
      unfold has_reached(extremes, point, side, eighth * trials_per_sector) 1
    } else {
      sector_ends(point, side, eighth)
      sector_ends(from, side, eighth)
      sector_ends(to, side, eighth)
      ends_are_further(from, to, point, side, eighth * trials_per_sector, trial)
    }
  }
}

spec fn Spans.are_of(self, points: [Corner]) -> Bool {
  every trial in 0..trial_count {
    @along[trial] == span(points, 512, trial - 512)
      and @across[trial] == span(points, 512 - trial, 512)
      and 0 <= @along[trial] <= 1 << 26
      and 0 <= @across[trial] <= 1 << 26
  }
}

spec fn Spans.is_estimate(self, area: F32) -> Bool {
  any trial in 0..trial_count { identical(area, @estimate(trial)) }
}

spec fn Spans.is_close(self, trial: Int, limit: F32) -> Bool {
  0 <= trial < trial_count and @estimate(trial) <= limit
}

// Of the close trials before `end`, `best` is the first with the smallest footprint.
spec fn Spans.is_best_close(self, best: Int?, end: Int, limit: F32, points: [Corner]) -> Bool {
  if best is some(found) {
    0 <= found < min(end, trial_count) and every trial in 0..end {
      if @is_close(trial, limit) { beats(points, found, trial) }
    }
  } else {
    every trial in 0..end { not @is_close(trial, limit) }
  }
}

spec fn beats(points: [Corner], trial: Int, other: Int) -> Bool {
  if other < trial {
    is_smaller(points, trial - 512, other - 512)
  } else {
    not is_smaller(points, other - 512, trial - 512)
  }
}

proof fn smaller_by_spans(spans: Spans, trial: Int, other: Int, points: [Corner]) {
  require spans.are_of(points), 0 <= trial < trial_count, 0 <= other < trial_count
  claim spans.is_smaller(trial, other) == is_smaller(points, trial - 512, other - 512)
}

proof fn one_more_trial(spans: Spans, best: Int?, trial: Int, limit: F32, points: [Corner]) {
  require spans.are_of(points),
    0 <= trial < trial_count,
    spans.is_best_close(best, trial, limit, points)
  claim if best is some(other) and not spans.is_smaller(trial, other) {
    spans.is_best_close(best, trial + 1, limit, points)
  } else {
    spans.is_best_close(trial, trial + 1, limit, points)
  }

  if best is some(other) {
    prove every earlier in 0..trial {
      if is_smaller(points, trial - 512, other - 512) and beats(points, other, earlier) {
        beats(points, trial, earlier)
      }
    } by {
      smaller_is_ordered(points, trial - 512, other - 512, earlier - 512)
    }
  }
}

// A trial that isn't close has a larger footprint than the one whose estimate set the limit.
proof fn best_close_is_best(spans: Spans, best: Int?, limit: F32, points: [Corner]) {
  require spans.are_of(points), spans.is_best_close(best, trial_count, limit, points)
  require any least in 0..trial_count {
    identical(limit, spans.estimate(least) * estimate_slack + estimate_margin)
  }

  claim best is some(found) and is_first_smallest(points, found - 512)

  prove every least in 0..trial_count {
    if identical(limit, spans.estimate(least) * estimate_slack + estimate_margin) {
      best is some(found) and is_first_smallest(points, found - 512)
    }
  } by {
    best_beats_all(spans, best, least, limit, points)
  }
}

proof fn best_beats_all(spans: Spans, best: Int?, least: Int, limit: F32, points: [Corner]) {
  require spans.are_of(points), spans.is_best_close(best, trial_count, limit, points)
  require 0 <= least < trial_count,
    identical(limit, spans.estimate(least) * estimate_slack + estimate_margin)
  claim best is some(found) and is_first_smallest(points, found - 512)

  prove every trial in 0..trial_count {
    spans.is_close(trial, limit) or is_smaller(points, least - 512, trial - 512)
  } by {
    smaller_by_spans(spans, least, trial, points)
    if not spans.is_smaller(least, trial) { no_larger_is_close(spans, trial, least, points) }
  }

  if best is some(found) {
    smaller_is_ordered(points, found - 512, least - 512, least - 512)
    prove every dy in -512..512 { beats(points, found, dy + 512) } by {
      smaller_is_ordered(points, least - 512, dy, found - 512)
    }
  }
}

proof fn no_larger_is_close(spans: Spans, trial: Int, least: Int, points: [Corner]) {
  require spans.are_of(points),
    0 <= trial < trial_count,
    0 <= least < trial_count,
    not spans.is_smaller(least, trial)
  claim spans.estimate(trial) <= spans.estimate(least) * estimate_slack + estimate_margin

  estimates_agree(
    spans.along[trial],
    spans.across[trial],
    trial_heading(trial).length_squared(),
    spans.along[least],
    spans.across[least],
    trial_heading(least).length_squared(),
  )
}

type Span = i32 where 0 <= it <= 1 << 26
type Scale = Int where 1 << 18 <= it <= 1 << 19

spec fn estimate_of(along: Span, across: Span, scale: Scale) -> F32 {
  F32(along) * F32(across) * (1.0 / F32(scale))
}

// The two footprints are on either side of a whole number of 256ths, which floats can be held to.
proof fn estimates_agree(a: Span, b: Span, scale: Scale, c: Span, d: Span, other_scale: Scale) {
  require a * b * other_scale <= c * d * scale
  claim estimate_of(a, b, scale)
    <= estimate_of(c, d, other_scale) * estimate_slack + estimate_margin

  whole = 256 * c * d / other_scale
  estimate_is_under(a, b, scale, whole + 1)
}

proof fn estimate_is_under(a: Span, b: Span, scale: Scale, whole: Int) {
  require 1 <= whole <= 1 << 43, 256 * a * b <= whole * scale
  claim 0.0 <= estimate_of(a, b, scale) <= 1e12
  claim F64(estimate_of(a, b, scale)) * 256.0 <= F64(whole) * 1.000_002

  if a >= 1 and b >= 1 { quotient_is_near(256 * Int(a) * b, scale, whole) }
}

proof fn quotient_is_near(area: Int, scale: Scale, whole: Int) {
  require 1 <= area <= 1 << 60, 1 <= whole <= 1 << 43
  claim if area <= whole * scale { F64(area) / F64(scale) <= F64(whole) * 1.000_000_1 }
  claim if area >= whole * scale { F64(area) / F64(scale) >= F64(whole) * 0.999_999_9 }
}
