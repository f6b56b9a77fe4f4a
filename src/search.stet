// Finds the heading that gives the box its smallest footprint.
//
// Seen from above, a cloud's extremes in any direction are corners of its convex hull. So we cut
// thousands of points down to those few dozen, and then try every heading on them, one in each
// lane.

import ./points { Cloud }
import ./upright { Heading, heading_scale }

// The trial headings have a dx of `heading_scale`, and every dy from minus that up to it. That's a
// quarter turn, and a box's two sides cover the rest.
const trial_count = 2 * heading_scale

// The headings that are tried at once. Their extremes fill half of AVX2's registers.
const lanes = 16

data Corner { x: i16, y: i16 }

// Returns the direction of the longer side. If footprints tie, the lowest dy wins.
pub fn snuggest_heading(cloud: Cloud) -> Heading {
  require cloud.size() > 0

  spans = trial_spans(convex_hull(row_ends(cloud)))
  var best = 0
  for trial in 1..trial_count {
    // A footprint is its area here, divided by its heading's length squared.
    candidate = i128(spans.area(trial)) * trial_heading(best).length_squared()
    if candidate < i128(spans.area(best)) * trial_heading(trial).length_squared() { best = trial }
  }

  heading = trial_heading(best)
  if spans.along[best] >= spans.across[best] { return heading }
  Heading { dx: -heading.dy, dy: heading.dx }
}

inline fn trial_heading(trial: Int) -> Heading {
  require 0 <= trial < trial_count

  Heading { dx: heading_scale, dy: trial - heading_scale }
}

// The distance between the two extremes, along and across each trial heading.
type Spans { along: [i32; trial_count], across: [i32; trial_count] }

inline fn Spans.area(self, trial: Int) -> Int { Int(@along[trial]) * @across[trial] }

simd fn trial_spans(corners: [Corner]) -> Spans {
  require corners.size > 0

  var spans = Spans { along: [0; trial_count], across: [0; trial_count] }
  for first in 0..trial_count by lanes {
    var min_along = [i32.max_value(); lanes], max_along = [i32.min_value(); lanes]
    var min_across = [i32.max_value(); lanes], max_across = [i32.min_value(); lanes]
    for corner in corners {
      for k in 0..lanes {
        along = trial_heading(first + k).along(corner.x, corner.y)
        across = trial_heading(first + k).across(corner.x, corner.y)
        min_along[k] = min(min_along[k], along)
        max_along[k] = max(max_along[k], along)
        min_across[k] = min(min_across[k], across)
        max_across[k] = max(max_across[k], across)
      }
    }

    for k in 0..lanes {
      spans.along[first + k] = max_along[k] - min_along[k]
      spans.across[first + k] = max_across[k] - min_across[k]
    }
  }

  spans
}

// Returns the first and last point of each millimeter of y, sorted by y and then by x.
fn row_ends(cloud: Cloud) -> List<Corner> {
  (min_y, max_y) = extremes(cloud.ys)
  var rows = List.filled(Int(max_y) - min_y + 1, (i16.max_value(), i16.min_value()))
  for i, x in cloud.xs {
    edit row = rows[Int(cloud.ys[i]) - min_y]
    row = (min(row.0, x), max(row.1, x))
  }

  var ends = List<Corner>()
  for offset, (first, last) in rows {
    y = i16(min_y + offset)
    if first <= last { ends.push(Corner { x: first, y }) }
    if first < last { ends.push(Corner { x: last, y }) }
  }

  ends
}

simd fn extremes(column: [i16]) -> (i16, i16) {
  var low = i16.max_value(), high = i16.min_value()
  for value in column { (low, high) = (min(low, value), max(high, value)) }
  (low, high)
}

// This is Andrew's monotone chain, up one side and down the other. The first corner comes again at
// the end, which does no harm to the extremes.
fn convex_hull(sorted: [Corner]) -> List<Corner> {
  var hull = List<Corner>()
  for corner in sorted { extend_chain(edit hull, 0, corner) }
  turn = hull.size - 1
  for corner in reverse sorted[..sorted.size - 1] { extend_chain(edit hull, turn, corner) }
  hull
}

// Adds a corner to the chain that begins at `start`, and drops those that it leaves inside.
inline fn extend_chain(edit hull: List<Corner>, start: Int, corner: Corner) {
  while hull.size >= start + 2
      and not turns_left(hull[hull.size - 2], hull[hull.size - 1], corner) {
    _ = hull.pop()
  }

  hull.push(corner)
}

inline fn turns_left(a: Corner, b: Corner, c: Corner) -> Bool {
  (Int(b.x) - a.x) * (Int(c.y) - a.y) > (Int(b.y) - a.y) * (Int(c.x) - a.x)
}
