// The slow and obvious way to measure a parcel, which the fast code has to match. It uses the
// package's types, and none of its functions.

import ../src/points { Point }
import ../src/upright { Heading }

pub fn without_specks(points: [Point], reach: Int, neighbors: Int) -> List<Point> {
  // A point is near itself, so it needs one more than its neighbors.
  points.filter(point => points.count(other => is_near(point, other, reach)) > neighbors)
}

fn is_near(a: Point, b: Point, reach: Int) -> Bool {
  (Int(a.x) - b.x).abs() <= reach
    and (Int(a.y) - b.y).abs() <= reach
    and (Int(a.z) - b.z).abs() <= reach
}

// Tries every heading on every point.
pub fn snuggest_heading(points: [Point]) -> Heading {
  var best = (0, 0), best_area = i128(0), best_scale = 0
  for dy in -512..512 {
    (along, across) = (extent(points, 512, dy), extent(points, -dy, 512))
    area = i128(along.span) * across.span
    scale = 512 * 512 + dy * dy
    if dy == -512 or area * best_scale < best_area * scale {
      best = if along.span >= across.span { (512, dy) } else { (-dy, 512) }
      (best_area, best_scale) = (area, scale)
    }
  }

  Heading { dx: best.0, dy: best.1 }
}

data Extent { start: Int, span: Int }

fn extent(points: [Point], dx: Int, dy: Int) -> Extent {
  var low = Int.max_value(), high = Int.min_value()
  for point in points {
    position = dx * point.x + dy * point.y
    (low, high) = (min(low, position), max(high, position))
  }

  Extent { start: low, span: high - low }
}
