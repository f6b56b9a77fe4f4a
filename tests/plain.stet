// The slow and obvious way to measure a parcel, which the fast code has to match. It uses the
// package's types, and none of its functions.

import ../src/points { Point }

pub fn without_specks(points: [Point], reach: Int, neighbors: Int) -> List<Point> {
  // A point is near itself, so it needs one more than its neighbors.
  points.filter(point => points.count(other => is_near(point, other, reach)) > neighbors)
}

fn is_near(a: Point, b: Point, reach: Int) -> Bool {
  (Int(a.x) - b.x).abs() <= reach
    and (Int(a.y) - b.y).abs() <= reach
    and (Int(a.z) - b.z).abs() <= reach
}
