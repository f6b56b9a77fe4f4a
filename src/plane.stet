// Finds the plane of the countertop in a sensor's own numbers, whatever stands on it.

import ./points { Point }
import ./surface { median_of, noise_limit }

// Its depth is `depth` where x and y are 0, and grows by the slopes.
pub data Plane { depth: F64, slope_x: F64, slope_y: F64 }

pub fn Plane.depth_at(self, x: i16, y: i16) -> F64 {
  @depth + @slope_x * F64(x) + @slope_y * F64(y)
}

// The points that are no further from the plane than `distance`.
pub fn Plane.near(self, points: [Point], distance: Int) -> List<Point> {
  reach = F64(distance) * (1.0 + @slope_x * @slope_x + @slope_y * @slope_y).sqrt()
  points.filter(point => (F64(point.z) - @depth_at(point.x, point.y)).abs() <= reach)
}

// The plane that fits the points best, by least squares. It's none if they're in a line.
pub fn Plane.through(points: [Point]) -> Plane? {
  // These are whole numbers, which floats add exactly and so in any order.
  var x = 0.0, y = 0.0, z = 0.0, xx = 0.0, xy = 0.0, yy = 0.0, xz = 0.0, yz = 0.0
  for point in points {
    (u, v, w) = (F64(point.x), F64(point.y), F64(point.z))
    (x, y, z) = (x + u, y + v, z + w)
    (xx, xy, yy, xz, yz) = (xx + u * u, xy + u * v, yy + v * v, xz + u * w, yz + v * w)
  }

  count = F64(points.size)
  (xx, xy, yy) = (count * xx - x * x, count * xy - x * y, count * yy - y * y)
  (xz, yz) = (count * xz - x * z, count * yz - y * z)
  spread = xx * yy - xy * xy
  if spread <= 0.0 { return none }
  (slope_x, slope_y) = ((xz * yy - yz * xy) / spread, (yz * xx - xz * xy) / spread)
  Plane { depth: (z - slope_x * x - slope_y * y) / count, slope_x, slope_y }
}

// A scale may hide most of the countertop, but is clear of the edge. So the countertop is the plane
// that most of the scan's outermost readings are on, to within `distance`.
pub fn countertop_plane(readings: [Point], distance: Size) -> Plane? {
  outermost = ends_of_strips(readings, point => point.x, point => point.y)
    + ends_of_strips(readings, point => point.y, point => point.x)

  // The steps are long enough to reach from one side to another.
  var most = List<Point>()
  for start in 0..outermost.size {
    for step in [5, 11, 19, 27] {
      corners = List.filled_by(3, i => outermost[(start + i * step) % outermost.size])
      near = (Plane.through(corners) else continue).near(outermost, distance)
      if near.size > most.size { most = near }
    }
  }

  plane = try (try Plane.through(most)).refitted(readings, distance)
  off_step(plane, readings, outermost, distance) else plane
}

fn Plane.refitted(self, readings: [Point], distance: Int) -> Plane? {
  var plane = self
  for _ in 0..3 { plane = try Plane.through(plane.near(readings, distance)) }
  plane
}

// A plane may run from the countertop up to the top of a board, and be near both. It then slopes
// otherwise than most small facets of its own readings do. This returns the one of those two
// surfaces that has more of the outermost readings, or none if there's no such step.
fn off_step(plane: Plane, readings: [Point], outermost: [Point], distance: Size) -> Plane? {
  near = plane.near(readings, distance)
  facets = facets_of(near)
  along_x = try Estimate.of(facets.map(facet => facet.slope_x))
  along_y = try Estimate.of(facets.map(facet => facet.slope_y))
  if along_x.allows(plane.slope_x) and along_y.allows(plane.slope_y) { return none }

  // This can't reach both surfaces, even with some noise.
  reach = distance.ceil_div(3)
  parallel = Plane { depth: 0.0, slope_x: along_x.median, slope_y: along_y.median }
  levels = outermost.map(p => Plane { ..parallel, depth: F64(p.z) - parallel.depth_at(p.x, p.y) })
  likeliest = try levels.max_by(level => level.near(outermost, reach).size)
  surface = try likeliest.refitted(readings, reach)

  // A shallow hollow or rounding may sway the facets too, but leaves next to nothing so far off.
  others = near.size - surface.near(near, distance - 1).size
  if others > near.size / 200 { surface } else { none }
}

// The planes of eight facets by eight.
fn facets_of(readings: [Point]) -> List<Plane> {
  var facets = List<Plane>()
  for strip in readings.sorted_by(p => (p.x, p.y, p.z)).chunks(readings.size / 8 + 1) {
    for facet in strip.sorted_by(p => (p.y, p.x, p.z)).chunks(strip.size / 8 + 1) {
      if Plane.through(facet) is some(plane) { facets.push(plane) }
    }
  }

  facets
}

// The median of some numbers, and the variance of that.
data Estimate { median: F64, variance: F64 }

fn Estimate.of(numbers: [F64]) -> Estimate? {
  median = try median_of(numbers)
  deviation = try median_of(numbers.map(number => (number - median).abs()))

  // The factor is the one for bell-shaped noise.
  Estimate { median, variance: 3.5 * deviation * deviation / F64(numbers.size) }
}

fn Estimate.allows(self, number: F64) -> Bool { (number - @median).abs() <= noise_limit(@variance) }

const strip_count = 16

// Cuts the readings into strips by their rays, and returns the two at the ends of each.
inline fn ends_of_strips(
  readings: [Point],
  across: fn(Point) -> i16,
  along: fn(Point) -> i16,
) -> List<Point> {
  // The point itself breaks a tie, so the scan's order doesn't matter.
  sorted = readings.sorted_by(p => (F64(across(p)) / F64(p.z), p.x, p.y, p.z))
  var ends = List<Point>()
  for strip in sorted.chunks(sorted.size / strip_count + 1) {
    if strip.min_by(p => F64(along(p)) / F64(p.z)) is some(end) { ends.push(end) }
    if strip.max_by(p => F64(along(p)) / F64(p.z)) is some(end) { ends.push(end) }
  }

  ends
}
