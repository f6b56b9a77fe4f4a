// Turns a tilted sensor's readings into those of one in the same place that looks straight down.

import cpu/simd512
import ./points { Point, lanes }

// An angle in tenths of a degree.
pub type Tenths = Int where 0 <= it <= 900

pub const most_tilt = 100

// The angle, and what leveling adds to each coordinate. By default there's no tilt.
pub data Tilt { tenths: Tenths = 0, x: Shift = Shift {}, y: Shift = Shift {}, z: Shift = Shift {} }

// So many 65,536ths of a reading's x, y and z. Whole numbers level alike on every processor.
pub data Shift { x: ShiftPart = 0, y: ShiftPart = 0, z: ShiftPart = 0 }

// The sine of the greatest tilt fits in this.
pub type ShiftPart = i16 where -12_000 <= it <= 12_000

// The tilt of a sensor whose depths to the countertop grow by these slopes along x and y. It's none
// if that's over `most_tilt`. It turns about a level axis, so x and y keep their directions.
pub fn Tilt.of(slope_x: F64, slope_y: F64) -> Tilt? {
  tenths = tenths_of(slope_x, slope_y)
  if tenths > most_tilt { return none }

  // This is straight down, as the sensor sees it.
  z = 1.0 / (1.0 + slope_x * slope_x + slope_y * slope_y).sqrt()
  (x, y) = (-slope_x * z, -slope_y * z)
  Tilt {
    tenths,
    x: try Shift.of(-x * x / (1.0 + z), -x * y / (1.0 + z), -x),
    y: try Shift.of(-x * y / (1.0 + z), -y * y / (1.0 + z), -y),
    z: try Shift.of(x, y, z - 1.0),
  }
}

// The same, but slopes that are too steep give `most_tilt`, in their direction.
internal fn Tilt.nearest_to(slope_x: F64, slope_y: F64) -> Tilt? {
  steepest = (F64(most_tilt) / 10.0).to_radians().tan()
  share = steepest / max(slope_x.hypot(slope_y), steepest)
  Tilt.of(share * slope_x, share * slope_y)
}

pub fn tenths_of(slope_x: F64, slope_y: F64) -> Tenths {
  (10.0 * slope_x.hypot(slope_y).atan().to_degrees()).round().to_int_clamped(0, 900)
}

fn Shift.of(x: F64, y: F64, z: F64) -> Shift? {
  Shift { x: try part_of(x), y: try part_of(y), z: try part_of(z) }
}

fn part_of(share: F64) -> ShiftPart? { i16(try (65_536.0 * share).round().to_int(-12_000, 12_000)) }

pub fn Tilt.degrees(self) -> F64 { F64(@tenths) / 10.0 }

// Whether leveling leaves every point as it is.
pub fn Tilt.is_level(self) -> Bool { @x == Shift {} and @y == Shift {} and @z == Shift {} }

// A lost reading stays as it is. One that lands beyond a Point's range stops at the end of that,
// where it's still outside the view or below the countertop.
pub inline fn Tilt.leveled(self, point: Point) -> Point {
  is_reading = point.z > 0
  Point {
    x: if is_reading { @x.added_to(point.x, point) } else { point.x },
    y: if is_reading { @y.added_to(point.y, point) } else { point.y },
    z: if is_reading { @z.added_to(point.z, point) } else { point.z },
  }
}

inline fn Shift.added_to(self, coordinate: i16, point: Point) -> i16 {
  shift = i32(@x) * point.x + i32(@y) * point.y + i32(@z) * point.z
  coordinate.saturating_add(i16((shift + 32_768) >> 16))
}

pub spec fn leveled_scan(scan: [Point], tilt: Tilt) -> [Point] {
  scan.map(point => tilt.leveled(point))
}

// Writes the leveled points over the start of `out`.
internal simd fn Tilt.level(self, points: [Point], edit out: [Point]) {
  require points.size <= out.size
  claim out[..points.size] == leveled_scan(points, self)

  simd512.enable()
  for chunk in 0..points.size / lanes {
    edit row = out[chunk * lanes..chunk * lanes + lanes]
    @level_row(points.chunk(chunk, lanes), edit row)
  }

  for i in points.size / lanes * lanes..points.size { out[i] = @leveled(points[i]) }
}

// A vector for each coordinate takes a third less time than a plain loop.
inline fn Tilt.level_row(self, points: [Point], edit out: [Point]) {
  require points.size == lanes and out.size == lanes
  claim every k in 0..lanes { out[k] == @leveled(points[k]) }

  var xs = [i16(0); lanes], ys = [i16(0); lanes], zs = [i16(0); lanes]
  for k in 0..lanes {
    (xs[k], ys[k], zs[k]) = (points[k].x, points[k].y, points[k].z)
  }

  for k in 0..lanes {
    point = @leveled(Point { x: xs[k], y: ys[k], z: zs[k] })
    (xs[k], ys[k], zs[k]) = (point.x, point.y, point.z)
  }

  for k in 0..lanes { out[k] = Point { x: xs[k], y: ys[k], z: zs[k] } }
}

// Turns a leveled point back into the sensor's own numbers, to within a millimeter on each axis.
pub fn Tilt.unleveled(self, point: Point) -> Point {
  // Each round takes the last guess's shift off, and leaves under a fifth of its error.
  var x = F64(point.x), y = F64(point.y), z = F64(point.z)
  for _ in 0..10 {
    (x, y, z) =
      (F64(point.x) - @x.at(x, y, z), F64(point.y) - @y.at(x, y, z), F64(point.z) - @z.at(x, y, z))
  }

  Point { x: nearest(x), y: nearest(y), z: nearest(z) }
}

fn Shift.at(self, x: F64, y: F64, z: F64) -> F64 {
  (F64(@x) * x + F64(@y) * y + F64(@z) * z) / 65_536.0
}

// The reading was in a Point's range, so stopping at the end of that only comes closer.
fn nearest(coordinate: F64) -> i16 { i16(coordinate.round().to_int_clamped(-32_768, 32_767)) }
