// Works out a counter's settings from a scan with nothing on it.

import masks
import cpu/simd512
import ./counter { Counter, Distance, Sieve, Spacing, View, sieve_for }
import ./points { Point, lanes }
import ./specks { retained }

pub type CalibrationError = too_few_readings | not_empty_and_level

CalibrationError is Shown {
  fn text(self) -> Text {
    match self {
      :too_few_readings => "the scan has too few readings to show a countertop"
      :not_empty_and_level => "the scan shows more than an empty, level countertop"
    }
  }
}

pub fn counter_from(empty_scan: [Point], clearance: Distance) -> Counter fails CalibrationError {
  // The median isn't moved by specks.
  depth = median_depth(empty_scan) else fail :too_few_readings
  (nearest, furthest) = (i16(max(depth - clearance, 1)), i16(min(depth + clearance, 32_767)))
  (view, readings) = view_of(empty_scan, depth, nearest, furthest) else fail :too_few_readings
  area = (Int(view.max_x) - view.min_x) * (Int(view.max_y) - view.min_y)
  spacing = spacing_of(area, readings) else fail :too_few_readings
  counter = Counter { ..Counter(depth, view, spacing), clearance }

  // A second surface is refused even if it's lower, since the first may then be a large parcel's
  // lid, and every height would come out too small.
  others = empty_scan.filter(point => (point.z > 0) & ((point.z < nearest) | (point.z > furthest)))
  left = retained(others, Sieve { ..sieve_for(counter), deepest: i16.max_value() })
  if left.size() > 0 { fail :not_empty_and_level }
  counter
}

// Finds the median a bit at a time, by counting the readings that are at least so deep. Of two in
// the middle, it's the deeper.
simd fn median_depth(scan: [Point]) -> Distance? {
  simd512.enable()
  var depths = List.filled(scan.size.round_up(lanes), i16(0))
  for i, point in scan { depths[i] = point.z }
  readings = count_from(depths, 1)
  if readings == 0 { return none }

  var median: Distance = 0
  for bit in reverse 0..15 {
    trial = median | (1 << bit)
    if count_from(depths, i16(trial)) >= readings - readings / 2 { median = trial }
  }

  median
}

inline fn count_from(depths: [i16], least: i16) -> Int {
  var count = 0
  for chunk in 0..depths.size / lanes {
    row = depths.chunk(chunk, lanes)
    count += masks.bitmask_x32(k => row[k] >= least).count_ones()
  }

  count
}

// Returns the view that the readings from `nearest` to `furthest` cover, and how many they are.
simd fn view_of(scan: [Point], depth: Distance, nearest: i16, furthest: i16) -> (View, Int)? {
  claim if result is some((_, readings)) { readings >= 1 }

  simd512.enable()
  var min_x = i32.max_value(), max_x = i32.min_value(), readings = 0
  var min_y = i32.max_value(), max_y = i32.min_value()
  for point in scan {
    is_countertop = (nearest <= point.z) & (point.z <= furthest)
    (x, y) = (at_depth(point.x, point.z, depth), at_depth(point.y, point.z, depth))
    min_x = min(min_x, if is_countertop { x } else { i32.max_value() })
    max_x = max(max_x, if is_countertop { x } else { i32.min_value() })
    min_y = min(min_y, if is_countertop { y } else { i32.max_value() })
    max_y = max(max_y, if is_countertop { y } else { i32.min_value() })
    readings += Int(is_countertop)
  }

  if min_x >= max_x or min_y >= max_y { return none }
  view = View {
    min_x: try i16.of(min_x),
    max_x: try i16.of(max_x),
    min_y: try i16.of(min_y),
    max_y: try i16.of(max_y),
  }

  (view, readings)
}

// Noise moves a reading along its ray, so each is moved back to the countertop's depth. Vectors can
// only divide floats, which give the exact whole part for numbers this small. Only a z of 0 is
// clamped, and that's no reading.
inline fn at_depth(coordinate: i16, z: i16, depth: Distance) -> i32 {
  i32((F64(coordinate) * F64(depth) / F64(z)).to_int_clamped(-(1 << 30), 1 << 30))
}

// The side of the square that each reading has to itself.
fn spacing_of(area: Int, readings: Int) -> Spacing? {
  require area >= 1 and readings >= 1

  Spacing.of((area.ceil_div(readings) - 1).isqrt() + 1)
}
