// Works out a counter's settings from a scan with nothing on it.

import masks
import cpu/simd512
import ./counter { Border, Counter, Distance, Sieve, sieve_for }
import ./coverage { bounds_of, covered_view, spacing_of }
import ./points { Point, lanes }
import ./polygon { Corner }
import ./sighting { Sighting }
import ./specks { retained, sift }
import ./surface { Surface }

pub type CalibrationError = too_few_readings | not_empty_and_level

CalibrationError is Shown {
  fn text(self) -> Text {
    match self {
      :too_few_readings => "the scan has too few readings to show a countertop"
      :not_empty_and_level => "the scan shows more than an empty, level countertop"
    }
  }
}

pub fn counter_from(empty_scan: [Point], clearance: Distance) -> Counter fails CalibrationError {
  // The median isn't moved by specks.
  depth = median_depth(empty_scan) else fail :too_few_readings
  (nearest, furthest) = (i16(max(depth - clearance, 1)), i16(min(depth + clearance, 32_767)))
  countertop = empty_scan.filter(point => (nearest <= point.z) & (point.z <= furthest))
  places = places_of(countertop, depth) else fail :too_few_readings
  bounds = bounds_of(places) else fail :too_few_readings
  spacing = spacing_of(places, bounds) else fail :too_few_readings
  view = covered_view(places, bounds, spacing) else fail :too_few_readings
  counter = Counter { ..Counter(depth, view, spacing), clearance }

  // A second surface is refused even if it's lower, since the first may then be a large parcel's
  // lid, and every height would come out too small.
  others = empty_scan.filter(point => (point.z > 0) & ((point.z < nearest) | (point.z > furthest)))
  left = retained(others, Sieve { ..sieve_for(counter), deepest: i16.max_value() })
  if left.size() > 0 { fail :not_empty_and_level }

  var sighting: Sighting? = Sighting(counter)
  _ = sift(empty_scan, counter.tilt, sieve_for(counter), edit sighting)
  levels = sighting?.levels() else fail :too_few_readings
  surface = Surface(countertop, places, bounds, spacing, depth)
  noise = surface.noise()

  // A height is taken from `depth`, so a parcel reads low by as much as the countertop under it is
  // deeper. Noise only raises its top. That and the countertop are each rounded by half a
  // millimeter.
  Counter {
    ..counter,
    height_margin: max(counter.height_margin, surface.deepest_hollow(depth, noise) + 1),
    noise_margin: height_error(countertop, depth),
    border: Border { longest_gap: 10 * spacing, levels, noise },
  }
}

// The depth of a reading.
type Depth = Int where 1 <= it <= 32_767

// Slope and noise together can put a height off by as much as they do the countertop's own
// readings, and rounding adds a millimeter.
fn height_error(countertop: [Point], depth: Depth) -> Distance {
  proved require every point in countertop { point.z >= 1 }

  var error: Distance = 0
  for point in countertop { error = max(error, (point.z - depth).abs() + 1) }

  error
}

// Finds the median a bit at a time, by counting the readings that are at least so deep. Of two in
// the middle, it's the deeper.
simd fn median_depth(scan: [Point]) -> Depth? {
  simd512.enable()
  var depths = List.filled(scan.size.round_up(lanes), i16(0))
  for i, point in scan { depths[i] = point.z }
  half = max(count_from(depths, 1).ceil_div(2), 1)
  var median: Distance = 0
  for bit in reverse 0..15 {
    trial = median | (1 << bit)
    if count_from(depths, i16(trial)) >= half { median = trial }
  }

  // It's still 0 if there are no readings.
  Depth.of(median)
}

inline fn count_from(depths: [i16], least: i16) -> Int {
  var count = 0
  for chunk in 0..depths.size / lanes {
    row = depths.chunk(chunk, lanes)
    count += masks.bitmask_x32(k => row[k] >= least).count_ones()
  }

  count
}

// Returns where each reading's ray meets the countertop, or none if one is beyond a Point's range.
simd fn places_of(readings: [Point], depth: Distance) -> List<Corner>? {
  claim if result is some(places) { places.size == readings.size }

  simd512.enable()
  var places = List.filled(readings.size, Corner { x: 0, y: 0 }), all_fit = true
  for i, point in readings {
    (x, y) = (at_depth(point.x, point.z, depth), at_depth(point.y, point.z, depth))
    places[i] = Corner { x: i16.wrap(x), y: i16.wrap(y) }
    all_fit &= (i16.wrap(x) == x) & (i16.wrap(y) == y)
  }

  if all_fit { places } else { none }
}

// Noise moves a reading along its ray, so each is moved back to the countertop's depth. Vectors can
// only divide floats, which give the exact whole part for numbers this small. Only a z of 0 is
// clamped, and that's no reading.
inline fn at_depth(coordinate: i16, z: i16, depth: Distance) -> i32 {
  i32((F64(coordinate) * F64(depth) / F64(z)).to_int_clamped(-(1 << 30), 1 << 30))
}
