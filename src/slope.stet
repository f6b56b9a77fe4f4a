// The slope of the countertop or the plate. Heights are taken from one depth, so a thin parcel that
// lies on a slope may dip under the clearance, and lose its low end.

import cpu/simd512
import ./cloud { Cloud }
import ./counter { Counter, Micrometers, View }
import ./points { Point }

// How much deeper it is for each millimeter of x and of y.
pub data Slope { x: SlopePart, y: SlopePart }

// So many ten-thousandths of a millimeter, up to a slope that no parcel would stay on.
pub type SlopePart = i16 where -millimeter <= it <= millimeter

const millimeter = 10_000

// The slope that was fitted to these readings, or none if they may just as well be level.
internal fn Slope.of(
  slopes: (F64, F64),
  readings: [Point],
  noise: Micrometers,
  view: View,
) -> Slope? {
  slope = Slope { x: part_of(slopes.0), y: part_of(slopes.1) }
  if slope.fall_across(view) <= millimeter / 2 { return none }

  // Noise alone gives so much of a slope about once in 3,000 times.
  drops = readings.map(point => F64(slope.drop_at(point.x, point.y)) / F64(millimeter))
  mean = drops.sum() / F64(drops.size)
  if drops.sum(drop => (drop - mean).powi(2)).sqrt() <= 4.0 * F64(noise) / 1000.0 { return none }
  slope
}

fn part_of(slope: F64) -> SlopePart {
  i16((F64(millimeter) * slope).round().to_int_clamped(-millimeter, millimeter))
}

fn Slope.fall_across(self, view: View) -> Int {
  @x.abs() * (Int(view.max_x) - view.min_x) + @y.abs() * (Int(view.max_y) - view.min_y)
}

inline fn Slope.drop_at(self, x: i16, y: i16) -> i32 { i32(@x) * x + i32(@y) * y }

// How much more than the clearance a parcel needs at its low end, for rounding and for a slope
// that's a little off.
const spare = 2

// Whether most of the parcel's points would come that close to the clearance, if they slid down the
// slope to its lowest end. A wall, a lump or a speck has too few points to decide that.
pub simd fn is_too_thin(parcel: Cloud, counter: Counter) -> Bool {
  claim if result { counter.slope is not none }

  simd512.enable()
  slope = counter.slope else return false
  lowest = parcel.outline.max_by(corner => slope.drop_at(corner.x, corner.y)) else return false
  limit =
    i32(counter.base() - counter.clearance - spare) * millimeter - slope.drop_at(lowest.x, lowest.y)
  highest = parcel.outline.min_by(corner => slope.drop_at(corner.x, corner.y)) else return false
  parcel.most_where(
    bounds => i32(bounds.high.z) * millimeter - slope.drop_at(highest.x, highest.y) >= limit,
    point => i32(point.z) * millimeter - slope.drop_at(point.x, point.y) >= limit,
  )
}
