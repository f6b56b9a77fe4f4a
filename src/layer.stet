// The readings of a level surface, such as the countertop, and what calibration learns from them.

import masks
import cpu/simd512
import ./counter { Distance, Micrometers, Spacing, View }
import ./coverage { are_within, bounds_of, covered_view, spacing_of }
import ./points { Point, lanes }
import ./polygon { Corner }
import ./rays { projected }
import ./slope { Slope }
import ./surface { Surface }

// The depth of a reading.
pub type Depth = Int where 1 <= it <= 32_767

// `hits` has where each reading's ray meets the surface.
pub type Layer { depth: Depth, readings: List<Point>, hits: List<Corner>, bounds: View }
  claim @readings.size == @hits.size and @hits.size > 0 and are_within(@hits, @bounds)
  claim every point in @readings { point.z >= 1 }

// It's none if the readings cover no area.
pub fn Layer.of(take readings: List<Point>, depth: Depth) -> Layer? {
  proved require every point in readings { point.z >= 1 }

  hits = try hits_of(readings, depth)
  bounds = try bounds_of(hits)
  Layer { depth, readings, hits, bounds }
}

pub fn Layer.spacing(self) -> Spacing? { spacing_of(@hits, @bounds) }

pub fn Layer.view(self, spacing: Spacing) -> View? { covered_view(@hits, @bounds, spacing) }

// Whether a point is a reading whose ray meets the surface within its bounds.
pub fn Layer.spans(self, point: Point) -> Bool {
  z = Int(point.z)
  z > 0
    and @bounds.min_x * z <= point.x * @depth <= @bounds.max_x * z
    and @bounds.min_y * z <= point.y * @depth <= @bounds.max_y * z
}

// A layer whose readings have been averaged in squares, to tell its shape from the noise.
pub type Relief {
  layer: Layer,
  surface: Surface,
  pub readonly spacing: Spacing,
  // The standard deviation of a reading.
  pub readonly noise: Micrometers,
}

pub fn Relief.new(take layer: Layer, spacing: Spacing) -> Relief {
  surface = Surface(layer.readings, layer.hits, layer.bounds, spacing, layer.depth)
  noise = surface.noise()
  Relief { layer, surface, spacing, noise }
}

// How much deeper the lowest part is, and the most that shape and noise together put a reading off.
pub data Flatness { hollow: Offset, worst: Offset }

type Offset = Int where 0 <= it < 32_767

pub fn Relief.flatness(self) -> Flatness {
  Flatness { hollow: @surface.deepest_hollow(@layer.depth, @noise), worst: @worst() }
}

pub fn Relief.worst(self) -> Offset {
  var worst: Offset = 0
  for point in @layer.readings { worst = max(worst, (point.z - @layer.depth).abs()) }
  worst
}

pub fn Relief.slope(self) -> Slope? {
  (step_x, step_y) = @surface.steps()
  slopes = (step_x / F64(@spacing), step_y / F64(@spacing))
  Slope.of(slopes, @layer.readings, @noise, @layer.bounds)
}

// The readings that are no further from `depth` than `distance`.
pub fn within(scan: [Point], depth: Distance, distance: Distance) -> List<Point> {
  claim every point in result { point.z >= 1 }

  (nearest, furthest) = depths_within(depth, distance)
  scan.filter(point => (nearest <= point.z) & (point.z <= furthest))
}

pub fn depths_within(depth: Distance, distance: Distance) -> (i16, i16) {
  (i16(max(depth - distance, 1)), i16(min(depth + distance, 32_767)))
}

// Finds the median a bit at a time, by counting the readings that are at least so deep. Of two in
// the middle, it's the deeper.
pub simd fn median_depth(scan: [Point]) -> Depth? {
  simd512.enable()
  var depths = List.filled(scan.size.round_up(lanes), i16(0))
  for i, point in scan { depths[i] = point.z }
  half = max(count_from(depths, 1).ceil_div(2), 1)
  var median: Distance = 0
  for bit in reverse 0..15 {
    trial = median | (1 << bit)
    if count_from(depths, i16(trial)) >= half { median = trial }
  }

  // It's still 0 if there are no readings.
  Depth.of(median)
}

inline fn count_from(depths: [i16], least: i16) -> Int {
  var count = 0
  for chunk in 0..depths.size / lanes {
    row = depths.chunk(chunk, lanes)
    count += masks.bitmask_x32(k => row[k] >= least).count_ones()
  }

  count
}

// Returns where each reading's ray meets the surface, or none if one is beyond a Point's range.
// Noise only moves a reading along its ray, so it doesn't move these.
simd fn hits_of(readings: [Point], depth: Distance) -> List<Corner>? {
  claim if result is some(hits) { hits.size == readings.size }

  simd512.enable()
  var hits = List.filled(readings.size, Corner { x: 0, y: 0 }), all_fit = true
  for i, point in readings {
    (x, y) = (projected(point.x, point.z, depth), projected(point.y, point.z, depth))
    hits[i] = Corner { x: i16.wrap(x), y: i16.wrap(y) }
    all_fit &= (i16.wrap(x) == x) & (i16.wrap(y) == y)
  }

  if all_fit { hits } else { none }
}
