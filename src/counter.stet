// The shop's counter as its sensor sees it: where the countertop is, and where the scan ends.

import cpu/simd512
import ./batches { Bounds }
import ./cloud { Cloud }
import ./marked { MarkedPlace, is_marked }
import ./points { Point }
import ./scale { Scale }
import ./slope { Slope }
import ./tilt { Tilt }

// A distance in millimeters, no longer than a Point can express.
pub type Distance = Int where 0 <= it <= 32_767

// A rectangle of countertop that the sensor sees all of, in a Point's x and y.
pub data View { min_x: i16, max_x: i16, min_y: i16, max_y: i16 }
  where min_x < max_x and min_y < max_y

pub const default_clearance = 5
pub const default_neighbors = 3

pub data Counter {
  // How far the countertop is below the sensor.
  depth: Distance,
  view: View,
  // A point that's no higher than this is part of the countertop.
  clearance: Distance = default_clearance,
  // A point that's this close to the side of the view touches the scan's edge. It's the same for
  // the marked place.
  edge_band: Distance,
  // A point is a speck unless it has `speck_neighbors` others within `speck_reach` on all three
  // axes.
  speck_reach: Distance,
  speck_neighbors: u8 = default_neighbors,
  // How far the true length and width, and the true height, may be from the measured ones. A class
  // has to fit even so.
  side_margin: Distance,
  height_margin: Distance = 2,
  // How much too high noise may make a parcel read, slope included. Against a minimum, this takes
  // the place of `height_margin` if it's larger.
  noise_margin: Distance = 0,
  // If there is one, a scan is measured only if it shows the countertop along the view's sides.
  border: Border? = none,
  // Each scan is leveled by this first. The other settings are in leveled millimeters.
  tilt: Tilt = Tilt {},
  // If there is one, heights, the clearance and the height margins are from its plate.
  scale: Scale? = none,
  // If there is one, no reading in it is retained.
  marked_place: MarkedPlace? = none,
  // If what a parcel stands on has one, a parcel that's too thin to be seen whole is refused.
  slope: Slope? = none,
}

// The depth of what a parcel stands on: the scale's plate, or else the countertop.
pub fn Counter.base(self) -> Distance {
  if @scale is some(scale) { scale.depth } else { @depth }
}

// What a scan has to show of the countertop along the four sides of the view.
pub data Border {
  // The longest stretch of a side that may have none.
  longest_gap: Size,
  // Where calibration found it, along the sides at `min_x`, `max_x`, `min_y` and `max_y`.
  levels: [Level; 4],
  // The standard deviation of a reading's depth.
  noise: Micrometers,
  // Whether readings count even if they're further than the edge band beyond the view.
  looks_beyond: Bool = true,
}

// Whether a point's x and y are in the view, or no further than the edge band beyond it.
pub inline fn is_near_view(point: Point, counter: Counter) -> Bool {
  (view, band) = (counter.view, i16(counter.edge_band))
  (view.min_x.saturating_sub(band) <= point.x)
    & (point.x <= view.max_x.saturating_add(band))
    & (view.min_y.saturating_sub(band) <= point.y)
    & (point.y <= view.max_y.saturating_add(band))
}

// The average depth of some readings.
pub data Level { depth: Micrometers, readings: Size } where readings > 0

pub type Micrometers = Size

// Rounds a length that's no longer than a Point can express.
pub fn micrometers(millimeters: F64) -> Micrometers {
  claim result <= 32_767_000

  (1000.0 * millimeters).round().to_int_clamped(0, 32_767_000)
}

// The millimeters between neighboring readings on the countertop, rounded up. If rows and columns
// differ, it's the greater. The limit keeps the settings that follow from it within a Distance.
pub type Spacing = Int where 1 <= it <= 10_000

// Returns the settings that suit a sensor with this spacing.
pub fn Counter.new(depth: Distance, view: View, spacing: Spacing) -> Counter {
  Counter {
    depth,
    view,
    // This holds the outermost readings, even if they're noisy.
    edge_band: 2 * spacing,
    speck_reach: speck_reach_for(spacing),
    // Each end of a side may fall just short of the next reading, and is rounded by half a
    // millimeter.
    side_margin: 2 * spacing + 1,
  }
}

// The end of a rod that's one reading wide still finds its three neighbors.
pub fn speck_reach_for(spacing: Spacing) -> Distance { 3 * spacing }

// A point is raised if its depth is from 1 to `deepest`, and it's outside the marked place. It's
// kept if it has `neighbors` other such points within `reach` millimeters on all three axes. A
// depth of 0 or less means no reading.
pub data Sieve {
  deepest: Distance,
  reach: Distance,
  neighbors: u8,
  marked_place: MarkedPlace? = none,
}

pub spec fn is_raised_for(point: Point, sieve: Sieve) -> Bool {
  1 <= point.z <= sieve.deepest and not is_marked(point, sieve.marked_place)
}

pub spec fn raised_in(scan: [Point], sieve: Sieve) -> [Point] {
  scan.filter(point => is_raised_for(point, sieve))
}

// Whether `other` is a reading that's within reach of the point, on all three axes.
pub spec fn is_neighbor(point: Point, other: Point, reach: Int) -> Bool {
  other.z > 0
    and -reach <= other.x - point.x <= reach
    and -reach <= other.y - point.y <= reach
    and -reach <= other.z - point.z <= reach
}

// If the point is one of the others, this counts it too.
pub spec fn neighbor_count(point: Point, others: [Point], reach: Int) -> Int {
  others.count(other => is_neighbor(point, other, reach))
}

// Whether one of the raised points has enough others near it not to be a speck.
pub spec fn has_company(point: Point, raised: [Point], sieve: Sieve) -> Bool {
  neighbor_count(point, raised, sieve.reach) > sieve.neighbors
}

// The points of a scan that pass the sieve.
pub spec fn sifted(scan: [Point], sieve: Sieve) -> [Point] {
  raised = raised_in(scan, sieve)
  raised.filter(point => has_company(point, raised, sieve))
}

// Keeps the points that stand above the countertop or the plate, outside the marked place, and
// aren't specks.
pub fn sieve_for(counter: Counter) -> Sieve {
  Sieve {
    deepest: max(counter.base() - counter.clearance - 1, 0),
    reach: counter.speck_reach,
    neighbors: counter.speck_neighbors,
    marked_place: counter.marked_place,
  }
}

// The sensor sees a pyramid with the view as its base, so a tall parcel leaves the scan sooner than
// a flat one. At a depth of z, a side that's at `min_x` on the countertop is at
// `min_x * z / depth`.
pub spec fn is_clear_of_edge(point: Point, counter: Counter) -> Bool {
  (point.x - counter.edge_band) * counter.depth > Int(counter.view.min_x) * point.z
    and (point.x + counter.edge_band) * counter.depth < Int(counter.view.max_x) * point.z
    and (point.y - counter.edge_band) * counter.depth > Int(counter.view.min_y) * point.z
    and (point.y + counter.edge_band) * counter.depth < Int(counter.view.max_y) * point.z
}

pub simd fn touches_edge(cloud: Cloud, counter: Counter) -> Bool {
  claim result == any point in cloud.kept() { not is_clear_of_edge(point, counter) }

  simd512.enable()
  cloud.any_where(
    bounds => not is_all_clear(bounds, counter),
    point => not is_clear(point, counter),
  )
}

// At one depth, the clear part of the view is a rectangle, so two opposite corners decide.
inline fn is_all_clear(bounds: Bounds, counter: Counter) -> Bool {
  claim every point: Point {
    if result and bounds.hold(point) { is_clear_of_edge(point, counter) }
  }

  (low, high) = (bounds.low, bounds.high)
  is_clear(low, counter)
    and is_clear(high, counter)
    and is_clear(Point { ..low, z: high.z }, counter)
    and is_clear(Point { ..high, z: low.z }, counter)
}

inline fn is_clear(point: Point, counter: Counter) -> Bool {
  claim result == is_clear_of_edge(point, counter)

  (band, depth, view) = (i32(counter.edge_band), i32(counter.depth), counter.view)
  (x, y, z) = (i32(point.x), i32(point.y), i32(point.z))
  ((x - band) * depth > view.min_x * z)
    & ((x + band) * depth < view.max_x * z)
    & ((y - band) * depth > view.min_y * z)
    & ((y + band) * depth < view.max_y * z)
}

// Whether a point is in the marked place, or no more than `distance` from it along x and y.
pub spec fn is_by_marked_place(point: Point, counter: Counter, distance: Int) -> Bool {
  counter.marked_place is some(place)
    and place.min_x - distance <= point.x <= place.max_x + distance
    and place.min_y - distance <= point.y <= place.max_y + distance
}

// The place is a hole in the scan, so a parcel that comes up to it may go on unseen.
pub simd fn touches_place(cloud: Cloud, counter: Counter) -> Bool {
  claim result
    == any point in cloud.kept() { is_by_marked_place(point, counter, counter.edge_band) }

  simd512.enable()
  banded = (counter.marked_place else return false).widened(counter.edge_band)
  cloud.any_where(bounds => banded.meets(bounds), point => banded.has(point))
}
