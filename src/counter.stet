// The shop's counter as its sensor sees it: where the countertop is, and where the scan ends.

import masks
import ./points { Cloud, Point }

// The points that are sorted into countertop and parcel at once.
const lanes = 16

// A distance in millimeters, no longer than a Point can express.
pub type Distance = Int where 0 <= it <= 32_767

// The rectangle of countertop that the sensor sees, in a Point's x and y.
pub data View { min_x: i16, max_x: i16, min_y: i16, max_y: i16 }
  where min_x < max_x and min_y < max_y

pub const default_clearance = 5

pub data Counter {
  // How far the countertop is below the sensor.
  depth: Distance,
  view: View,
  // A point that's no higher than this is part of the countertop.
  clearance: Distance = default_clearance,
  // A point that's this close to the side of the view touches the scan's edge.
  edge_band: Distance,
  // A point is a speck unless it has `speck_neighbors` others within `speck_reach` on all three
  // axes.
  speck_reach: Distance,
  speck_neighbors: u8 = 3,
  // How far the true length and width, and the true height, may be from the measured ones. A class
  // has to fit even so.
  side_margin: Distance,
  height_margin: Distance = 2,
}

// The millimeters between neighboring readings on the countertop, rounded up. The limit keeps the
// settings that follow from it within a Distance.
pub type Spacing = Int where 1 <= it <= 10_000

// Returns the settings that suit a sensor with this spacing.
pub fn Counter.new(depth: Distance, view: View, spacing: Spacing) -> Counter {
  Counter {
    depth,
    view,
    // This holds the outermost readings, even if they're noisy.
    edge_band: 2 * spacing,
    // The end of a rod that's one reading wide still finds its three neighbors.
    speck_reach: 3 * spacing,
    // Each end of a side may fall just short of the next reading, and is rounded by half a
    // millimeter.
    side_margin: 2 * spacing + 1,
  }
}

// Returns the points that stand above the countertop, in their order. A depth of 0 or less is how a
// sensor says that it got no reading, so those are left out too.
pub simd fn raised_points(scan: [Point], counter: Counter) -> Cloud {
  claim every z in result.zs { z <= counter.depth }

  countertop = i16(counter.depth - counter.clearance)
  var xs = List.filled(scan.size, i16(0))
  var ys = List.filled(scan.size, i16(0))
  var zs = List.filled(scan.size, i16(0))
  var size = 0, at = 0
  while at + lanes <= scan.size {
    block = scan[at..at + lanes]
    at += lanes

    // Most blocks are all countertop or all parcel.
    var raised = masks.bitmask_x16(k => (0 < block[k].z) & (block[k].z < countertop))
    if raised == 0xffff {
      for k in 0..lanes {
        (xs[size + k], ys[size + k], zs[size + k]) = (block[k].x, block[k].y, block[k].z)
      }

      size += lanes
      continue
    }

    while raised != 0 {
      point = block[raised.trailing_zeros()]
      (xs[size], ys[size], zs[size]) = (point.x, point.y, point.z)
      size += 1
      raised &= raised - 1
    }
  }

  for point in scan[at..] {
    if 0 < point.z < countertop {
      (xs[size], ys[size], zs[size]) = (point.x, point.y, point.z)
      size += 1
    }
  }

  xs.truncate(size)
  ys.truncate(size)
  zs.truncate(size)
  Cloud { xs, ys, zs }
}

// The sensor sees a pyramid with the view as its base, so a tall parcel leaves the scan sooner than
// a flat one. At a depth of z, a side that's at `min_x` on the countertop is at
// `min_x * z / depth`.
pub spec fn is_clear_of_edge(point: Point, counter: Counter) -> Bool {
  (point.x - counter.edge_band) * counter.depth > Int(counter.view.min_x) * point.z
    and (point.x + counter.edge_band) * counter.depth < Int(counter.view.max_x) * point.z
    and (point.y - counter.edge_band) * counter.depth > Int(counter.view.min_y) * point.z
    and (point.y + counter.edge_band) * counter.depth < Int(counter.view.max_y) * point.z
}

pub simd fn touches_edge(cloud: Cloud, counter: Counter) -> Bool {
  claim result == any i in 0..cloud.size() { not is_clear_of_edge(cloud.at(i), counter) }

  band = i32(counter.edge_band)
  depth = i32(counter.depth)
  view = counter.view
  var is_clear = true
  for i in 0..cloud.size() {
    (x, y, z) = (i32(cloud.xs[i]), i32(cloud.ys[i]), i32(cloud.zs[i]))
    is_clear &= ((x - band) * depth > view.min_x * z) & ((x + band) * depth < view.max_x * z)
    is_clear &= ((y - band) * depth > view.min_y * z) & ((y + band) * depth < view.max_y * z)
  }

  not is_clear
}
