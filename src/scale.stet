// A scale that stands on the countertop, as calibration found it.

import ./counter { Distance, Micrometers, View }
import ./layer { Depth }
import ./points { Point }
import ./raster { Raster }
import ./upright { UprightBox }

pub type Scale {
  // How far its plate is above the countertop, and below the sensor.
  pub readonly height: Distance,
  pub readonly depth: Depth,
  // The x and y of the plate's middle.
  pub readonly middle: (i16, i16),
  // The standard deviation of a reading of the plate.
  internal noise: Micrometers,
  // The plate is within this, at its own depth.
  internal bounds: View,
  internal raster: Raster,
  internal cells: List<Cell>,
  // How many cells have an inset of 1.
  internal rim: Size,
} where cells.size == raster.size()

internal fn Scale.new(
  height: Distance,
  middle: (i16, i16),
  noise: Micrometers,
  bounds: View,
  raster: Raster,
  take cells: List<Cell>,
) -> Scale {
  require cells.size == raster.size()

  rim = cells.count(cell => cell.inset == 1)
  Scale { height, depth: raster.depth, middle, noise, bounds, raster, cells, rim }
}

internal data Cell {
  // How many cells in from the plate's rim it is, counting itself, up to `slack + 1`. It's 0 off
  // the plate.
  inset: u8,
  // If it's always plate, this is how deep that may read on average, in micrometers. If not, it's
  // minus the least depth of the scale's lower parts within `slack` cells, in millimeters. One
  // number has both so that a vector can fetch them at once.
  depth: i32,
}

// How many cells a rim may seem to shift by: two for a nudge of up to the edge band, one for where
// the readings happen to fall, and one for a stray.
pub const slack = 4

// Whether it's plate however the scale is nudged.
internal inline fn Cell.is_always_plate(self) -> Bool { @inset > slack }

// Whether the middle of the box is over the plate. The box also has to reach further onto the plate
// than a nudge could uncover, or a thin carton could stand on the countertop there.
pub fn Scale.is_under(self, box: UprightBox) -> Bool {
  (x, y) = box.middle() else return false
  inset = Int(@cells[@raster.cell_at(Point { x, y, z: i16(@depth) })].inset)
  inset > 0 and 2 * (inset - slack) * @raster.side + box.width >= 0
}
