// A scale that stands on the countertop, as calibration found it.

import ./cloud { Cloud }
import ./counter { Distance, Micrometers, View, micrometers }
import ./layer { Depth }
import ./points { Point }
import ./raster { Address, Raster }
import ./upright { UprightBox }

pub type Scale {
  // How far its plate is above the countertop, and below the sensor.
  pub readonly height: Distance,
  pub readonly depth: Depth,
  // The x and y of the plate's middle.
  pub readonly middle: (i16, i16),
  // A counter is copied for each core, so this is shared.
  plan: Frozen<Plan>,
}

// These two aren't methods, so that the package's callers don't see a Plan.
pub fn scale_with(height: Distance, middle: (i16, i16), take plan: Plan) -> Scale {
  Scale { height, depth: plan.raster.depth, middle, plan: Frozen.of(plan) }
}

pub fn plan_of(scale: Scale) -> Frozen<Plan> { scale.plan }

// What the sensor sees of the scale, cell by cell.
pub data Plan {
  raster: Raster,
  cells: List<Cell>,
  // The cells that have an inset of 1.
  rim: List<Size>,
  // The columns and rows of a ring of cells inside the rim. Each has readings of the plate in it or
  // next to it, however the scale is nudged.
  ring: List<Address>,
  // The plate is within this, at its own depth.
  bounds: View,
  // The standard deviation of a reading of the plate.
  noise: Micrometers,
}
  where cells.size == raster.size()
    and rim.all(cell => cell < raster.size())
    and ring.all(address => raster.has(address))

pub data Cell {
  // How many cells in from the plate's rim it is, counting itself. It's 0 off the plate, and stops
  // at `slack + 1`, where there's always plate however the scale is nudged.
  inset: u8,
  expected: Expected,
}

// What a cell should show: either the plate, or nothing higher than the scale's lower parts. It's
// one number and not a variant, so that a vector can fetch it. Its sign says which.
pub type Expected { pub readonly packed: i32 }

// There's always plate here, and it may read this deep on average.
pub fn Expected.plate(depth: F64) -> Expected { Expected { packed: i32(micrometers(depth)) } }

// A lower part of the scale may show here, no nearer to the sensor than `top`.
pub fn Expected.lower_part(top: i16) -> Expected { Expected { packed: -i32(top) } }

pub inline fn Expected.is_plate(self) -> Bool { @packed > 0 }

// How many micrometers deeper a reading is than the plate. It means nothing for a lower part.
pub inline fn Expected.drop_from_plate(self, z: i16) -> i32 { 1000 * i32(z) -% @packed }

// Whether a lower part is expected, and it's more than `clearance` below a reading.
pub inline fn Expected.is_part_below(self, z: i16, clearance: i32) -> Bool {
  -(i32(z) + clearance) > @packed
}

// How many cells a rim may seem to shift by: two for a nudge of up to the edge band, one for where
// the readings happen to fall, and one for a stray.
pub const slack = 4

// Whether the middle of the box is over the plate.
pub fn is_over_plate(box: UprightBox, scale: Scale) -> Bool {
  (x, y) = box.middle() else return false
  inset_at(x, y, scale) > 0
}

// Whether a parcel reaches further onto the plate than a nudge could uncover. A thin carton may
// stand on the countertop there, and strays from its rim may trail out over the plate. So it also
// has to reach that far when each point is moved back up its ray to the top.
pub fn reaches_plate(parcel: Cloud, scale: Scale) -> Bool {
  // A small plate may not have that many cells of a coarse sensor.
  (needed, top) = (min(slack, inset_at(scale.middle.0, scale.middle.1, scale)), Int(parcel.top()))
  if not parcel.any(point => inset_at(point.x, point.y, scale) >= needed) { return false }
  parcel.any(point => {
    point.z > 0
      and i16.of(point.x * top / point.z) is some(x)
      and i16.of(point.y * top / point.z) is some(y)
      and inset_at(x, y, scale) >= needed
  })
}

pub fn inset_at(x: i16, y: i16, scale: Scale) -> u8 {
  raster = scale.plan.raster
  scale.plan.cells[raster.cell_at(Point { x, y, z: i16(raster.depth) })].inset
}
