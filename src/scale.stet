// A scale that stands on the countertop, as calibration found it.

import ./cloud { Cloud }
import ./counter { Distance }
import ./layer { Depth }
import ./plan { Plan, slack }
import ./points { Point }
import ./upright { UprightBox }

pub type Scale {
  // How far its plate is above the countertop, and below the sensor.
  pub readonly height: Distance,
  pub readonly depth: Depth,
  // The x and y of the plate's middle.
  pub readonly middle: (i16, i16),
  // A counter is copied for each core, so this is shared.
  plan: Frozen<Plan>,
}

// These two aren't methods, so that the package's callers don't see a Plan.
pub fn scale_with(height: Distance, middle: (i16, i16), take plan: Plan) -> Scale {
  Scale { height, depth: plan.raster.depth, middle, plan: Frozen.of(plan) }
}

pub fn plan_of(scale: Scale) -> Frozen<Plan> { scale.plan }

// Whether the middle of the box is over the plate.
pub fn is_over_plate(box: UprightBox, scale: Scale) -> Bool {
  (x, y) = box.middle() else return false
  inset_at(x, y, scale) > 0
}

// Whether a parcel reaches further onto the plate than a nudge could uncover. A thin carton may
// stand on the countertop there, and strays from its rim may trail out over the plate. So it also
// has to reach that far when each point is moved back up its ray to the top.
pub fn reaches_plate(parcel: Cloud, scale: Scale) -> Bool {
  // A small plate may not have that many cells of a coarse sensor.
  (needed, top) = (min(slack, inset_at(scale.middle.0, scale.middle.1, scale)), Int(parcel.top()))
  if not parcel.any(point => inset_at(point.x, point.y, scale) >= needed) { return false }
  parcel.any(point => {
    point.z > 0
      and i16.of(point.x * top / point.z) is some(x)
      and i16.of(point.y * top / point.z) is some(y)
      and inset_at(x, y, scale) >= needed
  })
}

pub fn inset_at(x: i16, y: i16, scale: Scale) -> u8 {
  raster = scale.plan.raster
  scale.plan.cells[raster.cell_at(Point { x, y, z: i16(raster.depth) })].inset
}
