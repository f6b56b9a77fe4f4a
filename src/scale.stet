// A scale that stands on the countertop, as calibration found it.

import ./counter { Distance }
import ./layer { Depth }

pub data Scale {
  // How far its plate is above the countertop, and below the sensor.
  height: Distance,
  depth: Depth,
  // The x and y of the plate's middle.
  middle: (i16, i16),
}
