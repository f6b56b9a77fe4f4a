// Finds how a sensor hangs over the countertop, from its raw readings.

import ./calibration { CalibrationError }
import ./counter { Distance }
import ./layer { Depth, median_depth }
import ./marked { MarkedPlace }
import ./plane { Plane, countertop_plane }
import ./points { Point }
import ./tilt { Tilt, tenths_of }

// The sensor's tilt, the countertop as the sensor sees it, and its depth once it's leveled.
pub data Mounting { tilt: Tilt, raw_countertop: Plane, depth: Depth }

pub fn find_mounting(raw: [Point], clearance: Distance, marked_place: MarkedPlace?) -> Mounting
    fails CalibrationError {
  // A reading may be rounded by a millimeter beyond the clearance.
  reach = clearance + 1
  raw_unmarked = roughly_outside(marked_place, raw, reach)
  raw_countertop = countertop_plane(raw_unmarked, reach) else fail :too_few_readings
  tilt = tilt_of(raw_countertop, raw_unmarked)
  leveled_countertop = raw_countertop.near(raw_unmarked, reach).map(point => tilt.leveled(point))
  depth = median_depth(leveled_countertop) else fail :too_few_readings
  Mounting { tilt, raw_countertop, depth }
}

// The place is in leveled millimeters, but what stands there mustn't sway the tilt. So a guess at
// the tilt says which readings to leave out, and those that are left give a better guess. The first
// guess is that the sensor is level.
fn roughly_outside(marked_place: MarkedPlace?, raw: [Point], distance: Size) -> List<Point> {
  place = marked_place else return raw
  var outside = raw.filter(point => not place.has(point))
  for _ in 0..2 {
    plane = countertop_plane(outside, distance) else break
    guess = Tilt.nearest_to(plane.slope_x, plane.slope_y) else break
    outside = raw.filter(point => not place.has(guess.leveled(point)))
  }

  outside
}

// A tilt that's too slight to move any reading counts as none, and so adds nothing to the margins.
fn tilt_of(countertop: Plane, raw: [Point]) -> Tilt fails CalibrationError {
  Plane { slope_x, slope_y, .. } = countertop
  tilt = Tilt.of(slope_x, slope_y) else fail :too_tilted(tenths_of(slope_x, slope_y))
  if raw.all(point => tilt.leveled(point) == point) { Tilt { tenths: tilt.tenths } } else { tilt }
}
