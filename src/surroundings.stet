// Judges what a scan shows around the parcel: the countertop along the view's sides, and the scale.
// A counter with no border and no scale has no sighting, and passes every check.

import ./border { is_only_hidden, shows_countertop }
import ./cloud { Cloud }
import ./counter { Counter }
import ./points { Point }
import ./sighting { Sighting }

// A blank sighting, if the counter needs one.
pub fn sighting_for(counter: Counter) -> Sighting? {
  claim if result is some(sighting) { sighting.counter == counter }

  if counter.border is none and counter.scale is none { none } else { Sighting(counter) }
}

// It's hidden if the frame is whole and the sensor hasn't moved, but things that are lower than a
// scale's plate lie on it.
pub type Countertop = found | hidden | not_found

// `parcel` is what was retained of the scan.
pub fn look_for_countertop(
  sighting: Sighting?,
  counter: Counter,
  scan: [Point],
  parcel: Cloud,
) -> Countertop {
  claim if result is :hidden { counter.scale is not none }
  claim if result is :not_found { counter.border is not none }

  border = counter.border else return :found
  if shows_countertop(sighting else return :found, border, parcel) { return :found }
  is_hidden = counter.scale is not none and is_only_hidden(scan, counter, border, parcel)
  if is_hidden { :hidden } else { :not_found }
}

// Whether something lies by the scale that's too low to be retained.
pub inline fn has_something_low(sighting: Sighting?, counter: Counter) -> Bool {
  sighting?.watch is some(watch) and watch.shows_something_low(counter)
}

// Whether the scale has sunk, moved or gone.
pub inline fn lacks_plate(sighting: Sighting?, counter: Counter) -> Bool {
  sighting?.watch is some(watch) and watch.misses_plate(counter)
}
