// Shows that the package measures just as the plain version does, for every scan and every counter.

import ./parcel { Counter, Point, measure, retained_points }
import ./src/footprint { only_one_box }
import ./tests/plain

// They refuse the same scans for the same reasons, and otherwise give the same points and box. The
// checks of the countertop, the scale and the slope are compared only by tests, and this shows that
// they change no other answer.
pub fn measures_as_plain(scan: [Point], counter: Counter) -> Bool {
  claim result

  expected = plain.measure_unchecked(scan, counter)

  // With a scale, something may be there that's too low to be retained.
  may_be_refused =
    expected is :measured(_, _) or (counter.scale is not none and expected is :no_parcel)
  found = measure(scan, counter) catch problem {
    return match problem {
      :no_parcel => expected is :no_parcel
      :touches_edge => expected is :touches_edge
      :touches_place => expected is :touches_place
      :countertop_not_found => counter.border is not none and may_be_refused
      :off_scale => counter.scale is not none and may_be_refused
      :too_thin => counter.slope is not none and expected is :measured(_, _)
    }
  }

  proof if expected is :measured(_, box) {
    only_one_box(found.box, box, retained_points(scan, counter), counter.base())
  }

  expected == :measured(found.points(), found.box)
}
