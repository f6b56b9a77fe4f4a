// What `measure` answers, as values that the tests and the scripts can compare.

import parcel { Counter, Point, ScanError, measure }
import ./plain

// It's none if the scan is measured.
pub fn refusal(scan: [Point], counter: Counter) -> ScanError? {
  _ = measure(scan, counter) catch e { return e }
  none
}

// The answer in the form that the plain version gives.
pub fn outcome(scan: [Point], counter: Counter) -> plain.Outcome {
  found = measure(scan, counter) catch e {
    return match e {
      :no_parcel => :no_parcel
      :touches_edge => :touches_edge
      :touches_place => :touches_place
      :countertop_not_found => :countertop_not_found
      :off_scale => :off_scale
      :too_thin => :too_thin
    }
  }

  :measured(found.points(), found.box)
}
