// Works out a counter's settings from a scan with nothing on it.

import ./counter { Counter, Distance, Spacing, View, sieve_for }
import ./points { Point }
import ./specks { retained }
import ./stripes { Sieve }

pub type CalibrationError = too_few_readings | not_empty_and_level

CalibrationError is Shown {
  fn text(self) -> Text {
    match self {
      :too_few_readings => "the scan has too few readings to show a countertop"
      :not_empty_and_level => "the scan shows more than an empty, level countertop"
    }
  }
}

pub fn counter_from(empty_scan: [Point], clearance: Distance) -> Counter fails CalibrationError {
  readings = empty_scan.filter(point => point.z > 0)
  if readings.is_empty() { fail :too_few_readings }

  // The median isn't moved by specks.
  depth = Int(readings.map(point => point.z).sorted()[readings.size / 2])
  countertop = readings.filter(point => (point.z - depth).abs() <= clearance)
  view = view_of(countertop, depth) else fail :too_few_readings
  area = (Int(view.max_x) - view.min_x) * (Int(view.max_y) - view.min_y)
  spacing = spacing_of(area, countertop.size) else fail :too_few_readings
  counter = Counter { ..Counter(depth, view, spacing), clearance }

  // A second surface is refused even if it's lower, since the first may then be a large parcel's
  // lid, and every height would come out too small.
  others = readings.filter(point => (point.z - depth).abs() > clearance)
  left = retained(others, Sieve { ..sieve_for(counter), deepest: i16.max_value() })
  if left.size() > 0 { fail :not_empty_and_level }
  counter
}

// Noise moves a reading along its ray, so each is first moved back to the countertop's depth.
fn view_of(countertop: [Point], depth: Int) -> View? {
  xs = countertop.map(point => point.x * depth / point.z)
  ys = countertop.map(point => point.y * depth / point.z)
  (min_x, max_x) = (try i16.of(try xs.min()), try i16.of(try xs.max()))
  (min_y, max_y) = (try i16.of(try ys.min()), try i16.of(try ys.max()))
  if min_x < max_x and min_y < max_y { View { min_x, max_x, min_y, max_y } } else { none }
}

// The side of the square that each reading has to itself.
fn spacing_of(area: Int, readings: Int) -> Spacing? {
  Spacing.of((area.ceil_div(readings) - 1).isqrt() + 1)
}
