// Works out a counter's settings from a scan with nothing on it.

import ./border { has_any_gap }
import ./counter { Border, Counter, Distance, Sieve, Spacing, is_near_view }
import ./counter { default_neighbors, speck_reach_for }
import ./layer { Depth, Flatness, Layer, Relief, median_depth, within }
import ./marked { MarkedPlace, is_marked }
import ./plane { Plane, countertop_plane }
import ./plate { find_scale, highest_plate, least_plate_side, lowest_plate }
import ./points { Point }
import ./sighting { Sighting, sighting_of }
import ./slope { Slope }
import ./specks { retained }
import ./tilt { Tenths, Tilt, most_tilt, tenths_of }

pub type CalibrationError =
  | too_few_readings
  | not_empty_and_level
  | too_tilted(Tenths)
  | no_scale
  | place_overlaps_scale

CalibrationError is Shown {
  fn text(self) -> Text {
    match self {
      :too_few_readings => "the scan has too few readings to show a countertop"
      :not_empty_and_level => "the scan shows more than an empty, level countertop"
      :too_tilted(tenths) => "the sensor is tilted by {in_degrees(tenths)} degrees, and {in_degrees(most_tilt)} is the most"
      :no_scale => "the scan shows no scale that's clear of the edge, with a flat plate on top that's at least "
        + "{least_plate_side} x {least_plate_side} mm, and {lowest_plate} to {highest_plate} mm high"
      :place_overlaps_scale => "the marked place overlaps the scale"
    }
  }
}

fn in_degrees(tenths: Tenths) -> Text { "{tenths / 10}.{tenths % 10}" }

pub fn counter_from(empty_scan: [Point], clearance: Distance) -> Counter fails CalibrationError {
  // The median isn't moved by specks.
  depth = median_depth(empty_scan) else fail :too_few_readings
  countertop = Layer.of(within(empty_scan, depth, clearance), depth) else fail :too_few_readings
  spacing = countertop.spacing() else fail :too_few_readings
  check_empty(empty_scan, depth - clearance, depth + clearance, spacing)
  view = countertop.view(spacing) else fail :too_few_readings
  bare = Counter { ..Counter(depth, view, spacing), clearance }
  based_on_countertop(bare, empty_scan, Relief(countertop, spacing))
}

// The same for a sensor that may be tilted, and a counter that may have a scale and a marked place.
pub fn real_counter_from(
  empty_scan: [Point],
  clearance: Distance,
  has_scale: Bool,
  marked_place: MarkedPlace?,
) -> Counter fails CalibrationError {
  claim if succeeds { result.marked_place == marked_place }

  readings = empty_scan.filter(point => point.z > 0)

  // A reading may be rounded by a millimeter beyond the clearance.
  unmarked = roughly_outside(marked_place, readings, clearance + 1)
  plane = countertop_plane(unmarked, clearance + 1) else fail :too_few_readings
  tilt = tilt_of(plane, unmarked)
  scan =
    readings.map(point => tilt.leveled(point)).filter(point => not is_marked(point, marked_place))
  on_plane = plane.near(unmarked, clearance + 1).map(point => tilt.leveled(point))
  depth = median_depth(on_plane) else fail :too_few_readings
  countertop = Layer.of(within(scan, depth, clearance), depth) else fail :too_few_readings

  // The rays that a scale stops count toward the spacing and the view too. Those that end in the
  // marked place count toward the spacing alone, since a later scan may have none there.
  nearest = max(depth - clearance - (if has_scale { highest_plate } else { 0 }), 1)
  as_given = readings.filter(reading => {
    point = tilt.leveled(reading)
    point.z <= depth + clearance
      and if is_marked(point, marked_place) { countertop.spans(point) } else { nearest <= point.z }
  })

  spacing = widest_spacing(as_given, depth, tilt) else fail :too_few_readings

  // What's raised may be the scale, which is judged later.
  check_empty(scan, if has_scale { 1 } else { depth - clearance }, depth + clearance, spacing)

  // A reading that's right beside the place may be in it next time, so the view can't rest on that.
  unsure = marked_place.map(place => place.widened(1))
  in_sight =
    scan.filter(point => nearest <= point.z <= depth + clearance and not is_marked(point, unsure))
  view = Layer.of(in_sight, depth)?.view(spacing) else fail :too_few_readings
  bare = Counter { ..Counter(depth, view, spacing), clearance, tilt, marked_place }
  relief = Relief(countertop, spacing)
  counter = if has_scale {
    based_on_scale(bare, readings, scan, plane, relief)
  } else {
    based_on_countertop(bare, scan, relief)
  }

  with_leveling_margins(counter)
}

// Adds the border, the slope and the height margins, for parcels that stand on the countertop.
fn based_on_countertop(bare: Counter, leveled: [Point], countertop: Relief) -> Counter
    fails CalibrationError {
  claim if succeeds { result.marked_place == bare.marked_place }

  border = find_border(leveled, bare, countertop) else fail :too_few_readings

  // All that leveling leaves of the countertop's slope is rounding.
  slope = if bare.tilt.is_level() { countertop.slope() } else { none }
  with_height_margins(Counter { ..bare, border, slope }, countertop.flatness())
}

// The same for parcels that stand on a scale, which it also adds.
fn based_on_scale(
  bare: Counter,
  raw: [Point],
  leveled: [Point],
  raw_countertop: Plane,
  countertop: Relief,
) -> Counter fails CalibrationError {
  claim if succeeds { result.marked_place == bare.marked_place }

  found = find_scale(leveled, bare, countertop.spacing, countertop.worst())
  leveled_around = leveled.filter(point => point.z >= bare.depth - bare.clearance)
  border = find_border(leveled_around, bare, countertop) else fail :too_few_readings

  raw_plate = raw_plane_of(found.leveled_plate, raw, bare.tilt) else fail :no_scale
  slopes = (raw_plate.slope_x - raw_countertop.slope_x, raw_plate.slope_y - raw_countertop.slope_y)
  slope = Slope.of(slopes, found.leveled_plate, found.noise, bare.view)
  with_height_margins(Counter { ..bare, border, slope, scale: found.scale }, found.flatness)
}

// Leveling rounds whole stretches of a plate the same way, which would look like a slope. So this
// goes by its raw readings.
fn raw_plane_of(leveled_plate: [Point], raw: [Point], tilt: Tilt) -> Plane? {
  on_plate = Set.of(leveled_plate)
  Plane.through(raw.filter(point => on_plate.has(tilt.leveled(point))))
}

// The place is in leveled millimeters, but what stands there mustn't sway the tilt. So a guess at
// the tilt says which readings to leave out, and those that are left give a better guess. The first
// guess is that the sensor is level.
fn roughly_outside(marked_place: MarkedPlace?, readings: [Point], distance: Size) -> List<Point> {
  place = marked_place else return readings
  var outside = readings.filter(point => not place.has(point))
  for _ in 0..2 {
    plane = countertop_plane(outside, distance) else break
    guess = Tilt.nearest_to(plane.slope_x, plane.slope_y) else break
    outside = readings.filter(point => not place.has(guess.leveled(point)))
  }

  outside
}

// A tilt that's too slight to move any reading counts as none, and so adds nothing to the margins.
fn tilt_of(countertop: Plane, readings: [Point]) -> Tilt fails CalibrationError {
  Plane { slope_x, slope_y, .. } = countertop
  tilt = Tilt.of(slope_x, slope_y) else fail :too_tilted(tenths_of(slope_x, slope_y))
  if readings.all(point => tilt.leveled(point) == point) {
    Tilt { tenths: tilt.tenths }
  } else {
    tilt
  }
}

// The readings are in the sensor's own numbers, where its rays are evenly spread. If it's tilted,
// they meet the countertop further apart on the far side, by the square of their depth.
fn widest_spacing(readings: [Point], depth: Depth, tilt: Tilt) -> Spacing? {
  proved require every point in readings { point.z >= 1 }

  even = try (try Layer.of(readings, depth)).spacing()
  if tilt.is_level() { return even }
  furthest = Int(try readings.map(point => point.z).max())
  Spacing.of((even * furthest * furthest).ceil_div(depth * depth))
}

// Leveling rounds each end of a side, and of a height, by another half a millimeter.
fn with_leveling_margins(counter: Counter) -> Counter fails CalibrationError {
  rounding = if counter.tilt.is_level() { 0 } else { 1 }
  Counter {
    ..counter,
    side_margin: Distance.of(counter.side_margin + rounding) else fail :too_few_readings,
    height_margin: Distance.of(counter.height_margin + rounding) else fail :not_empty_and_level,
    noise_margin: Distance.of(counter.noise_margin + rounding) else fail :not_empty_and_level,
  }
}

// Fails if a leveled scan has more than specks outside these depths. A second surface is refused
// even if it's lower, since the first may then be a large parcel's lid, and every height would come
// out too small. This comes before the view, which a second surface may leave nothing of.
fn check_empty(scan: [Point], nearest: Int, furthest: Int, spacing: Spacing)
    fails CalibrationError {
  others = scan.filter(point => (point.z > 0) & ((point.z < nearest) | (point.z > furthest)))
  sieve = Sieve { deepest: 32_767, reach: speck_reach_for(spacing), neighbors: default_neighbors }
  if retained(others, sieve).size() > 0 { fail :not_empty_and_level }
}

// What later scans have to show of the countertop. It's none if a side of the view has no readings.
fn find_border(leveled: [Point], counter: Counter, countertop: Relief) -> Border? {
  near = sighting_near_view(leveled, counter, countertop.spacing)
  Border {
    longest_gap: 10 * countertop.spacing,
    levels: try (near else sighting_of(leveled, counter))?.levels(),
    noise: countertop.noise,
    looks_beyond: near is none,
  }
}

// A place across the edge may leave much of the scan beyond the view, and looking at all of that
// would more than double the time to measure. This does without it, and is none if the place cut
// nothing off, or a dark mat then leaves a gap.
fn sighting_near_view(scan: [Point], counter: Counter, spacing: Spacing) -> Sighting? {
  if (try counter.marked_place).is_within(counter.view) { return none }
  sighting = try sighting_of(scan.filter(point => is_near_view(point, counter)), counter)
  if has_any_gap(sighting, 3 * spacing) { none } else { sighting }
}

// A height is taken from the base, so a parcel reads low by as much as what's under it is deeper.
// Noise only raises its top. That and the base are each rounded by half a millimeter.
fn with_height_margins(counter: Counter, base: Flatness) -> Counter {
  Counter {
    ..counter,
    height_margin: max(counter.height_margin, base.hollow + 1),
    noise_margin: base.worst + 1,
  }
}
