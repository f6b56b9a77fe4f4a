// Works out a counter's settings from a scan with nothing on it.
//
// Readings are called raw if they're in the sensor's own numbers, and leveled once its tilt has
// been taken out. The leveled ones leave out the marked place.

import ./border { has_any_gap }
import ./counter { Border, Counter, Distance, Sieve, Spacing, View, is_near_view }
import ./counter { default_neighbors, speck_reach_for }
import ./layer { Depth, Flatness, Layer, Relief, median_depth, within }
import ./marked { MarkedPlace, is_marked }
import ./mounting { Mounting, find_mounting }
import ./plane { Plane }
import ./plate { find_scale, highest_plate, least_plate_side, lowest_plate }
import ./points { Point }
import ./sighting { Sighting, sighting_of }
import ./slope { Slope }
import ./specks { retained }
import ./tilt { Tenths, Tilt, most_tilt }

pub type CalibrationError =
  | too_few_readings
  | not_empty_and_level
  | too_tilted(Tenths)
  | no_scale
  | place_overlaps_scale

CalibrationError is Shown {
  fn text(self) -> Text {
    match self {
      :too_few_readings => "the scan has too few readings to show a countertop"
      :not_empty_and_level => "the scan shows more than an empty, level countertop"
      :too_tilted(tenths) => "the sensor is tilted by {in_degrees(tenths)} degrees, and {in_degrees(most_tilt)} is the most"
      :no_scale => "the scan shows no scale that's clear of the edge, with a flat plate on top that's at least "
        + "{least_plate_side} x {least_plate_side} mm, and {lowest_plate} to {highest_plate} mm high"
      :place_overlaps_scale => "the marked place overlaps the scale"
    }
  }
}

fn in_degrees(tenths: Tenths) -> Text { "{tenths / 10}.{tenths % 10}" }

pub fn counter_from(empty_scan: [Point], clearance: Distance) -> Counter fails CalibrationError {
  // The median isn't moved by specks.
  depth = median_depth(empty_scan) else fail :too_few_readings
  countertop = Layer.of(within(empty_scan, depth, clearance), depth) else fail :too_few_readings
  spacing = countertop.spacing() else fail :too_few_readings
  check_empty(empty_scan, depth - clearance, depth + clearance, spacing)
  view = countertop.view(spacing) else fail :too_few_readings
  bare = Counter { ..Counter(depth, view, spacing), clearance }
  based_on_countertop(bare, empty_scan, Relief(countertop, spacing))
}

// The same for a sensor that may be tilted, and a counter that may have a scale and a marked place.
pub fn real_counter_from(
  empty_scan: [Point],
  clearance: Distance,
  has_scale: Bool,
  marked_place: MarkedPlace?,
) -> Counter fails CalibrationError {
  claim if succeeds { result.marked_place == marked_place }

  raw = empty_scan.filter(point => point.z > 0)
  Mounting { tilt, raw_countertop, depth } = find_mounting(raw, clearance, marked_place)
  leveled =
    raw.map(point => tilt.leveled(point)).filter(point => not is_marked(point, marked_place))
  countertop = Layer.of(within(leveled, depth, clearance), depth) else fail :too_few_readings

  (nearest, furthest) = (depth - clearance, depth + clearance)
  tallest = if has_scale { highest_plate } else { 0 }
  room = Room { depth, nearest: max(nearest - tallest, 1), furthest, marked_place }
  spacing = room.spacing(raw, tilt, countertop) else fail :too_few_readings

  // What's raised may be the scale, which is judged later.
  check_empty(leveled, if has_scale { 1 } else { nearest }, furthest, spacing)
  view = room.view(leveled, spacing) else fail :too_few_readings

  bare = Counter { ..Counter(depth, view, spacing), clearance, tilt, marked_place }
  relief = Relief(countertop, spacing)
  counter = if has_scale {
    based_on_scale(bare, raw, leveled, raw_countertop, relief)
  } else {
    based_on_countertop(bare, leveled, relief)
  }

  with_leveling_margins(counter)
}

// The leveled depths at which a ray may end on the empty counter, whose countertop is at `depth`.
// They take in any scale, since the rays that it stops count toward the spacing and the view too.
data Room { depth: Depth, nearest: Depth, furthest: Size, marked_place: MarkedPlace? }

// The rays that end in the marked place count here. They don't for the view, since a later scan may
// have none there.
fn Room.spacing(self, raw: [Point], tilt: Tilt, countertop: Layer) -> Spacing? {
  proved require every point in raw { point.z >= 1 }

  raw_counted = raw.filter(reading => {
    point = tilt.leveled(reading)
    point.z <= @furthest
      and if is_marked(point, @marked_place) {
        countertop.spans(point)
      } else {
        @nearest <= point.z
      }
  })

  widest_spacing(raw_counted, @depth, tilt)
}

// The sensor's rays are evenly spread in its own numbers. If it's tilted, they meet the countertop
// further apart on the far side, by the square of their depth.
fn widest_spacing(raw: [Point], depth: Depth, tilt: Tilt) -> Spacing? {
  proved require every point in raw { point.z >= 1 }

  even = try (try Layer.of(raw, depth)).spacing()
  if tilt.is_level() { return even }
  furthest = Int(try raw.map(point => point.z).max())
  Spacing.of((even * furthest * furthest).ceil_div(depth * depth))
}

fn Room.view(self, leveled: [Point], spacing: Spacing) -> View? {
  // A reading that's right beside the place may be in it next time, so the view can't rest on that.
  unsure = @marked_place.map(place => place.widened(1))
  leveled_counted =
    leveled.filter(point => @nearest <= point.z <= @furthest and not is_marked(point, unsure))
  Layer.of(leveled_counted, @depth)?.view(spacing)
}

// Adds the border, the slope and the height margins, for parcels that stand on the countertop.
fn based_on_countertop(bare: Counter, leveled: [Point], countertop: Relief) -> Counter
    fails CalibrationError {
  claim if succeeds { result.marked_place == bare.marked_place }

  border = find_border(leveled, bare, countertop) else fail :too_few_readings

  // All that leveling leaves of the countertop's slope is rounding.
  slope = if bare.tilt.is_level() { countertop.slope() } else { none }
  with_height_margins(Counter { ..bare, border, slope }, countertop.flatness())
}

// The same for parcels that stand on a scale, which it also adds.
fn based_on_scale(
  bare: Counter,
  raw: [Point],
  leveled: [Point],
  raw_countertop: Plane,
  countertop: Relief,
) -> Counter fails CalibrationError {
  claim if succeeds { result.marked_place == bare.marked_place }

  found = find_scale(leveled, bare, countertop.spacing, countertop.worst())
  leveled_around = leveled.filter(point => point.z >= bare.depth - bare.clearance)
  border = find_border(leveled_around, bare, countertop) else fail :too_few_readings

  raw_plate = raw_plane_of(found.leveled_plate, raw, bare.tilt) else fail :no_scale
  slopes = (raw_plate.slope_x - raw_countertop.slope_x, raw_plate.slope_y - raw_countertop.slope_y)
  slope = Slope.of(slopes, found.leveled_plate, found.noise, bare.view)
  with_height_margins(Counter { ..bare, border, slope, scale: found.scale }, found.flatness)
}

// Leveling rounds whole stretches of a plate the same way, which would look like a slope. So this
// goes by its raw readings.
fn raw_plane_of(leveled_plate: [Point], raw: [Point], tilt: Tilt) -> Plane? {
  on_plate = Set.of(leveled_plate)
  Plane.through(raw.filter(point => on_plate.has(tilt.leveled(point))))
}

// Leveling rounds each end of a side, and of a height, by another half a millimeter.
fn with_leveling_margins(counter: Counter) -> Counter fails CalibrationError {
  rounding = if counter.tilt.is_level() { 0 } else { 1 }
  Counter {
    ..counter,
    side_margin: Distance.of(counter.side_margin + rounding) else fail :too_few_readings,
    height_margin: Distance.of(counter.height_margin + rounding) else fail :not_empty_and_level,
    noise_margin: Distance.of(counter.noise_margin + rounding) else fail :not_empty_and_level,
  }
}

// Fails if a leveled scan has more than specks outside these depths. A second surface is refused
// even if it's lower, since the first may then be a large parcel's lid, and every height would come
// out too small. This comes before the view, which a second surface may leave nothing of.
fn check_empty(leveled: [Point], nearest: Int, furthest: Int, spacing: Spacing)
    fails CalibrationError {
  others = leveled.filter(point => (point.z > 0) & ((point.z < nearest) | (point.z > furthest)))
  sieve = Sieve { deepest: 32_767, reach: speck_reach_for(spacing), neighbors: default_neighbors }
  if retained(others, sieve).size() > 0 { fail :not_empty_and_level }
}

// What later scans have to show of the countertop. It's none if a side of the view has no readings.
fn find_border(leveled: [Point], counter: Counter, countertop: Relief) -> Border? {
  near = sighting_near_view(leveled, counter, countertop.spacing)
  Border {
    longest_gap: 10 * countertop.spacing,
    levels: try (near else sighting_of(leveled, counter))?.levels(),
    noise: countertop.noise,
    looks_beyond: near is none,
  }
}

// A place across the edge may leave much of the scan beyond the view, and looking at all of that
// would more than double the time to measure. This does without it, and is none if the place cut
// nothing off, or a dark mat then leaves a gap.
fn sighting_near_view(leveled: [Point], counter: Counter, spacing: Spacing) -> Sighting? {
  if (try counter.marked_place).is_within(counter.view) { return none }
  sighting = try sighting_of(leveled.filter(point => is_near_view(point, counter)), counter)
  if has_any_gap(sighting, 3 * spacing) { none } else { sighting }
}

// A height is taken from the base, so a parcel reads low by as much as what's under it is deeper.
// Noise only raises its top. That and the base are each rounded by half a millimeter.
fn with_height_margins(counter: Counter, base: Flatness) -> Counter {
  Counter {
    ..counter,
    height_margin: max(counter.height_margin, base.hollow + 1),
    noise_margin: base.worst + 1,
  }
}
